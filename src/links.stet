// Repairs the links inside an edition, and reports those that it can't.
import ./anchors { Anchors, TracedCell }
import ./folders
import ./markdown/headings
import ./lesson { Place }
import ./markdown/link_syntax { Link, decoded, encoded }
import ./markdown/markup { Markup }
import ./notebook { Cell }
import ./spans { Span }

pub table Trouble    | message: Str {
  target_removed     | "leads to a removed section, so it's now plain text"
  name_lost          | "no longer leads to its section, which has no name of its own now"
  never_worked       | "leads nowhere, even in the original"
  definition_removed | "was defined in a removed section"
  syntax_cut         | "is broken by removing other lines of its cell"
}

pub data Report { place: Place, destination: Text, trouble: Trouble }

pub Report is Shown {
  fn text(self) -> Text { "{@place}: the link to {@destination} {@trouble.message}" }
}

// `original` has all of the notebook's cells, and `edition` has those that remain.
pub fn repair(
  original: [TracedCell],
  edit edition: [TracedCell],
  own_paths: [Text],
) -> List<Report> {
  claim edition.size == (old edition).size
  claim every at, traced in edition { is_relinked(traced.cell, (old edition)[at].cell) }

  // Though this function can see the solutions, no text of theirs gets into the edition.
  claim every at, traced in edition {
    has_own_text(traced.cell.lines, (old edition)[at].cell, Anchors(old edition))
  }

  before = Anchors(original)
  after = Anchors(edition)
  var reports = List<Report>()
  for edit traced in edition {
    if traced.cell.cell_type != :markdown { continue }
    reports.append(lost_links(original[traced.index], traced))
    reports.append(repair_cell(edit traced, own_paths, before, after))
  }

  reports.sorted_by(report => (report.place.cell, report.place.line))
}

// Repairing links changes nothing but the text of Markdown cells that have links.
pub spec fn is_relinked(cell: Cell, earlier: Cell) -> Bool {
  cell.cell_type == earlier.cell_type
    and identical(cell.members, earlier.members)
    and (cell.lines == earlier.lines or has_links(earlier))
}

pub fn has_links(cell: Cell) -> Bool {
  cell.cell_type == :markdown and Markup(cell.source()).links.size > 0
}

type Repair = keep | rename(Text) | unlink | nameless | already_broken

// A name that still exists isn't enough, since it may have passed to a heading with the same title.
fn choose_repair(name: Str, before: Anchors, after: Anchors) -> Repair {
  claim (result == :already_broken) == (before.target(name) is none)
  claim (result == :keep)
    == (before.target(name) is not none and after.target(name) == before.target(name))
  claim if result is :rename(new_name) { after.target(new_name) == before.target(name) }
  claim if result == :unlink { is_gone(name, before, after) }

  target = before.target(name) else return :already_broken
  if after.target(name) == target { return :keep }
  if after.heading_name(target) is some(new_name) and after.target(new_name) == target {
    return :rename(new_name)
  }

  if after.has(target) { :nameless } else { :unlink }
}

// A link to a part of the same notebook, which `name` names.
data InnerLink { link: Link, destination: Text, name: Text, place: Place }

data Edit { span: Span, replacement: Text }
data Plan { edits: List<Edit>, reports: List<Report> }

fn repair_cell(
  edit traced: TracedCell,
  own_paths: [Text],
  before: Anchors,
  after: Anchors,
) -> List<Report> {
  require traced.cell.cell_type == :markdown
  claim is_relinked(traced.cell, old traced.cell)
  claim has_own_text(traced.cell.lines, old traced.cell, after)

  text = traced.cell.source()
  markup = Markup(text)
  if markup.links.is_empty() { return [] }

  inner = markup.links.filter_map(link => InnerLink {
    link,
    destination: destination_of(link, text),
    name: try fragment_name(destination_of(link, text), own_paths),
    place: traced.place_of(markup.line_at(link.destination.start)),
  })

  plan = plan_repairs(inner, before, after)
  edits = pad_if_needed(plan.edits.sorted_by(change => change.span.start), text, markup.links)

  prove every change in edits { adds_nothing_new(change, text, after) }
  repaired = apply(text, edits)
  prove is_edited_by(edits, repaired, text, after)
  traced.cell.set_source(repaired)
  plan.reports
}

// Viewers show nothing for this, and read the text on each side of it as they would a bracket's.
const padding = "<span></span>"

// Without its brackets, a link such as [# Notes](#gone) would become a heading.
fn pad_if_needed(take edits: List<Edit>, text: Str, links: [Link]) -> List<Edit> {
  claim every change in result { change.replacement == padding or (old edits).has(change) }

  brackets = Set.of(links.flat_map(link => link.brackets))
  padded = edits.map(change => {
    if brackets.has(change.span) {
      Edit { span: change.span, replacement: padding }
    } else {
      change
    }
  })

  if padded == edits or outline(apply(text, padded)) == outline(apply(text, edits)) {
    edits
  } else {
    padded
  }
}

// What a cell has that links depend on.
data Outline { titles: List<Text>, links: List<(Text, Int)>, attribute_count: Int }

fn outline(text: Str) -> Outline {
  markup = Markup(text)
  Outline {
    titles: headings.find_headings(markup).map(heading => heading.title),
    links: markup.links.map(link => (copy destination_of(link, text), link.brackets.size)),
    attribute_count: markup.tags.sum(tag => tag.attributes.size),
  }
}

fn plan_repairs(links: [InnerLink], before: Anchors, after: Anchors) -> Plan {
  // Every link leads where it did, under its old name or a new one, or else it's reported.
  claim every inner in links {
    is_dealt_with(inner, result.edits, result.reports, before, after)
  }

  // Nothing is touched but a link that no longer leads where it did, and it's only removed if its
  // target is gone.
  claim every change in result.edits {
    any inner in links { is_repair_of(change, inner, before, after) }
  }

  var edits = List<Edit>(), reports = List<Report>()
  for at, inner in links {
    invariant every done in 0..at { is_dealt_with(links[done], edits, reports, before, after) }
    invariant every change in edits {
      any done in links { is_repair_of(change, done, before, after) }
    }

    InnerLink { link, destination, name, place } = inner
    match choose_repair(name, before, after) {
      :keep => {}
      :rename(new_name) => edits.push(Edit {
        span: link.destination,
        replacement: with_fragment(destination, new_name),
      })
      :unlink => {
        for span in link.syntax() { edits.push(Edit { span, replacement: "" }) }
        reports.push(Report { place, destination, trouble: :target_removed })
      }
      :nameless => reports.push(Report { place, destination, trouble: :name_lost })
      :already_broken => if not means_top(name) {
        reports.push(Report { place, destination, trouble: :never_worked })
      }
    }
  }

  Plan { edits, reports }
}

fn destination_of(link: Link, text: Str) -> Str {
  text[link.destination.start..link.destination.end]
}

// Returns the name in a destination such as #caf%C3%A9, or none if it leads outside the notebook.
fn fragment_name(destination: Str, own_paths: [Text]) -> Text? {
  (path, fragment) = destination.cut('#')
  name = decoded(try fragment)
  is_inner = path.is_empty() or own_paths.any(own => folders.leads_back(decoded(path), own))
  if is_inner { name } else { none }
}

fn with_fragment(destination: Str, name: Str) -> Text { "{destination.cut('#').0}#{encoded(name)}" }

// Browsers take these for the top of the page.
fn means_top(name: Str) -> Bool { name.is_empty() or name.equals_no_case_ascii("top") }

fn apply(text: Str, edits: [Edit]) -> Text {
  claim result.bytes == edited_part(text, edits) + part_of(text, end_of(edits), text.size)

  var edited = "", done = 0
  for change in edits {
    edited.add(text[done..change.span.start])
    edited.add(change.replacement)
    done = change.span.end
  }

  edited + text[done..]
}

// Text can stop being a link when other lines are removed, such as its `[label]: destination` or
// the end of a code fence above it. So each piece that remains must still have its old destination.
fn lost_links(original: TracedCell, traced: TracedCell) -> List<Report> {
  if traced.origins == original.origins { return [] }

  // A line that stands in for a solution has the origin of the one that it replaced.
  var kept = Set<Size>()
  for at, origin in traced.origins {
    if traced.cell.lines[at] == original.cell.lines[origin] { kept.add(origin) }
  }

  intact =
    Set.of(trace_links(traced).flat_map(link => link.pieces.map(piece => (piece, link.written_at))))
  trace_links(original).filter_map(link => {
    lost = try link.pieces.first_where(piece => {
      kept.has(piece.place.line) and not intact.has((piece, link.written_at))
    })

    Report {
      place: lost.place,
      destination: link.destination,
      trouble: if kept.has(link.written_at.place.line) { :syntax_cut } else { :definition_removed },
    }
  })
}

// A byte of the instructor's notebook.
data Position { place: Place, column: Int }

data TracedLink { destination: Text, written_at: Position, pieces: List<Position> }

fn trace_links(traced: TracedCell) -> List<TracedLink> {
  text = traced.cell.source()
  markup = Markup(text)
  markup.links.map(link => TracedLink {
    destination: destination_of(link, text),
    written_at: position_of(link.destination, traced, markup),
    pieces: (link.syntax() + [link.destination]).map(span => position_of(span, traced, markup)),
  })
}

fn position_of(span: Span, traced: TracedCell, markup: Markup) -> Position {
  line = markup.line_at(span.start)
  Position { place: traced.place_of(line), column: span.start - markup.lines[line].start }
}

spec fn has_own_text(lines: [Text], earlier: Cell, edition: Anchors) -> Bool {
  lines == earlier.lines or any repaired: Text {
    lines == notebook.split_lines(repaired)
      and any edits: List<Edit> { is_edited_by(edits, repaired, earlier.source(), edition) }
  }
}

spec fn is_edited_by(edits: [Edit], repaired: Str, text: Str, edition: Anchors) -> Bool {
  opaque
  repaired.bytes == edited_part(text, edits) + part_of(text, end_of(edits), text.size)
    and every change in edits { adds_nothing_new(change, text, edition) }
}

// An edit deletes, pads, or changes a fragment to the name of one of the edition's own headings.
spec fn adds_nothing_new(change: Edit, text: Str, edition: Anchors) -> Bool {
  path = part_of(text, change.span.start, change.span.end).cut('#').0
  change.replacement == "" or change.replacement == padding or any target: anchors.Target {
    edition.heading_name(target) is some(name)
      and change.replacement.bytes == path + ['#'] + encoded(name).bytes
  }
}

spec fn is_dealt_with(
  inner: InnerLink,
  edits: [Edit],
  reports: [Report],
  before: Anchors,
  after: Anchors,
) -> Bool {
  target = before.target(inner.name)
  (if target is none { means_top(inner.name) } else { after.target(inner.name) == target })
    or (any change in edits { is_renaming(change, inner, before, after) })
    or any report in reports {
      report.place == inner.place and report.destination == inner.destination
    }
}

spec fn is_repair_of(change: Edit, inner: InnerLink, before: Anchors, after: Anchors) -> Bool {
  is_unlinking = inner.link.syntax().has(change.span) and change.replacement == ""
  before.target(inner.name) is not none
    and after.target(inner.name) != before.target(inner.name)
    and ((is_unlinking and is_gone(inner.name, before, after))
      or is_renaming(change, inner, before, after))
}

spec fn is_gone(name: Str, before: Anchors, after: Anchors) -> Bool {
  before.target(name) is some(target) and not after.has(target)
}

// The new name is one that the edition itself has, so it can't come from a solution.
spec fn is_renaming(change: Edit, inner: InnerLink, before: Anchors, after: Anchors) -> Bool {
  target = before.target(inner.name) else return false
  name = after.heading_name(target) else return false
  after.target(name) == target
    and change.span == inner.link.destination
    and change.replacement.bytes == inner.destination.cut('#').0.bytes + ['#'] + encoded(name).bytes
}

// The text up to the end of the last edit, with all that's between the edits as it was.
spec fn edited_part(text: [u8], edits: [Edit]) -> [u8] {
  last = edits.last() else return []
  earlier = edits[..edits.size - 1]
  edited_part(text, earlier)
    + part_of(text, end_of(earlier), last.span.start)
    + last.replacement.bytes
}

spec fn end_of(edits: [Edit]) -> Int {
  if edits.last() is some(last) { last.span.end } else { 0 }
}

spec fn part_of(text: [u8], start: Int, end: Int) -> [u8] {
  if 0 <= start <= end <= text.size { text[start..end] } else { [] }
}

// Works out where each #fragment leads in one version of a notebook.
import html
import ./markdown/headings { Heading }
import ./lesson { Lesson, Place }
import ./markdown/markup { Markup }
import ./notebook { Cell }

// A cell, with the positions that it and each of its lines have in the instructor's notebook.
pub data TracedCell { cell: Cell, index: Size, origins: List<Size> }

pub fn trace_lesson(source: Lesson) -> List<TracedCell> {
  List.filled_by(source.cells.size, index => {
    cell = source.cells[index].original
    TracedCell { cell, index, origins: List.filled_by(cell.lines.size, line => line) }
  })
}

// Finds the place in the instructor's notebook that one of the cell's lines came from.
pub fn TracedCell.place_of(self, line: Size) -> Place {
  Place { cell: @index, line: @origins[line] }
}

// A target is the same in every edition, though its name may not be. HTML can put several headings
// on one line, so `nth` counts those before it there.
pub type Target = cell(Size) | line(Place, nth: Int)

pub type Anchors {
  targets: Map<Text, Target> = Map(),
  present: Set<Target> = Set(),
  heading_names: Map<Target, Text> = Map(),
}

// A name that's written in a cell's text, at the byte `start`.
data Anchor { start: Size, name: Text, target: Target }

pub fn Anchors.new(cells: [TracedCell]) -> Anchors {
  var anchors = Anchors {}, all_headings = List<(Heading, Target)>()
  for traced in cells {
    if traced.cell.id() is some(id) {
      anchors.add("cell-id={id}", :cell(traced.index))   // JupyterLab
      anchors.add("scrollTo={id}", :cell(traced.index))  // Colab
    }

    if traced.cell.cell_type != :markdown { continue }
    text = traced.cell.source()
    markup = Markup(text)
    var found = element_anchors(traced, markup)
    for row in headings.find_headings(markup).chunks_by(heading => heading.line) {
      for nth, heading in row {
        target = Target.line(traced.place_of(heading.line), nth)
        found.push(Anchor { start: heading.start, name: heading.jupyter_name(), target })
        all_headings.push((heading, target))
      }
    }

    for anchor in found.sorted_by(one => one.start) { anchors.add(anchor.name, anchor.target) }
  }

  anchors.add_slugs(all_headings)
  anchors
}

pub fn Anchors.target(self, name: Str) -> Target? { @targets.get(name) }

// A target may be here though others have all of its names.
pub fn Anchors.has(self, target: Target) -> Bool { @present.has(target) }

// The name to give a link to this heading. That's its slug, or failing that its name in Jupyter.
pub fn Anchors.heading_name(self, target: Target) -> Text? { @heading_names.get(target) }

// As in a browser, the first to have a name keeps it, and a bare # is always the top.
fn Anchors.add(edit self, name: Str, target: Target) {
  @present.add(target)
  if not name.is_empty() and not @targets.has(name) { @targets[name] = target }
}

// These come last, since GitHub's names only count where Jupyter has none.
fn Anchors.add_slugs(edit self, all_headings: [(Heading, Target)]) {
  var repeats = Map<Text, Int>()
  for (heading, target) in all_headings {
    slug = numbered(heading.slug(), edit repeats)
    @add(slug, target)
    if [slug, heading.jupyter_name()].first_where(one => @target(one) == target) is some(name) {
      @heading_names[target] = name
    }
  }
}

// The names from HTML such as <a id="name">.
fn element_anchors(traced: TracedCell, markup: Markup) -> List<Anchor> {
  var found = List<Anchor>()
  for tag in markup.tags {
    if tag.name.starts_with("/") { continue }
    for attribute in tag.attributes {
      if attribute.name == "id" or (attribute.name == "name" and tag.name == "a") {
        found.push(Anchor {
          start: tag.span.start,
          name: html.unescape(markup.text[attribute.value.start..attribute.value.end]),
          target: :line(traced.place_of(markup.line_at(tag.span.start)), 0),
        })
      }
    }
  }

  found
}

// Headings with one slug are called notes, notes-1, notes-2 and so on, skipping any that's taken.
fn numbered(slug: Str, edit repeats: Map<Text, Int>) -> Text {
  var name = copy slug
  while repeats.has(name) {
    repeats.increment(slug)
    name = "{slug}-{repeats[slug]}"
  }

  repeats[name] = 0
  name
}

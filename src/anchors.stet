// Works out where each #fragment leads in one version of a notebook.
import html
import ./headings
import ./lesson { Lesson, Place }
import ./link_syntax
import ./markdown { Span }
import ./notebook { Cell }

// A cell, with the positions that it and each of its lines have in the instructor's notebook.
pub data TracedCell { cell: Cell, index: Size, origins: List<Size> }

pub fn trace_lesson(source: Lesson) -> List<TracedCell> {
  List.filled_by(source.cells.size, index => {
    cell = source.cells[index].original
    TracedCell { cell, index, origins: List.filled_by(cell.lines.size, line => line) }
  })
}

// Finds the place in the instructor's notebook that a byte of the cell's text came from.
pub fn TracedCell.place_of(self, lines: [Span], offset: Size) -> Place {
  Place { cell: @index, line: @origins[lines.partition_point(line => line.end < offset)] }
}

// A target is the same in every edition, though its name may not be. HTML can put several headings
// on one line, so `nth` counts those before it there.
pub type Target = cell(Size) | line(Place, nth: Int)

pub type Anchors { targets: Map<Text, Target> = Map(), slugs: Map<Target, Text> = Map() }

pub fn Anchors.new(cells: [TracedCell]) -> Anchors {
  var anchors = Anchors {}, repeats = Map<Text, Int>()
  for traced in cells {
    if traced.cell.id() is some(id) {
      anchors.add("cell-id={id}", :cell(traced.index))   // JupyterLab
      anchors.add("scrollTo={id}", :cell(traced.index))  // Colab
    }

    if traced.cell.cell_type != :markdown { continue }
    text = traced.cell.source()
    anchors.add_elements(traced, text)
    for row in headings.find_headings(text).chunks_by(heading => heading.line) {
      for nth, heading in row {
        target = Target.line(Place { cell: traced.index, line: traced.origins[heading.line] }, nth)
        slug = numbered(heading.slug(), edit repeats)
        anchors.add(heading.jupyter_name(), target)
        anchors.add(slug, target)
        anchors.slugs[target] = slug
      }
    }
  }

  anchors
}

pub fn Anchors.target(self, name: Str) -> Target? { @targets.get(name) }

// Only a heading has a slug. It's the one kind of name that depends on what comes before it.
pub fn Anchors.slug(self, target: Target) -> Text? { @slugs.get(target) }

// As in a browser, the first to have a name keeps it, and a bare # is always the top.
fn Anchors.add(edit self, name: Str, target: Target) {
  if not name.is_empty() and not @targets.has(name) { @targets[name] = target }
}

// Adds the names from HTML such as <a id="name">.
fn Anchors.add_elements(edit self, traced: TracedCell, text: Str) {
  lines = markdown.line_spans(text)
  for tag in link_syntax.Markup(text).tags {
    if tag.name.starts_with("/") { continue }
    for attribute in tag.attributes {
      if attribute.name == "id" or (attribute.name == "name" and tag.name == "a") {
        name = html.unescape(text[attribute.value.start..attribute.value.end])
        @add(name, :line(traced.place_of(lines, tag.span.start), 0))
      }
    }
  }
}

// Headings with one slug are called notes, notes-1, notes-2 and so on, skipping any that's taken.
fn numbered(slug: Str, edit repeats: Map<Text, Int>) -> Text {
  var name = copy slug
  while repeats.has(name) {
    repeats.increment(slug)
    name = "{slug}-{repeats[slug]}"
  }

  repeats[name] = 0
  name
}

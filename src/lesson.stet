// A notebook whose markers are in order, with every line labeled by the tags and regions it's in.
import json
import ./languages { Style }
import ./markers { Kind, Marker }
import ./notebook { Cell, Notebook }
import ./regions
import ./starters

// Both count from 0, in the instructor's own notebook.
pub data Place { cell: Size, line: Size }

pub Place is Shown {
  fn text(self) -> Text { "cell {@cell + 1}, line {@line + 1}" }
}

pub data Mistake { place: MistakePlace, message: Text }

pub type MistakePlace = line(Place) | tags(cell: Size)

pub MistakePlace is Shown {
  fn text(self) -> Text {
    match self {
      :line(place) => "{place}"
      :tags(cell) => "cell {cell + 1}"
    }
  }
}

pub data Line {
  text: Text,
  kinds: List<Kind>,
  marker: Marker?,
  starts_solution: Bool,  // Nested solutions count as part of the outermost one.
}

pub fn Line.continues_solution(self) -> Bool { @kinds.has(:solution) and not @starts_solution }

// How many of these lines belong to the solution that the first is in.
pub fn solution_size(lines: [Line]) -> Size {
  require lines.size > 0

  var size = 1
  while size < lines.size and lines[size].continues_solution() { size += 1 }
  size
}

// `style` is that of the cell as it was written, which may not be that of the learner's.
pub data LabeledCell { original: Cell, lines: List<Line>, style: Style }

pub fn LabeledCell.is_tagged(self, kind: Kind) -> Bool {
  @original.tags.any(tag => markers.kind_named(tag) == kind)
}

// Only `Lesson.new` can make one, so no edition comes from a notebook with a mistake.
pub type Lesson { pub readonly cells: List<LabeledCell>, pub readonly members: json.Tree }

pub fn Lesson.new(take source: Notebook) -> Lesson {
  spec given = old source.cells
  spec language = notebook.language(old source.members)

  // A notebook is refused just if it can't be labeled, or a starter breaks the rules.
  claim succeeds == (label(given, language) returns labeled and starters.are_sound(labeled))
  claim if succeeds {
    are_labeled(result.cells, given) and starters.are_sound(result.cells)
  }

  cells = label(take source.cells, notebook.language(source.members))
  starters.check(cells)
  Lesson { cells, members: source.members }
}

fn label(take cells: List<Cell>, language: Str?) -> List<LabeledCell> {
  spec given = old cells

  // It fails just if a tag or a line is a slip, or the markers don't pair up.
  claim succeeds == (is_readable(given) and regions.is_nested(markers_in(given)))
  claim if succeeds { are_labeled(result, given) }

  found = read_markers(cells)
  depths = regions.depths(found) catch mismatch { fail mismatched(mismatch, line_places(cells)) }
  label_cells(cells, found, depths, language)
}

fn read_markers(cells: [Cell]) -> List<Marker?> {
  claim succeeds == is_readable(cells)
  claim if succeeds { result == markers_in(cells) }

  var found = List<Marker?>()
  for index, cell in cells {
    invariant found == markers_in(cells[..index]) and is_readable(cells[..index])

    if cell.tags.first_where(tag => markers.is_run_together(tag)) is some(tag) {
      fail run_together(tag, index)
    }

    for line, text in cell.lines {
      invariant found == markers_in(cells[..index]) + markers_on(cell.lines[..line])
      invariant every done in cell.lines[..line] { not is_slip(done) }

      match markers.parse(text) {
        :marker(marker) => found.push(marker)
        :slip(slip) => fail slipped(slip, Place { cell: index, line })
        :mention | :text => found.push(none)
      }
    }
  }

  found
}

fn label_cells(
  take given: List<Cell>,
  found: [Marker?],
  depths: [regions.Depths],
  language: Str?,
) -> List<LabeledCell> {
  proved require found == markers_in(given) and depths.size == found.size
  proved require every at in 0..found.size { regions.is_depth_at(depths[at], found, at) }
  claim result.size == (old given).size
  claim every index in 0..result.size {
    is_labeled(result[index], (old given)[index], markers_in((old given)[..index]))
  }

  spec all = given
  var cells = List<LabeledCell>(), start = 0
  for index, cell in take given {
    invariant cells.size == index and start == markers_in(all[..index]).size

    end = start + cell.lines.size

    // The markers and depths from `start` to `end` are those of this cell's own lines.
    proof own_markers(all, index)
    spec above = markers_in(all[..index])
    prove every at in 0..cell.lines.size {
      found[start..end][at] == marker_on(cell.lines[at])
        and found[..start + at] == above + markers_on(cell.lines[..at])
        and found[..start + at + 1] == above + markers_on(cell.lines[..at + 1])
    }

    prove every at in 0..cell.lines.size {
      every kind: Kind {
        depths[start..end][at].of(kind) == depth(above, cell, at, kind)
      }
    }

    lines = label_lines(cell, found[start..end], depths[start..end])
    style = written_style(lines, language)
    cells.push(LabeledCell { original: cell, lines, style })
    start = end
  }

  cells
}

fn label_lines(cell: Cell, found: [Marker?], depths: [regions.Depths]) -> List<Line> {
  require found.size == cell.lines.size and depths.size == cell.lines.size
  claim result.size == cell.lines.size
  claim every at in 0..result.size {
    result[at].text == cell.lines[at] and result[at].marker == found[at]
  }

  claim every at in 0..result.size {
    every kind: Kind {
      result[at].kinds.has(kind) == (is_tagged(cell, kind) or depths[at].of(kind) > 0)
    }
  }

  claim every at in 0..result.size {
    result[at].starts_solution == is_start(cell, at, found[at], depths[at].of(:solution))
  }

  tagged = cell.tags.filter_map(tag => markers.kind_named(tag))
  List.filled_by(cell.lines.size, at => Line {
    text: cell.lines[at],
    kinds: Kind.all.filter(kind => tagged.has(kind) or depths[at].of(kind) > 0),
    marker: found[at],
    starts_solution: if at > 0 and tagged.has(:solution) {
      false
    } else if found[at] == :begin(:solution) {
      depths[at].solution == 1
    } else {
      tagged.has(:solution) and depths[at].solution == 0
    },
  })
}

// The style of a cell from which nothing but markers has been removed.
fn written_style(lines: [Line], notebook_language: Str?) -> Style {
  first = lines.first_where(line => line.marker is none and not line.text.is_blank())
  languages.of_cell(first?.text else "", notebook_language).style
}

pub fn line_places(cells: [Cell]) -> List<Place> {
  var found = List<Place>()
  for index, cell in cells {
    for line in 0..cell.lines.size { found.push(Place { cell: index, line }) }
  }

  found
}

fn slipped(slip: markers.Slip, place: Place) -> Mistake {
  meant = slip.meant.spelling()
  message = match slip.fault {
    :not_alone => "{meant} has to be alone in a comment on its own line"
    :misremembered => "this isn't a marker: write {meant} instead, "
      + "alone in a comment (in Markdown, <!-- {meant} -->)"
  }

  Mistake { place: :line(place), message }
}

fn run_together(tag: Str, cell: Size) -> Mistake {
  Mistake {
    place: :tags(cell),
    message: "the tag {json.quote(tag)} marks nothing: "
      + `write "solution" as a tag of its own instead`,
  }
}

fn mismatched(mismatch: regions.Mismatch, places: [Place]) -> Mistake {
  match mismatch {
    :unclosed(begin) => Mistake {
      place: :line(places[begin.at]),
      message: "BEGIN {begin.kind.marker_word()} is never closed",
    }
    :unopened(end) => Mistake {
      place: :line(places[end.at]),
      message: "END {end.kind.marker_word()} has no BEGIN",
    }
    :crossed(begin, end) => Mistake {
      place: :line(places[end.at]),
      message: "END {end.kind.marker_word()} crosses the BEGIN {begin.kind.marker_word()} at {places[begin.at]}",
    }
  }
}

// The claims' own wording of the rules. It takes the reading of one line or one tag as given.

spec fn marker_on(text: Str) -> Marker? {
  if markers.parse(text) is :marker(marker) { marker } else { none }
}

spec fn is_slip(text: Str) -> Bool { markers.parse(text) is :slip(_) }

spec fn is_readable(cells: [Cell]) -> Bool {
  every cell in cells {
    (every text in cell.lines { not is_slip(text) })
      and every tag in cell.tags { not markers.is_run_together(tag) }
  }
}

spec fn markers_on(lines: [Text]) -> [Marker?] { lines.map(text => marker_on(text)) }

pub spec fn markers_in(cells: [Cell]) -> [Marker?] {
  cells.flat_map(cell => markers_on(cell.lines))
}

// Whether a line of a notebook is inside a region of that kind, or in a cell with that tag.
pub spec fn is_marked(cells: [Cell], index: Int, at: Int, kind: Kind) -> Bool {
  0 <= index < cells.size
    and (is_tagged(cells[index], kind)
      or depth(markers_in(cells[..index]), cells[index], at, kind) > 0)
}

// Every cell is there, and each of its lines is labeled by the markers above that very line.
spec fn are_labeled(labeled: [LabeledCell], given: [Cell]) -> Bool {
  labeled.size == given.size and every index in 0..given.size {
    is_labeled(labeled[index], given[index], markers_in(given[..index]))
  }
}

// `above` has the markers of all the earlier cells.
pub spec fn is_labeled(labeled: LabeledCell, cell: Cell, above: [Marker?]) -> Bool {
  identical(labeled.original, cell)
    and labeled.lines.size == cell.lines.size
    and every at, line in labeled.lines {
      line.text == cell.lines[at]
        and line.marker == marker_on(cell.lines[at])
        and line.starts_solution
          == is_start(cell, at, marker_on(cell.lines[at]), depth(above, cell, at, :solution))
        and every kind: Kind {
          line.kinds.has(kind) == (is_tagged(cell, kind) or depth(above, cell, at, kind) > 0)
        }
    }
}

// How many regions have begun by the end of a line, and hadn't ended before it.
spec fn depth(above: [Marker?], cell: Cell, at: Int, kind: Kind) -> Int {
  if not (0 <= at < cell.lines.size) { return 0 }
  regions.begun(above + markers_on(cell.lines[..at + 1]), kind)
    - regions.ended(above + markers_on(cell.lines[..at]), kind)
}

spec fn is_tagged(cell: Cell, kind: Kind) -> Bool {
  any tag in cell.tags { markers.kind_named(tag) == kind }
}

// A line starts a solution if it's in one, and none carries over from the line above.
spec fn is_start(cell: Cell, at: Int, marker: Marker?, solution_depth: Int) -> Bool {
  open_above = solution_depth - if marker == :begin(:solution) { 1 } else { 0 }
  carries_over = open_above != 0 or (is_tagged(cell, :solution) and at > 0)
  (is_tagged(cell, :solution) or solution_depth > 0) and not carries_over
}

// A cell's markers come directly after those of the cells above it.
proof fn own_markers(cells: [Cell], index: Int) {
  require 0 <= index < cells.size
  claim markers_in(cells[..index + 1])
    == markers_in(cells[..index]) + markers_on(cells[index].lines)
  claim markers_in(cells)
    == markers_in(cells[..index]) + markers_on(cells[index].lines) + markers_in(cells[index + 1..])
}

// A notebook whose markers are in order, with every line labeled by the tags and regions it's in.
import json
import ./markers { Kind, Marker }
import ./notebook { Cell, Notebook }
import ./regions

// Both count from 0, in the instructor's own notebook.
pub data Place { cell: Size, line: Size }

pub Place is Shown {
  fn text(self) -> Text { "cell {@cell + 1}, line {@line + 1}" }
}

pub data Mistake { place: Place, message: Text }

pub data Line {
  text: Text,
  kinds: List<Kind>,
  is_marker: Bool,
  starts_solution: Bool,  // Nested solutions count as part of the outermost one.
}

pub data LabeledCell { original: Cell, lines: List<Line> }

// Only `Lesson.new` can make one, so no edition comes from a notebook with a mistake.
pub type Lesson { pub readonly cells: List<LabeledCell>, pub readonly members: json.Tree }

pub fn Lesson.new(take source: Notebook) -> Lesson {
  claim if succeeds { regions.depths returned _ }

  var places = List<Place>(), found = List<Marker?>()
  for index, cell in source.cells {
    for line, text in cell.lines {
      place = Place { cell: index, line }
      places.push(place)
      found.push(markers.parse(text) catch e { fail malformed(e.meant, place) })
    }
  }

  depths = regions.depths(found) catch mismatch { fail mismatched(mismatch, places) }

  var cells = List<LabeledCell>(), start = 0
  for cell in take source.cells {
    end = start + cell.lines.size
    lines = label_lines(cell, found[start..end], depths[start..end])
    cells.push(LabeledCell { original: cell, lines })
    start = end
  }

  Lesson { cells, members: source.members }
}

fn label_lines(cell: Cell, found: [Marker?], depths: [regions.Depths]) -> List<Line> {
  require found.size == cell.lines.size and depths.size == cell.lines.size
  claim result.size == cell.lines.size
  claim every at in 0..result.size {
    result[at].text == cell.lines[at]
      and result[at].kinds.has(:solution)
        == (depths[at].solution > 0 or cell.tags.any(tag => markers.kind_named(tag) == :solution))
  }

  tagged = cell.tags.filter_map(tag => markers.kind_named(tag))
  List.filled_by(cell.lines.size, at => Line {
    text: cell.lines[at],
    kinds: Kind.all.filter(kind => tagged.has(kind) or depths[at].of(kind) > 0),
    is_marker: found[at] is not none,
    starts_solution: if tagged.has(:solution) {
      at == 0
    } else {
      found[at] == :begin(:solution) and depths[at].solution == 1
    },
  })
}

fn malformed(meant: Marker, place: Place) -> Mistake {
  Mistake { place, message: "{meant.spelling()} has to be alone in a comment on its own line" }
}

fn mismatched(mismatch: regions.Mismatch, places: [Place]) -> Mistake {
  match mismatch {
    :unclosed(begin) => Mistake {
      place: places[begin.at],
      message: "BEGIN {begin.kind.marker_word()} is never closed",
    }
    :unopened(end) => Mistake {
      place: places[end.at],
      message: "END {end.kind.marker_word()} has no BEGIN",
    }
    :crossed(begin, end) => Mistake {
      place: places[end.at],
      message: "END {end.kind.marker_word()} crosses the BEGIN {begin.kind.marker_word()} at {places[begin.at]}",
    }
  }
}

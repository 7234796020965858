// Checks that each starter is in one piece and has a solution of its own, and uncomments its code.
import ./languages { Style }
import ./lesson { LabeledCell, Line, Mistake, MistakePlace, Place }

pub fn check(cells: [LabeledCell]) {
  claim succeeds == are_sound(cells)

  for index, cell in cells { check_lines(cell, index) }
  check_order(roles(cells)) catch disorder { fail disordered(disorder, cells) }
}

fn check_lines(cell: LabeledCell, index: Size) {
  claim succeeds == has_sound_lines(cell)

  is_tagged = cell.is_tagged(:starter)
  for at, line in cell.lines {
    if not line.kinds.has(:starter) { continue }
    place = Place { cell: index, line: at }
    if line.marker is some(:begin(kind) | :end(kind)) and (is_tagged or kind != :starter) {
      fail Mistake { place: :line(place), message: "a starter can't hold another marker" }
    }

    if line.kinds.has(:solution) {
      fail Mistake { place: start_of(cell, place), message: "this starter is inside a solution" }
    }

    if at == cell.lines.size - 1 and not is_tagged and line.marker != :end(:starter) {
      fail Mistake { place: start_of(cell, place), message: "this starter has to end in its cell" }
    }

    is_code = cell.original.cell_type == :code and line.marker is none
    if is_code and not is_commented_out(line.text, cell.style) {
      fail Mistake {
        place: :line(place),
        message: "this line of a starter has to be commented out with {cell.style.comment}",
      }
    }
  }
}

fn is_commented_out(text: Str, style: Style) -> Bool {
  text.is_blank() or text.trim_start().starts_with(style.comment)
}

pub fn uncomment(text: Str, style: Style) -> Text {
  if text.is_blank() { return text }
  comment = text.trim_start()
  sign = if style.long_comment is some(long) and comment.starts_with(long) {
    long
  } else {
    style.comment
  }

  languages.indentation(text) + without_closing(comment.trim_prefix(sign).trim_prefix(" "), style)
}

fn without_closing(text: Str, style: Style) -> Text {
  if style.closing.is_empty() { return text }
  trimmed = text.trim_end()
  inside = trimmed.strip_suffix(style.closing) else return text
  inside.trim_suffix(" ") + text[trimmed.size..]
}

// Finds the tag or the BEGIN marker of the starter that a line is in.
fn start_of(cell: LabeledCell, place: Place) -> MistakePlace {
  if cell.is_tagged(:starter) { return :tags(place.cell) }
  line = cell.lines[..place.line + 1].find_last_where(above => above.marker == :begin(:starter))
    else panic("a starter that began in an earlier cell has been refused")
  :line(Place { cell: place.cell, line })
}

// Only filler may come between the first line of a starter and its solution.
type Role = first_of_starter | solution | filler | other

fn roles(cells: [LabeledCell]) -> List<Role> { cells.flat_map(cell => roles_in(cell)) }

fn roles_in(cell: LabeledCell) -> List<Role> {
  is_tagged = cell.is_tagged(:starter)
  List.filled_by(cell.lines.size, at => role_of(cell.lines[at], is_tagged and at == 0))
}

fn role_of(line: Line, starts_tagged_cell: Bool) -> Role {
  if starts_tagged_cell or line.marker == :begin(:starter) { return :first_of_starter }
  if line.starts_solution { return :solution }
  is_marked = line.marker is not none or line.kinds.has(:starter) or line.kinds.has(:hint)
  if is_marked or line.text.is_blank() { :filler } else { :other }
}

// These are positions among all the lines of the notebook.
type Disorder =
  | no_solution(starter: Size)
  | separated(starter: Size, by: Size)
  | repeated(starter: Size, second: Size)

fn check_order(lines: [Role]) {
  claim succeeds == is_in_order(lines)

  var waiting: Size? = none
  for at, role in lines {
    invariant if waiting is some(starter) {
      starter < at
        and lines[starter] == :first_of_starter
        and every done in starter + 1..at { lines[done] == :filler }
    }

    invariant every done in 0..at {
      if lines[done] == :first_of_starter and waiting != done { has_solution(lines, done) }
    }

    match (role, waiting) {
      (:first_of_starter, some(starter)) => fail Disorder.repeated(starter, at)
      (:other, some(starter)) => fail Disorder.separated(starter, at)
      (:first_of_starter, none) => waiting = at
      (:solution, _) => waiting = none
      (:filler, _) | (:other, none) => {}
    }
  }

  if waiting is some(starter) { fail Disorder.no_solution(starter) }
}

fn disordered(disorder: Disorder, cells: [LabeledCell]) -> Mistake {
  places = lesson.line_places(cells.map(cell => cell.original)).map(place => {
    if cells[place.cell].is_tagged(:starter) { MistakePlace.tags(place.cell) } else { :line(place) }
  })

  match disorder {
    :no_solution(starter) => Mistake {
      place: places[starter],
      message: "this starter has no solution after it",
    }
    :separated(starter, line) => Mistake {
      place: places[starter],
      message: "only empty lines and hints may come between this starter and its solution, "
        + "but {places[line]} isn't marked as a hint or a solution",
    }
    :repeated(starter, second) => Mistake {
      place: places[second],
      message: "this starter is for the same solution as the one at {places[starter]}",
    }
  }
}

// The claims' own wording of the rules. It takes each line's role as given.

pub spec fn are_sound(cells: [LabeledCell]) -> Bool {
  (every cell in cells { has_sound_lines(cell) }) and is_in_order(roles(cells))
}

spec fn has_sound_lines(cell: LabeledCell) -> Bool {
  every at, line in cell.lines {
    if line.kinds.has(:starter) {
      (cell.original.cell_type != :code
          or line.marker is not none
          or is_commented_out(line.text, cell.style))
        and not line.kinds.has(:solution)
        and if cell.is_tagged(:starter) {
          line.marker is none
        } else {
          line.marker == :end(:starter)
            or (at + 1 < cell.lines.size and line.marker is none | some(:begin(:starter)))
        }
    }
  }
}

spec fn is_in_order(lines: [Role]) -> Bool {
  every at in 0..lines.size {
    if lines[at] == :first_of_starter { has_solution(lines, at) }
  }
}

spec fn has_solution(lines: [Role], starter: Int) -> Bool {
  any next in starter + 1..lines.size { leads_to(lines, starter, next) }
}

spec fn leads_to(lines: [Role], starter: Int, next: Int) -> Bool {
  lines.get(next) == :solution and every at in starter + 1..next { lines.get(at) == :filler }
}

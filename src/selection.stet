// Decides which cells, lines, outputs and metadata an audience gets.
part serving

import ./answers { Answer }
import ./lesson { LabeledCell, Line, Place }
import ./markers { Kind }
import ./starters

pub type Audience = instructor | learner(without: List<Kind>)

// What becomes of a line. A blank or an answer space takes the place of a hidden line.
pub type Fate = shown | uncommented | hidden | blank | answer_space

// What the audience gets of a line's own text.
pub fn text_of(cell: LabeledCell, at: Size, fate: Fate) -> Text? {
  match fate {
    :shown => cell.lines[at].text
    :uncommented => starters.uncomment(cell.lines[at].text, cell.style)
    :hidden | :blank | :answer_space => none
  }
}

// A cell that remains. `index` is its position in the lesson, and each of its lines has a fate.
pub data Selected { index: Size, fates: List<Fate>, keeps_outputs: Bool, keeps_metadata: Bool }

const keep_output_tag = "keep-output"

pub fn select(cells: [LabeledCell], audience: Audience) -> List<Selected> {
  claim every cell in result {
    cell.index < cells.size and follows_rules(cell, cells[cell.index], audience)
  }

  // Learners get no line of a solution, nor the outputs or whole metadata of a cell that has one.
  claim if audience is :learner(_) {
    every cell in result { hides_solutions(cell, cells[cell.index]) }
  }

  // A blank takes the place of a solution's line in a code cell. In Markdown, a blank or an answer
  // space takes that of a solution's first line. Neither goes anywhere else.
  claim every cell in result { blanks_only_solutions(cell.fates, cells[cell.index]) }

  // The cells stay in order, and none is repeated.
  claim every at in 1..result.size { result[at - 1].index < result[at].index }

  // A cell is only removed if something in it is hidden, and nothing but white space is left.
  claim every index in 0..cells.size {
    may_remove(cells[index], audience) or any cell in result { cell.index == index }
  }

  // Its lines' fates are those that give no solution more than one thing in its place.
  claim every cell in result { cell.fates == decide_all(cells, audience)[cell.index] }

  var selected = List<Selected>()
  for index, fates in take decide_all(cells, audience) {
    cell = cells[index]
    if not is_emptied(cell, fates) {
      selected.push(Selected {
        index,
        fates,
        keeps_outputs: audience.sees_outputs(cell),
        keeps_metadata: audience.sees_metadata(cell),
      })
    }
  }

  selected
}

fn decide_all(cells: [LabeledCell], audience: Audience) -> List<List<Fate>> {
  claim result.size == cells.size
  claim every index, fates in result {
    shows_right_lines(fates, cells[index], audience) and blanks_only_solutions(fates, cells[index])
  }

  // A blank or an answer space is for a later solution than any starter, blank or space above it.
  claim every index, fates in result {
    serves_in_order(fates, cells[index], begun_in(cells[..index]), audience)
      and every above in 0..index {
        every at in 0..result[above].size {
          serves_after(
            fates,
            cells[index],
            begun_in(cells[..index]),
            served_by(result[above], cells[above], begun_in(cells[..above]), at, audience),
          )
        }
      }
  }

  written = answers.find(cells)
  var decided = List<List<Fate>>(), progress = Progress {}
  for index, cell in cells {
    invariant decided.size == index
      and progress.begun == begun_in(cells[..index])
      and progress.begun >= 0
    invariant every above, fates in decided {
      serves_up_to(fates, cells[above], begun_in(cells[..above]), progress.served, audience)
    }

    decided.push(decide_fates(cell, index, written, audience, edit progress))
  }

  decided
}

// Solutions are numbered from 1. `begun` is the latest to have begun, and `served` the latest that
// learners have been given something for. A starter serves one that's yet to begin.
data Progress { begun: Int = 0, served: Int = 0 }

// A solution with no starter gets the first stand-in that any of its lines offers.
fn decide_fates(
  cell: LabeledCell,
  index: Size,
  written: Map<Place, Answer>,
  audience: Audience,
  edit progress: Progress,
) -> List<Fate> {
  proved require 0 <= progress.served <= progress.begun + 1 and progress.begun >= 0
  spec before = old progress
  claim shows_right_lines(result, cell, audience) and blanks_only_solutions(result, cell)
  claim progress.begun == before.begun + starts_in(cell.lines)
  claim before.served <= progress.served <= progress.begun + 1
  claim serves_after(result, cell, before.begun, before.served)
  claim serves_up_to(result, cell, before.begun, progress.served, audience)
  claim serves_in_order(result, cell, before.begun, audience)

  var fates = List<Fate>()
  for at, line in cell.lines {
    invariant fates.size == at
    invariant progress.begun == before.begun + starts_in(cell.lines[..at])
    invariant before.served <= progress.served <= progress.begun + 1
    invariant serves_up_to(fates, cell, before.begun, progress.served, audience)

    if line.starts_solution { progress.begun += 1 }
    if line.kinds.has(:starter) and not audience.withholds(line) {
      progress.served = progress.begun + 1
    }

    is_owed = progress.served < progress.begun
    if audience.sees(line) {
      fates.push(if audience.uncomments(cell, line) { :uncommented } else { :shown })
    } else if is_owed
        and audience.stand_in(cell, Place { cell: index, line: at }, written) is some(fate) {
      fates.push(fate)
      progress.served = progress.begun
    } else {
      fates.push(:hidden)
    }
  }

  fates
}

fn Audience.stand_in(self, cell: LabeledCell, place: Place, written: Map<Place, Answer>) -> Fate? {
  require place.line < cell.lines.size
  claim if result is some(fate) { may_stand_in(fate, cell, cell.lines[place.line]) }

  lines = cell.lines[place.line..]
  if cell.original.cell_type == :code and @has_to_write(lines[0]) { return :blank }
  if cell.original.cell_type != :markdown or not lines[0].starts_solution { return none }

  // The first line alone won't do, as it may open a hint inside a cell that's tagged as a solution.
  if not lines[..lesson.solution_size(lines)].any(line => @has_to_write(line)) { return none }
  match try written.get(place) {
    :in_fence => :blank
    :to_question => :answer_space
  }
}

// A solution in a section that's left out isn't an exercise any more.
fn Audience.has_to_write(self, line: Line) -> Bool {
  self is :learner(without)
    and line.kinds.has(:solution)
    and not line.kinds.any(kind => without.has(kind))
}

fn Audience.sees(self, line: Line) -> Bool {
  claim result == is_for(self, line)

  match self {
    :instructor => true
    :learner(_) => line.marker is none and not @withholds(line)
  }
}

fn Audience.uncomments(self, cell: LabeledCell, line: Line) -> Bool {
  self is :learner(_) and cell.original.cell_type == :code and line.kinds.has(:starter)
}

fn Audience.withholds(self, line: Line) -> Bool {
  self is :learner(without) and line.kinds.any(kind => kind == :solution or without.has(kind))
}

// Even a cell with no solution can give one away, as in a traceback, so it has to ask.
fn Audience.sees_outputs(self, cell: LabeledCell) -> Bool {
  claim result == has_outputs_for(self, cell)

  match self {
    :instructor => true
    :learner(_) => asks_to_keep_outputs(cell)
      and not cell.lines.any(line => @withholds(line) or line.kinds.has(:starter))
  }
}

fn Audience.sees_metadata(self, cell: LabeledCell) -> Bool {
  claim result == has_metadata_for(self, cell)

  self is :instructor or not cell.lines.any(line => line.kinds.has(:solution))
}

fn asks_to_keep_outputs(cell: LabeledCell) -> Bool { cell.original.tags.has(keep_output_tag) }

fn is_emptied(cell: LabeledCell, fates: [Fate]) -> Bool {
  require fates.size == cell.lines.size
  claim if result {
    fates.has(:hidden) and every at, fate in fates { leaves_nothing(fate, cell, cell.lines[at]) }
  }

  for at, fate in fates {
    is_empty = fate == :hidden or (text_of(cell, at, fate) is some(text) and text.is_blank())
    if not is_empty { return false }
  }

  fates.has(:hidden)
}

// The claims' own wording of the rules. It takes `starters.uncomment` as given, which the code
// above calls too, so a slip in that would change both.

spec fn is_for(audience: Audience, line: Line) -> Bool {
  :learner(without) = audience else return true
  line.marker is none
    and not line.kinds.has(:solution)
    and every kind in without { not line.kinds.has(kind) }
}

spec fn has_outputs_for(audience: Audience, source: LabeledCell) -> Bool {
  :learner(without) = audience else return true
  source.original.tags.has("keep-output") and every line in source.lines {
    not line.kinds.has(:solution)
      and not line.kinds.has(:starter)
      and every kind in without { not line.kinds.has(kind) }
  }
}

spec fn has_metadata_for(audience: Audience, source: LabeledCell) -> Bool {
  audience is not :learner(_) or has_no_solution(source)
}

spec fn has_no_solution(source: LabeledCell) -> Bool {
  every line in source.lines { not line.kinds.has(:solution) }
}

pub spec fn follows_rules(cell: Selected, source: LabeledCell, audience: Audience) -> Bool {
  shows_right_lines(cell.fates, source, audience)
    and cell.keeps_outputs == has_outputs_for(audience, source)
    and cell.keeps_metadata == has_metadata_for(audience, source)
}

// The audience gets just the lines that are for it, and just a starter's code is uncommented.
spec fn shows_right_lines(fates: [Fate], source: LabeledCell, audience: Audience) -> Bool {
  fates.size == source.lines.size and every at in 0..source.lines.size {
    line = source.lines[at]
    (fates[at] is :shown | :uncommented) == is_for(audience, line)
      and (fates[at] == :uncommented)
        == (is_for(audience, line) and is_starter_code(audience, source, line))
  }
}

spec fn is_starter_code(audience: Audience, source: LabeledCell, line: Line) -> Bool {
  audience is not :instructor and source.original.cell_type == :code and line.kinds.has(:starter)
}

pub spec fn hides_solutions(cell: Selected, source: LabeledCell) -> Bool {
  cell.fates.size == source.lines.size
    and cell.keeps_metadata == has_no_solution(source)
    and every at in 0..source.lines.size {
      if source.lines[at].kinds.has(:solution) {
        cell.fates[at] is not (:shown | :uncommented) and not cell.keeps_outputs
      }
    }
}

spec fn blanks_only_solutions(fates: [Fate], source: LabeledCell) -> Bool {
  fates.size == source.lines.size and every at in 0..source.lines.size {
    if fates[at] is :blank | :answer_space { may_stand_in(fates[at], source, source.lines[at]) }
  }
}

spec fn may_stand_in(fate: Fate, source: LabeledCell, line: Line) -> Bool {
  match source.original.cell_type {
    :code => fate == :blank and line.kinds.has(:solution)
    :markdown => fate is :blank | :answer_space and line.starts_solution
    :raw => false
  }
}

spec fn leaves_nothing(fate: Fate, source: LabeledCell, line: Line) -> Bool {
  match fate {
    :shown => line.text.is_blank()
    :uncommented => starters.uncomment(line.text, source.style).is_blank()
    :hidden => true
    :blank | :answer_space => false
  }
}

spec fn may_remove(source: LabeledCell, audience: Audience) -> Bool {
  (any line in source.lines { not is_for(audience, line) }) and every line in source.lines {
    if is_for(audience, line) {
      if is_starter_code(audience, source, line) {
        starters.uncomment(line.text, source.style).is_blank()
      } else {
        line.text.is_blank()
      }
    }
  }
}

// Finds the solutions that are written answers: they begin in Markdown, and reach no code cell.
import ./markdown/blocks
import ./lesson { LabeledCell, Place }
import ./spans { Span }

// Any other is an explanation, which leaves learners nothing to write.
pub type Answer = in_fence | to_question

// Each is listed by the line where it begins.
pub fn find(cells: [LabeledCell]) -> Map<Place, Answer> {
  var found = Map<Place, Answer>(), is_below_question = false
  for index, cell in cells {
    is_markdown = cell.original.cell_type == :markdown
    fences = fences_around_solutions(cell)
    for at, line in cell.lines {
      if is_markdown and line.starts_solution and not reaches_code(cells[index..], at) {
        place = Place { cell: index, line: at }
        if spans.is_inside(at, fences) {
          found[place] = :in_fence
        } else if is_below_question {
          found[place] = :to_question
        }
      }

      if line.marker is none and not line.text.is_blank() {
        is_below_question = is_markdown and not line.kinds.has(:solution)
      }
    }
  }

  found
}

// Most cells needn't be read, since no solution begins below their first line.
fn fences_around_solutions(cell: LabeledCell) -> List<Span> {
  last_start = cell.lines.find_last_where(line => line.starts_solution)
  if cell.original.cell_type != :markdown or last_start is none | some(0) { return [] }
  blocks.find_fences(cell.original.source()).map(fence => fence.lines)
}

// The solution begins at line `start` of the first cell.
fn reaches_code(cells: [LabeledCell], start: Size) -> Bool {
  var rest = cells[0].lines[start + 1..]
  for next in cells[1..] {
    goes_on = rest.all(line => line.continues_solution())
      and next.lines.first() is some(first)
      and first.continues_solution()
    if not goes_on { return false }
    if next.original.cell_type == :code { return true }
    rest = next.lines[..]
  }

  false
}

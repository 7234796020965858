// Finds the solutions that are written answers: they begin in Markdown, and reach no code cell.
import ./blocks { Fence }
import ./lesson { LabeledCell, Place }

pub type Answer = in_fence

// Each is listed by the line where it begins.
pub fn find(cells: [LabeledCell]) -> Map<Place, Answer> {
  var found = Map<Place, Answer>()
  for index, cell in cells {
    may_have_answer =
      cell.original.cell_type == :markdown and cell.lines.any(line => line.starts_solution)
    fences: List<Fence> = if may_have_answer {
      blocks.find_fences(cell.original.source())
    } else {
      []
    }

    for at, line in cell.lines {
      if may_have_answer and line.starts_solution and not reaches_code(cells[index..], at) {
        if is_fenced(at, fences) { found[Place { cell: index, line: at }] = :in_fence }
      }
    }
  }

  found
}

// The solution begins at line `start` of the first cell.
fn reaches_code(cells: [LabeledCell], start: Size) -> Bool {
  var rest = cells[0].lines[start + 1..]
  for next in cells[1..] {
    goes_on = rest.all(line => line.continues_solution())
      and next.lines.first() is some(first)
      and first.continues_solution()
    if not goes_on { return false }
    if next.original.cell_type == :code { return true }
    rest = next.lines[..]
  }

  false
}

fn is_fenced(line: Size, fences: [Fence]) -> Bool {
  fences.get(fences.partition_point(fence => fence.end <= line)) is some(next)
    and next.start <= line
}

// Builds the notebook that an audience gets.
import ./anchors { TracedCell }
import ./blanks
import ./lesson { LabeledCell, Lesson }
import ./links
import ./notebook { Cell, Notebook }
import ./selection { Audience, Selected }

pub data Edition { notebook: Notebook, reports: List<links.Report> }

pub fn build(source: Lesson, audience: Audience) -> Edition {
  language = notebook.language(source.members)
  selected = selection.select(source.cells, audience)
  var cells = selected.map(choice => build_cell(source.cells[choice.index], choice, language))
  reports = links.repair(anchors.trace_lesson(source), edit cells)

  var built = Notebook { cells: cells.map(traced => traced.cell), members: source.members }
  if audience is :learner(_) { remove_leftovers(edit built) }
  Edition { notebook: built, reports }
}

fn build_cell(source: LabeledCell, choice: Selected, language: Str?) -> TracedCell {
  require choice.fates.size == source.lines.size

  // Apart from blanks, it holds only lines that were chosen, as they were written.
  claim result.cell.lines.size == result.origins.size
  claim every at, origin in result.origins {
    origin < source.lines.size and match choice.fates[origin] {
      :shown => result.cell.lines[at] == source.lines[origin].text
      :blank => true
      :hidden => false
    }
  }

  style = blanks.cell_style(source.lines, language)
  var lines = List<Text>(), origins = List<Size>()
  for at, fate in choice.fates {
    match fate {
      :shown => lines.push(source.lines[at].text)
      :blank => lines.push(blanks.blank(source.lines[at..], style))
      :hidden => continue
    }

    origins.push(at)
  }

  var cell = Cell { ..source.original, lines }
  if not choice.keeps_outputs { cell.clear_outputs() }
  TracedCell { cell, index: choice.index, origins }
}

// A solution can leave traces outside its cell's source and outputs.
fn remove_leftovers(edit built: Notebook) {
  built.clear_widgets()
  for edit cell in built.cells { cell.remove_unused_attachments() }
}

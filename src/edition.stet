// Builds the notebook that an audience gets.
import ./blanks
import ./lesson { LabeledCell, Lesson }
import ./notebook { Cell, Notebook }
import ./selection { Audience, Selected }

pub data Edition { notebook: Notebook }

pub fn build(source: Lesson, audience: Audience) -> Edition {
  selected = selection.select(source.cells, audience)
  language = notebook.language(source.members)
  cells = selected.map(choice => build_cell(source.cells[choice.index], choice, language))
  var built = Notebook { cells, members: source.members }
  if audience is :learner(_) { remove_leftovers(edit built) }
  Edition { notebook: built }
}

// A solution can leave traces outside its cell's source and outputs.
fn remove_leftovers(edit built: Notebook) {
  built.clear_widgets()
  for edit cell in built.cells { cell.remove_unused_attachments() }
}

fn build_cell(source: LabeledCell, choice: Selected, language: Str?) -> Cell {
  style = blanks.cell_style(source.lines, language)
  var lines = List<Text>()
  for at, fate in choice.fates {
    match fate {
      :shown => lines.push(source.lines[at].text)
      :blank => lines.push(blanks.blank(source.lines[at..], style))
      :hidden => {}
    }
  }

  var cell = Cell { ..source.original, lines }
  if not choice.keeps_outputs { cell.clear_outputs() }
  cell
}

// Builds the notebook that an audience gets.
import ./lesson { LabeledCell, Lesson }
import ./notebook { Cell, Notebook }
import ./selection { Audience, Selected }

pub data Edition { notebook: Notebook }

pub fn build(source: Lesson, audience: Audience) -> Edition {
  selected = selection.select(source.cells, audience)
  cells = selected.map(choice => build_cell(source.cells[choice.index], choice))
  Edition { notebook: Notebook { cells, members: source.members } }
}

fn build_cell(source: LabeledCell, choice: Selected) -> Cell {
  var lines = List<Text>()
  for at, fate in choice.fates {
    match fate {
      :shown => lines.push(source.lines[at].text)
      :hidden => {}
    }
  }

  var cell = Cell { ..source.original, lines }
  if not choice.keeps_outputs { cell.clear_outputs() }
  cell
}

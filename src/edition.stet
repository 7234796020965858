// Builds the notebook that an audience gets.
import ./anchors { TracedCell }
import ./blanks
import ./lesson { LabeledCell, Lesson, Line }
import ./links
import ./notebook { Cell, Notebook }
import ./selection { Audience, Fate, Selected }

pub data Edition { notebook: Notebook, reports: List<links.Report> }

pub fn build(source: Lesson, audience: Audience) -> Edition {
  language = notebook.language(source.members)
  selected = selection.select(source.cells, audience)
  var cells = selected.map(choice => build_cell(source.cells[choice.index], choice, language))
  reports = links.repair(anchors.trace_lesson(source), edit cells)

  var built = Notebook { cells: cells.map(traced => traced.cell), members: source.members }
  if audience is :learner(_) { remove_leftovers(edit built) }
  Edition { notebook: built, reports }
}

fn build_cell(source: LabeledCell, choice: Selected, language: Str?) -> TracedCell {
  require choice.fates.size == source.lines.size

  // It has each line that was chosen, in order, and no other.
  claim result.origins == kept_lines(choice.fates)
  claim has_chosen_lines(result.cell.lines, source.lines, choice.fates)

  style = blanks.cell_style(source.lines, language)
  var lines = List<Text>(), origins = List<Size>()
  for at, fate in choice.fates {
    invariant origins == range_list(0, at).filter(line => choice.fates.get(line) != :hidden)
    invariant lines.size == origins.size
    invariant every done, origin in origins {
      origin < at and stands_for(lines[done], source.lines[origin], choice.fates[origin])
    }

    match fate {
      :shown => lines.push(source.lines[at].text)
      :blank => lines.push(blanks.blank(source.lines[at..], style))
      :hidden => continue
    }

    origins.push(at)
  }

  var cell = Cell { ..source.original, lines }
  if not choice.keeps_outputs { cell.clear_outputs() }
  TracedCell { cell, index: choice.index, origins }
}

// A solution can leave traces outside its cell's source and outputs.
fn remove_leftovers(edit built: Notebook) {
  built.clear_widgets()
  for edit cell in built.cells { cell.remove_unused_attachments() }
}

spec fn kept_lines(fates: [Fate]) -> [Int] {
  range_list(0, fates.size).filter(line => fates.get(line) != :hidden)
}

spec fn has_chosen_lines(lines: [Text], source: [Line], fates: [Fate]) -> Bool {
  kept = kept_lines(fates)
  fates.size == source.size and lines.size == kept.size and every at, origin in kept {
    0 <= origin < source.size and stands_for(lines[at], source[origin], fates[origin])
  }
}

spec fn stands_for(text: Str, line: Line, fate: Fate) -> Bool {
  match fate {
    :shown => text == line.text
    :blank => blanks.is_a_blank(text)
    :hidden => false
  }
}

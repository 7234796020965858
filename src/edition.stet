// Builds the notebook that an audience gets.
part secrecy

import ./anchors { TracedCell }
import ./blanks
import ./languages { Style }
import ./lesson { LabeledCell, Lesson, Line }
import ./links
import ./notebook { Cell, Notebook }
import ./selection { Audience, Fate, Selected }
import ./starters

pub data Edition { notebook: Notebook, reports: List<links.Report> }

// `own_paths` are the paths that the notebook goes by, which show whether a link leads back to it.
pub fn build(source: Lesson, audience: Audience, own_paths: [Text] = []) -> Edition {
  spec chosen = selection.select(source.cells, audience)

  // It has just the cells that were chosen, in order, each with what was chosen of it.
  claim result.notebook.cells.size == chosen.size
  claim every at, choice in chosen {
    choice.index < source.cells.size
      and is_built_from(result.notebook.cells[at], source.cells[choice.index], choice)
  }

  // Each of them keeps its identifier, which Colab puts in the metadata.
  claim every at, choice in chosen {
    original = source.cells[choice.index].original
    result.notebook.cells[at].has_member_of(original, "id")
      and result.notebook.cells[at].metadata_named("id") == original.metadata_named("id")
  }

  // Learners get just the settings of a cell that held any solution. All other metadata is kept.
  claim every at, choice in chosen {
    labeled = source.cells[choice.index]
    if audience is :learner(_) and labeled.lines.any(line => line.kinds.has(:solution)) {
      result.notebook.cells[at].has_just_settings_of(labeled.original)
    } else {
      result.notebook.cells[at].has_member_of(labeled.original, "metadata")
    }
  }

  // Learners get no output from a cell that held any solution.
  claim every at, choice in chosen {
    if audience is :learner(_)
        and source.cells[choice.index].lines.any(line => line.kinds.has(:solution)) {
      result.notebook.cells[at].has_no_outputs()
    }
  }

  language = notebook.language(source.members)
  selected = selection.select(source.cells, audience)
  var cells = selected.map(choice => build_cell(source.cells[choice.index], choice, language))
  spec drafts = cells
  reports = links.repair(anchors.trace_lesson(source), edit cells, own_paths)

  var built = Notebook { cells: cells.map(traced => traced.cell), members: source.members }
  if audience is :learner(_) { remove_leftovers(edit built) }
  prove every at, choice in chosen {
    is_draft(drafts[at].cell.lines, source.cells[choice.index], choice.fates)
      and (built.cells[at].lines == drafts[at].cell.lines or links.has_links(drafts[at].cell))
  }

  Edition { notebook: built, reports }
}

fn build_cell(source: LabeledCell, choice: Selected, language: Str?) -> TracedCell {
  require choice.fates.size == source.lines.size

  claim is_draft(result.cell.lines, source, choice.fates)
  claim has_chosen_members(result.cell, source.original, choice)

  // Each line but a gap is traced to the one that it stands for.
  claim if not choice.fates.has(:answer_space) { result.origins == kept_lines(choice.fates) }
  claim are_traced(result.cell.lines, result.origins, source, choice.fates)

  chosen = choose_lines(source, choice.fates, language)
  Excerpt { lines, origins } = add_gaps(chosen, choice.fates)
  var cell = Cell { ..source.original, lines }
  if not choice.keeps_outputs { cell.clear_outputs() }
  if not choice.keeps_metadata { cell.trim_metadata() }
  TracedCell { cell, index: choice.index, origins }
}

// Lines of an edition, with the position that each has in its cell of the instructor's notebook.
data Excerpt { lines: List<Text>, origins: List<Size> }

fn choose_lines(source: LabeledCell, fates: [Fate], language: Str?) -> Excerpt {
  require fates.size == source.lines.size

  // It has each line that was chosen, in order, and no other.
  claim result.origins == kept_lines(fates)
  claim has_chosen_lines(result.lines, source, fates)

  is_tagged = fates.has(:answer_space) and source.is_tagged(:solution)
  readings: List<blanks.Reading> = if fates.has(:blank) {
    blanks.read_cell(source, fates, language)
  } else {
    []
  }

  var lines = List<Text>(), origins = List<Size>()
  for at, fate in fates {
    invariant origins == range_list(0, at).filter(line => fates.get(line) != :hidden)
    invariant lines.size == origins.size
    invariant every done, origin in origins {
      origin < at and stands_for(lines[done], source.lines[origin], fates[origin], source.style)
    }

    match fate {
      :shown => lines.push(source.lines[at].text)
      :uncommented => lines.push(starters.uncomment(source.lines[at].text, source.style))
      :blank => lines.push(blanks.blank(source.lines[at..], readings[at..]))
      :answer_space => lines.push(blanks.answer_space(source.lines[at], is_tagged))
      :hidden => continue
    }

    origins.push(at)
  }

  Excerpt { lines, origins }
}

// Makes each answer space a paragraph of its own. A gap has the origin of the line below it.
fn add_gaps(take chosen: Excerpt, fates: [Fate]) -> Excerpt {
  proved require chosen.origins == kept_lines(fates) and chosen.lines.size == chosen.origins.size
  claim result.lines == with_gaps(old chosen.lines, fates)
  claim result.origins.size == result.lines.size
  claim every at, origin in result.origins {
    any kept, line in old chosen.lines {
      origin == (old chosen.origins)[kept] and (result.lines[at] == line or result.lines[at] == "")
    }
  }

  if not fates.has(:answer_space) { return chosen }
  var lines = List<Text>(), origins = List<Size>()
  for at, origin in chosen.origins {
    is_beside_space =
      at > 0 and (fates[origin] == :answer_space or fates[chosen.origins[at - 1]] == :answer_space)
    if is_beside_space and not chosen.lines[at - 1].is_blank() and not chosen.lines[at].is_blank() {
      lines.push("")
      origins.push(origin)
    }

    lines.push(chosen.lines[at])
    origins.push(origin)
  }

  Excerpt { lines, origins }
}

// A solution can leave traces outside its cell's source and outputs.
fn remove_leftovers(edit built: Notebook) {
  claim built.cells.size == (old built.cells).size
  claim every at, cell in built.cells {
    earlier = (old built.cells)[at]
    cell.lines == earlier.lines
      and cell.has_outputs_of(earlier)
      and cell.is_version_of(earlier)
      and cell.has_member_of(earlier, "metadata")
  }

  built.clear_widgets()
  for edit cell in built.cells { cell.remove_unused_attachments() }
}

// Only in Markdown that has links can the lines differ from those that were chosen.
spec fn is_built_from(cell: Cell, source: LabeledCell, choice: Selected) -> Bool {
  has_chosen_members(cell, source.original, choice) and any draft: Cell {
    is_draft(draft.lines, source, choice.fates)
      and draft.cell_type == cell.cell_type
      and (cell.lines == draft.lines or links.has_links(draft))
  }
}

spec fn has_chosen_members(cell: Cell, original: Cell, choice: Selected) -> Bool {
  cell.is_version_of(original)
    and (if choice.keeps_outputs { cell.has_outputs_of(original) } else { cell.has_no_outputs() })
    and if choice.keeps_metadata {
      cell.has_member_of(original, "metadata")
    } else {
      cell.has_just_settings_of(original)
    }
}

spec fn are_traced(lines: [Text], origins: [Size], source: LabeledCell, fates: [Fate]) -> Bool {
  fates.size == source.lines.size and lines.size == origins.size and every at, origin in origins {
    origin < fates.size
      and (lines[at] == ""
        or stands_for(lines[at], source.lines[origin], fates[origin], source.style))
  }
}

spec fn is_draft(lines: [Text], source: LabeledCell, fates: [Fate]) -> Bool {
  any chosen: List<Text> {
    has_chosen_lines(chosen, source, fates) and lines == with_gaps(chosen, fates)
  }
}

// An empty line is added wherever an answer space would touch another line that isn't empty.
spec fn with_gaps(lines: [Text], fates: [Fate]) -> [Text] {
  claim every text in result { text == "" or lines.has(text) }

  last = lines.last() else return []
  above = lines[..lines.size - 1]
  touches = above.last() is some(previous) and not previous.is_blank() and not last.is_blank()
  has_gap =
    touches and (is_answer_space(fates, above.size) or is_answer_space(fates, above.size - 1))
  with_gaps(above, fates) + if has_gap { ["", last] } else { [last] }
}

spec fn is_answer_space(fates: [Fate], at: Int) -> Bool {
  kept_lines(fates).get(at) is some(origin) and fates.get(origin) == :answer_space
}

spec fn kept_lines(fates: [Fate]) -> [Int] {
  range_list(0, fates.size).filter(line => fates.get(line) != :hidden)
}

spec fn has_chosen_lines(lines: [Text], source: LabeledCell, fates: [Fate]) -> Bool {
  kept = kept_lines(fates)
  fates.size == source.lines.size and lines.size == kept.size and every at, origin in kept {
    0 <= origin < fates.size
      and stands_for(lines[at], source.lines[origin], fates[origin], source.style)
  }
}

spec fn stands_for(text: Str, line: Line, fate: Fate, style: Style) -> Bool {
  match fate {
    :shown => text == line.text
    :uncommented => text == starters.uncomment(line.text, style)
    :blank => blanks.is_a_blank(text)
    :answer_space => blanks.is_an_answer_space(text)
    :hidden => false
  }
}

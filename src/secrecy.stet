// Joins up the claims of each step, from the notebook that was read to the one that learners get.
part of edition

import ./markers { Kind, Marker }

pub proof fn learners_get_no_solution(given: Notebook, without: List<Kind>, own_paths: [Text]) {
  claim if Lesson(given) returns source
      and build(source, :learner(without), own_paths) returns built {
    is_safe_edition(built.notebook.cells, given.cells)
  }

  if Lesson(given) returns source and build(source, :learner(without), own_paths) returns built {
    chosen = selection.select(source.cells, :learner(without))
    chosen_cells_are_safe(
      built.notebook.cells,
      given.cells,
      source.cells,
      chosen,
      :learner(without),
    )
  }
}

spec fn is_safe_edition(cells: [Cell], given: [Cell]) -> Bool {
  opaque
  every cell in cells {
    any index in 0..given.size { is_safe_copy(cell, given, index) }
  }
}

// `draft` is the cell before its links were repaired.
spec fn is_safe_copy(cell: Cell, given: [Cell], index: Int) -> Bool {
  opaque
  original = given.get(index) else return false
  holds_solution = any at in 0..original.lines.size {
    lesson.is_marked(given, index, at, :solution)
  }

  cell.is_version_of(original)
    and (if holds_solution {
      cell.has_no_outputs() and cell.has_just_settings_of(original)
    } else {
      cell.has_member_of(original, "metadata")
    })
    and any draft: Cell {
      draft.cell_type == cell.cell_type
        and (cell.lines == draft.lines or links.has_links(draft))
        and every text in draft.lines { is_safe_line(text, given, index) }
    }
}

spec fn is_safe_line(text: Str, given: [Cell], index: Int) -> Bool {
  text == ""
    or blanks.is_a_blank(text)
    or blanks.is_an_answer_space(text)
    or is_unmarked_line(text, given, index)
}

spec fn is_unmarked_line(text: Str, given: [Cell], index: Int) -> Bool {
  original = given.get(index) else return false
  any at, line in original.lines {
    not lesson.is_marked(given, index, at, :solution)
      and (text == line
        or (lesson.is_marked(given, index, at, :starter)
          and any style: Style { text == starters.uncomment(line, style) }))
  }
}

proof fn chosen_cells_are_safe(
  cells: [Cell],
  given: [Cell],
  labeled: [LabeledCell],
  chosen: [Selected],
  audience: Audience,
) {
  require labeled.size == given.size and cells.size == chosen.size
  require every index in 0..given.size {
    lesson.is_labeled(labeled[index], given[index], lesson.markers_in(given[..index]))
  }

  require every at, choice in chosen {
    choice.index < given.size
      and selection.hides_solutions(choice, labeled[choice.index])
      and selection.follows_rules(choice, labeled[choice.index], audience)
      and is_built_from(cells[at], labeled[choice.index], choice)
  }

  claim is_safe_edition(cells, given)

  prove every at in 0..cells.size { is_safe_copy(cells[at], given, chosen[at].index) } by {
    chosen_cell_is_safe(cells[at], given, labeled[chosen[at].index], chosen[at], audience)
  }
}

proof fn chosen_cell_is_safe(
  cell: Cell,
  given: [Cell],
  labeled: LabeledCell,
  choice: Selected,
  audience: Audience,
) {
  require choice.index < given.size
    and lesson.is_labeled(labeled, given[choice.index], lesson.markers_in(given[..choice.index]))
  require selection.hides_solutions(choice, labeled) and is_built_from(cell, labeled, choice)
  require selection.follows_rules(choice, labeled, audience)
  claim is_safe_copy(cell, given, choice.index)

  prove every at, line in labeled.lines {
    every text: Text {
      if stands_for(text, line, choice.fates[at], labeled.style) {
        is_safe_line(text, given, choice.index)
      }
    }
  }

  prove every chosen: List<Text> {
    if has_chosen_lines(chosen, labeled, choice.fates) {
      every text in with_gaps(chosen, choice.fates) { is_safe_line(text, given, choice.index) }
    }
  }
}

// A starter lies in one cell with no other marker, so it's whole if its neighboring lines go alike.
pub proof fn starters_are_whole(given: Notebook, audience: Audience) {
  claim if Lesson(given) returns source {
    starters.are_sound(source.cells) and every choice in selection.select(source.cells, audience) {
      goes_alike(choice.fates, source.cells[choice.index])
    }
  }

  if Lesson(given) returns source {
    prove every choice in selection.select(source.cells, audience) {
      goes_alike(choice.fates, source.cells[choice.index])
    } by {
      neighbors_go_alike(
        choice,
        source.cells[choice.index],
        given.cells[choice.index],
        lesson.markers_in(given.cells[..choice.index]),
        audience,
      )
    }
  }
}

spec fn goes_alike(fates: [Fate], source: LabeledCell) -> Bool {
  fates.size == source.lines.size and every at in 1..fates.size {
    line = source.lines[at]
    if line.kinds.has(:starter) and line.marker is none and source.lines[at - 1].marker is none {
      (fates[at] is :shown | :uncommented) == (fates[at - 1] is :shown | :uncommented)
    }
  }
}

proof fn neighbors_go_alike(
  choice: Selected,
  labeled: LabeledCell,
  cell: Cell,
  above: [Marker?],
  audience: Audience,
) {
  require lesson.is_labeled(labeled, cell, above)
    and selection.follows_rules(choice, labeled, audience)
  claim goes_alike(choice.fates, labeled)

  prove every at in 1..labeled.lines.size {
    if labeled.lines[at].marker is none and labeled.lines[at - 1].marker is none {
      every kind: Kind {
        labeled.lines[at].kinds.has(kind) == labeled.lines[at - 1].kinds.has(kind)
      }
    }
  }
}

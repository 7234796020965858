// The terms for the claim that no solution gets more than one starter, blank or answer space.
part of selection

spec fn starts_in(lines: [Line]) -> Int { lines.count(line => line.starts_solution) }
spec fn begun_in(cells: [LabeledCell]) -> Int { cells.sum(cell => starts_in(cell.lines)) }

// The number of the latest solution at a line. `begun` counts those of the earlier cells.
spec fn number_at(source: LabeledCell, begun: Int, at: Int) -> Int {
  if 0 <= at < source.lines.size { begun + starts_in(source.lines[..at + 1]) } else { begun }
}

// The solution that a line gives learners something for, or else 0. A starter's markers count, so
// that an empty starter does.
spec fn served_by(
  fates: [Fate],
  source: LabeledCell,
  begun: Int,
  at: Int,
  audience: Audience,
) -> Int {
  if fates.get(at) is some(:blank | :answer_space) { return number_at(source, begun, at) }
  line = source.lines.get(at) else return 0
  :learner(without) = audience else return 0
  is_given = line.kinds.has(:starter)
    and not line.kinds.has(:solution)
    and every kind in without { not line.kinds.has(kind) }
  if is_given { number_at(source, begun, at) + 1 } else { 0 }
}

spec fn serves_after(fates: [Fate], source: LabeledCell, begun: Int, served: Int) -> Bool {
  every at, fate in fates {
    if fate is :blank | :answer_space { served < number_at(source, begun, at) }
  }
}

spec fn serves_up_to(
  fates: [Fate],
  source: LabeledCell,
  begun: Int,
  served: Int,
  audience: Audience,
) -> Bool {
  every at in 0..fates.size { served_by(fates, source, begun, at, audience) <= served }
}

spec fn serves_in_order(
  fates: [Fate],
  source: LabeledCell,
  begun: Int,
  audience: Audience,
) -> Bool {
  every at, fate in fates {
    if fate is :blank | :answer_space {
      every above in 0..at {
        served_by(fates, source, begun, above, audience) < number_at(source, begun, at)
      }
    }
  }
}

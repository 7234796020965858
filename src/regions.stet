// Pairs up the markers of a whole notebook, and works out which regions each line is in.
import ./markers { Kind, Marker }

// How many regions of each kind a line is in. A marker is inside its own region.
pub data Depths { solution: Int = 0, hint: Int = 0, optional: Int = 0, starter: Int = 0 }

pub fn Depths.of(self, kind: Kind) -> Int {
  match kind {
    :solution => @solution
    :hint => @hint
    :optional => @optional
    :starter => @starter
  }
}

fn Depths.add(edit self, kind: Kind, change: Int) {
  match kind {
    :solution => @solution += change
    :hint => @hint += change
    :optional => @optional += change
    :starter => @starter += change
  }
}

// A marker's kind, and the position of its line.
pub data Edge { kind: Kind, at: Size }

pub type Mismatch = unclosed(begin: Edge) | unopened(end: Edge) | crossed(begin: Edge, end: Edge)

// `lines` has each line's marker, or none for a line of text.
pub fn depths(lines: [Marker?]) -> List<Depths> {
  claim succeeds == is_nested(lines)
  claim if succeeds { result.size == lines.size }
  claim if succeeds {
    every at in 0..lines.size { is_depth_at(result[at], lines, at) }
  }

  // However the markers are paired, none is left without a partner.
  claim if succeeds {
    every kind: Kind { begun(lines, kind) == ended(lines, kind) }
  }

  var found = List<Depths>(), open = List<Edge>(), current = Depths {}
  for at, line in lines {
    invariant still_open(lines[..at]) == open.map(edge => edge.kind)
    invariant every kind: Kind { current.of(kind) == open.count(edge => edge.kind == kind) }
    invariant every kind: Kind {
      current.of(kind) == begun(lines[..at], kind) - ended(lines[..at], kind)
    }

    invariant found.size == at and every done in 0..at { is_depth_at(found[done], lines, done) }

    if line is some(:begin(kind)) {
      open.push(Edge { kind, at })
      current.add(kind, 1)
    }

    found.push(current)

    if line is some(:end(kind)) {
      end = Edge { kind, at }
      proof stays_mismatched(lines, at + 1)
      if current.of(kind) == 0 { fail Mismatch.unopened(end) }
      begin = open.pop() else panic("a region is open, since its depth isn't 0")
      if begin.kind != kind { fail Mismatch.crossed(begin, end) }
      current.add(kind, -1)
    }
  }

  if open.last() is some(begin) { fail Mismatch.unclosed(begin) }
  found
}

pub spec fn is_nested(lines: [Marker?]) -> Bool {
  still_open(lines) is some(kinds) and kinds.size == 0
}

// The regions that are open after these lines, outermost first, or none if an END didn't close the
// innermost.
spec fn still_open(lines: [Marker?]) -> [Kind]? {
  if lines.size == 0 { return [] }
  open = try still_open(lines[..lines.size - 1])
  match lines[lines.size - 1] {
    none => open
    some(:begin(kind)) => open + [kind]
    some(:end(kind)) => if open.last() == kind { open[..open.size - 1] } else { none }
  }
}

pub spec fn begun(lines: [Marker?], kind: Kind) -> Int { lines.count(line => line == :begin(kind)) }
pub spec fn ended(lines: [Marker?], kind: Kind) -> Int { lines.count(line => line == :end(kind)) }

pub spec fn is_depth_at(found: Depths, lines: [Marker?], at: Int) -> Bool {
  0 <= at < lines.size and every kind: Kind {
    found.of(kind) == begun(lines[..at + 1], kind) - ended(lines[..at], kind)
  }
}

// No later line can make up for an END that didn't match.
proof fn stays_mismatched(lines: [Marker?], size: Int) {
  require 0 <= size <= lines.size
  claim if still_open(lines[..size]) is none { still_open(lines) is none }

  if size < lines.size { stays_mismatched(lines[..lines.size - 1], size) }
}

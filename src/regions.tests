// Reads a picture with a character for each line: () for a solution, [] for a hint and <> for an
// optional section.
fn sketch(picture: Str) -> List<Marker?> { picture.bytes.map(sketched_marker) }

table sketched_marker(sign: u8) -> Marker? {
  '('  => :begin(:solution)
  ')'  => :end(:solution)
  '['  => :begin(:hint)
  ']'  => :end(:hint)
  '<'  => :begin(:optional)
  '>'  => :end(:optional)
  else => none
}

test "regions nest" {
  found = depths(sketch(".(.[(.)].)."))
  expect found.map(line => line.solution) == [0, 1, 1, 1, 2, 2, 2, 1, 1, 1, 0]
  expect found.map(line => line.hint) == [0, 0, 0, 1, 1, 1, 1, 1, 0, 0, 0]
}

expect depths(sketch("")) == []
expect depths(sketch(".(()")) fails Mismatch.unclosed(Edge { kind: :solution, at: 1 })
expect depths(sketch("())")) fails Mismatch.unopened(Edge { kind: :solution, at: 2 })
expect depths(sketch("(]")) fails Mismatch.unopened(Edge { kind: :hint, at: 1 })

expect depths(sketch("(<)>")) fails Mismatch.crossed(
  Edge { kind: :optional, at: 1 },
  Edge { kind: :solution, at: 2 },
)

test "markers are accepted just when crossing out adjacent pairs leaves none" {
  var pictures: List<Text> = [""]
  for _ in 0..6 {
    pictures = pictures.flat_map(start => "()[]<>".char_list().map(sign => "{start}{sign}"))
  }

  for picture in pictures {
    var rest = copy picture
    for _ in 0..3 {
      rest = rest.replace("()", "").replace("[]", "").replace("<>", "")
    }

    is_accepted = (depths(sketch(picture)).size == 6) catch _ { false }
    expect is_accepted == rest.is_empty()
  }
}

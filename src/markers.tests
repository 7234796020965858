test "a marker can be in any style of comment" {
  line = each(
    "# BEGIN SOLUTION",
    "\t  ### BEGIN SOLUTION ###",
    "#begin_solution",
    "// Begin Solutions",
    "/* BEGIN SOLUTION */",
    "-- BEGIN-SOLUTION",
    "% BEGIN SOLUTION",
    ";; BEGIN SOLUTION",
    "<!--BEGIN SOLUTION-->",
    "(* BEGIN SOLUTION *)",
    "! BEGIN SOLUTION",
    "=== BEGIN SOLUTION ===",
    "\u{a0}# BEGIN\u{a0}SOLUTION",
  )
  expect parse(line) == :begin(:solution)
}

test "every marker reads back" (marker: Marker) { expect parse("# {marker.spelling()}") == marker }

test "a line that's nearly a marker is refused" {
  line = each(
    "BEGIN SOLUTION",
    "x = 1  # BEGIN SOLUTION",
    `x = "a"  # begin solution`,
    "# BEGIN SOLUTION part 2",
    "# begin solution here",
    "<!-- BEGIN SOLUTION -->42<!-- END SOLUTION -->",
    "> <!-- BEGIN SOLUTION -->",
  )
  expect parse(line) fails Malformed { meant: :begin(:solution) }
}

expect parse("f()  # END HINT") fails Malformed { meant: :end(:hint) }

test "ordinary text isn't a marker" {
  line = each(
    "",
    "## Solution",
    "# end optional arguments",
    "In the end, solutions differ.",
    "begin_solution = 0",
    "-- BEGIN TRANSACTION",
    "# APPEND SOLUTION",
    "Write `# BEGIN SOLUTION` above it.",
    `print("# BEGIN SOLUTION")`,
  )
  expect parse(line) is none
}

expect kind_named("Solutions") == :solution
expect kind_named("hint") == :hint
expect kind_named("solution-free") is none

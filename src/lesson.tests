import ./samples { Sample, code, lesson_of, prose }

// For each cell, the kinds that each of its lines is in.
fn labels(cells: [Sample]) -> List<List<Text>> {
  lesson_of(cells).cells.map(cell => {
    cell.lines.map(line => line.kinds.map(kind => kind.name).join("+"))
  })
}

fn mistake_in(cells: [Sample]) -> Text {
  _ = lesson_of(cells) catch Mistake(mistake) { return "{mistake.place}: {mistake.message}" }
  "none"
}

test "a region spans cells of any type" {
  cells = [code("a\n# BEGIN SOLUTION"), prose("b"), code("# END SOLUTION\nc")]
  expect labels(cells) == [["", "solution"], ["solution"], ["solution", ""]]
}

test "a tag marks its whole cell, on top of any regions" {
  cells = [code("a\n# BEGIN HINT\n# END HINT", ["slow", "Optional"]), code("b")]
  expect labels(cells) == [["optional", "hint+optional", "hint+optional"], [""]]
}

test "a mistake is reported with its place" {
  expect mistake_in([code("a"), code("b\n# BEGIN SOLUTION"), code("c")])
    == "cell 2, line 2: BEGIN SOLUTION is never closed"
  expect mistake_in([code("# END SOLUTION", ["solution"])])
    == "cell 1, line 1: END SOLUTION has no BEGIN"
  expect mistake_in([code("# BEGIN SOLUTION\n# BEGIN HINT"), code("# END SOLUTION\n# END HINT")])
    == "cell 2, line 1: END SOLUTION crosses the BEGIN HINT at cell 1, line 2"
  expect mistake_in([code("x = 1  # BEGIN SOLUTION")])
    == "cell 1, line 1: BEGIN SOLUTION has to be alone in a comment on its own line"
}

test "a line isn't taken for a marker if that could remove unmarked text" {
  cell = each(
    prose("## `BEGIN SOLUTION`\nIt opens a region.\n## `END SOLUTION`\nIt closes one."),
    code("f(\n#= BEGIN SOLUTION =#\n1\n#= END SOLUTION =# )"),
  )
  expect mistake_in([cell]).ends_with("has to be alone in a comment on its own line")
}

import ./samples { Sample, Spelling, code, lesson_of, mistake_in, prose }

// For each cell, the kinds that each of its lines is in.
fn labels(cells: [Sample]) -> List<List<Text>> {
  lesson_of(cells).cells.map(cell => {
    cell.lines.map(line => line.kinds.map(kind => kind.name).join("+"))
  })
}

test "a region spans cells of any type" {
  cells = [code("a\n# BEGIN SOLUTION"), prose("b"), code("# END SOLUTION\nc")]
  expect labels(cells) == [["", "solution"], ["solution"], ["solution", ""]]
}

test "a tag marks its whole cell, on top of any regions" {
  cells = [code("a\n# BEGIN HINT\n# END HINT", ["slow", "Optional"]), code("b")]
  expect labels(cells) == [["optional", "hint+optional", "hint+optional"], [""]]
}

test "a mistake is reported with its place" {
  expect mistake_in([code("a"), code("b\n# BEGIN SOLUTION"), code("c")])
    == "cell 2, line 2: BEGIN SOLUTION is never closed"
  expect mistake_in([code("# END SOLUTION", ["solution"])])
    == "cell 1, line 1: END SOLUTION has no BEGIN"
  expect mistake_in([code("# BEGIN SOLUTION\n# BEGIN HINT"), code("# END SOLUTION\n# END HINT")])
    == "cell 2, line 1: END SOLUTION crosses the BEGIN HINT at cell 1, line 2"
  expect mistake_in([code("x = 1  # BEGIN SOLUTION")])
    == "cell 1, line 1: BEGIN SOLUTION has to be alone in a comment on its own line"
}

test "a line isn't taken for a marker if that could remove unmarked text" {
  cell = each(
    prose("## `BEGIN SOLUTION`\nIt opens a region.\n## `END SOLUTION`\nIt closes one."),
    code("f(\n#= BEGIN SOLUTION =#\n1\n#= END SOLUTION =# )"),
  )
  expect mistake_in([cell]).ends_with("has to be alone in a comment on its own line")
}

table Verb | meant: Str {
  begin    | "BEGIN SOLUTION"
  start    | "BEGIN SOLUTION"
  end      | "END SOLUTION"
  stop     | "END SOLUTION"
}

type Numbering = unnumbered | before | between | after

// What an instructor might write who half remembers a solution's marker.
data Recollection { verb: Verb, is_verb_first: Bool, numbering: Numbering, spelling: Spelling }

fn Recollection.words(self) -> Text {
  var words: List<Text> = [@spelling.in_case(@verb.name), @spelling.noun("solution")]
  if not @is_verb_first { words.reverse() }
  match @numbering {
    :unnumbered => {}
    :before => words.insert(0, "1")
    :between => words.insert(1, "2.10")
    :after => words.push("3a")
  }

  words.join(@spelling.gap.text)
}

// Even a marker that's written correctly is refused here, since it has no partner.
test "a comment that says a solution starts or stops is refused, with the marker to write" (
  recalled: Recollection,
) {
  (opening, closing) = each(
    (recalled.spelling.comment.opening, recalled.spelling.comment.closing),
    (`[//]: # "`, `"`),
    ("[//]: <> (", ")"),
    ("[comment]: # '", "'"),
    (" [Comment]: <> (", ")"),
  )
  mistake = mistake_in([prose("a"), prose("b\n{opening}{recalled.words()}{closing}")])
  expect mistake.starts_with("cell 2, line 2: ") and mistake.contains(recalled.verb.meant)
  if opening.has('[') { expect mistake.contains("<!-- {recalled.verb.meant} -->") }
}

test "the same words in code or in a sentence are plain text" (recalled: Recollection) {
  if recalled.is_verb_first and recalled.verb is :begin | :end { return }  // A marker's own words.
  words = recalled.words()
  line = each("{words}()", "# {words} here", "# at {words}", "[//]: # (at {words})", "[a]: {words}")
  expect labels([code(line)]) == [[""]]
}

test "a comment with other words is plain text" {
  line = each("# HINT START", "# ANSWER START", "# start stop", "# Solutions top", "## Solution 1")
  expect labels([code(line)]) == [[""]]
}

table Separator | text: Str {
  comma         | ","
  both          | ", "
  space         | " "
  tab           | "\t"
  newline       | "\n"
  no_break      | "\u{a0}"
}

test "a tag with solution among its pieces is refused" (
  spelling: Spelling,
  separator: Separator,
  before: List<Text>,
  after: List<Text>,
) {
  noun = spelling.noun("solution")
  pieces: List<Text> = each([noun, "slow"], ["slow", noun])
  tag = (before + pieces + after).join(separator.text)
  expect mistake_in([code("a"), code("b", [each("hint", "solution"), tag])])
    .starts_with("cell 2: the tag ")
}

expect mistake_in([code("a", ["solution,"])]).starts_with("cell 1: the tag ")
expect labels([code("a", [" solution "])]) == [["solution"]]
expect labels([code("a", ["hint, optional", "solution-free, resolution"])]) == [[""]]

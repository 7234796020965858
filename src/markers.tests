import ./samples { Spelling }

test "a marker can be in any style of comment" {
  line = each(
    "# BEGIN SOLUTION",
    "\t  ### BEGIN SOLUTION ###",
    "#begin_solution",
    "// Begin Solutions",
    "/* BEGIN SOLUTION */",
    "-- BEGIN-SOLUTION",
    "% BEGIN SOLUTION",
    ";; BEGIN SOLUTION",
    "<!--BEGIN SOLUTION-->",
    "(* BEGIN SOLUTION *)",
    "! BEGIN SOLUTION",
    "=== BEGIN SOLUTION ===",
    "#=== BEGIN SOLUTION ===#",
    "\u{a0}# BEGIN\u{a0}SOLUTION",
  )
  expect parse(line) == :begin(:solution)
}

test "every marker reads back" (marker: Marker) { expect parse("# {marker.spelling()}") == marker }

test "a line that's nearly a marker is refused" {
  line = each(
    "BEGIN SOLUTION",
    "x = 1  # BEGIN SOLUTION",
    `x = "a"  # begin solution`,
    "# BEGIN SOLUTION part 2",
    "# begin solution here",
    "<!-- BEGIN SOLUTION -->42<!-- END SOLUTION -->",
    "> <!-- BEGIN SOLUTION -->",
  )
  expect parse(line) fails Malformed { meant: :begin(:solution) }
}

expect parse("f()  # END HINT") fails Malformed { meant: :end(:hint) }

test "signs after a marker's comment are refused, and not removed with it" {
  line = each("/* END HINT */ }", "  (* end hint *);;", "<!-- END HINT -->$$", "<!--END HINT--> ✅")
  expect parse(line) fails Malformed { meant: :end(:hint) }
}

test "ordinary text isn't a marker" {
  line = each(
    "",
    "## Solution",
    "# end optional arguments",
    "In the end, solutions differ.",
    "begin_solution = 0",
    "solver.beginSolution()",
    "endSolution = end_solution1",
    "@time begin solution = solve(problem) end",
    "## An end-to-end solution",
    "# END2END SOLUTION",
    "-- BEGIN TRANSACTION",
    "# APPEND SOLUTION",
    "Write `# BEGIN SOLUTION` above it.",
    `print("# BEGIN SOLUTION")`,
  )
  expect parse(line) is none
}

test "a marker between two quotations isn't inside one" {
  line = each(
    "| `f(2)` | <!-- BEGIN SOLUTION -->`4`<!-- END SOLUTION --> | `int` |",
    `f("a", /* BEGIN SOLUTION */ "(b)" /* END SOLUTION */, "")`,
    `f("\"", /* BEGIN SOLUTION */ "(b)" /* END SOLUTION */, "\"")`,
    `f('"', /* BEGIN SOLUTION */ "(b)" /* END SOLUTION */, '"')`,
    `2" <!-- BEGIN SOLUTION -->"(b)"<!-- END SOLUTION --> 6"`,
    "``a`b`` <!-- BEGIN SOLUTION -->`(b)`<!-- END SOLUTION --> ``(`)``",
    "\\` <!-- BEGIN SOLUTION -->`(b)`<!-- END SOLUTION --> \\`",
    "| ` | <!-- BEGIN SOLUTION -->`(b)`<!-- END SOLUTION --> | ` |",
    "b)` <!-- BEGIN SOLUTION -->`(b)`<!-- END SOLUTION --> `()`",
    "b)` <!-- BEGIN SOLUTION -->`c`<!-- END SOLUTION --> `(d,",
  )
  expect parse(line) fails Malformed { meant: :begin(:solution) }
}

test "a quoted marker is plain text, whatever else is quoted" {
  line = each(
    "Put `# BEGIN SOLUTION` above `x`, and `# END SOLUTION` below.",
    "| `` <!-- BEGIN SOLUTION --> `` | `\\` | 5\" |",
    "\"\"\"Looks for `# BEGIN SOLUTION`.",
    `pair = (r"    # BEGIN SOLUTION", "\"", "# END SOLUTION")`,
    "写`# BEGIN SOLUTION`即可",
  )
  expect parse(line) is none
}

test "every spelling of a marker is read" (marker: Marker, spelling: Spelling) {
  expect parse(each("", "  ", "\t") + spelling.write(marker)) == marker
}

// What an instructor might put around a marker's words, other than a bare comment.
table Setting | opening: Str | closing: Str {
  bare        | ""           | ""
  bold        | "**"         | "**"
  quotation   | "> "         | ":"
  docstring   | `"""`        | `"""`
  apostrophes | "''' "       | " '''"
  basic       | "REM "       | ""
  haskell     | `{- `        | ` -}`
  labeled     | "# Q1: "     | ""
}

fn is_plain_text(line: Str) -> Bool {
  (parse(line) is none) catch _ { false }
}

test "a numbered marker is never plain text" (spelling: Spelling, number: u8) {
  noun = spelling.noun("solution")
  numbered = "{noun}{each("", " ", "_")}{number}{each("", "a")}"
  expect not is_plain_text(spelling.write(:begin(:solution)).replace(noun, numbered))
}

test "a line that says a solution begins is never plain text" (
  spelling: Spelling,
  setting: Setting,
  number: u8,
) {
  noun = spelling.noun("solution")
  words = "{each("begin", "Begin", "BEGIN")} {noun}{each("", " {number}")}"
  expect not is_plain_text("{setting.opening}{words}{setting.closing}")
}

test "words that are quoted, or whose comment has code after it, are never a marker" (
  marker: Marker,
  comment: samples.Comment,
) {
  quote = each("`", "``", "\"")
  quoted = "{comment.opening}{quote}{marker.spelling()}{quote}{comment.closing}"
  expect parse(quoted) fails Malformed { .. }

  if not comment.closing.is_empty() and comment is not (:banner | :equals) {
    followed = "{comment.opening}{marker.spelling()}{comment.closing}{each(")", " ]", ";")}"
    expect parse(followed) fails Malformed { .. }
  }
}

// Text in which every quotation is closed.
table Neighbor | text: Str {
  word         | "x "
  accented     | "é "
  bar          | " | "
  comma        | ", "
  code_span    | " `f(2)` "
  signs_span   | " `[]` "
  double_span  | " ``(`)`` "
  string       | ` "a" `
  empty_string | ` "" `
  escape       | ` "\"" `
}

fn among(before: [Neighbor], middle: Str, after: [Neighbor]) -> Text {
  before.map(piece => piece.text).join("") + middle + after.map(piece => piece.text).join("") + " x"
}

test "a solution's marker among other text is refused, unless it's quoted itself" (
  before: List<Neighbor>,
  spelling: Spelling,
  after: List<Neighbor>,
) {
  for meant in [Marker.begin(:solution), :end(:solution)] {
    comment = spelling.write(meant)
    expect parse(among(before, "{comment} ", after)) fails Malformed { .. }
    for quote in ["`", "``", "\""] {
      line = among(before, " {quote}{comment}{quote} ", after)
      if comment.has('|') {
        expect parse(line) fails Malformed { .. }  // The quotes could be in two cells of a table.
      } else {
        expect parse(line) is none
      }
    }
  }
}

expect kind_named("Solutions") == :solution
expect kind_named("hint") == :hint
expect kind_named("solution-free") is none

test "a tag means what it looks like" (kind: Kind, spelling: Spelling) {
  unseen = each(" ", "\u{a0}", "\u{200b}", "\u{feff}")
  expect kind_named("{unseen}{spelling.noun(kind.name)}{unseen}") == kind
}

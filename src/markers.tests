import ./samples { Spelling }

fn not_alone(meant: Marker) -> Meaning { :slip(Slip { meant, fault: :not_alone }) }

test "a marker can be in any style of comment" {
  line = each(
    "# BEGIN SOLUTION",
    "\t  ### BEGIN SOLUTION ###",
    "#begin_solution",
    "// Begin Solutions",
    "/* BEGIN SOLUTION */",
    "-- BEGIN-SOLUTION",
    "% BEGIN SOLUTION",
    ";; BEGIN SOLUTION",
    "<!--BEGIN SOLUTION-->",
    "(* BEGIN SOLUTION *)",
    "! BEGIN SOLUTION",
    "=== BEGIN SOLUTION ===",
    "#=== BEGIN SOLUTION ===#",
    "\u{a0}# BEGIN\u{a0}SOLUTION",
  )
  expect parse(line) == :marker(:begin(:solution))
}

test "every marker reads back" (marker: Marker) {
  expect parse("# {marker.spelling()}") == :marker(marker)
}

test "a line that's nearly a marker is refused" {
  line = each(
    "BEGIN SOLUTION",
    "x = 1  # BEGIN SOLUTION",
    `x = "a"  # begin solution`,
    "# BEGIN SOLUTION part 2",
    "# begin solution here",
    "<!-- BEGIN SOLUTION -->42<!-- END SOLUTION -->",
    "> <!-- BEGIN SOLUTION -->",
    "@time begin solution = solve(problem) end",
    `"Q1BEGIN SOLUTION"`,
    "`BEGIN SOLUTION` Q1BEGIN SOLUTION",
  )
  expect parse(line) == not_alone(:begin(:solution))
}

expect parse("f()  # END HINT") == not_alone(:end(:hint))

test "signs after a marker's comment are refused, and not removed with it" {
  line = each("/* END HINT */ }", "  (* end hint *);;", "<!-- END HINT -->$$", "<!--END HINT--> ✅")
  expect parse(line) == not_alone(:end(:hint))
}

test "a slip with both faults has the one that its author has to mend" {
  meant = Marker.begin(:solution)
  expect parse(each("# BEGIN SOLUTION 2", "[//]: # (BEGIN SOLUTION here)")) == not_alone(meant)
  expect parse(each("[//]: # (BEGIN SOLUTION)", " [Comment]: <> (BEGIN SOLUTION 2)"))
    == :slip(Slip { meant, fault: :misremembered })
}

test "ordinary text isn't a marker" {
  line = each(
    "",
    "## Solution",
    "# end optional arguments",
    "In the end, solutions differ.",
    "begin_solution = 0",
    "solver.beginSolution()",
    "endSolution = end_solution1",
    "Now begin optional work.",
    "# Q1BEGIN Hint",
    "## BACKEND SOLUTION",
    "# BEGIN Q1 SOLUTION",
    "## An end-to-end solution",
    "# END2END SOLUTION",
    "-- BEGIN TRANSACTION",
    "# APPEND SOLUTION",
  )
  expect parse(line) == :text
}

test "a marker between two quotations isn't inside one" {
  line = each(
    "| `f(2)` | <!-- BEGIN SOLUTION -->`4`<!-- END SOLUTION --> | `int` |",
    `f("a", /* BEGIN SOLUTION */ "(b)" /* END SOLUTION */, "")`,
    `f("\"", /* BEGIN SOLUTION */ "(b)" /* END SOLUTION */, "\"")`,
    `f('"', /* BEGIN SOLUTION */ "(b)" /* END SOLUTION */, '"')`,
    `2" <!-- BEGIN SOLUTION -->"(b)"<!-- END SOLUTION --> 6"`,
    "``a`b`` <!-- BEGIN SOLUTION -->`(b)`<!-- END SOLUTION --> ``(`)``",
    "\\` <!-- BEGIN SOLUTION -->`(b)`<!-- END SOLUTION --> \\`",
    "| ` | <!-- BEGIN SOLUTION -->`(b)`<!-- END SOLUTION --> | ` |",
    "b)` <!-- BEGIN SOLUTION -->`(b)`<!-- END SOLUTION --> `()`",
    "b)` <!-- BEGIN SOLUTION -->`c`<!-- END SOLUTION --> `(d,",
  )
  expect parse(line) == not_alone(:begin(:solution))
}

test "a quoted marker is a mention, whatever else is quoted" {
  line = each(
    "Write `# BEGIN SOLUTION` above it.",
    `print("# BEGIN SOLUTION")`,
    "Put `# BEGIN SOLUTION` above `x`, and `# END SOLUTION` below.",
    "| `` <!-- BEGIN SOLUTION --> `` | `\\` | 5\" |",
    "\"\"\"Looks for `# BEGIN SOLUTION`.",
    `pair = (r"    # BEGIN SOLUTION", "\"", "# END SOLUTION")`,
    "写`# BEGIN SOLUTION`即可",
  )
  expect parse(line) == :mention
}

test "every spelling of a marker is read" (marker: Marker, spelling: Spelling) {
  expect parse(each("", "  ", "\t") + spelling.write(marker)) == :marker(marker)
}

// What an instructor might put around a marker's words, other than a bare comment.
table Setting | opening: Str | closing: Str {
  bare        | ""           | ""
  bold        | "**"         | "**"
  quotation   | "> "         | ":"
  docstring   | `"""`        | `"""`
  apostrophes | "''' "       | " '''"
  basic       | "REM "       | ""
  haskell     | `{- `        | ` -}`
  labeled     | "# Q1: "     | ""
}

fn is_passed_on(line: Str) -> Bool { parse(line) is :text | :mention }

test "a numbered marker is never plain text" (spelling: Spelling, number: u8) {
  noun = spelling.noun("solution")
  numbered = "{noun}{each("", " ", "_")}{number}{each("", "a")}"
  expect not is_passed_on(spelling.write(:begin(:solution)).replace(noun, numbered))
}

test "a line that says a solution begins is never plain text" (
  spelling: Spelling,
  setting: Setting,
  number: u8,
) {
  noun = spelling.noun("solution")
  words = "{each("begin", "Begin", "BEGIN")} {noun}{each("", " {number}")}"
  expect not is_passed_on("{setting.opening}{words}{setting.closing}")
}

// Whatever a label or the rest of a line might be made of, apart from quotes.
table Scrap | text: Str {
  letter    | "Q"
  word      | "part"
  verb      | "end"
  plural    | "s"
  number    | "1"
  japanese  | "ここから"
  accent    | "\u{301}"
  emoji     | "✅"
  space     | " "
  hash      | "# "
  markup    | "<!--"
  stars     | "**"
  colon     | ": "
  bracket   | "("
  joiner    | "_"
}

table Space | text: Str {
  one       | " "
  several   | "   "
  tab       | "\t"
  no_break  | "\u{a0}"
  wide      | "\u{3000}"
}

// Short ones are the likeliest to be mistaken for something else.
type Label = List<Scrap> where it.size <= 4

fn labeled(before: Label, words: Str, after: Label) -> Text {
  before.map(scrap => scrap.text).join("") + words + after.map(scrap => scrap.text).join("")
}

// A line that's taken for another marker would publish what's below it too.
fn begins_or_refuses(line: Str, kind: Kind) -> Bool {
  parse(line) == :marker(:begin(kind)) or parse(line) is :slip(_)
}

test "whatever is around them, the words begin solution begin one or are refused" (
  before: Label,
  capitals: [Bool; 13],
  space: Space,
  after: Label,
) {
  var letters = copy "beginsolution".bytes
  for at, edit letter in letters {
    if capitals[at] { letter = letter.upper_ascii() }
  }

  words = concat([letters[..5], space.text, letters[5..]]).utf8_lossy()
  expect begins_or_refuses(labeled(before, words, after), :solution)
}

test "whatever is around it, a BEGIN in capitals begins its region or is refused" (
  before: Label,
  kind: Kind,
  space: Space,
  after: Label,
) {
  expect begins_or_refuses(labeled(before, "BEGIN{space.text}{kind.marker_word()}", after), kind)
}

test "whatever is around its quotes, a quoted marker is a mention" (
  before: Label,
  marker: Marker,
  spelling: Spelling,
  after: Label,
) {
  quote = each("`", "``", "\"")
  words = spelling.in_case(marker.spelling().lower_ascii())
    + if spelling.is_plural { "s" } else { "" }
  expect parse(labeled(before, "see {quote}{words}{quote} ", after)) == :mention
}

test "words that are quoted, or whose comment has code after it, are never a marker" (
  marker: Marker,
  comment: samples.Comment,
) {
  quote = each("`", "``", "\"")
  quoted = "{comment.opening}{quote}{marker.spelling()}{quote}{comment.closing}"
  expect parse(quoted) == not_alone(marker)

  if not comment.closing.is_empty() and comment is not (:banner | :equals) {
    followed = "{comment.opening}{marker.spelling()}{comment.closing}{each(")", " ]", ";")}"
    expect parse(followed) == not_alone(marker)
  }
}

// Text in which every quotation is closed.
table Neighbor | text: Str {
  word         | "x "
  accented     | "é "
  bar          | " | "
  comma        | ", "
  code_span    | " `f(2)` "
  signs_span   | " `[]` "
  double_span  | " ``(`)`` "
  string       | ` "a" `
  empty_string | ` "" `
  escape       | ` "\"" `
}

fn among(before: [Neighbor], middle: Str, after: [Neighbor]) -> Text {
  before.map(piece => piece.text).join("") + middle + after.map(piece => piece.text).join("") + " x"
}

test "a solution's marker among other text is refused, unless it's quoted itself" (
  before: List<Neighbor>,
  spelling: Spelling,
  after: List<Neighbor>,
) {
  for meant in [Marker.begin(:solution), :end(:solution)] {
    comment = spelling.write(meant)
    expect parse(among(before, "{comment} ", after)) == not_alone(meant)
    for quote in ["`", "``", "\""] {
      line = among(before, " {quote}{comment}{quote} ", after)
      if comment.has('|') {
        expect parse(line) == not_alone(meant)  // The quotes could be in two cells of a table.
      } else {
        expect parse(line) == :mention
      }
    }
  }
}

expect kind_named("Solutions") == :solution
expect kind_named("hint") == :hint
expect kind_named("solution-free") is none

test "a tag means what it looks like" (kind: Kind, spelling: Spelling) {
  unseen = each(" ", "\u{a0}", "\u{200b}", "\u{feff}")
  expect kind_named("{unseen}{spelling.noun(kind.name)}{unseen}") == kind
}

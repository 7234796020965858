import ./markdown/markup { destinations }
import ./samples { Sample, code, learner_edition, prose }

// The learner edition's first cell, followed by the reports.
fn repaired(cells: [Sample]) -> List<Text> {
  built = learner_edition(cells)
  [built.notebook.cells[0].source()] + built.reports.map(report => "{report}")
}

test "links to what remains, and to other places, are left alone" {
  text = "[a](#Caf%C3%A9-\\(1\\)) [b](#café-1) [c](#cell-id=c3) [d](other.ipynb#Gone) [e](#) [f](#top) `[g](#Gone)`"
  expect repaired([prose(text), prose("# Gone", ["solution"]), prose("# Café (1)")]) == [text]
}

test "a link to a removed section becomes plain text, and is reported" {
  cells = [
    prose("<!-- BEGIN SOLUTION -->\n# Gone\n<!-- END SOLUTION -->\nSee [the\nanswer](#Gone)."),
  ]
  expect repaired(cells) == [
    "See the\nanswer.",
    "cell 1, line 5: the link to #Gone leads to a removed section, so it's now plain text",
  ]
}

test "every kind of link and of target is repaired" {
  name = each("Gone", "gone", "spot", "cell-id=c3")
  (link, plain) = each(
    ("[a](#{name})", "a"),
    ("[a][r]\n\n[r]: #{name}", "a\n\n"),
    ("<a href=\"#{name}\">a</a>", "<a>a</a>"),
  )
  found = repaired([prose(link), code("a"), prose("# Gone\n<a id=spot></a>", ["solution"])])
  expect found.size == 2 and found[0] == plain
}

test "a link follows its heading when an earlier one with that title is removed" {
  cells = [
    prose("[a](#notes) [b](#notes-1) [c](#notes-2) [d](#Notes)"),
    prose("# Notes", ["solution"]),
    prose("# Notes"),
    prose("# Notes"),
  ]
  found = repaired(cells)
  expect found.size == 3 and found[0] == "a [b](#notes) [c](#notes-1) d"
}

test "a cell that's reduced to a blank can still be linked to" {
  expect repaired([prose("[a](#cell-id=c2)"), code("secret", ["solution"])]) == ["[a](#cell-id=c2)"]
}

test "a link that never worked is only reported" {
  expect repaired([prose("[a](#Typo)")])
    == ["[a](#Typo)", "cell 1, line 1: the link to #Typo leads nowhere, even in the original"]
}

test "a reference whose definition is removed is reported" {
  expect repaired([
    prose("[a][r]\n\n<!-- BEGIN SOLUTION -->\n[r]: x.html\n[s]: y\n<!-- END SOLUTION -->"),
  ])
    == [
      "[a][r]\n\n*Your answer here.*",
      "cell 1, line 1: the link to x.html was defined in a removed section",
    ]
}

expect repaired([code("[a](#Gone)"), prose("# Gone", ["solution"])]) == ["[a](#Gone)"]

test "a link to the top isn't taken for one to a heading with no name" {
  ruled = "<!-- BEGIN SOLUTION -->\n<!-- END SOLUTION -->\n---\n[top](#)"
  expect repaired([prose(ruled), prose("# ?", ["solution"])]) == ["---\n[top](#)"]

  found = repaired([prose("[a](#-1)"), prose("# ?", ["solution"]), prose("# !")])
  expect found == ["[a](#%21)"]
}

test "a definition is found in a quotation or a list, and across two lines" {
  (link, plain) = each(
    ("> [a][r]\n>\n> [r]: #Gone", "> a\n>\n> "),
    ("[a][r]\n\n1. [r]: #Gone", "a\n\n1. "),
    ("[a][r]\n\n[r]:\n  #Gone\nb", "a\n\n\nb"),
    ("As in\n[1]:\n[a](#Gone)", "As in\n[1]:\na"),
  )
  found = repaired([prose(link), prose("# Gone", ["solution"])])
  expect found.size == 2 and found[0] == plain
}

test "a link's name may be written with HTML's escapes" {
  found = repaired([prose(`<a href="#Q&amp;A">a</a>`), prose("# Q&A", ["solution"])])
  expect found.size == 2 and found[0] == "<a>a</a>"
}

test "a link is found after a block that has ended" {
  before =
    each("# The ` sign\n", "> ```\n> a\n\n", "```\n> ```\n```\n", "#1\n    ", "a|b\n-|-\n`|c\n")
  found = repaired([prose("{before}[a](#Gone) `b`"), prose("# Gone", ["solution"])])
  expect found.size == 2 and found[0] == "{before}a `b`"
}

test "indented code in a list is left alone" {
  text = "- Write:\n\n      [a](#Gone)"
  expect repaired([prose(text), prose("# Gone", ["solution"])]) == [text]
}

test "a link is found among signs that only look like HTML" {
  (before, after) = each(("If $a<b$ see", "unless $a>b$"), ("Type <!-- as in", "first"))
  found = repaired([prose("{before} [a](#Gone) {after}"), prose("# Gone", ["solution"])])
  expect found.size == 2 and found[0] == "{before} a {after}"
}

test "a link to a heading with a picture or an address in it is repaired" {
  (title, name) = each(("![icon](a.png)Gone", "gone"), ("See <http://a.b>", "see-httpab"))
  found = repaired([prose("[a](#{name})"), prose("# {title}", ["solution"])])
  expect found.size == 2 and found[0] == "a"
}

test "a link that's broken by removing the lines near it is reported" {
  (above, hidden, blank, below) =
    each(("", "[a", "", "b](#Here)"), ("```", "```", "...  # YOUR CODE HERE\n", "[a](#Here)"))
  text = "{above}\n// BEGIN SOLUTION\n{hidden}\n// END SOLUTION\n{below}"
  expect repaired([prose(text), prose("# Here")]) == [
    "{above}\n{blank}{below}",
    "cell 1, line 5: the link to #Here is broken by removing other lines of its cell",
  ]
}

test "whichever lines are removed, a link that's left still works or is reported" (
  lines: List<(u8, Bool)>,
) {
  forms = ["[a](@)", "    [a](@)", "[a", "b](@)", "<a href=@", "b>", "```", "`", "<div>", "- a", ""]
  var text = ""
  for at, (form, is_hidden) in lines {
    line = forms[Int(form) % forms.size].replace("@", "x{at}.html")
    text += if is_hidden { "// BEGIN SOLUTION\n{line}\n// END SOLUTION\n" } else { "{line}\n" }
  }

  built = learner_edition([prose("{text}end")])
  left = built.notebook.cells[0].source()
  accounted_for = destinations(left) + built.reports.map(report => report.destination)
  for destination in destinations(text) {
    expect accounted_for.has(destination) or not left.contains(destination)
  }
}

test "a dead link's words don't become a heading" {
  found = repaired([
    prose("[# Notes](#Gone)\n[a](#notes)"),
    prose("# Gone", ["solution"]),
    prose("# Notes"),
  ])
  expect found.size == 2 and found[0] == "<span></span># Notes<span></span>\n[a](#notes)"
}

fn heading_lines(text: Str) -> List<(Size, Text)> {
  headings.find_headings(Markup(text)).map(heading => (heading.line, copy heading.title))
}

test "whatever a dead link's words are, the cell keeps its headings and other links" (
  choices: [u8; 3],
) {
  signs = ["", "#", " ", "    ", "=", "-", "~~~", ">", "1. ", "<pre", "<!--", "a", "[b]", "(c)"]
  drawn = choices.map(choice => signs[Int(choice) % signs.size])
  text = "d{each("\n", "\n\n")}{drawn[0]}[{drawn[1]}{drawn[2]}](#Gone)\n# Notes\n[e](#notes)"
  left = repaired([prose(text), prose("# Gone", ["solution"])])[0]
  expect destinations(left) == destinations(text).filter(destination => destination != "#Gone")
  expect heading_lines(left) == heading_lines(text)
}

test "a form's field isn't taken for a link's target" {
  found = repaired([prose("[a](#answer) <input name=answer>"), prose("# Answer", ["solution"])])
  expect found.size == 2 and found[0] == "a <input name=answer>"
}

test "a starter's headings and links count like any others" {
  starter = prose("# Result\n[a](#Result) [b](#result-1)", ["starter"])
  expect repaired([starter, prose("# Result", ["solution"])]) == [
    "# Result\n[a](#Result) b",
    "cell 1, line 2: the link to #result-1 leads to a removed section, so it's now plain text",
  ]
}

test "a link in a solution isn't reported when an answer space takes its place" {
  expect repaired([prose("# Why"), prose("[a](#Why)\nb", ["solution"])]) == ["# Why"]
}

test "links and headings below an answer space keep their places" {
  found = repaired([
    prose(
      "Why?\n<!-- BEGIN SOLUTION -->\n# Gone\n<!-- END SOLUTION -->\n# Next\n[a](#Next) [b](#Gone)"
    ),
  ])
  expect found == [
    "Why?\n\n*Your answer here.*\n\n# Next\n[a](#Next) b",
    "cell 1, line 6: the link to #Gone leads to a removed section, so it's now plain text",
  ]
}

test "a link to a heading in HTML goes with that heading, and not with its namesake" {
  link = prose("[n](#Notes)")
  expect repaired([link, prose("<h2>Notes</h2>", ["solution"]), prose("## Notes")]) == [
    "n",
    "cell 1, line 1: the link to #Notes leads to a removed section, so it's now plain text",
  ]
  expect repaired([link, prose("<h2>Notes</h2>"), prose("## Notes", ["solution"])])
    == ["[n](#Notes)"]
}

test "headings in HTML and in Markdown are numbered together, and an id still works" {
  found = repaired([
    prose("[n](#Notes) [second](#notes-1) [idea](#Big-Idea) [slug](#big-idea) [id](#main)"),
    prose("<h2>Notes</h2>", ["solution"]),
    prose("## Notes"),
    prose(`<H3 id="main" style="color:red">Big <b>Idea</b></H3>`),
    prose("## Big Idea", ["solution"]),
  ])
  expect found.size == 2
    and found[0] == "n [second](#notes) [idea](#Big-Idea) [slug](#big-idea) [id](#main)"
}

test "the links and headings below a web address are found" {
  below = "<https://numpy.org>\n## Notes\n\n<https://numpy.org/doc/stable/>\nSee"
  expect repaired([
    prose("[n](#Notes)\n\n{below} [the key](#Key)."),
    prose("## Notes\n## Key", ["solution"]),
  ])
    == [
      "[n](#Notes)\n\n{below} the key.",
      "cell 1, line 7: the link to #Key leads to a removed section, so it's now plain text",
    ]
}

test "a name that's exact in Jupyter comes before an earlier heading's name on GitHub" {
  expect repaired([
    prose("[a](#answer) [b](#results) [c](#data) [d](#Data)"),
    prose("## Answer\n## Data"),
    prose("<a id=\"answer\"></a>It is 42.\n\n## Results\n## data", ["solution"]),
    prose("<a id=\"results\"></a>\n\n## Final results"),
  ])
    == [
      "a [b](#results) c [d](#Data)",
      "cell 1, line 1: the link to #answer leads to a removed section, so it's now plain text",
      "cell 1, line 1: the link to #data leads to a removed section, so it's now plain text",
    ]
}

test "a heading comes before an anchor with its name that's lower in its cell" {
  text = "[a](#Key)\n# Key\n<!-- BEGIN SOLUTION -->\n<a id=Key></a>\n<!-- END SOLUTION -->"
  expect repaired([prose(text)]) == ["[a](#Key)\n# Key\n\n*Your answer here.*"]
}

test "a link isn't removed just because an anchor has its heading's new name" {
  cells = [prose("[a](#fx-1)"), prose("# F(x)", ["solution"]), prose("<a id=fx></a>\n# F(x)")]
  expect repaired(cells) == ["[a](#F%28x%29)"]
}

test "a heading's own id doesn't take its new name from it" {
  heading = each("<h2 id=notes>Notes</h2>", "## Notes<a name=notes></a>")
  expect repaired([prose("[a](#notes-1)"), prose("# Notes", ["solution"]), prose(heading)])
    == ["[a](#notes)"]
}

test "a link to a heading that's left with no name is reported, and left alone" {
  cells = [prose("[a](#x-1)"), prose("# x", ["solution"]), prose("<a id=x></a>\n# x")]
  expect repaired(cells) == [
    "[a](#x-1)",
    "cell 1, line 1: the link to #x-1 no longer leads to its section, which has no name of its own now",
  ]
}

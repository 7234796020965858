import json
import ./markers { Kind }
import ./samples {
  Region, Sample, code, learner_code, lesson_of, outline, prose, sources, written_in,
}

const learner = Audience.learner([])

fn formatted(cells: [Sample], audience: Audience) -> Text {
  build(lesson_of(cells), audience).notebook.format()
}

test "a solution is removed, with all that's nested in it" {
  cells = [
    prose("a\n<!-- BEGIN SOLUTION -->\nsecret"),
    prose("<!-- BEGIN SOLUTION -->\nsecret\n<!-- END SOLUTION -->\nsecret", ["hint"]),
    prose("secret\n<!-- END SOLUTION -->\nb"),
    prose("secret", ["solution"]),
  ]
  expect outline(cells) == ["c1: a\n\n*Your answer here.*", "c3: b", "c4: *Your answer here.*"]
}

test "hints and optional sections stay unless they're left out" {
  cells = [code("a\n# BEGIN HINT\nhint\n# END HINT"), prose("extra", ["optional"])]
  expect outline(cells) == ["c1: a\nhint", "c2: extra"]
  expect outline(cells, [:hint]) == ["c1: a", "c2: extra"]
  expect outline(cells, [:optional, :hint]) == ["c1: a"]
}

test "a cell that's emptied is removed, but one that was empty stays" {
  cells = [prose("\n<!-- BEGIN HINT -->\n "), code(""), prose("<!-- END HINT -->")]
  expect outline(cells) == ["c2: "]
}

test "the instructor gets everything" {
  cells = [code("# BEGIN SOLUTION\nsecret\n# END SOLUTION"), prose("b", ["solution"])]
  expect formatted(cells, :instructor) == notebook.parse(samples.notebook_json(cells)).format()
}

test "learners only get the outputs of whole cells that ask to keep them" {
  cells = [
    code("a"),
    code("b", ["keep-output"]),
    code("c\n# BEGIN SOLUTION\n# END SOLUTION", ["keep-output"]),
    code("d\n# BEGIN HINT\nhint\n# END HINT", ["keep-output"]),
  ]
  text = formatted(cells, :learner([:hint]))
  expect text.count("output of") == 1 and text.contains("output of c2")
  expect text.count(`"outputs": []`) == 3 and text.count(`"execution_count": null`) == 3
  expect formatted(cells, learner).contains("output of c4")
}

const listed_keys: List<Text> = [
  "cell_id", "deletable", "editable", "format", "id", "name", "nbgrader", "raw_mimetype",
  "slideshow", "vscode",
]

// The proofs take the reading of JSON as given, so this starts from text.
test "learners get only the listed metadata of a cell that held any solution" (
  other_key: Text,
  value: json.Sample,
  cell_type: notebook.CellType,
) {
  (source, tag, holds_solution) = each(
    ("a", "slow", false),
    ("a\n# BEGIN HINT\nb\n# END HINT", "slow", false),
    ("a\n# BEGIN SOLUTION\nb\n# END SOLUTION", "keep-output", true),
    ("a\n# BEGIN HINT\n# BEGIN SOLUTION\nb\n# END SOLUTION\n# END HINT", "slow", true),
  )
  keys = listed_keys + ["colab", "ID", "user_expressions", other_key]
  metadata = json.from_members(keys.map(key => (key, value.tree()))).json()
  given = lesson_of([Sample { cell_type: cell_type.name, source, tags: [tag], metadata }])

  whole = metadata_of(given.cells[0].original)
  listed = whole.filter(((key, _)) => key == "tags" or listed_keys.has(key))
  expect metadata_of(build(given, :instructor).notebook.cells[0]) == whole
  expect metadata_of(build(given, :learner([:hint])).notebook.cells[0])
    == if holds_solution { listed } else { whole }
}

fn metadata_of(cell: Cell) -> List<(Text, json.Tree)> {
  cell.members.at("metadata")
    .entries()
    .map(member => (copy member.name, member.value.tree()))
    .sorted_by(member => copy member.0)
}

test "a solution's cell that has no metadata isn't given any" {
  member = each("", `"metadata":null,`)
  cell = "\{{member}" + `"cell_type":"code","source":"# BEGIN SOLUTION\n# END SOLUTION"}`
  given = Lesson(notebook.parse(`{"cells":[` + cell + "]}"))
  expect build(given, learner).notebook.cells[0].members.get("metadata")
    == given.cells[0].original.members.get("metadata")
}

test "a blank is indented like the code that it replaces" {
  expect learner_code("def f():\n# BEGIN SOLUTION\n\n# why\n\treturn 1\n# END SOLUTION\nf()")
    == "def f():\n\t...  # YOUR CODE HERE\nf()"
  expect learner_code("if a:\n  # BEGIN SOLUTION\n  # END SOLUTION\nb")
    == "if a:\n  ...  # YOUR CODE HERE\nb"
}

// Lines of a language like C that hold no code.
table Remark | text: Str {
  empty      | " "
  slashes    | "// a /* b"
  block      | "/* it's */"
  tight      | " /**/"
  slanted    | "/*/ a */"
  several    | "/* a */ /* \"b */ // c"
  starred    | "/**\n * a // b\n */"
  bare       | "/* a\nb = 1;\n\nc */"
  chained    | "/* a\n*/ /* b\nc */"
}

// Lines that start with code, and leave no comment open.
table Statement | text: Str {
  plain         | "a = 1;"
  pointer       | "*a = 1;"
  after_comment | "/* a */ b = 1;"
  between       | "/* a */ b = 1; /* c */"
  annotated     | "a = 1; /* b\nc */"
  string        | `a = "\"/*";`
  character     | `a = '"' + "/*" + '/*';`
  template      | "a = `\nb/*\n`;"
  text_block    | "a = \"\"\"\nb/*\n\"\"\";"
  lifetime      | "a: &'b c; /* d\ne */"
}

test "a // blank is indented like the first line that has more than comments" (
  given: List<Statement>,
  remarks: List<Remark>,
  first: Statement,
) {
  begin = each(
    "// BEGIN SOLUTION",
    "/* BEGIN SOLUTION */",
    "/* BEGIN SOLUTION\na */",
    "f(); /* a\n// BEGIN SOLUTION\nb\n*/",
  )
  above = given.map(line => "{line.text}\n").join("")
  opening = remarks.map(line => "{line.text}\n").join("")
  source = "{above}{begin}\n{opening}    {first.text}\n\tlater();\n// END SOLUTION"
  expect learner_code(source, written_in(each("c", "rust"))).lines().last()
    == "    // YOUR CODE HERE"
}

test "what's a comment depends on the language" {
  (language, opening, blank) = each(
    ("c", "/* a /* b */", "  // YOUR CODE HERE"),
    ("rust", "/* a /* b */\nc */", "  // YOUR CODE HERE"),
    ("bash", "/* a */", "# YOUR CODE HERE"),
  )
  expect learner_code("# BEGIN SOLUTION\n{opening}\n  x\n# END SOLUTION", written_in(language))
    == blank
}

test "a /* that's never closed opens no comment" {
  expect learner_code("!ls src/*\n// BEGIN SOLUTION\n  x\n// END SOLUTION", written_in("js"))
    == "!ls src/*\n  // YOUR CODE HERE"
}

test "a solution that's all comments gets its blank at the marker" {
  expect learner_code("%%js\n  // BEGIN SOLUTION\n/* a */\n// END SOLUTION\n\tb")
    == "%%js\n  // YOUR CODE HERE\n\tb"
}

test "adjacent solutions get a blank each, and nested ones share one" {
  inner = "  # BEGIN SOLUTION\n  # END SOLUTION"
  expect learner_code("{inner}\n# BEGIN SOLUTION\nx\n{inner}\n# END SOLUTION")
    == "  ...  # YOUR CODE HERE\n...  # YOUR CODE HERE"
}

test "a solution that spans cells gets one blank, in its first code cell" {
  cells = [
    prose("task\n<!-- BEGIN SOLUTION -->"),
    code("secret"),
    code("secret"),
    code("secret\n# END SOLUTION\ncheck()"),
    code("secret", ["solution"]),
  ]
  expect outline(cells)
    == ["c1: task", "c2: ...  # YOUR CODE HERE", "c4: check()", "c5: ...  # YOUR CODE HERE"]
}

test "a solution that runs from a question into code leaves one blank, and no output" {
  cells = [
    code("v = [1, 2]\nprint(v)", ["keep-output"]),
    prose("Sum them.\n<!-- BEGIN SOLUTION -->\nUse sum."),
    code("# BEGIN SOLUTION\nt = sum(v)\n# END SOLUTION"),
    code("t = float(t)\n# END SOLUTION\nprint(t)", ["keep-output"]),
    code("# BEGIN SOLUTION\nm = t / 2\n# END SOLUTION", ["optional"]),
    prose("Well done."),
  ]
  expect outline(cells, [:optional]) == [
    "c1: v = [1, 2]\nprint(v)",
    "c2: Sum them.",
    "c3: ...  # YOUR CODE HERE",
    "c4: print(t)",
    "c6: Well done.",
  ]

  text = formatted(cells, :learner([:optional]))
  expect text.count("output of") == 1 and text.contains("output of c1")
}

test "a tagged cell inside a solution is part of that solution" {
  cells = [
    code("# BEGIN SOLUTION"),
    each(prose("secret", ["solution"]), code("secret", ["solution"])),
    code("# END SOLUTION\ncheck()"),
  ]
  expect outline(cells) == ["c1: ...  # YOUR CODE HERE", "c3: check()"]
}

test "a solution in a section that's left out gets no blank" {
  cells = [code("# BEGIN SOLUTION\nsecret\n# END SOLUTION", ["optional"]), code("a")]
  expect outline(cells, [:optional]) == ["c2: a"]
}

test "a starter takes the place of the next solution's blank, even if it's empty" {
  (starter, given) = each(
    (prose("a\n<!-- BEGIN STARTER -->\n# b\n<!-- END STARTER -->"), "c1: a\n# b"),
    (prose("# b", ["starter"]), "c1: # b"),
    (code("a\n# BEGIN STARTER\n# END STARTER"), "c1: a"),
    (code("", ["starter"]), "c1: "),
  )
  cells = [starter, code("# BEGIN SOLUTION"), code("# END SOLUTION"), code("secret", ["solution"])]
  expect outline(cells) == [given, "c4: ...  # YOUR CODE HERE"]
}

test "a solution whose starter is left out gets its blank" {
  kind = each(Kind.hint, :optional)
  marked = "# BEGIN {kind.name}\n# BEGIN STARTER\na\n# END STARTER\n# END {kind.name}"
  cells = [each(prose(marked), prose("a", ["starter", kind.name])), code("secret", ["solution"])]
  expect outline(cells) == ["c1: a"]
  expect outline(cells, [kind]) == ["c2: ...  # YOUR CODE HERE"]
}

test "a starter whose solution is left out doesn't pass to the next one" {
  cells = [prose("a", ["starter"]), code("b", ["solution", "optional"]), code("c", ["solution"])]
  expect outline(cells, [:optional]) == ["c1: a", "c3: ...  # YOUR CODE HERE"]
}

test "a cell that held a starter loses its outputs, but not its metadata" {
  (source, tag) = each(("# a", "starter"), ("a\n# BEGIN STARTER\n# END STARTER", "slow"))
  cells = [code(source, [tag, "keep-output"], `{"scrolled":true}`), code("b", ["solution"])]
  text = formatted(cells, learner)
  expect not text.contains("output of") and text.contains(`"execution_count": null`)
  expect text.contains(`"scrolled": true`)
  expect formatted(cells, :instructor) == notebook.parse(samples.notebook_json(cells)).format()
}

test "a starter is commented out in the language of its cell as it was written" {
  solution = "# BEGIN SOLUTION\n# END SOLUTION"
  expect learner_code("# BEGIN STARTER\n // a\n# END STARTER\n{solution}", written_in("c")) == " a"

  cell = code("# BEGIN HINT\n%%sql\n# END HINT\n# BEGIN STARTER\n-- a\n# END STARTER\n{solution}")
  expect outline([cell]) == ["c1: %%sql\na"]
  expect outline([cell], [:hint]) == ["c1: a"]
}

test "a starter's magic sets the language of a later blank, but not of a later starter" {
  solution = "# BEGIN SOLUTION\n# END SOLUTION"
  exercises = ["%%sql", "a"].map(line => "# BEGIN STARTER\n# {line}\n# END STARTER\n{solution}\n")
  expect learner_code(exercises.join("") + solution) == "%%sql\na\n-- YOUR CODE HERE"
}

test "a cell is removed if its starter comes to nothing but white space" {
  cells = [code("# BEGIN STARTER\n#\n# END STARTER"), code("secret", ["solution"])]
  expect outline(cells) == []
}

test "a blank is a comment in the cell's language" {
  solution = "// BEGIN SOLUTION\n// END SOLUTION"
  expect learner_code(solution, written_in("C++17")) == "// YOUR CODE HERE"
  expect learner_code(solution, `{"language_info":{"name":"octave"}}`) == "% YOUR CODE HERE"
  expect learner_code(solution, `{"language_info":{"name":"new"}}`) == "# YOUR CODE HERE"
  expect learner_code("%%sql db\n{solution}") == "%%sql db\n-- YOUR CODE HERE"
  expect learner_code("%%time\n{solution}") == "%%time\n...  # YOUR CODE HERE"
}

test "a blank isn't in the language of a magic that's removed" {
  expect outline([code("%%sql\nselect 1", ["solution"])]) == ["c1: ...  # YOUR CODE HERE"]
}

test "a blank suits the cell that the learner runs" (top: [(Region?, u8); 3], without: List<Kind>) {
  lines = top.map(((kind, choice)) => {
    text = ["%%sql", "%%sql\tdb", "", "x"][Int(choice) % 4]
    if kind is some(region) {
      "# BEGIN {region.name}\n{text}\n# END {region.name}"
    } else {
      copy text
    }
  })

  source = lines.join("\n") + "\ngiven\n# BEGIN SOLUTION\n# END SOLUTION"
  seen = sources([code(source)], without)[0]
  is_sql = seen.trim_start().starts_with("%%sql")
  expect seen.count("YOUR CODE") == seen.count(if is_sql { "-- YOUR" } else { "...  # YOUR" })
}

test "each family of languages has its own blank" {
  (language, blank) = each(
    ("R", "# YOUR CODE HERE"),
    ("java", "// YOUR CODE HERE"),
    ("scheme", ";; YOUR CODE HERE"),
    ("fortran", "! YOUR CODE HERE"),
    ("OCaml", "(* YOUR CODE HERE *)"),
    ("html", "<!-- YOUR CODE HERE -->"),
  )
  expect learner_code("%%{language}\n# BEGIN SOLUTION\n# END SOLUTION") == "%%{language}\n{blank}"
}

test "learners don't get a solution's pictures or the state of widgets" {
  source = json.quote(
    "![](attachment:plot2) ![](attachment:a%20b)\n# BEGIN SOLUTION\n![](attachment:plot)\n# END SOLUTION"
  )
  attachments =
    `{"plot":{"image/png":"secret"},"plot2":{"image/png":"one"},"a b":{"image/png":"two"}}`
  given = Lesson(
    notebook.parse(
      `{"metadata":{"widgets":{"state":"secret"},"title":"three"},"cells":[{"cell_type":"markdown",`
        + `"outputs":["secret"],"source":`
        + source
        + `,"attachments":`
        + attachments
        + "}]}"
    )
  )

  text = build(given, learner).notebook.format()
  expect not text.contains("secret") and ["one", "two", "three"].all(kept => text.contains(kept))
  expect build(given, :instructor).notebook.format().count("secret") == 3
}

fn learner_attachments(source: Str, names: [Text]) -> List<Text> {
  cell = json.from_members([
    ("cell_type", :text("markdown")),
    ("source", :text(source)),
    ("attachments", json.from_members(names.map(name => (name, json.Tree.null)))),
  ])
  given = Lesson(notebook.parse(json.from_members([("cells", :list([cell]))]).json()))
  built = build(given, learner).notebook
  built.cells[0].members.at("attachments").entries().map(member => copy member.name)
}

fn with_solution(task: Str, answer: Str) -> Text {
  "{task}\n<!-- BEGIN SOLUTION -->\n{answer}\n<!-- END SOLUTION -->"
}

test "a picture whose name is escaped is kept" {
  expect learner_attachments(`![](attachment:plot\(1\).png)`, ["plot(1).png"]) == ["plot(1).png"]
}

expect learner_attachments("![](attachment:a b)", ["a", "a b"]) == ["a b"]

test "a question keeps its picture, and its answer's goes" {
  question = "Sketch the trend of ![data](attachment:plot%202.png)."
  source = with_solution(question, "![key](attachment:plot.png)")
  expect learner_attachments(source, ["plot 2.png", "plot.png"]) == ["plot 2.png"]
  expect outline([prose(source)]) == ["c1: {question}\n\n*Your answer here.*"]
}

test "a solution's picture is removed though another's name begins with its own" {
  source = with_solution("![](attachment:plot%202)", "![](attachment:plot)")
  expect learner_attachments(source, ["plot", "plot 2"]) == ["plot 2"]
}

table Picture | file_name: Str | escaped: Str | encoded: Str | in_html: Str {
  plain       | "a"            | "a"          | "a"          | "a"
  longer      | "a.png"        | `a\.png`     | "a%2Epng"    | "a.png"
  spaced      | "a b"          | "a%20b"      | "a%20b"      | "a b"
  numbered    | "a(1)"         | `a\(1\)`     | "a(1)"       | "a(1)"
  possessive  | "a's"          | "a's"        | "a%27s"      | "a&#39;s"
  ampersand   | "a&é"          | "a&amp;é"    | "a%26%C3%A9" | "a&amp;é"
  percent     | "b%20"         | "b%20"       | "b%2520"     | "b%2520"
}

type Embedding =
  | escaped
  | encoded
  | titled
  | angled
  | reference
  | double_quoted
  | single_quoted
  | unquoted

fn embedded(pictures: [(Picture, Embedding)]) -> Text {
  pictures
    .map(((picture, embedding)) => match embedding {
      :escaped => "(![](attachment:{picture.escaped}))"
      :encoded => "![](attachment:{picture.encoded})"
      :titled => "![](attachment:{picture.encoded} 'title')"
      :angled => "![](<attachment:{picture.in_html}>)"
      :reference => "![][r]\n\n[r]: attachment:{picture.escaped}"
      :double_quoted => "<img src=\"attachment:{picture.in_html}\">"
      :single_quoted => "<img src='attachment:{picture.in_html}'>"
      :unquoted => "<img src=attachment:{picture.encoded}>"
    })
    .join("\n\n")
}

test "learners get exactly the pictures that their text shows" (
  task: [(Picture, Embedding); 2],
  answer: List<(Picture, Embedding)>,
) {
  source = with_solution(embedded(task), embedded(answer))
  shown = Picture.all.filter(picture => task.any(use => use.0 == picture))
  expect learner_attachments(source, Picture.all.map(picture => copy picture.file_name))
    == shown.map(picture => copy picture.file_name)
}

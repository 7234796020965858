// Which cells, lines, outputs and metadata each edition has.
import json
import ./samples { Sample, code, lesson_of, outline, prose }

const learner = Audience.learner([])

fn formatted(cells: [Sample], audience: Audience) -> Text {
  build(lesson_of(cells), audience).notebook.format()
}

test "a solution is removed, with all that's nested in it" {
  cells = [
    prose("a\n<!-- BEGIN SOLUTION -->\nsecret"),
    prose("<!-- BEGIN SOLUTION -->\nsecret\n<!-- END SOLUTION -->\nsecret", ["hint"]),
    prose("secret\n<!-- END SOLUTION -->\nb"),
    prose("secret", ["solution"]),
  ]
  expect outline(cells) == ["c1: a\n\n*Your answer here.*", "c3: b", "c4: *Your answer here.*"]
}

test "hints and optional sections stay unless they're left out" {
  cells = [code("a\n# BEGIN HINT\nhint\n# END HINT"), prose("extra", ["optional"])]
  expect outline(cells) == ["c1: a\nhint", "c2: extra"]
  expect outline(cells, [:hint]) == ["c1: a", "c2: extra"]
  expect outline(cells, [:optional, :hint]) == ["c1: a"]
}

test "a cell that's emptied is removed, but one that was empty stays" {
  cells = [prose("\n<!-- BEGIN HINT -->\n "), code(""), prose("<!-- END HINT -->")]
  expect outline(cells) == ["c2: "]
}

test "the instructor gets everything" {
  cells = [code("# BEGIN SOLUTION\nsecret\n# END SOLUTION"), prose("b", ["solution"])]
  expect formatted(cells, :instructor) == notebook.parse(samples.notebook_json(cells)).format()
}

test "learners only get the outputs of whole cells that ask to keep them" {
  cells = [
    code("a"),
    code("b", ["keep-output"]),
    code("c\n# BEGIN SOLUTION\n# END SOLUTION", ["keep-output"]),
    code("d\n# BEGIN HINT\nhint\n# END HINT", ["keep-output"]),
  ]
  text = formatted(cells, :learner([:hint]))
  expect text.count("output of") == 1 and text.contains("output of c2")
  expect text.count(`"outputs": []`) == 3 and text.count(`"execution_count": null`) == 3
  expect formatted(cells, learner).contains("output of c4")
}

test "a solution that runs from a question into code leaves one blank, and no output" {
  cells = [
    code("v = [1, 2]\nprint(v)", ["keep-output"]),
    prose("Sum them.\n<!-- BEGIN SOLUTION -->\nUse sum."),
    code("# BEGIN SOLUTION\nt = sum(v)\n# END SOLUTION"),
    code("t = float(t)\n# END SOLUTION\nprint(t)", ["keep-output"]),
    code("# BEGIN SOLUTION\nm = t / 2\n# END SOLUTION", ["optional"]),
    prose("Well done."),
  ]
  expect outline(cells, [:optional]) == [
    "c1: v = [1, 2]\nprint(v)",
    "c2: Sum them.",
    "c3: ...  # YOUR CODE HERE",
    "c4: print(t)",
    "c6: Well done.",
  ]

  text = formatted(cells, :learner([:optional]))
  expect text.count("output of") == 1 and text.contains("output of c1")
}

test "a cell that held a starter loses its outputs, but not its metadata" {
  (source, tag) = each(("# a", "starter"), ("a\n# BEGIN STARTER\n# END STARTER", "slow"))
  cells = [code(source, [tag, "keep-output"], `{"scrolled":true}`), code("b", ["solution"])]
  text = formatted(cells, learner)
  expect not text.contains("output of") and text.contains(`"execution_count": null`)
  expect text.contains(`"scrolled": true`)
  expect formatted(cells, :instructor) == notebook.parse(samples.notebook_json(cells)).format()
}

const listed_keys: List<Text> = [
  "cell_id", "deletable", "editable", "format", "id", "name", "nbgrader", "raw_mimetype",
  "slideshow", "vscode",
]

// The proofs take the reading of JSON as given, so this starts from text.
test "learners get only the listed metadata of a cell that held any solution" (
  other_key: Text,
  value: json.Sample,
  cell_type: notebook.CellType,
) {
  (source, tag, holds_solution) = each(
    ("a", "slow", false),
    ("a\n# BEGIN HINT\nb\n# END HINT", "slow", false),
    ("a\n# BEGIN SOLUTION\nb\n# END SOLUTION", "keep-output", true),
    ("a\n# BEGIN HINT\n# BEGIN SOLUTION\nb\n# END SOLUTION\n# END HINT", "slow", true),
  )
  keys = listed_keys + ["colab", "ID", "user_expressions", other_key]
  metadata = json.from_members(keys.map(key => (key, value.tree()))).json()
  given = lesson_of([Sample { cell_type: cell_type.name, source, tags: [tag], metadata }])

  whole = metadata_of(given.cells[0].original)
  listed = whole.filter(((key, _)) => key == "tags" or listed_keys.has(key))
  expect metadata_of(build(given, :instructor).notebook.cells[0]) == whole
  expect metadata_of(build(given, :learner([:hint])).notebook.cells[0])
    == if holds_solution { listed } else { whole }
}

fn metadata_of(cell: Cell) -> List<(Text, json.Tree)> {
  cell.members.at("metadata")
    .entries()
    .map(member => (copy member.name, member.value.tree()))
    .sorted_by(member => copy member.0)
}

test "a solution's cell that has no metadata isn't given any" {
  member = each("", `"metadata":null,`)
  cell = "\{{member}" + `"cell_type":"code","source":"# BEGIN SOLUTION\n# END SOLUTION"}`
  given = Lesson(notebook.parse(`{"cells":[` + cell + "]}"))
  expect build(given, learner).notebook.cells[0].members.get("metadata")
    == given.cells[0].original.members.get("metadata")
}

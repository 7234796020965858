// What a solution can leave outside its cell's text: pasted pictures, and the state of widgets.
import json
import ./edition { build }
import ./lesson { Lesson }
import ./notebook
import ./samples { outline, prose }

test "learners don't get a solution's pictures or the state of widgets" {
  source = json.quote(
    "![](attachment:plot2) ![](attachment:a%20b)\n# BEGIN SOLUTION\n![](attachment:plot)\n# END SOLUTION"
  )
  attachments =
    `{"plot":{"image/png":"secret"},"plot2":{"image/png":"one"},"a b":{"image/png":"two"}}`
  given = Lesson(
    notebook.parse(
      `{"metadata":{"widgets":{"state":"secret"},"title":"three"},"cells":[{"cell_type":"markdown",`
        + `"outputs":["secret"],"source":`
        + source
        + `,"attachments":`
        + attachments
        + "}]}"
    )
  )

  text = build(given, :learner([])).notebook.format()
  expect not text.contains("secret") and ["one", "two", "three"].all(kept => text.contains(kept))
  expect build(given, :instructor).notebook.format().count("secret") == 3
}

fn learner_attachments(source: Str, names: [Text]) -> List<Text> {
  cell = json.from_members([
    ("cell_type", :text("markdown")),
    ("source", :text(source)),
    ("attachments", json.from_members(names.map(name => (name, json.Tree.null)))),
  ])
  given = Lesson(notebook.parse(json.from_members([("cells", :list([cell]))]).json()))
  built = build(given, :learner([])).notebook
  built.cells[0].members.at("attachments").entries().map(member => copy member.name)
}

fn with_solution(task: Str, answer: Str) -> Text {
  "{task}\n<!-- BEGIN SOLUTION -->\n{answer}\n<!-- END SOLUTION -->"
}

test "a picture whose name is escaped is kept" {
  expect learner_attachments(`![](attachment:plot\(1\).png)`, ["plot(1).png"]) == ["plot(1).png"]
}

expect learner_attachments("![](attachment:a b)", ["a", "a b"]) == ["a b"]

test "a question keeps its picture, and its answer's goes" {
  question = "Sketch the trend of ![data](attachment:plot%202.png)."
  source = with_solution(question, "![key](attachment:plot.png)")
  expect learner_attachments(source, ["plot 2.png", "plot.png"]) == ["plot 2.png"]
  expect outline([prose(source)]) == ["c1: {question}\n\n*Your answer here.*"]
}

test "a solution's picture is removed though another's name begins with its own" {
  source = with_solution("![](attachment:plot%202)", "![](attachment:plot)")
  expect learner_attachments(source, ["plot", "plot 2"]) == ["plot 2"]
}

table Picture | file_name: Str | escaped: Str | encoded: Str | in_html: Str {
  plain       | "a"            | "a"          | "a"          | "a"
  longer      | "a.png"        | `a\.png`     | "a%2Epng"    | "a.png"
  spaced      | "a b"          | "a%20b"      | "a%20b"      | "a b"
  numbered    | "a(1)"         | `a\(1\)`     | "a(1)"       | "a(1)"
  possessive  | "a's"          | "a's"        | "a%27s"      | "a&#39;s"
  ampersand   | "a&é"          | "a&amp;é"    | "a%26%C3%A9" | "a&amp;é"
  percent     | "b%20"         | "b%20"       | "b%2520"     | "b%2520"
}

type Embedding =
  | escaped
  | encoded
  | titled
  | angled
  | reference
  | double_quoted
  | single_quoted
  | unquoted

fn embedded(pictures: [(Picture, Embedding)]) -> Text {
  pictures
    .map(((picture, embedding)) => match embedding {
      :escaped => "(![](attachment:{picture.escaped}))"
      :encoded => "![](attachment:{picture.encoded})"
      :titled => "![](attachment:{picture.encoded} 'title')"
      :angled => "![](<attachment:{picture.in_html}>)"
      :reference => "![][r]\n\n[r]: attachment:{picture.escaped}"
      :double_quoted => "<img src=\"attachment:{picture.in_html}\">"
      :single_quoted => "<img src='attachment:{picture.in_html}'>"
      :unquoted => "<img src=attachment:{picture.encoded}>"
    })
    .join("\n\n")
}

test "learners get exactly the pictures that their text shows" (
  task: [(Picture, Embedding); 2],
  answer: List<(Picture, Embedding)>,
) {
  source = with_solution(embedded(task), embedded(answer))
  shown = Picture.all.filter(picture => task.any(use => use.0 == picture))
  expect learner_attachments(source, Picture.all.map(picture => copy picture.file_name))
    == shown.map(picture => copy picture.file_name)
}

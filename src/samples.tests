// Builds notebooks and their learner editions for tests.
import json { Tree }
import ./edition { Edition }
import ./lesson { Lesson }
import ./markers { Kind, Marker }
import ./notebook

pub data Sample { cell_type: Text, source: Text, tags: List<Text> = [], metadata: Text = `{}` }

pub fn code(source: Str, tags: List<Text> = [], metadata: Str = `{}`) -> Sample {
  Sample { cell_type: "code", source, tags, metadata }
}

pub fn prose(source: Str, tags: List<Text> = [], metadata: Str = `{}`) -> Sample {
  Sample { cell_type: "markdown", source, tags, metadata }
}

// The cells have the ids c1, c2 and so on, and each code cell has an output such as "output of c1".
pub fn notebook_json(cells: [Sample], metadata: Str = `{}`) -> Text {
  written = List.filled_by(cells.size, at => cell_json(cells[at], "c{at + 1}")).join(",")
  `{"nbformat":4,"nbformat_minor":5,"metadata":` + metadata + `,"cells":[` + written + "]}"
}

fn cell_json(cell: Sample, id: Str) -> Text {
  var metadata = Tree.read_json(cell.metadata) else panic("a sample's metadata is JSON")
  if not cell.tags.is_empty() {
    _ = metadata.put("tags", :list(cell.tags.map(tag => Tree.text(tag))))
  }

  var writer = json.object()
    .put("id", id)
    .put("cell_type", cell.cell_type)
    .put("source", cell.source)
    .put("metadata", metadata)
  if cell.cell_type == "code" {
    output =
      json.from_members([("output_type", :text("stream")), ("text", :text("output of {id}"))])
    writer = writer.put("execution_count", 7).put("outputs", Tree.list([output]))
  }

  writer.finish()
}

// The text of a learner edition that has these cells, and none of their outputs.
pub fn printed(cells: [Sample], metadata: Str = `{}`) -> Text {
  var expected = notebook.parse(notebook_json(cells, metadata))
  for edit cell in expected.cells { cell.clear_outputs() }
  expected.format()
}

pub fn lesson_of(cells: [Sample], metadata: Str = `{}`) -> Lesson {
  Lesson(notebook.parse(notebook_json(cells, metadata)))
}

pub fn learner_edition(cells: [Sample], without: List<Kind> = [], metadata: Str = `{}`) -> Edition {
  edition.build(lesson_of(cells, metadata), :learner(without))
}

// The source of each cell of the learner edition.
pub fn sources(cells: [Sample], without: List<Kind> = [], metadata: Str = `{}`) -> List<Text> {
  learner_edition(cells, without, metadata).notebook.cells.map(cell => cell.source())
}

// The same, with each cell's id before it.
pub fn outline(cells: [Sample], without: List<Kind> = []) -> List<Text> {
  learner_edition(cells, without).notebook.cells
    .map(cell => "{cell.members.at("id").text()}: {cell.source()}")
}

// What learners get of one code cell.
pub fn learner_code(source: Str, metadata: Str = `{}`) -> Text {
  sources([code(source)], metadata: metadata)[0]
}

// The metadata of a notebook in that language.
pub fn written_in(language: Str) -> Text {
  `{"kernelspec":{"language":` + json.quote(language) + "}}"
}

pub fn mistake_in(cells: [Sample]) -> Text {
  _ = lesson_of(cells) catch lesson.Mistake(mistake) { return "{mistake.place}: {mistake.message}" }
  "none"
}

// A starter can't go just anywhere, as these can.
pub table Region | kind: Kind {
  solution       | :solution
  hint           | :hint
  optional       | :optional
}

pub table Comment | opening: Str | closing: Str {
  hash            | "# "         | ""
  tight_hash      | "#"          | ""
  banner          | "### "       | " ###"
  slashes         | "// "        | ""
  block           | "/* "        | " */"
  dashes          | "-- "        | ""
  percent         | "% "         | ""
  semicolons      | ";; "        | ""
  markup          | "<!-- "      | " --> "
  tight_markup    | "<!--"       | "-->"
  parentheses     | "(* "        | " *)"
  julia           | "#= "        | " =#"
  lisp            | "#| "        | " |#"
  exclamation     | "! "         | ""
  equals          | "=== "       | " ==="
}

pub table Gap | text: Str {
  space       | " "
  wide        | " \t"
  no_break    | "\u{a0}"
  underscore  | "_"
  hyphen      | "-"
  joined      | ""
}

pub type Case = upper | lower | title

// One of the ways to write a marker or a tag.
pub data Spelling { comment: Comment, gap: Gap, case: Case, is_plural: Bool }

pub fn Spelling.write(self, marker: Marker) -> Text {
  (verb, kind) = match marker {
    :begin(kind) => ("begin", kind)
    :end(kind) => ("end", kind)
  }

  "{@comment.opening}{@in_case(verb)}{@gap.text}{@noun(kind.name)}{@comment.closing}"
}

pub fn Spelling.noun(self, word: Str) -> Text {
  @in_case(word + if @is_plural { "s" } else { "" })
}

pub fn Spelling.in_case(self, word: Str) -> Text {
  match @case {
    :upper => word.upper_ascii()
    :lower => word
    :title => word[..1].upper_ascii() + word[1..]
  }
}

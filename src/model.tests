// Writes random lessons, and compares their editions with what the author of each would expect.
// It keeps its own record of what it has marked, and uses none of the program's rules.
import json
import tasks
import ./edition
import ./lesson { Lesson }
import ./markers { Kind }
import ./notebook
import ./samples { Sample, notebook_json }
import ./selection { Audience }

type Step = write | begin(Kind) | end | new_cell(is_code: Bool, tag: Kind?, keeps_output: Bool)

data Draft {
  sample: Sample,
  expected_lines: List<Text> = [],
  is_cut: Bool = false,  // Whether it holds anything that's withheld.
}

data Author {
  without: List<Kind>,
  drafts: List<Draft> = [],
  open: List<Kind> = [],
  tag: Kind? = none,
  owes_blank: Bool = false,
  line_count: Int = 0,
}

fn Author.start_cell(edit self, is_code: Bool, tag: Kind?, keeps_output: Bool) {
  var tags = List<Text>()
  if tag is some(kind) { tags.push(kind.name) }
  if keeps_output { tags.push("keep-output") }
  @drafts.push(Draft {
    sample: Sample { cell_type: if is_code { "code" } else { "markdown" }, source: "", tags },
  })

  @tag = tag
  if tag == :solution { @owes_blank = true }
}

fn Author.is_in(self, kind: Kind) -> Bool { @tag == kind or @open.has(kind) }

fn Author.add_line(edit self, text: Str, is_marker: Bool) {
  is_solution = @is_in(:solution)
  is_left_out = @without.any(kind => @is_in(kind))
  edit draft = @drafts[@drafts.size - 1]
  draft.sample.source += if draft.sample.source.is_empty() { copy text } else { "\n{text}" }
  if is_solution or is_left_out {
    draft.is_cut = true
  } else if not is_marker {
    draft.expected_lines.push(text)
  }

  if is_solution and not is_left_out and @owes_blank and draft.sample.cell_type == "code" {
    draft.expected_lines.push("...  # YOUR CODE HERE")
    @owes_blank = false
  }
}

fn Author.end_cell(edit self) {
  if @drafts[@drafts.size - 1].sample.source.is_empty() { @act(:write) }
}

fn Author.act(edit self, step: Step) {
  match step {
    :write => {
      @line_count += 1
      @add_line(
        if @is_in(:solution) { "secret {@line_count}" } else { "given {@line_count}" },
        false,
      )
    }
    :begin(kind) => {
      if kind == :solution and not @is_in(:solution) { @owes_blank = true }
      @open.push(kind)
      @add_line("# BEGIN {kind.name.upper_ascii()}", true)
    }
    :end => if @open.last() is some(kind) {
      @add_line("# END {kind.name.upper_ascii()}", true)
      _ = @open.pop()
    }
    :new_cell(is_code, tag, keeps_output) => {
      @end_cell()
      @start_cell(is_code, tag, keeps_output)
    }
  }
}

fn write_lesson(steps: [Step], without: List<Kind> = []) -> Author {
  var author = Author { without }
  author.start_cell(true, none, true)
  for step in steps { author.act(step) }
  author.end_cell()
  author
}

fn Author.close_all(edit self) {
  while not @open.is_empty() { @act(:end) }
}

fn Author.json(self) -> Text { notebook_json(@drafts.map(draft => draft.sample)) }

fn split(text: [u8], audience: Audience) -> Text {
  edition.build(Lesson(notebook.parse(text)), audience).notebook.format()
}

data Printed { id: Text, source: List<Text>, outputs: List<json.Tree> = [] }
Printed is json.Json

test "the learner edition is what the author expects" (
  steps: List<Step>,
  hints: Bool,
  optional: Bool,
) {
  var without = List<Kind>()
  if not hints { without.push(:hint) }
  if not optional { without.push(:optional) }
  var author = write_lesson(steps, without)
  author.close_all()

  var expected = List<(Text, Text, Bool)>()
  for at, draft in author.drafts {
    has_output =
      draft.sample.cell_type == "code" and draft.sample.tags.has("keep-output") and not draft.is_cut
    if not draft.expected_lines.is_empty() {
      expected.push(("c{at + 1}", draft.expected_lines.join("\n"), has_output))
    }
  }

  text = split(author.json(), :learner(without))
  printed = json.parse(text).at("cells").decode<List<Printed>>()
  expect printed.map(cell => (cell.id, cell.source.join(""), cell.outputs.size > 0)) == expected
  expect not text.contains("secret")
}

test "the instructor edition is as good as the original" (steps: List<Step>) {
  var author = write_lesson(steps)
  author.close_all()
  instructor = split(author.json(), :instructor)
  expect instructor == notebook.parse(author.json()).format()
  expect split(instructor, :learner([])) == split(author.json(), :learner([]))
}

test "a lesson that's left open is refused" (steps: List<Step>, kind: Kind) {
  author = write_lesson(steps + [:begin(kind)])
  expect split(author.json(), :instructor) fails lesson.Mistake { .. }
}

test "a damaged notebook is split or refused, without a panic or a hang" (
  position: u16,
  new_byte: u8?,
) {
  var input = notebook_json([
    samples.prose("# A *b*\n[c](#D 'e') [f][g] <a href='#h'>`i`</a>\n\n[g]: #cell-id=c3"),
    samples.code("def f():\n  # BEGIN SOLUTION\n  return 1\n  # END SOLUTION"),
    samples.prose("D\n=\n<a id=h>", ["solution"]),
  ]).into_bytes()
  index = Int(position) % input.size
  if new_byte is some(byte) { input[index] = byte } else { input.truncate(index) }
  _ = tasks.isolated(
    limits: tasks.Limits { cpu: :total(1s), memory: 1 << 28 },
    () => split(input, :learner([])).size catch _ { 0 },
  )
}

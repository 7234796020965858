// Writes random lessons, and compares their editions with what the author of each would expect.
// It keeps its own record of what it has marked, and uses none of the program's rules.
import json
import tasks
import ./edition
import ./lesson { Lesson, Place }
import ./link_model { Link, Name, Survivors, Syntax, Target }
import ./links { Report }
import ./markers { Kind, Marker }
import ./notebook
import ./samples { Region, Sample, Spelling, notebook_json }
import ./selection { Audience }

type Step =
  | write(Indent, Content)
  | begin(Region, Indent, Spelling)
  | end(Indent, Spelling)
  | new_cell(notebook.CellType, tag: Region?, Spelling, keeps_output: Bool)
  | target(Target)
  | link(Syntax, Name)
  | define_references
  | exercise(Exercise)
  | fenced_solution(Indent, Spelling, is_sql: Bool)

// A starter, and the start of its solution.
data Exercise {
  lines: [(Indent, Content); 2],
  spelling: Spelling,
  starter: Marking,
  is_empty: Bool,
  section: Region?,  // What the starter is in, unless that's a solution.
  has_hint: Bool,
  solution: Marking,
}

type Marking = here | in_new_cell(notebook.CellType) | tag(notebook.CellType)

type Content = code | comment | quoted_marker | nothing

table Indent | text: Str {
  flush      | ""
  two        | "  "
  eight      | "        "
  tab        | "\t"
}

const usual = Spelling { comment: :hash, gap: :space, case: :upper, is_plural: false }

type Expected =
  | given(Text)
  | blank(Indent)
  | space(Indent)
  | link(Link, Place)
  | definition(Link, Place)

fn Expected.is_empty(self) -> Bool { self is :given(text) and text.trim().is_empty() }

data Draft {
  sample: Sample,
  size: Size = 0,
  expected_lines: List<Expected> = [],
  is_cut: Bool = false,  // Whether it holds anything that's withheld.
  holds_solution: Bool = false,
  holds_starter: Bool = false,
  unsettled_blank: Size? = none,  // A blank whose solution has had no line of code yet.
  undefined: List<Link> = [],
}

data Author {
  without: List<Kind>,
  drafts: List<Draft> = [],
  open: List<Kind> = [],
  tag: Kind? = none,
  owes_blank: Bool = false,
  has_starter: Bool = false,  // Whether learners have been given one for the next solution.
  has_asked: Bool = false,    // Whether the latest words were Markdown, outside any solution.
  owed_space: Indent? = none,
  unsettled_space: Size? = none,  // A cell whose answer space goes if its solution reaches code.
  line_count: Int = 0,
  survivors: Survivors = Survivors {},
}

fn Author.start_cell(
  edit self,
  cell_type: notebook.CellType,
  tag: Kind?,
  spelling: Spelling,
  keeps_output: Bool,
) {
  var tags: List<Text> = ["slow"]
  if tag is some(kind) { tags.push(spelling.noun(kind.name)) }
  if keeps_output { tags.push("keep-output") }
  metadata = `{"colab":{},"editable":false}`
  @drafts.push(Draft { sample: Sample { cell_type: cell_type.name, source: "", tags, metadata } })

  @tag = tag
  @owed_space = none
  if tag == :solution and not @open.has(:solution) { @start_solution(:flush) }
}

fn Author.start_solution(edit self, indent: Indent) {
  @owes_blank = not replace(edit @has_starter, false)
  @owed_space = if @owes_blank and @has_asked and @is_in_prose() { indent } else { none }
  @unsettled_space = none
}

// Acts on a line of a solution.
fn Author.settle_space(edit self, is_left_out: Bool) {
  if not is_left_out and @owed_space.take() is some(indent) {
    @draft().expected_lines.push(:space(indent))
    @unsettled_space = @drafts.size - 1
  }

  if @draft().sample.cell_type == "code" and @unsettled_space.take() is some(cell) {
    _ = @drafts[cell].expected_lines.pop()
  }
}

fn Author.draft(self) -> edit Draft { @drafts[@drafts.size - 1] }

fn Author.is_in(self, kind: Kind) -> Bool { @tag == kind or @open.has(kind) }

fn Author.is_in_prose(self) -> Bool { @draft().sample.cell_type == "markdown" }

fn Author.next_place(self) -> Place { Place { cell: @drafts.size - 1, line: @draft().size } }

// `content` is none for a marker. `in_prose` is what the line means if its cell is Markdown.
fn Author.add_line(
  edit self,
  indent: Indent,
  words: Str,
  content: Content?,
  in_prose: Expected? = none,
) {
  is_starter = @is_in(:starter)
  is_commented =
    is_starter and @draft().sample.cell_type == "code" and content is not (none | some(:nothing))
  text = indent.text + (if is_commented { "# " } else { "" }) + words
  expected: Expected = if @is_in_prose() and in_prose is some(meaning) {
    copy meaning
  } else {
    :given(indent.text + words)
  }

  is_solution = @is_in(:solution)
  is_left_out = @without.any(kind => @is_in(kind))
  gets_blank =
    is_solution and not is_left_out and @owes_blank and @draft().sample.cell_type == "code"
  if gets_blank { @owes_blank = false }
  if is_starter and not is_left_out { @has_starter = true }
  if is_solution { @settle_space(is_left_out) }
  if content is not none and not words.is_empty() {
    @has_asked = @is_in_prose() and not is_solution
  }

  @line_count += 1

  edit draft = @draft()
  draft.sample.source += if draft.size == 0 { copy text } else { "\n{text}" }
  draft.size += 1
  if is_solution { draft.holds_solution = true }
  if is_starter { draft.holds_starter = true }
  if is_solution or is_left_out {
    draft.is_cut = true
  } else if content is not none {
    draft.expected_lines.push(expected)
  }

  if gets_blank {
    draft.unsettled_blank = draft.expected_lines.size
    draft.expected_lines.push(:blank(indent))
  }

  if content == :code and draft.unsettled_blank.take() is some(at) {
    draft.expected_lines[at] = :blank(indent)
  }
}

fn Author.end_cell(edit self) {
  @act(:define_references)
  if @draft().size == 0 { @act(:write(:flush, :code)) }
}

fn Author.next_words(self) -> Text {
  if @is_in(:solution) { "secret {@line_count}" } else { "given {@line_count}" }
}

fn Author.begin(edit self, kind: Kind, indent: Indent, spelling: Spelling) {
  if kind == :solution and not @is_in(:solution) { @start_solution(indent) }
  @open.push(kind)
  @add_line(indent, spelling.write(:begin(kind)), none)
}

fn Author.act(edit self, step: Step) {
  match step {
    :write(indent, content) => {
      words = match content {
        :code => "{@next_words()} "
        :comment => "# {@next_words()}"
        :quoted_marker => "# {@next_words()}: `# BEGIN SOLUTION`, \"# END HINT\""
        :nothing => ""
      }

      @add_line(indent, words, content)
    }
    :begin(region, indent, spelling) => @begin(region.kind, indent, spelling)
    :end(indent, spelling) => if @open.last() is some(kind) {
      @add_line(indent, spelling.write(:end(kind)), none)
      _ = @open.pop()
      if not @is_in(:solution) { @draft().unsettled_blank = none }
    }
    :new_cell(cell_type, tag, spelling, keeps_output) => {
      @end_cell()
      @start_cell(cell_type, tag?.kind, spelling, keeps_output)
    }
    :exercise(exercise) => if not @is_in(:solution) { @add_exercise(exercise) }
    :fenced_solution(indent, spelling, is_sql) => if @is_in_prose() and not @is_in(:solution) {
      @add_fenced_solution(indent, spelling, is_sql)
    }
    :target(target) => @add_target(target)
    :link(syntax, name) => {
      link = Link { words: @next_words(), label: "ref {@line_count}", syntax, name }
      @add_line(:flush, link.text(name.destination()), :code, :link(link, @next_place()))
      if syntax == :reference { @draft().undefined.push(link) }
    }
    :define_references => for link in replace(edit @draft().undefined, []) {
      @add_line(:flush, "", :nothing)
      @add_line(
        :flush,
        link.definition(link.name.destination()),
        :code,
        :definition(link, @next_place()),
      )
    }
  }
}

fn Author.add_exercise(edit self, exercise: Exercise) {
  @act(:define_references)
  section: Region? = if exercise.section == :solution { none } else { exercise.section }
  if section is some(region) { @act(:begin(region, :flush, usual)) }

  @start_marking(exercise.starter, :starter, exercise.spelling)
  is_tagged = exercise.starter is :tag(_)
  if not exercise.is_empty {
    for (indent, content) in exercise.lines { @act(:write(indent, content)) }
  }

  if is_tagged {
    @act(:write(:flush, :nothing))
    @act(:new_cell(:raw, none, usual, false))
    @act(:write(:two, :nothing))
  } else {
    @act(:end(:flush, exercise.spelling))
  }

  if section is not none { @act(:end(:flush, usual)) }
  if exercise.has_hint {
    for step in [Step.begin(:hint, :flush, usual), :write(:two, :code), :end(:flush, usual)] {
      @act(step)
    }
  }

  @start_marking(exercise.solution, :solution, exercise.spelling)
}

fn Author.start_marking(edit self, marking: Marking, kind: Kind, spelling: Spelling) {
  if marking is :in_new_cell(cell_type) | :tag(cell_type) {
    @end_cell()
    @start_cell(cell_type, if marking is :tag(_) { kind } else { none }, spelling, true)
  }

  if marking is not :tag(_) { @begin(kind, :two, spelling) }
}

fn Author.add_fenced_solution(edit self, indent: Indent, spelling: Spelling, is_sql: Bool) {
  @add_line(:flush, if is_sql { "```sql" } else { "```" }, :code)
  if not @without.any(kind => @is_in(kind)) {
    @draft().expected_lines
      .push(if is_sql { :given("{indent.text}-- YOUR CODE HERE") } else { :blank(indent) })
  }

  @has_asked = false
  for step in [
    Step.begin(:solution, :two, spelling),
    :write(indent, :code),
    :end(:flush, spelling),
  ] {
    @act(step)
  }

  @add_line(:flush, "```", :code)
}

fn Author.add_target(edit self, target: Target) {
  for line in target.lines() {
    content: Content = match line.get(0) {
      none => :nothing
      some('#') => :comment
      some(_) => :code
    }

    @add_line(:flush, line, content)
  }

  if not @is_in_prose() { return }
  is_kept = not @is_in(:solution) and not @without.any(kind => @is_in(kind))
  for title in target.titles() { @survivors.headings.push((title, is_kept)) }
  if target == :element { @survivors.elements.push(is_kept) }
}

fn write_lesson(steps: [Step], without: List<Kind> = []) -> Author {
  var author = Author { without }
  author.start_cell(:code, none, usual, true)
  for step in steps { author.act(step) }
  author.end_cell()
  author
}

fn Author.close_all(edit self) {
  while not @open.is_empty() { @act(:end(:flush, usual)) }
}

fn Draft.remains(self) -> Bool {
  is_whole = not @is_cut and @expected_lines.size == @size
  is_whole or not @expected_lines.all(line => line.is_empty())
}

fn Draft.spaced_lines(self) -> List<Expected> {
  var lines = List<Expected>()
  for at, line in @expected_lines {
    is_space = line is :space(_)
    if is_space and lines.last() is some(above) and not above.is_empty() { lines.push(:given("")) }
    lines.push(line)
    if is_space and @expected_lines.get(at + 1) is some(below) and not below.is_empty() {
      lines.push(:given(""))
    }
  }

  lines
}

fn Author.expected_text(self, line: Expected) -> Text {
  match line {
    :given(text) => text
    :blank(indent) => "{indent.text}...  # YOUR CODE HERE"
    :space(indent) => "{indent.text}*Your answer here.*"
    :link(link, _) if @has_lost_definition(link) => link.text(link.name.destination())
    :link(link, _) => link.text(@survivors.outcome(link.name).destination)
    :definition(link, _) => link.definition(@survivors.outcome(link.name).destination)
  }
}

fn Author.has_lost_definition(self, link: Link) -> Bool {
  link.syntax == :reference and not @drafts.any(draft => {
    draft.expected_lines.any(line => line is :definition(defined, _) and defined == link)
  })
}

// A link is reported where its destination is written, if that line remains.
fn Author.expected_report(self, line: Expected) -> Report? {
  match line {
    :given(_) | :blank(_) | :space(_) => none
    :link(link, place) if @has_lost_definition(link) => Report {
      place,
      destination: link.name.destination(),
      trouble: :definition_removed,
    }
    :link(link, _) if link.syntax == :reference => none
    :link(link, place) | :definition(link, place) => Report {
      place,
      destination: link.name.destination(),
      trouble: try @survivors.outcome(link.name).trouble,
    }
  }
}

fn Author.json(self) -> Text { notebook_json(@drafts.map(draft => draft.sample)) }

fn split(text: [u8], audience: Audience) -> Text {
  edition.build(Lesson(notebook.parse(text)), audience).notebook.format()
}

data Printed {
  id: Text,
  source: List<Text>,
  metadata: Map<Text, json.Tree>,
  outputs: List<json.Tree> = [],
}

Printed is json.Json

// Ends the lesson with a cell that links to every name, so that no target goes untried.
fn Author.finish(edit self) {
  @close_all()
  @start_cell(:markdown, none, usual, false)
  for name in link_model.all_names() { @act(:link(:inline_link, name)) }
  @survivors.cells = @drafts.map(draft => draft.remains())
}

fn check_learner_edition(steps: [Step], hints: Bool, optional: Bool) {
  var without = List<Kind>()
  if not hints { without.push(:hint) }
  if not optional { without.push(:optional) }
  var author = write_lesson(steps, without)
  author.finish()

  var expected = List<(Text, Text, Bool, Text)>()
  for at, draft in author.drafts {
    has_output = draft.sample.cell_type == "code"
      and draft.sample.tags.has("keep-output")
      and not draft.is_cut
      and not draft.holds_starter
    if draft.remains() {
      source = draft.spaced_lines().map(line => author.expected_text(line)).join("\n")
      keys = if draft.holds_solution { "editable tags" } else { "colab editable tags" }
      expected.push(("c{at + 1}", source, has_output, keys))
    }
  }

  built = edition.build(Lesson(notebook.parse(author.json())), :learner(without))
  lines = author.drafts.flat_map(draft => draft.expected_lines)
  expect built.reports == lines.filter_map(line => author.expected_report(line))

  text = built.notebook.format()
  printed = json.parse(text).at("cells").decode<List<Printed>>()
  found = printed.map(cell => {
    (cell.id, cell.source.join(""), cell.outputs.size > 0, cell.metadata.keys().join(" "))
  })

  expect found == expected
  expect not text.contains("secret")
}

test "the learner edition is what the author expects" (
  steps: List<Step>,
  hints: Bool,
  optional: Bool,
) {
  check_learner_edition(steps, hints, optional)
}

// Steps that are drawn one by one seldom close a region, so most of their lesson is withheld.
// A section closes its own, which leaves kept and removed ones side by side.
data Section {
  region: Region?,
  indent: Indent,
  target: Target,
  link: (Syntax, Name),
  lines: [(Indent, Content); 2],
}

fn Section.steps(self, is_prose: Bool) -> List<Step> {
  var steps = @lines.map(((indent, content)) => Step.write(indent, content))
  if is_prose {
    steps.extend([Step.define_references, :target(@target), :link(@link.0, @link.1)])
  }

  region = @region else return steps
  [Step.begin(region, @indent, usual)] + steps + [Step.end(@indent, usual)]
}

test "a long cell of sections has the links and blanks that its author expects" (
  sections: List<Section>,
  hints: Bool,
  optional: Bool,
) {
  cell_type = each(notebook.CellType.markdown, :code)
  steps = sections.flat_map(section => section.steps(cell_type == :markdown))
  check_learner_edition([Step.new_cell(cell_type, none, usual, false)] + steps, hints, optional)
}

test "a lesson of closed exercises is what the author expects" (
  exercises: List<(Exercise, Step)>,
  hints: Bool,
  optional: Bool,
) {
  steps = exercises.flat_map(((exercise, next)) => {
    closing: Step = if exercise.solution is :tag(cell_type) {
      :new_cell(cell_type, none, usual, true)
    } else {
      :end(:flush, usual)
    }

    [Step.exercise(exercise), closing, next]
  })

  check_learner_edition(steps, hints, optional)
}

test "the instructor edition is as good as the original" (steps: List<Step>) {
  var author = write_lesson(steps)
  author.close_all()
  instructor = split(author.json(), :instructor)
  expect instructor == notebook.parse(author.json()).format()
  expect split(instructor, :learner([])) == split(author.json(), :learner([]))
}

test "a lesson that's left open is refused" (steps: List<Step>, kind: Kind) {
  var author = write_lesson(steps)
  author.add_line(:flush, usual.write(:begin(kind)), none)
  expect split(author.json(), :instructor) fails lesson.Mistake { .. }
}

test "a lesson with two markers crossed is refused" (steps: List<Step>, spelling: Spelling) {
  (outer, inner) = each((Kind.solution, Kind.hint), (:hint, :optional), (:optional, :solution))
  var author = write_lesson(steps)
  for marker in [Marker.begin(outer), :begin(inner), :end(outer), :end(inner)] {
    author.add_line(:flush, spelling.write(marker), none)
  }

  author.close_all()
  expect split(author.json(), :instructor) fails lesson.Mistake { .. }
}

test "a lesson with a solution inside one line is refused" (steps: List<Step>, spelling: Spelling) {
  quote = each("", "`", "\"")
  marked =
    "{spelling.write(:begin(:solution))}{quote}secret{quote}{spelling.write(:end(:solution))}"
  var author = write_lesson(steps)
  author.add_line(:flush, "{quote}a{quote} {marked} {quote}b{quote}", :code)
  author.close_all()
  expect split(author.json(), :learner([])) fails lesson.Mistake { .. }
}

test "a damaged notebook is split or refused, without a panic or a hang" (
  position: u16,
  new_byte: u8?,
) {
  var input = notebook_json([
    samples.prose("# A *b*\n[c](#D 'e') [f][g] <a href='#h'>`i`</a>\n\n[g]: #cell-id=c3"),
    samples.code("def f():\n  # BEGIN SOLUTION\n  return 1\n  # END SOLUTION"),
    samples.prose("D\n=\n<a id=h>", ["solution"]),
  ]).into_bytes()
  index = Int(position) % input.size
  if new_byte is some(byte) { input[index] = byte } else { input.truncate(index) }
  _ = tasks.isolated(
    limits: tasks.Limits { cpu: :total(1s), memory: 1 << 28 },
    () => split(input, :learner([])).size catch _ { 0 },
  )
}

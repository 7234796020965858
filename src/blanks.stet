// Words the line that stands in for a solution, in the language of its cell or its code fence.
import ./markdown/blocks
import ./comments
import ./lesson { LabeledCell, Line }
import ./selection { Fate }

// Python's blank is a statement, so that a function whose whole body is a solution still parses.
pub table Style | comment: Str | closing: Str | blank: Str {
  python        | "#"          | ""           | "...  # YOUR CODE HERE"
  hash          | "#"          | ""           | "# YOUR CODE HERE"
  slashes       | "//"         | ""           | "// YOUR CODE HERE"
  nesting       | "//"         | ""           | "// YOUR CODE HERE"  // Like slashes, but /* */ comments nest.
  dashes        | "--"         | ""           | "-- YOUR CODE HERE"
  percent       | "%"          | ""           | "% YOUR CODE HERE"
  semicolons    | ";"          | ""           | ";; YOUR CODE HERE"
  exclamation   | "!"          | ""           | "! YOUR CODE HERE"
  parentheses   | "(*"         | "*)"         | "(* YOUR CODE HERE *)"
  markup        | "<!--"       | "-->"        | "<!-- YOUR CODE HERE -->"
}

// A name may end in a version, as python3 and C++17 do.
fn style_of(language: Str) -> Style? {
  match language.lower_ascii().trim_end_chars(version_chars) {
    "python" | "ipython" => :python
    "bash" | "sh" | "r" | "julia" | "ruby" | "perl" => :hash
    "c" | "c++" | "cpp" | "c#" | "csharp" | "f#" | "fsharp" | "go" => :slashes
    "java" | "groovy" | "javascript" | "js" | "typescript" => :slashes
    "rust" | "swift" | "kotlin" | "scala" => :nesting
    "sql" | "haskell" | "lua" => :dashes
    "matlab" | "octave" | "prolog" | "erlang" | "latex" => :percent
    "clojure" | "scheme" | "racket" | "lisp" | "common-lisp" => :semicolons
    "fortran" => :exclamation
    "ocaml" | "wolfram language" => :parentheses
    "html" => :markup
    else => none
  }
}

const version_chars = ascii_set("0123456789.")

// A magic only counts if it's the first thing in the cell that the learner gets.
fn cell_style(cell: LabeledCell, fates: [Fate], notebook_language: Str?) -> Style {
  for at, fate in fates {
    if fate == :blank { break }
    if selection.text_of(cell, at, fate) is some(text) and not text.trim().is_empty() {
      return style_below(text, notebook_language)
    }
  }

  style_below("", notebook_language)
}

// The style of a cell from which nothing but markers has been removed.
pub fn written_style(lines: [Line], notebook_language: Str?) -> Style {
  first = lines.first_where(line => line.marker is none and not line.text.is_blank())
  style_below(first?.text else "", notebook_language)
}

// A cell magic such as %%sql overrides the notebook's language.
fn style_below(first_line: Str, notebook_language: Str?) -> Style {
  magic_style(first_line) else style_of(notebook_language else "python") else :hash
}

fn magic_style(line: Str) -> Style? {
  word = try line.words().first()
  style_of(try word.strip_prefix("%%"))
}

// A fence may name its language as in "sql", "{r, echo=FALSE}" or "rust,ignore".
fn fence_style(info: Str, notebook_language: Str?) -> Style {
  name = info.split_in(name_stops).first_where(piece => not piece.is_empty())
    else return style_below("", notebook_language)
  style_of(full_name(name.lower_ascii().trim_prefix("."))) else :hash
}

const name_stops = ascii_set(" \t\{},:")

fn full_name(name: Str) -> Str {
  match name {
    "py" => "python"
    "ts" => "typescript"
    "rs" => "rust"
    "cs" => "csharp"
    "kt" => "kotlin"
    "hs" => "haskell"
    "tex" => "latex"
    else => name
  }
}

// The language of a line, and whether it's a line of code.
pub data Reading { style: Style, is_code: Bool }

// In Markdown, each fence is read by itself, and nothing else is code.
pub fn read_cell(cell: LabeledCell, fates: [Fate], notebook_language: Str?) -> List<Reading> {
  claim result.size == cell.lines.size

  if cell.original.cell_type == :code {
    return read_code(cell, 0, cell.lines.size, cell_style(cell, fates, notebook_language))
  }

  var readings = List.filled(cell.lines.size, Reading { style: :markup, is_code: false })
  for fence in blocks.find_fences(cell.original.source()) {
    style = fence_style(fence.info, notebook_language)
    for at, reading in read_code(cell, fence.lines.start, fence.lines.end, style) {
      readings[fence.lines.start + at] = reading
    }
  }

  readings
}

fn read_code(cell: LabeledCell, start: Size, end: Size, style: Style) -> List<Reading> {
  lines = cell.lines[start..end]
  is_comment = if style is :slashes | :nesting {
    comments.comment_lines(cell.original.lines[start..end], can_nest: style == :nesting)
  } else {
    List.filled(lines.size, false)
  }

  List.filled_by(lines.size, at => Reading {
    style,
    is_code: looks_like_code(lines[at], style) and not is_comment[at],
  })
}

// Both lists run from the solution's first line in this cell to the cell's end. The blank is
// indented like the solution's code, since a marker or a comment needn't be.
pub fn blank(lines: [Line], readings: [Reading]) -> Text {
  require lines.size > 0 and readings.size == lines.size
  claim is_indented(result, readings[0].style.blank)

  first_code = readings[..lesson.solution_size(lines)].find_where(reading => reading.is_code)
  indentation(lines[first_code else 0].text) + readings[0].style.blank
}

// A solution that's marked by a tag has no marker to be indented like.
pub fn answer_space(first: Line, is_tagged: Bool) -> Text {
  claim is_an_answer_space(result)

  (if is_tagged { "" } else { indentation(first.text) }) + "*Your answer here.*"
}

fn looks_like_code(line: Line, style: Style) -> Bool {
  line.marker is none
    and not (line.text.is_blank() or line.text.trim_start().starts_with(style.comment))
}

pub fn indentation(text: Str) -> Str {
  claim every byte in result.bytes { byte.is_space() }

  text[..text.size - text.trim_start().size]
}

// A blank is white space and then fixed words, so it has no room for any of a solution.
pub spec fn is_a_blank(text: Str) -> Bool {
  any style: Style { is_indented(text, style.blank) }
}

pub spec fn is_an_answer_space(text: Str) -> Bool { is_indented(text, "*Your answer here.*") }

spec fn is_indented(text: Str, words: Str) -> Bool {
  margin = text.size - words.size
  margin >= 0
    and text.bytes[margin..] == words.bytes
    and every at in 0..margin { text[at].is_space() }
}

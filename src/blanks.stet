// Words the line that stands in for a solution, in the language of its cell.
import ./comments
import ./lesson { LabeledCell, Line }
import ./selection { Fate }

// Python's blank is a statement, so that a function whose whole body is a solution still parses.
pub table Style | comment: Str | closing: Str | blank: Str {
  python        | "#"          | ""           | "...  # YOUR CODE HERE"
  hash          | "#"          | ""           | "# YOUR CODE HERE"
  slashes       | "//"         | ""           | "// YOUR CODE HERE"
  nesting       | "//"         | ""           | "// YOUR CODE HERE"  // Like slashes, but /* */ comments nest.
  dashes        | "--"         | ""           | "-- YOUR CODE HERE"
  percent       | "%"          | ""           | "% YOUR CODE HERE"
  semicolons    | ";"          | ""           | ";; YOUR CODE HERE"
  exclamation   | "!"          | ""           | "! YOUR CODE HERE"
  parentheses   | "(*"         | "*)"         | "(* YOUR CODE HERE *)"
  markup        | "<!--"       | "-->"        | "<!-- YOUR CODE HERE -->"
}

// A name may end in a version, as python3 and C++17 do.
fn style_of(language: Str) -> Style? {
  match language.lower_ascii().trim_end_chars(version_chars) {
    "python" | "ipython" => :python
    "bash" | "sh" | "r" | "julia" | "ruby" | "perl" => :hash
    "c" | "c++" | "cpp" | "c#" | "csharp" | "f#" | "fsharp" | "go" => :slashes
    "java" | "groovy" | "javascript" | "js" | "typescript" => :slashes
    "rust" | "swift" | "kotlin" | "scala" => :nesting
    "sql" | "haskell" | "lua" => :dashes
    "matlab" | "octave" | "prolog" | "erlang" | "latex" => :percent
    "clojure" | "scheme" | "racket" | "lisp" | "common-lisp" => :semicolons
    "fortran" => :exclamation
    "ocaml" | "wolfram language" => :parentheses
    "html" => :markup
    else => none
  }
}

const version_chars = ascii_set("0123456789.")

// A magic only counts if it's the first thing in the cell that the learner gets.
pub fn cell_style(cell: LabeledCell, fates: [Fate], notebook_language: Str?) -> Style {
  for at, fate in fates {
    if fate == :blank { break }
    if selection.text_of(cell, at, fate) is some(text) and not text.trim().is_empty() {
      return style_below(text, notebook_language)
    }
  }

  style_below("", notebook_language)
}

// The style of a cell from which nothing but markers has been removed.
pub fn written_style(lines: [Line], notebook_language: Str?) -> Style {
  first = lines.first_where(line => line.marker is none and not line.text.is_blank())
  style_below(first?.text else "", notebook_language)
}

// A cell magic such as %%sql overrides the notebook's language.
fn style_below(first_line: Str, notebook_language: Str?) -> Style {
  magic_style(first_line) else style_of(notebook_language else "python") else :hash
}

fn magic_style(line: Str) -> Style? {
  word = try line.words().first()
  style_of(try word.strip_prefix("%%"))
}

// For each of a cell's lines, whether it's a line of code.
pub fn code_lines(cell: LabeledCell, style: Style) -> List<Bool> {
  claim result.size == cell.lines.size

  is_comment = if style is :slashes | :nesting {
    comments.comment_lines(cell.original.lines, can_nest: style == :nesting)
  } else {
    List.filled(cell.lines.size, false)
  }

  List.filled_by(
    cell.lines.size,
    at => looks_like_code(cell.lines[at], style) and not is_comment[at],
  )
}

// Both lists run from the solution's first line in this cell to the cell's end. The blank is
// indented like the solution's code, since a marker or a comment needn't be.
pub fn blank(lines: [Line], is_code: [Bool], style: Style) -> Text {
  require lines.size > 0 and is_code.size == lines.size
  claim is_blank_in(result, style)

  var size = 1
  while size < lines.size and continues_solution(lines[size]) { size += 1 }
  indentation(lines[is_code[..size].find(true) else 0].text) + style.blank
}

fn continues_solution(line: Line) -> Bool { line.kinds.has(:solution) and not line.starts_solution }

fn looks_like_code(line: Line, style: Style) -> Bool {
  line.marker is none
    and not (line.text.is_blank() or line.text.trim_start().starts_with(style.comment))
}

pub fn indentation(text: Str) -> Str {
  claim every byte in result.bytes { byte.is_space() }

  text[..text.size - text.trim_start().size]
}

// A blank is white space and then fixed words, so it has no room for any of a solution.
pub spec fn is_a_blank(text: Str) -> Bool {
  any style: Style { is_blank_in(text, style) }
}

spec fn is_blank_in(text: Str, style: Style) -> Bool {
  margin = text.size - style.blank.size
  margin >= 0
    and text.bytes[margin..] == style.blank.bytes
    and every at in 0..margin { text[at].is_space() }
}

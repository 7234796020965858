// Words the line that stands in for a solution, in the language of its cell or its code fence.
import ./comments
import ./languages { Language, Style, indentation }
import ./lesson { LabeledCell, Line }
import ./markdown/blocks
import ./selection { Fate }
import ./spans { Span }

// A magic only counts if it's the first thing in the cell that the learner gets.
fn cell_language(cell: LabeledCell, fates: [Fate], notebook_language: Str?) -> Language {
  for at, fate in fates {
    if fate == :blank { break }
    if selection.text_of(cell, at, fate) is some(text) and not text.trim().is_empty() {
      return languages.of_cell(text, notebook_language)
    }
  }

  languages.of_notebook(notebook_language)
}

// The style of a line's language, and whether it's a line of code.
pub data Reading { style: Style, is_code: Bool }

// In Markdown, each fence is read by itself, and nothing else is code.
pub fn read_cell(cell: LabeledCell, fates: [Fate], notebook_language: Str?) -> List<Reading> {
  claim result.size == cell.lines.size

  if cell.original.cell_type == :code {
    whole = Span { start: 0, end: cell.lines.size }
    return read_code(cell, whole, cell_language(cell, fates, notebook_language))
  }

  var readings = List.filled(cell.lines.size, Reading { style: :markup, is_code: false })
  for fence in blocks.find_fences(cell.original.source()) {
    language = languages.of_fence(fence.info, notebook_language)
    for at, reading in read_code(cell, fence.lines, language) {
      readings[fence.lines.start + at] = reading
    }
  }

  readings
}

fn read_code(cell: LabeledCell, span: Span, language: Language) -> List<Reading> {
  style = language.style
  lines = cell.lines[span.start..span.end]
  is_comment = if style == :slashes {
    comments.comment_lines(cell.original.lines[span.start..span.end], language.comments_nest)
  } else {
    List.filled(lines.size, false)
  }

  List.filled_by(lines.size, at => Reading {
    style,
    is_code: looks_like_code(lines[at], style) and not is_comment[at],
  })
}

// Both lists run from the solution's first line in this cell to the cell's end. The blank is
// indented like the solution's code, since a marker or a comment needn't be.
pub fn blank(lines: [Line], readings: [Reading]) -> Text {
  require lines.size > 0 and readings.size == lines.size
  claim is_indented(result, readings[0].style.blank)

  first_code = readings[..lesson.solution_size(lines)].find_where(reading => reading.is_code)
  indentation(lines[first_code else 0].text) + readings[0].style.blank
}

// A solution that's marked by a tag has no marker to be indented like.
pub fn answer_space(first: Line, is_tagged: Bool) -> Text {
  claim is_an_answer_space(result)

  (if is_tagged { "" } else { indentation(first.text) }) + "*Your answer here.*"
}

fn looks_like_code(line: Line, style: Style) -> Bool {
  line.marker is none
    and not (line.text.is_blank() or line.text.trim_start().starts_with(style.comment))
}

// A blank is white space and then fixed words, so it has no room for any of a solution.
pub spec fn is_a_blank(text: Str) -> Bool {
  any style: Style { is_indented(text, style.blank) }
}

pub spec fn is_an_answer_space(text: Str) -> Bool { is_indented(text, "*Your answer here.*") }

spec fn is_indented(text: Str, words: Str) -> Bool {
  margin = text.size - words.size
  margin >= 0
    and text.bytes[margin..] == words.bytes
    and every at in 0..margin { text[at].is_space() }
}

// Finds the pasted pictures that a cell's text refers to.
import ./markdown/link_syntax

// Returns those of the names that the source uses, with or without escapes.
pub fn used_in(source: Str, names: [Text]) -> Set<Text> {
  known = Set.of(names)
  parts = source.split_text("attachment:")
  var used = Set<Text>()
  for at in 1..parts.size {
    readings = names_at_start(parts[at], parts[at - 1].bytes.last())
      .flat_map(written => [link_syntax.decoded(written), copy written])
    if readings.first_where(name => known.has(name)) is some(name) { used.add(name) }
  }

  used
}

// The byte before "attachment:" tells what ends the name. In parentheses a space usually does, but
// older versions of Jupyter allow one in the name.
fn names_at_start(text: Str, opening: u8?) -> List<Str> {
  match opening {
    some('"') => [text.cut('"').0]
    some('\'') => [text.cut('\'').0]
    some('<') => [text.cut('>').0]
    else => [bare_name(text, line_stops), bare_name(text, word_stops)]
  }
}

const line_stops = ascii_set("\n")
const word_stops = ascii_set(" \t\n>")

fn bare_name(text: Str, stops: AsciiSet) -> Str {
  var depth = 0
  for at, byte in text.bytes {
    if text.get(at - 1) == '\\' { continue }
    if byte == '(' { depth += 1 }
    if byte == ')' { depth -= 1 }
    if depth < 0 or stops.has(byte) { return text[..at] }
  }

  text
}

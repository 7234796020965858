// Tells whether some words of a line are directly inside backticks or double quotes. When in doubt
// they aren't, since a marker that's wrongly taken for a quotation publishes its solution.
import ./markdown/masks
import ./spans { Span }

// Each span is what one pair of quotes holds.
pub type Quotations { line: Str, spans: Set<Span> }

pub fn Quotations.new(line: Str) -> Quotations {
  Quotations { line, spans: Set.of(pair_up(line, '`') + pair_up(line, '"')) }
}

// A pair with one of these inside it may really be parts of two, as in '"' … '"' or in a table.
const dividers = ascii_set("`\"'|")

// `around` is the words with the spaces and signs on each side of them.
pub fn Quotations.hold(self, words: Span, around: Span) -> Bool {
  before = @line.bytes[around.start..words.start]
  opening = before.find_last_where(byte => dividers.has(byte)) else return false
  closing = @line.bytes[words.end..around.end].find_in(dividers) else return false
  @spans.has(Span { start: around.start + opening + 1, end: words.end + closing })
}

// If a quote is left over, there's no telling which ones open, so this returns no spans.
fn pair_up(line: [u8], quote: u8) -> List<Span> {
  if not line.has(quote) { return [] }  // This is quicker than the loop, and true of most lines.

  var spans = List<Span>(), open: Span? = none, at = 0
  while at < line.size {
    if line[at] != quote {
      is_in_code_span = quote == '`' and open is not none
      at += if line[at] == '\\' and not is_in_code_span { 2 } else { 1 }
      continue
    }

    size = if quote == '`' { masks.run_size(line[at..], quote) } else { 1 }
    if open is none {
      open = Span { start: at, end: at + size }
    } else if open is some(opening) and opening.end - opening.start == size {
      if stands_apart(line.get(opening.start - 1) else ' ', line.get(at + size) else ' ', quote) {
        spans.push(Span { start: opening.end, end: at })
      }

      open = none
    }

    at += size
  }

  if open is none { spans } else { [] }
}

// The quote in 5" opens nothing, though the one in f" does, and no word starts at a closing quote.
// Three quotes make a docstring, which serves as a comment.
fn stands_apart(before: u8, after: u8, quote: u8) -> Bool {
  not (before.is_digit() or after.is_digit() or after.is_letter() or before == quote)
}

// Tells Markdown's syntax from its code, comments and escapes, where a # or a [ means nothing.
import ./blocks { Block }

// What `mask` puts in place of a byte that's shown as it is, and of one that isn't shown at all.
pub const literal: u8 = 'x'
pub const unseen: u8 = 0

// Returns a byte for each byte of the text, so that a search of the mask finds only real syntax.
// Whatever is outside the blocks becomes white space.
pub fn mask(text: Str, found: [Block]) -> List<u8> {
  var masked = copy text.bytes
  cover(edit masked, ' ')
  for block in found {
    for line in block.lines {
      for at in line.start..line.end { masked[at] = text[at] }
    }

    span = block.span()
    mask_inline(edit masked[span.start..span.end], block.kind == :html)
  }

  masked
}

pub fn run_size(bytes: [u8], sign: u8) -> Size {
  bytes.find_where(byte => byte != sign) else bytes.size
}

// Masks the escapes, code spans and comments of one block. HTML has only the last.
fn mask_inline(edit bytes: [u8], is_html: Bool) {
  last_runs = last_backtick_runs(bytes)
  var at = 0, may_have_comment = true
  while at < bytes.size {
    if not is_html and starts_with_escape(bytes[at..]) {
      bytes[at] = unseen
      bytes[at + 1] = literal
      at += 2
    } else if not is_html and bytes[at] == '`' {
      ticks = run_size(bytes[at..], '`')
      is_closed = last_runs.get(ticks) is some(last) and last > at
      at += if is_closed { mask_code_span(edit bytes[at..], ticks) } else { ticks }
    } else if may_have_comment and bytes[at..].starts_with("<!--") {
      if bytes[at..].find_bytes("-->") is some(distance) {
        cover(edit bytes[at..at + distance + 3], unseen)
      } else {
        may_have_comment = false
      }
    } else {
      at += 1
    }
  }
}

// Drops the backslash from escapes such as \(.
pub fn unescape(text: Str) -> Text {
  var plain = List<u8>(), at = 0
  while at < text.size {
    if starts_with_escape(text.bytes[at..]) { at += 1 }
    plain.push(text[at])
    at += 1
  }

  plain.utf8_lossy()
}

fn starts_with_escape(bytes: [u8]) -> Bool { bytes is ['\\', next, ..] and is_punctuation(next) }

fn is_punctuation(byte: u8) -> Bool { byte is '!'..='/' | ':'..='@' | '['..='`' | '{'..='~' }

// For each size that a run of backticks has, where the last such run starts.
fn last_backtick_runs(bytes: [u8]) -> Map<Size, Size> {
  var starts = Map<Size, Size>()
  for at, byte in bytes {
    if byte == '`' and bytes.get(at - 1) != '`' { starts[run_size(bytes[at..], '`')] = at }
  }

  starts
}

// Returns how many bytes the span takes up.
fn mask_code_span(edit bytes: [u8], ticks: Size) -> Size {
  var at = ticks
  loop {
    at += bytes[at..].find('`') else panic("a later run of backticks closes the span")
    closing = run_size(bytes[at..], '`')
    if closing == ticks { break }
    at += closing
  }

  cover(edit bytes[..at + ticks], unseen)
  cover(edit bytes[ticks..at], literal)
  at + ticks
}

// Line breaks stay, so that the mask has the same lines as the text.
pub fn cover(edit bytes: [u8], filler: u8) {
  for edit byte in bytes {
    if byte != '\n' { byte = filler }
  }
}

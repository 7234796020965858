// Tells Markdown's syntax from its code, comments and escapes, where a # or a [ means nothing.

// The bytes from `start` up to `end`.
pub data Span { start: Size, end: Size }

// What `mask` puts in place of a byte that's shown as it is, and of one that isn't shown at all.
const literal: u8 = 'x'
pub const unseen: u8 = 0

// Returns a byte for each byte of the text, so that a search of the mask finds only real syntax.
// Blocks of code and comments become blank lines.
pub fn mask(text: Str) -> List<u8> {
  var masked = List<u8>(), blocks = Blocks {}, paragraph_start = 0
  for line in text.split_inclusive('\n') {
    is_prose = blocks.read_line(line.trim_end())
    if not is_prose or starts_block(line) {
      mask_inline(edit masked[paragraph_start..])
      paragraph_start = masked.size
    }

    for byte in line.bytes {
      masked.push(if is_prose or byte == '\n' { byte } else { ' ' })
    }
  }

  mask_inline(edit masked[paragraph_start..])
  masked
}

// Returns a line without its indentation, its quotation signs and its bullet.
pub fn content(line: [u8]) -> [u8] {
  inner = line[line.skip(0, margin)..]
  inner[bullet_size(inner)..].trim_start()
}

const margin = ascii_set(" \t>")
const digits = ascii_set("0123456789")

fn bullet_size(line: [u8]) -> Size {
  at = line.skip(0, digits)
  is_sign = if at == 0 {
    line.get(0) is some('-' | '*' | '+')
  } else {
    line.get(at) is some('.' | ')')
  }

  if is_sign and line.get(at + 1) is some(' ' | '\t') { at + 2 } else { 0 }
}

fn is_list_item(line: [u8]) -> Bool { bullet_size(line[line.skip(0, margin)..]) > 0 }

fn starts_block(line: [u8]) -> Bool { is_list_item(line) or content(line).starts_with("#") }

pub fn run_size(bytes: [u8], sign: u8) -> Size {
  bytes.find_where(byte => byte != sign) else bytes.size
}

type Block = between | paragraph | comment | fence(sign: u8, size: Size)

// What the lines so far have left open.
type Blocks { current: Block = :between, is_in_list: Bool = false }

// Returns whether the line is prose.
fn Blocks.read_line(edit self, line: [u8]) -> Bool {
  inner = content(line)
  match @current {
    :fence(sign, size) => {
      if inner.size >= size and run_size(inner, sign) == inner.size { @current = :between }
      return false
    }
    :comment => {
      if line.contains("-->") { @current = :between }
      return false
    }
    :between => if not line.is_empty() and not @is_in_list and is_indented(line) { return false }
    :paragraph => {}
  }

  if is_list_item(line) {
    @is_in_list = true
  } else if @current == :between and line.first() is some(first) and not first.is_space() {
    @is_in_list = false
  }

  @current = block_opened_by(inner)
  @current == :paragraph or inner.starts_with("#")
}

fn is_indented(line: [u8]) -> Bool { line.starts_with("    ") or line.starts_with("\t") }

fn block_opened_by(inner: [u8]) -> Block {
  sign = inner.first() else return :between
  size = run_size(inner, sign)
  if size >= 3 and (sign == '~' or (sign == '`' and not inner[size..].has('`'))) {
    :fence(sign, size)
  } else if inner.starts_with("<!--") and not inner.contains("-->") {
    :comment
  } else if sign == '#' {
    :between
  } else {
    :paragraph
  }
}

// Masks the escapes, code spans and comments of one paragraph.
fn mask_inline(edit bytes: [u8]) {
  var at = 0
  while at < bytes.size {
    if starts_with_escape(bytes[at..]) {
      bytes[at] = unseen
      bytes[at + 1] = literal
      at += 2
    } else if bytes[at] == '`' {
      at += mask_code_span(edit bytes[at..])
    } else if bytes[at..].starts_with("<!--") {
      size = bytes[at..].find_bytes("-->").map(end => end + 3) else bytes.size - at
      cover(edit bytes[at..at + size], unseen)
      at += size
    } else {
      at += 1
    }
  }
}

// Drops the backslash from escapes such as \(.
pub fn unescape(text: Str) -> Text {
  var plain = List<u8>(), at = 0
  while at < text.size {
    if starts_with_escape(text.bytes[at..]) { at += 1 }
    plain.push(text[at])
    at += 1
  }

  plain.utf8_lossy()
}

fn starts_with_escape(bytes: [u8]) -> Bool { bytes is ['\\', next, ..] and is_punctuation(next) }

fn is_punctuation(byte: u8) -> Bool { byte is '!'..='/' | ':'..='@' | '['..='`' | '{'..='~' }

// Returns how many bytes the span takes up, or just its backticks if nothing closes it.
fn mask_code_span(edit bytes: [u8]) -> Size {
  ticks = run_size(bytes, '`')
  var at = ticks
  while bytes[at..].find('`') is some(distance) {
    at += distance
    closing = run_size(bytes[at..], '`')
    if closing == ticks {
      cover(edit bytes[..at + ticks], unseen)
      cover(edit bytes[ticks..at], literal)
      return at + ticks
    }

    at += closing
  }

  ticks
}

// Line breaks stay, so that the mask has the same lines as the text.
pub fn cover(edit bytes: [u8], filler: u8) {
  for edit byte in bytes {
    if byte != '\n' { byte = filler }
  }
}

pub fn line_spans(bytes: [u8]) -> List<Span> {
  var spans = List<Span>(), start = 0
  for line in bytes.split('\n') {
    spans.push(Span { start, end: start + line.size })
    start += line.size + 1
  }

  spans
}

// Returns the runs of lines that aren't blank.
pub fn paragraphs(masked: [u8]) -> List<Span> {
  var spans = List<Span>()
  for line in line_spans(masked) {
    if masked[line.start..line.end].trim().is_empty() { continue }
    if edit spans.last() is some(last) and last.end + 1 == line.start {
      last.end = line.end
    } else {
      spans.push(line)
    }
  }

  spans
}

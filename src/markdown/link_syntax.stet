// Reads the pieces that a link is written in, and undoes or adds their escapes.
import html
import unicode
import ./masks
import ../spans { Span }

// Deleting the syntax leaves the link's words. It's the `brackets` on each side of them, and any
// `declarations`, which are an href or the lines that define a reference.
pub data Link { destination: Span, brackets: List<Span> = [], declarations: List<Span> = [] }

pub fn Link.syntax(self) -> List<Span> { @brackets + @declarations }

// Undoes the escapes of Markdown, HTML and URLs in a part of a destination.
pub fn decoded(part: Str) -> Text {
  html.unescape(masks.unescape(part)).percent_decode_lenient().utf8_lossy()
}

// Escapes a name's ASCII signs, so that it can go in any kind of destination.
pub fn encoded(name: Str) -> Text {
  var written = ""
  for c in name.chars {
    if c.utf8_size() == 1 { written.add("{c}".percent_encode()) } else { written.push_char(c) }
  }

  written
}

// Returns a definition's label and destination, and where its last line ends.
pub fn read_definition(masked: [u8], start: Size) -> (Span, Span, Size)? {
  if masked.get(start) != '[' { return none }
  close = start + 1 + try masked[start + 1..].find_in(brackets)
  if masked[start + 1..close].trim().is_empty() or not masked[close..].starts_with("]:") {
    return none
  }

  (destination, after) = try read_destination(masked, close + 2)
  if destination.start == masked.size { return none }
  end = end_of_line(masked, skip_title(masked, after)) else try end_of_line(masked, after)
  (Span { start: start + 1, end: close }, destination, end)
}

// Returns none if the line has more than white space left.
fn end_of_line(masked: [u8], from: Size) -> Size? {
  end = masked.skip(from, indentation)
  if masked.get(end) is none | some('\n') { end } else { none }
}

const indentation = ascii_set(" \t")
pub const spaces = ascii_set(" \t\n")

pub fn label_key(label: Str) -> Text { unicode.fold_simple(label.words().list().join(" ")) }

// Reads `(destination "title")`, and returns the destination and where the whole ends.
pub fn read_inline_target(masked: [u8], at: Size) -> (Span, Size)? {
  if masked.get(at) != '(' { return none }
  (destination, after) = try read_destination(masked, at + 1)
  end = masked.skip(skip_title(masked, after), spaces)
  if masked.get(end) == ')' { (destination, end + 1) } else { none }
}

// Reads [words][label], [label][] or [label], given the first pair of brackets. Returns the label
// and where the whole ends.
pub fn read_reference(masked: [u8], open: Size, close: Size) -> (Span, Size)? {
  var end = close + 1
  if masked.get(end) == '['
      and masked[end + 1..].find_in(brackets) is some(size)
      and masked[end + 1 + size] == ']' {
    if size > 0 {
      return (Span { start: end + 1, end: end + 1 + size }, end + size + 2)
    }

    end += 2
  }

  if open + 1 + (try masked[open + 1..].find_in(brackets)) < close { return none }
  (Span { start: open + 1, end: close }, end)
}

const brackets = ascii_set("[]")

// Returns the destination, and where what follows it begins.
fn read_destination(masked: [u8], from: Size) -> (Span, Size)? {
  start = masked.skip(from, spaces)
  if masked.get(start) == '<' {
    end = start + 1 + try masked[start + 1..].find_in(angle_stops)
    if masked[end] != '>' { return none }
    return (Span { start: start + 1, end }, end + 1)
  }

  end = try bare_destination_end(masked, start)
  (Span { start, end }, end)
}

const angle_stops = ascii_set("<>\n")

// CommonMark's reference parser has the same limit, which keeps the search from being quadratic.
const max_parentheses = 32

fn bare_destination_end(masked: [u8], start: Size) -> Size? {
  var depth = 0
  for at in start..masked.size {
    if spaces.has(masked[at]) or (masked[at] == ')' and depth == 0) { return at }
    if masked[at] == '(' { depth += 1 }
    if masked[at] == ')' { depth -= 1 }
    if depth > max_parentheses { return none }
  }

  masked.size
}

fn skip_title(masked: [u8], from: Size) -> Size {
  start = masked.skip(from, spaces)
  quote = masked.get(start) else return from
  if quote is not ('"' | '\'' | '(') { return from }
  closing: u8 = if quote == '(' { ')' } else { quote }
  size = masked[start + 1..].find_where(byte => byte == closing or byte == quote) else return from
  start + size + 2
}

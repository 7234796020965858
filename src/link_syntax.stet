// Finds the links in one cell's Markdown.
import html
import unicode
import html/scan
import ./blocks { Block }
import ./markdown { Span }

// Deleting the `syntax` leaves the link's words as plain text.
pub data Link { destination: Span, syntax: List<Span> }

// An HTML start or end tag.
pub data Tag { end: Size, attributes: List<Attribute> }
pub data Attribute { name: Text, span: Span, value: Span }

// No two links have a byte of syntax in common. A definition and all its uses count as one link.
pub fn find_links(text: Str) -> List<Link> {
  found = blocks.find_blocks(text)
  var masked = markdown.mask(text, found)
  var definitions = take_definitions(edit masked, text, found)
  var links = List<Link>()
  for block in found {
    links.append(block_links(masked[..block.span().end], block, text, edit definitions))
  }

  links + definitions.values()
}

// Undoes the escapes of Markdown, HTML and URLs in a part of a destination.
pub fn decoded(part: Str) -> Text {
  html.unescape(markdown.unescape(part)).percent_decode_lenient().utf8_lossy()
}

// Returns the lines such as `[label]: destination "title"`, and covers them in the mask. They only
// count at the top of a paragraph.
fn take_definitions(edit masked: [u8], text: Str, found: [Block]) -> Map<Text, Link> {
  var definitions = Map<Text, Link>()
  for block in found {
    if block.kind is not (:paragraph | :underlined_heading) { continue }
    span = block.span()
    var start = span.start
    while read_definition(masked[..span.end], start) is some((label, destination, end)) {
      // Only the first definition counts, but a later one would take over if it were left behind.
      key = label_key(text[label.start..label.end])
      edit link = definitions.get_or_insert(key, Link { destination, syntax: [] })
      link.syntax.push(Span { start, end })
      markdown.cover(edit masked[start..end], ' ')
      start = masked[..span.end].skip(end, spaces)
    }
  }

  definitions
}

// Returns a definition's label and destination, and where its last line ends.
fn read_definition(masked: [u8], start: Size) -> (Span, Span, Size)? {
  if masked.get(start) != '[' { return none }
  close = start + 1 + try masked[start + 1..].find_in(brackets)
  if masked[start + 1..close].trim().is_empty() or not masked[close..].starts_with("]:") {
    return none
  }

  (destination, after) = try read_destination(masked, close + 2)
  if destination.start == masked.size { return none }
  end = end_of_line(masked, skip_title(masked, after)) else try end_of_line(masked, after)
  (Span { start: start + 1, end: close }, destination, end)
}

// Returns none if the line has more than white space left.
fn end_of_line(masked: [u8], from: Size) -> Size? {
  end = masked.skip(from, indentation)
  if masked.get(end) is none | some('\n') { end } else { none }
}

const indentation = ascii_set(" \t")
const spaces = ascii_set(" \t\n")

fn label_key(label: Str) -> Text { unicode.fold_simple(label.words().list().join(" ")) }

// Reads the HTML tag that starts at `start`, if one does.
pub fn read_tag(masked: [u8], start: Size) -> Tag? {
  if masked.get(start) != '<' { return none }
  name = start + if masked.get(start + 1) == '/' { 2 } else { 1 }
  if not (try masked.get(name)).is_letter() { return none }

  // A < that another follows before any > is just a sign, as in "a<b".
  limit = name + masked[name..].find_or_end('<')
  var attributes = List<scan.Attribute>()
  tag = try scan.tag(masked[..limit], name, edit attributes)
  Tag { end: tag.end, attributes: attributes.map(found => attribute(masked, found)) }
}

fn attribute(masked: [u8], found: scan.Attribute) -> Attribute {
  is_quoted = masked.get(found.value_end) is some('"' | '\'')
  Attribute {
    name: masked[found.name_start..found.name_end].utf8_lossy().lower_ascii(),
    span: Span {
      start: masked[..found.name_start].trim_end().size,
      end: max(found.name_end, found.value_end + if is_quoted { 1 } else { 0 }),
    },
    value: Span { start: found.value_start, end: found.value_end },
  }
}

// Returns a block's links, except that a reference is added to its definition.
fn block_links(
  masked: [u8],
  block: Block,
  text: Str,
  edit definitions: Map<Text, Link>,
) -> List<Link> {
  var links = List<Link>(), open = List<Size>(), at = block.span().start
  while at < masked.size {
    if read_tag(masked, at) is some(tag) {
      if tag.attributes.first_where(attribute => attribute.name == "href") is some(href) {
        links.push(Link { destination: href.value, syntax: [href.span] })
      }

      at = tag.end
      continue
    }

    here = at
    at += 1
    if masked[here] == '[' and block.kind != :html { open.push(here) }
    if masked[here] != ']' { continue }

    start = open.pop() else continue
    opening = Span { start, end: start + 1 }
    if read_inline_target(masked, at) is some((destination, end)) {
      links.push(Link { destination, syntax: [opening, Span { start: here, end }] })
      at = end
    } else if read_reference(masked, start, here) is some((label, end)) {
      edit link = definitions.get(label_key(text[label.start..label.end])) else continue
      link.syntax.extend([opening, Span { start: here, end }])
      at = end
    }
  }

  links
}

// Reads `(destination "title")`, and returns the destination and where the whole ends.
fn read_inline_target(masked: [u8], at: Size) -> (Span, Size)? {
  if masked.get(at) != '(' { return none }
  (destination, after) = try read_destination(masked, at + 1)
  end = masked.skip(skip_title(masked, after), spaces)
  if masked.get(end) == ')' { (destination, end + 1) } else { none }
}

// Reads [words][label], [label][] or [label], given the first pair of brackets. Returns the label
// and where the whole ends.
fn read_reference(masked: [u8], open: Size, close: Size) -> (Span, Size)? {
  var end = close + 1
  if masked.get(end) == '['
      and masked[end + 1..].find_in(brackets) is some(size)
      and masked[end + 1 + size] == ']' {
    if size > 0 {
      return (Span { start: end + 1, end: end + 1 + size }, end + size + 2)
    }

    end += 2
  }

  if open + 1 + (try masked[open + 1..].find_in(brackets)) < close { return none }
  (Span { start: open + 1, end: close }, end)
}

const brackets = ascii_set("[]")

// Returns the destination, and where what follows it begins.
fn read_destination(masked: [u8], from: Size) -> (Span, Size)? {
  start = masked.skip(from, spaces)
  if masked.get(start) == '<' {
    end = start + 1 + try masked[start + 1..].find_in(angle_stops)
    if masked[end] != '>' { return none }
    return (Span { start: start + 1, end }, end + 1)
  }

  end = try bare_destination_end(masked, start)
  (Span { start, end }, end)
}

const angle_stops = ascii_set("<>\n")

// CommonMark's reference parser has the same limit, which keeps the search from being quadratic.
const max_parentheses = 32

fn bare_destination_end(masked: [u8], start: Size) -> Size? {
  var depth = 0
  for at in start..masked.size {
    if spaces.has(masked[at]) or (masked[at] == ')' and depth == 0) { return at }
    if masked[at] == '(' { depth += 1 }
    if masked[at] == ')' { depth -= 1 }
    if depth > max_parentheses { return none }
  }

  masked.size
}

fn skip_title(masked: [u8], from: Size) -> Size {
  start = masked.skip(from, spaces)
  quote = masked.get(start) else return from
  if quote is not ('"' | '\'' | '(') { return from }
  closing: u8 = if quote == '(' { ')' } else { quote }
  size = masked[start + 1..].find_where(byte => byte == closing or byte == quote) else return from
  start + size + 2
}

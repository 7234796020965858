// Finds the links in one cell's Markdown.
import html
import unicode
import ./blocks { Block }
import ./masks
import ./html_tags { Tag }
import ../spans { Span }

// Deleting the syntax leaves the link's words. It's the `brackets` on each side of them, and any
// `declarations`, which are an href or the lines that define a reference.
pub data Link { destination: Span, brackets: List<Span> = [], declarations: List<Span> = [] }

pub fn Link.syntax(self) -> List<Span> { @brackets + @declarations }

// All the syntax in a cell.
pub data Markup {
  blocks: List<Block>,
  masked: List<u8>,
  links: List<Link> = [],
  tags: List<Tag> = [],
  pictures: List<Span> = [],
}

// No two links have a byte of syntax in common. A definition and all its uses count as one link.
pub fn find_links(text: Str) -> List<Link> { Markup(text).links }

pub fn Markup.new(text: Str) -> Markup {
  found = blocks.find_blocks(text)
  var markup = Markup { blocks: found, masked: masks.mask(text, found) }
  var definitions = take_definitions(edit markup.masked, text, found)
  for block in found { markup.read_block(block, text, edit definitions) }
  markup.links.append(definitions.values())
  markup
}

pub fn Markup.tags_in(self, span: Span) -> [Tag] {
  first = @tags.partition_point(tag => tag.span.start < span.start)
  @tags[first..@tags.partition_point(tag => tag.span.start < span.end)]
}

// Undoes the escapes of Markdown, HTML and URLs in a part of a destination.
pub fn decoded(part: Str) -> Text {
  html.unescape(masks.unescape(part)).percent_decode_lenient().utf8_lossy()
}

// Escapes a name's ASCII signs, so that it can go in any kind of destination.
pub fn encoded(name: Str) -> Text {
  var written = ""
  for c in name.chars {
    if c.utf8_size() == 1 { written.add("{c}".percent_encode()) } else { written.push_char(c) }
  }

  written
}

// Returns the lines such as `[label]: destination "title"`, and covers them in the mask. They only
// count at the top of a paragraph.
fn take_definitions(edit masked: [u8], text: Str, found: [Block]) -> Map<Text, Link> {
  var definitions = Map<Text, Link>()
  for block in found {
    if block.kind is not (:paragraph | :underlined_heading) { continue }
    span = block.span()
    var start = span.start
    while read_definition(masked[..span.end], start) is some((label, destination, end)) {
      // Only the first definition counts, but a later one would take over if it were left behind.
      key = label_key(text[label.start..label.end])
      edit link = definitions.get_or_insert(key, Link { destination })
      link.declarations.push(Span { start, end })
      masks.cover(edit masked[start..end], ' ')
      start = masked[..span.end].skip(end, spaces)
    }
  }

  definitions
}

// Returns a definition's label and destination, and where its last line ends.
fn read_definition(masked: [u8], start: Size) -> (Span, Span, Size)? {
  if masked.get(start) != '[' { return none }
  close = start + 1 + try masked[start + 1..].find_in(brackets)
  if masked[start + 1..close].trim().is_empty() or not masked[close..].starts_with("]:") {
    return none
  }

  (destination, after) = try read_destination(masked, close + 2)
  if destination.start == masked.size { return none }
  end = end_of_line(masked, skip_title(masked, after)) else try end_of_line(masked, after)
  (Span { start: start + 1, end: close }, destination, end)
}

// Returns none if the line has more than white space left.
fn end_of_line(masked: [u8], from: Size) -> Size? {
  end = masked.skip(from, indentation)
  if masked.get(end) is none | some('\n') { end } else { none }
}

const indentation = ascii_set(" \t")
const spaces = ascii_set(" \t\n")

fn label_key(label: Str) -> Text { unicode.fold_simple(label.words().list().join(" ")) }

// A reference is added to its definition, and not to the links.
fn Markup.read_block(edit self, block: Block, text: Str, edit definitions: Map<Text, Link>) {
  limit = block.span().end
  var open = List<Size>(), at = block.span().start, latest_link = 0
  while at < limit {
    here = at
    at = @read_angle_brackets(here, limit, block.kind == :html) else here + 1
    masked = @masked[..limit]
    if masked[here] == '[' and block.kind != :html { open.push(here) }
    if masked[here] != ']' { continue }

    start = open.pop() else continue
    is_picture = masked.get(start - 1) == '!'
    if start < latest_link and not is_picture { continue }  // A link can't hold another.

    opening = Span { start: if is_picture { start - 1 } else { start }, end: start + 1 }
    if read_inline_target(masked, at) is some((destination, end)) {
      @links.push(Link { destination, brackets: [opening, Span { start: here, end }] })
      at = end
    } else {
      (label, end) = read_reference(masked, start, here) else continue
      edit link = definitions.get(label_key(text[label.start..label.end])) else continue
      link.brackets.extend([opening, Span { start: here, end }])
      at = end
    }

    if is_picture {
      @add_picture(Span { start: opening.start, end: at })
    } else {
      latest_link = start
    }
  }
}

// Reads the tag or the address at `start`, if there's one, and returns where it ends.
fn Markup.read_angle_brackets(edit self, start: Size, limit: Size, is_in_html: Bool) -> Size? {
  if not is_in_html and html_tags.read_address(@masked[..limit], start) is some(end) {
    masks.cover(edit @masked[start..end], masks.unseen)
    masks.cover(edit @masked[start + 1..end - 1], masks.literal)
    return end
  }

  tag = try html_tags.read_tag(@masked[..limit], start)
  if not (is_in_html or tag.is_well_formed) { return none }
  if tag.attributes.first_where(attribute => attribute.name == "href") is some(href) {
    @links.push(Link { destination: href.value, declarations: [href.span] })
  }

  @tags.push(tag)
  tag.span.end
}

// It replaces any that are inside it.
fn Markup.add_picture(edit self, picture: Span) {
  @pictures.truncate(@pictures.partition_point(earlier => earlier.start < picture.start))
  @pictures.push(picture)
}

// Reads `(destination "title")`, and returns the destination and where the whole ends.
fn read_inline_target(masked: [u8], at: Size) -> (Span, Size)? {
  if masked.get(at) != '(' { return none }
  (destination, after) = try read_destination(masked, at + 1)
  end = masked.skip(skip_title(masked, after), spaces)
  if masked.get(end) == ')' { (destination, end + 1) } else { none }
}

// Reads [words][label], [label][] or [label], given the first pair of brackets. Returns the label
// and where the whole ends.
fn read_reference(masked: [u8], open: Size, close: Size) -> (Span, Size)? {
  var end = close + 1
  if masked.get(end) == '['
      and masked[end + 1..].find_in(brackets) is some(size)
      and masked[end + 1 + size] == ']' {
    if size > 0 {
      return (Span { start: end + 1, end: end + 1 + size }, end + size + 2)
    }

    end += 2
  }

  if open + 1 + (try masked[open + 1..].find_in(brackets)) < close { return none }
  (Span { start: open + 1, end: close }, end)
}

const brackets = ascii_set("[]")

// Returns the destination, and where what follows it begins.
fn read_destination(masked: [u8], from: Size) -> (Span, Size)? {
  start = masked.skip(from, spaces)
  if masked.get(start) == '<' {
    end = start + 1 + try masked[start + 1..].find_in(angle_stops)
    if masked[end] != '>' { return none }
    return (Span { start: start + 1, end }, end + 1)
  }

  end = try bare_destination_end(masked, start)
  (Span { start, end }, end)
}

const angle_stops = ascii_set("<>\n")

// CommonMark's reference parser has the same limit, which keeps the search from being quadratic.
const max_parentheses = 32

fn bare_destination_end(masked: [u8], start: Size) -> Size? {
  var depth = 0
  for at in start..masked.size {
    if spaces.has(masked[at]) or (masked[at] == ')' and depth == 0) { return at }
    if masked[at] == '(' { depth += 1 }
    if masked[at] == ')' { depth -= 1 }
    if depth > max_parentheses { return none }
  }

  masked.size
}

fn skip_title(masked: [u8], from: Size) -> Size {
  start = masked.skip(from, spaces)
  quote = masked.get(start) else return from
  if quote is not ('"' | '\'' | '(') { return from }
  closing: u8 = if quote == '(' { ')' } else { quote }
  size = masked[start + 1..].find_where(byte => byte == closing or byte == quote) else return from
  start + size + 2
}

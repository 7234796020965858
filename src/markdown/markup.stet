// Reads one cell's Markdown: first its blocks, then what's code or a comment in each, and then the
// links, HTML tags and pictures in the rest. Its headings are found from those, by `headings`.
import ./blocks { Block }
import ./html_tags { Tag }
import ./link_syntax {
  Link, label_key, read_definition, read_inline_target, read_reference, spaces,
}
import ./masks
import ../spans { Span }

// No two links have a byte of syntax in common. A definition and all its uses count as one link.
pub data Markup {
  text: Str,
  lines: List<Span>,
  blocks: List<Block>,
  masked: List<u8>,
  links: List<Link> = [],
  tags: List<Tag> = [],
  pictures: List<Span> = [],
}

pub fn Markup.new(text: Str) -> Markup {
  found = blocks.find_blocks(text)
  var markup = Markup {
    text,
    lines: spans.line_spans(text),
    blocks: found,
    masked: masks.mask(text, found),
  }

  var definitions = take_definitions(edit markup.masked, text, found)
  for block in found { markup.read_block(block, edit definitions) }
  markup.links.append(definitions.values())
  markup
}

// The line that a byte is on, counting from 0. A line break is on the line that it ends.
pub fn Markup.line_at(self, offset: Size) -> Size {
  @lines.partition_point(line => line.end < offset)
}

pub fn Markup.tags_in(self, span: Span) -> [Tag] {
  first = @tags.partition_point(tag => tag.span.start < span.start)
  @tags[first..@tags.partition_point(tag => tag.span.start < span.end)]
}

// Returns the lines such as `[label]: destination "title"`, and covers them in the mask. They only
// count at the top of a paragraph.
fn take_definitions(edit masked: [u8], text: Str, found: [Block]) -> Map<Text, Link> {
  var definitions = Map<Text, Link>()
  for block in found {
    if block.kind is not (:paragraph | :underlined_heading) { continue }
    span = block.span()
    var start = span.start
    while read_definition(masked[..span.end], start) is some((label, destination, end)) {
      // Only the first definition counts, but a later one would take over if it were left behind.
      key = label_key(text[label.start..label.end])
      edit link = definitions.get_or_insert(key, Link { destination })
      link.declarations.push(Span { start, end })
      masks.cover(edit masked[start..end], ' ')
      start = masked[..span.end].skip(end, spaces)
    }
  }

  definitions
}

// A reference is added to its definition, and not to the links.
fn Markup.read_block(edit self, block: Block, edit definitions: Map<Text, Link>) {
  limit = block.span().end
  var open = List<Size>(), at = block.span().start, latest_link = 0
  while at < limit {
    here = at
    at = @read_angle_brackets(here, limit, block.kind == :html) else here + 1
    masked = @masked[..limit]
    if masked[here] == '[' and block.kind != :html { open.push(here) }
    if masked[here] != ']' { continue }

    start = open.pop() else continue
    is_picture = masked.get(start - 1) == '!'
    if start < latest_link and not is_picture { continue }  // A link can't hold another.

    opening = Span { start: if is_picture { start - 1 } else { start }, end: start + 1 }
    if read_inline_target(masked, at) is some((destination, end)) {
      @links.push(Link { destination, brackets: [opening, Span { start: here, end }] })
      at = end
    } else {
      (label, end) = read_reference(masked, start, here) else continue
      edit link = definitions.get(label_key(@text[label.start..label.end])) else continue
      link.brackets.extend([opening, Span { start: here, end }])
      at = end
    }

    if is_picture {
      @add_picture(Span { start: opening.start, end: at })
    } else {
      latest_link = start
    }
  }
}

// Reads the tag or the address at `start`, if there's one, and returns where it ends.
fn Markup.read_angle_brackets(edit self, start: Size, limit: Size, is_in_html: Bool) -> Size? {
  if not is_in_html and html_tags.read_address(@masked[..limit], start) is some(end) {
    masks.cover(edit @masked[start..end], masks.unseen)
    masks.cover(edit @masked[start + 1..end - 1], masks.literal)
    return end
  }

  tag = try html_tags.read_tag(@masked[..limit], start)
  if not (is_in_html or tag.is_well_formed) { return none }
  if tag.attributes.first_where(attribute => attribute.name == "href") is some(href) {
    @links.push(Link { destination: href.value, declarations: [href.span] })
  }

  @tags.push(tag)
  tag.span.end
}

// It replaces any that are inside it.
fn Markup.add_picture(edit self, picture: Span) {
  @pictures.truncate(@pictures.partition_point(earlier => earlier.start < picture.start))
  @pictures.push(picture)
}

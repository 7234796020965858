// Finds the headings that are written in HTML, as <h1> to <h6>.
import ./blocks
import ./html_tags { Tag }
import ./markup { Markup }
import ../spans { Span }

// Where their titles are, by the position of each block that has any. `shown` is a mask that hides
// the tags too, since a "<!--" in an attribute opens no comment.
pub fn titles_by_block(markup: Markup, shown: [u8]) -> Map<Size, List<Span>> {
  var found = Map<Size, List<Span>>()

  // This is only for speed, since few cells have such a heading but many have other tags.
  if not markup.tags.any(tag => opens_heading(tag)) { return found }

  comments = long_comments(markup.blocks, shown, markup.text)
  for at, block in markup.blocks {
    titles = titles_among(markup.tags_in(block.span()), comments, markup.text)
    if not titles.is_empty() { found[at] = titles }
  }

  found
}

fn opens_heading(tag: Tag) -> Bool { tag.name.bytes is ['h', '1'..='6'] }

// What's inside each heading that opens and closes on one line, given one block's tags.
fn titles_among(found: [Tag], comments: [Span], text: Str) -> List<Span> {
  var titles = List<Span>(), open: Span? = none, code_end: Text? = none
  for tag in found {
    if spans.is_inside(tag.span.start, comments) { continue }
    if code_end is some(name) {
      if tag.name == name { code_end = none }
    } else if tag.name is "script" | "style" | "textarea" {
      code_end = "/{tag.name}"
    } else if opens_heading(tag) {
      open = tag.span
    } else if tag.name.bytes is ['/', 'h', '1'..='6']
        and open.take() is some(opening)
        and not text[opening.start..tag.span.end].has('\n') {
      titles.push(Span { start: opening.end, end: tag.span.start })
    }
  }

  titles
}

// The mask hides a comment that ends in its own block. One that HTML leaves open goes on past it.
fn long_comments(found: [blocks.Block], masked: [u8], text: [u8]) -> List<Span> {
  var comments = List<Span>(), at = 0
  for block in found {
    if block.kind != :html { continue }
    at = max(at, block.span().start)
    while at < block.span().end
        and masked[at..block.span().end].find_bytes("<!--") is some(distance) {
      start = at + distance
      at = start + (text[start..].find_bytes("-->") else text.size - start)
      comments.push(Span { start, end: at })
    }
  }

  comments
}

// Finds the headings in one cell's Markdown, and the names that viewers give them.
import html
import unicode
import ./blocks
import ./markup { Markup }
import ./masks
import ./html_tags { Tag }
import ../spans { Span }

// `title` is what a reader sees. It begins at the byte `start`, and ends on `line`, counting from 0
// within the text.
pub data Heading { start: Size, line: Size, title: Text }

pub fn find_headings(markup: Markup) -> List<Heading> {
  text = markup.text
  var masked = copy markup.masked
  hidden = markup.links.flat_map(link => link.syntax()) + markup.tags.map(tag => tag.span)
  for span in hidden + markup.pictures {
    masks.cover(edit masked[span.start..span.end], masks.unseen)
  }

  has_html_heading = markup.tags.any(tag => opens_heading(tag))
  comments: List<Span> = if has_html_heading {
    long_comments(markup.blocks, masked, text)
  } else {
    []
  }

  markup.blocks.flat_map(block => {
    is_heading = block.kind is :heading | :underlined_heading
    if not (is_heading or has_html_heading) { return [] }
    var spans = html_titles(markup.tags_in(block.span()), comments, text)
    if is_heading { spans.insert(0, block.span()) }
    var found = spans.map(span => Heading {
      start: span.start,
      line: markup.line_at(span.end),
      title: plain_text(text[span.start..span.end], copy masked[span.start..span.end], block.kind),
    })

    // "# <h1>Title</h1>" shows one heading.
    if is_heading and found is [outer, inner] and outer.title == inner.title { found.truncate(1) }
    found
  })
}

// The mask hides a comment that ends in its own block. One that HTML leaves open goes on past it.
fn long_comments(found: [blocks.Block], masked: [u8], text: [u8]) -> List<Span> {
  var comments = List<Span>(), at = 0
  for block in found {
    if block.kind != :html { continue }
    at = max(at, block.span().start)
    while at < block.span().end
        and masked[at..block.span().end].find_bytes("<!--") is some(distance) {
      start = at + distance
      at = start + (text[start..].find_bytes("-->") else text.size - start)
      comments.push(Span { start, end: at })
    }
  }

  comments
}

fn opens_heading(tag: Tag) -> Bool { tag.name.bytes is ['h', '1'..='6'] }

// What's inside each of <h1> to <h6> that opens and closes on one line, given one block's tags.
fn html_titles(found: [Tag], comments: [Span], text: Str) -> List<Span> {
  var titles = List<Span>(), open: Span? = none, code_end: Text? = none
  for tag in found {
    if spans.is_inside(tag.span.start, comments) { continue }
    if code_end is some(name) {
      if tag.name == name { code_end = none }
    } else if tag.name is "script" | "style" | "textarea" {
      code_end = "/{tag.name}"
    } else if opens_heading(tag) {
      open = tag.span
    } else if tag.name.bytes is ['/', 'h', '1'..='6']
        and open.take() is some(opening)
        and not text[opening.start..tag.span.end].has('\n') {
      titles.push(Span { start: opening.end, end: tag.span.start })
    }
  }

  titles
}

fn plain_text(source: Str, take given_mask: List<u8>, kind: blocks.Kind) -> Text {
  var masked = given_mask
  if kind != :html {
    for sign in "*_".bytes { cover_emphasis(edit masked, sign) }
  }

  var seen = List<u8>()
  for at in masked.size - masked.trim_start().size..masked.trim_end().size {
    if masked[at] == masks.unseen { continue }
    seen.push(if masked[at] == masks.literal { source[at] } else { masked[at] })
  }

  html.unescape(seen.utf8_lossy())
}

// A sign with no partner is shown, as in *args, and so is an underscore inside a word.
fn cover_emphasis(edit masked: [u8], sign: u8) {
  var open = List<Span>(), at = 0
  while masked[at..].find(sign) is some(distance) {
    start = at + distance
    at = start + masks.run_size(masked[start..], sign)
    before = masked.get(start - 1) else ' '
    after = masked.get(at) else ' '
    if can_emphasize(before, after, sign) and open.pop() is some(opening) {
      masks.cover(edit masked[opening.start..opening.end], masks.unseen)
      masks.cover(edit masked[start..at], masks.unseen)
    } else if can_emphasize(after, before, sign) {
      open.push(Span { start, end: at })
    }
  }
}

fn can_emphasize(inside: u8, outside: u8, sign: u8) -> Bool {
  is_in_word = outside.is_letter() or outside.is_digit() or outside >= 0x80
  not inside.is_space() and not (sign == '_' and is_in_word)
}

// Jupyter and nbconvert only replace the spaces.
pub fn Heading.jupyter_name(self) -> Text { @title.replace(" ", "-") }

// GitHub and VS Code use lower case, and drop most punctuation.
pub fn Heading.slug(self) -> Text {
  var slug = ""
  for c in unicode.lower(@jupyter_name()).chars {
    if c is '-' | '_' or not (c.is_space() or unicode.is_punctuation_or_symbol(c)) {
      slug.push_char(c)
    }
  }

  slug
}

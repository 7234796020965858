// Finds the headings in one cell's Markdown, and the names that viewers give them.
import html
import unicode
import ./blocks
import ./html_headings
import ./markup { Markup }
import ./masks
import ../spans { Span }

// `title` is what a reader sees. It begins at the byte `start`, and ends on `line`, counting from 0
// within the text.
pub data Heading { start: Size, line: Size, title: Text }

pub fn find_headings(markup: Markup) -> List<Heading> {
  shown = mask_of_words(markup)
  html_titles = html_headings.titles_by_block(markup, shown)
  var found = List<Heading>()
  for at, block in markup.blocks {
    var in_html = List<Heading>()
    if html_titles.get(at) is some(titles) {
      in_html = titles.map(title => read_heading(title, block.kind, markup, shown))
    }

    if block.kind is :heading | :underlined_heading {
      own = read_heading(block.span(), block.kind, markup, shown)

      // "# <h1>Title</h1>" shows one heading.
      if in_html is [inner] and inner.title == own.title { in_html.clear() }
      found.push(own)
    }

    found.append(in_html)
  }

  found
}

// The cell's mask, with the syntax of its links, its tags and its pictures hidden too.
fn mask_of_words(markup: Markup) -> List<u8> {
  var masked = copy markup.masked
  hidden = markup.links.flat_map(link => link.syntax()) + markup.tags.map(tag => tag.span)
  for span in hidden + markup.pictures {
    masks.cover(edit masked[span.start..span.end], masks.unseen)
  }

  masked
}

fn read_heading(title: Span, kind: blocks.Kind, markup: Markup, shown: [u8]) -> Heading {
  Heading {
    start: title.start,
    line: markup.line_at(title.end),
    title: plain_text(
      markup.text[title.start..title.end],
      copy shown[title.start..title.end],
      kind,
    ),
  }
}

fn plain_text(source: Str, take given_mask: List<u8>, kind: blocks.Kind) -> Text {
  var masked = given_mask
  if kind != :html {
    for sign in "*_".bytes { cover_emphasis(edit masked, sign) }
  }

  var seen = List<u8>()
  for at in masked.size - masked.trim_start().size..masked.trim_end().size {
    if masked[at] == masks.unseen { continue }
    seen.push(if masked[at] == masks.literal { source[at] } else { masked[at] })
  }

  html.unescape(seen.utf8_lossy())
}

// A sign with no partner is shown, as in *args, and so is an underscore inside a word.
fn cover_emphasis(edit masked: [u8], sign: u8) {
  var open = List<Span>(), at = 0
  while masked[at..].find(sign) is some(distance) {
    start = at + distance
    at = start + masks.run_size(masked[start..], sign)
    before = masked.get(start - 1) else ' '
    after = masked.get(at) else ' '
    if can_emphasize(before, after, sign) and open.pop() is some(opening) {
      masks.cover(edit masked[opening.start..opening.end], masks.unseen)
      masks.cover(edit masked[start..at], masks.unseen)
    } else if can_emphasize(after, before, sign) {
      open.push(Span { start, end: at })
    }
  }
}

fn can_emphasize(inside: u8, outside: u8, sign: u8) -> Bool {
  is_in_word = outside.is_letter() or outside.is_digit() or outside >= 0x80
  not inside.is_space() and not (sign == '_' and is_in_word)
}

// Jupyter and nbconvert only replace the spaces.
pub fn Heading.jupyter_name(self) -> Text { @title.replace(" ", "-") }

// GitHub and VS Code use lower case, and drop most punctuation.
pub fn Heading.slug(self) -> Text {
  var slug = ""
  for c in unicode.lower(@jupyter_name()).chars {
    if c is '-' | '_' or not (c.is_space() or unicode.is_punctuation_or_symbol(c)) {
      slug.push_char(c)
    }
  }

  slug
}

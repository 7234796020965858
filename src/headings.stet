// Finds the headings in one cell's Markdown, and the names that viewers give them.
import html
import unicode
import ./link_syntax
import ./markdown

// `line` counts from 0 within the text. `title` is what a reader sees.
pub data Heading { line: Size, title: Text }

pub fn find_headings(text: Str) -> List<Heading> {
  masked = markdown.mask(text)
  lines = markdown.line_spans(masked)
  var headings = List<Heading>()
  for line, span in lines {
    content = markdown.content(masked[span.start..span.end])
    source = text[span.end - content.size..span.end].trim()
    level = content.skip(0, "#")
    if 1 <= level <= 6 and content.get(level) is none | some(' ' | '\t') {
      headings.push(Heading { line, title: plain_text(without_closing_signs(source[level..])) })
    } else if content.size == span.end - span.start
        and has_words(content)
        and lines.get(line + 1) is some(next)
        and is_underline(masked[next.start..next.end]) {
      headings.push(Heading { line, title: plain_text(source) })
    }
  }

  headings
}

fn has_words(line: [u8]) -> Bool { not line.trim().is_empty() and not is_underline(line) }

fn is_underline(line: [u8]) -> Bool {
  signs = line.trim()
  not signs.is_empty() and (signs.all(sign => sign == '=') or signs.all(sign => sign == '-'))
}

// "## Title ##" has the title "Title", but "## C#" has "C#".
fn without_closing_signs(title: Str) -> Str {
  bare = title.trim_end_chars("#")
  (if bare.ends_with(" ") { bare } else { title }).trim()
}

fn plain_text(source: Str) -> Text {
  var masked = markdown.mask(source)
  for link in link_syntax.find_links(source) {
    for span in link.syntax {
      markdown.cover(edit masked[span.start..span.end], markdown.unseen)
    }
  }

  for at in 0..masked.size {
    if link_syntax.read_tag(masked, at) is some(tag) {
      markdown.cover(edit masked[at..tag.end], markdown.unseen)
    }
  }

  for sign in "*_".bytes { cover_emphasis(edit masked, sign) }

  var seen = List<u8>()
  for at, byte in source.bytes {
    if masked[at] != markdown.unseen { seen.push(byte) }
  }

  html.unescape(seen.utf8_lossy())
}

// A sign with no partner is shown, as in *args, and so is an underscore inside a word.
fn cover_emphasis(edit masked: [u8], sign: u8) {
  var open = List<markdown.Span>(), at = 0
  while masked[at..].find(sign) is some(distance) {
    start = at + distance
    at = start + markdown.run_size(masked[start..], sign)
    before = masked.get(start - 1) else ' '
    after = masked.get(at) else ' '
    if can_emphasize(before, after, sign) and open.pop() is some(opening) {
      markdown.cover(edit masked[opening.start..opening.end], markdown.unseen)
      markdown.cover(edit masked[start..at], markdown.unseen)
    } else if can_emphasize(after, before, sign) {
      open.push(markdown.Span { start, end: at })
    }
  }
}

fn can_emphasize(inside: u8, outside: u8, sign: u8) -> Bool {
  is_in_word = outside.is_letter() or outside.is_digit() or outside >= 0x80
  not inside.is_space() and not (sign == '_' and is_in_word)
}

// Jupyter and nbconvert only replace the spaces.
pub fn Heading.jupyter_name(self) -> Text { @title.replace(" ", "-") }

// GitHub and VS Code use lower case, and drop most punctuation.
pub fn Heading.slug(self) -> Text {
  var slug = ""
  for c in unicode.lower(@jupyter_name()).chars {
    if c is '-' | '_' or not (c.is_space() or unicode.is_punctuation_or_symbol(c)) {
      slug.push_char(c)
    }
  }

  slug
}

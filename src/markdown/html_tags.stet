// Reads what's in angle brackets in Markdown: HTML's tags, and web addresses.
import html/scan
import ../spans { Span }

// An end tag's name begins with a slash. Outside a block of HTML, a tag that isn't well formed is
// just text.
pub data Tag { name: Text, span: Span, attributes: List<Attribute>, is_well_formed: Bool }
pub data Attribute { name: Text, span: Span, value: Span }

// A value may have a < in it. Giving up after this many keeps the search from being quadratic.
const max_inner_signs = 8

// Reads the tag that starts at `start`, if one does.
pub fn read_tag(masked: [u8], start: Size) -> Tag? {
  if masked.get(start) != '<' { return none }
  name = start + if masked.get(start + 1) == '/' { 2 } else { 1 }
  if not (try masked.get(name)).is_letter() { return none }

  var limit = start
  for _ in 0..=max_inner_signs {
    if limit < masked.size { limit += 1 + masked[limit + 1..].find_or_end('<') }
  }

  var found = List<scan.Attribute>()
  tag = try scan.tag(masked[..limit], name, edit found)
  attributes = found.map(scanned => attribute(masked, scanned))
  Tag {
    name: masked[start + 1..tag.name_end].utf8_lossy().lower_ascii(),
    span: Span { start, end: tag.end },
    is_well_formed: is_element_name(masked[name..tag.name_end])
      and attributes.all(one => is_name(one.name)),
    attributes,
  }
}

// Unlike an attribute's, it has no colon or dot. That's how <https://numpy.org> differs from a tag.
fn is_element_name(name: [u8]) -> Bool { is_name(name) and not name.has(':') and not name.has('.') }

fn is_name(name: [u8]) -> Bool {
  name.first() is some('a'..='z' | 'A'..='Z' | '_' | ':')
    and name.all(byte => byte.is_letter() or byte.is_digit() or byte is '_' | ':' | '.' | '-')
}

fn attribute(masked: [u8], found: scan.Attribute) -> Attribute {
  is_quoted = masked.get(found.value_end) is some('"' | '\'')
  Attribute {
    name: masked[found.name_start..found.name_end].utf8_lossy().lower_ascii(),
    span: Span {
      start: masked[..found.name_start].trim_end().size,
      end: max(found.name_end, found.value_end + if is_quoted { 1 } else { 0 }),
    },
    value: Span { start: found.value_start, end: found.value_end },
  }
}

// Reads an address such as <https://example.org>, and returns where it ends.
pub fn read_address(masked: [u8], start: Size) -> Size? {
  if masked.get(start) != '<' { return none }
  colon = masked.skip(start + 1, letters)
  if colon < start + 3 or masked.get(colon) != ':' { return none }
  close = colon + try masked[colon..].find_in(address_stops)
  if masked[close] == '>' { close + 1 } else { none }
}

const letters = ascii_set_where(byte => byte is 'a'..='z' | 'A'..='Z')
const address_stops = ascii_set(" \t\n<>")

// Stretches of a text, and the lines that it's made of.

// The bytes from `start` up to `end`.
pub data Span { start: Size, end: Size }

pub fn line_spans(bytes: [u8]) -> List<Span> {
  var spans = List<Span>(), start = 0
  for line in bytes.split('\n') {
    spans.push(Span { start, end: start + line.size })
    start += line.size + 1
  }

  spans
}

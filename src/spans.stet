// Stretches of a text, and the lines that it's made of.

// The bytes from `start` up to `end`, or where it's said so, the lines.
pub data Span { start: Size, end: Size }

// The spans are in order, and don't overlap.
pub fn is_inside(at: Size, spans: [Span]) -> Bool {
  spans.get(spans.partition_point(span => span.end <= at)) is some(next) and next.start <= at
}

pub fn line_spans(bytes: [u8]) -> List<Span> {
  var spans = List<Span>(), start = 0
  for line in bytes.split('\n') {
    spans.push(Span { start, end: start + line.size })
    start += line.size + 1
  }

  spans
}

// Other modules' tests read Markdown through these too.
import ./headings

pub fn destinations(text: Str) -> List<Text> {
  Markup(text).links.map(link => copy text[link.destination.start..link.destination.end])
}

pub fn titles(text: Str) -> List<Text> {
  headings.find_headings(Markup(text)).map(heading => heading.title)
}

test "a line break is on the line that it ends" {
  markup = Markup("a\n\nb")
  expect [0, 1, 2, 3, 4].map(offset => markup.line_at(offset)) == [0, 0, 1, 2, 2]
}

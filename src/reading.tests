// Nests pieces of Markdown at random, and checks that just the right links and headings are found.
// By the rules of CommonMark and GitHub's tables, a viewer shows every link to #live and every
// heading called Live, and no other.
import ./headings
import ./link_syntax

table Piece    | text: Str {
  paragraph    | "a [b\nc](#live)"
  continued    | "#1\n    [a](#live)"
  heading      | "# Live\n[a](#live)"
  underlined   | "Live\n---\n[a](#live)"
  rule         | "`\n***\n[a](#live) `"
  interrupted  | "`\n> [a](#live) `"
  lazy         | "> [a\nb](#live)"
  year         | "[In\n1999. a](#live)"
  rows         | "`\na | `\n-|:-\n` | [b](#live) `\n[c\nd](#dead)"
  indented     | "a\n\n    [b](#dead)\n    # Dead"
  fence        | "```\n> ```\n- ```\n    ```\n# Dead\n[a](#dead)\n```\n[b](#live)"
  quoted_fence | "> ~~~\n> [a](#dead)\n# Live"
  listed_fence | "- ~~~\n\n  [a](#dead)\n\n[b](#live)"
  comment      | "<!--\n\n# Dead\n[a](#dead) --> <a href='#live'>b</a>"
  element      | "<div>\n# Dead\n```\n<!-- a\n-->\n    `<a href='#live'>b</a>`\n</div>\n\n# Live"
  preformatted | "<pre>\n\n# Dead\n[a](#dead)\n</pre>\n[b](#live)"
  anchored     | "<a id='a'></a>\n# Live"
}

table Nesting | first: Str | later: Str {
  quotation   | "> "       | "> "
  bullet      | "+ "       | "  "
  number      | "10. "     | "    "
}

fn nested(piece: Piece, levels: [Nesting?]) -> Text {
  var text = copy piece.text
  for level in levels {
    if level is some(nesting) {
      text = nesting.first + text.replace("\n", "\n{nesting.later}")
    }
  }

  text
}

test "the links and headings that are found are those that a viewer shows" (
  pieces: List<(Piece, [Nesting?; 3])>,
) {
  text = pieces.map(((piece, levels)) => nested(piece, levels)).join("\n\n")
  destinations = link_syntax.find_links(text)
    .map(link => copy text[link.destination.start..link.destination.end])
  expect destinations == List.filled(text.count("#live"), "#live")
  expect headings.find_headings(text).map(heading => heading.title)
    == List.filled(text.count("Live"), "Live")
}

// Nests pieces of Markdown at random, and checks that just the right links and headings are found.
// By the rules of CommonMark and GitHub's tables, a viewer shows every link to #live and every
// heading called Live, and no other.
import ./blocks
import ./markup { Markup, destinations, titles }

table Piece    | text: Str {
  paragraph    | "a [b\nc](#live)"
  continued    | "#1\n    [a](#live)"
  heading      | "# Live\n[a](#live)"
  underlined   | "Live\n---\n[a](#live)"
  rule         | "`\n***\n[a](#live) `"
  interrupted  | "`\n> [a](#live) `"
  lazy         | "> [a\nb](#live)"
  year         | "[In\n1999. a](#live)"
  rows         | "`\na | `\n-|:-\n` | [b](#live) `\n[c\nd](#dead)"
  indented     | "a\n\n    [b](#dead)\n    # Dead"
  fence        | "```\n> ```\n- ```\n    ```\n# Dead\n[a](#dead)\n```\n[b](#live)"
  quoted_fence | "> ~~~\n> [a](#dead)\n# Live"
  listed_fence | "- ~~~\n\n  [a](#dead)\n\n[b](#live)"
  comment      | "<!--\n\n# Dead\n[a](#dead) --> <a href='#live'>b</a>"
  element      | "<div>\n# Dead\n```\n<!-- a\n-->\n    `<a href='#live'>b</a>`\n</div>\n\n# Live"
  preformatted | "<pre>\n\n# Dead\n[a](#dead)\n</pre>\n[b](#live)"
  anchored     | "<a id='a'></a>\n# Live"
  html_heading | "<H2 class=a>Live</H2>\n<!-- <h2>Dead</h2> --><h3><b>Live</b></h3>"
  centered     | "<center><h1>Live</h1></center>"
  in_prose     | "a <h4>*Live*</h4> `<h4>Dead</h4>` \\<h4>Dead</h4> <!-- <h4>Dead</h4> -->"
  html_in_code | "```html\n<h2>Dead</h2>\n```\n\n    <h2>Dead</h2>"
  script       | "<script>\nshow('<h2>Dead</h2>')\n</script>\n<h5>Live</h5>"
  other_tags   | "<header>Dead</header><hr><h7>Dead</h7>"
  doubled      | "# <h1>Live</h1>"
}

table Nesting | first: Str | later: Str {
  quotation   | "> "       | "> "
  bullet      | "+ "       | "  "
  number      | "10. "     | "    "
}

fn nested(piece: Piece, levels: [Nesting?]) -> Text {
  var text = copy piece.text
  for level in levels {
    if level is some(nesting) {
      text = nesting.first + text.replace("\n", "\n{nesting.later}")
    }
  }

  text
}

fn check_links(text: Str) {
  expect destinations(text).filter(destination => destination != "b.png")
    == List.filled(text.count("#live"), "#live")
}

test "the links and headings that are found are those that a viewer shows" (
  pieces: List<(Piece, [Nesting?; 3])>,
) {
  text = pieces.map(((piece, levels)) => nested(piece, levels)).join("\n\n")
  check_links(text)
  expect titles(text) == List.filled(text.count("Live"), "Live")
}

table Phrase | written: Str                      | shown: Str {
  link       | "[a](#live)"                      | "a"
  element    | "<a title='b<c' href=#live>a</a>" | "a"
  two_links  | "[a [b](#live)](#dead)"           | "[a b](#dead)"
  picture    | "![a](b.png)c"                    | "c"
  button     | "[![a](b.png)c](#live)"           | "c"
  less       | "$a<b$"                           | "$a<b$"
  bare_less  | "a<b ,"                           | "a<b ,"
  more       | "a>b"                             | "a>b"
  address    | "<http://a.b/[c](#dead)>"         | "http://a.b/[c](#dead)"
  code_span  | "``[a](#dead)`b``"                | "[a](#dead)`b"
  unclosed   | "<!-- a"                          | "<!-- a"
}

test "the phrases of a line are read as a viewer shows them" (phrases: List<Phrase>) {
  text = "# Title" + phrases.map(phrase => " {phrase.written}").join("")
  check_links(text)
  expect titles(text) == ["Title" + phrases.map(phrase => " {phrase.shown}").join("")]
}

table Site | text: Str {
  secure   | "https://numpy.org"
  capitals | "HTTP://A.B"
  local    | "http://localhost:8888"
  bucket   | "s3://data"
  compound | "git+ssh://a.b"
  mail     | "mailto:help"
  bare     | "www.numpy.org"
}

table Tail | text: Str {
  slash    | "/"
  folder   | "/doc"
  number   | "/3"
  file     | "/a-b_c.html"
  query    | "?a=b"
  fragment | "#top"
}

type Tails = List<Tail> where it.size <= 3

test "what's below a web address is read as it is below any prose" (
  site: Site,
  tails: Tails,
  piece: Piece,
) {
  address = "<{site.text}{tails.map(tail => tail.text).join("")}>"
  text = "{address}\n{piece.text}"
  plain = "{"a".repeat(address.size)}\n{piece.text}"
  expect blocks.find_blocks(text) == blocks.find_blocks(plain)
  expect blocks.find_fences(text) == blocks.find_fences(plain)
  expect Markup(text).links == Markup(plain).links
}

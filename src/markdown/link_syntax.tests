import ./markup { Markup, destinations }

fn without_syntax(text: Str) -> Text {
  var bytes = copy text.bytes
  for link in Markup(text).links {
    for span in link.syntax() { masks.cover(edit bytes[span.start..span.end], 0) }
  }

  bytes.filter(byte => byte != 0).utf8_lossy()
}

test "inline links are found" {
  text =
    each("[a b](#x)", "[a b]( #x 'title' )", "[a b](<#x>)", `[a b](#x "a ) b")`, "[a b](#x (t))")
  expect destinations(text) == ["#x"] and without_syntax(text) == "a b"
}

test "a link may hold brackets, parentheses and line breaks" {
  expect destinations("([a[0]\nb](#f(x)))") == ["#f(x)"]
  expect without_syntax("([a[0]\nb](#f(x)))") == "(a[0]\nb)"
  expect destinations("if a<b see [c](#x)\n\n> d") == ["#x"]
  expect destinations("[a](<#x y>) [b](<file name>)") == ["#x y", "file name"]
}

test "a definition and its uses are one link" {
  text = "[a][The Ref], [the ref][], [the  ref], [b][other]\n\n[the ref]: #x 'title'"
  expect destinations(text) == ["#x"]
  expect without_syntax(text) == "a, the ref, the  ref, [b][other]\n\n"
}

expect without_syntax("[r]: #x\n  'title'\n[s]: #y\n'more' text") == "\n\n\n'more' text"

test "an HTML link loses only its href" {
  text = "<a id=k HREF={each("#x", "'#x'", "\"#x\"")}>a</a>"
  expect destinations(text) == ["#x"] and without_syntax(text) == "<a id=k>a</a>"
}

test "what only looks like a link isn't one" {
  text = each(
    "`[a](#x)`",
    "\\[a](#x)",
    "[a] (#x)",
    "[a](#x y)",
    "[a\n\nb](#x)",
    "<!-- [a](#x) -->",
    "```\n[a](#x)\n```",
    "[a]: #x y",
  )
  expect destinations(text) == []
}

test "links never overlap, whatever the text" (pieces: List<u8>) {
  signs = [
    "[", "]", "[a]", "](", ")", "(", "#x", "\n", "\n[a]: #y\n", "<a href", "=", "<", ">", "\"", " ",
    "`", "é",
  ]
  text = pieces.map(piece => signs[Int(piece) % signs.size]).join("")
  links = Markup(text).links
  spans = links.flat_map(link => link.syntax()).sorted_by(span => span.start)
  for at in 1..spans.size { expect spans[at - 1].end <= spans[at].start }
  for span in spans + links.map(link => link.destination) {
    expect text.slice(span.start, span.end) is not none
  }
}

test "a tag or a definition inside a link's parentheses isn't counted twice" {
  expect destinations("[a](#x '<a href=#y>')") == ["#x"]
  expect destinations("[](\n[a]: #y\n)") == []
}

test "any name can be written as a destination, and read back" (name: Text) {
  written = "#{encoded(name)}"
  text = each("[a]({written})", "[a]: {written}", "<a href='{written}'>", "|[a]({written})|\n|-|")
  expect destinations(text).map(destination => decoded(destination)) == ["#{name}"]
}

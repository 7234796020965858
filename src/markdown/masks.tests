import ../spans

fn sketch(text: Str) -> Text {
  mask(text, blocks.find_blocks(text))
    .map(byte => if byte == unseen { '.' } else { byte })
    .utf8_lossy()
}

test "code spans, escapes and comments are masked" {
  expect sketch("a `[b]` \\[ <!-- [c] --> ``d`e`` `f") == "a .xxx. .x ............ ..xxx.. `f"
  expect sketch("`a\nb`") == ".x\nx."
}

test "a code span ends with its paragraph" {
  text = each("`a\n\nb`", "- `a\n- b`", "`a\n# b`")
  expect sketch(text) == text.replace("-", " ").replace("#", " ")
}

test "blocks of code and comments are blanked" {
  expect sketch("```py\n# a\n```\nb") == "     \n   \n   \nb"
  expect sketch("~~~~\n~~~\n~~~~\nb") == "    \n   \n    \nb"
  expect sketch("> ```\n> a\n> ```\nb") == "     \n   \n     \nb"
  expect sketch("<!--\n\n# a\n-->\nb") == "....\n\n...\n...\nb"
  expect sketch("a\n\n    # b\nc") == "a\n\n       \nc"
}

test "an indented line in a paragraph or a list is prose" {
  text = each("a\n    b", "1. a\n\n    b")
  expect sketch(text) == text.replace("1.", "  ")
}

test "a mask has the same lines as its text" (pieces: List<u8>) {
  signs = ["`", "```", "\\", "<!--", "-->", "\n", "    ", "- ", "#", "é"]
  text = pieces.map(piece => signs[Int(piece) % signs.size]).join("")
  expect spans.line_spans(mask(text, blocks.find_blocks(text))) == spans.line_spans(text)
}

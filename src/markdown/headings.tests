import ./markup { titles }

test "both kinds of heading are found" {
  expect find_headings(Markup("# One #\ntext\n\nTwo\n===\n> ## C#")) == [
    Heading { start: 1, line: 0, title: "One" },
    Heading { start: 14, line: 3, title: "Two" },
    Heading { start: 26, line: 5, title: "C#" },
  ]
}

test "what only looks like a heading isn't one" {
  expect titles(each("#a", "####### a", "```\n# a\n```", "\n---", "- a\n---", "\\# a", "---\n---"))
    == []
}

test "a title is what a reader sees" {
  expect titles("# **Bold** `List<T>` [link](x) &amp; _more_<a id=b></a>")
    == ["Bold List<T> link & more"]
  expect titles("# *args, **kwargs and read_csv_file") == ["*args, **kwargs and read_csv_file"]
}

test "a heading in HTML has to open and close on one line" {
  expect titles(
    each("<h2>a\n</h2>", "<h2\nid=a>b</h2>", "<h2>a", "a</h2>", "a|b\n-|-\n|<h2>|</h2>")
  ) == []
  expect titles("<h2>a\n<h2>b</h3>") == ["b"]
}

test "a heading in HTML doesn't count in a comment that has an empty line, or no end" {
  expect titles("<h2>a</h2>\n<!-- <h2>b</h2>\n\n<h2>c</h2>\n-->\n<h2>d</h2>") == ["a", "d"]
  expect titles("<!--\n<h2>a</h2>") == []
  expect titles("Type <!-- first\n\n<h2>a</h2>") == ["a"]
}

expect titles("<div title='<!--'><h2>a</h2>") == ["a"]
expect titles("<h2>__init__ and `x`</h2>") == ["__init__ and `x`"]

test "viewers name a heading differently" {
  heading = Heading { start: 0, line: 0, title: "1.2 Über read_csv (again)" }
  expect heading.jupyter_name() == "1.2-Über-read_csv-(again)"
  expect heading.slug() == "12-über-read_csv-again"
}

test "any text can be searched" (pieces: List<u8>) {
  signs = [
    "#", "# ", "\n", "=", "-", "> ", " ", "\t", "*", "_", "`", "<b>", "<!--", "[", "](x)", "\\",
    "é", "<h2>", "</h2>",
  ]
  text = pieces.map(piece => signs[Int(piece) % signs.size]).join("")
  expect titles(text).all(title => not title.contains("\u{fffd}"))
}

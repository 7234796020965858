fn reformat(text: Str) -> Text { parse(text).format() }

fn lines_of(source: Str) -> List<Text> {
  parse(`{"cells":[{"cell_type":"code","source":` + source + "}]}").cells[0].lines
}

test "a notebook is laid out as Jupyter lays it out" {
  given =
    `{"nbformat":4,"metadata":{},"cells":[{"source":"\u00e9\nb\n","id":"x","cell_type":"raw"}]}`
  expected = """
    \{
     "cells": [
      \{
       "cell_type": "raw",
       "id": "x",
       "source": [
        "é\\n",
        "b\\n"
       ]
      }
     ],
     "metadata": \{},
     "nbformat": 4
    }

    """
  expect reformat(given) == expected
}

test "lines don't depend on how the source was stored" {
  source = each(`"a\nb"`, `["a\n","b"]`, `["a","\nb",""]`, `["a\r","\nb"]`, `"a\rb"`)
  expect lines_of(source) == ["a", "b"]
}

expect lines_of("[]") == [""]

test "unknown members and exact numbers are passed on" {
  text =
    reformat(`{"cells":[{"cell_type":"sql","source":"","n":123456789012345678901.50}],"x":1e3}`)
  expect text.contains(`"cell_type": "sql"`) and text.contains(`"source": []`)
  expect text.contains(`"n": 123456789012345678901.50`) and text.contains(`"x": 1e3`)
}

test "a cell's identifier may be in its metadata, as in Colab" {
  member = each(`"id":"x"`, `"metadata":{"id":"x"}`, `"id":"x","metadata":{"id":"y"}`)
  expect parse(`{"cells":[{"cell_type":"code","source":"",` + member + "}]}").cells[0].id() == "x"
}

// The proofs start after reading and stop before writing, so this covers both ends.
test "reading and writing change no cell's text or members" (
  cells: List<(Text, Text, json.Sample)>,
) {
  var given = json.from_members([
    (
      "cells",
      :list(cells.map(((id, text, other)) => json.from_members([
        (
          "source",
          :list(text.replace("\r", "\n").split_inclusive('\n').map(line => Tree.text(line))),
        ),
        ("id", :text(id)),
        ("cell_type", :text("code")),
        ("outputs", other.tree()),
        ("metadata", json.from_members([("other", other.tree())])),
      ]))),
    ),
  ])
  written = reformat(given.json())
  given.sort()
  expect Tree.read_json(written) == given
}

test "formatting again changes nothing" (source: Text) {
  once = reformat(`{"cells":[{"cell_type":"code","source":` + json.quote(source) + "}]}")
  expect reformat(once) == once
}

test "what isn't a notebook is refused" {
  text = each(
    "",
    "[]",
    `{}`,
    `{"nbformat":3,"cells":[]}`,
    `{"cells":[],"cells":[]}`,
    `{"cells":[1]}`,
    `{"cells":[{"source":""}]}`,
    `{"cells":[{"cell_type":"code"}]}`,
    `{"cells":[{"cell_type":"code","source":[1]}]}`,
    `{"cells":[{"cell_type":"code","source":"","metadata":["solution"]}]}`,
    `{"cells":[{"cell_type":"code","source":"","metadata":{"tags":"solution"}}]}`,
  )
  expect parse(text) fails json.Error { .. }
}

import ./samples { Sample, code, lesson_of, prose }

fn anchors_of(cells: [Sample]) -> Anchors { Anchors(trace_lesson(lesson_of(cells))) }

fn line(cell: Size, line: Size) -> Target { :line(Place { cell, line }, 0) }

test "headings, elements and cells can be linked to" {
  anchors = anchors_of([code("# Comment"), prose("## Big Idea\n<a name='a&amp;b'></a>\n<p id=c>")])
  expect anchors.target("Big-Idea") == line(1, 0) and anchors.target("big-idea") == line(1, 0)
  expect anchors.target("a&b") == line(1, 1) and anchors.target("c") == line(1, 2)
  expect anchors.target("cell-id=c1") == :cell(0) and anchors.target("scrollTo=c2") == :cell(1)
  expect anchors.target("Comment") is none
}

test "repeated headings are numbered, and the first keeps the plain name" {
  anchors = anchors_of([prose("# Notes\n# Notes 1\n# Notes\n# Notes")])
  expect anchors.target("Notes") == line(0, 0)
  expect [0, 1, 2, 3].filter_map(at => anchors.heading_name(line(0, at)))
    == ["notes", "notes-1", "notes-2", "notes-3"]
}

test "as in a browser, a target is any element's id or an a's name" {
  element = each("a", "A", "abbr", "input", "details", "img", "/a")
  attribute = each("id", "ID", "name", "class")
  is_target = match attribute {
    "id" | "ID" => element != "/a"
    "name" => element is "a" | "A"
    else => false
  }

  expect (anchors_of([prose("<{element} {attribute}=x>")]).target("x") is not none) == is_target
}

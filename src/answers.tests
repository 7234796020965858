import ./edition
import ./markers { Kind }
import ./samples { Sample, code, lesson_of, prose }

const solution = "<!-- BEGIN SOLUTION -->\nsecret\n<!-- END SOLUTION -->"
const in_c = `{"kernelspec":{"language":"c"}}`

// The source of each cell of the learner edition.
fn given(cells: [Sample], without: List<Kind> = [], metadata: Str = `{}`) -> List<Text> {
  edition.build(lesson_of(cells, metadata), :learner(without)).notebook.cells
    .map(cell => cell.source())
}

test "a solution in a fence gets a blank in the fence's language, or else the notebook's" {
  (opening, blank) = each(
    ("```", "// YOUR CODE HERE"),
    ("~~~ SQL title=a", "-- YOUR CODE HERE"),
    ("```python3", "...  # YOUR CODE HERE"),
    ("```py", "...  # YOUR CODE HERE"),
    ("```\{octave, echo=FALSE}", "% YOUR CODE HERE"),
    ("````\{.lua}\n```", "-- YOUR CODE HERE"),
    ("```new", "# YOUR CODE HERE"),
    ("```sql\n```\n```", "// YOUR CODE HERE"),
    ("```\n%%sql", "// YOUR CODE HERE"),
  )
  expect given([prose("{opening}\n{solution}\na")], metadata: in_c) == ["{opening}\n{blank}\na"]
}

test "a blank in a fence is indented like its code, whatever the prose above says" {
  above = "Use `/*` or \"\"\".\n\n1. Do:\n   ```c"
  marked = "   // BEGIN SOLUTION\n   /* a\n    b */\n       c();\n   // END SOLUTION"
  expect given([prose("{above}\n{marked}\n   ```")])
    == ["{above}\n       // YOUR CODE HERE\n   ```"]
}

test "a solution that isn't inside a fence gets no blank" {
  cell = each(
    prose("```\n```\n{solution}"),
    prose("> ```\n{solution}"),
    prose("a\n\n    ```\n{solution}"),
    prose("<!-- BEGIN SOLUTION -->\n```\nsecret\n```\n<!-- END SOLUTION -->"),
    prose("```\nsecret\n```", ["solution"]),
    Sample { cell_type: "raw", source: "```\n{solution}\n```" },
  )
  expect not given([prose("```"), cell]).any(source => source.contains("YOUR CODE"))
}

test "a solution in a fence gets no blank there if it has a starter, reaches code or is left out" {
  expect given([prose("```\n# BEGIN STARTER\n# a\n# END STARTER\n{solution}")]) == ["```\n# a"]
  expect given([prose("```\n# BEGIN SOLUTION"), prose("secret"), code("# END SOLUTION")])
    == ["```", "...  # YOUR CODE HERE"]
  expect given([prose("```\n# BEGIN HINT\n{solution}\n# END HINT")], [:hint]) == ["```"]
}

test "a solution doesn't reach a code cell just because the next one begins there" {
  expect given([prose("```sql\n{solution}"), code("secret", ["solution"])])
    == ["```sql\n-- YOUR CODE HERE", "...  # YOUR CODE HERE"]
}

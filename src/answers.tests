import ./samples { Sample, code, prose, sources, written_in }

const solution = "<!-- BEGIN SOLUTION -->\nsecret\n<!-- END SOLUTION -->"
const space = "*Your answer here.*"

test "a solution in a fence gets a blank in the fence's language, or else the notebook's" {
  (opening, blank) = each(
    ("```", "// YOUR CODE HERE"),
    ("~~~ SQL title=a", "-- YOUR CODE HERE"),
    ("```python3", "...  # YOUR CODE HERE"),
    ("```py", "...  # YOUR CODE HERE"),
    ("```\{octave, echo=FALSE}", "% YOUR CODE HERE"),
    ("````\{.lua}\n```", "-- YOUR CODE HERE"),
    ("```new", "# YOUR CODE HERE"),
    ("```sql\n```\n```", "// YOUR CODE HERE"),
    ("```\n%%sql", "// YOUR CODE HERE"),
  )
  expect sources([prose("{opening}\n{solution}\na")], metadata: written_in("c"))
    == ["{opening}\n{blank}\na"]
}

test "a blank in a fence is indented like its code, whatever the prose above says" {
  above = "Use `/*` or \"\"\".\n\n1. Do:\n   ```c"
  marked = "   // BEGIN SOLUTION\n   /* a\n    b */\n       c();\n   // END SOLUTION"
  expect sources([prose("{above}\n{marked}\n   ```")])
    == ["{above}\n       // YOUR CODE HERE\n   ```"]
}

test "a solution in a fence below a web address gets a blank" {
  expect sources([prose("<https://numpy.org>\n```python\n{solution}\n```")])
    == ["<https://numpy.org>\n```python\n...  # YOUR CODE HERE\n```"]
}

test "a solution that isn't inside a fence gets no blank" {
  cell = each(
    prose("```\n```\n{solution}"),
    prose("> ```\n{solution}"),
    prose("a\n\n    ```\n{solution}"),
    prose("<!-- BEGIN SOLUTION -->\n```\nsecret\n```\n<!-- END SOLUTION -->"),
    prose("```\nsecret\n```", ["solution"]),
    Sample { cell_type: "raw", source: "```\n{solution}\n```" },
  )
  expect not sources([prose("```"), cell]).any(source => source.contains("YOUR CODE"))
}

test "a solution in a fence gets no blank there if it has a starter, reaches code or is left out" {
  expect sources([prose("```\n# BEGIN STARTER\n# a\n# END STARTER\n{solution}")]) == ["```\n# a"]
  expect sources([prose("```\n# BEGIN SOLUTION"), prose("secret"), code("# END SOLUTION")])
    == ["```", "...  # YOUR CODE HERE"]
  expect sources([prose("```\n# BEGIN HINT\n{solution}\n# END HINT")], [:hint]) == ["```"]
}

test "a solution doesn't reach a code cell just because the next one begins there" {
  expect sources([prose("```sql\n{solution}"), code("secret", ["solution"])])
    == ["```sql\n-- YOUR CODE HERE", "...  # YOUR CODE HERE"]
}

test "a solution below Markdown gets an answer space, in any cell" {
  between = each(code(" \u{a0}"), code("# BEGIN HINT\n# END HINT"), prose(""))
  answer = each(prose(solution), prose("  secret\nsecret", ["solution"]))
  expect sources([prose("Why?"), between, answer]).last() == space
}

test "a solution below anything else is an explanation, and gets nothing" {
  above: List<Sample> = each(
    [],
    [prose("Why?"), code("a")],
    [prose("Why?"), Sample { cell_type: "raw", source: "a" }],
    [prose("Why?\n{solution}")],
    [prose("Why?"), code("secret", ["solution"])],
  )
  expect sources(above + [each(prose(solution), prose("secret", ["solution"]))]) == sources(above)
}

test "the line above is the one in the original, even if it's left out" {
  expect sources([code("a"), prose("b", ["hint"]), prose(solution)], [:hint]) == ["a", space]
  expect sources([prose("a"), code("b", ["hint"]), prose(solution)], [:hint]) == ["a"]
  expect sources([code("a"), prose("b", ["hint", "starter"]), prose(solution)], [:hint])
    == ["a", space]
}

test "a starter overrides the guess either way" {
  expect sources([prose("Why?"), prose("<!-- BEGIN STARTER -->\n<!-- END STARTER -->\n{solution}")])
    == ["Why?"]
  expect sources([code("a"), prose(space, ["starter"]), prose(solution)]) == ["a", space]
}

test "a solution gets no answer space if it reaches code, is left out or begins in a raw cell" {
  question = prose("Why?\n<!-- BEGIN SOLUTION -->")
  expect sources([question, code("# END SOLUTION", ["hint"])], [:hint]) == ["Why?"]
  expect sources([prose("Why?"), prose(solution, ["optional"])], [:optional]) == ["Why?"]
  expect sources([prose("Why?"), Sample { cell_type: "raw", source: solution }]) == ["Why?"]
}

test "a hint inside a solution doesn't take the answer space with it" {
  answer = prose("  <!-- BEGIN HINT -->\nsecret\n<!-- END HINT -->\nsecret", ["solution"])
  expect sources([prose("Why?"), answer], [:hint]) == ["Why?", space]
}

test "an answer space is indented like its marker, and set off by empty lines" {
  empty = "<!-- BEGIN SOLUTION -->\n<!-- END SOLUTION -->"
  (written, expected) = each(
    ("a\n \t{solution}\nb", "a\n\n \t{space}\n\nb"),
    ("a\n \n{solution}\n\t\nb", "a\n \n{space}\n\t\nb"),
    ("a\n{empty}\n{empty}\n", "a\n\n{space}\n\n{space}\n"),
    ("a\n\n<!-- BEGIN HINT -->\nb\n<!-- END HINT -->\n{solution}", "a\n\n{space}"),
  )
  expect sources([prose(written)], [:hint]) == [expected]
}

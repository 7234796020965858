// Which solutions in code get a blank, how it's indented, and its language.
import ./markers { Kind }
import ./samples { Region, code, learner_code, outline, prose, sources, written_in }

test "adjacent solutions get a blank each, and nested ones share one" {
  inner = "  # BEGIN SOLUTION\n  # END SOLUTION"
  expect learner_code("{inner}\n# BEGIN SOLUTION\nx\n{inner}\n# END SOLUTION")
    == "  ...  # YOUR CODE HERE\n...  # YOUR CODE HERE"
}

test "a solution that spans cells gets one blank, in its first code cell" {
  cells = [
    prose("task\n<!-- BEGIN SOLUTION -->"),
    code("secret"),
    code("secret"),
    code("secret\n# END SOLUTION\ncheck()"),
    code("secret", ["solution"]),
  ]
  expect outline(cells)
    == ["c1: task", "c2: ...  # YOUR CODE HERE", "c4: check()", "c5: ...  # YOUR CODE HERE"]
}

test "a tagged cell inside a solution is part of that solution" {
  cells = [
    code("# BEGIN SOLUTION"),
    each(prose("secret", ["solution"]), code("secret", ["solution"])),
    code("# END SOLUTION\ncheck()"),
  ]
  expect outline(cells) == ["c1: ...  # YOUR CODE HERE", "c3: check()"]
}

test "a solution in a section that's left out gets no blank" {
  cells = [code("# BEGIN SOLUTION\nsecret\n# END SOLUTION", ["optional"]), code("a")]
  expect outline(cells, [:optional]) == ["c2: a"]
}

test "a blank is indented like the code that it replaces" {
  expect learner_code("def f():\n# BEGIN SOLUTION\n\n# why\n\treturn 1\n# END SOLUTION\nf()")
    == "def f():\n\t...  # YOUR CODE HERE\nf()"
  expect learner_code("if a:\n  # BEGIN SOLUTION\n  # END SOLUTION\nb")
    == "if a:\n  ...  # YOUR CODE HERE\nb"
}

// Lines of a language like C that hold no code.
table Remark | text: Str {
  empty      | " "
  slashes    | "// a /* b"
  block      | "/* it's */"
  tight      | " /**/"
  slanted    | "/*/ a */"
  several    | "/* a */ /* \"b */ // c"
  starred    | "/**\n * a // b\n */"
  bare       | "/* a\nb = 1;\n\nc */"
  chained    | "/* a\n*/ /* b\nc */"
}

// Lines that start with code, and leave no comment open.
table Statement | text: Str {
  plain         | "a = 1;"
  pointer       | "*a = 1;"
  after_comment | "/* a */ b = 1;"
  between       | "/* a */ b = 1; /* c */"
  annotated     | "a = 1; /* b\nc */"
  string        | `a = "\"/*";`
  character     | `a = '"' + "/*" + '/*';`
  template      | "a = `\nb/*\n`;"
  text_block    | "a = \"\"\"\nb/*\n\"\"\";"
  lifetime      | "a: &'b c; /* d\ne */"
}

test "a // blank is indented like the first line that has more than comments" (
  given: List<Statement>,
  remarks: List<Remark>,
  first: Statement,
) {
  begin = each(
    "// BEGIN SOLUTION",
    "/* BEGIN SOLUTION */",
    "/* BEGIN SOLUTION\na */",
    "f(); /* a\n// BEGIN SOLUTION\nb\n*/",
  )
  above = given.map(line => "{line.text}\n").join("")
  opening = remarks.map(line => "{line.text}\n").join("")
  source = "{above}{begin}\n{opening}    {first.text}\n\tlater();\n// END SOLUTION"
  expect learner_code(source, written_in(each("c", "rust"))).lines().last()
    == "    // YOUR CODE HERE"
}

test "what's a comment depends on the language" {
  (language, opening, blank) = each(
    ("c", "/* a /* b */", "  // YOUR CODE HERE"),
    ("rust", "/* a /* b */\nc */", "  // YOUR CODE HERE"),
    ("bash", "/* a */", "# YOUR CODE HERE"),
  )
  expect learner_code("# BEGIN SOLUTION\n{opening}\n  x\n# END SOLUTION", written_in(language))
    == blank
}

test "a /* that's never closed opens no comment" {
  expect learner_code("!ls src/*\n// BEGIN SOLUTION\n  x\n// END SOLUTION", written_in("js"))
    == "!ls src/*\n  // YOUR CODE HERE"
}

test "a solution that's all comments gets its blank at the marker" {
  expect learner_code("%%js\n  // BEGIN SOLUTION\n/* a */\n// END SOLUTION\n\tb")
    == "%%js\n  // YOUR CODE HERE\n\tb"
}

test "a blank is a comment in the cell's language" {
  solution = "// BEGIN SOLUTION\n// END SOLUTION"
  expect learner_code(solution, written_in("C++17")) == "// YOUR CODE HERE"
  expect learner_code(solution, `{"language_info":{"name":"octave"}}`) == "% YOUR CODE HERE"
  expect learner_code(solution, `{"language_info":{"name":"new"}}`) == "# YOUR CODE HERE"
  expect learner_code("%%sql db\n{solution}") == "%%sql db\n-- YOUR CODE HERE"
  expect learner_code("%%time\n{solution}") == "%%time\n...  # YOUR CODE HERE"
}

test "a blank isn't in the language of a magic that's removed" {
  expect outline([code("%%sql\nselect 1", ["solution"])]) == ["c1: ...  # YOUR CODE HERE"]
}

test "a blank suits the cell that the learner runs" (top: [(Region?, u8); 3], without: List<Kind>) {
  lines = top.map(((kind, choice)) => {
    text = ["%%sql", "%%sql\tdb", "", "x"][Int(choice) % 4]
    if kind is some(region) {
      "# BEGIN {region.name}\n{text}\n# END {region.name}"
    } else {
      copy text
    }
  })

  source = lines.join("\n") + "\ngiven\n# BEGIN SOLUTION\n# END SOLUTION"
  seen = sources([code(source)], without)[0]
  is_sql = seen.trim_start().starts_with("%%sql")
  expect seen.count("YOUR CODE") == seen.count(if is_sql { "-- YOUR" } else { "...  # YOUR" })
}

test "each family of languages has its own blank" {
  (language, blank) = each(
    ("R", "# YOUR CODE HERE"),
    ("java", "// YOUR CODE HERE"),
    ("scheme", ";; YOUR CODE HERE"),
    ("fortran", "! YOUR CODE HERE"),
    ("OCaml", "(* YOUR CODE HERE *)"),
    ("html", "<!-- YOUR CODE HERE -->"),
  )
  expect learner_code("%%{language}\n# BEGIN SOLUTION\n# END SOLUTION") == "%%{language}\n{blank}"
}

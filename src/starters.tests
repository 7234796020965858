import ./markers { Kind }
import ./samples { Sample, Spelling, code, learner_code, mistake_in, outline, prose, written_in }

const starter = "# BEGIN STARTER\n# y = ____\n# END STARTER"
const solution = "# BEGIN SOLUTION\ny = 42\n# END SOLUTION"

test "a starter is spelled as freely as a hint" (spelling: Spelling) {
  marked = "{spelling.write(:begin(:starter))}\n{spelling.write(:end(:starter))}"
  cell = each(prose(marked), prose("", [spelling.noun("starter")]))
  expect mistake_in([cell, code(solution)]) == "none"
  expect mistake_in([cell]).ends_with("this starter has no solution after it")
}

test "empty lines, hints and markers may come between a starter and its solution" {
  between = each("", " \t\u{a0}", "# BEGIN HINT\nx\n# END HINT", "# BEGIN OPTIONAL\n# END OPTIONAL")
  expect mistake_in([code("{starter}\n{between}\n{solution}")]) == "none"
  expect mistake_in([code(starter), code(between), prose("x", ["hint"]), code("y", ["solution"])])
    == "none"
}

test "a starter inside a solution is refused" {
  (cells, place): (List<Sample>, Str) = each(
    ([code("# BEGIN SOLUTION\n{starter}\ny = 42\n# END SOLUTION")], "cell 1, line 2"),
    ([code(starter, ["solution"])], "cell 1, line 1"),
    ([code("# y", ["starter", "solution"])], "cell 1"),
    ([code("# BEGIN SOLUTION"), code("# y", ["starter"]), code("# END SOLUTION")], "cell 2"),
  )
  expect mistake_in(cells + [code(solution)]) == "{place}: this starter is inside a solution"
}

test "a starter that spans cells is refused" {
  expect mistake_in([
    code("x\n# BEGIN STARTER{each("", "\n# y")}"),
    code("# END STARTER\n{solution}"),
  ]) == "cell 1, line 2: this starter has to end in its cell"
}

test "a starter that holds another marker is refused" {
  inner = each(solution, "# BEGIN HINT\n# END HINT", "# BEGIN OPTIONAL\n# END OPTIONAL")
  cell = each(code("# BEGIN STARTER\n{inner}\n# END STARTER"), code("# y\n{inner}", ["starter"]))
  expect mistake_in([cell, code(solution)]) == "cell 1, line 2: a starter can't hold another marker"
}

expect mistake_in([code(starter, ["starter"]), code(solution)])
  == "cell 1, line 1: a starter can't hold another marker"

test "a starter with no solution after it is refused" {
  expect mistake_in([code("{solution}\n{starter}\n")])
    == "cell 1, line 4: this starter has no solution after it"
  expect mistake_in([code(solution), code("# y", ["starter"])])
    == "cell 2: this starter has no solution after it"
}

test "a starter with other text before its solution is refused" {
  (cells, place): (List<Sample>, Str) = each(
    ([code("{starter}\ny = 42")], "cell 1, line 4"),
    ([code(starter), prose("\nNow:")], "cell 2, line 2"),
    ([code(starter), code("# why", ["optional"])], "cell 2, line 1"),
  )
  expect mistake_in(cells + [code("z = 7", ["solution"])])
    == "cell 1, line 1: only empty lines and hints may come between this starter and its solution, "
      + "but {place} isn't marked as a hint or a solution"
}

test "a second starter for one solution is refused" {
  (cells, second, first): (List<Sample>, Str, Str) = each(
    ([code("{starter}\n{starter}")], "cell 1, line 4", "cell 1, line 1"),
    ([code("# BEGIN STARTER\n{starter}\n# END STARTER")], "cell 1, line 2", "cell 1, line 1"),
    ([code(starter), code(starter, ["hint"])], "cell 2, line 1", "cell 1, line 1"),
    ([code("# a", ["starter"]), code("# b", ["starter"])], "cell 2", "cell 1"),
  )
  expect mistake_in(cells + [code(solution)])
    == "{second}: this starter is for the same solution as the one at {first}"
}

test "a starter's line of code that isn't commented out is refused" {
  (cell, sign) = each(
    (code("# BEGIN STARTER\n# y = ____\nprint(y)  # a\n# END STARTER"), "#"),
    (code("# a\n\n// b", ["starter"]), "#"),
    (code("%%sql\n# BEGIN STARTER\n# a\n# END STARTER", ["hint"]), "--"),
  )
  expect mistake_in([cell, code(solution)])
    == "cell 1, line 3: this line of a starter has to be commented out with {sign}"
}

test "a starter takes the place of the next solution's blank, even if it's empty" {
  (first, given) = each(
    (prose("a\n<!-- BEGIN STARTER -->\n# b\n<!-- END STARTER -->"), "c1: a\n# b"),
    (prose("# b", ["starter"]), "c1: # b"),
    (code("a\n# BEGIN STARTER\n# END STARTER"), "c1: a"),
    (code("", ["starter"]), "c1: "),
  )
  cells = [first, code("# BEGIN SOLUTION"), code("# END SOLUTION"), code("secret", ["solution"])]
  expect outline(cells) == [given, "c4: ...  # YOUR CODE HERE"]
}

test "a solution whose starter is left out gets its blank" {
  kind = each(Kind.hint, :optional)
  marked = "# BEGIN {kind.name}\n# BEGIN STARTER\na\n# END STARTER\n# END {kind.name}"
  cells = [each(prose(marked), prose("a", ["starter", kind.name])), code("secret", ["solution"])]
  expect outline(cells) == ["c1: a"]
  expect outline(cells, [kind]) == ["c2: ...  # YOUR CODE HERE"]
}

test "a starter whose solution is left out doesn't pass to the next one" {
  cells = [prose("a", ["starter"]), code("b", ["solution", "optional"]), code("c", ["solution"])]
  expect outline(cells, [:optional]) == ["c1: a", "c3: ...  # YOUR CODE HERE"]
}

test "a starter is commented out in the language of its cell as it was written" {
  empty = "# BEGIN SOLUTION\n# END SOLUTION"
  expect learner_code("# BEGIN STARTER\n // a\n# END STARTER\n{empty}", written_in("c")) == " a"

  cell = code("# BEGIN HINT\n%%sql\n# END HINT\n# BEGIN STARTER\n-- a\n# END STARTER\n{empty}")
  expect outline([cell]) == ["c1: %%sql\na"]
  expect outline([cell], [:hint]) == ["c1: a"]
}

test "a starter's magic sets the language of a later blank, but not of a later starter" {
  empty = "# BEGIN SOLUTION\n# END SOLUTION"
  exercises = ["%%sql", "a"].map(line => "# BEGIN STARTER\n# {line}\n# END STARTER\n{empty}\n")
  expect learner_code(exercises.join("") + empty) == "%%sql\na\n-- YOUR CODE HERE"
}

test "a cell is removed if its starter comes to nothing but white space" {
  cells = [code("# BEGIN STARTER\n#\n# END STARTER"), code("secret", ["solution"])]
  expect outline(cells) == []
}

test "a line loses one sign, and at most one space beside it" {
  (style, written, given) = each(
    (Style.python, "\t#  a # b ", "\t a # b "),
    (:python, "# # why", "# why"),
    (:python, "## why", "# why"),
    (:python, "  #\ta", "  \ta"),
    (:python, "  #", "  "),
    (:python, " \u{a0}", " \u{a0}"),
    (:slashes, "/// a", "/ a"),
    (:semicolons, ";; (a)", "(a)"),
    (:semicolons, "; (a)", "(a)"),
    (:semicolons, ";; ;; why", ";; why"),
    (:parentheses, "(* (* why *) *)", "(* why *)"),
    (:markup, " <!--  <p>  --> ", "  <p>  "),
    (:markup, "<!--<p>-->", "<p>"),
    (:markup, "<!-- -->", ""),
    (:markup, "<!-- <p> ", "<p> "),
  )
  expect is_commented_out(written, style) and uncomment(written, style) == given
}

test "any line that's commented out like a blank comes back" (style: Style, text: Text) {
  indent = each("", " \t")
  written = indent + style.blank.trim_prefix("...  ").replace("YOUR CODE HERE", text)
  expect is_commented_out(written, style) and uncomment(written, style) == indent + text
}

// Runs the command on whole exercises, to see what learners get in each solution's place.
import server/scenarios { CommandResult, read_file, run_command, write_file }
import ../main { with_tool }
import ../samples { code, notebook_json, prose, written_in }

test "a solution's result isn't published in its cell's metadata" with scenarios {
  with_tool(() => {
    given = code("v = [40, 44]", metadata: `{"id":"k1","colab":{"height":35}}`)
    settings = `{"id":"k2","slideshow":{"slide_type":"slide"}`
    resources = `,"colab":{"resources":{"result.txt":{"data":"NDI="}}},"outputId":"o2"}`
    answer = "<!-- BEGIN SOLUTION -->\nIt is \{eval}`sum(v) / len(v)`.\n<!-- END SOLUTION -->"
    expressions = `{"user_expressions":[{"expression":"sum(v) / len(v)","result":{"data":{"text/plain":"42"}}}]}`
    write_file("x", notebook_json([
      given,
      code("sum(v) / len(v)", ["solution"], settings + resources),
      prose("What is the mean?\n{answer}", metadata: expressions),
    ]))
    stdout = samples.printed([
      given,
      code("...  # YOUR CODE HERE", ["solution"], settings + "}"),
      prose("What is the mean?\n\n*Your answer here.*"),
    ])
    expect run_command("x") == CommandResult { stdout }
  })
}

test "a blank in C is indented like the code below an opening comment" with scenarios {
  with_tool(() => {
    in_c = written_in("c")
    solution = "  // BEGIN SOLUTION\n/* Why this\n * works. */\n    return 1;\n  // END SOLUTION"
    write_file("x", notebook_json([code("int f() \{\n{solution}\n}")], in_c))
    stdout = samples.printed([code("int f() \{\n    // YOUR CODE HERE\n}")], in_c)
    expect run_command("x") == CommandResult { stdout }
  })
}

test "learners get a starter for one solution, and a blank for the next" with scenarios {
  with_tool(() => {
    source = """
      def total(v):
          # BEGIN STARTER
          # # Add them up.
          # t = ____

          # for x in v:
          #     t += ____
          #return t
          # END STARTER
          # BEGIN HINT
          # Start from nothing.
          # END HINT
          # BEGIN SOLUTION
          return sum(v)
          # END SOLUTION

      def mean(v):
          # BEGIN SOLUTION
          return total(v) / len(v)
          # END SOLUTION
      """
    given = """
      def total(v):
          # Add them up.
          t = ____

          for x in v:
              t += ____
          return t
          # Start from nothing.

      def mean(v):
          ...  # YOUR CODE HERE
      """
    write_file("x", notebook_json([code(source)]))
    expect run_command("x") == CommandResult { stdout: samples.printed([code(given)]) }
  })
}

test "a starter in a hint goes with the hints" with scenarios {
  with_tool(() => {
    in_cpp = written_in("C++17")
    hint = "    // BEGIN HINT\n    // BEGIN STARTER\n    // return ____;\n    // END STARTER\n    // END HINT"
    solution = "    // BEGIN SOLUTION\n    return 1;\n    // END SOLUTION"
    starter = "// BEGIN STARTER\n// #include <____>\n// END STARTER"
    cells = [
      code("int f() \{\n{hint}\n{solution}\n}"),
      code("{starter}\n// BEGIN SOLUTION\n#include <cmath>\n// END SOLUTION"),
    ]
    write_file("x", notebook_json(cells, in_cpp))
    given = [code("int f() \{\n    // YOUR CODE HERE\n}"), code("#include <____>")]
    expect run_command("x --without hints")
      == CommandResult { stdout: samples.printed(given, in_cpp) }
  })
}

test "a bad starter refuses the notebook, whichever edition is asked for" with scenarios {
  with_tool(() => {
    opening = "# BEGIN STARTER\n# y = ____"
    (cells, line): (List<samples.Sample>, Int) = each(
      ([code("{opening}\n# END STARTER\ny = 42"), code("z = 7", ["solution"])], 1),
      ([code("{opening}\nprint(y)\n# END STARTER\n# BEGIN SOLUTION\ny = 42\n# END SOLUTION")], 3),
      ([code("# BEGIN SOLUTION\n{opening}\n# END STARTER\ny = 42\n# END SOLUTION")], 2),
    )
    write_file("x", notebook_json(cells))
    result = run_command(each("x", "x --for instructor", "x --out o"))
    expect result.exit_code == 1 and result.stdout == "" and read_file("o/instructor/x") is none
    expect result.stderr.starts_with("nbsplit: x: cell 1, line {line}: ")
  })
}

test "a Lisp notebook's starters and blanks are in Lisp, and its fences' in their own languages"
    with scenarios {
  with_tool(() => {
    in_clojure = written_in("clojure")
    starter = ";; BEGIN STARTER\n;; (def a ____)\n; (def b ____)\n;; END STARTER"
    cells = [
      code("{starter}\n;; BEGIN SOLUTION\n(def a 1)\n;; END SOLUTION"),
      code("(defn f []\n;; BEGIN SOLUTION\n; Why.\n  42\n;; END SOLUTION\n)"),
      prose("```rs\n// BEGIN SOLUTION\n/* a /* b */\n  c */\n    f()\n// END SOLUTION\n```"),
      prose("```c\n// BEGIN SOLUTION\n/* a /* b */\n  f();\n/* c */\n// END SOLUTION\n```"),
    ]
    write_file("x", notebook_json(cells, in_clojure))
    given = [
      code("(def a ____)\n(def b ____)"),
      code("(defn f []\n  ;; YOUR CODE HERE\n)"),
      prose("```rs\n    // YOUR CODE HERE\n```"),
      prose("```c\n  // YOUR CODE HERE\n```"),
    ]
    expect run_command("x") == CommandResult { stdout: samples.printed(given, in_clojure) }
  })
}

test "Markdown gets blanks in its fences, and its starters as written" with scenarios {
  with_tool(() => {
    query = "  -- BEGIN SOLUTION\n  FROM birds\n  -- END SOLUTION"
    body = "    # BEGIN SOLUTION\n    return 1\n    # END SOLUTION"
    outline = "# Result\nThe mean is ____."
    check = "That is all. Check your [result](#Result)."
    between = "<!-- END STARTER -->\n<!-- BEGIN SOLUTION -->"
    write_file("x", notebook_json([
      prose("```sql\nSELECT name\n{query}\n```\n\n```\ndef f():\n{body}\n```"),
      prose(
        "Report it.\n<!-- BEGIN STARTER -->\n{outline}\n{between}\nThe mean is 42.\n<!-- END SOLUTION -->"
      ),
      prose(
        "{check}\n<!-- BEGIN STARTER -->\n{between}\nMost people get 42.\n<!-- END SOLUTION -->"
      ),
    ]))
    stdout = samples.printed([
      prose(
        "```sql\nSELECT name\n  -- YOUR CODE HERE\n```\n\n```\ndef f():\n    ...  # YOUR CODE HERE\n```"
      ),
      prose("Report it.\n{outline}"),
      prose(check),
    ])
    expect run_command("x") == CommandResult { stdout }
  })
}

test "questions get answer spaces, and explanations don't" with scenarios {
  with_tool(() => {
    first = "   <!-- BEGIN SOLUTION -->\n   It has adults.\n   <!-- END SOLUTION -->"
    second = "   <!-- BEGIN SOLUTION -->\n   No.\n   <!-- END SOLUTION -->"
    write_file("x", notebook_json([
      prose("1. Why is B heavier?\n{first}\n2. Is the mean fair?\n\n{second}"),
      prose("What does NaN do? See [the answer](#Answer) in [its cell](#cell-id=c3)."),
      prose("## Answer\nIt is skipped.", ["solution"]),
      prose("And it is not counted.", ["solution"]),
      code("print(v)"),
      prose("This prints a list.", ["solution"]),
    ]))
    space = "*Your answer here.*"
    expected = samples.printed([
      prose("1. Why is B heavier?\n\n   {space}\n\n2. Is the mean fair?\n\n   {space}"),
      prose("What does NaN do? See the answer in [its cell](#cell-id=c3)."),
      prose(space, ["solution"]),
      code("print(v)"),
    ])
    result = run_command("x")
    expect result.exit_code == 0 and result.stderr.contains("#Answer leads to a removed")
    expect result.stdout == expected.replace(`"c4"`, `"c5"`)
  })
}

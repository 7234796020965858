// These tests run the real main on a simulated machine.
import file_details
import server/scenarios {
  CommandResult, check_all_or_nothing, check_concurrent, main_host, read_file, run_command,
  start_command, write_file,
}
import ./samples { code, notebook_json, prose, written_in }

fn with_tool(scene: fn()) {
  scenarios.run(main, autostart: false, () => {
    write_file("empty.ipynb", `{"cells":[]}`)
    write_file("good.ipynb", notebook_json([
      code("secret", ["solution"]),
      prose("a nudge", ["hint"]),
    ]))
    write_file("bad.ipynb", notebook_json([code("# BEGIN SOLUTION\nsecret")]))
    scene()
  })
}

test "a notebook is printed" with scenarios {
  with_tool(() => {
    expect run_command("empty.ipynb") == CommandResult { stdout: "\{\n \"cells\": []\n}\n" }
  })
}

const example: [u8] = embed "../examples/averages.ipynb"

// A thorough run damages this file too.
test "the example lesson is split" with scenarios {
  with_tool(() => {
    write_file("averages.ipynb", example)
    result = run_command("averages.ipynb")
    expect result.exit_code == 0 and result.stderr.contains("#Why-it-works leads to a removed")
    expect result.stdout.contains("YOUR CODE HERE") and not result.stdout.contains("sum(values)")
    expect result.stdout.contains(`"ordered = ____`) and not result.stdout.contains("sorted")
    expect result.stdout.count("*Your answer here.*") == 1 and not result.stdout.contains("rises")
  })
}

test "the options choose the edition, which is the learner's by default" with scenarios {
  with_tool(() => {
    learner = run_command("good.ipynb").stdout
    expect learner.contains("a nudge") and not learner.contains("secret")
    expect not run_command("good.ipynb --without hints").stdout.contains("a nudge")
    instructor = run_command("good.ipynb --for instructor --without hints").stdout
    expect instructor.contains("a nudge") and instructor.contains("secret")
    expect run_command("good.ipynb --for nobody").exit_code == 2
  })
}

test "nothing is printed for a notebook with a bad marker" with scenarios {
  with_tool(() => {
    stderr = "nbsplit: bad.ipynb: cell 1, line 1: BEGIN SOLUTION is never closed\n"
    expect run_command("bad.ipynb --for {each("learner", "instructor")}")
      == CommandResult { exit_code: 1, stderr }
  })
}

test "a solution that's marked inside a table's row isn't published" with scenarios {
  with_tool(() => {
    row = "| `f(2)` | <!-- BEGIN SOLUTION -->`4`<!-- END SOLUTION --> | `int` |"
    write_file("x", notebook_json([prose(row)]))
    stderr =
      "nbsplit: x: cell 1, line 1: BEGIN SOLUTION has to be alone in a comment on its own line\n"
    expect run_command("x") == CommandResult { exit_code: 1, stderr }
  })
}

test "a solution whose two markers have the same slip isn't published" with scenarios {
  with_tool(() => {
    (begin, end, exit_code) = each(
      ("# BeginSolution", "# EndSolution", 0),
      ("# BEGIN SOLUTION1", "# END SOLUTION1", 1),
      (`"""BEGIN SOLUTION"""`, `"""END SOLUTION"""`, 1),
      ("**Begin Solution**", "**End Solution**", 1),
      ("# Q1: begin solution", "# Q1: end solution", 1),
    )
    write_file("x", notebook_json([code("{begin}\nsecret\n{end}")]))
    result = run_command("x")
    expect result.exit_code == exit_code and not result.stdout.contains("secret")
  })
}

test "a solution under a labeled marker isn't published" with scenarios {
  with_tool(() => {
    (begin, end) = each(
      ("# Q1BEGIN SOLUTION", "# Q1END SOLUTION"),
      ("    # ここからBEGIN SOLUTION", "    # ここまでEND SOLUTION"),
      ("# Q1: Begin Solution (5 points)", "# Q1: End Solution (5 points)"),
      ("**Begin solution (part a)**", "**End solution (part a)**"),
    )
    write_file("x", notebook_json([prose("# Sums"), code("def f():\n{begin}\nsecret\n{end}")]))
    stderr =
      "nbsplit: x: cell 2, line 2: BEGIN SOLUTION has to be alone in a comment on its own line\n"
    expect run_command("x") == CommandResult { exit_code: 1, stderr }
  })
}

test "prose that resembles a marker, or quotes one, is passed on" with scenarios {
  with_tool(() => {
    text = prose(
      "## BACKEND SOLUTION\nWe want an end-to-end solution. Now begin optional work.\n\n"
        + "Write `# BEGIN SOLUTION` above an answer."
    )
    write_file("x", notebook_json([text, code("# Begin Solution\nx = 42\n# End Solution")]))
    expect run_command("x")
      == CommandResult { stdout: samples.printed([text, code("...  # YOUR CODE HERE")]) }
  })
}

test "quotes that hold other words too don't make a marker's words plain text" with scenarios {
  with_tool(() => {
    write_file("x", notebook_json([
      code("print(\"begin solution\")\nprint(\"now begin solution 2\")"),
    ]))
    stderr =
      "nbsplit: x: cell 1, line 2: BEGIN SOLUTION has to be alone in a comment on its own line\n"
    expect run_command("x") == CommandResult { exit_code: 1, stderr }
  })
}

test "a solution under a misremembered marker isn't published" with scenarios {
  with_tool(() => {
    (cell, line) = each(
      (code("x = 1\n# SOLUTION START\ny = 42\n# SOLUTION END"), 2),
      (code("# START SOLUTION\ny = 42\n# STOP SOLUTION"), 1),
      (prose("Why?\n\n[//]: # \"BEGIN SOLUTION\"\n\nIt is even.\n\n[//]: # \"END SOLUTION\""), 3),
    )
    write_file("x", notebook_json([cell]))
    stderr = "nbsplit: x: cell 1, line {line}: this isn't a marker: write BEGIN SOLUTION instead, "
      + "alone in a comment (in Markdown, <!-- BEGIN SOLUTION -->)\n"
    expect run_command("x") == CommandResult { exit_code: 1, stderr }
  })
}

test "a solution whose tag runs into another isn't published" with scenarios {
  with_tool(() => {
    write_file("x", notebook_json([code("y = 42", ["solution, hint"])]))
    stderr = `nbsplit: x: cell 1: the tag "solution, hint" marks nothing: `
      + "write \"solution\" as a tag of its own instead\n"
    expect run_command("x") == CommandResult { exit_code: 1, stderr }
  })
}

test "other words mark nothing, and aren't refused" with scenarios {
  with_tool(() => {
    cell = code("# start from the last solution\nstart = solution[0]\nsolution.end()", ["answer"])
    write_file("x", notebook_json([cell]))
    expect run_command("x") == CommandResult { stdout: samples.printed([cell]) }
  })
}

test "a solution's result isn't published in its cell's metadata" with scenarios {
  with_tool(() => {
    given = code("v = [40, 44]", metadata: `{"id":"k1","colab":{"height":35}}`)
    settings = `{"id":"k2","slideshow":{"slide_type":"slide"}`
    resources = `,"colab":{"resources":{"result.txt":{"data":"NDI="}}},"outputId":"o2"}`
    answer = "<!-- BEGIN SOLUTION -->\nIt is \{eval}`sum(v) / len(v)`.\n<!-- END SOLUTION -->"
    expressions = `{"user_expressions":[{"expression":"sum(v) / len(v)","result":{"data":{"text/plain":"42"}}}]}`
    write_file("x", notebook_json([
      given,
      code("sum(v) / len(v)", ["solution"], settings + resources),
      prose("What is the mean?\n{answer}", metadata: expressions),
    ]))
    stdout = samples.printed([
      given,
      code("...  # YOUR CODE HERE", ["solution"], settings + "}"),
      prose("What is the mean?\n\n*Your answer here.*"),
    ])
    expect run_command("x") == CommandResult { stdout }
  })
}

test "a blank in C is indented like the code below an opening comment" with scenarios {
  with_tool(() => {
    in_c = written_in("c")
    solution = "  // BEGIN SOLUTION\n/* Why this\n * works. */\n    return 1;\n  // END SOLUTION"
    write_file("x", notebook_json([code("int f() \{\n{solution}\n}")], in_c))
    stdout = samples.printed([code("int f() \{\n    // YOUR CODE HERE\n}")], in_c)
    expect run_command("x") == CommandResult { stdout }
  })
}

test "learners get a starter for one solution, and a blank for the next" with scenarios {
  with_tool(() => {
    source = """
      def total(v):
          # BEGIN STARTER
          # # Add them up.
          # t = ____

          # for x in v:
          #     t += ____
          #return t
          # END STARTER
          # BEGIN HINT
          # Start from nothing.
          # END HINT
          # BEGIN SOLUTION
          return sum(v)
          # END SOLUTION

      def mean(v):
          # BEGIN SOLUTION
          return total(v) / len(v)
          # END SOLUTION
      """
    given = """
      def total(v):
          # Add them up.
          t = ____

          for x in v:
              t += ____
          return t
          # Start from nothing.

      def mean(v):
          ...  # YOUR CODE HERE
      """
    write_file("x", notebook_json([code(source)]))
    expect run_command("x") == CommandResult { stdout: samples.printed([code(given)]) }
  })
}

test "a Lisp notebook's starters and blanks are in Lisp, and its fences' in their own languages"
    with scenarios {
  with_tool(() => {
    in_clojure = written_in("clojure")
    starter = ";; BEGIN STARTER\n;; (def a ____)\n; (def b ____)\n;; END STARTER"
    cells = [
      code("{starter}\n;; BEGIN SOLUTION\n(def a 1)\n;; END SOLUTION"),
      code("(defn f []\n;; BEGIN SOLUTION\n; Why.\n  42\n;; END SOLUTION\n)"),
      prose("```rs\n// BEGIN SOLUTION\n/* a /* b */\n  c */\n    f()\n// END SOLUTION\n```"),
      prose("```c\n// BEGIN SOLUTION\n/* a /* b */\n  f();\n/* c */\n// END SOLUTION\n```"),
    ]
    write_file("x", notebook_json(cells, in_clojure))
    given = [
      code("(def a ____)\n(def b ____)"),
      code("(defn f []\n  ;; YOUR CODE HERE\n)"),
      prose("```rs\n    // YOUR CODE HERE\n```"),
      prose("```c\n  // YOUR CODE HERE\n```"),
    ]
    expect run_command("x") == CommandResult { stdout: samples.printed(given, in_clojure) }
  })
}

test "a starter's cell can be linked to, and its solution's can't" with scenarios {
  with_tool(() => {
    tags: List<Text> = ["Starter", "keep-output"]
    hint = prose("Use COUNT.", ["hint"])
    write_file("x", notebook_json([
      prose("Write [the query](#cell-id=c2), then see [mine](#cell-id=c4)."),
      code("# %%sql\n# SELECT ____ FROM birds", tags, `{"scrolled":true}`),
      hint,
      code("%%sql\nSELECT COUNT(*) FROM birds", ["solution"]),
    ]))
    result = run_command("x")
    expect result.exit_code == 0 and result.stderr.contains("#cell-id=c4 leads to a removed")
    expect result.stdout == samples.printed([
      prose("Write [the query](#cell-id=c2), then see mine."),
      code("%%sql\nSELECT ____ FROM birds", tags, `{"scrolled":true}`),
      hint,
    ])
  })
}

test "a starter in a hint goes with the hints" with scenarios {
  with_tool(() => {
    in_cpp = written_in("C++17")
    hint = "    // BEGIN HINT\n    // BEGIN STARTER\n    // return ____;\n    // END STARTER\n    // END HINT"
    solution = "    // BEGIN SOLUTION\n    return 1;\n    // END SOLUTION"
    starter = "// BEGIN STARTER\n// #include <____>\n// END STARTER"
    cells = [
      code("int f() \{\n{hint}\n{solution}\n}"),
      code("{starter}\n// BEGIN SOLUTION\n#include <cmath>\n// END SOLUTION"),
    ]
    write_file("x", notebook_json(cells, in_cpp))
    given = [code("int f() \{\n    // YOUR CODE HERE\n}"), code("#include <____>")]
    expect run_command("x --without hints")
      == CommandResult { stdout: samples.printed(given, in_cpp) }
  })
}

test "a bad starter refuses the notebook, whichever edition is asked for" with scenarios {
  with_tool(() => {
    opening = "# BEGIN STARTER\n# y = ____"
    (cells, line): (List<samples.Sample>, Int) = each(
      ([code("{opening}\n# END STARTER\ny = 42"), code("z = 7", ["solution"])], 1),
      ([code("{opening}\nprint(y)\n# END STARTER\n# BEGIN SOLUTION\ny = 42\n# END SOLUTION")], 3),
      ([code("# BEGIN SOLUTION\n{opening}\n# END STARTER\ny = 42\n# END SOLUTION")], 2),
    )
    write_file("x", notebook_json(cells))
    result = run_command(each("x", "x --for instructor", "x --out o"))
    expect result.exit_code == 1 and result.stdout == "" and read_file("o/instructor/x") is none
    expect result.stderr.starts_with("nbsplit: x: cell 1, line {line}: ")
  })
}

test "Markdown gets blanks in its fences, and its starters as written" with scenarios {
  with_tool(() => {
    query = "  -- BEGIN SOLUTION\n  FROM birds\n  -- END SOLUTION"
    body = "    # BEGIN SOLUTION\n    return 1\n    # END SOLUTION"
    outline = "# Result\nThe mean is ____."
    check = "That is all. Check your [result](#Result)."
    between = "<!-- END STARTER -->\n<!-- BEGIN SOLUTION -->"
    write_file("x", notebook_json([
      prose("```sql\nSELECT name\n{query}\n```\n\n```\ndef f():\n{body}\n```"),
      prose(
        "Report it.\n<!-- BEGIN STARTER -->\n{outline}\n{between}\nThe mean is 42.\n<!-- END SOLUTION -->"
      ),
      prose(
        "{check}\n<!-- BEGIN STARTER -->\n{between}\nMost people get 42.\n<!-- END SOLUTION -->"
      ),
    ]))
    stdout = samples.printed([
      prose(
        "```sql\nSELECT name\n  -- YOUR CODE HERE\n```\n\n```\ndef f():\n    ...  # YOUR CODE HERE\n```"
      ),
      prose("Report it.\n{outline}"),
      prose(check),
    ])
    expect run_command("x") == CommandResult { stdout }
  })
}

test "questions get answer spaces, and explanations don't" with scenarios {
  with_tool(() => {
    first = "   <!-- BEGIN SOLUTION -->\n   It has adults.\n   <!-- END SOLUTION -->"
    second = "   <!-- BEGIN SOLUTION -->\n   No.\n   <!-- END SOLUTION -->"
    write_file("x", notebook_json([
      prose("1. Why is B heavier?\n{first}\n2. Is the mean fair?\n\n{second}"),
      prose("What does NaN do? See [the answer](#Answer) in [its cell](#cell-id=c3)."),
      prose("## Answer\nIt is skipped.", ["solution"]),
      prose("And it is not counted.", ["solution"]),
      code("print(v)"),
      prose("This prints a list.", ["solution"]),
    ]))
    space = "*Your answer here.*"
    expected = samples.printed([
      prose("1. Why is B heavier?\n\n   {space}\n\n2. Is the mean fair?\n\n   {space}"),
      prose("What does NaN do? See the answer in [its cell](#cell-id=c3)."),
      prose(space, ["solution"]),
      code("print(v)"),
    ])
    result = run_command("x")
    expect result.exit_code == 0 and result.stderr.contains("#Answer leads to a removed")
    expect result.stdout == expected.replace(`"c4"`, `"c5"`)
  })
}

test "a link to a removed section is reported, and the edition is still made" with scenarios {
  with_tool(() => {
    write_file("x", notebook_json([prose("[a](#Key)"), prose("# Key", ["solution"])]))
    result = run_command("x")
    expect result.exit_code == 0 and not result.stdout.contains("Key")
    expect result.stderr
      == "nbsplit: x (learner edition): cell 1, line 1: the link to #Key leads to a removed section, so it's now plain text\n"
    expect run_command("x --for instructor").stderr == ""
  })
}

test "each link of a cell is renamed, removed or left alone by itself" with scenarios {
  with_tool(() => {
    targets = prose("<a id=\"fx\"></a>\n# F(x)\n<a id=\"x\"></a>\n# x")
    write_file("x", notebook_json([
      prose("[a](#fx-1) [b](#x-1) [c](#Typo) <a href=\"#Key\">d</a> [e][k]\n\n[k]: #Key"),
      prose("# F(x)\n# x\n# Key", ["hint"]),
      targets,
    ]))
    expected =
      samples.printed([prose("[a](#F%28x%29) [b](#x-1) [c](#Typo) <a>d</a> e\n\n"), targets])
    result = run_command("x --without hints")
    expect result.exit_code == 0 and result.stderr.contains("#x-1 no longer leads to its section")
    expect result.stdout == expected.replace(`"c2"`, `"c3"`)
  })
}

test "a link that names its own notebook is repaired too" with scenarios {
  with_tool(() => {
    links =
      "[a](caf%C3%A9.ipynb#key) [b](./café.ipynb#key-1) [c](../café.ipynb#key) [d](café.ipynb)"
    write_file("in/café.ipynb", notebook_json([
      prose(links),
      prose("# Key", ["solution"]),
      prose("# Key"),
    ]))
    result = run_command("in/café.ipynb")
    expect result.stdout.contains(
      `"a [b](./café.ipynb#key) [c](../café.ipynb#key) [d](café.ipynb)"`
    )
    expect result.stderr.lines().size == 1
      and result.stderr.contains("to caf%C3%A9.ipynb#key leads to a removed")
  })
}

test "a link that comes back to its own notebook through a folder is repaired" with scenarios {
  with_tool(() => {
    links =
      "[key](../day1/ex.ipynb#Key) [more](../day1/ex.ipynb#notes-1) [next](../day2/ex.ipynb#Key)"
    write_file("day1/ex.ipynb", notebook_json([
      prose(links),
      prose("## Key\n## Notes", ["hint"]),
      prose("## Notes"),
    ]))
    result = run_command("day1/ex.ipynb --without hints")
    expect result.stdout.contains(
      `"key [more](../day1/ex.ipynb#notes) [next](../day2/ex.ipynb#Key)"`
    )
    expect result.exit_code == 0 and result.stderr.lines().size == 1
    expect result.stderr.contains("to ../day1/ex.ipynb#Key leads to a removed section")
  })
}

test "a link may name a folder that the command line doesn't, or that's a symbolic link"
    with scenarios {
  with_tool(() => {
    (given, path) = each(("store/x", "../../here/store/x"), ("w/day1/x", "../day1/x"))
    write_file("store/x", notebook_json([prose("[a]({path}#Key)"), prose("# Key", ["hint"])]))
    make_link("w/day1", "../store")
    expect run_command("{given} --without hints").stdout == samples.printed([prose("a")])
  })
}

test "a file that's missing or isn't a notebook is reported" with scenarios {
  with_tool(() => {
    expect run_command("x")
      == CommandResult { exit_code: 2, stderr: "nbsplit: x: no such file or folder\n" }
    write_file("x", `{"nbformat":3}`)
    expect run_command("x") == CommandResult {
      exit_code: 1,
      stderr: "nbsplit: x: not a notebook: \"nbformat\": must be 4\n",
    }
  })
}

test "a reader that goes away ends the tool with 141" with scenarios {
  with_tool(() => {
    process = start_command("empty.ipynb")
    process.close_output()
    expect process.wait_for_exit(1m) == 141
  })
}

test "--out saves both editions, or just the one that's asked for" with scenarios {
  with_tool(() => {
    expect run_command("good.ipynb --out both") == CommandResult {}
    for reader in ["learner", "instructor"] {
      expect read_file("both/{reader}/good.ipynb")
        == run_command("good.ipynb --for {reader}").stdout
    }

    expect run_command("good.ipynb --out one --for learner") == CommandResult {}
    expect read_file("one/learner/good.ipynb") == read_file("both/learner/good.ipynb")
    expect read_file("one/instructor/good.ipynb") is none
  })
}

test "a bad notebook gets no edition, and the others still do" with scenarios {
  with_tool(() => {
    expect run_command("bad.ipynb good.ipynb --out o").exit_code == 1
    for reader in ["learner", "instructor"] {
      expect read_file("o/{reader}/bad.ipynb") is none
      expect read_file("o/{reader}/good.ipynb") is not none
    }

    expect run_command("missing.ipynb bad.ipynb --out o").exit_code == 2
  })
}

test "markers that cross between cells are reported, and the next notebook is saved"
    with scenarios {
  with_tool(() => {
    write_file("crossed", notebook_json([
      code("# BEGIN SOLUTION\n# BEGIN HINT\nx = 42"),
      code("# END SOLUTION\n# END HINT"),
    ]))
    stderr =
      "nbsplit: crossed: cell 2, line 1: END SOLUTION crosses the BEGIN HINT at cell 1, line 2\n"
    expect run_command("crossed good.ipynb --out ed") == CommandResult { exit_code: 1, stderr }
    expect saved_paths() == ["instructor", "instructor/good.ipynb", "learner", "learner/good.ipynb"]

    stdout =
      samples.printed([code("...  # YOUR CODE HERE", ["solution"]), prose("a nudge", ["hint"])])
    expect run_command("ed/learner/good.ipynb --for instructor") == CommandResult { stdout }
  })
}

test "only one edition can be printed" with scenarios {
  with_tool(() => {
    result =
      run_command(each("good.ipynb empty.ipynb", "good.ipynb --for learner --for instructor"))
    expect result.exit_code == 2
      and result.stdout == ""
      and result.stderr.contains("--out is needed")
  })
}

test "an edition never overwrites a given notebook, or another edition" with scenarios {
  with_tool(() => {
    expect run_command("good.ipynb --out o").exit_code == 0
    write_file("o/learner/good.ipynb", `{"cells":[]}`)
    result = run_command("o/learner/good.ipynb empty.ipynb --out ./o")
    expect result.exit_code == 2 and result.stderr.contains("would overwrite")
    expect read_file("o/learner/good.ipynb") == `{"cells":[]}`
    expect read_file("o/learner/empty.ipynb") is none

    clash = run_command("good.ipynb o/learner/good.ipynb --out p")
    expect clash.exit_code == 2 and clash.stderr.contains("two notebooks are named good.ipynb")
    expect read_file("p/learner/good.ipynb") is none
  })
}

test "neither edition replaces its own notebook" with scenarios {
  with_tool(() => {
    path = "o/{each("learner", "instructor")}/a.ipynb"
    write_file(path, `{"cells":[]}`)
    expect run_command("empty.ipynb {path} --out {each("o", "o/", "o/../o")}").exit_code == 2
    expect read_file(path) == `{"cells":[]}`
    expect read_file("o/instructor/empty.ipynb") is none
  })
}

test "nothing is saved if a later notebook would be overwritten" with scenarios {
  with_tool(() => {
    write_file("ed/learner/a.ipynb", notebook_json([code("x = 42", ["solution"])]))
    stderr = "nbsplit: the learner edition of ed/learner/a.ipynb "
      + "would overwrite a notebook that was given\n"
    expect run_command("good.ipynb ed/learner/a.ipynb --out ed")
      == CommandResult { exit_code: 2, stderr }
    expect saved_paths() == ["learner", "learner/a.ipynb"]
  })
}

test "names that differ only in case collide" with scenarios {
  with_tool(() => {
    write_file("other/GOOD.ipynb", `{"cells":[]}`)
    expect run_command("good.ipynb other/GOOD.ipynb --out o").exit_code == 2
    expect read_file("o/learner/good.ipynb") is none
  })
}

test "nothing is saved if the instructor's folder is a link to the learners'" with scenarios {
  with_tool(() => {
    write_file(each("o/learner/other", "o/other"), "")
    main_host().run_function(() => file_details.make_symlink("learner", "o/instructor"))
    stderr = "nbsplit: o/instructor and o/learner are one folder, so learners would get solutions\n"
    expect run_command("good.ipynb --out o {each("--for instructor", "--for learner", "")}")
      == CommandResult { exit_code: 2, stderr }
    expect read_file("o/learner/good.ipynb") is none
  })
}

test "a link in another case is refused on a disk that ignores case" with scenarios {
  with_tool(() => {
    main_host().edit_disk(disk => { disk.ignores_case = true })
    write_file("o/other", "")
    main_host().run_function(() => file_details.make_symlink("Instructor", "o/learner"))
    expect run_command("good.ipynb --out o").exit_code == 2
    expect read_file("o/instructor/good.ipynb") is none
  })
}

test "a notebook that's refused leaves its earlier editions as they were" with scenarios {
  with_tool(() => {
    expect run_command("good.ipynb --out o").exit_code == 0
    earlier = Reader.all.map(reader => read_file("o/{reader.name}/good.ipynb"))
    ending = each("# END HINT", "# END SOLUTION\n# END HINT", "# END HINT\nx  # END SOLUTION")
    write_file("good.ipynb", notebook_json([code("# BEGIN SOLUTION\n# BEGIN HINT"), code(ending)]))
    expect run_command("good.ipynb --out o").exit_code == 1
    expect Reader.all.map(reader => read_file("o/{reader.name}/good.ipynb")) == earlier
  })
}

test "a refused notebook's earlier edition is reported" with scenarios {
  with_tool(() => {
    earlier = samples.printed([code("y = 42")])
    write_file("out/learner/a.ipynb", earlier)
    write_file("a.ipynb", notebook_json([code("# BEGIN SOLUTION\ny = 42")]))
    stderr = "nbsplit: a.ipynb: cell 1, line 1: BEGIN SOLUTION is never closed\n"
      + "nbsplit: out/learner/a.ipynb is from an earlier run, and may be out of date\n"
    expect run_command("a.ipynb --out out") == CommandResult { exit_code: 1, stderr }
    expect read_file("out/learner/a.ipynb") == earlier
  })
}

test "each earlier edition that was asked for is named after its notebook's error" with scenarios {
  with_tool(() => {
    write_file("in/text", "not JSON")
    write_file("tagged", notebook_json([code("secret", ["solution hint"])]))
    (file, name) = each(
      ("bad.ipynb", "bad.ipynb"),
      ("tagged", "tagged"),
      ("in/text", "text"),
      ("in/missing", "missing"),
    )
    asked: List<Reader> = each([:instructor], [:learner], [:instructor, :learner])
    existing: List<Reader> = each([], [:instructor], [:learner], [:instructor, :learner])
    for reader in existing {
      write_file("o/{reader.name}/{name}", "earlier")
      write_file("o/{reader.name}/good.ipynb", "earlier")
    }

    var expected = run_command(file)
    for reader in asked.filter(reader => existing.has(reader)) {
      expected.stderr += "nbsplit: o/{reader.name}/{name} is from an earlier run, and may be out of date\n"
    }

    choices = asked.map(reader => "--for {reader.name}").join(" ")
    expect run_command("{file} good.ipynb --out {each("o", "o/")} {choices}") == expected
    for reader in existing { expect read_file("o/{reader.name}/{name}") == "earlier" }
  })
}

test "a link to a file is an earlier edition, but a folder isn't" with scenarios {
  with_tool(() => {
    write_file("o/instructor/bad.ipynb/other", "")
    write_file("o/learner/other", "")
    write_file("o/kept", "earlier")
    main_host().run_function(() => file_details.make_symlink("../kept", "o/learner/bad.ipynb"))
    result = run_command("bad.ipynb --out o")
    expect result.exit_code == 1
    expect result.stderr.lines().filter(line => line.contains("earlier run"))
      == ["nbsplit: o/learner/bad.ipynb is from an earlier run, and may be out of date"]
  })
}

test "a folder that can't be made is reported" with scenarios {
  with_tool(() => {
    expect run_command("good.ipynb --out empty.ipynb").exit_code == 3
  })
}

test "whatever fails, an edition is the old one or the new one" with scenarios {
  with_tool(() => {
    expect run_command("good.ipynb --out o").exit_code == 0
    check_all_or_nothing("good.ipynb --out o --for learner --without hints")
  })
}

test "two runs at once act as if one ran after the other" with scenarios {
  with_tool(() => check_concurrent("good.ipynb --out o", "good.ipynb --out o --without hints"))
}

const exercise = "# BEGIN HINT\n# Add one.\n# END HINT\n# BEGIN SOLUTION\ny = x + 1\n# END SOLUTION"

fn with_workshop(scene: fn()) {
  with_tool(() => {
    write_file("index.ipynb", notebook_json([
      prose("[Day 1](day1/exercises.ipynb) and [day 2](day2/exercises.ipynb)"),
    ]))
    write_file("day1/exercises.ipynb", notebook_json([
      prose("# Day 1\n\n[Next](../day2/exercises.ipynb)"),
      code("# BEGIN SOLUTION\nx = 1\n# END SOLUTION"),
    ]))
    write_file("day2/exercises.ipynb", notebook_json([
      prose("# Day 2\n\n[Back](../day1/exercises.ipynb)"),
      code(exercise),
    ]))
    write_file("day1/birds.csv", "")
    scene()
  })
}

// The paths of the files and folders in ed/.
fn saved_paths() -> List<Text> {
  main_host().run_function(() => {
    if not io.exists("ed") { return [] }
    io.walk("ed", _ => true).map(entry => copy entry.name).sorted()
  })
}

test "--keep-folders saves each edition at its notebook's path" with scenarios {
  with_workshop(() => {
    given = "index.ipynb ./day1/exercises.ipynb day2//exercises.ipynb"
    expect run_command("{given} --out ed --keep-folders --without hints") == CommandResult {}
    expect read_file("ed/learner/day2/exercises.ipynb") == samples.printed([
      prose("# Day 2\n\n[Back](../day1/exercises.ipynb)"),
      code("...  # YOUR CODE HERE"),
    ])

    below = ["", "/day1", "/day1/exercises.ipynb", "/day2", "/day2/exercises.ipynb", "/index.ipynb"]
    expect saved_paths() == Reader.all.flat_map(reader => below.map(path => reader.name + path))
    for reader in Reader.all {
      for path in ["index.ipynb", "day1/exercises.ipynb", "day2/exercises.ipynb"] {
        expect read_file("ed/{reader.name}/{path}")
          == run_command("{path} --for {reader.name} --without hints").stdout
      }
    }
  })
}

test "an edition has the same contents and reports with --keep-folders" with scenarios {
  with_tool(() => {
    links = "[a](a.ipynb#key) [b](#key-1) [c](w/d/a.ipynb#key) [d](../d/a.ipynb#key)"
    write_file("w/d/a.ipynb", notebook_json([
      prose(links),
      prose("# Key", ["solution"]),
      prose("# Key", ["optional"]),
      code(exercise),
    ]))
    reader = each("learner", "instructor")
    command = "{each("w/d", "./w//d/.", "w/d/../d")}/a.ipynb --for {reader} "
      + each("", "--without hints", "--without optional")
    expect run_command("{command} --out ed --keep-folders") == run_command("{command} --out flat")
    expect saved_paths() == ["", "/w", "/w/d", "/w/d/a.ipynb"].map(path => reader + path)
    expect read_file("ed/{reader}/w/d/a.ipynb") == read_file("flat/{reader}/a.ipynb")
  })
}

test "no folder is made for a notebook that's refused or can't be read" with scenarios {
  with_workshop(() => {
    write_file("day3/a.ipynb", notebook_json([code("# BEGIN SOLUTION\ny = 42")]))
    (path, exit_code) = each(("day3/a.ipynb", 1), ("day4/a.ipynb", 2), ("day3/", 2), ("day3/..", 2))
    expect run_command("{path} index.ipynb --out ed --keep-folders").exit_code == exit_code
    expect saved_paths()
      == ["instructor", "instructor/index.ipynb", "learner", "learner/index.ipynb"]
  })
}

test "with --keep-folders, the earlier editions are those at the kept path" with scenarios {
  with_tool(() => {
    write_file("week1/day1/a.ipynb", notebook_json([code("# BEGIN SOLUTION\ny = 42")]))
    for path in ["learner/week1/day1", "instructor/week1/day1", "learner"] {
      write_file("ed/{path}/a.ipynb", "earlier")
    }

    given = each("week1/day1/a.ipynb", "./week1//day1/a.ipynb")
    stderr = "nbsplit: {given}: cell 1, line 1: BEGIN SOLUTION is never closed\n"
      + "nbsplit: ed/learner/week1/day1/a.ipynb is from an earlier run, and may be out of date\n"
    expect run_command("{given} --for learner --out {each("ed", "ed/")} --keep-folders")
      == CommandResult { exit_code: 1, stderr }
    expect read_file("ed/learner/week1/day1/a.ipynb") == "earlier"
  })
}

test "the same path twice collides, and so does the same name without the option" with scenarios {
  with_workshop(() => {
    write_file("Day1/exercises.ipynb", `{"cells":[]}`)
    (rest, name) = each(
      ("./Day1/exercises.ipynb --keep-folders", "Day1/exercises.ipynb"),
      ("day1//exercises.ipynb --keep-folders", "day1/exercises.ipynb"),
      ("day2/../day1/exercises.ipynb --keep-folders", "day1/exercises.ipynb"),
      ("day2/exercises.ipynb", "exercises.ipynb"),
    )
    stderr = "nbsplit: two notebooks are named {name}, so their editions would collide\n"
    expect run_command("index.ipynb day1/exercises.ipynb {rest} --out ed")
      == CommandResult { exit_code: 2, stderr }
    expect saved_paths().is_empty()
  })
}

test "with --keep-folders, a path can't be absolute or leave the current folder" with scenarios {
  with_workshop(() => {
    path = each("/workshop/day1/exercises.ipynb", "../a", "../learner/a", "day1/../../a")
    result = run_command("index.ipynb {path} --out ed --keep-folders")
    expect result.exit_code == 2 and saved_paths().is_empty()
    expect result.stderr.starts_with(
      "nbsplit: {path}: with --keep-folders, the path has to be relative"
    )
  })
}

test "--keep-folders needs --out, and is in the help" with scenarios {
  with_workshop(() => {
    result = run_command("day1/exercises.ipynb {each("", "index.ipynb")} --keep-folders")
    expect result.exit_code == 2 and result.stdout == ""
    expect result.stderr.contains("--keep-folders needs --out")
    expect run_command("--help").stdout.contains("--keep-folders")
  })
}

test "with --keep-folders, an edition doesn't replace another notebook" with scenarios {
  with_workshop(() => {
    path = "ed/{each("learner", "instructor")}/day1/exercises.ipynb"
    write_file(path, `{"cells":[]}`)
    before = saved_paths()
    result = run_command("index.ipynb day1/exercises.ipynb {path} --out ed --keep-folders")
    expect result.exit_code == 2 and result.stderr.contains("would overwrite")
    expect read_file(path) == `{"cells":[]}` and saved_paths() == before
  })
}

test "whatever fails, an edition in a kept folder is the old one or the new one" with scenarios {
  with_workshop(() => {
    command = "day2/exercises.ipynb --out ed --keep-folders --for learner"
    expect run_command(command).exit_code == 0
    check_all_or_nothing("{command} --without hints")
  })
}

test "two runs at once can make the same folders" with scenarios {
  with_workshop(() => {
    command = "day2/exercises.ipynb --out ed --keep-folders"
    check_concurrent(command, "{command} --without hints")
  })
}

fn make_link(link: Path, target: Path) {
  write_file("{link.display().cut_last('/').0}/other", "")  // This makes the link's folder.
  main_host().run_function(() => file_details.make_symlink(target, link))
}

test "a kept folder doesn't take an instructor edition to the learners" with scenarios {
  with_workshop(() => {
    (link, target): (Path, Path) = each(
      ("ed/learner", "instructor/day1"),
      ("ed/learner", "instructor/DAY1"),
      ("ed/instructor/day1", "../learner"),
      ("ed/instructor/day1", "../learner/day1"),
      ("ed/instructor/day1", "../learner/day2"),
      ("ed/learner/day1", "../instructor/day1"),
    )
    make_link(link, target)
    if each(false, true) {
      write_file("ed/{target.display().trim_prefix("../")}/other", "")
    }

    before = saved_paths()
    stderr = "nbsplit: ed/instructor/day1/exercises.ipynb would be in the learners' folder, "
      + "so learners would get solutions\n"
    asked = each("", "--for instructor")
    expect run_command("index.ipynb day1/exercises.ipynb --out ed --keep-folders {asked}")
      == CommandResult { exit_code: 2, stderr }
    expect saved_paths() == before
  })
}

test "learner/ may be inside instructor/, away from the kept folders" with scenarios {
  with_workshop(() => {
    write_file("ed/instructor/day/other", "")
    make_link("ed/learner", "instructor/day")
    expect run_command("day1/exercises.ipynb --out ed --keep-folders") == CommandResult {}
    expect read_file("ed/instructor/day/day1/exercises.ipynb")
      == run_command("day1/exercises.ipynb").stdout
  })
}

test "editions collide if a link makes one folder of two, even a missing one" with scenarios {
  with_workshop(() => {
    (reader, link): (Str, Path) =
      each(("learner", "ed/learner/day2"), ("instructor", "ed/instructor/day2"))
    target: Path = each("day1", "DAY1", "day1/../day1")
    make_link(link, target)
    if each(false, true) { write_file("ed/{reader}/day1/other", "") }
    before = saved_paths()
    stderr = "nbsplit: ed/{reader}/day1/exercises.ipynb and ed/{reader}/day2/exercises.ipynb "
      + "are one file, so those editions would collide\n"
    expect run_command("day1/exercises.ipynb day2/exercises.ipynb --out ed --keep-folders")
      == CommandResult { exit_code: 2, stderr }
    expect saved_paths() == before
  })
}

test "the first repeated name or overwrite is reported, before any collision by a link"
    with scenarios {
  with_workshop(() => {
    write_file("ed/learner/index.ipynb", `{"cells":[]}`)
    make_link("ed/learner/day2", "day1")
    linked = "day1/exercises.ipynb day2/exercises.ipynb ed/learner/index.ipynb"
    (rest, message) = each(
      ("index.ipynb good.ipynb good.ipynb", "would overwrite"),
      ("index.ipynb index.ipynb", "would overwrite"),
      ("good.ipynb good.ipynb index.ipynb", "two notebooks are named good.ipynb"),
      ("INDEX.ipynb index.ipynb", "two notebooks are named index.ipynb"),
      ("good.ipynb", "are one file"),
    )
    result = run_command("{linked} {rest} --out ed --keep-folders")
    expect result.exit_code == 2 and result.stderr.lines().size == 1
    expect result.stderr.contains(message)
  })
}

test "a kept folder's link is followed only if it stays in its edition's folder" with scenarios {
  with_workshop(() => {
    (target, folder, exit_code): (Path, Str, Int) =
      each(("monday", "ed/learner/monday", 0), ("../monday", "ed/monday", 3))
    write_file("{folder}/other", "")
    make_link("ed/learner/day1", target)
    command = "day1/exercises.ipynb day2/exercises.ipynb --out ed --keep-folders"
    expect run_command(command).exit_code == exit_code
    expect (read_file("{folder}/exercises.ipynb") is not none) == (exit_code == 0)
    expect read_file("ed/learner/day2/exercises.ipynb") is not none
  })
}

test "a notebook isn't replaced through a link that needs a new folder" with scenarios {
  with_workshop(() => {
    (link, target, given, rest): (Path, Path, Str, Str) = each(
      ("ed/learner", "instructor/../mine", "ed/mine/exercises.ipynb", ""),
      (
        "ed/learner/day2",
        "day1/../mine",
        "ed/learner/mine/exercises.ipynb",
        "day1/exercises.ipynb day2/exercises.ipynb --keep-folders",
      ),
    )
    write_file(given, `{"cells":[]}`)
    make_link(link, target)
    result = run_command("{given} {rest} --out ed")
    expect read_file(given) == `{"cells":[]}`
    expect result.exit_code == 2 and result.stderr.contains("would overwrite")
  })
}

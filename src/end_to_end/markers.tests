// Runs the command on markers and tags that are nearly right, and on text that resembles them.
import server/scenarios { CommandResult, run_command, write_file }
import ../main { with_tool }
import ../samples { code, notebook_json, prose }

test "a solution whose two markers have the same slip isn't published" with scenarios {
  with_tool(() => {
    (begin, end, exit_code) = each(
      ("# BeginSolution", "# EndSolution", 0),
      ("# BEGIN SOLUTION1", "# END SOLUTION1", 1),
      (`"""BEGIN SOLUTION"""`, `"""END SOLUTION"""`, 1),
      ("**Begin Solution**", "**End Solution**", 1),
      ("# Q1: begin solution", "# Q1: end solution", 1),
    )
    write_file("x", notebook_json([code("{begin}\nsecret\n{end}")]))
    result = run_command("x")
    expect result.exit_code == exit_code and not result.stdout.contains("secret")
  })
}

test "a solution under a labeled marker isn't published" with scenarios {
  with_tool(() => {
    (begin, end) = each(
      ("# Q1BEGIN SOLUTION", "# Q1END SOLUTION"),
      ("    # ここからBEGIN SOLUTION", "    # ここまでEND SOLUTION"),
      ("# Q1: Begin Solution (5 points)", "# Q1: End Solution (5 points)"),
      ("**Begin solution (part a)**", "**End solution (part a)**"),
    )
    write_file("x", notebook_json([prose("# Sums"), code("def f():\n{begin}\nsecret\n{end}")]))
    stderr =
      "nbsplit: x: cell 2, line 2: BEGIN SOLUTION has to be alone in a comment on its own line\n"
    expect run_command("x") == CommandResult { exit_code: 1, stderr }
  })
}

test "a solution that's marked inside a table's row isn't published" with scenarios {
  with_tool(() => {
    row = "| `f(2)` | <!-- BEGIN SOLUTION -->`4`<!-- END SOLUTION --> | `int` |"
    write_file("x", notebook_json([prose(row)]))
    stderr =
      "nbsplit: x: cell 1, line 1: BEGIN SOLUTION has to be alone in a comment on its own line\n"
    expect run_command("x") == CommandResult { exit_code: 1, stderr }
  })
}

test "quotes that hold other words too don't make a marker's words plain text" with scenarios {
  with_tool(() => {
    write_file("x", notebook_json([
      code("print(\"begin solution\")\nprint(\"now begin solution 2\")"),
    ]))
    stderr =
      "nbsplit: x: cell 1, line 2: BEGIN SOLUTION has to be alone in a comment on its own line\n"
    expect run_command("x") == CommandResult { exit_code: 1, stderr }
  })
}

test "a solution under a misremembered marker isn't published" with scenarios {
  with_tool(() => {
    (cell, line) = each(
      (code("x = 1\n# SOLUTION START\ny = 42\n# SOLUTION END"), 2),
      (code("# START SOLUTION\ny = 42\n# STOP SOLUTION"), 1),
      (prose("Why?\n\n[//]: # \"BEGIN SOLUTION\"\n\nIt is even.\n\n[//]: # \"END SOLUTION\""), 3),
    )
    write_file("x", notebook_json([cell]))
    stderr = "nbsplit: x: cell 1, line {line}: this isn't a marker: write BEGIN SOLUTION instead, "
      + "alone in a comment (in Markdown, <!-- BEGIN SOLUTION -->)\n"
    expect run_command("x") == CommandResult { exit_code: 1, stderr }
  })
}

test "a solution whose tag runs into another isn't published" with scenarios {
  with_tool(() => {
    write_file("x", notebook_json([code("y = 42", ["solution, hint"])]))
    stderr = `nbsplit: x: cell 1: the tag "solution, hint" marks nothing: `
      + "write \"solution\" as a tag of its own instead\n"
    expect run_command("x") == CommandResult { exit_code: 1, stderr }
  })
}

test "prose that resembles a marker, or quotes one, is passed on" with scenarios {
  with_tool(() => {
    text = prose(
      "## BACKEND SOLUTION\nWe want an end-to-end solution. Now begin optional work.\n\n"
        + "Write `# BEGIN SOLUTION` above an answer."
    )
    write_file("x", notebook_json([text, code("# Begin Solution\nx = 42\n# End Solution")]))
    expect run_command("x")
      == CommandResult { stdout: samples.printed([text, code("...  # YOUR CODE HERE")]) }
  })
}

test "other words mark nothing, and aren't refused" with scenarios {
  with_tool(() => {
    cell = code("# start from the last solution\nstart = solution[0]\nsolution.end()", ["answer"])
    write_file("x", notebook_json([cell]))
    expect run_command("x") == CommandResult { stdout: samples.printed([cell]) }
  })
}

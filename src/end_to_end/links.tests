// Runs the command on notebooks whose links need repair, or a report.
import server/scenarios { run_command, write_file }
import ../main { make_link, with_tool }
import ../samples { code, notebook_json, prose }

test "a link to a removed section is reported, and the edition is still made" with scenarios {
  with_tool(() => {
    write_file("x", notebook_json([prose("[a](#Key)"), prose("# Key", ["solution"])]))
    result = run_command("x")
    expect result.exit_code == 0 and not result.stdout.contains("Key")
    expect result.stderr
      == "nbsplit: x (learner edition): cell 1, line 1: the link to #Key leads to a removed section, so it's now plain text\n"
    expect run_command("x --for instructor").stderr == ""
  })
}

test "each link of a cell is renamed, removed or left alone by itself" with scenarios {
  with_tool(() => {
    targets = prose("<a id=\"fx\"></a>\n# F(x)\n<a id=\"x\"></a>\n# x")
    write_file("x", notebook_json([
      prose("[a](#fx-1) [b](#x-1) [c](#Typo) <a href=\"#Key\">d</a> [e][k]\n\n[k]: #Key"),
      prose("# F(x)\n# x\n# Key", ["hint"]),
      targets,
    ]))
    expected =
      samples.printed([prose("[a](#F%28x%29) [b](#x-1) [c](#Typo) <a>d</a> e\n\n"), targets])
    result = run_command("x --without hints")
    expect result.exit_code == 0 and result.stderr.contains("#x-1 no longer leads to its section")
    expect result.stdout == expected.replace(`"c2"`, `"c3"`)
  })
}

test "a starter's cell can be linked to, and its solution's can't" with scenarios {
  with_tool(() => {
    tags: List<Text> = ["Starter", "keep-output"]
    hint = prose("Use COUNT.", ["hint"])
    write_file("x", notebook_json([
      prose("Write [the query](#cell-id=c2), then see [mine](#cell-id=c4)."),
      code("# %%sql\n# SELECT ____ FROM birds", tags, `{"scrolled":true}`),
      hint,
      code("%%sql\nSELECT COUNT(*) FROM birds", ["solution"]),
    ]))
    result = run_command("x")
    expect result.exit_code == 0 and result.stderr.contains("#cell-id=c4 leads to a removed")
    expect result.stdout == samples.printed([
      prose("Write [the query](#cell-id=c2), then see mine."),
      code("%%sql\nSELECT ____ FROM birds", tags, `{"scrolled":true}`),
      hint,
    ])
  })
}

test "a link that names its own notebook is repaired too" with scenarios {
  with_tool(() => {
    links =
      "[a](caf%C3%A9.ipynb#key) [b](./café.ipynb#key-1) [c](../café.ipynb#key) [d](café.ipynb)"
    write_file("in/café.ipynb", notebook_json([
      prose(links),
      prose("# Key", ["solution"]),
      prose("# Key"),
    ]))
    result = run_command("in/café.ipynb")
    expect result.stdout.contains(
      `"a [b](./café.ipynb#key) [c](../café.ipynb#key) [d](café.ipynb)"`
    )
    expect result.stderr.lines().size == 1
      and result.stderr.contains("to caf%C3%A9.ipynb#key leads to a removed")
  })
}

test "a link that comes back to its own notebook through a folder is repaired" with scenarios {
  with_tool(() => {
    links =
      "[key](../day1/ex.ipynb#Key) [more](../day1/ex.ipynb#notes-1) [next](../day2/ex.ipynb#Key)"
    write_file("day1/ex.ipynb", notebook_json([
      prose(links),
      prose("## Key\n## Notes", ["hint"]),
      prose("## Notes"),
    ]))
    result = run_command("day1/ex.ipynb --without hints")
    expect result.stdout.contains(
      `"key [more](../day1/ex.ipynb#notes) [next](../day2/ex.ipynb#Key)"`
    )
    expect result.exit_code == 0 and result.stderr.lines().size == 1
    expect result.stderr.contains("to ../day1/ex.ipynb#Key leads to a removed section")
  })
}

test "a link may name a folder that the command line doesn't, or that's a symbolic link"
    with scenarios {
  with_tool(() => {
    (given, path) = each(("store/x", "../../here/store/x"), ("w/day1/x", "../day1/x"))
    write_file("store/x", notebook_json([prose("[a]({path}#Key)"), prose("# Key", ["hint"])]))
    make_link("w/day1", "../store")
    expect run_command("{given} --without hints").stdout == samples.printed([prose("a")])
  })
}

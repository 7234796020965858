// These tests run the real main on a simulated machine. They try its options, its reports and what
// a failure leaves behind. The tests of its parts, and those in end_to_end/, use the same helpers.
import file_details
import server/scenarios {
  CommandResult, check_all_or_nothing, check_concurrent, main_host, read_file, run_command,
  start_command, write_file,
}
import ./samples { code, notebook_json, prose }

pub fn with_tool(scene: fn()) {
  scenarios.run(main, autostart: false, () => {
    write_file("empty.ipynb", `{"cells":[]}`)
    write_file("good.ipynb", notebook_json([
      code("secret", ["solution"]),
      prose("a nudge", ["hint"]),
    ]))
    write_file("bad.ipynb", notebook_json([code("# BEGIN SOLUTION\nsecret")]))
    scene()
  })
}

const exercise = "# BEGIN HINT\n# Add one.\n# END HINT\n# BEGIN SOLUTION\ny = x + 1\n# END SOLUTION"

fn with_workshop(scene: fn()) {
  with_tool(() => {
    write_file("index.ipynb", notebook_json([
      prose("[Day 1](day1/exercises.ipynb) and [day 2](day2/exercises.ipynb)"),
    ]))
    write_file("day1/exercises.ipynb", notebook_json([
      prose("# Day 1\n\n[Next](../day2/exercises.ipynb)"),
      code("# BEGIN SOLUTION\nx = 1\n# END SOLUTION"),
    ]))
    write_file("day2/exercises.ipynb", notebook_json([
      prose("# Day 2\n\n[Back](../day1/exercises.ipynb)"),
      code(exercise),
    ]))
    write_file("day1/birds.csv", "")
    scene()
  })
}

// The paths of the files and folders in ed/.
fn saved_paths() -> List<Text> {
  main_host().run_function(() => {
    if not io.exists("ed") { return [] }
    io.walk("ed", _ => true).map(entry => copy entry.name).sorted()
  })
}

pub fn make_link(link: Path, target: Path) {
  write_file("{link.display().cut_last('/').0}/other", "")  // This makes the link's folder.
  main_host().run_function(() => file_details.make_symlink(target, link))
}

test "a notebook is printed" with scenarios {
  with_tool(() => {
    expect run_command("empty.ipynb") == CommandResult { stdout: "\{\n \"cells\": []\n}\n" }
  })
}

const example: [u8] = embed "../examples/averages.ipynb"

// A thorough run damages this file too.
test "the example lesson is split" with scenarios {
  with_tool(() => {
    write_file("averages.ipynb", example)
    result = run_command("averages.ipynb")
    expect result.exit_code == 0 and result.stderr.contains("#Why-it-works leads to a removed")
    expect result.stdout.contains("YOUR CODE HERE") and not result.stdout.contains("sum(values)")
    expect result.stdout.contains(`"ordered = ____`) and not result.stdout.contains("sorted")
    expect result.stdout.count("*Your answer here.*") == 1 and not result.stdout.contains("rises")
  })
}

test "README.md's examples run as shown" with scenarios {
  with_tool(() => {
    (option, folder) = each(("", ""), ("--keep-folders", "examples/"))
    write_file("examples/averages.ipynb", example)
    stderr = "nbsplit: examples/averages.ipynb (learner edition): cell 1, line 3: "
      + "the link to #Why-it-works leads to a removed section, so it's now plain text\n"
    expect run_command("examples/averages.ipynb --out tmp/editions {option}")
      == CommandResult { stderr }
    for reader in Reader.all {
      expect read_file("tmp/editions/{reader.name}/{folder}averages.ipynb") is not none
    }
  })
}

test "the options choose the edition, which is the learner's by default" with scenarios {
  with_tool(() => {
    learner = run_command("good.ipynb").stdout
    expect learner.contains("a nudge") and not learner.contains("secret")
    expect not run_command("good.ipynb --without hints").stdout.contains("a nudge")
    instructor = run_command("good.ipynb --for instructor --without hints").stdout
    expect instructor.contains("a nudge") and instructor.contains("secret")
    expect run_command("good.ipynb --for nobody").exit_code == 2
  })
}

test "only one edition can be printed" with scenarios {
  with_tool(() => {
    result =
      run_command(each("good.ipynb empty.ipynb", "good.ipynb --for learner --for instructor"))
    expect result.exit_code == 2
      and result.stdout == ""
      and result.stderr.contains("--out is needed")
  })
}

test "--keep-folders needs --out, and is in the help" with scenarios {
  with_workshop(() => {
    result = run_command("day1/exercises.ipynb {each("", "index.ipynb")} --keep-folders")
    expect result.exit_code == 2 and result.stdout == ""
    expect result.stderr.contains("--keep-folders needs --out")
    expect run_command("--help").stdout.contains("--keep-folders")
  })
}

test "nothing is printed for a notebook with a bad marker" with scenarios {
  with_tool(() => {
    stderr = "nbsplit: bad.ipynb: cell 1, line 1: BEGIN SOLUTION is never closed\n"
    expect run_command("bad.ipynb --for {each("learner", "instructor")}")
      == CommandResult { exit_code: 1, stderr }
  })
}

test "a file that's missing or isn't a notebook is reported" with scenarios {
  with_tool(() => {
    expect run_command("x")
      == CommandResult { exit_code: 2, stderr: "nbsplit: x: no such file or folder\n" }
    write_file("x", `{"nbformat":3}`)
    expect run_command("x") == CommandResult {
      exit_code: 1,
      stderr: "nbsplit: x: not a notebook: \"nbformat\": must be 4\n",
    }
  })
}

test "a reader that goes away ends the tool with 141" with scenarios {
  with_tool(() => {
    process = start_command("empty.ipynb")
    process.close_output()
    expect process.wait_for_exit(1m) == 141
  })
}

test "a bad notebook gets no edition, and the others still do" with scenarios {
  with_tool(() => {
    expect run_command("bad.ipynb good.ipynb --out o").exit_code == 1
    for reader in ["learner", "instructor"] {
      expect read_file("o/{reader}/bad.ipynb") is none
      expect read_file("o/{reader}/good.ipynb") is not none
    }

    expect run_command("missing.ipynb bad.ipynb --out o").exit_code == 2
  })
}

test "markers that cross between cells are reported, and the next notebook is saved"
    with scenarios {
  with_tool(() => {
    write_file("crossed", notebook_json([
      code("# BEGIN SOLUTION\n# BEGIN HINT\nx = 42"),
      code("# END SOLUTION\n# END HINT"),
    ]))
    stderr =
      "nbsplit: crossed: cell 2, line 1: END SOLUTION crosses the BEGIN HINT at cell 1, line 2\n"
    expect run_command("crossed good.ipynb --out ed") == CommandResult { exit_code: 1, stderr }
    expect saved_paths() == ["instructor", "instructor/good.ipynb", "learner", "learner/good.ipynb"]

    stdout =
      samples.printed([code("...  # YOUR CODE HERE", ["solution"]), prose("a nudge", ["hint"])])
    expect run_command("ed/learner/good.ipynb --for instructor") == CommandResult { stdout }
  })
}

test "a notebook that's refused leaves its earlier editions as they were" with scenarios {
  with_tool(() => {
    expect run_command("good.ipynb --out o").exit_code == 0
    earlier = Reader.all.map(reader => read_file("o/{reader.name}/good.ipynb"))
    ending = each("# END HINT", "# END SOLUTION\n# END HINT", "# END HINT\nx  # END SOLUTION")
    write_file("good.ipynb", notebook_json([code("# BEGIN SOLUTION\n# BEGIN HINT"), code(ending)]))
    expect run_command("good.ipynb --out o").exit_code == 1
    expect Reader.all.map(reader => read_file("o/{reader.name}/good.ipynb")) == earlier
  })
}

test "a refused notebook's earlier edition is reported" with scenarios {
  with_tool(() => {
    earlier = samples.printed([code("y = 42")])
    write_file("out/learner/a.ipynb", earlier)
    write_file("a.ipynb", notebook_json([code("# BEGIN SOLUTION\ny = 42")]))
    stderr = "nbsplit: a.ipynb: cell 1, line 1: BEGIN SOLUTION is never closed\n"
      + "nbsplit: out/learner/a.ipynb is from an earlier run, and may be out of date\n"
    expect run_command("a.ipynb --out out") == CommandResult { exit_code: 1, stderr }
    expect read_file("out/learner/a.ipynb") == earlier
  })
}

test "each earlier edition that was asked for is named after its notebook's error" with scenarios {
  with_tool(() => {
    write_file("in/text", "not JSON")
    write_file("tagged", notebook_json([code("secret", ["solution hint"])]))
    (file, name) = each(
      ("bad.ipynb", "bad.ipynb"),
      ("tagged", "tagged"),
      ("in/text", "text"),
      ("in/missing", "missing"),
    )
    asked: List<Reader> = each([:instructor], [:learner], [:instructor, :learner])
    existing: List<Reader> = each([], [:instructor], [:learner], [:instructor, :learner])
    for reader in existing {
      write_file("o/{reader.name}/{name}", "earlier")
      write_file("o/{reader.name}/good.ipynb", "earlier")
    }

    var expected = run_command(file)
    for reader in asked.filter(reader => existing.has(reader)) {
      expected.stderr += "nbsplit: o/{reader.name}/{name} is from an earlier run, and may be out of date\n"
    }

    choices = asked.map(reader => "--for {reader.name}").join(" ")
    expect run_command("{file} good.ipynb --out {each("o", "o/")} {choices}") == expected
    for reader in existing { expect read_file("o/{reader.name}/{name}") == "earlier" }
  })
}

test "with --keep-folders, the earlier editions are those at the kept path" with scenarios {
  with_tool(() => {
    write_file("week1/day1/a.ipynb", notebook_json([code("# BEGIN SOLUTION\ny = 42")]))
    for path in ["learner/week1/day1", "instructor/week1/day1", "learner"] {
      write_file("ed/{path}/a.ipynb", "earlier")
    }

    given = each("week1/day1/a.ipynb", "./week1//day1/a.ipynb")
    stderr = "nbsplit: {given}: cell 1, line 1: BEGIN SOLUTION is never closed\n"
      + "nbsplit: ed/learner/week1/day1/a.ipynb is from an earlier run, and may be out of date\n"
    expect run_command("{given} --for learner --out {each("ed", "ed/")} --keep-folders")
      == CommandResult { exit_code: 1, stderr }
    expect read_file("ed/learner/week1/day1/a.ipynb") == "earlier"
  })
}

test "a link to a file is an earlier edition, but a folder isn't" with scenarios {
  with_tool(() => {
    write_file("o/instructor/bad.ipynb/other", "")
    write_file("o/kept", "earlier")
    make_link("o/learner/bad.ipynb", "../kept")
    result = run_command("bad.ipynb --out o")
    expect result.exit_code == 1
    expect result.stderr.lines().filter(line => line.contains("earlier run"))
      == ["nbsplit: o/learner/bad.ipynb is from an earlier run, and may be out of date"]
  })
}

test "whatever fails, an edition is the old one or the new one" with scenarios {
  with_tool(() => {
    expect run_command("good.ipynb --out o").exit_code == 0
    check_all_or_nothing("good.ipynb --out o --for learner --without hints")
  })
}

test "whatever fails, an edition in a kept folder is the old one or the new one" with scenarios {
  with_workshop(() => {
    command = "day2/exercises.ipynb --out ed --keep-folders --for learner"
    expect run_command(command).exit_code == 0
    check_all_or_nothing("{command} --without hints")
  })
}

test "two runs at once act as if one ran after the other" with scenarios {
  with_tool(() => check_concurrent("good.ipynb --out o", "good.ipynb --out o --without hints"))
}

test "two runs at once can make the same folders" with scenarios {
  with_workshop(() => {
    command = "day2/exercises.ipynb --out ed --keep-folders"
    check_concurrent(command, "{command} --without hints")
  })
}

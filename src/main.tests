// These tests run the real main on a simulated machine.
import file_details
import server/scenarios {
  CommandResult, check_all_or_nothing, check_concurrent, main_host, read_file, run_command,
  start_command, write_file,
}
import ./samples { code, notebook_json, prose, written_in }

pub fn with_tool(scene: fn()) {
  scenarios.run(main, autostart: false, () => {
    write_file("empty.ipynb", `{"cells":[]}`)
    write_file("good.ipynb", notebook_json([
      code("secret", ["solution"]),
      prose("a nudge", ["hint"]),
    ]))
    write_file("bad.ipynb", notebook_json([code("# BEGIN SOLUTION\nsecret")]))
    scene()
  })
}

pub fn make_link(link: Path, target: Path) {
  write_file("{link.display().cut_last('/').0}/other", "")  // This makes the link's folder.
  main_host().run_function(() => file_details.make_symlink(target, link))
}

test "a notebook is printed" with scenarios {
  with_tool(() => {
    expect run_command("empty.ipynb") == CommandResult { stdout: "\{\n \"cells\": []\n}\n" }
  })
}

const example: [u8] = embed "../examples/averages.ipynb"

// A thorough run damages this file too.
test "the example lesson is split" with scenarios {
  with_tool(() => {
    write_file("averages.ipynb", example)
    result = run_command("averages.ipynb")
    expect result.exit_code == 0 and result.stderr.contains("#Why-it-works leads to a removed")
    expect result.stdout.contains("YOUR CODE HERE") and not result.stdout.contains("sum(values)")
    expect result.stdout.contains(`"ordered = ____`) and not result.stdout.contains("sorted")
    expect result.stdout.count("*Your answer here.*") == 1 and not result.stdout.contains("rises")
  })
}

test "the options choose the edition, which is the learner's by default" with scenarios {
  with_tool(() => {
    learner = run_command("good.ipynb").stdout
    expect learner.contains("a nudge") and not learner.contains("secret")
    expect not run_command("good.ipynb --without hints").stdout.contains("a nudge")
    instructor = run_command("good.ipynb --for instructor --without hints").stdout
    expect instructor.contains("a nudge") and instructor.contains("secret")
    expect run_command("good.ipynb --for nobody").exit_code == 2
  })
}

test "nothing is printed for a notebook with a bad marker" with scenarios {
  with_tool(() => {
    stderr = "nbsplit: bad.ipynb: cell 1, line 1: BEGIN SOLUTION is never closed\n"
    expect run_command("bad.ipynb --for {each("learner", "instructor")}")
      == CommandResult { exit_code: 1, stderr }
  })
}

test "a file that's missing or isn't a notebook is reported" with scenarios {
  with_tool(() => {
    expect run_command("x")
      == CommandResult { exit_code: 2, stderr: "nbsplit: x: no such file or folder\n" }
    write_file("x", `{"nbformat":3}`)
    expect run_command("x") == CommandResult {
      exit_code: 1,
      stderr: "nbsplit: x: not a notebook: \"nbformat\": must be 4\n",
    }
  })
}

test "a reader that goes away ends the tool with 141" with scenarios {
  with_tool(() => {
    process = start_command("empty.ipynb")
    process.close_output()
    expect process.wait_for_exit(1m) == 141
  })
}

test "--out saves both editions, or just the one that's asked for" with scenarios {
  with_tool(() => {
    expect run_command("good.ipynb --out both") == CommandResult {}
    for reader in ["learner", "instructor"] {
      expect read_file("both/{reader}/good.ipynb")
        == run_command("good.ipynb --for {reader}").stdout
    }

    expect run_command("good.ipynb --out one --for learner") == CommandResult {}
    expect read_file("one/learner/good.ipynb") == read_file("both/learner/good.ipynb")
    expect read_file("one/instructor/good.ipynb") is none
  })
}

test "a bad notebook gets no edition, and the others still do" with scenarios {
  with_tool(() => {
    expect run_command("bad.ipynb good.ipynb --out o").exit_code == 1
    for reader in ["learner", "instructor"] {
      expect read_file("o/{reader}/bad.ipynb") is none
      expect read_file("o/{reader}/good.ipynb") is not none
    }

    expect run_command("missing.ipynb bad.ipynb --out o").exit_code == 2
  })
}

test "markers that cross between cells are reported, and the next notebook is saved"
    with scenarios {
  with_tool(() => {
    write_file("crossed", notebook_json([
      code("# BEGIN SOLUTION\n# BEGIN HINT\nx = 42"),
      code("# END SOLUTION\n# END HINT"),
    ]))
    stderr =
      "nbsplit: crossed: cell 2, line 1: END SOLUTION crosses the BEGIN HINT at cell 1, line 2\n"
    expect run_command("crossed good.ipynb --out ed") == CommandResult { exit_code: 1, stderr }
    expect saved_paths() == ["instructor", "instructor/good.ipynb", "learner", "learner/good.ipynb"]

    stdout =
      samples.printed([code("...  # YOUR CODE HERE", ["solution"]), prose("a nudge", ["hint"])])
    expect run_command("ed/learner/good.ipynb --for instructor") == CommandResult { stdout }
  })
}

test "only one edition can be printed" with scenarios {
  with_tool(() => {
    result =
      run_command(each("good.ipynb empty.ipynb", "good.ipynb --for learner --for instructor"))
    expect result.exit_code == 2
      and result.stdout == ""
      and result.stderr.contains("--out is needed")
  })
}

test "an edition never overwrites a given notebook, or another edition" with scenarios {
  with_tool(() => {
    expect run_command("good.ipynb --out o").exit_code == 0
    write_file("o/learner/good.ipynb", `{"cells":[]}`)
    result = run_command("o/learner/good.ipynb empty.ipynb --out ./o")
    expect result.exit_code == 2 and result.stderr.contains("would overwrite")
    expect read_file("o/learner/good.ipynb") == `{"cells":[]}`
    expect read_file("o/learner/empty.ipynb") is none

    clash = run_command("good.ipynb o/learner/good.ipynb --out p")
    expect clash.exit_code == 2 and clash.stderr.contains("two notebooks are named good.ipynb")
    expect read_file("p/learner/good.ipynb") is none
  })
}

test "neither edition replaces its own notebook" with scenarios {
  with_tool(() => {
    path = "o/{each("learner", "instructor")}/a.ipynb"
    write_file(path, `{"cells":[]}`)
    expect run_command("empty.ipynb {path} --out {each("o", "o/", "o/../o")}").exit_code == 2
    expect read_file(path) == `{"cells":[]}`
    expect read_file("o/instructor/empty.ipynb") is none
  })
}

test "nothing is saved if a later notebook would be overwritten" with scenarios {
  with_tool(() => {
    write_file("ed/learner/a.ipynb", notebook_json([code("x = 42", ["solution"])]))
    stderr = "nbsplit: the learner edition of ed/learner/a.ipynb "
      + "would overwrite a notebook that was given\n"
    expect run_command("good.ipynb ed/learner/a.ipynb --out ed")
      == CommandResult { exit_code: 2, stderr }
    expect saved_paths() == ["learner", "learner/a.ipynb"]
  })
}

test "names that differ only in case collide" with scenarios {
  with_tool(() => {
    write_file("other/GOOD.ipynb", `{"cells":[]}`)
    expect run_command("good.ipynb other/GOOD.ipynb --out o").exit_code == 2
    expect read_file("o/learner/good.ipynb") is none
  })
}

test "nothing is saved if the instructor's folder is a link to the learners'" with scenarios {
  with_tool(() => {
    write_file(each("o/learner/other", "o/other"), "")
    main_host().run_function(() => file_details.make_symlink("learner", "o/instructor"))
    stderr = "nbsplit: o/instructor and o/learner are one folder, so learners would get solutions\n"
    expect run_command("good.ipynb --out o {each("--for instructor", "--for learner", "")}")
      == CommandResult { exit_code: 2, stderr }
    expect read_file("o/learner/good.ipynb") is none
  })
}

test "a link in another case is refused on a disk that ignores case" with scenarios {
  with_tool(() => {
    main_host().edit_disk(disk => { disk.ignores_case = true })
    write_file("o/other", "")
    main_host().run_function(() => file_details.make_symlink("Instructor", "o/learner"))
    expect run_command("good.ipynb --out o").exit_code == 2
    expect read_file("o/instructor/good.ipynb") is none
  })
}

test "a notebook that's refused leaves its earlier editions as they were" with scenarios {
  with_tool(() => {
    expect run_command("good.ipynb --out o").exit_code == 0
    earlier = Reader.all.map(reader => read_file("o/{reader.name}/good.ipynb"))
    ending = each("# END HINT", "# END SOLUTION\n# END HINT", "# END HINT\nx  # END SOLUTION")
    write_file("good.ipynb", notebook_json([code("# BEGIN SOLUTION\n# BEGIN HINT"), code(ending)]))
    expect run_command("good.ipynb --out o").exit_code == 1
    expect Reader.all.map(reader => read_file("o/{reader.name}/good.ipynb")) == earlier
  })
}

test "a refused notebook's earlier edition is reported" with scenarios {
  with_tool(() => {
    earlier = samples.printed([code("y = 42")])
    write_file("out/learner/a.ipynb", earlier)
    write_file("a.ipynb", notebook_json([code("# BEGIN SOLUTION\ny = 42")]))
    stderr = "nbsplit: a.ipynb: cell 1, line 1: BEGIN SOLUTION is never closed\n"
      + "nbsplit: out/learner/a.ipynb is from an earlier run, and may be out of date\n"
    expect run_command("a.ipynb --out out") == CommandResult { exit_code: 1, stderr }
    expect read_file("out/learner/a.ipynb") == earlier
  })
}

test "each earlier edition that was asked for is named after its notebook's error" with scenarios {
  with_tool(() => {
    write_file("in/text", "not JSON")
    write_file("tagged", notebook_json([code("secret", ["solution hint"])]))
    (file, name) = each(
      ("bad.ipynb", "bad.ipynb"),
      ("tagged", "tagged"),
      ("in/text", "text"),
      ("in/missing", "missing"),
    )
    asked: List<Reader> = each([:instructor], [:learner], [:instructor, :learner])
    existing: List<Reader> = each([], [:instructor], [:learner], [:instructor, :learner])
    for reader in existing {
      write_file("o/{reader.name}/{name}", "earlier")
      write_file("o/{reader.name}/good.ipynb", "earlier")
    }

    var expected = run_command(file)
    for reader in asked.filter(reader => existing.has(reader)) {
      expected.stderr += "nbsplit: o/{reader.name}/{name} is from an earlier run, and may be out of date\n"
    }

    choices = asked.map(reader => "--for {reader.name}").join(" ")
    expect run_command("{file} good.ipynb --out {each("o", "o/")} {choices}") == expected
    for reader in existing { expect read_file("o/{reader.name}/{name}") == "earlier" }
  })
}

test "a link to a file is an earlier edition, but a folder isn't" with scenarios {
  with_tool(() => {
    write_file("o/instructor/bad.ipynb/other", "")
    write_file("o/learner/other", "")
    write_file("o/kept", "earlier")
    main_host().run_function(() => file_details.make_symlink("../kept", "o/learner/bad.ipynb"))
    result = run_command("bad.ipynb --out o")
    expect result.exit_code == 1
    expect result.stderr.lines().filter(line => line.contains("earlier run"))
      == ["nbsplit: o/learner/bad.ipynb is from an earlier run, and may be out of date"]
  })
}

test "a folder that can't be made is reported" with scenarios {
  with_tool(() => {
    expect run_command("good.ipynb --out empty.ipynb").exit_code == 3
  })
}

test "whatever fails, an edition is the old one or the new one" with scenarios {
  with_tool(() => {
    expect run_command("good.ipynb --out o").exit_code == 0
    check_all_or_nothing("good.ipynb --out o --for learner --without hints")
  })
}

test "two runs at once act as if one ran after the other" with scenarios {
  with_tool(() => check_concurrent("good.ipynb --out o", "good.ipynb --out o --without hints"))
}

const exercise = "# BEGIN HINT\n# Add one.\n# END HINT\n# BEGIN SOLUTION\ny = x + 1\n# END SOLUTION"

fn with_workshop(scene: fn()) {
  with_tool(() => {
    write_file("index.ipynb", notebook_json([
      prose("[Day 1](day1/exercises.ipynb) and [day 2](day2/exercises.ipynb)"),
    ]))
    write_file("day1/exercises.ipynb", notebook_json([
      prose("# Day 1\n\n[Next](../day2/exercises.ipynb)"),
      code("# BEGIN SOLUTION\nx = 1\n# END SOLUTION"),
    ]))
    write_file("day2/exercises.ipynb", notebook_json([
      prose("# Day 2\n\n[Back](../day1/exercises.ipynb)"),
      code(exercise),
    ]))
    write_file("day1/birds.csv", "")
    scene()
  })
}

// The paths of the files and folders in ed/.
fn saved_paths() -> List<Text> {
  main_host().run_function(() => {
    if not io.exists("ed") { return [] }
    io.walk("ed", _ => true).map(entry => copy entry.name).sorted()
  })
}

test "--keep-folders saves each edition at its notebook's path" with scenarios {
  with_workshop(() => {
    given = "index.ipynb ./day1/exercises.ipynb day2//exercises.ipynb"
    expect run_command("{given} --out ed --keep-folders --without hints") == CommandResult {}
    expect read_file("ed/learner/day2/exercises.ipynb") == samples.printed([
      prose("# Day 2\n\n[Back](../day1/exercises.ipynb)"),
      code("...  # YOUR CODE HERE"),
    ])

    below = ["", "/day1", "/day1/exercises.ipynb", "/day2", "/day2/exercises.ipynb", "/index.ipynb"]
    expect saved_paths() == Reader.all.flat_map(reader => below.map(path => reader.name + path))
    for reader in Reader.all {
      for path in ["index.ipynb", "day1/exercises.ipynb", "day2/exercises.ipynb"] {
        expect read_file("ed/{reader.name}/{path}")
          == run_command("{path} --for {reader.name} --without hints").stdout
      }
    }
  })
}

test "an edition has the same contents and reports with --keep-folders" with scenarios {
  with_tool(() => {
    links = "[a](a.ipynb#key) [b](#key-1) [c](w/d/a.ipynb#key) [d](../d/a.ipynb#key)"
    write_file("w/d/a.ipynb", notebook_json([
      prose(links),
      prose("# Key", ["solution"]),
      prose("# Key", ["optional"]),
      code(exercise),
    ]))
    reader = each("learner", "instructor")
    command = "{each("w/d", "./w//d/.", "w/d/../d")}/a.ipynb --for {reader} "
      + each("", "--without hints", "--without optional")
    expect run_command("{command} --out ed --keep-folders") == run_command("{command} --out flat")
    expect saved_paths() == ["", "/w", "/w/d", "/w/d/a.ipynb"].map(path => reader + path)
    expect read_file("ed/{reader}/w/d/a.ipynb") == read_file("flat/{reader}/a.ipynb")
  })
}

test "no folder is made for a notebook that's refused or can't be read" with scenarios {
  with_workshop(() => {
    write_file("day3/a.ipynb", notebook_json([code("# BEGIN SOLUTION\ny = 42")]))
    (path, exit_code) = each(("day3/a.ipynb", 1), ("day4/a.ipynb", 2), ("day3/", 2), ("day3/..", 2))
    expect run_command("{path} index.ipynb --out ed --keep-folders").exit_code == exit_code
    expect saved_paths()
      == ["instructor", "instructor/index.ipynb", "learner", "learner/index.ipynb"]
  })
}

test "with --keep-folders, the earlier editions are those at the kept path" with scenarios {
  with_tool(() => {
    write_file("week1/day1/a.ipynb", notebook_json([code("# BEGIN SOLUTION\ny = 42")]))
    for path in ["learner/week1/day1", "instructor/week1/day1", "learner"] {
      write_file("ed/{path}/a.ipynb", "earlier")
    }

    given = each("week1/day1/a.ipynb", "./week1//day1/a.ipynb")
    stderr = "nbsplit: {given}: cell 1, line 1: BEGIN SOLUTION is never closed\n"
      + "nbsplit: ed/learner/week1/day1/a.ipynb is from an earlier run, and may be out of date\n"
    expect run_command("{given} --for learner --out {each("ed", "ed/")} --keep-folders")
      == CommandResult { exit_code: 1, stderr }
    expect read_file("ed/learner/week1/day1/a.ipynb") == "earlier"
  })
}

test "the same path twice collides, and so does the same name without the option" with scenarios {
  with_workshop(() => {
    write_file("Day1/exercises.ipynb", `{"cells":[]}`)
    (rest, name) = each(
      ("./Day1/exercises.ipynb --keep-folders", "Day1/exercises.ipynb"),
      ("day1//exercises.ipynb --keep-folders", "day1/exercises.ipynb"),
      ("day2/../day1/exercises.ipynb --keep-folders", "day1/exercises.ipynb"),
      ("day2/exercises.ipynb", "exercises.ipynb"),
    )
    stderr = "nbsplit: two notebooks are named {name}, so their editions would collide\n"
    expect run_command("index.ipynb day1/exercises.ipynb {rest} --out ed")
      == CommandResult { exit_code: 2, stderr }
    expect saved_paths().is_empty()
  })
}

test "with --keep-folders, a path can't be absolute or leave the current folder" with scenarios {
  with_workshop(() => {
    path = each("/workshop/day1/exercises.ipynb", "../a", "../learner/a", "day1/../../a")
    result = run_command("index.ipynb {path} --out ed --keep-folders")
    expect result.exit_code == 2 and saved_paths().is_empty()
    expect result.stderr.starts_with(
      "nbsplit: {path}: with --keep-folders, the path has to be relative"
    )
  })
}

test "--keep-folders needs --out, and is in the help" with scenarios {
  with_workshop(() => {
    result = run_command("day1/exercises.ipynb {each("", "index.ipynb")} --keep-folders")
    expect result.exit_code == 2 and result.stdout == ""
    expect result.stderr.contains("--keep-folders needs --out")
    expect run_command("--help").stdout.contains("--keep-folders")
  })
}

test "with --keep-folders, an edition doesn't replace another notebook" with scenarios {
  with_workshop(() => {
    path = "ed/{each("learner", "instructor")}/day1/exercises.ipynb"
    write_file(path, `{"cells":[]}`)
    before = saved_paths()
    result = run_command("index.ipynb day1/exercises.ipynb {path} --out ed --keep-folders")
    expect result.exit_code == 2 and result.stderr.contains("would overwrite")
    expect read_file(path) == `{"cells":[]}` and saved_paths() == before
  })
}

test "whatever fails, an edition in a kept folder is the old one or the new one" with scenarios {
  with_workshop(() => {
    command = "day2/exercises.ipynb --out ed --keep-folders --for learner"
    expect run_command(command).exit_code == 0
    check_all_or_nothing("{command} --without hints")
  })
}

test "two runs at once can make the same folders" with scenarios {
  with_workshop(() => {
    command = "day2/exercises.ipynb --out ed --keep-folders"
    check_concurrent(command, "{command} --without hints")
  })
}

test "a kept folder doesn't take an instructor edition to the learners" with scenarios {
  with_workshop(() => {
    (link, target): (Path, Path) = each(
      ("ed/learner", "instructor/day1"),
      ("ed/learner", "instructor/DAY1"),
      ("ed/instructor/day1", "../learner"),
      ("ed/instructor/day1", "../learner/day1"),
      ("ed/instructor/day1", "../learner/day2"),
      ("ed/learner/day1", "../instructor/day1"),
    )
    make_link(link, target)
    if each(false, true) {
      write_file("ed/{target.display().trim_prefix("../")}/other", "")
    }

    before = saved_paths()
    stderr = "nbsplit: ed/instructor/day1/exercises.ipynb would be in the learners' folder, "
      + "so learners would get solutions\n"
    asked = each("", "--for instructor")
    expect run_command("index.ipynb day1/exercises.ipynb --out ed --keep-folders {asked}")
      == CommandResult { exit_code: 2, stderr }
    expect saved_paths() == before
  })
}

test "learner/ may be inside instructor/, away from the kept folders" with scenarios {
  with_workshop(() => {
    write_file("ed/instructor/day/other", "")
    make_link("ed/learner", "instructor/day")
    expect run_command("day1/exercises.ipynb --out ed --keep-folders") == CommandResult {}
    expect read_file("ed/instructor/day/day1/exercises.ipynb")
      == run_command("day1/exercises.ipynb").stdout
  })
}

test "editions collide if a link makes one folder of two, even a missing one" with scenarios {
  with_workshop(() => {
    (reader, link): (Str, Path) =
      each(("learner", "ed/learner/day2"), ("instructor", "ed/instructor/day2"))
    target: Path = each("day1", "DAY1", "day1/../day1")
    make_link(link, target)
    if each(false, true) { write_file("ed/{reader}/day1/other", "") }
    before = saved_paths()
    stderr = "nbsplit: ed/{reader}/day1/exercises.ipynb and ed/{reader}/day2/exercises.ipynb "
      + "are one file, so those editions would collide\n"
    expect run_command("day1/exercises.ipynb day2/exercises.ipynb --out ed --keep-folders")
      == CommandResult { exit_code: 2, stderr }
    expect saved_paths() == before
  })
}

test "the first repeated name or overwrite is reported, before any collision by a link"
    with scenarios {
  with_workshop(() => {
    write_file("ed/learner/index.ipynb", `{"cells":[]}`)
    make_link("ed/learner/day2", "day1")
    linked = "day1/exercises.ipynb day2/exercises.ipynb ed/learner/index.ipynb"
    (rest, message) = each(
      ("index.ipynb good.ipynb good.ipynb", "would overwrite"),
      ("index.ipynb index.ipynb", "would overwrite"),
      ("good.ipynb good.ipynb index.ipynb", "two notebooks are named good.ipynb"),
      ("INDEX.ipynb index.ipynb", "two notebooks are named index.ipynb"),
      ("good.ipynb", "are one file"),
    )
    result = run_command("{linked} {rest} --out ed --keep-folders")
    expect result.exit_code == 2 and result.stderr.lines().size == 1
    expect result.stderr.contains(message)
  })
}

test "a kept folder's link is followed only if it stays in its edition's folder" with scenarios {
  with_workshop(() => {
    (target, folder, exit_code): (Path, Str, Int) =
      each(("monday", "ed/learner/monday", 0), ("../monday", "ed/monday", 3))
    write_file("{folder}/other", "")
    make_link("ed/learner/day1", target)
    command = "day1/exercises.ipynb day2/exercises.ipynb --out ed --keep-folders"
    expect run_command(command).exit_code == exit_code
    expect (read_file("{folder}/exercises.ipynb") is not none) == (exit_code == 0)
    expect read_file("ed/learner/day2/exercises.ipynb") is not none
  })
}

test "a notebook isn't replaced through a link that needs a new folder" with scenarios {
  with_workshop(() => {
    (link, target, given, rest): (Path, Path, Str, Str) = each(
      ("ed/learner", "instructor/../mine", "ed/mine/exercises.ipynb", ""),
      (
        "ed/learner/day2",
        "day1/../mine",
        "ed/learner/mine/exercises.ipynb",
        "day1/exercises.ipynb day2/exercises.ipynb --keep-folders",
      ),
    )
    write_file(given, `{"cells":[]}`)
    make_link(link, target)
    result = run_command("{given} {rest} --out ed")
    expect read_file(given) == `{"cells":[]}`
    expect result.exit_code == 2 and result.stderr.contains("would overwrite")
  })
}

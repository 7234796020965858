// What refuses a save, rule by rule. These run the command, with the helpers of main.tests.
import server/scenarios { CommandResult, main_host, read_file, run_command, write_file }
import ./samples { code, notebook_json }

// No instructor edition is saved in the learners' folder.

import server/scenarios { CommandResult, main_host, read_file, run_command, write_file }

test "nothing is saved if the instructor's folder is a link to the learners'" with scenarios {
  with_tool(() => {
    if each(true, false) { write_file("o/learner/other", "") }
    make_link("o/instructor", "learner")
    stderr = "nbsplit: o/instructor and o/learner are one folder, so learners would get solutions\n"
    expect run_command("good.ipynb --out o {each("--for instructor", "--for learner", "")}")
      == CommandResult { exit_code: 2, stderr }
    expect read_file("o/learner/good.ipynb") is none
  })
}

test "a link in another case is refused on a disk that ignores case" with scenarios {
  with_tool(() => {
    main_host().edit_disk(disk => { disk.ignores_case = true })
    make_link("o/learner", "Instructor")
    expect run_command("good.ipynb --out o").exit_code == 2
    expect read_file("o/instructor/good.ipynb") is none
  })
}

test "a kept folder doesn't take an instructor edition to the learners" with scenarios {
  with_workshop(() => {
    (link, target): (Path, Path) = each(
      ("ed/learner", "instructor/day1"),
      ("ed/learner", "instructor/DAY1"),
      ("ed/instructor/day1", "../learner"),
      ("ed/instructor/day1", "../learner/day1"),
      ("ed/instructor/day1", "../learner/day2"),
      ("ed/learner/day1", "../instructor/day1"),
    )
    make_link(link, target)
    if each(false, true) {
      write_file("ed/{target.display().trim_prefix("../")}/other", "")
    }

    before = saved_paths()
    stderr = "nbsplit: ed/instructor/day1/exercises.ipynb would be in the learners' folder, "
      + "so learners would get solutions\n"
    asked = each("", "--for instructor")
    expect run_command("index.ipynb day1/exercises.ipynb --out ed --keep-folders {asked}")
      == CommandResult { exit_code: 2, stderr }
    expect saved_paths() == before
  })
}

test "learner/ may be inside instructor/, away from the kept folders" with scenarios {
  with_workshop(() => {
    write_file("ed/instructor/day/other", "")
    make_link("ed/learner", "instructor/day")
    expect run_command("day1/exercises.ipynb --out ed --keep-folders") == CommandResult {}
    expect read_file("ed/instructor/day/day1/exercises.ipynb")
      == run_command("day1/exercises.ipynb").stdout
  })
}

// No notebook that was given is overwritten.

test "an edition never overwrites a given notebook, or another edition" with scenarios {
  with_tool(() => {
    expect run_command("good.ipynb --out o").exit_code == 0
    write_file("o/learner/good.ipynb", `{"cells":[]}`)
    result = run_command("o/learner/good.ipynb empty.ipynb --out ./o")
    expect result.exit_code == 2 and result.stderr.contains("would overwrite")
    expect read_file("o/learner/good.ipynb") == `{"cells":[]}`
    expect read_file("o/learner/empty.ipynb") is none

    clash = run_command("good.ipynb o/learner/good.ipynb --out p")
    expect clash.exit_code == 2 and clash.stderr.contains("two notebooks are named good.ipynb")
    expect read_file("p/learner/good.ipynb") is none
  })
}

test "neither edition replaces its own notebook" with scenarios {
  with_tool(() => {
    path = "o/{each("learner", "instructor")}/a.ipynb"
    write_file(path, `{"cells":[]}`)
    expect run_command("empty.ipynb {path} --out {each("o", "o/", "o/../o")}").exit_code == 2
    expect read_file(path) == `{"cells":[]}`
    expect read_file("o/instructor/empty.ipynb") is none
  })
}

test "nothing is saved if a later notebook would be overwritten" with scenarios {
  with_tool(() => {
    write_file("ed/learner/a.ipynb", notebook_json([code("x = 42", ["solution"])]))
    stderr = "nbsplit: the learner edition of ed/learner/a.ipynb "
      + "would overwrite a notebook that was given\n"
    expect run_command("good.ipynb ed/learner/a.ipynb --out ed")
      == CommandResult { exit_code: 2, stderr }
    expect saved_paths() == ["learner", "learner/a.ipynb"]
  })
}

test "with --keep-folders, an edition doesn't replace another notebook" with scenarios {
  with_workshop(() => {
    path = "ed/{each("learner", "instructor")}/day1/exercises.ipynb"
    write_file(path, `{"cells":[]}`)
    before = saved_paths()
    result = run_command("index.ipynb day1/exercises.ipynb {path} --out ed --keep-folders")
    expect result.exit_code == 2 and result.stderr.contains("would overwrite")
    expect read_file(path) == `{"cells":[]}` and saved_paths() == before
  })
}

test "a notebook isn't replaced through a link that needs a new folder" with scenarios {
  with_workshop(() => {
    (link, target, given, rest): (Path, Path, Str, Str) = each(
      ("ed/learner", "instructor/../mine", "ed/mine/exercises.ipynb", ""),
      (
        "ed/learner/day2",
        "day1/../mine",
        "ed/learner/mine/exercises.ipynb",
        "day1/exercises.ipynb day2/exercises.ipynb --keep-folders",
      ),
    )
    write_file(given, `{"cells":[]}`)
    make_link(link, target)
    result = run_command("{given} {rest} --out ed")
    expect read_file(given) == `{"cells":[]}`
    expect result.exit_code == 2 and result.stderr.contains("would overwrite")
  })
}

// No edition replaces another.

test "names that differ only in case collide" with scenarios {
  with_tool(() => {
    write_file("other/GOOD.ipynb", `{"cells":[]}`)
    expect run_command("good.ipynb other/GOOD.ipynb --out o").exit_code == 2
    expect read_file("o/learner/good.ipynb") is none
  })
}

test "the same path twice collides, and so does the same name without the option" with scenarios {
  with_workshop(() => {
    write_file("Day1/exercises.ipynb", `{"cells":[]}`)
    (rest, name) = each(
      ("./Day1/exercises.ipynb --keep-folders", "Day1/exercises.ipynb"),
      ("day1//exercises.ipynb --keep-folders", "day1/exercises.ipynb"),
      ("day2/../day1/exercises.ipynb --keep-folders", "day1/exercises.ipynb"),
      ("day2/exercises.ipynb", "exercises.ipynb"),
    )
    stderr = "nbsplit: two notebooks are named {name}, so their editions would collide\n"
    expect run_command("index.ipynb day1/exercises.ipynb {rest} --out ed")
      == CommandResult { exit_code: 2, stderr }
    expect saved_paths().is_empty()
  })
}

test "editions collide if a link makes one folder of two, even a missing one" with scenarios {
  with_workshop(() => {
    (reader, link): (Str, Path) =
      each(("learner", "ed/learner/day2"), ("instructor", "ed/instructor/day2"))
    target: Path = each("day1", "DAY1", "day1/../day1")
    make_link(link, target)
    if each(false, true) { write_file("ed/{reader}/day1/other", "") }
    before = saved_paths()
    stderr = "nbsplit: ed/{reader}/day1/exercises.ipynb and ed/{reader}/day2/exercises.ipynb "
      + "are one file, so those editions would collide\n"
    expect run_command("day1/exercises.ipynb day2/exercises.ipynb --out ed --keep-folders")
      == CommandResult { exit_code: 2, stderr }
    expect saved_paths() == before
  })
}

test "the first repeated name or overwrite is reported, before any collision by a link"
    with scenarios {
  with_workshop(() => {
    write_file("ed/learner/index.ipynb", `{"cells":[]}`)
    make_link("ed/learner/day2", "day1")
    linked = "day1/exercises.ipynb day2/exercises.ipynb ed/learner/index.ipynb"
    (rest, message) = each(
      ("index.ipynb good.ipynb good.ipynb", "would overwrite"),
      ("index.ipynb index.ipynb", "would overwrite"),
      ("good.ipynb good.ipynb index.ipynb", "two notebooks are named good.ipynb"),
      ("INDEX.ipynb index.ipynb", "two notebooks are named index.ipynb"),
      ("good.ipynb", "are one file"),
    )
    result = run_command("{linked} {rest} --out ed --keep-folders")
    expect result.exit_code == 2 and result.stderr.lines().size == 1
    expect result.stderr.contains(message)
  })
}

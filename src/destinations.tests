// Where editions are saved. These run the command, with the helpers of main.tests.
import server/scenarios { CommandResult, read_file, run_command, write_file }
import ./samples { code, notebook_json, prose }

test "--out saves both editions, or just the one that's asked for" with scenarios {
  with_tool(() => {
    expect run_command("good.ipynb --out both") == CommandResult {}
    for reader in ["learner", "instructor"] {
      expect read_file("both/{reader}/good.ipynb")
        == run_command("good.ipynb --for {reader}").stdout
    }

    expect run_command("good.ipynb --out one --for learner") == CommandResult {}
    expect read_file("one/learner/good.ipynb") == read_file("both/learner/good.ipynb")
    expect read_file("one/instructor/good.ipynb") is none
  })
}

test "--keep-folders saves each edition at its notebook's path" with scenarios {
  with_workshop(() => {
    given = "index.ipynb ./day1/exercises.ipynb day2//exercises.ipynb"
    expect run_command("{given} --out ed --keep-folders --without hints") == CommandResult {}
    expect read_file("ed/learner/day2/exercises.ipynb") == samples.printed([
      prose("# Day 2\n\n[Back](../day1/exercises.ipynb)"),
      code("...  # YOUR CODE HERE"),
    ])

    below = ["", "/day1", "/day1/exercises.ipynb", "/day2", "/day2/exercises.ipynb", "/index.ipynb"]
    expect saved_paths() == Reader.all.flat_map(reader => below.map(path => reader.name + path))
    for reader in Reader.all {
      for path in ["index.ipynb", "day1/exercises.ipynb", "day2/exercises.ipynb"] {
        expect read_file("ed/{reader.name}/{path}")
          == run_command("{path} --for {reader.name} --without hints").stdout
      }
    }
  })
}

test "an edition has the same contents and reports with --keep-folders" with scenarios {
  with_tool(() => {
    links = "[a](a.ipynb#key) [b](#key-1) [c](w/d/a.ipynb#key) [d](../d/a.ipynb#key)"
    write_file("w/d/a.ipynb", notebook_json([
      prose(links),
      prose("# Key", ["solution"]),
      prose("# Key", ["optional"]),
      code(exercise),
    ]))
    reader = each("learner", "instructor")
    command = "{each("w/d", "./w//d/.", "w/d/../d")}/a.ipynb --for {reader} "
      + each("", "--without hints", "--without optional")
    expect run_command("{command} --out ed --keep-folders") == run_command("{command} --out flat")
    expect saved_paths() == ["", "/w", "/w/d", "/w/d/a.ipynb"].map(path => reader + path)
    expect read_file("ed/{reader}/w/d/a.ipynb") == read_file("flat/{reader}/a.ipynb")
  })
}

test "with --keep-folders, a path can't be absolute or leave the current folder" with scenarios {
  with_workshop(() => {
    path = each("/workshop/day1/exercises.ipynb", "../a", "../learner/a", "day1/../../a")
    result = run_command("index.ipynb {path} --out ed --keep-folders")
    expect result.exit_code == 2 and saved_paths().is_empty()
    expect result.stderr.starts_with(
      "nbsplit: {path}: with --keep-folders, the path has to be relative"
    )
  })
}

test "no folder is made for a notebook that's refused or can't be read" with scenarios {
  with_workshop(() => {
    write_file("day3/a.ipynb", notebook_json([code("# BEGIN SOLUTION\ny = 42")]))
    (path, exit_code) = each(("day3/a.ipynb", 1), ("day4/a.ipynb", 2), ("day3/", 2), ("day3/..", 2))
    expect run_command("{path} index.ipynb --out ed --keep-folders").exit_code == exit_code
    expect saved_paths()
      == ["instructor", "instructor/index.ipynb", "learner", "learner/index.ipynb"]
  })
}

test "a kept folder's link is followed only if it stays in its edition's folder" with scenarios {
  with_workshop(() => {
    (target, folder, exit_code): (Path, Str, Int) =
      each(("monday", "ed/learner/monday", 0), ("../monday", "ed/monday", 3))
    write_file("{folder}/other", "")
    make_link("ed/learner/day1", target)
    command = "day1/exercises.ipynb day2/exercises.ipynb --out ed --keep-folders"
    expect run_command(command).exit_code == exit_code
    expect (read_file("{folder}/exercises.ipynb") is not none) == (exit_code == 0)
    expect read_file("ed/learner/day2/exercises.ipynb") is not none
  })
}

test "a folder that can't be made is reported" with scenarios {
  with_tool(() => {
    expect run_command("good.ipynb --out empty.ipynb").exit_code == 3
  })
}

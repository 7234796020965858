// These tests run the real main on a simulated machine.
import server/scenarios { CommandResult, run_command, start_command, write_file }
import ./samples { code, notebook_json, prose }

fn with_tool(scene: fn()) {
  scenarios.run(main, autostart: false, () => {
    write_file("empty.ipynb", `{"cells":[]}`)
    write_file("good.ipynb", notebook_json([
      code("secret", ["solution"]),
      prose("a nudge", ["hint"]),
    ]))
    write_file("bad.ipynb", notebook_json([code("# BEGIN SOLUTION\nsecret")]))
    scene()
  })
}

test "a notebook is printed" with scenarios {
  with_tool(() => {
    expect run_command("empty.ipynb") == CommandResult { stdout: "\{\n \"cells\": []\n}\n" }
  })
}

test "the options choose the edition, which is the learner's by default" with scenarios {
  with_tool(() => {
    learner = run_command("good.ipynb").stdout
    expect learner.contains("a nudge") and not learner.contains("secret")
    expect not run_command("good.ipynb --without hints").stdout.contains("a nudge")
    instructor = run_command("good.ipynb --for instructor --without hints").stdout
    expect instructor.contains("a nudge") and instructor.contains("secret")
    expect run_command("good.ipynb --for nobody").exit_code == 2
  })
}

test "nothing is printed for a notebook with a bad marker" with scenarios {
  with_tool(() => {
    stderr = "nbsplit: bad.ipynb: cell 1, line 1: BEGIN SOLUTION is never closed\n"
    expect run_command("bad.ipynb --for {each("learner", "instructor")}")
      == CommandResult { exit_code: 1, stderr }
  })
}

test "a file that's missing or isn't a notebook is reported" with scenarios {
  with_tool(() => {
    expect run_command("x")
      == CommandResult { exit_code: 2, stderr: "nbsplit: x: no such file or folder\n" }
    write_file("x", `{"nbformat":3}`)
    expect run_command("x") == CommandResult {
      exit_code: 1,
      stderr: "nbsplit: x: not a notebook: \"nbformat\": must be 4\n",
    }
  })
}

test "a reader that goes away ends the tool with 141" with scenarios {
  with_tool(() => {
    process = start_command("empty.ipynb")
    process.close_output()
    expect process.wait_for_exit(1m) == 141
  })
}

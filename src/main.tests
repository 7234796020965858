// These tests run the real main on a simulated machine.
import server/scenarios { CommandResult, run_command, start_command, write_file }

fn with_tool(scene: fn()) {
  scenarios.run(main, autostart: false, files: [("empty.ipynb", `{"cells":[]}`)], scene)
}

test "a notebook is printed" with scenarios {
  with_tool(() => {
    expect run_command("empty.ipynb") == CommandResult { stdout: "\{\n \"cells\": []\n}\n" }
  })
}

test "a file that's missing or isn't a notebook is reported" with scenarios {
  with_tool(() => {
    expect run_command("x")
      == CommandResult { exit_code: 2, stderr: "nbsplit: x: no such file or folder\n" }
    write_file("x", `{"nbformat":3}`)
    expect run_command("x") == CommandResult {
      exit_code: 1,
      stderr: "nbsplit: x: not a notebook: \"nbformat\": must be 4\n",
    }
  })
}

test "a reader that goes away ends the tool with 141" with scenarios {
  with_tool(() => {
    process = start_command("empty.ipynb")
    process.close_output()
    expect process.wait_for_exit(1m) == 141
  })
}

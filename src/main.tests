// Where the command reads its sheet, and how it exits. Tests of what it prints are in tests/.
import server/scenarios { CommandResult, run_command, start_command }
import ./tests/helpers { example }

with scenarios

const example_report: Str = embed "../examples/thursday.txt"

fn with_tool(scene: fn()) {
  scenarios.run(main, autostart: false, files: [("sheet", example)], scene)
}

test "the example is costed from a file or from standard input" {
  with_tool(() => {
    expect run_command("sheet") == CommandResult { stdout: example_report }
    expect run_command("", input: example) == CommandResult { stdout: example_report }
  })
}

test "a missing file exits with 2" {
  with_tool(() => {
    expect run_command("x")
      == CommandResult { exit_code: 2, stderr: "shoptime: \"x\": no such file or folder\n" }
  })
}

test "a reader that goes away ends the tool with 141" {
  with_tool(() => {
    process = start_command("sheet")
    process.close_output()
    expect process.wait_for_exit(1m) == 141
  })
}

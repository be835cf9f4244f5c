import server/scenarios { CommandResult, run_command }

test "the example prints two hours of labor and eight of the mill" with scenarios {
  scenarios.run(main, autostart: false, () => {
    expect run_command("") == CommandResult { stdout: "512.00\n" }
  })
}

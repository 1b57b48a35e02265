// These tests run the real main on a simulated machine.
import server/scenarios { CommandResult, run_command }

fn with_tool(scene: fn()) {
  files = [("home.csv", "time,kwh,temp_c\n2026-01-31T07:00,1,2\n")]
  scenarios.run(main, autostart: false, files: files.map(x => (x.0, x.1.bytes)), scene)
}

test "a file is read" with scenarios {
  with_tool(() => {
    expect run_command("home.csv") == CommandResult { stdout: "1 hour\n" }
  })
}

test "bad input is named, with its line" with scenarios {
  with_tool(() => {
    expect run_command("-", input: "time,kwh,temp_f\n2026-01-31T07:00,1,-999\n") == CommandResult {
      exit_code: 1,
      stderr: "signature: line 2: temp_f must be blank, or a number from -148 to 158\n",
    }

    expect run_command("x")
      == CommandResult { exit_code: 2, stderr: "signature: \"x\": no such file or folder\n" }
  })
}

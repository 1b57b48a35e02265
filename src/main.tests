// These tests run the real main on a simulated machine.
import server/scenarios { CommandResult, run_command }

// Four days at 5 °C. The second lacks 3 hours, and the third has no rows.
fn short_log() -> Text {
  var text = "time,kwh,temp_c\n"
  for (day, hours) in [(1, 24), (2, 21), (4, 24)] {
    for hour in 0..hours { text.add("2026-01-0{day}T{hour.zero_pad(2)}:00,1,5\n") }
  }

  text
}

fn with_tool(scene: fn()) {
  scenarios.run(main, autostart: false, files: [("short.csv", short_log().bytes)], scene)
}

test "excluded days are counted in a note" with scenarios {
  with_tool(() => {
    expect run_command("short.csv --change 2026-01-04").stdout
      .contains("Excluded 2 days with more than 2 hours missing: 2 before and 0 after.\n")
    expect run_command("short.csv --change 2026-01-03 --max-missing 3").stdout
      .contains("Excluded 1 day with more than 3 hours missing: 0 before and 1 after.\n")
  })
}

test "a change outside the data is refused" with scenarios {
  with_tool(() => {
    expect run_command("short.csv --change 2026-01-05") == CommandResult {
      exit_code: 1,
      stderr: "signature: there's no complete day after the change on 2026-01-05\n",
    }
  })
}

test "bad input is named, with its line" with scenarios {
  with_tool(() => {
    input = "time,kwh,temp_f\n2026-01-31T07:00,1,-999\n"
    expect run_command("- --change 2026-01-04", input: input) == CommandResult {
      exit_code: 1,
      stderr: "signature: line 2: temp_f must be blank, or a number from -148 to 158\n",
    }

    expect run_command("x --change 2026-01-04")
      == CommandResult { exit_code: 2, stderr: "signature: \"x\": no such file or folder\n" }
  })
}

// Input that is refused.
import server/scenarios { CommandResult, run_command }
import ../logs { day_rows, hour_rows, log_of, whole_degrees }
import ../main { with_log }
import ./samples { short_log }

test "bad input is named, with its line" with scenarios {
  with_log(log_of(hour_rows("2026-01-31", 7, 7, "1", -999), "temp_f"), () => {
    expect run_command("log.csv --change 2026-01-04") == CommandResult {
      exit_code: 1,
      stderr: "signature: line 2: temp_f must be blank, or a number from -94 to 158\n",
    }

    expect run_command("x --change 2026-01-04")
      == CommandResult { exit_code: 2, stderr: "signature: \"x\": no such file or folder\n" }
  })
}

test "the marker -99 is a bad row, in either scale" with scenarios {
  (column, cold, mild, range) =
    each(("temp_c", 5, 5, "-70 to 70"), ("temp_f", -94, 41, "-94 to 158"))
  rows = day_rows(List.filled(3, (cold, 1.0)), [(mild, 1.0)])
    + hour_rows("2025-07-02", 0, 0, "1", -99)
    + hour_rows("2025-07-03", 0, 23, "1", whole_degrees(mild))
  with_log(log_of(rows, column), () => {
    expect run_command("log.csv --change 2025-07-01") == CommandResult {
      exit_code: 1,
      stderr: "signature: line 98: {column} must be blank, or a number from {range}\n",
    }
  })
}

test "a change outside the data is refused" with scenarios {
  with_log(short_log(), () => {
    expect run_command("log.csv --change 2026-01-05") == CommandResult {
      exit_code: 1,
      stderr: "signature: there's no complete day after the change on 2026-01-05\n",
    }
  })
}

// These tests run the real main on a simulated machine, starting on 2027-03-01 at 09:00 UTC.
import server/scenarios { CommandResult, run_command, write_file }
import ./samples { roster_csv }

with scenarios

fn with_office(story: fn()) { scenarios.run(main, autostart: false, story) }

fn write_roster(rows: [Str]) { write_file("roster.csv", roster_csv(rows)) }

test "plan says where each person stands" {
  with_office(() => {
    write_roster(["E1,Ada,King,,2020-01-01,"])
    expect run_command("plan roster.csv") == CommandResult { stdout: "E1 staying\n" }
  })
}

test "a missing or invalid roster is refused" {
  with_office(() => {
    expect run_command("plan roster.csv") == CommandResult {
      exit_code: 2,
      stderr: "handover: \"roster.csv\": no such file or folder\n",
    }

    write_roster(["E1,,,,2020-01-01,"])
    expect run_command("plan roster.csv")
      == CommandResult { exit_code: 2, stderr: "handover: the roster is invalid: E1 has no name\n" }
  })
}

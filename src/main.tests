// These tests run the real main on a simulated machine, starting on 2027-03-01 at 09:00 UTC.
import server/scenarios {
  Behavior, CommandResult, Peers, peer_address, read_file, run_command, set_peer, set_peer_behavior,
  write_file,
}
import ./fake_directory { FakeDirectory }
import ./samples { roster_csv }

with scenarios

with Peers = FakeDirectory {}

fn with_office(story: fn()) {
  settings: [Str] = [
    "DIRECTORY_URL={peer_address("directory")}",
    "DIRECTORY_TOKEN=placeholder-token",
  ]
  scenarios.run(main, autostart: false, settings: settings, () => {
    expect run_command("init --state state") == CommandResult {}
    story()
  })
}

fn plan() -> CommandResult { run_command("plan roster.csv --state state") }

fn write_roster(rows: [Str]) { write_file("roster.csv", roster_csv(rows)) }

test "plan finds each person's account, on whichever page it is" {
  with_office(() => {
    write_roster(["E1,Ada,King,,2020-01-01,"])
    for number in 0..7 { Peers.add("printer{number}", none, "Printer") }
    Peers.add("queen.ada", "E1", "Ada King")
    expect plan().stdout.contains("queen.ada")
  })
}

test "a missing or invalid roster is refused" {
  with_office(() => {
    expect plan() == CommandResult {
      exit_code: 2,
      stderr: "handover: \"roster.csv\": no such file or folder\n",
    }

    write_roster(["E1,,,,2020-01-01,"])
    expect plan()
      == CommandResult { exit_code: 2, stderr: "handover: the roster is invalid: E1 has no name\n" }
  })
}

test "a directory that can't be read is reported" {
  with_office(() => {
    write_roster(["E1,Ada,King,,2020-01-01,"])
    set_peer("directory", each(:down, :stall, :status(401), :status(404), :status(500)))
    run = plan()
    expect run.exit_code == 1 and run.stdout == ""
    expect run.stderr.contains("can't read the directory")
  })
}

test "a list that never ends, or lacks a count of documents, is refused" {
  with_office(() => {
    write_roster(["E1,Ada,King,,2020-01-01,"])
    (documents, complaint) = each((`"documents":0,`, "listed ada twice"), ("", "documents"))
    fields = `"username":"ada","name":"Ada","sign_in":"allowed","version":1`
    set_peer_behavior("directory", Behavior { body: "\{\"accounts\":[\{{documents}{fields}\}]\}" })
    run = plan()
    expect run.exit_code == 1 and run.stderr.contains(complaint)
  })
}

test "a ledger is never started by accident, or over another one" {
  with_office(() => {
    write_roster(["E1,Ada,King,,2020-01-01,"])
    mistyped = run_command("plan roster.csv --state stale")
    expect mistyped.exit_code == 2 and mistyped.stderr.contains("it has no ledger")

    damaged = each("", "\{\}", `{"owners":{"ada.king":`)
    write_file("state/ledger.json", damaged)
    expect plan().exit_code == 2 and plan().stderr.contains("its ledger is damaged")
    expect run_command("init --state state").exit_code == 2
    expect read_file("state/ledger.json") == damaged
  })
}

// What a run reads before it changes anything, and what makes it refuse to start.
import server/scenarios {
  Behavior, CommandResult, Peers, checkpoint, read_file, run_command, set_peer, set_peer_behavior,
  write_file,
}
import ../fake_directory { FakeDirectory }
import ../main { ada_has_left, cy_stays, plan, sync, with_office, write_roster }
import ../samples { roster_csv }

with scenarios, Peers = FakeDirectory {}

// ## The roster

fn expect_refusal(complaint: Str, options: Str = "") {
  ledger_before = read_file("state/ledger.json")
  for run in [plan(options), sync(options)] {
    expect run.exit_code == 2 and run.stdout == "" and run.stderr.contains(complaint)
  }

  expect read_file("state/ledger.json") == ledger_before
}

test "a missing or invalid roster is refused" {
  with_office(() => {
    expect plan() == CommandResult {
      exit_code: 2,
      stderr: "handover: \"roster.csv\": no such file or folder\n",
    }

    write_roster(["E3,,,,2020-01-01,"])
    expect plan()
      == CommandResult { exit_code: 2, stderr: "handover: the roster is invalid: E3 has no name\n" }
  })
}

test "a row with no id, or with a date that doesn't exist, is refused and changes nothing" {
  with_office(() => {
    (row, complaint) =
      each((",Bo,Lee,E1,2016-01-01,", "no id"), ("E2,Bo,Lee,E1,2016-01-01,2027-02-30", "line 3"))
    write_roster([cy_stays, row])
    expect_refusal(complaint)
  })
}

test "a no-break space after an id makes no new person" {
  with_office(() => {
    Peers.add("cy", "E1", "Cy Young")
    write_roster(["E1\u{a0},Cy,Young,,2015-04-01,"])
    expect sync().exit_code == 0 and Peers.accounts.keys() == ["cy"]
  })
}

test "a no-break space is no name, and hides no overlap" {
  with_office(() => {
    (rows, complaint) = each<(List<Text>, Str)>(
      (["E2,\u{a0},,E1,2016-01-01,"], "no name"),
      (["E2,Bo,Lee,E1,2016-01-01,\u{a0}", "E2\u{a0},Bo,Lee,E1,\u{a0}2026-01-01,"], "overlap"),
    )
    write_roster([cy_stays] + rows)
    expect_refusal(complaint)
  })
}

test "a renewal that overlaps another row, or ends before it starts, is refused" {
  with_office(() => {
    (periods, complaint) = each(
      ("2016-01-01,2028-06-30 2028-06-30,", "overlap"),
      ("2029-07-01,2030-06-30 2016-01-01,2028-06-30 2028-07-01,", "overlap"),
      ("2016-01-01,2028-06-30 2028-07-01,2028-06-30", "before"),
    )
    rows = periods.words().map(period => "E2,Bo,Lee,E1,{period}")
    write_roster([cy_stays] + rows + [ada_has_left])
    expect_refusal(complaint)
  })
}

test "a successor column in another case is refused, and naming someone hides no overlap" {
  with_office(() => {
    (header, cy) = ("id,given_name,family_name,manager,start,end", "E1,Cy,Young,,2015-04-01,,")
    bo = "E2,Bo,Lee,E1,2016-01-01,2026-12-31"
    (text, complaint) = each(
      ("{header},Successor\n{cy}\n{bo},E1\n", "successor"),
      ("{header}, SUCCESSOR\u{a0}\n{cy}\n", "successor"),
      (roster_csv(["{cy}E77", "{bo},E1", "{bo},E3", "E3,Ada,King,E2,2019-01-01,,E3"]), "overlap"),
    )
    write_file("roster.csv", text)
    expect_refusal(complaint)
  })
}

test "a preferred_username column in another case is refused, and its fields hide no overlap" {
  with_office(() => {
    (header, cy) = ("id,given_name,family_name,manager,start,end", "E1,Cy,Young,,2015-04-01,,")
    bo: [Text] = ["E2,Bo,Lee,E1,2016-01-01,2026-12-31,,bo", "E2,Bo,Lee,E1,2026-12-31,,,bo.lee"]
    (text, complaint) = each(
      ("{header},Preferred_Username\n{cy}chief\n", "preferred_username"),
      ("{header},successor, PREFERRED_USERNAME\u{a0}\n{cy},\n", "preferred_username"),
      (roster_csv(["{cy},not valid", bo[0], bo[1]]), "overlap"),
    )
    write_file("roster.csv", text)
    expect_refusal(complaint)
  })
}

test "confirming people doesn't get an invalid roster accepted" {
  with_office(() => {
    write_roster([cy_stays, "E2,Bo,Lee,E1,2016-01-01,2026-01-01", "E2,Bo,Lee,E1,2026-01-01,"])
    expect_refusal("overlap", "--confirm E2 --confirm E1")
  })
}

// ## The directory and the ledger

test "a directory that can't be read is reported" {
  with_office(() => {
    write_roster(["E3,Ada,King,,2020-01-01,"])
    set_peer("directory", each(:down, :stall, :status(401), :status(404), :status(500)))
    run = plan()
    expect run.exit_code == 2 and run.stdout == ""
    expect run.stderr.contains("can't read the directory")
  })
}

test "a list that never ends, or lacks a count of documents, is refused" {
  with_office(() => {
    write_roster(["E3,Ada,King,,2020-01-01,"])
    (documents, complaint) = each((`"documents":0,`, "listed ada twice"), ("", "documents"))
    fields = `"username":"ada","name":"Ada","sign_in":"allowed","version":1`
    set_peer_behavior("directory", Behavior { body: "\{\"accounts\":[\{{documents}{fields}\}]\}" })
    run = plan()
    expect run.exit_code == 2 and run.stderr.contains(complaint)
  })
}

test "a ledger is never started by accident, or over another one" {
  with_office(() => {
    write_roster(["E3,Ada,King,,2020-01-01,"])
    mistyped = run_command("plan roster.csv --state stale")
    expect mistyped.exit_code == 2 and mistyped.stderr.contains("it has no ledger")

    damaged = each("", "\{\}", `{"owners":{"ada.king":`)
    write_file("state/ledger.json", damaged)
    expect plan().exit_code == 2 and plan().stderr.contains("its ledger is damaged")

    again = run_command("init --state state")
    expect again.exit_code == 2 and again.stdout == "" and again.stderr.contains("exists")
    expect read_file("state/ledger.json") == damaged
  })
}

// ## The plan

test "plan finds each person's account, on whichever page it is" {
  with_office(() => {
    write_roster(["E3,Ada,King,,2020-01-01,"])
    for number in 0..7 { Peers.add("printer{number}", none, "Printer") }
    Peers.add("queen.ada", "E3", "Ada King")
    expect plan().stdout.contains("Ada King (E3, queen.ada) is staying")
  })
}

test "plan lists each person's steps, and changes nothing" {
  with_office(() => {
    write_roster([
      "E3,Ada,King,,2020-01-01,",
      "E2,Bo,Lee,,2027-04-01,",
      "E1,Cy,Young,,2020-01-01,2021-01-01",
    ])
    Peers.add("ada.king", "C7", "Someone Else")
    (ledger_before, since) = (read_file("state/ledger.json"), checkpoint())
    expected = """
      Ada King (E3, ada.king2) is staying
        pending  create the account
      Bo Lee (E2, no account) starts on 2027-04-01
        later    create the account: on 2027-04-01
      Cy Young (E1, no account) left on 2021-01-01
      ada.king isn't on the roster
      Steps: 0 done, 1 pending, 1 later, 0 stuck

      """
    expect plan() == CommandResult { exit_code: 3, stdout: expected }
    expect read_file("state/ledger.json") == ledger_before
    expect since.outgoing_calls("").size == since.outgoing_calls("GET").size
  })
}

test "a name can't forge a line of the report" {
  with_office(() => {
    write_roster(["E3,\"Ada\n  done\u{1b}\",King,,2028-01-01,"])
    expect plan().stdout.starts_with("Ada\u{fffd}  done\u{fffd} King")
  })
}

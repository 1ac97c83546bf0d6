// Newcomers and rehires get one account each, under a username that nobody else has had.
import json
import tasks
import server/scenarios {
  Behavior, CommandResult, Peers, read_file, set_disk_fault, set_peer, set_peer_behavior,
  start_command, wait,
}
import ../directory { Account, SignIn, Transfer }
import ../fake_directory { FakeDirectory }
import ../ledger { Ledger }
import ../main { cy_stays, set_up_staff, sync, sync_while, team, with_office, write_roster }

with scenarios, Peers = FakeDirectory {}

// ## Newcomers

fn write_namesakes() {
  write_roster(["E3,Ada,King,,2020-01-01,", "E9,Ada,King,,2027-03-01,"])
}

test "a newcomer gets an account on their first day, and a second run changes nothing" {
  with_office(() => {
    write_roster(["E3,Ada,King,,2027-03-02,"])
    expect sync().exit_code == 0 and Peers.accounts.is_empty()

    wait(24h)
    first = sync()
    expect first.exit_code == 0 and first.stderr == "ada.king: create the account\n"
    expect Peers.accounts["ada.king"].name == "Ada King"
    expect sync() == CommandResult { stdout: first.stdout }
  })
}

test "no account is created until the ledger is saved" {
  with_office(() => {
    write_namesakes()
    set_disk_fault(:full)
    run = sync()
    expect run.exit_code == 1 and run.stderr.contains("stopped early") and Peers.accounts.is_empty()
    expect run.stdout.ends_with("Steps: 0 done, 2 pending, 0 later, 0 stuck\n")
    set_disk_fault(:ok)
  })
}

test "whatever fails, each newcomer gets one account" {
  with_office(() => {
    write_namesakes()
    _ = simulate(() => sync())
    expect sync().exit_code == 0 and Peers.accounts.size == 2
  })
}

test "of two runs at once, one is turned away" {
  with_office(() => {
    write_namesakes()
    set_peer("directory", :slow(1s))
    first = start_command("sync roster.csv --state state")
    wait(500ms)
    second = sync()
    expect second.exit_code == 2 and second.stderr.contains("another run is using it")
    expect first.wait_for_exit(1m) == 0 and Peers.accounts.size == 2
  })
}

test "two runs that start together, in any order, give each newcomer one account" {
  with_office(() => {
    write_namesakes()
    set_peer("directory", :slow(1s))
    _ = simulate(only: [], () => tasks.map_index(2, _ => sync()))
    expect Peers.accounts.keys() == ["ada.king", "ada.king2"]
  })
}

// ## A username is never given to a second person

test "a username stays taken after an administrator deletes its account" {
  with_office(() => {
    Peers.add("ada.king", each(none, "E0"), "Ada King")
    write_roster([])
    expect sync().exit_code == 0

    Peers.accounts.clear()
    write_namesakes()
    expect sync().exit_code == 0 and Peers.accounts.keys() == ["ada.king2", "ada.king3"]
  })
}

test "a username stays taken if its account was gone before the first run, but is still named" {
  with_office(() => {
    gone = each("ada.king", "Ada.King")
    Peers.add("bo", "E2", "Bo Lee")
    if each(true, false) {
      Peers.accounts["bo"].manager = gone
    } else {
      Peers.accounts["bo"].transfer = Transfer {
        id: "t0",
        to: gone,
        state: :confirmed,
        last_day: none,
      }
    }

    // This run removes Bo's manager, so the next one can only know of the name from the ledger.
    write_roster(["E2,Bo,Lee,,2020-01-01,", "E3,Ada,King,,2027-03-02,"])
    expect sync().exit_code == 0

    wait(24h)
    expect sync().exit_code == 0 and Peers.username_of("E3") == "ada.king2"
  })
}

test "a rehire gets their username back under a new name, and a namesake never does" {
  with_office(() => {
    write_roster(["E3,Ada,King,E1,2020-01-01,2027-03-01", cy_stays])
    expect sync().exit_code == 0
    wait(24h)
    expect sync().exit_code == 0 and not Peers.accounts.has("ada.king")

    write_roster([cy_stays, "E9,Ada,King,E1,2027-03-02,"])
    expect sync().stdout.contains("Ada King (E9, ada.king2) is staying\n")

    write_roster([cy_stays, "E3,Ada,Lovelace,E1,2027-03-02,"])
    expect sync().stdout.contains("Ada Lovelace (E3, ada.king) is staying (rehired)\n")
    expect Peers.accounts["ada.king"].employee_id == "E3"
  })
}

test "a username that a poll showed with someone else is remembered, however the run ends" {
  with_office(() => {
    set_up_staff(team)
    Peers.transfer_time = 1h
    (is_given_back, goes_down) = (each(false, true), each(false, true))
    run = sync_while(() => {
      lent = Account { ..Peers.accounts["ada"], employee_id: "E9" }
      if is_given_back {
        // Only the polls show it, and no listing does.
        set_peer_behavior("directory", Behavior { path: "/accounts/ada", body: json.encode(lent) })
      } else {
        Peers.accounts["ada"] = lent
      }

      Peers.refuses_lists = goes_down
      wait(1m)
      set_peer("directory", :ok)
    })

    expect run.stderr.contains("stopped early") == goes_down

    Peers.refuses_lists = false
    _ = Peers.accounts.swap_remove("ada")
    write_roster(team + ["E3,Ada,King,E2,2027-03-01,"])
    expect sync().exit_code == 0 and Peers.username_of("E3") == "ada.king"
  })
}

test "whatever fails, a deleted account's username isn't given to a namesake" {
  with_office(() => {
    Peers.transfer_time = 1s
    Peers.add("ada.king", "E3", "Ada King")
    Peers.add("cy", "E1", "Cy Young")
    write_roster(["E3,Ada,King,E1,2020-01-01,2027-02-28", cy_stays])
    _ = simulate(() => sync())
    wait(1m)

    // This roster lacks E3, which is stuck if that run saved her date and then didn't block her.
    saved = json.decode_saved<Ledger>(read_file("state/ledger.json") else panic("init made it"))
    is_stuck =
      saved.latest_starts.has("E3") and Peers.accounts.get("ada.king")?.sign_in == SignIn.allowed
    write_roster([cy_stays, "E9,Ada,King,E1,2027-03-01,"])
    expect sync().exit_code == if is_stuck { 1 } else { 0 }
    expect Peers.username_of("E9") == "ada.king2"
  })
}

// Starting, polling and canceling the transfer of a leaver's documents.
import server/scenarios { Peers, checkpoint, set_peer, wait }
import ../directory { Account, SignIn, Transfer }
import ../fake_directory { FakeDirectory }
import ../main {
  ada_has_left, bo_has_left, bo_has_resigned, bo_stays, change_rows, cy_stays, di_stays,
  set_up_staff, sync, sync_while, team, with_office, write_roster,
}
import ../samples { today }

with scenarios, Peers = FakeDirectory {}

// ## Starting and polling

test "a slow transfer is left running, and a later run picks it up" {
  with_office(() => {
    set_up_staff(team)
    Peers.transfer_time = 1h
    since = checkpoint()
    first = sync()
    expect first.exit_code == 3
    expect first.stdout.contains(
      "pending  transfer documents to cy: waiting for the directory, with 12 documents left"
    )
    expect since.outgoing_calls("GET /accounts/ada").size == 24

    expect sync("--wait 2h").stdout.contains("done     transfer documents to cy")
    expect Peers.accounts["cy"].documents == 12 and Peers.transfers_started == 1
  })
}

test "a transfer that fails is started again" {
  with_office(() => {
    set_up_staff(team)
    Peers.failures_to_come = 2
    expect sync().exit_code == 0 and Peers.accounts["cy"].documents == 12
  })
}

test "whatever a poll shows, a run leaves no step that it could have done" {
  with_office(() => {
    set_up_staff(team)
    Peers.transfer_time = 1h
    (sign_in, manager) = (each(SignIn.all), each("bo", "ada"))
    (employee_id, recipient) = (each("E3", "E9"), each("cy", "bo"))
    _ = sync_while(() => {
      ada = Peers.accounts["ada"]
      transfer = ada.transfer.map(running => Transfer { ..running, to: recipient })
      Peers.accounts["ada"] = Account { ..ada, manager, employee_id, transfer }
      Peers.set_sign_in("ada", sign_in)
    })

    // The next run finds nothing to change.
    expect sync("--wait 0s").stderr == ""
  })
}

test "if the directory goes down during a transfer, what was done is still listed" {
  with_office(() => {
    set_up_staff(team)
    run = sync_while(() => set_peer("directory", :down))
    expect run.exit_code == 1 and run.stderr.contains("stopped early")
    expect run.stdout.contains("done     block sign-in")
      and run.stdout.contains("pending  transfer")
  })
}

// ## Canceling

test "a transfer is canceled when its recipient resigns" {
  with_office(() => {
    set_up_staff(team)
    expect sync("--wait 0s").exit_code == 3

    change_rows(["E1,Cy,Young,E6,2015-04-01,2028-01-01", "E6,Eve,Top,,2020-01-01,"])
    expect sync().exit_code == 0
    expect Peers.accounts["cy"].documents == 0 and Peers.accounts["eve.top"].documents == 12
  })
}

test "a transfer is canceled when the leaver is rehired" {
  with_office(() => {
    set_up_staff(team)
    expect sync("--wait 0s").exit_code == 3

    write_roster(team + ["E3,Ada,King,E2,2027-03-01,"])
    expect sync().exit_code == 0
    wait(1h)
    expect sync().exit_code == 0
    expect Peers.accounts["ada"].documents == 12 and Peers.accounts["ada"].sign_in is :allowed
    expect Peers.accounts["di"].manager == "ada"
  })
}

test "a transfer is canceled when its owner vanishes from the roster, or a nearer manager stays" {
  with_office(() => {
    set_up_staff(team)
    expect sync("--wait 0s").exit_code == 3

    (rows, documents) = each<(List<Text>, List<Int>)>(
      ([cy_stays, bo_has_resigned, di_stays], [12, 5, 0]),
      ([cy_stays, bo_stays, ada_has_left, di_stays], [0, 17, 0]),
    )
    write_roster(rows)
    expect sync().stderr.starts_with("ada: cancel the transfer to cy\n")
    wait(1h)
    _ = sync()
    expect ["ada", "bo", "cy"].map(owner => Peers.accounts.get(owner)?.documents else 0)
      == documents
  })
}

test "a blocked leaver who is dropped from the roster stays blocked, and keeps his documents" {
  with_office(() => {
    set_up_staff([cy_stays])
    Peers.add("bo.lee", "E2", "Bo Lee", manager: "cy", documents: 12)
    write_roster([cy_stays, bo_has_left])
    expect sync("--wait 0s").exit_code == 3

    write_roster([cy_stays])
    run = sync()
    expect run.exit_code == 0 and run.stderr == "bo.lee: cancel the transfer to cy\n"
    expect run.stdout.contains("bo.lee isn't on the roster\nSteps: ")
    expect Peers.accounts["bo.lee"].sign_in is :blocked and Peers.accounts["bo.lee"].documents == 12
  })
}

test "an administrator's transfer is left to run, whoever it's from and to" {
  with_office(() => {
    set_up_staff(team)
    (from, to) = (each("ada", "bo", "di"), each("bo", "cy"))
    Peers.start_by_hand(from, to, today().start_of_day() + 12h)
    expect not sync().stdout.contains("cancel")
    expect Peers.accounts[from].running_transfer()?.id == "by-hand"
  })
}

// A leaver's account is only deleted once it's handed over and empty.
import server/scenarios { CommandResult, FakeResponse, Peers, checkpoint, wait }
import ../directory { TransferState }
import ../fake_directory { FakeDirectory }
import ../main { lines_for, set_up_staff, sync, sync_while, team, with_office, write_roster }
import ../samples { today }

with scenarios, Peers = FakeDirectory {}

// The calls that a run makes to close Ada's account, of which the last deletes it. One more then
// finds it gone, and a list of two pages bears that out.
const calls_to_close = 17

test "a leaver is blocked, handed over and deleted, in that order" {
  with_office(() => {
    set_up_staff(team)
    since = checkpoint()
    run = sync()
    expect run.exit_code == 0 and not Peers.accounts.has("ada")
    expect since.outgoing_calls("").size == calls_to_close + 3
    expect run.stderr.lines() == [
      "ada: block sign-in",
      "ada: transfer documents to cy",
      "di: set the manager to cy",
      "ada: delete the account",
    ]
    expect run.stdout.contains("""
      Bo Lee (E2, bo) leaves on 2027-06-30
        done     create the account
        done     allow sign-in
        done     set the name
        done     set the manager to cy
        later    close the account: after 2027-06-30, handing over to Cy Young (E1)
      Ada King (E3, ada) left on 2027-02-28
        done     block sign-in
        done     hand over reports
        done     transfer documents to cy
        done     delete the account
      """)
    expect sync() == CommandResult { stdout: run.stdout }
  })
}

test "an account with no documents still waits for its transfer" {
  with_office(() => {
    set_up_staff(team)
    Peers.add_documents("ada", -12)
    expect sync("--wait 30s").exit_code == 3 and Peers.accounts.has("ada")
    expect sync().exit_code == 0 and not Peers.accounts.has("ada")
  })
}

test "a confirmed transfer that leaves one document behind keeps the account" {
  with_office(() => {
    set_up_staff(team)
    Peers.immovable = 1
    run = sync()
    expect run.exit_code == 1 and Peers.accounts["ada"].documents == 1
    expect run.stdout.contains("the last transfer ended as confirmed, with 1 document left")
  })
}

test "a deletion that's accepted and ignored isn't listed as done" {
  with_office(() => {
    set_up_staff(team)
    run = sync_while(() => { Peers.ignores_changes = true })
    expect run.exit_code == 1 and Peers.accounts.has("ada")
    expect run.stdout.contains(
      "stuck    delete the account: tried 3 times, and the directory accepted it, but it didn't"
    )
  })
}

test "a deletion is logged even if its reply is lost" {
  with_office(() => {
    set_up_staff(team)
    Peers.spoiled_reply = (3, FakeResponse { status: 0 })
    run = sync()
    expect run.exit_code == 0 and not Peers.accounts.has("ada")
    expect run.stderr.contains("ada: delete the account: not confirmed: ")
  })
}

test "a document that arrives at any moment before the deletion is handed over too" {
  with_office(() => {
    set_up_staff(team)
    Peers.calls_until_upload = ("ada", each(0..calls_to_close))
    expect sync().exit_code == 0
    expect Peers.accounts["cy"].documents == 13 and not Peers.accounts.has("ada")
  })
}

test "an administrator's transfer into a leaver's account is waited for, and passed on" {
  with_office(() => {
    set_up_staff(team)
    Peers.add("archive", none, "Archive", documents: 5)
    Peers.start_by_hand("archive", "ada", today().start_of_day() + 10h)
    expect sync().stdout.contains("delete the account: waiting for a transfer into the account")

    wait(1h)
    expect sync().exit_code == 0
    expect Peers.accounts["cy"].documents == 17 and not Peers.accounts.has("ada")
  })
}

test "a transfer into a leaver's account that starts while the run waits keeps the account" {
  with_office(() => {
    set_up_staff(team)
    Peers.add("archive", none, "Archive", documents: 5)
    run = sync_while(() => {
      Peers.start_by_hand("archive", "ada", today().start_of_day() + 10h)
    })

    expect run.stdout.contains("delete the account: waiting for a transfer into the account")

    wait(1h)
    expect sync().exit_code == 0
    expect Peers.accounts["cy"].documents == 17 and not Peers.accounts.has("ada")
  })
}

test "all of a leaver's accounts are closed, into the first of their successor's" {
  with_office(() => {
    set_up_staff(team)
    Peers.add("ada.admin", "E3", "Ada King", documents: 3)
    (other, first) = each(("cy.admin", "cy"), ("admin.cy", "admin.cy"))
    Peers.add(other, "E1", "Cy")
    expect sync().exit_code == 0 and Peers.username_of("E3") is none
    expect Peers.accounts[first].documents == 15 and Peers.accounts["di"].manager == first
    expect Peers.accounts[other].name == "Cy Young"
  })
}

test "the transfer from when someone left before doesn't count when they leave again" {
  with_office(() => {
    set_up_staff(team)
    expect sync("--wait 0s").exit_code == 3
    wait(1h)

    write_roster(team + ["E3,Ada,King,E2,2027-03-01,2027-03-01"])
    expect sync().stdout.contains("Ada King (E3, ada) leaves on 2027-03-01 (rehired)\n")
    expect Peers.accounts["ada"].transfer?.state == TransferState.confirmed

    wait(24h)
    expect sync("--wait 0s").exit_code == 3
      and Peers.accounts.has("ada")
      and Peers.transfers_started == 2
  })
}

test "no handover is listed for an account deleted by hand, even after an earlier one" {
  with_office(() => {
    set_up_staff(team)
    (was_closed, mark) = each((false, ""), (true, " (rehired)"))
    if was_closed {
      expect sync().exit_code == 0 and not Peers.accounts.has("ada")
    }

    write_roster(team + ["E3,Ada,King,E2,2027-03-01,2027-03-01"])
    expect sync().exit_code == 0 and Peers.accounts.has("ada")

    _ = Peers.accounts.swap_remove("ada")
    wait(24h)
    expect lines_for("Ada", sync()) == ["Ada King (E3, ada) left on 2027-03-01{mark}"]
  })
}

test "whatever fails, a leaver is closed with no document lost" {
  with_office(() => {
    set_up_staff(team)
    Peers.transfer_time = 2s
    _ = simulate(() => sync())
    expect sync().exit_code == 0 and not Peers.accounts.has("ada")
    expect Peers.accounts["cy"].documents == 12 and Peers.accounts["di"].manager == "cy"
  })
}

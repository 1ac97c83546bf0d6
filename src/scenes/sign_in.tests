// Who can sign in, and what an account is called.
import server/scenarios { Behavior, Peers, set_peer_behavior, wait }
import ../directory { SignIn, Transfer }
import ../fake_directory { FakeDirectory }
import ../main { set_up_staff, sync, sync_while, team, with_office, write_roster }
import ../samples { today }

with scenarios, Peers = FakeDirectory {}

test "a new name is copied to the account, which keeps its username" {
  with_office(() => {
    Peers.add("ada.byron", "E3", "Ada Byron")
    write_roster(["E3,Ada,King,,2020-01-01,"])
    expect sync().exit_code == 0
    expect Peers.accounts.size == 1 and Peers.accounts["ada.byron"].name == "Ada King"
  })
}

test "between two contracts an account is blocked and kept" {
  with_office(() => {
    Peers.add("ada", "E3", "Ada King", documents: 5)
    write_roster(["E3,Ada,King,,2020-01-01,2027-03-01", "E3,Ada,King,,2027-03-03,"])
    for expected in [SignIn.allowed, :blocked, :allowed] {
      expect sync().exit_code == 0
      expect Peers.accounts["ada"].sign_in == expected and Peers.accounts["ada"].documents == 5
      wait(24h)
    }
  })
}

test "the day ends at midnight where the command runs" {
  with_office(time_zone: "HST10", () => {
    Peers.add("ada", "E3", "Ada King")
    write_roster(["E3,Ada,King,,2020-01-01,2027-02-28"])
    _ = sync()
    expect Peers.accounts["ada"].sign_in is :allowed

    wait(1h)
    _ = sync()
    expect Peers.accounts["ada"].sign_in is :blocked
  })
}

test "an administrator's suspension is never lifted" {
  with_office(() => {
    Peers.add("ada", "E3", "Ada King")
    Peers.set_sign_in("ada", :suspended)
    write_roster(["E3,Ada,King,,2020-01-01,2027-02-01", "E3,Ada,King,,2027-03-02,"])
    expect sync().exit_code == 0

    wait(24h)
    expect sync().stdout.contains("pending  allow sign-in: waiting for an administrator")
    expect Peers.accounts["ada"].sign_in is :suspended
  })
}

test "leavers are blocked before anything else is done" {
  with_office(() => {
    Peers.add("bo", "E2", "Bo Lee")
    write_roster(["E3,Ada,King,,2020-01-01,", "E2,Bo,Lee,,2020-01-01,2027-02-28"])
    expect sync().stderr.starts_with("bo: block sign-in\n")
  })
}

test "a block still comes first if it has to be tried again, or follows a cancellation" {
  with_office(() => {
    Peers.add("bo", "E2", "Bo Lee")
    write_roster(["E3,Ada,King,,2020-01-01,", "E2,Bo,Lee,,2020-01-01,2027-02-28"])
    if each(true, false) {
      set_peer_behavior("directory", Behavior { path: "/accounts/bo", response: :status(403) })
    } else {
      Peers.accounts["bo"].transfer = Transfer {
        id: "t0",
        to: "cy",
        state: :running,
        last_day: today(),
      }
    }

    log = sync().stderr
    expect log.contains("bo: block sign-in") and log.ends_with("ada.king: create the account\n")
  })
}

test "a leaver whose suspension is lifted during their transfer is blocked" {
  with_office(() => {
    set_up_staff(team)
    Peers.transfer_time = 1h
    Peers.set_sign_in("ada", :suspended)
    run = sync_while(() => Peers.set_sign_in("ada", :allowed))
    expect run.exit_code == 3 and Peers.accounts["ada"].sign_in is :blocked
  })
}

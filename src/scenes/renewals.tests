// Renewed contracts. Ada has left, and whether Bo succeeds her depends on his rows.
import time { Date }
import server/scenarios { Peers, wait }
import ../directory { SignIn }
import ../fake_directory { FakeDirectory }
import ../main { bo_stays, change_rows, lines_for, set_up_staff, sync, team, with_office }
import ../samples { date, today }

with scenarios, Peers = FakeDirectory {}

const bo_made_permanent: [Text] = ["E2,Bo,Lee,E1,2016-01-01,2028-06-30", "E2,Bo,Lee,E1,2028-07-01,"]

test "a manager who is made permanent is staying, and is still described by today's row" {
  with_office(() => {
    renewal = each(bo_made_permanent[1], "E2,Bo,Grant,,2028-07-01,")
    set_up_staff(team)
    change_rows([bo_made_permanent[0], renewal])
    Peers.add("temp", none, "Temp", manager: "ada")
    run = sync()
    expect run.exit_code == 0 and not Peers.accounts.has("ada")
    expect Peers.accounts["bo"].documents == 17 and Peers.accounts["cy"].documents == 0
    expect Peers.managers_of(["di", "temp"]) == ["bo", "bo"]
    expect Peers.accounts["bo"].name == "Bo Lee" and Peers.accounts["bo"].manager == "cy"
    expect lines_for("Bo", run) == [
      "Bo Lee (E2, bo) is staying",
      "  done     create the account",
      "  done     allow sign-in",
      "  done     set the name",
      "  done     set the manager to cy",
    ]
  })
}

const bo_renewed_twice: [Text] = [
  "E2,Bo,Lee,E1,2028-07-01,2029-06-30",
  "E2,Bo,Lee,E1,2016-01-01,2024-02-29",
  "E2,Bo,Lee,E1,2024-03-01,2028-06-30",
]

test "a manager who is renewed to a fixed end leaves then, and is no successor" {
  with_office(() => {
    set_up_staff(team)
    change_rows(bo_renewed_twice)
    Peers.add("temp", none, "Temp", manager: "ada")
    run = sync()
    expect run.exit_code == 0 and Peers.managers_of(["di", "temp"]) == ["cy", "cy"]
    expect Peers.accounts["cy"].documents == 12 and Peers.accounts["bo"].documents == 5
    expect lines_for("Bo", run)[0] == "Bo Lee (E2, bo) leaves on 2029-06-30"
    expect lines_for("Bo", run).last()
      == "  later    close the account: after 2029-06-30, handing over to Cy Young (E1)"
  })
}

test "a break of one day makes a manager no successor, but won't close their account" {
  with_office(() => {
    set_up_staff(team)
    change_rows(["E2,Bo,Lee,E1,2016-01-01,2028-02-28", "E2,Bo,Lee,E1,2028-03-01,"])
    run = sync()
    expect run.exit_code == 0
    expect Peers.accounts["cy"].documents == 12 and Peers.accounts["bo"].documents == 5
    expect lines_for("Bo", run)[0] == "Bo Lee (E2, bo) leaves on 2028-02-28"
    expect lines_for("Bo", run).last() == "  later    block sign-in: after 2028-02-28"
    expect not run.stdout.contains("close the account")
  })
}

test "a renewal that has begun marks nobody as rehired, but an earlier break does" {
  with_office(() => {
    (first_end, mark) = each(("2019-12-31", ""), ("2019-12-30", " (rehired)"))
    set_up_staff(team)
    change_rows([
      "E2,Bo,Lee,E1,2016-01-01,{first_end}",
      "E2,Bo,Lee,E1,2020-01-01,2027-02-28",
      "E2,Bo,Lee,E1,2027-03-01,",
    ])
    expect lines_for("Bo", sync())[0] == "Bo Lee (E2, bo) is staying{mark}"
  })
}

test "a transfer carries on when its recipient's row is split" {
  with_office(() => {
    set_up_staff(team)
    change_rows([bo_stays])
    expect sync("--wait 0s").exit_code == 3 and Peers.accounts["ada"].running_transfer()?.to == "bo"

    change_rows(bo_made_permanent)
    untouched = copy Peers.accounts
    expect sync("--wait 0s").exit_code == 3 and Peers.accounts == untouched

    wait(Peers.transfer_time)
    expect sync().exit_code == 0 and not Peers.accounts.has("ada")
    expect Peers.accounts["bo"].documents == 17
  })
}

// Bo works here today. This says what his rows make of each day after that, and whether one that
// covers the last of those days ends there.
type Day = same_row | new_row | away
data Calendar { days: [Day; 4], has_end: Bool }

fn day_after(days: Int) -> Date { today().plus_days(days) else panic("it's a near date") }

// Returns Bo's rows, with the latest first.
fn Calendar.rows(self) -> List<Text> {
  var rows = List<Text>(), start: Date? = date("2016-01-01")
  for at, day in @days {
    if day is not :same_row and start.take() is some(first) {
      rows.push("E2,Bo,Lee,E1,{first},{day_after(at)}")
    }

    if day is not :away and start is none { start = day_after(at + 1) }
  }

  if start is some(first) {
    rows.push("E2,Bo,Lee,E1,{first},{if @has_end { "{day_after(@days.size)}" } else { "" }}")
  }

  rows.reversed()
}

test "whatever is listed for after someone's last day is what then happens" (calendar: Calendar) {
  with_office(() => {
    Peers.transfer_time = 1s
    set_up_staff(team)
    change_rows(calendar.rows())
    Peers.add("temp", none, "Temp", manager: "ada")

    // These are the later steps that were listed on each day until Bo was locked out.
    var listed = List<List<Text>>()
    for _ in 0..calendar.days.size + 2 {
      run = sync()
      expect run.exit_code == 0
      if Peers.accounts.get("bo")?.sign_in != SignIn.allowed { break }

      listed.push(lines_for("Bo", run).filter(line => line.starts_with("  later")))
      wait(24h)
    }

    last_day = day_after(listed.size - 1)
    happened: List<Text> = match Peers.accounts.get("bo")?.sign_in {
      none => ["  later    close the account: after {last_day}, handing over to Cy Young (E1)"]
      some(:allowed) => []
      some(_) => ["  later    block sign-in: after {last_day}"]
    }

    expect not listed.is_empty()
    for later_steps in listed { expect later_steps == happened }
  })
}

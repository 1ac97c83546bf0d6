// Who takes over from a leaver, and what happens while nobody can.
import server/scenarios { Peers, wait }
import ../fake_directory { FakeDirectory }
import ../main {
  ada_stays, bo_has_left, change_rows, cy_stays, lines_for, set_up_staff, sync, team, with_office,
  write_roster,
}

with scenarios, Peers = FakeDirectory {}

// ## Managers as successors

test "with no successor, a leaver is blocked and keeps everything" {
  with_office(() => {
    set_up_staff(team)
    change_rows(["E1,Cy,Young,,2015-04-01,2030-01-01"])
    run = sync()
    expect run.exit_code == 1
    expect run.stdout.contains(
      "stuck    set the manager: no manager above Ada King (E3) is staying"
    )
    expect Peers.accounts["ada"].sign_in is :blocked and Peers.accounts["ada"].documents == 12
    expect Peers.accounts["di"].manager == "ada"
  })
}

test "a leaver whose manager has no row is blocked, and has no manager above him" {
  with_office(() => {
    set_up_staff([cy_stays])
    Peers.add("bo.lee", "E2", "Bo Lee", manager: "cy", documents: 12)
    write_roster([cy_stays, "E2,Bo,Lee,E77,2016-01-01,2026-12-31"])
    run = sync()
    expect run.exit_code == 1 and Peers.transfers_started == 0
    expect Peers.accounts["bo.lee"].sign_in is :blocked
    expect run.stdout.ends_with("""
      Bo Lee (E2, bo.lee) left on 2026-12-31
        done     block sign-in
        done     hand over reports
        stuck    transfer documents: no manager above Bo Lee (E2) is staying
        pending  delete the account: waiting for the handover
      Steps: 6 done, 1 pending, 0 later, 1 stuck

      """)
  })
}

test "a successor who can't sign in is waited for" {
  with_office(() => {
    set_up_staff(team)
    Peers.set_sign_in("cy", :suspended)
    expect sync().stdout.contains("transfer documents: waiting for Cy Young to be able to sign in")
    expect Peers.transfers_started == 0
  })
}

// ## Named successors

// Returns Bo's row, in which he has left and names this successor.
fn bo_names(id: Str) -> Text { "{bo_has_left},{id}" }

// Ada and Ed both report to Bo, who names Ada.
const department: [Text] = [cy_stays, bo_names("E3"), ada_stays, "E5,Ed,Ray,E2,2020-01-01,"]

test "documents and reports go to the person whom a leaver names" {
  with_office(() => {
    set_up_staff(department)
    Peers.add("temp", "C7", "Temp", manager: "bo")
    change_rows([bo_names("E4"), "E4,Di,New,E1,2027-01-01,,"])
    expect sync().exit_code == 0 and not Peers.accounts.has("bo")
    expect Peers.accounts["di.new"].documents == 5
    expect Peers.managers_of(["di.new", "ada", "ed", "temp"])
      == ["cy", "di.new", "di.new", "di.new"]
  })
}

test "a leaver who names an id that isn't on the roster is only blocked, until he names a report" {
  with_office(() => {
    set_up_staff(department)
    Peers.add("temp", "C7", "Temp", manager: "bo")
    change_rows([bo_names("E77")])
    run = sync()
    expect run.exit_code == 1 and run.stderr == "bo: block sign-in\n"
    expect lines_for("Bo", run).has("  stuck    transfer documents: E77 isn't on the roster")
    expect run.stdout.count("  stuck    set the manager: E77 isn't on the roster\n") == 3

    write_roster(department)
    expect sync().exit_code == 0 and not Peers.accounts.has("bo")
    expect Peers.accounts["ada"].documents == 17
    expect Peers.managers_of(["ada", "ed", "temp"]) == ["cy", "ada", "ada"]
  })
}

test "when a named report resigns, the handover is stuck until she names someone" {
  with_office(() => {
    set_up_staff(department)
    Peers.add("temp", "C7", "Temp", manager: "bo")
    Peers.transfer_time = 1h
    expect sync("--wait 0s").exit_code == 3 and Peers.accounts["bo"].running_transfer()?.to == "ada"
    expect Peers.managers_of(["ada", "ed", "temp"]) == ["cy", "ada", "ada"]

    change_rows(["E3,Ada,King,E2,2019-01-01,2028-06-30,"])
    run = sync("--wait 0s")
    expect run.exit_code == 1 and run.stderr == "bo: cancel the transfer to ada\n"
    reason = "nobody in line after Bo Lee (E2) is staying"
    expect lines_for("Bo", run).has("  stuck    transfer documents: {reason}")
    expect run.stdout.count("  stuck    set the manager: {reason}\n") == 2

    change_rows(["E3,Ada,King,E2,2019-01-01,2028-06-30,E5"])
    expect sync("--wait 0s").exit_code == 3 and Peers.accounts["bo"].running_transfer()?.to == "ed"
    expect Peers.managers_of(["ed", "ada", "temp"]) == ["cy", "ed", "ada"]
  })
}

test "a running transfer follows a change of name, and a confirmed one stands" {
  with_office(() => {
    set_up_staff(department)
    change_rows([bo_names("")])
    expect sync("--wait 0s").exit_code == 3 and Peers.accounts["bo"].running_transfer()?.to == "cy"

    (delay, documents) = each((0s, [0, 5]), (Peers.transfer_time, [5, 0]))
    wait(delay)
    change_rows([bo_names("E5"), "E5,Ed,Ray,E1,2020-01-01,,"])
    expect sync().exit_code == 0 and not Peers.accounts.has("bo")
    expect ["cy", "ed"].map(owner => Peers.accounts[owner].documents) == documents
  })
}

test "a named person who can't sign in is waited for, and not passed over" {
  with_office(() => {
    set_up_staff(department)
    Peers.add("temp", "C7", "Temp", manager: "bo")
    change_rows([bo_names("E5"), "E5,Ed,Ray,E1,2020-01-01,,"])
    Peers.set_sign_in("ed", :suspended)
    run = sync()
    expect run.exit_code == 3 and Peers.transfers_started == 0
    expect run.stdout.contains("transfer documents: waiting for Ed Ray to be able to sign in")
    expect Peers.managers_of(["ada", "temp"]) == ["bo", "bo"]
  })
}

const waiting_for_di = "waiting for Di New to start on 2028-03-01"

test "a replacement who hasn't started is waited for, unless her row has an end" {
  with_office(() => {
    set_up_staff(department)
    Peers.add("temp", "C7", "Temp", manager: "bo")
    change_rows([bo_names("E4"), "E4,Di,New,E1,2028-03-01,,"])
    run = sync()
    expect run.exit_code == 3 and run.stderr == "bo: block sign-in\n"
    expect lines_for("Bo", run) == [
      "Bo Lee (E2, bo) left on 2026-12-31",
      "  done     block sign-in",
      "  pending  hand over reports: waiting for 3 accounts to get a new manager",
      "  pending  transfer documents: {waiting_for_di}",
      "  pending  delete the account: waiting for the handover",
    ]
    expect run.stdout.count("  pending  set the manager: {waiting_for_di}\n") == 3

    (dates, heir, documents) =
      each(("2027-01-01,", "di.new", 5), ("2028-03-01,2028-12-31", "cy", 5))
    change_rows([bo_names("E4"), "E4,Di,New,E1,{dates},"])
    expect sync().exit_code == 0 and not Peers.accounts.has("bo")
    expect Peers.accounts[heir].documents == documents
    expect Peers.managers_of(["ada", "ed", "temp"]).all(manager => manager == heir)
    if heir == "di.new" { expect Peers.managers_of([heir]) == ["cy"] }
  })
}

test "while a replacement is waited for, a running transfer is canceled, even one to her" {
  with_office(() => {
    set_up_staff(department)
    (named, recipient) = each(("", "cy"), ("E4", "di.new"))
    change_rows([bo_names(named), "E4,Di,New,E1,2027-01-01,,"])
    expect sync("--wait 0s").exit_code == 3
      and Peers.accounts["bo"].running_transfer()?.to == recipient

    change_rows([bo_names("E4"), "E4,Di,New,E1,2028-03-01,,"])
    run = sync()
    expect run.exit_code == 3 and run.stderr.starts_with("bo: cancel the transfer to {recipient}\n")
    expect lines_for("Bo", run).has("  pending  transfer documents: {waiting_for_di}")
    expect Peers.accounts["bo"].documents == 5 and Peers.transfers_started == 1
  })
}

test "whatever fails, a leaver's documents reach the person he names, and never his manager" {
  with_office(() => {
    set_up_staff(department)
    Peers.add("temp", "C7", "Temp", manager: "bo")
    Peers.transfer_time = 1s
    _ = simulate(() => sync())
    expect sync().exit_code == 0 and not Peers.accounts.has("bo")
    expect Peers.accounts["ada"].documents == 17 and Peers.accounts["cy"].documents == 0
    expect Peers.managers_of(["ada", "ed", "temp"]) == ["cy", "ada", "ada"]
  })
}

// ## Closings that are to come

test "a closing that's to come names today's successor, or says why there's none" {
  with_office(() => {
    set_up_staff(department)
    untouched = copy Peers.accounts
    for (named, outlook) in [
      ("E3", "handing over to Ada King (E3)"),
      ("E77", "but E77 isn't on the roster"),
      ("E2", "handing over to Cy Young (E1)"),
      ("E4", "handing over to Di New (E4)"),
      ("E6", "but nobody in line after Bo Lee (E2) is staying"),
    ] {
      change_rows([
        "E2,Bo,Lee,E1,2016-01-01,2028-06-30,{named}",
        "E4,Di,New,E1,2028-03-01,,",
        "E6,Flo,Gone,,2016-01-01,2020-01-01,",
      ])
      run = sync()
      expect run.exit_code == 0 and Peers.accounts == untouched
      expect lines_for("Bo", run).last()
        == "  later    close the account: after 2028-06-30, {outlook}"
    }
  })
}

test "without the column, a closing that's to come still says that there's no successor" {
  with_office(() => {
    write_roster(["E2,Bo,Lee,,2016-01-01,2028-06-30"])
    run = sync()
    expect run.exit_code == 0
    expect lines_for("Bo", run).last()
      == "  later    close the account: after 2028-06-30, but no manager above Bo Lee (E2) is staying"
  })
}

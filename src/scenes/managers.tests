// Whom each account reports to.
import server/scenarios { Peers }
import ../fake_directory { FakeDirectory }
import ../main {
  ada_has_left, ada_stays, bo_has_resigned, bo_stays, change_rows, cy_stays, lines_for, plan,
  set_up_staff, sync, sync_while, team, with_office, write_roster,
}

with scenarios, Peers = FakeDirectory {}

// ## Managers on the roster

test "newcomers get their managers, in whatever order they're listed" {
  with_office(() => {
    write_roster([
      "E3,Ada,King,E2,2020-01-01,", "E2,Bo,Lee,E1,2020-01-01,2028-01-01",
      "E1,Cy,Young,,2020-01-01,",
    ])
    expect sync().exit_code == 0
    expect Peers.accounts.map((_, account) => account.manager) == ["bo.lee", "cy.young", none]
  })
}

test "a manager is removed when the roster names none" {
  with_office(() => {
    Peers.add("ada", "E3", "Ada King", manager: "bo")
    write_roster(["E3,Ada,King,,2020-01-01,"])
    expect sync().exit_code == 0 and Peers.accounts["ada"].manager is none
  })
}

test "a manager who isn't on the roster is reported" {
  with_office(() => {
    write_roster(["E3,Ada,King,E9,2020-01-01,"])
    run = sync()
    expect run.exit_code == 1 and run.stdout.contains("set the manager: E9 isn't on the roster")
  })
}

test "a suspended manager still gets the reports that the roster gives them" {
  with_office(() => {
    set_up_staff(team)
    Peers.set_sign_in("cy", :suspended)
    change_rows(["E4,Di,New,E1,2020-01-01,"])
    expect sync().exit_code == 3 and Peers.accounts["di"].manager == "cy"
  })
}

// ## A leaver's reports

test "a leaver's reports go past a manager who has resigned, even those not on the roster" {
  with_office(() => {
    set_up_staff(team)
    Peers.add("contractor", none, "Ed Contractor", manager: "ada")
    expect plan().stdout.contains("hand over reports: waiting for 2 accounts to get a new manager")
    expect sync().stdout.contains("done     hand over reports")
    expect Peers.accounts["di"].manager == "cy" and Peers.accounts["contractor"].manager == "cy"
  })
}

test "a leaver's reports wait for a successor who can't sign in, on the roster or not" {
  with_office(() => {
    set_up_staff(team)
    Peers.add("contractor", none, "Ed Contractor", manager: "ada")
    Peers.set_sign_in("cy", :suspended)
    run = sync()
    expect Peers.accounts["di"].manager == "ada" and Peers.accounts["contractor"].manager == "ada"
    expect run.stdout.contains("set the manager to cy: waiting for Cy Young to be able to sign in")

    Peers.set_sign_in("cy", :allowed)
    expect sync().exit_code == 0
    expect Peers.accounts["di"].manager == "cy" and Peers.accounts["contractor"].manager == "cy"
  })
}

test "a report that a leaver is given while the run waits is handed over too" {
  with_office(() => {
    set_up_staff(team)
    run = sync_while(() => Peers.add("temp", none, "Temp", manager: "ada"))
    expect run.exit_code == 0 and not Peers.accounts.has("ada")
    expect Peers.accounts["temp"].manager == "cy"
  })
}

test "an account that still reports to a leaver whose account is gone is handed over" {
  with_office(() => {
    username = each("ada", "Ada.King")
    Peers.add(username, "E3", "Ada King")
    Peers.add("cy", "E1", "Cy Young")
    write_roster([cy_stays, bo_has_resigned, ada_has_left])
    if each(true, false) {
      expect sync().exit_code == 0 and not Peers.accounts.has(username)
    } else {
      // An administrator deletes it before any handover.
      expect sync("--wait 0s").exit_code == 3
      Peers.ends_at.clear()
      _ = Peers.accounts.swap_remove(username)
    }

    Peers.add("temp", none, "Temp", manager: username)
    expect not plan().stdout.contains("done     hand over reports")
    expect sync().exit_code == 0 and Peers.accounts["temp"].manager == "cy"
  })
}

test "a report isn't moved from a deleted account that wasn't a leaver's alone" {
  with_office(() => {
    set_up_staff(team)
    Peers.add("desk", each("E3", "E2"), "Front Desk")
    Peers.transfer_time = 1h
    expect sync("--wait 0s").exit_code == 3

    Peers.accounts["desk"].employee_id = "E2"  // Bo still works here.
    _ = sync("--wait 0s")
    _ = Peers.accounts.swap_remove("desk")
    Peers.add("temp", none, "Temp", manager: "desk")
    expect sync("--wait 0s").exit_code == 3 and Peers.accounts["temp"].manager == "desk"
  })
}

// ## Circles

// Cy has left, and Ada succeeds him, over the head of her own manager Bo.
const cy_names_ada: Text = "E1,Cy,Young,,2015-04-01,2026-12-31,E3"

const stuck_on_circle = "  stuck    set the manager: reporting to Ada King (E3) would make a circle"

test "a promotion over someone's head moves the documents, and is stuck until the roster follows" {
  with_office(() => {
    set_up_staff([cy_stays, bo_stays, ada_stays, "E5,Ed,Ray,E2,2020-01-01,"])
    Peers.add_documents("cy", 2)
    change_rows([each(cy_names_ada, "E1,Cy,Young,E3,2015-04-01,2026-12-31")])
    run = sync()
    expect run.exit_code == 1 and lines_for("Bo", run).last() == stuck_on_circle
    expect Peers.accounts["cy"].sign_in is :blocked and Peers.accounts["ada"].documents == 14
    expect Peers.managers_of(["bo", "ada"]) == ["cy", "bo"] and run.stdout.ends_with(" 1 stuck\n")

    change_rows([cy_names_ada, "E3,Ada,King,,2019-01-01,"])
    expect sync().exit_code == 0 and not Peers.accounts.has("cy")
    expect Peers.managers_of(["bo", "ada"]) == ["ada", "nobody"]
  })
}

test "a circle comes ahead of any waiting, and of a manager who is already set" {
  with_office(() => {
    set_up_staff([cy_names_ada, bo_stays, ada_stays, "E5,Ed,Ray,E2,2020-01-01,"])
    match each(0..3) {
      0 => Peers.set_sign_in("ada", :suspended)
      1 => _ = Peers.accounts.swap_remove("ada")
      else => Peers.accounts["bo"].manager = "ada"
    }

    manager = Peers.managers_of(["bo"])
    for run in [plan(), sync()] { expect lines_for("Bo", run).last() == stuck_on_circle }
    expect Peers.managers_of(["bo"]) == manager
  })
}

test "a circle that the manager fields make by themselves is copied" {
  with_office(() => {
    write_roster(["E1,Cy,Young,E2,2015-04-01,", "E2,Bo,Lee,E1,2016-01-01,"])
    expect sync().exit_code == 0
      and Peers.managers_of(["cy.young", "bo.lee"]) == ["bo.lee", "cy.young"]
  })
}

// Accounts with no employee id, which may be those of newcomers or of leavers.
import server/scenarios { Peers, wait }
import ../fake_directory { FakeDirectory }
import ../main {
  ada_has_left, ada_stays, bo_has_left, bo_stays, change_rows, cy_stays, lines_for, plan,
  set_up_staff, sync, with_office, write_roster,
}

with scenarios, Peers = FakeDirectory {}

// ## Newcomers

const newcomers: [Text] = ["E4,Di,New,E1,2026-02-01,", "E5,Ed,Ray,E1,2026-02-01,"]

test "a newcomer is stuck while an account with no employee id looks like theirs" {
  with_office(() => {
    set_up_staff([cy_stays, bo_stays, ada_stays])
    Peers.add("Di.New", none, "D. New")
    Peers.add("eray", none, "ED RAY")
    others: [Text] = ["E6,Əli,Məmmədov,E1,2026-02-01,", "E7,Ħanna,Ħili,E1,2026-02-01,"]
    change_rows(newcomers + others)
    run = sync()
    expect run.exit_code == 1
    expect Peers.accounts.keys()
      == ["cy", "bo", "ada", "Di.New", "eray", "ali.mammadov", "hanna.hili"]
    expect run.stdout.contains("""
      Di New (E4, no account) is staying
        stuck    create the account: Di.New has no employee id, and may be theirs
      Ed Ray (E5, no account) is staying
        stuck    create the account: eray has no employee id, and may be theirs
      Əli Məmmədov
      """)
  })
}

test "an account is created just if none with no employee id has that name or username" {
  with_office(() => {
    (username, is_theirs) =
      each(("zoe.isik", true), ("ZOE.Isik", true), ("zoe.isik2", false), ("zoe", false))
    (name, is_their_name) = each(
      ("Zoë Işık", true),
      ("ZOË IŞIK", true),
      ("zoe\u{308} ışık", true),
      ("Zoe Isik", false),
      ("Zoë", false),
      ("", false),
    )
    (employee_id, has_no_id) = each<(Text?, Bool)>((none, true), ("", true), ("C7", false))
    Peers.add(username, employee_id, name)
    write_roster(["E6,Zoë,Işık,,2020-01-01,"])

    is_stuck = has_no_id and (is_theirs or is_their_name)
    expect plan().exit_code == if is_stuck { 1 } else { 3 }
    expect sync().exit_code == if is_stuck { 1 } else { 0 }
    expect (Peers.username_of("E6") is none) == is_stuck
  })
}

test "of several accounts that look like someone's, the first by username is named" {
  with_office(() => {
    (other, first) = each(("a.new", "a.new"), ("new", "di.new"))
    Peers.add("zz", none, "Di New")
    Peers.add("di.new", none, "Desk")
    Peers.add(other, none, "di new")
    write_roster(["E4,Di,New,,2026-02-01,"])
    expect sync().stdout.contains("create the account: {first} has no employee id")
  })
}

test "no username is invented for someone who is stuck, and a later start isn't stuck" {
  with_office(() => {
    Peers.add("dnew", none, "Di New")
    write_roster(["E4,Di,New,,2027-03-02,"])
    expect sync().exit_code == 0

    wait(24h)
    expect sync().exit_code == 1

    Peers.accounts["dnew"].employee_id = "E4"
    write_roster(["E4,Di,New,,2027-03-02,", "E9,Di,New,,2027-03-02,"])
    expect sync().exit_code == 0 and Peers.username_of("E9") == "di.new"
  })
}

test "a newcomer who is confirmed gets an account, and one whose id is filled in keeps theirs" {
  with_office(() => {
    set_up_staff([cy_stays, bo_stays, ada_stays])
    Peers.add("Di.New", none, "D. New")
    Peers.add("eray", none, "ED RAY")
    change_rows(newcomers)
    planned = plan("--confirm E4").stdout
    expect planned.contains("Di New (E4, di.new2)") and planned.contains("Ed Ray (E5, no account)")
    expect sync().exit_code == 1

    Peers.accounts["eray"].employee_id = "E5"
    expect sync("--confirm E4").exit_code == 0
    expect Peers.accounts.keys() == ["cy", "bo", "ada", "Di.New", "eray", "di.new2"]
    expect Peers.accounts["eray"].name == "Ed Ray" and Peers.accounts["eray"].manager == "cy"

    // That was only for one run.
    _ = Peers.accounts.swap_remove("di.new2")
    expect sync().exit_code == 1 and Peers.username_of("E4") is none
  })
}

// ## Leavers

test "an account with no id that looks like a leaver's is stuck for as long as it can sign in" {
  with_office(() => {
    set_up_staff([cy_stays, bo_stays, ada_has_left])
    Peers.accounts["ada"].employee_id = none
    for run in [plan(), sync()] {
      expect run.exit_code == 1
      expect run.stdout.contains("""
        ada isn't on the roster
          stuck    block sign-in: it has no employee id, and may belong to Ada King (E3)

        """)
    }

    expect sync("--confirm E3").exit_code == 0 and sync().exit_code == 1

    Peers.set_sign_in("ada", :suspended)
    expect sync().exit_code == 0

    Peers.set_sign_in("ada", :allowed)
    Peers.accounts["ada"].employee_id = "C7"
    expect sync().exit_code == 0 and Peers.changes_asked == 0

    Peers.accounts["ada"].employee_id = "E3"
    expect sync().exit_code == 0 and not Peers.accounts.has("ada")
    expect Peers.accounts["bo"].documents == 17
  })
}

test "an account that's given its id late is closed with no steps, and its username is retired" {
  with_office(() => {
    set_up_staff([cy_stays])
    Peers.add("bo.lee", none, "Bo Lee", manager: "cy", documents: 12)
    write_roster([cy_stays, bo_stays])
    expect sync().exit_code == 1

    Peers.accounts["bo.lee"].employee_id = "E2"
    write_roster([cy_stays, bo_has_left])
    closed = sync()
    expect closed.exit_code == 0 and Peers.accounts.keys() == ["cy"]
    expect Peers.accounts["cy"].documents == 12
    expect lines_for("Bo", closed) == ["Bo Lee (E2, no account) left on 2026-12-31"]

    write_roster([cy_stays, bo_has_left, "E2,Bo,Lee,E1,2027-01-04,"])
    rehired = sync()
    expect rehired.exit_code == 0
    expect lines_for("Bo", rehired)[0] == "Bo Lee (E2, bo.lee2) is staying (rehired)"
  })
}

test "an account that looks like a leaver's and a newcomer's is stuck until both are confirmed" {
  with_office(() => {
    set_up_staff([cy_stays])
    Peers.add("bo.lee", none, "Bo Lee", manager: "cy", documents: 12)
    write_roster([cy_stays, bo_has_left, "E3,Bo,Lee,E1,2027-01-04,"])
    untouched = copy Peers.accounts
    creation = "  stuck    create the account: bo.lee has no employee id, and may be theirs"
    run = sync()
    expect run.exit_code == 1 and Peers.accounts == untouched
    expect run.stdout.ends_with("""
      Bo Lee (E2, no account) left on 2026-12-31
      Bo Lee (E3, no account) is staying
      {creation}
      bo.lee isn't on the roster
        stuck    block sign-in: it has no employee id, and may belong to Bo Lee (E2)
      Steps: 4 done, 0 pending, 0 later, 2 stuck

      """)

    one_confirmed = sync("--confirm E2")
    expect one_confirmed.exit_code == 1 and one_confirmed.stdout.ends_with(" 1 stuck\n")
    expect one_confirmed.stdout.lines().has(creation)

    expect sync("--confirm E2 --confirm E3").exit_code == 0
    expect Peers.usernames_of("E3") == ["bo.lee2"]
      and Peers.accounts["bo.lee"] == untouched["bo.lee"]
  })
}

// A creation that seemed to fail may have worked, and mustn't lead to a second account.
import json
import server/scenarios { FakeResponse, Peers, wait }
import ../fake_directory { FakeDirectory }
import ../main { Fate, cy_stays, plan, set_up_staff, sync, with_office }
import ./preferences { write_preferences }

with scenarios, Peers = FakeDirectory {}

// Ada has her account already, so that Иван's is the only creation.
const cy_and_ada: [Text] = [cy_stays, "E3,Ada,King,E1,2026-01-05,"]

// Иван prefers vanya, and his creation gets these statuses in turn.
fn fail_to_create_vanya(statuses: [Int]) {
  write_preferences(ivan: "vanya")
  Peers.creation_replies = statuses.map(status => FakeResponse { status })
  expect sync().exit_code == 1
  Peers.creation_replies = []
}

const may_have_vanya = "  stuck    create the account: an earlier try may have created vanya"

test "while a creation is unsettled, no account is created under another username" {
  with_office(() => {
    set_up_staff(cy_and_ada)
    fail_to_create_vanya([500])
    write_preferences(ivan: each("ivan", ""))
    asked = Peers.changes_asked
    for run in [plan(), sync(), sync()] {
      expect run.exit_code == 1 and run.stdout.lines().has(may_have_vanya)
    }

    expect Peers.changes_asked == asked
    match each(0..3) {
      0 => {
        Peers.add("vanya", "E6", "Иван Петров")
        expect sync().exit_code == 0 and Peers.usernames_of("E6") == ["vanya"]
      }
      1 => {
        write_preferences(ivan: "vanya")
        expect sync().exit_code == 0 and Peers.usernames_of("E6") == ["vanya"]
      }
      else => {
        write_preferences(ivan: "ivan")
        expect sync("--confirm E6").exit_code == 0 and Peers.usernames_of("E6") == ["ivan"]
      }
    }
  })
}

test "a creation only holds nothing up if each of its calls was clearly refused" {
  with_office(() => {
    set_up_staff(cy_and_ada)
    (statuses, may_have_worked) = each<(List<Int>, Bool)>(
      ([400], false),
      ([429, 403, 409, 404], false),
      ([500, 400], true),
      ([400, 500, 400], true),
      ([500, 500, 500, 500, 400], true),
      ([0, 409], true),
      ([503], true),
      ([201], true),
    )
    fail_to_create_vanya(statuses)

    // A later run's refusals say nothing of the earlier one's calls.
    if each(false, true) { fail_to_create_vanya([400]) }

    write_preferences(ivan: "ivan")
    expect sync().stdout.lines().has(may_have_vanya) == may_have_worked
    expect Peers.accounts.has("ivan") == not may_have_worked
  })
}

test "a creation that's answered with another account may have worked" {
  with_office(() => {
    set_up_staff(cy_and_ada)
    write_preferences(ivan: "vanya")
    Peers.creation_replies = [FakeResponse { body: json.encode(Peers.accounts["cy"]) }]
    expect sync().stdout.contains("tried 3 times, and the directory replied with another account\n")

    write_preferences(ivan: "ivan")
    expect sync().stdout.lines().has(may_have_vanya)
  })
}

test "a creation is settled by an account with its username, even someone else's" {
  with_office(() => {
    set_up_staff(cy_and_ada)
    fail_to_create_vanya([500])
    (username, is_settled) = each(("vanya", true), ("Vanya", false))
    Peers.add(username, "C7", "Vanya Smith")
    expect sync().stdout.contains("  stuck    create the account: vanya is already taken\n")

    write_preferences(ivan: "ivan")
    expect sync().stdout.lines().has(may_have_vanya) == not is_settled
    expect Peers.accounts.has("ivan") == is_settled
  })
}

test "a creation is settled by an account with that person's id, under any username" {
  with_office(() => {
    set_up_staff(cy_and_ada)
    fail_to_create_vanya([500])
    Peers.add("petrov", "E6", "Иван Петров")
    expect sync().exit_code == 0

    _ = Peers.accounts.swap_remove("petrov")
    write_preferences(ivan: "ivan")
    expect sync().exit_code == 0 and Peers.usernames_of("E6") == ["ivan"]
  })
}

test "an account that may be theirs comes ahead of an unsettled creation" {
  with_office(() => {
    set_up_staff(cy_and_ada)
    fail_to_create_vanya([500])
    Peers.add("petrov", none, "Иван Петров")
    write_preferences(ivan: "ivan")
    expect sync().stdout.contains("create the account: petrov has no employee id")
  })
}

test "an account that a failed run made isn't lost to a rename during the next one's list" {
  with_office(() => {
    set_up_staff(cy_and_ada)
    fail_to_create_vanya([500])
    Peers.add("vanya", "E6", "Иван Петров")
    Peers.page_size = 2
    Peers.upsets = [(1, :renames("vanya", "bob"))]
    expect sync().exit_code == 0 and Peers.usernames_of("E6") == ["bob"]
  })
}

test "a run that stops early leaves no creation unsettled that it never sent" {
  with_office(() => {
    set_up_staff([cy_stays])
    write_preferences(ivan: "vanya", ada: "ada")
    Peers.upsets = [(2, :only_gives(500))]
    expect sync().stderr.contains("stopped early")

    Peers.only_status = none
    write_preferences(ivan: "ivan", ada: "countess")
    expect sync().stdout.lines().has(may_have_vanya) and Peers.usernames_of("E3") == ["countess"]
  })
}

test "whatever fails, a preference that then changes gives nobody a second account" {
  with_office(() => {
    set_up_staff([cy_stays])
    write_preferences(ivan: "ivan", ada: "ada")
    _ = simulate(() => sync())
    wait(1m)  // Any call that's late has now arrived, so it's safe to confirm them.

    (ivan, ada) = (Peers.username_of("E6") else "vanya", Peers.username_of("E3") else "ada.king")
    write_preferences(ivan: "vanya")
    expect sync("--confirm E6 --confirm E3").exit_code == 0 and Peers.accounts.size == 3
    expect Peers.username_of("E6") == ivan and Peers.username_of("E3") == ada
  })
}

test "whatever fails, and however late its calls arrive, a changed preference makes no second account" {
  with_office(() => {
    set_up_staff([cy_stays])
    write_preferences(ivan: "ivan", ada: "ada")
    _ = simulate(() => sync())

    write_preferences(ivan: "vanya")
    run = sync()
    expect run.exit_code == if run.stdout.contains("an earlier try may have") { 1 } else { 0 }

    // The fake directory checks each call that's late.
    wait(1m)
    write_preferences(ivan: "ivan", ada: "ada")
    expect sync().exit_code == 0 and Peers.accounts.size == 3
  })
}

// A model of runs that try to create Иван's account, while his field keeps changing.

table Field | text: Str | username: Str | complaint: Str {
  empty     | ""        | "user"        | ""
  ivan      | "Ivan"    | "ivan"        | ""
  vanya     | "vanya"   | "vanya"       | ""
  taken     | "cy"      | ""            | "cy is already taken"
  invalid   | "i p"     | ""            | "i p isn't a valid username"
}

type CreationFate = Fate
  where it is :whole | :creations_refused | :creations_fail | :killed_creating | :only_planned
    | :no_token

// `is_made_late` is whether the directory then acts on a call that it never answered.
data Go { field: Field, fate: CreationFate, is_confirmed: Bool, is_made_late: Bool }
type Goes = List<Go> where it.size <= 6

test "through any failures and preferences, a creation is sent just if it can't be a second" (
  goes: Goes,
) {
  with_office(() => {
    set_up_staff(cy_and_ada)
    var unanswered: Text? = none
    for go in goes {
      write_preferences(ivan: go.field.text)
      asked = Peers.changes_asked
      report = go.fate.run(confirmed: if go.is_confirmed { "E6" } else { "E1" }).stdout()
      was_sent = Peers.changes_asked > asked
      if go.fate is :no_token { continue }

      earlier = if go.is_confirmed { none } else { unanswered }
      reason: Text? = if go.field.complaint != "" {
        go.field.complaint
      } else if earlier is some(username) and username != go.field.username {
        "an earlier try may have created {username}"
      } else {
        none
      }

      expect was_sent == (reason is none and go.fate is not :only_planned)
      if reason is some(text) {
        expect report.contains("  stuck    create the account: {text}\n")
      }

      if go.fate is not :only_planned { unanswered = earlier }
      if was_sent and go.fate is :creations_fail | :killed_creating {
        unanswered = go.field.username
      }

      if go.is_made_late and unanswered is some(username) and Peers.usernames_of("E6").is_empty() {
        Peers.add(username, "E6", "Иван Петров")
      }

      if not Peers.usernames_of("E6").is_empty() { break }
    }

    // Once his account has been seen, no creation holds up the one that replaces it.
    if Peers.usernames_of("E6") is [username] {
      write_preferences(ivan: "petrov")
      expect sync().exit_code == 0 and Peers.usernames_of("E6") == [username]

      _ = Peers.accounts.swap_remove(username)
      expect sync().exit_code == 0 and Peers.usernames_of("E6") == ["petrov"]
    }
  })
}

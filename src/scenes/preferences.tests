// The roster's preferred_username column.
import tasks
import server/scenarios { CommandResult, Peers, checkpoint, read_file, set_peer, wait }
import ../fake_directory { FakeDirectory }
import ../main { cy_stays, plan, set_up_staff, sync, with_office, write_roster }

with scenarios, Peers = FakeDirectory {}

const cy_prefers_chief: Text = "E1,Cy,Young,,2015-04-01,,,chief"

// Cy has an account, and Иван and Ada are newcomers with these fields.
pub fn write_preferences(ivan: Str = "Ivan.Petrov", ada: Str = "", others: [Text] = []) {
  rows: [Text] = [
    cy_prefers_chief,
    "E6,Иван,Петров,E1,2026-01-05,,,{ivan}",
    "E3,Ada,King,E1,2026-01-05,,,{ada}",
  ]
  write_roster(rows + others)
}

fn stuck_ivan(reason: Str) -> Text {
  "Иван Петров (E6, no account) is staying\n  stuck    create the account: {reason}\n"
}

test "a newcomer gets the username that they prefer, and keeps it when the field changes" {
  with_office(() => {
    set_up_staff([cy_stays])
    write_preferences()
    ledger_before = read_file("state/ledger.json")
    planned = plan()
    expect planned.exit_code == 3
    expect planned.stdout.contains("Иван Петров (E6, ivan.petrov) is staying\n")
    expect Peers.changes_asked == 0 and read_file("state/ledger.json") == ledger_before

    first = sync()
    expect first.exit_code == 0 and Peers.accounts.keys() == ["cy", "ivan.petrov", "ada.king"]
    expect Peers.managers_of(["ivan.petrov", "ada.king"]) == ["cy", "cy"]

    write_preferences(ivan: "vanya", ada: "not valid")
    (accounts, ledger) = (copy Peers.accounts, read_file("state/ledger.json"))
    expect sync() == CommandResult { stdout: first.stdout }
    expect Peers.accounts == accounts and read_file("state/ledger.json") == ledger
  })
}

test "an invalid preferred username is stuck, and holds up nobody else" {
  with_office(() => {
    set_up_staff([cy_stays])
    field = each("Ivan Petrov", "иван", "2ivan", "ivan/p")
    write_preferences(ivan: field)
    since = checkpoint()
    for run in [plan(), sync()] {
      expect run.exit_code == 1
      expect run.stdout.contains(stuck_ivan("{field} isn't a valid username"))
    }

    expect since.outgoing_calls("GET /accounts/").is_empty()
    expect Peers.accounts.keys() == ["cy", "ada.king"] and Peers.changes_asked == 2

    write_roster([
      cy_prefers_chief,
      "E6,Иван,Петров,E1,2028-03-01,,,{field}",
      "E3,Ada,King,E1,2026-01-05,",
    ])
    later = sync()
    expect later.exit_code == 0
    expect later.stdout.contains("  later    create the account: on 2028-03-01\n")

    write_preferences(ivan: "ivan_p-2.0")
    expect sync().exit_code == 0 and Peers.username_of("E6") == "ivan_p-2.0"
  })
}

test "the field of someone who has left, or is yet to start, changes nothing and holds no username" {
  with_office(() => {
    set_up_staff([cy_stays])
    dates = each("2020-01-01,2021-01-01", "2028-03-01,")
    write_preferences(others: ["E4,Di,New,E1,{dates},"])
    without = plan()

    write_preferences(others: ["E4,Di,New,E1,{dates},,{each("di", "not valid", "cy", "ada.king")}"])
    expect plan() == without
    expect sync().exit_code == 0 and Peers.accounts.keys() == ["cy", "ivan.petrov", "ada.king"]
    expect read_file("state/ledger.json")?.contains(`"di"`) == false
  })
}

test "an account that may be theirs is the reason that's given, whatever they prefer" {
  with_office(() => {
    set_up_staff([cy_stays])
    Peers.add("petrov", none, "Иван Петров")
    write_preferences(ivan: each("not valid", "ivan", "cy"))
    run = sync()
    expect run.exit_code == 1 and Peers.username_of("E6") is none
    expect run.stdout.contains(stuck_ivan("petrov has no employee id, and may be theirs"))
  })
}

const maria = "E7,Maria Guadalupe,Fernandez de Cordoba,E1,2026-01-05,,,"

test "someone whose invented username is refused gets the one that they then prefer" {
  with_office(() => {
    set_up_staff([cy_stays])
    Peers.longest_username = 20
    write_preferences(others: [maria])
    run = sync()
    expect run.exit_code == 1 and Peers.accounts.keys() == ["cy", "ivan.petrov", "ada.king"]
    expect run.stdout.contains(
      "(E7, mariaguadalupe.fernandezdecordoba) is staying\n  stuck    create the account: tried 3"
    )

    write_preferences(others: ["{maria}lupe"])
    expect plan().stdout.contains("(E7, lupe) is staying\n  pending  create the account\n")
    expect sync().exit_code == 0 and Peers.username_of("E7") == "lupe"
    expect Peers.managers_of(["lupe"]) == ["cy"]
  })
}

test "a preferred username that's refused can be changed, or taken back" {
  with_office(() => {
    set_up_staff([cy_stays])
    Peers.longest_username = 20
    write_preferences(ada: "augusta.ada.king.of.lovelace")
    expect sync().exit_code == 1 and Peers.username_of("E3") is none

    (field, username) = each(("ada", "ada"), ("", "ada.king"))
    write_preferences(ada: field)
    expect sync().exit_code == 0 and Peers.username_of("E3") == username
  })
}

const ended: [Text] = [
  "E6,Иван,Петров,E1,2026-01-05,2026-06-30,,Ivan.Petrov",
  "E3,Ada,King,E1,2026-01-05,2026-06-30,",
]

// Leaves ivan.petrov and ada.king in the ledger alone.
fn hire_and_close_both() {
  write_preferences()
  expect sync().exit_code == 0
  write_roster([cy_prefers_chief] + ended)
  expect sync().exit_code == 0 and Peers.accounts.keys() == ["cy"]
}

test "a rehire gets the username that they prefer, or else their last" {
  with_office(() => {
    set_up_staff([cy_stays])
    hire_and_close_both()
    rehired: [Text] = ["E6,Иван,Петров,E1,2026-09-01,,", "E3,Ada,King,E1,2026-09-01,,,ada"]
    write_roster([cy_prefers_chief] + ended + rehired)
    for (run, exit_code) in [(plan(), 3), (sync(), 0)] {
      expect run.exit_code == exit_code
      expect run.stdout.contains("Иван Петров (E6, ivan.petrov) is staying (rehired)\n")
      expect run.stdout.contains("Ada King (E3, ada) is staying (rehired)\n")
    }

    expect Peers.username_of("E6") == "ivan.petrov" and Peers.username_of("E3") == "ada"
  })
}

test "a preferred username that's anyone else's, or ever was, is stuck and never sent" {
  with_office(() => {
    set_up_staff([cy_stays])
    hire_and_close_both()
    Peers.add("Desk", none, "Front Desk", manager: "Gone")
    field = each("CY", "ivan.petrov", "Ada.King", "desk", "gone")
    write_roster([cy_prefers_chief] + ended + ["E9,Flo,New,E1,2026-09-01,,,{field}"])
    asked = Peers.changes_asked
    for run in [plan(), sync(), sync("--confirm E9")] {
      expect run.exit_code == 1 and Peers.changes_asked == asked
      expect run.stdout.contains("""
        Flo New (E9, no account) is staying
          stuck    create the account: {field.lower_ascii()} is already taken

        """)
    }
  })
}

test "a preferred username that an administrator takes during the run is stuck" {
  with_office(() => {
    set_up_staff([cy_stays])
    write_preferences(ivan: "avi")
    set_peer("directory", :slow(2s))
    (run, _) = tasks.all(
      () => sync(),
      () => {
        wait(3s)  // The list has now passed this username.
        Peers.add("avi", "C7", "Avi Cohen")
      },
    )

    expect run.stderr.contains("avi: create the account: not confirmed")
    expect run.exit_code == 1 and run.stdout.contains(stuck_ivan("avi is already taken"))
    expect Peers.accounts["avi"].employee_id == "C7" and Peers.username_of("E6") is none
  })
}

test "two runs that start together give a username that two prefer to just the first" {
  with_office(() => {
    set_up_staff([cy_stays])
    write_preferences(ivan: "kim", ada: "Kim")
    set_peer("directory", :slow(1s))
    _ = simulate(only: [], () => tasks.map_index(2, _ => sync()))
    expect Peers.accounts.keys() == ["cy", "kim"] and Peers.username_of("E6") == "kim"
  })
}

// A model of three namesakes who come and go, and whose fields keep changing.

table Wish | field: Str | username: Str {
  nothing  | ""         | ""
  sam      | "Sam"      | "sam"
  usual    | "sam.lee"  | "sam.lee"
  numbered | "SAM.LEE2" | "sam.lee2"
  chiefs   | "cy"       | "cy"
  invalid  | "sam lee"  | ""
}

data Hire { works_here: Bool, wish: Wish }
type Intakes = List<[Hire; 3]> where it.size <= 4

test "through any preferences, each account has the username that a simple model gives" (
  intakes: Intakes,
) {
  with_office(() => {
    set_up_staff([cy_stays])
    Peers.transfer_time = 1s
    var holders = Map.of_pairs<Text, Int>([("cy", -1)]), last_had = Map<Int, Text>()
    var current = List<Text?>.filled(3, none)
    for hires in intakes {
      rows = List.filled_by(3, at => {
        end = if hires[at].works_here { "" } else { "2026-12-31" }
        "S{at},Sam,Lee,E1,2020-01-01,{end},,{hires[at].wish.field}"
      })

      write_roster([cy_prefers_chief] + rows)
      exit_code = sync().exit_code

      for at in [0, 1, 2].sorted_by(number => hires[number].wish is :nothing) {
        wish = hires[at].wish
        if not hires[at].works_here { current[at] = none }
        if not hires[at].works_here or current[at] is not none or wish is :invalid { continue }

        invented = List.filled_by(12, n => if n == 0 { "sam.lee" } else { "sam.lee{n + 1}" })
        username: Text = if wish is :nothing {
          last_had.get(at) else invented.filter(name => not holders.has(name))[0]
        } else {
          wish.username
        }

        if holders.get_or_insert(username, at) != at { continue }
        current[at] = username
        last_had[at] = username
      }

      expect List.filled_by(3, at => Peers.username_of("S{at}")) == current
      is_stuck = [0, 1, 2].any(at => hires[at].works_here and current[at] is none)
      expect exit_code == if is_stuck { 1 } else { 0 }
    }
  })
}

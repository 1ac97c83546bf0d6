// What the tests in scenes/ share. They run the real main against a fake directory, `Peers`, on a
// simulated machine that starts on 2027-03-01 at 09:00 UTC.
import json
import tasks
import server/scenarios {
  CommandResult, FakeResponse, HostProcess, Peers, checkpoint, peer_address, read_file, run_command,
  set_peer, start_command, wait, write_file,
}
import ./directory { TransferState }
import ./fake_directory { FakeDirectory }
import ./samples { roster_csv }

with scenarios, Peers = FakeDirectory {}

// Tells a story that begins with a new state folder, an empty directory and no roster.
pub fn with_office(time_zone: Str = "UTC0", has_settings: Bool = true, story: fn()) {
  all: [Str] = [
    "DIRECTORY_URL={peer_address("directory")}",
    "DIRECTORY_TOKEN=placeholder-token",
    "TZ={time_zone}",
  ]
  settings = if has_settings { all } else { all[..0] }
  scenarios.run(main, autostart: false, settings: settings, () => {
    expect run_command("init --state state") == CommandResult {}
    story()
  })
}

// `settings` are NAME=value words, which take the place of the office's.
pub fn plan(options: Str = "", settings: Str = "") -> CommandResult {
  run_command("{settings} plan roster.csv --state state {options}")
}

pub fn sync(options: Str = "", settings: Str = "") -> CommandResult {
  run_command("{settings} sync roster.csv --state state {options}")
}

// Runs sync, and does this while it's waiting for a transfer.
pub fn sync_while(meanwhile: fn()) -> CommandResult {
  (run, _) = tasks.all(
    () => sync(),
    () => {
      wait(20s)
      meanwhile()
    },
  )

  run
}

pub fn write_roster(rows: [Text]) {
  write_file("roster.csv", roster_csv(rows))
  Peers.rows = rows.map(row => row.split(',').map(cell => "{cell}"))
}

// Writes the roster again, with these rows in place of all of those people's, or added.
pub fn change_rows(changed: [Text]) {
  ids = changed.map(row => row.cut(',').0)
  kept = Peers.rows.filter(cells => not ids.has(cells[0])).map(cells => cells.join(","))
  write_roster((kept + changed).sorted_by(row => row.cut(',').0))
}

// Cy manages Bo, who manages Ada, who manages Di. They have the same ids in every scene.
pub const cy_stays: Text = "E1,Cy,Young,,2015-04-01,"
pub const bo_stays: Text = "E2,Bo,Lee,E1,2016-01-01,"
pub const bo_has_resigned: Text = "E2,Bo,Lee,E1,2016-01-01,2027-06-30"
pub const bo_has_left: Text = "E2,Bo,Lee,E1,2016-01-01,2026-12-31"
pub const ada_stays: Text = "E3,Ada,King,E2,2019-01-01,"
pub const ada_has_left: Text = "E3,Ada,King,E2,2019-01-01,2027-02-28"
pub const di_stays: Text = "E4,Di,New,E3,2020-01-01,"

// The usual roster for a closing. Ada's documents and her report have to go past Bo, to Cy.
pub const team: [Text] = [cy_stays, bo_has_resigned, ada_has_left, di_stays]

// Writes this roster, and gives each person on it an account such as `cy`, under their manager's.
// Bo has 5 documents, Ada has 12 and nobody else has any.
pub fn set_up_staff(rows: [Text]) {
  write_roster(rows)
  usernames = Map.of(Peers.rows, cells => (cells[0], cells[1].lower_ascii()))
  for cells in Peers.rows {
    username = usernames[cells[0]]
    documents = match username {
      "bo" => 5
      "ada" => 12
      else => 0
    }

    Peers.add(username, cells[0], "{cells[1]} {cells[2]}", usernames.get(cells[3]), documents)
  }
}

// Returns the heading of the first person with this given name, followed by their steps.
pub fn lines_for(name: Str, run: CommandResult) -> List<Text> {
  lines = run.stdout.lines().map(line => "{line}")
  first = lines.find_where(line => line.starts_with("{name} ")) else panic("{name} isn't listed")
  count = lines[first + 1..].find_where(line => not line.starts_with(" ")) else panic("no totals")
  copy lines[first..first + 1 + count]
}

// What may become of a run, in the tests that generate a series of them.
pub table Fate      | command: Str {
  whole             | "sync"
  no_wait           | "sync --wait 0s"
  only_planned      | "plan"
  no_token          | "DIRECTORY_TOKEN= sync"
  invalid_token     | "DIRECTORY_TOKEN='Bearer x' sync"
  invalid_url       | "DIRECTORY_URL=nonsense sync"
  directory_down    | "sync"
  changes_ignored   | "sync"
  creations_refused | "sync"
  creations_fail    | "sync"
  killed_listing    | "sync"
  killed_creating   | "sync"
}

// Returns the process once it has ended. The directory then works as usual again.
pub fn Fate.run(self, confirmed: Str) -> HostProcess {
  match self {
    :directory_down => set_peer("directory", :down)
    :changes_ignored => Peers.ignores_changes = true
    :creations_refused => Peers.creation_replies = [FakeResponse { status: 400 }]
    :creations_fail => Peers.creation_replies = [FakeResponse { status: 500 }]
    :killed_listing => set_peer("directory", :stall)
    :killed_creating => Peers.creation_replies = [FakeResponse { status: 500, delay_ms: 5000 }]
    else => {}
  }

  process = start_command("{@command} roster.csv --state state --confirm {confirmed}")
  if self is :killed_listing | :killed_creating {
    wait(1s)
    process.signal(:kill)
  }

  _ = process.wait_for_exit(1h)
  set_peer("directory", :ok)
  (Peers.ignores_changes, Peers.creation_replies) = (false, [])
  process
}

// ## Preferred usernames

const cy_prefers_chief: Text = "E1,Cy,Young,,2015-04-01,,,chief"

// Cy has an account, and Иван and Ada are newcomers with these fields.
fn write_preferences(ivan: Str = "Ivan.Petrov", ada: Str = "", others: [Text] = []) {
  rows: [Text] = [
    cy_prefers_chief,
    "E6,Иван,Петров,E1,2026-01-05,,,{ivan}",
    "E3,Ada,King,E1,2026-01-05,,,{ada}",
  ]
  write_roster(rows + others)
}

fn stuck_ivan(reason: Str) -> Text {
  "Иван Петров (E6, no account) is staying\n  stuck    create the account: {reason}\n"
}

test "a newcomer gets the username that they prefer, and keeps it when the field changes" {
  with_office(() => {
    set_up_staff([cy_stays])
    write_preferences()
    ledger_before = read_file("state/ledger.json")
    planned = plan()
    expect planned.exit_code == 3
    expect planned.stdout.contains("Иван Петров (E6, ivan.petrov) is staying\n")
    expect Peers.changes_asked == 0 and read_file("state/ledger.json") == ledger_before

    first = sync()
    expect first.exit_code == 0 and Peers.accounts.keys() == ["cy", "ivan.petrov", "ada.king"]
    expect Peers.managers_of(["ivan.petrov", "ada.king"]) == ["cy", "cy"]

    write_preferences(ivan: "vanya", ada: "not valid")
    (accounts, ledger) = (copy Peers.accounts, read_file("state/ledger.json"))
    expect sync() == CommandResult { stdout: first.stdout }
    expect Peers.accounts == accounts and read_file("state/ledger.json") == ledger
  })
}

test "an invalid preferred username is stuck, and holds up nobody else" {
  with_office(() => {
    set_up_staff([cy_stays])
    field = each("Ivan Petrov", "иван", "2ivan", "ivan/p")
    write_preferences(ivan: field)
    since = checkpoint()
    for run in [plan(), sync()] {
      expect run.exit_code == 1
      expect run.stdout.contains(stuck_ivan("{field} isn't a valid username"))
    }

    expect since.outgoing_calls("GET /accounts/").is_empty()
    expect Peers.accounts.keys() == ["cy", "ada.king"] and Peers.changes_asked == 2

    write_roster([
      cy_prefers_chief,
      "E6,Иван,Петров,E1,2028-03-01,,,{field}",
      "E3,Ada,King,E1,2026-01-05,",
    ])
    later = sync()
    expect later.exit_code == 0
    expect later.stdout.contains("  later    create the account: on 2028-03-01\n")

    write_preferences(ivan: "ivan_p-2.0")
    expect sync().exit_code == 0 and Peers.username_of("E6") == "ivan_p-2.0"
  })
}

test "the field of someone who has left, or is yet to start, changes nothing and holds no username" {
  with_office(() => {
    set_up_staff([cy_stays])
    dates = each("2020-01-01,2021-01-01", "2028-03-01,")
    write_preferences(others: ["E4,Di,New,E1,{dates},"])
    without = plan()

    write_preferences(others: ["E4,Di,New,E1,{dates},,{each("di", "not valid", "cy", "ada.king")}"])
    expect plan() == without
    expect sync().exit_code == 0 and Peers.accounts.keys() == ["cy", "ivan.petrov", "ada.king"]
    expect read_file("state/ledger.json")?.contains(`"di"`) == false
  })
}

test "an account that may be theirs is the reason that's given, whatever they prefer" {
  with_office(() => {
    set_up_staff([cy_stays])
    Peers.add("petrov", none, "Иван Петров")
    write_preferences(ivan: each("not valid", "ivan", "cy"))
    run = sync()
    expect run.exit_code == 1 and Peers.username_of("E6") is none
    expect run.stdout.contains(stuck_ivan("petrov has no employee id, and may be theirs"))
  })
}

const maria = "E7,Maria Guadalupe,Fernandez de Cordoba,E1,2026-01-05,,,"

test "someone whose invented username is refused gets the one that they then prefer" {
  with_office(() => {
    set_up_staff([cy_stays])
    Peers.longest_username = 20
    write_preferences(others: [maria])
    run = sync()
    expect run.exit_code == 1 and Peers.accounts.keys() == ["cy", "ivan.petrov", "ada.king"]
    expect run.stdout.contains(
      "(E7, mariaguadalupe.fernandezdecordoba) is staying\n  stuck    create the account: tried 3"
    )

    write_preferences(others: ["{maria}lupe"])
    expect plan().stdout.contains("(E7, lupe) is staying\n  pending  create the account\n")
    expect sync().exit_code == 0 and Peers.username_of("E7") == "lupe"
    expect Peers.managers_of(["lupe"]) == ["cy"]
  })
}

test "a preferred username that's refused can be changed, or taken back" {
  with_office(() => {
    set_up_staff([cy_stays])
    Peers.longest_username = 20
    write_preferences(ada: "augusta.ada.king.of.lovelace")
    expect sync().exit_code == 1 and Peers.username_of("E3") is none

    (field, username) = each(("ada", "ada"), ("", "ada.king"))
    write_preferences(ada: field)
    expect sync().exit_code == 0 and Peers.username_of("E3") == username
  })
}

const ended: [Text] = [
  "E6,Иван,Петров,E1,2026-01-05,2026-06-30,,Ivan.Petrov",
  "E3,Ada,King,E1,2026-01-05,2026-06-30,",
]

// Leaves ivan.petrov and ada.king in the ledger alone.
fn hire_and_close_both() {
  write_preferences()
  expect sync().exit_code == 0
  write_roster([cy_prefers_chief] + ended)
  expect sync().exit_code == 0 and Peers.accounts.keys() == ["cy"]
}

test "a rehire gets the username that they prefer, or else their last" {
  with_office(() => {
    set_up_staff([cy_stays])
    hire_and_close_both()
    rehired: [Text] = ["E6,Иван,Петров,E1,2026-09-01,,", "E3,Ada,King,E1,2026-09-01,,,ada"]
    write_roster([cy_prefers_chief] + ended + rehired)
    for (run, exit_code) in [(plan(), 3), (sync(), 0)] {
      expect run.exit_code == exit_code
      expect run.stdout.contains("Иван Петров (E6, ivan.petrov) is staying (rehired)\n")
      expect run.stdout.contains("Ada King (E3, ada) is staying (rehired)\n")
    }

    expect Peers.username_of("E6") == "ivan.petrov" and Peers.username_of("E3") == "ada"
  })
}

test "a preferred username that's anyone else's, or ever was, is stuck and never sent" {
  with_office(() => {
    set_up_staff([cy_stays])
    hire_and_close_both()
    Peers.add("Desk", none, "Front Desk", manager: "Gone")
    field = each("CY", "ivan.petrov", "Ada.King", "desk", "gone")
    write_roster([cy_prefers_chief] + ended + ["E9,Flo,New,E1,2026-09-01,,,{field}"])
    asked = Peers.changes_asked
    for run in [plan(), sync(), sync("--confirm E9")] {
      expect run.exit_code == 1 and Peers.changes_asked == asked
      expect run.stdout.contains("""
        Flo New (E9, no account) is staying
          stuck    create the account: {field.lower_ascii()} is already taken

        """)
    }
  })
}

test "a preferred username that an administrator takes during the run is stuck" {
  with_office(() => {
    set_up_staff([cy_stays])
    write_preferences(ivan: "avi")
    set_peer("directory", :slow(2s))
    (run, _) = tasks.all(
      () => sync(),
      () => {
        wait(3s)  // The list has now passed this username.
        Peers.add("avi", "C7", "Avi Cohen")
      },
    )

    expect run.stderr.contains("avi: create the account: not confirmed")
    expect run.exit_code == 1 and run.stdout.contains(stuck_ivan("avi is already taken"))
    expect Peers.accounts["avi"].employee_id == "C7" and Peers.username_of("E6") is none
  })
}

test "whatever fails, a preference that then changes gives nobody a second account" {
  with_office(() => {
    set_up_staff([cy_stays])
    write_preferences(ivan: "ivan", ada: "ada")
    _ = simulate(() => sync())
    wait(1m)  // Any call that's late has now arrived, so it's safe to confirm them.

    (ivan, ada) = (Peers.username_of("E6") else "vanya", Peers.username_of("E3") else "ada.king")
    write_preferences(ivan: "vanya")
    expect sync("--confirm E6 --confirm E3").exit_code == 0 and Peers.accounts.size == 3
    expect Peers.username_of("E6") == ivan and Peers.username_of("E3") == ada
  })
}

test "two runs that start together give a username that two prefer to just the first" {
  with_office(() => {
    set_up_staff([cy_stays])
    write_preferences(ivan: "kim", ada: "Kim")
    set_peer("directory", :slow(1s))
    _ = simulate(only: [], () => tasks.map_index(2, _ => sync()))
    expect Peers.accounts.keys() == ["cy", "kim"] and Peers.username_of("E6") == "kim"
  })
}

// Ada has her account already, so that Иван's is the only creation.
const cy_and_ada: [Text] = [cy_stays, "E3,Ada,King,E1,2026-01-05,"]

// Иван prefers vanya, and his creation gets these statuses in turn.
fn fail_to_create_vanya(statuses: [Int]) {
  write_preferences(ivan: "vanya")
  Peers.creation_replies = statuses.map(status => FakeResponse { status })
  expect sync().exit_code == 1
  Peers.creation_replies = []
}

const may_have_vanya = "  stuck    create the account: an earlier try may have created vanya"

test "while an earlier try may have created an account, none is created under another username" {
  with_office(() => {
    set_up_staff(cy_and_ada)
    fail_to_create_vanya([500])
    write_preferences(ivan: each("ivan", ""))
    asked = Peers.changes_asked
    for run in [plan(), sync(), sync()] {
      expect run.exit_code == 1 and run.stdout.lines().has(may_have_vanya)
    }

    expect Peers.changes_asked == asked
    match each(0..3) {
      0 => {
        Peers.add("vanya", "E6", "Иван Петров")
        expect sync().exit_code == 0 and Peers.usernames_of("E6") == ["vanya"]
      }
      1 => {
        write_preferences(ivan: "vanya")
        expect sync().exit_code == 0 and Peers.usernames_of("E6") == ["vanya"]
      }
      else => {
        write_preferences(ivan: "ivan")
        expect sync("--confirm E6").exit_code == 0 and Peers.usernames_of("E6") == ["ivan"]
      }
    }
  })
}

test "a try only holds nothing up if each of its calls was clearly refused" {
  with_office(() => {
    set_up_staff(cy_and_ada)
    (statuses, may_have_worked) = each<(List<Int>, Bool)>(
      ([400], false),
      ([429, 403, 409, 404], false),
      ([500, 400], true),
      ([400, 500, 400], true),
      ([500, 500, 500, 500, 400], true),
      ([0, 409], true),
      ([503], true),
      ([201], true),
    )
    fail_to_create_vanya(statuses)

    // A later run's refusals say nothing of the earlier one's calls.
    if each(false, true) { fail_to_create_vanya([400]) }

    write_preferences(ivan: "ivan")
    expect sync().stdout.lines().has(may_have_vanya) == may_have_worked
    expect Peers.accounts.has("ivan") == not may_have_worked
  })
}

test "a creation that's answered with another account may have worked" {
  with_office(() => {
    set_up_staff(cy_and_ada)
    write_preferences(ivan: "vanya")
    Peers.creation_replies = [FakeResponse { body: json.encode(Peers.accounts["cy"]) }]
    expect sync().stdout.contains("tried 3 times, and the directory replied with another account\n")

    write_preferences(ivan: "ivan")
    expect sync().stdout.lines().has(may_have_vanya)
  })
}

test "a try is settled by an account with its username, even someone else's" {
  with_office(() => {
    set_up_staff(cy_and_ada)
    fail_to_create_vanya([500])
    (username, is_settled) = each(("vanya", true), ("Vanya", false))
    Peers.add(username, "C7", "Vanya Smith")
    expect sync().stdout.contains("  stuck    create the account: vanya is already taken\n")

    write_preferences(ivan: "ivan")
    expect sync().stdout.lines().has(may_have_vanya) == not is_settled
    expect Peers.accounts.has("ivan") == is_settled
  })
}

test "an account that may be theirs comes ahead of an earlier try" {
  with_office(() => {
    set_up_staff(cy_and_ada)
    fail_to_create_vanya([500])
    Peers.add("petrov", none, "Иван Петров")
    write_preferences(ivan: "ivan")
    expect sync().stdout.contains("create the account: petrov has no employee id")
  })
}

test "an account that a failed run made isn't lost to a rename during the next one's list" {
  with_office(() => {
    set_up_staff(cy_and_ada)
    fail_to_create_vanya([500])
    Peers.add("vanya", "E6", "Иван Петров")
    Peers.page_size = 2
    Peers.upsets = [(1, :renames("vanya", "bob"))]
    expect sync().exit_code == 0 and Peers.usernames_of("E6") == ["bob"]
  })
}

test "a run that stops early leaves no try for a creation that it never sent" {
  with_office(() => {
    set_up_staff([cy_stays])
    write_preferences(ivan: "vanya", ada: "ada")
    Peers.upsets = [(2, :only_gives(500))]
    expect sync().stderr.contains("stopped early")

    Peers.only_status = none
    write_preferences(ivan: "ivan", ada: "countess")
    expect sync().stdout.lines().has(may_have_vanya) and Peers.usernames_of("E3") == ["countess"]
  })
}

test "whatever fails, and however late its calls arrive, a changed preference makes no second account" {
  with_office(() => {
    set_up_staff([cy_stays])
    write_preferences(ivan: "ivan", ada: "ada")
    _ = simulate(() => sync())

    write_preferences(ivan: "vanya")
    run = sync()
    expect run.exit_code == if run.stdout.contains("an earlier try may have") { 1 } else { 0 }

    // The fake directory checks each call that's late.
    wait(1m)
    write_preferences(ivan: "ivan", ada: "ada")
    expect sync().exit_code == 0 and Peers.accounts.size == 3
  })
}

// A model of runs that try to create Иван's account, while his field keeps changing.

table Field | text: Str | username: Str | complaint: Str {
  empty     | ""        | "user"        | ""
  ivan      | "Ivan"    | "ivan"        | ""
  vanya     | "vanya"   | "vanya"       | ""
  taken     | "cy"      | ""            | "cy is already taken"
  invalid   | "i p"     | ""            | "i p isn't a valid username"
}

type CreationFate = Fate
  where it is :whole | :creations_refused | :creations_fail | :killed_creating | :only_planned
    | :no_token

// `is_made_late` is whether the directory then acts on a call that it never answered.
data Go { field: Field, fate: CreationFate, is_confirmed: Bool, is_made_late: Bool }
type Goes = List<Go> where it.size <= 6

test "through any failures and preferences, a creation is sent just if it can't be a second" (
  goes: Goes,
) {
  with_office(() => {
    set_up_staff(cy_and_ada)
    var unanswered: Text? = none
    for go in goes {
      write_preferences(ivan: go.field.text)
      asked = Peers.changes_asked
      report = go.fate.run(confirmed: if go.is_confirmed { "E6" } else { "E1" }).stdout()
      was_sent = Peers.changes_asked > asked
      if go.fate is :no_token { continue }

      earlier = if go.is_confirmed { none } else { unanswered }
      reason: Text? = if go.field.complaint != "" {
        go.field.complaint
      } else if earlier is some(username) and username != go.field.username {
        "an earlier try may have created {username}"
      } else {
        none
      }

      expect was_sent == (reason is none and go.fate is not :only_planned)
      if reason is some(text) {
        expect report.contains("  stuck    create the account: {text}\n")
      }

      if go.fate is not :only_planned { unanswered = earlier }
      if was_sent and go.fate is :creations_fail | :killed_creating {
        unanswered = go.field.username
      }

      if go.is_made_late and unanswered is some(username) and Peers.usernames_of("E6").is_empty() {
        Peers.add(username, "E6", "Иван Петров")
      }

      if not Peers.usernames_of("E6").is_empty() { break }
    }

    // Once his account has been seen, no try holds up the one that replaces it.
    if Peers.usernames_of("E6") is [username] {
      write_preferences(ivan: "petrov")
      expect sync().exit_code == 0 and Peers.usernames_of("E6") == [username]

      _ = Peers.accounts.swap_remove(username)
      expect sync().exit_code == 0 and Peers.usernames_of("E6") == ["petrov"]
    }
  })
}

// A model of three namesakes who come and go, and whose fields keep changing.

table Wish | field: Str | username: Str {
  nothing  | ""         | ""
  sam      | "Sam"      | "sam"
  usual    | "sam.lee"  | "sam.lee"
  numbered | "SAM.LEE2" | "sam.lee2"
  chiefs   | "cy"       | "cy"
  invalid  | "sam lee"  | ""
}

data Hire { works_here: Bool, wish: Wish }
type Intakes = List<[Hire; 3]> where it.size <= 4

test "through any preferences, each account has the username that a simple model gives" (
  intakes: Intakes,
) {
  with_office(() => {
    set_up_staff([cy_stays])
    Peers.transfer_time = 1s
    var holders = Map.of_pairs<Text, Int>([("cy", -1)]), last_had = Map<Int, Text>()
    var current = List<Text?>.filled(3, none)
    for hires in intakes {
      rows = List.filled_by(3, at => {
        end = if hires[at].works_here { "" } else { "2026-12-31" }
        "S{at},Sam,Lee,E1,2020-01-01,{end},,{hires[at].wish.field}"
      })

      write_roster([cy_prefers_chief] + rows)
      exit_code = sync().exit_code

      for at in [0, 1, 2].sorted_by(number => hires[number].wish is :nothing) {
        wish = hires[at].wish
        if not hires[at].works_here { current[at] = none }
        if not hires[at].works_here or current[at] is not none or wish is :invalid { continue }

        invented = List.filled_by(12, n => if n == 0 { "sam.lee" } else { "sam.lee{n + 1}" })
        username: Text = if wish is :nothing {
          last_had.get(at) else invented.filter(name => not holders.has(name))[0]
        } else {
          wish.username
        }

        if holders.get_or_insert(username, at) != at { continue }
        current[at] = username
        last_had[at] = username
      }

      expect List.filled_by(3, at => Peers.username_of("S{at}")) == current
      is_stuck = [0, 1, 2].any(at => hires[at].works_here and current[at] is none)
      expect exit_code == if is_stuck { 1 } else { 0 }
    }
  })
}

// ## Whatever happens

// A model of an office of five namesakes. E0 is at the top and always stays, and everyone else's
// manager has a lower number. Anyone's dates may be split into several rows, which only matters
// once one of them is lost.

table Situation | dates: Str              | works_here: Bool {
  stays         | "2020-01-01,"           | true
  on_last_day   | "2020-01-01,2027-03-01" | true
  has_left      | "2020-01-01,2027-02-28" | false
  starts_later  | "2027-03-02,"           | false
}

type Choice = Int where 0 <= it < 12
data Place { situation: Situation, manager_choice: Choice, is_renewed: [Bool; 4] }
data Office { places: [Place; 4] }
type History = List<Office> where it.size <= 3

fn Office.situation(self, number: Int) -> Situation {
  if number == 0 { :stays } else { @places[number - 1].situation }
}

fn Office.manager(self, number: Int) -> Int { @places[number - 1].manager_choice % number }

fn Office.first_staying_above(self, number: Int) -> Int {
  manager = @manager(number)
  if @situation(manager) is :stays { manager } else { @first_staying_above(manager) }
}

// The days on which a row may end, each with the day after it.
const renewals: [(Str, Str)] = [
  ("2024-02-29", "2024-03-01"),
  ("2027-02-28", "2027-03-01"),
  ("2027-03-01", "2027-03-02"),
  ("2029-12-31", "2030-01-01"),
]

// Returns the dates of each row, with the latest first.
fn Place.periods(self) -> List<Text> {
  (first, some(last)) = @situation.dates.cut(',') else panic("dates have a comma")
  var start = first, periods = List<Text>()
  for at, (end, next_day) in renewals {
    if @is_renewed[at] and start <= end and (last == "" or end < last) {
      periods.push("{start},{end}")
      start = next_day
    }
  }

  periods.push("{start},{last}")
  periods.reversed()
}

fn Office.write(self) {
  var rows: List<Text> = ["E0,Sam,Lee,,2020-01-01,"]
  for number in 1..5 {
    for period in @places[number - 1].periods() {
      rows.push("E{number},Sam,Lee,E{@manager(number)},{period}")
    }
  }

  write_roster(rows)
}

// Whether they've left by the last of these rosters, and any had a row that starts after that.
fn has_lost_row(offices: [Office], number: Int) -> Bool {
  offices[offices.size - 1].situation(number) is :has_left and offices.any(office => {
    office.places[number - 1].periods().any(period => period.cut(',').0 > "2027-02-28")
  })
}

// Whether anyone between them and the first who is staying above them has lost a row.
fn passes_lost_row(offices: [Office], number: Int) -> Bool {
  office = offices[offices.size - 1]
  manager = office.manager(number)
  office.situation(manager) is not :stays
    and (has_lost_row(offices, manager) or passes_lost_row(offices, manager))
}

fn has_stuck_account(offices: [Office]) -> Bool {
  [1, 2, 3, 4].any(number => {
    account = Peers.accounts[Peers.username_of("E{number}") else return false]
    is_under_way = account.running_transfer() is not none
      or (account.transfer?.state == TransferState.confirmed and account.documents == 0)
    needs_transfer = offices[offices.size - 1].situation(number) is :has_left and not is_under_way
    has_lost_row(offices, number) or (needs_transfer and passes_lost_row(offices, number))
  })
}

test "through any changes to the roster, the directory matches a simple model" (history: History) {
  with_office(() => {
    Peers.transfer_time = 1s
    var documents = List<Int?>.filled(5, none)  // This is none for someone with no account.
    for at, office in history {
      office.write()
      so_far = history[..at + 1]
      expected_code = if has_stuck_account(so_far) { 1 } else { 0 }
      expect sync().exit_code == expected_code

      for number in 0..5 {
        if office.situation(number).works_here { documents[number] = documents[number] else 0 }
        if office.situation(number) is :has_left
            and not has_lost_row(so_far, number)
            and not passes_lost_row(so_far, number)
            and documents[number].take() is some(count) {
          heir = office.first_staying_above(number)
          documents[heir] = (documents[heir] else panic("managers come first")) + count
        }
      }

      for number in 0..5 {
        account = Peers.username_of("E{number}").map(username => Peers.accounts[username])
        expect account?.documents == documents[number]
        found = account else continue
        expect (found.sign_in is :allowed) == office.situation(number).works_here
        if number > 0 and office.situation(number).works_here {
          named = office.manager(number)
          manager = if office.situation(named).works_here {
            named
          } else {
            office.first_staying_above(number)
          }

          expect found.manager == Peers.username_of("E{manager}")
        }

        // Each person writes a different number of documents, so that a wrong heir shows.
        Peers.add_documents(found.username, 1 << (4 * number))
        documents[number] = found.documents + (1 << (4 * number))
      }
    }
  })
}

test "a roster that changes during transfers never loses a document" (history: History) {
  with_office(() => {
    for number in 0..5 {
      Peers.add("sam{number}", "E{number}", "Sam Lee", documents: 10)
    }

    for at, office in history {
      office.write()
      exit_code = sync("--wait 0s").exit_code
      expect if has_stuck_account(history[..at + 1]) { exit_code == 1 } else { exit_code is 0 | 3 }
      wait(40s)
    }

    if not history.is_empty() {
      expected_code = if has_stuck_account(history) { 1 } else { 0 }
      expect sync().exit_code == expected_code
    }

    expect Peers.accounts.values().sum(account => account.documents) == 50
  })
}

// Any of five people may be anyone's manager or named successor. Number 5 isn't on the roster.
type Colleague = Int where 0 <= it <= 5
data Post { situation: Situation, manager: Colleague?, names: Colleague? }
type Reshuffles = List<[Post; 5]> where it.size <= 3

fn id_cell(colleague: Colleague?) -> Text { colleague.map(number => "E{number}") else "" }

// The fake directory checks the recipient of each transfer and report as it's handed over.
test "whoever is named, and however that changes, documents only go to those who are staying" (
  reshuffles: Reshuffles,
) {
  with_office(() => {
    for number in 0..5 {
      Peers.add("sam{number}", "E{number}", "Sam Lee", documents: 10)
      Peers.add("temp{number}", none, "Temp", manager: "sam{number}")
    }

    for posts in reshuffles {
      rows = List.filled_by(5, at => {
        post = posts[at]
        "E{at},Sam,Lee,{id_cell(post.manager)},{post.situation.dates},{id_cell(post.names)}"
      })

      write_roster(rows)
      expect sync("--wait 0s").exit_code != 2 and sync("--wait 0s").stderr == ""
      for _, account in Peers.accounts {
        transfer = account.running_transfer() else continue
        expect rows.any(row => {
          row.cut(',').0 == Peers.accounts[transfer.to].employee_id
            and row.contains(",{Situation.stays.dates},")
        })
      }

      wait(40s)
    }

    expect Peers.accounts.values().sum(account => account.documents) == 50
  })
}

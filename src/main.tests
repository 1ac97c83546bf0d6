// What the tests in scenes/ share. They run the real main against a fake directory, `Peers`, on a
// simulated machine that starts on 2027-03-01 at 09:00 UTC.
import tasks
import server/scenarios {
  CommandResult, FakeResponse, HostProcess, Peers, peer_address, run_command, set_peer,
  start_command, wait, write_file,
}
import ./directory { TransferState }
import ./fake_directory { FakeDirectory }
import ./samples { roster_csv }

with scenarios, Peers = FakeDirectory {}

// Tells a story that begins with a new state folder, an empty directory and no roster.
pub fn with_office(time_zone: Str = "UTC0", has_settings: Bool = true, story: fn()) {
  all: [Str] = [
    "DIRECTORY_URL={peer_address("directory")}",
    "DIRECTORY_TOKEN=placeholder-token",
    "TZ={time_zone}",
  ]
  settings = if has_settings { all } else { all[..0] }
  scenarios.run(main, autostart: false, settings: settings, () => {
    expect run_command("init --state state") == CommandResult {}
    story()
  })
}

// `settings` are NAME=value words, which take the place of the office's.
pub fn plan(options: Str = "", settings: Str = "") -> CommandResult {
  run_command("{settings} plan roster.csv --state state {options}")
}

pub fn sync(options: Str = "", settings: Str = "") -> CommandResult {
  run_command("{settings} sync roster.csv --state state {options}")
}

// Runs sync, and does this while it's waiting for a transfer.
pub fn sync_while(meanwhile: fn()) -> CommandResult {
  (run, _) = tasks.all(
    () => sync(),
    () => {
      wait(20s)
      meanwhile()
    },
  )

  run
}

pub fn write_roster(rows: [Text]) {
  write_file("roster.csv", roster_csv(rows))
  Peers.rows = rows.map(row => row.split(',').map(cell => "{cell}"))
}

// Writes the roster again, with these rows in place of all of those people's, or added.
pub fn change_rows(changed: [Text]) {
  ids = changed.map(row => row.cut(',').0)
  kept = Peers.rows.filter(cells => not ids.has(cells[0])).map(cells => cells.join(","))
  write_roster((kept + changed).sorted_by(row => row.cut(',').0))
}

// Cy manages Bo, who manages Ada, who manages Di. They have the same ids in every scene.
pub const cy_stays: Text = "E1,Cy,Young,,2015-04-01,"
pub const bo_stays: Text = "E2,Bo,Lee,E1,2016-01-01,"
pub const bo_has_resigned: Text = "E2,Bo,Lee,E1,2016-01-01,2027-06-30"
pub const bo_has_left: Text = "E2,Bo,Lee,E1,2016-01-01,2026-12-31"
pub const ada_stays: Text = "E3,Ada,King,E2,2019-01-01,"
pub const ada_has_left: Text = "E3,Ada,King,E2,2019-01-01,2027-02-28"
pub const di_stays: Text = "E4,Di,New,E3,2020-01-01,"

// The usual roster for a closing. Ada's documents and her report have to go past Bo, to Cy.
pub const team: [Text] = [cy_stays, bo_has_resigned, ada_has_left, di_stays]

// Writes this roster, and gives each person on it an account such as `cy`, under their manager's.
// Bo has 5 documents, Ada has 12 and nobody else has any.
pub fn set_up_staff(rows: [Text]) {
  write_roster(rows)
  usernames = Map.of(Peers.rows, cells => (cells[0], cells[1].lower_ascii()))
  for cells in Peers.rows {
    username = usernames[cells[0]]
    documents = match username {
      "bo" => 5
      "ada" => 12
      else => 0
    }

    Peers.add(username, cells[0], "{cells[1]} {cells[2]}", usernames.get(cells[3]), documents)
  }
}

// Returns the heading of the first person with this given name, followed by their steps.
pub fn lines_for(name: Str, run: CommandResult) -> List<Text> {
  lines = run.stdout.lines().map(line => "{line}")
  first = lines.find_where(line => line.starts_with("{name} ")) else panic("{name} isn't listed")
  count = lines[first + 1..].find_where(line => not line.starts_with(" ")) else panic("no totals")
  copy lines[first..first + 1 + count]
}

// What may become of a run, in the tests that generate a series of them.
pub table Fate      | command: Str {
  whole             | "sync"
  no_wait           | "sync --wait 0s"
  only_planned      | "plan"
  no_token          | "DIRECTORY_TOKEN= sync"
  invalid_token     | "DIRECTORY_TOKEN='Bearer x' sync"
  invalid_url       | "DIRECTORY_URL=nonsense sync"
  directory_down    | "sync"
  changes_ignored   | "sync"
  creations_refused | "sync"
  creations_fail    | "sync"
  killed_listing    | "sync"
  killed_creating   | "sync"
}

// Returns the process once it has ended. The directory then works as usual again.
pub fn Fate.run(self, confirmed: Str) -> HostProcess {
  match self {
    :directory_down => set_peer("directory", :down)
    :changes_ignored => Peers.ignores_changes = true
    :creations_refused => Peers.creation_replies = [FakeResponse { status: 400 }]
    :creations_fail => Peers.creation_replies = [FakeResponse { status: 500 }]
    :killed_listing => set_peer("directory", :stall)
    :killed_creating => Peers.creation_replies = [FakeResponse { status: 500, delay_ms: 5000 }]
    else => {}
  }

  process = start_command("{@command} roster.csv --state state --confirm {confirmed}")
  if self is :killed_listing | :killed_creating {
    wait(1s)
    process.signal(:kill)
  }

  _ = process.wait_for_exit(1h)
  set_peer("directory", :ok)
  (Peers.ignores_changes, Peers.creation_replies) = (false, [])
  process
}

// ## Whatever happens

// A model of an office of five namesakes. E0 is at the top and always stays, and everyone else's
// manager has a lower number. Anyone's dates may be split into several rows, which only matters
// once one of them is lost.

table Situation | dates: Str              | works_here: Bool {
  stays         | "2020-01-01,"           | true
  on_last_day   | "2020-01-01,2027-03-01" | true
  has_left      | "2020-01-01,2027-02-28" | false
  starts_later  | "2027-03-02,"           | false
}

type Choice = Int where 0 <= it < 12
data Place { situation: Situation, manager_choice: Choice, is_renewed: [Bool; 4] }
data Office { places: [Place; 4] }
type History = List<Office> where it.size <= 3

fn Office.situation(self, number: Int) -> Situation {
  if number == 0 { :stays } else { @places[number - 1].situation }
}

fn Office.manager(self, number: Int) -> Int { @places[number - 1].manager_choice % number }

fn Office.first_staying_above(self, number: Int) -> Int {
  manager = @manager(number)
  if @situation(manager) is :stays { manager } else { @first_staying_above(manager) }
}

// The days on which a row may end, each with the day after it.
const renewals: [(Str, Str)] = [
  ("2024-02-29", "2024-03-01"),
  ("2027-02-28", "2027-03-01"),
  ("2027-03-01", "2027-03-02"),
  ("2029-12-31", "2030-01-01"),
]

// Returns the dates of each row, with the latest first.
fn Place.periods(self) -> List<Text> {
  (first, some(last)) = @situation.dates.cut(',') else panic("dates have a comma")
  var start = first, periods = List<Text>()
  for at, (end, next_day) in renewals {
    if @is_renewed[at] and start <= end and (last == "" or end < last) {
      periods.push("{start},{end}")
      start = next_day
    }
  }

  periods.push("{start},{last}")
  periods.reversed()
}

fn Office.write(self) {
  var rows: List<Text> = ["E0,Sam,Lee,,2020-01-01,"]
  for number in 1..5 {
    for period in @places[number - 1].periods() {
      rows.push("E{number},Sam,Lee,E{@manager(number)},{period}")
    }
  }

  write_roster(rows)
}

// Whether they've left by the last of these rosters, and any had a row that starts after that.
fn has_lost_row(offices: [Office], number: Int) -> Bool {
  offices[offices.size - 1].situation(number) is :has_left and offices.any(office => {
    office.places[number - 1].periods().any(period => period.cut(',').0 > "2027-02-28")
  })
}

// Whether anyone between them and the first who is staying above them has lost a row.
fn passes_lost_row(offices: [Office], number: Int) -> Bool {
  office = offices[offices.size - 1]
  manager = office.manager(number)
  office.situation(manager) is not :stays
    and (has_lost_row(offices, manager) or passes_lost_row(offices, manager))
}

fn has_stuck_account(offices: [Office]) -> Bool {
  [1, 2, 3, 4].any(number => {
    account = Peers.accounts[Peers.username_of("E{number}") else return false]
    is_under_way = account.running_transfer() is not none
      or (account.transfer?.state == TransferState.confirmed and account.documents == 0)
    needs_transfer = offices[offices.size - 1].situation(number) is :has_left and not is_under_way
    has_lost_row(offices, number) or (needs_transfer and passes_lost_row(offices, number))
  })
}

test "through any changes to the roster, the directory matches a simple model" (history: History) {
  with_office(() => {
    Peers.transfer_time = 1s
    var documents = List<Int?>.filled(5, none)  // This is none for someone with no account.
    for at, office in history {
      office.write()
      so_far = history[..at + 1]
      expected_code = if has_stuck_account(so_far) { 1 } else { 0 }
      expect sync().exit_code == expected_code

      for number in 0..5 {
        if office.situation(number).works_here { documents[number] = documents[number] else 0 }
        if office.situation(number) is :has_left
            and not has_lost_row(so_far, number)
            and not passes_lost_row(so_far, number)
            and documents[number].take() is some(count) {
          heir = office.first_staying_above(number)
          documents[heir] = (documents[heir] else panic("managers come first")) + count
        }
      }

      for number in 0..5 {
        account = Peers.username_of("E{number}").map(username => Peers.accounts[username])
        expect account?.documents == documents[number]
        found = account else continue
        expect (found.sign_in is :allowed) == office.situation(number).works_here
        if number > 0 and office.situation(number).works_here {
          named = office.manager(number)
          manager = if office.situation(named).works_here {
            named
          } else {
            office.first_staying_above(number)
          }

          expect found.manager == Peers.username_of("E{manager}")
        }

        // Each person writes a different number of documents, so that a wrong heir shows.
        Peers.add_documents(found.username, 1 << (4 * number))
        documents[number] = found.documents + (1 << (4 * number))
      }
    }
  })
}

test "a roster that changes during transfers never loses a document" (history: History) {
  with_office(() => {
    for number in 0..5 {
      Peers.add("sam{number}", "E{number}", "Sam Lee", documents: 10)
    }

    for at, office in history {
      office.write()
      exit_code = sync("--wait 0s").exit_code
      expect if has_stuck_account(history[..at + 1]) { exit_code == 1 } else { exit_code is 0 | 3 }
      wait(40s)
    }

    if not history.is_empty() {
      expected_code = if has_stuck_account(history) { 1 } else { 0 }
      expect sync().exit_code == expected_code
    }

    expect Peers.accounts.values().sum(account => account.documents) == 50
  })
}

// Any of five people may be anyone's manager or named successor. Number 5 isn't on the roster.
type Colleague = Int where 0 <= it <= 5
data Post { situation: Situation, manager: Colleague?, names: Colleague? }
type Reshuffles = List<[Post; 5]> where it.size <= 3

fn id_cell(colleague: Colleague?) -> Text { colleague.map(number => "E{number}") else "" }

// The fake directory checks the recipient of each transfer and report as it's handed over.
test "whoever is named, and however that changes, documents only go to those who are staying" (
  reshuffles: Reshuffles,
) {
  with_office(() => {
    for number in 0..5 {
      Peers.add("sam{number}", "E{number}", "Sam Lee", documents: 10)
      Peers.add("temp{number}", none, "Temp", manager: "sam{number}")
    }

    for posts in reshuffles {
      rows = List.filled_by(5, at => {
        post = posts[at]
        "E{at},Sam,Lee,{id_cell(post.manager)},{post.situation.dates},{id_cell(post.names)}"
      })

      write_roster(rows)
      expect sync("--wait 0s").exit_code != 2 and sync("--wait 0s").stderr == ""
      for _, account in Peers.accounts {
        transfer = account.running_transfer() else continue
        expect rows.any(row => {
          row.cut(',').0 == Peers.accounts[transfer.to].employee_id
            and row.contains(",{Situation.stays.dates},")
        })
      }

      wait(40s)
    }

    expect Peers.accounts.values().sum(account => account.documents) == 50
  })
}

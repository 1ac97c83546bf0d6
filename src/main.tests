// What the tests in scenes/ share. They run the real main against a fake directory, `Peers`, on a
// simulated machine that starts on 2027-03-01 at 09:00 UTC.
import tasks
import server/scenarios {
  CommandResult, FakeResponse, HostProcess, Peers, peer_address, run_command, set_peer,
  start_command, wait, write_file,
}
import ./fake_directory { FakeDirectory }
import ./samples { roster_csv }

with scenarios, Peers = FakeDirectory {}

// Tells a story that begins with a new state folder, an empty directory and no roster.
pub fn with_office(time_zone: Str = "UTC0", has_settings: Bool = true, story: fn()) {
  all: [Str] = [
    "DIRECTORY_URL={peer_address("directory")}",
    "DIRECTORY_TOKEN=placeholder-token",
    "TZ={time_zone}",
  ]
  settings = if has_settings { all } else { all[..0] }
  scenarios.run(main, autostart: false, settings: settings, () => {
    expect run_command("init --state state") == CommandResult {}
    story()
  })
}

// `settings` are NAME=value words, which take the place of the office's.
pub fn plan(options: Str = "", settings: Str = "") -> CommandResult {
  run_command("{settings} plan roster.csv --state state {options}")
}

pub fn sync(options: Str = "", settings: Str = "") -> CommandResult {
  run_command("{settings} sync roster.csv --state state {options}")
}

// Runs sync, and does this while it's waiting for a transfer.
pub fn sync_while(meanwhile: fn()) -> CommandResult {
  (run, _) = tasks.all(
    () => sync(),
    () => {
      wait(20s)
      meanwhile()
    },
  )

  run
}

pub fn write_roster(rows: [Text]) {
  write_file("roster.csv", roster_csv(rows))
  Peers.rows = rows.map(row => row.split(',').map(cell => "{cell}"))
}

// Writes the roster again, with these rows in place of all of those people's, or added.
pub fn change_rows(changed: [Text]) {
  ids = changed.map(row => row.cut(',').0)
  kept = Peers.rows.filter(cells => not ids.has(cells[0])).map(cells => cells.join(","))
  write_roster((kept + changed).sorted_by(row => row.cut(',').0))
}

// Cy manages Bo, who manages Ada, who manages Di. They have the same ids in every scene.
pub const cy_stays: Text = "E1,Cy,Young,,2015-04-01,"
pub const bo_stays: Text = "E2,Bo,Lee,E1,2016-01-01,"
pub const bo_has_resigned: Text = "E2,Bo,Lee,E1,2016-01-01,2027-06-30"
pub const bo_has_left: Text = "E2,Bo,Lee,E1,2016-01-01,2026-12-31"
pub const ada_stays: Text = "E3,Ada,King,E2,2019-01-01,"
pub const ada_has_left: Text = "E3,Ada,King,E2,2019-01-01,2027-02-28"
pub const di_stays: Text = "E4,Di,New,E3,2020-01-01,"

// The usual roster for a closing. Ada's documents and her report have to go past Bo, to Cy.
pub const team: [Text] = [cy_stays, bo_has_resigned, ada_has_left, di_stays]

// Writes this roster, and gives each person on it an account such as `cy`, under their manager's.
// Bo has 5 documents, Ada has 12 and nobody else has any.
pub fn set_up_staff(rows: [Text]) {
  write_roster(rows)
  usernames = Map.of(Peers.rows, cells => (cells[0], cells[1].lower_ascii()))
  for cells in Peers.rows {
    username = usernames[cells[0]]
    documents = match username {
      "bo" => 5
      "ada" => 12
      else => 0
    }

    Peers.add(username, cells[0], "{cells[1]} {cells[2]}", usernames.get(cells[3]), documents)
  }
}

// Returns the heading of the first person with this given name, followed by their steps.
pub fn lines_for(name: Str, run: CommandResult) -> List<Text> {
  lines = run.stdout.lines().map(line => "{line}")
  first = lines.find_where(line => line.starts_with("{name} ")) else panic("{name} isn't listed")
  count = lines[first + 1..].find_where(line => not line.starts_with(" ")) else panic("no totals")
  copy lines[first..first + 1 + count]
}

// What may become of a run, in the tests that generate a series of them.
pub table Fate      | command: Str {
  whole             | "sync"
  no_wait           | "sync --wait 0s"
  only_planned      | "plan"
  no_token          | "DIRECTORY_TOKEN= sync"
  invalid_token     | "DIRECTORY_TOKEN='Bearer x' sync"
  invalid_url       | "DIRECTORY_URL=nonsense sync"
  directory_down    | "sync"
  changes_ignored   | "sync"
  creations_refused | "sync"
  creations_fail    | "sync"
  killed_listing    | "sync"
  killed_creating   | "sync"
}

// Returns the process once it has ended. The directory then works as usual again.
pub fn Fate.run(self, confirmed: Str) -> HostProcess {
  match self {
    :directory_down => set_peer("directory", :down)
    :changes_ignored => Peers.ignores_changes = true
    :creations_refused => Peers.creation_replies = [FakeResponse { status: 400 }]
    :creations_fail => Peers.creation_replies = [FakeResponse { status: 500 }]
    :killed_listing => set_peer("directory", :stall)
    :killed_creating => Peers.creation_replies = [FakeResponse { status: 500, delay_ms: 5000 }]
    else => {}
  }

  process = start_command("{@command} roster.csv --state state --confirm {confirmed}")
  if self is :killed_listing | :killed_creating {
    wait(1s)
    process.signal(:kill)
  }

  _ = process.wait_for_exit(1h)
  set_peer("directory", :ok)
  (Peers.ignores_changes, Peers.creation_replies) = (false, [])
  process
}

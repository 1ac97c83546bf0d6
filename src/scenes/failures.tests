// Changes that the directory refuses, ignores or doesn't answer.
import tasks
import server/scenarios {
  Behavior, CommandResult, FakeResponse, Peers, set_peer, set_peer_behavior,
}
import ../directory { Transfer }
import ../fake_directory { FakeDirectory }
import ../main { plan, set_up_staff, sync, team, with_office, write_roster }
import ../samples { today }

with scenarios, Peers = FakeDirectory {}

test "an account that can't be changed holds up nobody else" {
  with_office(() => {
    Peers.add("ada", "E3", "Ada Byron")
    Peers.add("bo", "E2", "Bo")
    write_roster(["E3,Ada,King,,2020-01-01,", "E2,Bo,Lee,,2020-01-01,"])
    set_peer_behavior("directory", Behavior {
      path: "/accounts/ada",
      response: :status(each(403, 500)),
    })

    run = sync()
    expect run.exit_code == 1 and run.stdout.contains("stuck    set the name: tried 3 times, and ")
    expect Peers.accounts["bo"].name == "Bo Lee"
  })
}

test "a change that's accepted and ignored isn't listed as done" {
  with_office(() => {
    Peers.add("ada", "E3", "Ada Byron")
    write_roster(["E3,Ada,King,,2020-01-01,"])
    Peers.ignores_changes = true
    run = sync()
    expect run.exit_code == 1 and run.stdout.contains("accepted it, but it didn't take effect")
  })
}

test "a reply about another account isn't taken for this one's" {
  with_office(() => {
    Peers.add("ada", "E3", "Ada Byron")
    write_roster(["E3,Ada,King,,2020-01-01,"])
    Peers.ignores_changes = true  // This keeps the version, so that each try gets the same reply.
    fields = `"employee_id":"E3","name":"Ada King","sign_in":"allowed","documents":0,"version":9`
    set_peer_behavior("directory", Behavior {
      path: "/accounts/ada",
      body: "\{\"username\":\"bo\",{fields}\}",
    })

    run = sync()
    expect run.exit_code == 1 and run.stdout.contains("replied with another account")
    expect not run.stdout.contains("done     set the name")
  })
}

const changes_on_a_busy_day: [Str] = [
  "ada: block sign-in",
  "temp: cancel the transfer to bo",
  "bo: set the name",
  "di: allow sign-in",
  "eve.top: create the account",
  "ada: transfer documents to cy",
  "di: set the manager to cy",
  "eve.top: set the manager to cy",
  "temp: set the manager to cy",
  "ada: delete the account",
]

// The next sync then makes those changes, which are of every kind.
fn set_up_busy_day() {
  set_up_staff(team)
  Peers.add("temp", none, "Temp", manager: "ada")
  Peers.accounts["temp"].transfer = Transfer {
    id: "t0",
    to: "bo",
    state: :running,
    last_day: today(),
  }

  Peers.accounts["bo"].name = "Bo"
  Peers.set_sign_in("di", :blocked)
  Peers.transfer_time = 1s
  write_roster(team + ["E6,Eve,Top,E1,2027-03-01,"])
}

// Returns the report without its totals, or the steps that aren't done.
fn done_steps(run: CommandResult) -> List<Str> {
  run.stdout.lines().filter(line => {
    not ["Steps:", "  pending", "  later", "  stuck"].any(start => line.starts_with(start))
  })
}

test "wherever the directory stops taking changes, only what it shows is listed as done" {
  with_office(() => {
    set_up_busy_day()
    taken = each(0..=changes_on_a_busy_day.size)
    Peers.changes_until_ignoring = taken
    run = sync()
    expect done_steps(run) == done_steps(plan())
    expect (run.exit_code == 0) == (taken == changes_on_a_busy_day.size)
  })
}

test "every change is logged, whatever becomes of its reply" {
  with_office(() => {
    set_up_busy_day()
    reply = each(
      FakeResponse { status: 0 },
      FakeResponse { status: 502 },
      FakeResponse { body: "<html>" },
    )
    Peers.spoiled_reply = (each(0..changes_on_a_busy_day.size), reply)
    run = sync()
    expect run.exit_code == 0
    for change in changes_on_a_busy_day {
      expect run.stderr.lines().any(line => line.starts_with(change))
    }
  })
}

test "two runs at once against a flaky directory lose nothing" {
  with_office(() => {
    set_up_staff(team)
    Peers.transfer_time = 2s
    write_roster(team + ["E6,Eve,Top,E3,2027-03-01,"])
    set_peer("directory", :flaky(30))
    _ = simulate(only: [], () => tasks.map_index(2, _ => sync()))

    set_peer("directory", :ok)
    expect sync().exit_code == 0 and Peers.accounts.keys().sorted() == ["bo", "cy", "di", "eve.top"]
    expect Peers.accounts["cy"].documents == 12 and Peers.accounts["eve.top"].manager == "cy"
  })
}

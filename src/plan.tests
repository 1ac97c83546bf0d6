// A model of who takes over from whom, in an office of five. Each person's number is their id,
// their name and their username. All have an account that can sign in just if they work here.
import random
import ./directory { Username }
import ./report
import ./samples { roster_of }

table Kind     | dates: Str              | works_here: Bool {
  stays        | "2020-01-01,"           | true
  resigned     | "2020-01-01,2030-01-01" | true
  gone         | "2020-01-01,2027-02-28" | false
  will_stay    | "2028-01-01,"           | false
  will_pass_by | "2028-01-01,2030-01-01" | false
}

const headcount = 5  // This number is also the id that isn't on the roster.

data Place { kind: Kind, manager: Int?, names: Int? }
data Office { places: List<Place> }
type Answer = to(Int) | nobody | waits(Int) | stuck(Text)

fn random_office(seed: Int) -> Office {
  var rng = random.new(seed), places = List<Place>()
  kinds = [Kind.stays, :stays, :stays, :resigned, :gone, :gone, :gone, :will_stay, :will_pass_by]
  for _ in 0..headcount {
    (manager, names) = (rng.below(headcount + 2), rng.below(2 * headcount))
    places.push(Place {
      kind: kinds[rng.below(kinds.size)],
      manager: if manager <= headcount { manager } else { none },
      names: if names <= headcount { names } else { none },
    })
  }

  Office { places }
}

fn Office.manager_field(self, at: Int) -> Int? {
  if @places[at].manager == at { none } else { @places[at].manager }
}

fn Office.successor(self, of: Int, uses_names: Bool = true) -> Answer {
  var at = of, has_followed_name = false
  for _ in 0..2 * headcount {
    is_named = uses_names and @places[at].names is some(named) and named != at
    at = (if is_named { @places[at].names } else { @manager_field(at) }) else break
    has_followed_name = has_followed_name or is_named
    if at == headcount and is_named { return :stuck("{at} isn't on the roster") }
    if at == headcount { break }
    if @places[at].kind is :stays { return :to(at) }
    if @places[at].kind is :will_stay and is_named { return :waits(at) }
  }

  start = if has_followed_name { "nobody in line after" } else { "no manager above" }
  :stuck("{start} {of} ({of}) is staying")
}

fn Office.transfer(self, of: Int, renewed: [Int]) -> Answer {
  gone = "from 2031-01-01 has gone from the roster"
  if renewed.has(of) { return :stuck("the row {gone}") }

  var at = of
  for _ in 0..headcount {
    is_named = @places[at].names is some(named) and named != at
    at = (if is_named { @places[at].names } else { @manager_field(at) }) else break
    kind = @places.get(at)?.kind else break
    if kind is :stays or (kind is :will_stay and is_named) { break }
    if kind is :gone and renewed.has(at) { return :stuck("the row of {at} ({at}) {gone}") }
  }

  @successor(of)
}

fn Office.manager(self, of: Int) -> Answer {
  field = @manager_field(of) else return :nobody
  if field == headcount { return :stuck("{field} isn't on the roster") }
  if @places[field].kind.works_here { return :to(field) }
  if @successor(field) != :to(of) { return @successor(field) }
  if @manager_field(field) is none or @successor(field, false) == :to(of) { return :nobody }
  @successor(field, false)
}

fn Office.manager_unless_circle(self, of: Int) -> Answer {
  :to(manager) = @manager(of) else return @manager(of)
  var above = manager
  for _ in 0..headcount {
    if above == of and manager != @manager_field(of) {
      return :stuck("reporting to {manager} ({manager}) would make a circle")
    }

    :to(next) = @manager(above) else break
    above = next
  }

  :to(manager)
}

fn line_for(title: Str, answer: Answer) -> Text {
  match answer {
    :to(at) => "  pending  {title} to {at}"
    :nobody => "  pending  {title} to nobody"
    :waits(at) => "  pending  {title}: waiting for {at} to start on 2028-01-01"
    :stuck(reason) => "  stuck    {title}: {reason}"
  }
}

// Returns the plan, from a directory in which everyone reports to an account that's gone. An
// earlier roster had a later row for each of the `renewed`.
fn Office.plan(self, renewed: [Int] = []) -> List<Checklist> {
  var rows = List<Text>(), listed = Map<Username, Account>(), ledger = Ledger.empty()
  for at in renewed {
    ledger.remember_starts(roster_of(["{at},{at},,,2031-01-01,,"]))
  }

  for at, place in @places {
    (manager, names) = (place.manager.map(id => "{id}"), place.names.map(id => "{id}"))
    rows.push("{at},{at},,{manager else ""},{place.kind.dates},{names else ""}")
    listed["{at}"] = Account {
      username: "{at}",
      employee_id: "{at}",
      name: "{at}",
      manager: "elsewhere",
      sign_in: if place.kind.works_here { :allowed } else { :blocked },
      documents: 1,
      transfer: none,
      version: 1,
    }
  }

  checklists(roster_of(rows), View(listed), edit ledger)
}

test "in any office, each manager, transfer and closing to come is as a simple model says" {
  for seed in 0..3000 {
    office = random_office(seed)
    for at, checklist in office.plan() {
      text = report.text([checklist])
      kind = office.places[at].kind
      if kind.works_here {
        expect text.lines().has(line_for("set the manager", office.manager_unless_circle(at)))
      }

      if kind is :gone {
        expect text.lines().has(line_for("transfer documents", office.successor(at)))
      }

      if kind is :resigned {
        outlook = match office.successor(at) {
          :to(heir) | :waits(heir) => "handing over to {heir} ({heir})"
          :stuck(reason) => "but {reason}"
          :nobody => panic("that's only a manager")
        }

        expect text.lines().has("  later    close the account: after 2030-01-01, {outlook}")
      }
    }
  }
}

test "in any office, lost rows hold up just the transfers from those people or past them" {
  for seed in 0..3000 {
    office = random_office(seed)
    renewed = [0, 1, 2, 3, 4].filter(at => (seed >> at) % 2 == 1)
    usual = office.plan()
    for at, checklist in office.plan(renewed) {
      var expected = report.text([usual[at]]).lines().map(line => "{line}")
      if office.places[at].kind is :gone {
        expected[3] = line_for("transfer documents", office.transfer(at, renewed))
      }

      totals = expected.size - 1
      expect report.text([checklist]).lines()[..totals].join("\n") == expected[..totals].join("\n")
    }
  }
}

test "in any office, the managers that are planned only make a circle that the roster spells out" {
  for seed in 0..3000 {
    office = random_office(seed)
    planned: List<Int?> = office.plan().map(checklist => {
      changes = checklist.steps.filter_map(each_step => {
        :due(change) = each_step.progress else return none
        if change.action is :set_manager(_, some(to)) { to.person.id.to_int() } else { none }
      })

      changes.first()
    })

    for at, manager in planned {
      if manager == office.manager_field(at) { continue }

      var above = manager
      for _ in 0..headcount {
        expect above != at
        above = planned[above else break]
      }
    }
  }
}

// An account with no id has the name Bo Lee, and the username that Al Day gives.

table Namesake | cells: Str | looks_like_it: Bool {
  by_name      | "bo,LEE"   | true
  by_username  | "Ál,Day"   | true
  neither      | "Bo,Day"   | false
}

data Suspect { namesake: Namesake, kind: Kind, is_confirmed: Bool, has_account: Bool }

test "an account with no id is stuck just if it can sign in, naming the first leaver it looks like" (
  suspects: List<Suspect>,
  sign_in: directory.SignIn,
) {
  unmatched = Account {
    username: "Al.Day",
    employee_id: each<Text?>(none, ""),
    name: "Bo Lee",
    manager: none,
    sign_in,
    documents: 0,
    transfer: none,
    version: 1,
  }

  var listed = Map.of([unmatched], account => (account.username, account))
  var rows = List<Text>(), confirmed = List<Text>(), expected = List<Text>()
  for at, suspect in suspects {
    id = "E{suspects.size - at}"  // The roster's order isn't that of the ids.
    rows.push("{id},{suspect.namesake.cells},,{suspect.kind.dates},")
    if suspect.is_confirmed { confirmed.push(id) }
    if suspect.has_account {
      listed[id] = Account { ..unmatched, username: id, employee_id: id }
    }

    is_named = suspect.kind is :gone and suspect.namesake.looks_like_it and not suspect.is_confirmed
    if is_named and sign_in is :allowed and expected.is_empty() {
      owner = "{suspect.namesake.cells.replace(",", " ")} ({id})"
      expected.push("  stuck    block sign-in: it has no employee id, and may belong to {owner}")
    }
  }

  staff = roster.parse(samples.roster_csv(rows), samples.today(), confirmed)
  var ledger = Ledger.empty()
  text = report.text(checklists(staff, View(listed), edit ledger).last_items(1))
  expect text.lines().filter(line => line.starts_with(" ")).join("\n") == expected.join("\n")
}

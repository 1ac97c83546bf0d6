import ../samples { roster_of }

table Kind | dates: Str {
  stays    | "2020-01-01,"
  resigned | "2020-01-01,2030-01-01"
  gone     | "2020-01-01,2027-02-28"
  future   | "2027-03-02,"
}

fn row(id: Str, manager: Str, kind: Kind, names: Str = "") -> Text {
  "{id},{id},,{manager},{kind.dates},{names}"
}

fn successor_of_a(rows: [Text]) -> Text? {
  staff = roster_of(rows)
  staff.successor(staff.people["A"]).person()?.id
}

fn manager_for_a(rows: [Text]) -> Text {
  staff = roster_of(rows)
  match staff.manager_for(staff.people["A"]) {
    :nobody => "nobody"
    :person(person) => person.id
    :awaited(person, start) => "{person.id} from {start}"
    :missing(vacancy) => describe(vacancy)
  }
}

fn describe(vacancy: Vacancy) -> Text {
  match vacancy {
    :not_on_roster(id) => "unknown {id}"
    :no_manager_above(person) => "nobody after {person.id}"
    :nobody_in_line(person) => "nobody in line after {person.id}"
  }
}

test "the successor is the nearest manager who is staying" {
  (b, c, d) = (each(Kind.all), each(Kind.all), each(Kind.all))
  rows = [row("A", "B", :gone), row("B", "C", b), row("C", "D", c), row("D", "", d)]
  line = [("B", b), ("C", c), ("D", d)]
  expect successor_of_a(rows) == line.first_where(((_, kind)) => kind is :stays)?.0
}

test "there's no successor past a circle or an unknown manager" {
  expect successor_of_a([row("A", "B", :gone), row("B", "A", :gone), row("C", "", :stays)]) is none
  expect successor_of_a([row("A", "X", :gone), row("C", "", :stays)]) is none
}

test "the successor is found in every small office, whatever circles its managers form" {
  ids = ["A", "B", "C", "D"]
  managers = [each(1..4), each(0..5), each(0..5), each(0..5)]  // 4 is off the roster.
  kinds = [Kind.gone, each(Kind.stays, :gone), each(Kind.stays, :gone), each(Kind.stays, :gone)]
  rows = List.filled_by(4, at => row(ids[at], ids.get(managers[at]) else "X", kinds[at]))

  var line: List<Int> = [managers[0]]
  while line.size < 4 and managers.get(line[line.size - 1]) is some(next) { line.push(next) }
  nearest = line.first_where(at => kinds.get(at) == Kind.stays)
  expect successor_of_a(rows) == nearest.map(at => "{ids[at]}")
}

test "a report stays with their manager through the manager's last day" {
  rows = [row("A", "B", :stays), row("B", "C", each(:stays, :resigned)), row("C", "", :stays)]
  expect manager_for_a(rows) == "B"
}

test "a report goes to the successor of a manager who isn't here" {
  away = row("B", "C", each(:gone, :future))
  report = row("A", "B", :stays)
  expect manager_for_a([report, away, row("C", "D", :resigned), row("D", "", :stays)]) == "D"
  expect manager_for_a([report, away, row("C", "", :resigned)]) == "nobody after B"
  expect manager_for_a([report, away, row("C", "A", :gone)]) == "nobody"
  expect manager_for_a([report]) == "unknown B"
}

// ## Named successors

fn line_after_a(rows: [Text]) -> Text {
  staff = roster_of(rows)
  match staff.successor(staff.people["A"]) {
    :staying(successor) => successor.id
    :awaited(successor, start) => "{successor.id} from {start}"
    :missing(vacancy) => describe(vacancy)
  }
}

test "a named person comes before the manager, and the line goes on from them" {
  (a, others) = (row("A", "M", :gone, "B"), [row("M", "", :stays), row("N", "", :stays)])
  away = each(Kind.resigned, :gone)
  expect line_after_a([a, row("B", "N", :stays, "M")] + others) == "B"
  expect line_after_a([a, row("B", "N", away)] + others) == "N"
  expect line_after_a([a, row("B", "M", away, "N")] + others) == "N"
  expect line_after_a([row("A", "B", :gone), row("B", "M", away, "N")] + others) == "N"
}

test "a line ends at a named id that isn't on the roster, though a manager is staying" {
  manager = row("M", "", :stays)
  expect line_after_a([row("A", "M", :gone, "X"), manager]) == "unknown X"
  expect line_after_a([row("A", "B", :gone), row("B", "M", :gone, "X"), manager]) == "unknown X"
}

test "a line that finds nobody says whether it followed a name" {
  end = each("", "X", "A")
  expect line_after_a([row("A", "B", :gone), row("B", end, :gone)]) == "nobody after A"
  expect line_after_a([row("A", "B", :gone, "A"), row("B", end, :gone, "B")]) == "nobody after A"
  expect line_after_a([row("A", "", :gone, "B"), row("B", end, :gone)]) == "nobody in line after A"

  // The only name is the one that closes the circle.
  expect line_after_a([row("A", "B", :gone), row("B", "C", :gone), row("C", end, :gone, "B")])
    == "nobody in line after A"
}

test "a report goes to the person whom their manager names, once that manager isn't here" {
  others = [row("A", "B", :stays), row("M", "", :stays), row("N", "", :stays)]
  expect manager_for_a(others + [row("B", "M", each(:stays, :resigned), "N")]) == "B"
  expect manager_for_a(others + [row("B", "M", each(:gone, :future), "N")]) == "N"
  expect manager_for_a(others + [row("B", "M", :gone, "X")]) == "unknown X"
}

test "someone who succeeds their own manager gets a manager as if the roster named nobody" {
  (a, others) = (row("A", "B", :stays), [row("M", "", :stays), row("N", "", :stays)])
  b = row("B", "C", each(:gone, :future), "A")
  expect manager_for_a([a, b, row("C", "M", :stays, "N")] + others) == "C"
  expect manager_for_a([a, b, row("C", "M", each(:resigned, :gone), each("N", "X"))] + others)
    == "M"
  expect manager_for_a([a, b, row("C", "", :gone, "N")] + others) == "nobody after B"
  expect manager_for_a([a, b, row("C", "A", :gone, "N")] + others) == "nobody"
  expect manager_for_a([a, b]) == "nobody after B"

  // They needn't be named by that manager.
  expect manager_for_a([a, row("B", "C", :gone), row("C", "M", :gone, "A")] + others) == "M"
}

test "someone who succeeds a manager who had none reports to nobody" {
  expect manager_for_a([row("A", "B", :stays), row("B", each("", "B"), :gone, "A")]) == "nobody"
}

test "a named person is waited for just if their next unbroken employment has no end" {
  (periods, expected) = each(
    ("2027-03-02,", "B from 2027-03-02"),
    ("9999-12-31,", "B from 9999-12-31"),
    ("2020-01-01,2027-02-28 2028-01-01,", "B from 2028-01-01"),
    ("2028-07-01, 2028-01-01,2028-06-30", "B from 2028-01-01"),
    ("2028-01-01,9999-12-31", "M"),
    ("2028-01-01,2028-06-30 2028-07-02,", "M"),
    ("2020-01-01,2027-03-01 2028-01-01,", "M"),
  )
  b = periods.words().map(period => "B,B,,M,{period},")
  expect line_after_a([row("A", "M", :gone, "B"), row("M", "", :stays)] + b) == expected
}

test "someone who is yet to start is only waited for where the line reaches them by name" {
  (a, b) = (row("A", "B", :gone), row("B", "C", :future))
  expect line_after_a([a, b, row("C", "", :stays, "B")]) == "C"
  expect line_after_a([a, b, row("C", "", :gone, "B")]) == "B from 2027-03-02"
  expect manager_for_a([row("A", "B", :stays), b, row("C", "", :gone, "B")]) == "B from 2027-03-02"
}

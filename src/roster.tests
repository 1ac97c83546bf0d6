import ./samples { date, roster_of, today }

fn standing_of(periods: [Str]) -> Standing {
  rows = periods.map(period => "E1,Ada,King,,{period}")
  roster_of(rows).people["E1"].standing
}

fn refusal(rows: [Text]) -> Text {
  _ = roster_of(rows) catch e { return e.message }
  "accepted"
}

test "the first and the last day are both working days" {
  expect standing_of(["2027-03-02,"]) == :expected(date("2027-03-02"))
  expect standing_of(["2027-03-01,"]) == :staying
  expect standing_of(["2027-03-01,2027-03-01"]) == :leaving(today())
  expect standing_of(["2020-01-01,2027-02-28"]) == :left(date("2027-02-28"))
}

test "an end date far in the future still means leaving" {
  expect standing_of(["2020-01-01,9999-12-31"]) == :leaving(date("9999-12-31"))
}

test "someone with several rows is judged by all of them, in any order" {
  expect standing_of(["2026-01-01,", "2020-01-01,2021-01-01"]) == :staying
  expect standing_of(["2028-01-01,", "2020-01-01,2021-01-01"]) == :expected(date("2028-01-01"))
  expect standing_of(["2022-01-01,2023-01-01", "2020-01-01,2021-01-01"])
    == :left(date("2023-01-01"))
}

test "a person's rows are all found among other people's, and nobody else's count" {
  staff = roster_of([
    "E1,Ada,King,,2020-01-01,2021-01-01",
    "E10,Ada,King,,2021-01-02,2022-01-01",
    "e1,Ada,King,,2028-01-01,",
    " E1 ,Ada,King,,2021-01-02,",
  ])
  expect staff.people.map((id, person) => (id, person.standing))
    == [("E1", :staying), ("E10", :left(date("2022-01-01"))), ("e1", :expected(date("2028-01-01")))]
}

test "rows with no day between them are one employment, and any day between them is a break" {
  expect standing_of(["2027-03-02,", "2020-01-01,2027-03-01"]) == :staying
  expect standing_of(["2020-01-01,2027-12-31", "2028-01-01,9999-12-31"])
    == :leaving(date("9999-12-31"))

  // From a Friday to a Monday.
  expect standing_of(["2020-01-01,2027-03-05", "2027-03-08,"]) == :leaving(date("2027-03-05"))

  // A renewal doesn't make someone a successor before they've started.
  expect standing_of(["2027-03-02,2027-03-02", "2027-03-03,"]) == :expected(date("2027-03-02"))
}

test "a name and a manager come from the row that covers today" {
  person = roster_of([
    "E1,Ada,Lovelace,E4,2027-03-02,",
    "E1,Ada,King,E3,2027-03-01,2027-03-01",
    "E1,Ada,Byron,E2,2020-01-01,2027-02-28",
  ]).people["E1"]
  expect person.name() == "Ada King" and person.manager == "E3"
}

test "someone who is named as their own manager has none" {
  expect roster_of(["E1,Ada,King,E1,2020-01-01,"]).people["E1"].manager is none
}

test "a successor is named by the row that gives the manager" {
  rows: [Text] = [
    "E1,Ada,King,M1,2020-01-01,2021-01-01,S1",
    "E1,Ada,King,M2,2027-03-01,2027-03-01,",
    "E1,Ada,King,M3,2028-01-01,,S3",
  ]
  (kept, manager, named) =
    each<(List<Int>, Text, Text?)>(([0, 1, 2], "M2", none), ([2, 0], "M3", "S3"), ([0], "M1", "S1"))
  person = roster_of(kept.map(at => rows[at])).people["E1"]
  expect person.manager == manager and person.named_successor == named
}

test "a named successor is trimmed, and a blank, their own id or no column names nobody" {
  (cell, named) =
    each<(Str, Text?)>(("\u{a0} E2\t", "E2"), ("", none), (" \u{a0}", none), ("E1\u{a0}", none))
  expect roster_of(["E1,Ada,King,,2020-01-01,,{cell}"]).people["E1"].named_successor == named
  expect roster_of(["E1,Ada,King,E2,2020-01-01,"]).people["E1"].named_successor is none
}

test "a heading that differs from successor only in case is refused, wherever it is" {
  heading = each("Successor", "\u{a0}successoR\t", "\"SUCCESSOR\"", "successor,Successor")
  others = "id,given_name,family_name,manager,start,end"
  header = each("{others},{heading}", "{heading},{others}")
  expect outcome("{each("", "\u{feff}", "\r\n")}{header}\n").1.contains("has to be successor")
}

test "the successor's heading is trimmed, and other headings and cells may look like it" {
  text = "id,given_name,family_name,manager,start,end,Successors, successor\u{a0}\n"
    + "E1,Ada,Successor,,2020-01-01,,E3,E2\n"
  expect parse(text, today()).people["E1"].named_successor == "E2"
}

test "a preferred username comes from the row that gives the name" {
  rows: [Text] = [
    "E1,Ada,Byron,,2020-01-01,2021-01-01,,byron",
    "E1,Ada,King,,2027-03-01,2027-03-01,,",
    "E1,Ada,Lovelace,,2028-01-01,,,lovelace",
  ]
  (kept, name, preferred) = each<(List<Int>, Text, Text?)>(
    ([0, 1, 2], "King", none),
    ([2, 0], "Lovelace", "lovelace"),
    ([0], "Byron", "byron"),
  )
  person = roster_of(kept.map(at => rows[at])).people["E1"]
  expect person.family_name == name and person.preferred_username == preferred
}

test "a preferred username is trimmed and kept as written, and a blank or no column gives none" {
  (cell, preferred) =
    each<(Str, Text?)>(("\u{a0} Ada K\t", "Ada K"), ("", none), ("\"\"", none), (" \u{a0}", none))
  person = roster_of(["E1,Ada,King,,2020-01-01,,,{cell}"]).people["E1"]
  expect person.preferred_username == preferred
  expect roster_of(["E1,Ada,King,,2020-01-01,"]).people["E1"].preferred_username is none
}

test "a preferred username needs no successor column, and isn't taken for a successor" {
  text = "id,given_name,family_name,manager,start,end,preferred_username\n"
    + "E1,Ada,King,,2020-01-01,,countess\n"
  person = parse(text, today()).people["E1"]
  expect person.preferred_username == "countess" and person.named_successor is none
}

test "columns are found by name, and spaces and other columns are ignored" {
  text =
    "end, start, desk, id, manager, family_name, given_name\n, 2020-01-01, 7, E1, E2, , Sukarno"
  person = parse(text, today()).people["E1"]
  expect person.name() == "Sukarno" and person.manager == "E2"
}

// Returns the people, or why the roster is refused.
fn outcome(text: Str) -> (List<Person>, Text) {
  staff = parse(text, today()) catch e { return ([], e.message) }
  (staff.people.values(), "")
}

test "around any field, a no-break space does just what a space does" {
  // A mark stands at each end of every field, in and outside quotes, and on a line of its own.
  pieces = """
    |id|,|given_name|,|family_name|,|manager|,|start|,|end|

    |E1|,|"|Ada\nAnne|"|,"|King,\u{a0}Jr|",|E2|,|2020-01-01|,|2030-01-01|
    |,|,|,|,|,|
    |
    |E2|,|,|Li|,|,|2020-01-01|,|
    """.replace("\n", each("\n", "\r\n"))
    .split('|')
    .list()
  at = each(1..pieces.size)
  (start, rest) = (pieces[..at].join(""), pieces[at..].join(""))
  padding = each("\u{a0}", " \u{a0}\t\u{a0} ")
  expect outcome(start + padding + rest) == outcome(start + padding.replace("\u{a0}", " ") + rest)
}

test "a no-break space inside a field is kept" {
  text = "id,given_name,family_name,manager,start,end\n"
    + "E1,Ada\u{a0}Anne\u{a0},\"King,\u{a0}Jr\",,2020-01-01,\n"
  expect parse(text, today()).people["E1"].name() == "Ada\u{a0}Anne King,\u{a0}Jr"
}

test "a roster that makes no sense is refused" {
  expect refusal([",Ada,King,,2020-01-01,"]) == "the row for Ada King has no id"
  expect refusal(["E1,,,,2020-01-01,"]) == "E1 has no name"
  expect refusal(["E1,Ada,King,,2020-01-02,2020-01-01"])
    == "E1 ends on 2020-01-01, before starting on 2020-01-02"
  expect refusal(["E1,Ada,King,,2020-01-01,{each("", "2021-01-01")}", "E1,Bo,Li,,2021-01-01,"])
    == "E1 has rows whose dates overlap"
  expect refusal(["E1,Ada,King,,2020-01-01,{each("2027-02-30", "1/2/27", "soon")}"])
    .contains("line 2")
}

test "a roster without the end column is refused, and not read as everyone staying" {
  expect parse(
    "id,given_name,family_name,manager,start\nE1,Ada,King,,2020-01-01\n",
    today(),
  ) fails Invalid { .. }
}

// ## Successors

table Kind | dates: Str {
  stays    | "2020-01-01,"
  resigned | "2020-01-01,2030-01-01"
  gone     | "2020-01-01,2027-02-28"
  future   | "2027-03-02,"
}

fn row(id: Str, manager: Str, kind: Kind, names: Str = "") -> Text {
  "{id},{id},,{manager},{kind.dates},{names}"
}

fn successor_of_a(rows: [Text]) -> Text? {
  staff = roster_of(rows)
  staff.successor(staff.people["A"]).person()?.id
}

fn manager_for_a(rows: [Text]) -> Text {
  staff = roster_of(rows)
  match staff.manager_for(staff.people["A"]) {
    :nobody => "nobody"
    :person(person) => person.id
    :awaited(person, start) => "{person.id} from {start}"
    :missing(vacancy) => describe(vacancy)
  }
}

fn describe(vacancy: Vacancy) -> Text {
  match vacancy {
    :not_on_roster(id) => "unknown {id}"
    :no_manager_above(person) => "nobody after {person.id}"
    :nobody_in_line(person) => "nobody in line after {person.id}"
  }
}

test "the successor is the nearest manager who is staying" {
  (b, c, d) = (each(Kind.all), each(Kind.all), each(Kind.all))
  rows = [row("A", "B", :gone), row("B", "C", b), row("C", "D", c), row("D", "", d)]
  line = [("B", b), ("C", c), ("D", d)]
  expect successor_of_a(rows) == line.first_where(((_, kind)) => kind is :stays)?.0
}

test "there's no successor past a circle or an unknown manager" {
  expect successor_of_a([row("A", "B", :gone), row("B", "A", :gone), row("C", "", :stays)]) is none
  expect successor_of_a([row("A", "X", :gone), row("C", "", :stays)]) is none
}

test "the successor is found in every small office, whatever circles its managers form" {
  ids = ["A", "B", "C", "D"]
  managers = [each(1..4), each(0..5), each(0..5), each(0..5)]  // 4 is off the roster.
  kinds = [Kind.gone, each(Kind.stays, :gone), each(Kind.stays, :gone), each(Kind.stays, :gone)]
  rows = List.filled_by(4, at => row(ids[at], ids.get(managers[at]) else "X", kinds[at]))

  var line: List<Int> = [managers[0]]
  while line.size < 4 and managers.get(line[line.size - 1]) is some(next) { line.push(next) }
  nearest = line.first_where(at => kinds.get(at) == Kind.stays)
  expect successor_of_a(rows) == nearest.map(at => "{ids[at]}")
}

test "a report stays with their manager through the manager's last day" {
  rows = [row("A", "B", :stays), row("B", "C", each(:stays, :resigned)), row("C", "", :stays)]
  expect manager_for_a(rows) == "B"
}

test "a report goes to the successor of a manager who isn't here" {
  away = row("B", "C", each(:gone, :future))
  report = row("A", "B", :stays)
  expect manager_for_a([report, away, row("C", "D", :resigned), row("D", "", :stays)]) == "D"
  expect manager_for_a([report, away, row("C", "", :resigned)]) == "nobody after B"
  expect manager_for_a([report, away, row("C", "A", :gone)]) == "nobody"
  expect manager_for_a([report]) == "unknown B"
}

// ## Named successors

fn line_after_a(rows: [Text]) -> Text {
  staff = roster_of(rows)
  match staff.successor(staff.people["A"]) {
    :staying(successor) => successor.id
    :awaited(successor, start) => "{successor.id} from {start}"
    :missing(vacancy) => describe(vacancy)
  }
}

test "a named person comes before the manager, and the line goes on from them" {
  (a, others) = (row("A", "M", :gone, "B"), [row("M", "", :stays), row("N", "", :stays)])
  away = each(Kind.resigned, :gone)
  expect line_after_a([a, row("B", "N", :stays, "M")] + others) == "B"
  expect line_after_a([a, row("B", "N", away)] + others) == "N"
  expect line_after_a([a, row("B", "M", away, "N")] + others) == "N"
  expect line_after_a([row("A", "B", :gone), row("B", "M", away, "N")] + others) == "N"
}

test "a line ends at a named id that isn't on the roster, though a manager is staying" {
  manager = row("M", "", :stays)
  expect line_after_a([row("A", "M", :gone, "X"), manager]) == "unknown X"
  expect line_after_a([row("A", "B", :gone), row("B", "M", :gone, "X"), manager]) == "unknown X"
}

test "a line that finds nobody says whether it followed a name" {
  end = each("", "X", "A")
  expect line_after_a([row("A", "B", :gone), row("B", end, :gone)]) == "nobody after A"
  expect line_after_a([row("A", "B", :gone, "A"), row("B", end, :gone, "B")]) == "nobody after A"
  expect line_after_a([row("A", "", :gone, "B"), row("B", end, :gone)]) == "nobody in line after A"

  // The only name is the one that closes the circle.
  expect line_after_a([row("A", "B", :gone), row("B", "C", :gone), row("C", end, :gone, "B")])
    == "nobody in line after A"
}

test "a report goes to the person whom their manager names, once that manager isn't here" {
  others = [row("A", "B", :stays), row("M", "", :stays), row("N", "", :stays)]
  expect manager_for_a(others + [row("B", "M", each(:stays, :resigned), "N")]) == "B"
  expect manager_for_a(others + [row("B", "M", each(:gone, :future), "N")]) == "N"
  expect manager_for_a(others + [row("B", "M", :gone, "X")]) == "unknown X"
}

test "someone who succeeds their own manager gets a manager as if the roster named nobody" {
  (a, others) = (row("A", "B", :stays), [row("M", "", :stays), row("N", "", :stays)])
  b = row("B", "C", each(:gone, :future), "A")
  expect manager_for_a([a, b, row("C", "M", :stays, "N")] + others) == "C"
  expect manager_for_a([a, b, row("C", "M", each(:resigned, :gone), each("N", "X"))] + others)
    == "M"
  expect manager_for_a([a, b, row("C", "", :gone, "N")] + others) == "nobody after B"
  expect manager_for_a([a, b, row("C", "A", :gone, "N")] + others) == "nobody"
  expect manager_for_a([a, b]) == "nobody after B"

  // They needn't be named by that manager.
  expect manager_for_a([a, row("B", "C", :gone), row("C", "M", :gone, "A")] + others) == "M"
}

test "someone who succeeds a manager who had none reports to nobody" {
  expect manager_for_a([row("A", "B", :stays), row("B", each("", "B"), :gone, "A")]) == "nobody"
}

test "a named person is waited for just if their next unbroken employment has no end" {
  (periods, expected) = each(
    ("2027-03-02,", "B from 2027-03-02"),
    ("9999-12-31,", "B from 9999-12-31"),
    ("2020-01-01,2027-02-28 2028-01-01,", "B from 2028-01-01"),
    ("2028-07-01, 2028-01-01,2028-06-30", "B from 2028-01-01"),
    ("2028-01-01,9999-12-31", "M"),
    ("2028-01-01,2028-06-30 2028-07-02,", "M"),
    ("2020-01-01,2027-03-01 2028-01-01,", "M"),
  )
  b = periods.words().map(period => "B,B,,M,{period},")
  expect line_after_a([row("A", "M", :gone, "B"), row("M", "", :stays)] + b) == expected
}

test "someone who is yet to start is only waited for where the line reaches them by name" {
  (a, b) = (row("A", "B", :gone), row("B", "C", :future))
  expect line_after_a([a, b, row("C", "", :stays, "B")]) == "C"
  expect line_after_a([a, b, row("C", "", :gone, "B")]) == "B from 2027-03-02"
  expect manager_for_a([row("A", "B", :stays), b, row("C", "", :gone, "B")]) == "B from 2027-03-02"
}

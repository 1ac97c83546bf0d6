import ../samples { date, roster_of, today }

fn standing_of(periods: [Str]) -> Standing {
  rows = periods.map(period => "E1,Ada,King,,{period}")
  roster_of(rows).people["E1"].standing
}

test "the first and the last day are both working days" {
  expect standing_of(["2027-03-02,"]) == :expected(date("2027-03-02"))
  expect standing_of(["2027-03-01,"]) == :staying
  expect standing_of(["2027-03-01,2027-03-01"]) == :leaving(today())
  expect standing_of(["2020-01-01,2027-02-28"]) == :left(date("2027-02-28"))
}

test "an end date far in the future still means leaving" {
  expect standing_of(["2020-01-01,9999-12-31"]) == :leaving(date("9999-12-31"))
}

test "someone with several rows is judged by all of them, in any order" {
  expect standing_of(["2026-01-01,", "2020-01-01,2021-01-01"]) == :staying
  expect standing_of(["2028-01-01,", "2020-01-01,2021-01-01"]) == :expected(date("2028-01-01"))
  expect standing_of(["2022-01-01,2023-01-01", "2020-01-01,2021-01-01"])
    == :left(date("2023-01-01"))
}

test "a person's rows are all found among other people's, and nobody else's count" {
  staff = roster_of([
    "E1,Ada,King,,2020-01-01,2021-01-01",
    "E10,Ada,King,,2021-01-02,2022-01-01",
    "e1,Ada,King,,2028-01-01,",
    " E1 ,Ada,King,,2021-01-02,",
  ])
  expect staff.people.map((id, person) => (id, person.standing))
    == [("E1", :staying), ("E10", :left(date("2022-01-01"))), ("e1", :expected(date("2028-01-01")))]
}

test "rows with no day between them are one employment, and any day between them is a break" {
  expect standing_of(["2027-03-02,", "2020-01-01,2027-03-01"]) == :staying
  expect standing_of(["2020-01-01,2027-12-31", "2028-01-01,9999-12-31"])
    == :leaving(date("9999-12-31"))

  // From a Friday to a Monday.
  expect standing_of(["2020-01-01,2027-03-05", "2027-03-08,"]) == :leaving(date("2027-03-05"))

  // A renewal doesn't make someone a successor before they've started.
  expect standing_of(["2027-03-02,2027-03-02", "2027-03-03,"]) == :expected(date("2027-03-02"))
}

test "a name and a manager come from the row that covers today" {
  person = roster_of([
    "E1,Ada,Lovelace,E4,2027-03-02,",
    "E1,Ada,King,E3,2027-03-01,2027-03-01",
    "E1,Ada,Byron,E2,2020-01-01,2027-02-28",
  ]).people["E1"]
  expect person.name() == "Ada King" and person.manager == "E3"
}

test "someone who is named as their own manager has none" {
  expect roster_of(["E1,Ada,King,E1,2020-01-01,"]).people["E1"].manager is none
}

test "a successor is named by the row that gives the manager" {
  rows: [Text] = [
    "E1,Ada,King,M1,2020-01-01,2021-01-01,S1",
    "E1,Ada,King,M2,2027-03-01,2027-03-01,",
    "E1,Ada,King,M3,2028-01-01,,S3",
  ]
  (kept, manager, named) =
    each<(List<Int>, Text, Text?)>(([0, 1, 2], "M2", none), ([2, 0], "M3", "S3"), ([0], "M1", "S1"))
  person = roster_of(kept.map(at => rows[at])).people["E1"]
  expect person.manager == manager and person.named_successor == named
}

test "a preferred username comes from the row that gives the name" {
  rows: [Text] = [
    "E1,Ada,Byron,,2020-01-01,2021-01-01,,byron",
    "E1,Ada,King,,2027-03-01,2027-03-01,,",
    "E1,Ada,Lovelace,,2028-01-01,,,lovelace",
  ]
  (kept, name, preferred) = each<(List<Int>, Text, Text?)>(
    ([0, 1, 2], "King", none),
    ([2, 0], "Lovelace", "lovelace"),
    ([0], "Byron", "byron"),
  )
  person = roster_of(kept.map(at => rows[at])).people["E1"]
  expect person.family_name == name and person.preferred_username == preferred
}

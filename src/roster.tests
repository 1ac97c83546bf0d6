import ./samples { date, roster_of, today }

fn standing_of(periods: [Str]) -> Standing {
  rows = periods.map(period => "E1,Ada,King,,{period}")
  roster_of(rows.map(row => row[..])).people["E1"].standing
}

fn refusal(rows: [Str]) -> Text {
  _ = roster_of(rows) catch e { return e.message }
  "accepted"
}

test "the first and the last day are both working days" {
  expect standing_of(["2027-03-02,"]) == :expected(date("2027-03-02"))
  expect standing_of(["2027-03-01,"]) == :staying
  expect standing_of(["2027-03-01,2027-03-01"]) == :leaving(today())
  expect standing_of(["2020-01-01,2027-02-28"]) == :left(date("2027-02-28"))
}

test "an end date far in the future still means leaving" {
  expect standing_of(["2020-01-01,9999-12-31"]) == :leaving(date("9999-12-31"))
}

test "someone with several rows is judged by all of them, in any order" {
  expect standing_of(["2026-01-01,", "2020-01-01,2021-01-01"]) == :staying
  expect standing_of(["2028-01-01,", "2020-01-01,2021-01-01"]) == :expected(date("2028-01-01"))
  expect standing_of(["2022-01-01,2023-01-01", "2020-01-01,2021-01-01"])
    == :left(date("2023-01-01"))
}

test "someone who is named as their own manager has none" {
  expect roster_of(["E1,Ada,King,E1,2020-01-01,"]).people["E1"].manager is none
}

test "columns are found by name, and spaces and other columns are ignored" {
  text =
    "end, start, desk, id, manager, family_name, given_name\n, 2020-01-01, 7, E1, E2, , Sukarno"
  person = parse(text, today()).people["E1"]
  expect person.name() == "Sukarno" and person.manager == "E2"
}

test "a roster that makes no sense is refused" {
  expect refusal([",Ada,King,,2020-01-01,"]) == "the row for Ada King has no id"
  expect refusal(["E1,,,,2020-01-01,"]) == "E1 has no name"
  expect refusal(["E1,Ada,King,,2020-01-02,2020-01-01"])
    == "E1 ends on 2020-01-01, before starting on 2020-01-02"
  expect refusal(["E1,Ada,King,,2020-01-01,{each("", "2021-01-01")}", "E1,Bo,Li,,2021-01-01,"])
    == "E1 has rows whose dates overlap"
  expect refusal(["E1,Ada,King,,2020-01-01,{each("2027-02-30", "1/2/27", "soon")}"])
    .contains("line 2")
}

test "a roster without the end column is refused, and not read as everyone staying" {
  expect parse(
    "id,given_name,family_name,manager,start\nE1,Ada,King,,2020-01-01\n",
    today(),
  ) fails Invalid { .. }
}

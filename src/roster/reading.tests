import ../samples { roster_of, today }

// Returns the people, or why the roster is refused.
fn outcome(text: Str) -> (List<Person>, Text) {
  staff = parse(text, today()) catch e { return ([], e.message) }
  (staff.people.values(), "")
}

fn refusal(rows: [Text]) -> Text {
  _ = roster_of(rows) catch e { return e.message }
  "accepted"
}

test "a named successor is trimmed, and a blank, their own id or no column names nobody" {
  (cell, named) =
    each<(Str, Text?)>(("\u{a0} E2\t", "E2"), ("", none), (" \u{a0}", none), ("E1\u{a0}", none))
  expect roster_of(["E1,Ada,King,,2020-01-01,,{cell}"]).people["E1"].named_successor == named
  expect roster_of(["E1,Ada,King,E2,2020-01-01,"]).people["E1"].named_successor is none
}

test "a heading that differs from successor only in case is refused, wherever it is" {
  heading = each("Successor", "\u{a0}successoR\t", "\"SUCCESSOR\"", "successor,Successor")
  others = "id,given_name,family_name,manager,start,end"
  header = each("{others},{heading}", "{heading},{others}")
  expect outcome("{each("", "\u{feff}", "\r\n")}{header}\n").1.contains("has to be successor")
}

test "the successor's heading is trimmed, and other headings and cells may look like it" {
  text = "id,given_name,family_name,manager,start,end,Successors, successor\u{a0}\n"
    + "E1,Ada,Successor,,2020-01-01,,E3,E2\n"
  expect parse(text, today()).people["E1"].named_successor == "E2"
}

test "a preferred username is trimmed and kept as written, and a blank or no column gives none" {
  (cell, preferred) =
    each<(Str, Text?)>(("\u{a0} Ada K\t", "Ada K"), ("", none), ("\"\"", none), (" \u{a0}", none))
  person = roster_of(["E1,Ada,King,,2020-01-01,,,{cell}"]).people["E1"]
  expect person.preferred_username == preferred
  expect roster_of(["E1,Ada,King,,2020-01-01,"]).people["E1"].preferred_username is none
}

test "a preferred username needs no successor column, and isn't taken for a successor" {
  text = "id,given_name,family_name,manager,start,end,preferred_username\n"
    + "E1,Ada,King,,2020-01-01,,countess\n"
  person = parse(text, today()).people["E1"]
  expect person.preferred_username == "countess" and person.named_successor is none
}

test "columns are found by name, and spaces and other columns are ignored" {
  text =
    "end, start, desk, id, manager, family_name, given_name\n, 2020-01-01, 7, E1, E2, , Sukarno"
  person = parse(text, today()).people["E1"]
  expect person.name() == "Sukarno" and person.manager == "E2"
}

test "around any field, a no-break space does just what a space does" {
  // A mark stands at each end of every field, in and outside quotes, and on a line of its own.
  pieces = """
    |id|,|given_name|,|family_name|,|manager|,|start|,|end|

    |E1|,|"|Ada\nAnne|"|,"|King,\u{a0}Jr|",|E2|,|2020-01-01|,|2030-01-01|
    |,|,|,|,|,|
    |
    |E2|,|,|Li|,|,|2020-01-01|,|
    """.replace("\n", each("\n", "\r\n"))
    .split('|')
    .list()
  at = each(1..pieces.size)
  (start, rest) = (pieces[..at].join(""), pieces[at..].join(""))
  padding = each("\u{a0}", " \u{a0}\t\u{a0} ")
  expect outcome(start + padding + rest) == outcome(start + padding.replace("\u{a0}", " ") + rest)
}

test "a no-break space inside a field is kept" {
  text = "id,given_name,family_name,manager,start,end\n"
    + "E1,Ada\u{a0}Anne\u{a0},\"King,\u{a0}Jr\",,2020-01-01,\n"
  expect parse(text, today()).people["E1"].name() == "Ada\u{a0}Anne King,\u{a0}Jr"
}

test "a roster that makes no sense is refused" {
  expect refusal([",Ada,King,,2020-01-01,"]) == "the row for Ada King has no id"
  expect refusal(["E1,,,,2020-01-01,"]) == "E1 has no name"
  expect refusal(["E1,Ada,King,,2020-01-02,2020-01-01"])
    == "E1 ends on 2020-01-01, before starting on 2020-01-02"
  expect refusal(["E1,Ada,King,,2020-01-01,{each("", "2021-01-01")}", "E1,Bo,Li,,2021-01-01,"])
    == "E1 has rows whose dates overlap"
  expect refusal(["E1,Ada,King,,2020-01-01,{each("2027-02-30", "1/2/27", "soon")}"])
    .contains("line 2")
}

test "a roster without the end column is refused, and not read as everyone staying" {
  expect parse(
    "id,given_name,family_name,manager,start\nE1,Ada,King,,2020-01-01\n",
    today(),
  ) fails Invalid { .. }
}

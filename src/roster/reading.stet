// Reads the roster's CSV into people, or says why it's refused.
part of roster

import csv
import time { Date }
import unicode

Stint is csv.Csv

const optional_columns: [Str] = ["successor", "preferred_username"]

pub type Invalid { pub readonly message: Text }

// Reads a roster in CSV. One bad row refuses all of it, since that row may be someone's end date.
pub fn parse(text: Str, today: Date, confirmed: [EmployeeId] = []) -> Roster {
  claim if succeeds {
    every id: EmployeeId { result.confirmed.has(id) == confirmed.has(id) }
  }

  claim if succeeds {
    last with_plain_padding(given) returned plain
      and given == text
      and last csv.decode<Stint>(read_from, _, _) returned rows
      and read_from == plain
      and result.matches(rows, today)
  }

  check_headings(text)

  options = csv.RecordOptions { trim_cells: true, allow_missing: optional_columns }
  rows = csv.decode<Stint>(with_plain_padding(text), ',', options) catch e {
    fail Invalid { message: "{e}" }
  }

  Roster { ..from_rows(rows, today), confirmed: Set.of(confirmed) }
}

// The decoder only trims spaces and tabs, so this puts a space in place of the no-break spaces
// around a cell. The rest of the text is left as it is, so that a refusal gives the right line.
fn with_plain_padding(text: Str) -> Text {
  var reader = csv.reader(text, ','), changes = List<csv.Change>()
  while reader.next() {
    for column, cell in reader.row {
      if not cell.contains("\u{a0}") { continue }
      changes.push(:set(reader.row_number, column, " {without_padding(cell)}"))
    }
  }

  csv.with_changes(text, csv.Writer.for_programs(','), changes)
}

fn without_padding(cell: Str) -> Str {
  unicode.trim_where(cell, letter => letter is ' ' | '\t' | '\u{a0}')
}

// Under a heading in another case, an optional column would quietly be taken as empty.
fn check_headings(text: Str) {
  var reader = csv.reader(text, ',')
  _ = reader.next() catch e { fail Invalid { message: "{e}" } }
  for cell in reader.row {
    heading = without_padding(cell)
    for column in optional_columns {
      if heading != column and heading.equals_no_case_ascii(column) {
        fail Invalid { message: "the heading {heading} has to be {column}, in lower case" }
      }
    }
  }
}

// The people are just those who have a row, and each is judged by all their own rows and no others.
pub spec fn Roster.matches(self, rows: [Stint], today: Date) -> Bool {
  (every row in rows { @people.has(row.id) }) and every id, person in @people {
    own_rows = rows.filter(row => row.id == id)
    own_rows.size > 0 and person.matches(own_rows, today)
  }
}

fn from_rows(take rows: List<Stint>, today: Date) -> Roster {
  claim if succeeds { result.matches(old rows, today) }

  var histories = Map<EmployeeId, List<Stint>>()
  for at, stint in take rows {
    invariant every id, history in histories {
      id != "" and history.size > 0 and every row in history { row.id == id and row.runs_forward() }
    }

    invariant every id: EmployeeId {
      (histories.get(id) else []) == (old rows)[..at].filter(row => row.id == id)
    }

    check_row(stint)
    histories.get_or_insert(stint.id, []).push(stint)
  }

  var people = Map<EmployeeId, Person>()
  for id, history in histories {
    invariant every done, _ in histories { _rest.has(done) or people.has(done) }
    invariant every done, person in people {
      person.id == done and histories.get(done) is some(own) and person.matches(own, today)
    }

    in_order = history.sorted_by(stint => stint.start)
    if has_overlap(in_order) {
      fail Invalid { message: "{id} has rows whose dates overlap" }
    }

    person = person_on(id, in_order, today)
    proof order_is_ignored(person, in_order, history, today)
    people[id] = person
  }

  Roster { people }
}

fn check_row(stint: Stint) {
  claim if succeeds { stint.id != "" and stint.runs_forward() }

  if stint.id.is_empty() {
    fail Invalid { message: "the row for {stint.given_name} {stint.family_name} has no id" }
  }

  if stint.given_name.is_empty() and stint.family_name.is_empty() {
    fail Invalid { message: "{stint.id} has no name" }
  }

  if stint.end is some(end) and end < stint.start {
    fail Invalid { message: "{stint.id} ends on {end}, before starting on {stint.start}" }
  }
}

fn has_overlap(in_order: [Stint]) -> Bool {
  proved require every stint in in_order { stint.runs_forward() }
  claim result or is_in_sequence(in_order)

  for at in 1..in_order.size {
    end = in_order[at - 1].end else return true
    if in_order[at].start <= end { return true }
  }

  false
}

// The staff roster, and where each person on it stands on a given day.
part proofs/roster

import csv
import time { Date }
import unicode
import ./rules

// An id stays with one person for life, which is how a rehire is recognized.
pub type EmployeeId = Text

// One row of the roster. `end` is the last working day that it covers, and the person's next row
// may carry on from there.
pub data Stint {
  id: EmployeeId,
  given_name: Text,
  family_name: Text,
  manager: EmployeeId?,
  start: Date,
  end: Date?,
  successor: EmployeeId?,
  preferred_username: Text?,
}

Stint is csv.Csv

const optional_columns: [Str] = ["successor", "preferred_username"]

// Rows with no day between them count as one unbroken employment.
pub type Standing =
  | staying                  // works here, and that employment has no end
  | leaving(last_day: Date)  // works here until that day is over
  | expected(start: Date)    // doesn't work here today, but will
  | left(last_day: Date)     // has left, and isn't expected back

pub type Person {
  pub readonly id: EmployeeId,
  pub readonly given_name: Text,
  pub readonly family_name: Text,
  pub readonly preferred_username: Text?,  // as it's written, so it may be invalid
  pub readonly manager: EmployeeId?,
  pub readonly named_successor: EmployeeId?,
  pub readonly start: Date,         // of the row that describes them, which may be a renewal
  pub readonly latest_start: Date,  // of any of their rows
  pub readonly standing: Standing,
  pub readonly has_worked_here_before: Bool,  // with a break between then and this employment
  pub readonly will_return: Bool,  // after a break that follows this employment
  pub readonly is_permanent: Bool,  // this employment has no end, even if it's yet to begin
}

pub fn Person.name(self) -> Text { "{@given_name} {@family_name}".trim() }

pub fn Person.name_and_id(self) -> Text { "{@name()} ({@id})" }

pub fn Person.is_employed(self) -> Bool { @standing is :staying | :leaving(_) }

pub type Roster {
  pub readonly people: Map<EmployeeId, Person>,
  // Whoever runs the command says that this roster is right about these, even if they aren't on it.
  pub readonly confirmed: Set<EmployeeId> = Set(),
}
  claim every id, person in @people { person.id == id and id != "" }

pub fn Roster.find(self, id: EmployeeId?) -> read Person? { @people.get(try id) }

pub spec fn Roster.lists(self, person: Person) -> Bool { @people.get(person.id) == person }

// Who takes over from someone.
pub type Successor =
  | staying(Person)
  | awaited(person: Person, start: Date)  // was named, and will be staying from that day
  | missing(Vacancy)

pub fn Successor.person(self) -> read Person? {
  if self is :staying(person) | :awaited(person, _) { person } else { none }
}

// Why there's nobody to take over, or to report to.
pub type Vacancy =
  | not_on_roster(EmployeeId)
  | no_manager_above(Person)  // their line followed no name
  | nobody_in_line(Person)    // it followed at least one

// The second is the line as it would be if the roster named no successors.
pub type Line = with_names | managers_only

// Next in line after someone is the person they name, or else their manager.
data Link { id: EmployeeId, is_named: Bool }

fn Person.next_in_line(self, line: Line) -> Link? {
  if line is :with_names and @named_successor is some(id) { return Link { id, is_named: true } }
  Link { id: try @manager, is_named: false }
}

// Returns the first in line after this person who is staying, or is named and will be. There's none
// if the line ends, goes off the roster or runs in a circle before it reaches one.
pub fn Roster.successor(self, person: Person, line: Line = :with_names) -> Successor {
  @walk(person, line).successor
}

// Where someone's line ends, and whom it passes over on the way, in order.
pub data Walk { successor: Successor, passed: Set<EmployeeId> }

// Whether this is the walk along the line after that person.
pub spec fn Roster.gives(self, walk: Walk, person: Person, line: Line) -> Bool {
  ends_at_stop = every candidate: Person {
    (walk.successor.person() == candidate) == @stops_at(person, candidate, line)
  }

  has_fit_heir = match walk.successor {
    :staying(heir) => heir.standing is :staying
      and @lists(heir)
      and if line is :with_names { rules.honors_name(person, heir, self) }
    :awaited(heir, start) => heir.standing == :expected(start)
    :missing(_) => true
  }

  has_only_passed = every id in walk.passed {
    @people.get(id) is some(other) and @passes_over(person, other, line)
  }

  has_all_passed = every other: Person {
    if walk.successor is :staying(_) and @passes_over(person, other, line) {
      @lists(other) and walk.passed.has(other.id)
    }
  }

  ends_at_stop and has_fit_heir and has_only_passed and has_all_passed
}

pub fn Roster.walk(self, person: Person, line: Line = :with_names) -> Walk {
  claim @gives(result, person, line)

  var next = person.next_in_line(line), passed = Set<EmployeeId>(), has_followed_name = false
  while next is some(link) {
    // The walk has gone one place along for each person passed, and the line stops at none of them.
    invariant @along(person, passed.size, line) is some(last) and last.next_in_line(line) == next
    invariant every earlier in 0..passed.size {
      @stop_after(@along(person, earlier, line), line) is none
    }

    invariant every id in passed {
      @people.get(id) is some(other) and @passes_over(person, other, line)
    }

    invariant every places in 1..passed.size + 1 {
      @along(person, places, line) is some(other) and @lists(other) and passed.has(other.id)
    }

    // From the person, or anyone passed, the line only leads to those passed and to the next.
    invariant @leads_into(person, passed, next, line)

    if link.is_named { has_followed_name = true }
    reached = @people.get(link.id) else {
      proof never_stops(self, person, passed, next, line)
      if link.is_named {
        return Walk { successor: :missing(:not_on_roster(link.id)), passed }
      }

      break
    }

    prove @along(person, passed.size + 1, line) == reached
    prove @stop_after(@along(person, passed.size, line), line) == @stop_at(link)
    if reached.standing is :staying { return Walk { successor: :staying(reached), passed } }
    if link.is_named and reached.is_permanent and reached.standing is :expected(start) {
      return Walk { successor: :awaited(reached, start), passed }
    }

    // This comes last, since someone who was passed as a manager may yet be reached by name.
    if not passed.add(link.id) { break }
    next = reached.next_in_line(line)
  }

  proof never_stops(self, person, passed, next, line)
  vacancy: Vacancy = if has_followed_name {
    :nobody_in_line(person)
  } else {
    :no_manager_above(person)
  }

  Walk { successor: :missing(vacancy), passed }
}

pub spec fn Roster.is_successor(self, person: Person, candidate: Person) -> Bool {
  @stops_at(person, candidate, :with_names)
}

// Whether the line after that person stops at this candidate, and at nobody earlier.
pub spec fn Roster.stops_at(self, person: Person, candidate: Person, line: Line) -> Bool {
  opaque

  any places: Int {
    places >= 0
      and @stop_after(@along(person, places, line), line) == candidate
      and every earlier in 0..places { @stop_after(@along(person, earlier, line), line) is none }
  }
}

// Whether the line after that person reaches this other one, and doesn't stop with them.
pub spec fn Roster.passes_over(self, person: Person, other: Person, line: Line) -> Bool {
  opaque

  any places: Int {
    places >= 1
      and @along(person, places, line) == other
      and every earlier in 0..places { @stop_after(@along(person, earlier, line), line) is none }
  }
}

// The person who is this many places along the line.
spec fn Roster.along(self, person: Person, places: Int, line: Line) -> Person? {
  if places <= 0 { return person }
  @after(try @along(person, places - 1, line), line)
}

spec fn Roster.after(self, person: Person, line: Line) -> Person? {
  named = if line is :with_names { person.named_successor } else { none }
  @people.get(try (named else person.manager))
}

// Whoever is next in line after this person, if the line stops with them.
spec fn Roster.stop_after(self, person: Person?, line: Line) -> Person? {
  last = try person
  next = try @after(last, line)
  is_named = line is :with_names and last.named_successor is not none
  is_awaited = is_named and next.standing is :expected(_) and next.is_permanent
  if next.standing is :staying or is_awaited { next } else { none }
}

// Who someone should report to in the directory.
pub type Manager = nobody | person(Person) | awaited(person: Person, start: Date) | missing(Vacancy)

// Returns the manager whom the roster names if they work here today, and otherwise their successor.
pub fn Roster.manager_for(self, report: Person) -> Manager {
  proved require @lists(report) and report.is_employed()
  claim if result is :person(manager) {
    manager.standing is :staying
      or (manager.standing is :leaving(_) and report.manager == manager.id)
  }

  claim if result is :person(manager) { @lists(manager) and @should_manage(manager, report) }
  claim every manager: Person {
    if @should_manage(manager, report) { result == :person(manager) }
  }

  claim if result is :nobody { @should_manage(none, report) }
  claim if result is :awaited(_, _) | :missing(_) {
    every manager: Person? { not @should_manage(manager, report) }
  }

  id = report.manager else return :nobody
  named = @people.get(id) else return :missing(:not_on_roster(id))
  if named.is_employed() { return :person(named) }

  // Someone who succeeds their own manager reports to whoever was above that manager, if anyone.
  var successor = @successor(named)
  if successor.person()?.id == report.id and named.manager is not none {
    successor = @successor(named, :managers_only)
  }

  match successor {
    :staying(manager) => if manager.id == report.id { :nobody } else { :person(manager) }
    :awaited(manager, start) => :awaited(manager, start)
    :missing(vacancy) => :missing(vacancy)
  }
}

// A report belongs to the manager whom the roster names, or while they don't work here, to their
// successor. Nobody manages themselves: one who is that successor is at the top if that manager
// was, and otherwise gets the manager that they would if the roster named no successors.
pub spec fn Roster.should_manage(self, manager: Person?, report: Person) -> Bool {
  id = report.manager else return manager is none
  named = @people.get(id) else return false
  if named.standing is :staying | :leaving(_) { return manager == named }

  is_promoted = @people.get(report.id) is some(own) and @is_successor(named, own)
  if is_promoted and named.manager is none { return manager is none }

  line: Line = if is_promoted { :managers_only } else { :with_names }
  match manager {
    some(successor) => successor.standing is :staying
      and successor.id != report.id
      and @stops_at(named, successor, line)
    none => @people.get(report.id) is some(own) and @stops_at(named, own, line)
  }
}

pub type Invalid { pub readonly message: Text }

// Reads a roster in CSV. One bad row refuses all of it, since that row may be someone's end date.
pub fn parse(text: Str, today: Date, confirmed: [EmployeeId] = []) -> Roster {
  claim if succeeds {
    every id: EmployeeId { result.confirmed.has(id) == confirmed.has(id) }
  }

  claim if succeeds {
    last with_plain_padding(given) returned plain
      and given == text
      and last csv.decode<Stint>(read_from, _, _) returned rows
      and read_from == plain
      and result.matches(rows, today)
  }

  check_headings(text)

  options = csv.RecordOptions { trim_cells: true, allow_missing: optional_columns }
  rows = csv.decode<Stint>(with_plain_padding(text), ',', options) catch e {
    fail Invalid { message: "{e}" }
  }

  Roster { ..from_rows(rows, today), confirmed: Set.of(confirmed) }
}

// The decoder only trims spaces and tabs, so this puts a space in place of the no-break spaces
// around a cell. The rest of the text is left as it is, so that a refusal gives the right line.
fn with_plain_padding(text: Str) -> Text {
  var reader = csv.reader(text, ','), changes = List<csv.Change>()
  while reader.next() {
    for column, cell in reader.row {
      if not cell.contains("\u{a0}") { continue }
      changes.push(:set(reader.row_number, column, " {without_padding(cell)}"))
    }
  }

  csv.with_changes(text, csv.Writer.for_programs(','), changes)
}

fn without_padding(cell: Str) -> Str {
  unicode.trim_where(cell, letter => letter is ' ' | '\t' | '\u{a0}')
}

// Under a heading in another case, an optional column would quietly be taken as empty.
fn check_headings(text: Str) {
  var reader = csv.reader(text, ',')
  _ = reader.next() catch e { fail Invalid { message: "{e}" } }
  for cell in reader.row {
    heading = without_padding(cell)
    for column in optional_columns {
      if heading != column and heading.equals_no_case_ascii(column) {
        fail Invalid { message: "the heading {heading} has to be {column}, in lower case" }
      }
    }
  }
}

// The people are just those who have a row, and each is judged by all their own rows and no others.
pub spec fn Roster.matches(self, rows: [Stint], today: Date) -> Bool {
  (every row in rows { @people.has(row.id) }) and every id, person in @people {
    own_rows = rows.filter(row => row.id == id)
    own_rows.size > 0 and person.matches(own_rows, today)
  }
}

fn from_rows(take rows: List<Stint>, today: Date) -> Roster {
  claim if succeeds { result.matches(old rows, today) }

  var histories = Map<EmployeeId, List<Stint>>()
  for at, stint in take rows {
    invariant every id, history in histories {
      id != "" and history.size > 0 and every row in history { row.id == id and row.runs_forward() }
    }

    invariant every id: EmployeeId {
      (histories.get(id) else []) == (old rows)[..at].filter(row => row.id == id)
    }

    check_row(stint)
    histories.get_or_insert(stint.id, []).push(stint)
  }

  var people = Map<EmployeeId, Person>()
  for id, history in histories {
    invariant every done, _ in histories { _rest.has(done) or people.has(done) }
    invariant every done, person in people {
      person.id == done and histories.get(done) is some(own) and person.matches(own, today)
    }

    in_order = history.sorted_by(stint => stint.start)
    if has_overlap(in_order) {
      fail Invalid { message: "{id} has rows whose dates overlap" }
    }

    person = person_on(id, in_order, today)
    proof order_is_ignored(person, in_order, history, today)
    people[id] = person
  }

  Roster { people }
}

fn check_row(stint: Stint) {
  claim if succeeds { stint.id != "" and stint.runs_forward() }

  if stint.id.is_empty() {
    fail Invalid { message: "the row for {stint.given_name} {stint.family_name} has no id" }
  }

  if stint.given_name.is_empty() and stint.family_name.is_empty() {
    fail Invalid { message: "{stint.id} has no name" }
  }

  if stint.end is some(end) and end < stint.start {
    fail Invalid { message: "{stint.id} ends on {end}, before starting on {stint.start}" }
  }
}

fn has_overlap(in_order: [Stint]) -> Bool {
  proved require every stint in in_order { stint.runs_forward() }
  claim result or is_in_sequence(in_order)

  for at in 1..in_order.size {
    end = in_order[at - 1].end else return true
    if in_order[at].start <= end { return true }
  }

  false
}

spec fn Stint.runs_forward(self) -> Bool {
  if @end is some(end) { @start <= end }
}

// Each row is over before any later one starts.
spec fn is_in_sequence(history: [Stint]) -> Bool {
  every at, stint in history {
    stint.runs_forward()
      and every earlier in 0..at { history[earlier].end is some(end) and end < stint.start }
  }
}

// Whether some row covers the day with this number. A claim that only speaks of such days holds
// however they're split into rows.
spec fn works_on(history: [Stint], day: Int) -> Bool {
  any stint in history { is_within(day, stint.start, stint.end) }
}

spec fn is_within(day: Int, start: Date, end: Date?) -> Bool {
  start.day_number() <= day and if end is some(last_day) { day <= last_day.day_number() }
}

// What these rows make of a person. It doesn't depend on their order.
spec fn Person.matches(self, history: [Stint], today: Date) -> Bool {
  opaque

  follows_from(@standing, history, today)
    and @has_breaks_of(history)
    and is_latest_start(@latest_start, history)
    and any stint in history { stint.describes(self) and stint.is_chosen(history, today) }
}

spec fn follows_from(standing: Standing, history: [Stint], today: Date) -> Bool {
  // Nobody counts as having left while any row of theirs has a working day to come.
  has_left = (standing is :left(_)) == every stint in history {
    stint.start <= today and stint.end is some(end) and end < today
  }

  // Someone works here just if a row covers today.
  works_here = (standing is :staying | :leaving(_)) == works_on(history, today.day_number())

  // Someone is staying just if they work here on every day from today on.
  stays = (standing is :staying) == every day: Int {
    if day >= today.day_number() { works_on(history, day) }
  }

  // Otherwise they leave on the eve of the first day that they don't.
  leaves = if standing is :leaving(last_day) {
    today <= last_day
      and (every day in today.day_number()..=last_day.day_number() { works_on(history, day) })
      and not works_on(history, last_day.day_number() + 1)
  }

  has_left and works_here and stays and leaves
}

spec fn Person.has_breaks_of(self, history: [Stint]) -> Bool {
  // Their account is to be kept just if they work here again after their last day.
  comes_back = if @standing is :leaving(last_day) {
    @will_return == any day: Int { day > last_day.day_number() and works_on(history, day) }
  }

  // Someone who has left did so when their last row ended. Their transfer is marked with that day.
  left_on = if @standing is :left(last_day) {
    (any stint in history { stint.end == last_day })
      and every stint in history { stint.end is some(end) and end <= last_day }
  }

  // The roster shows a rehire just if they had stopped working here before this row began.
  is_rehire = @has_worked_here_before == any day: Int {
    day < @start.day_number() and works_on(history, day) and not works_on(history, day + 1)
  }

  // Someone who is yet to start is permanent just if they'll work here on every day from then on.
  will_stay = if @standing is :expected(start) {
    start == @start
      and @is_permanent == every day: Int {
        if day >= start.day_number() { works_on(history, day) }
      }
  }

  comes_back and left_on and is_rehire and will_stay
}

spec fn is_latest_start(day: Date, history: [Stint]) -> Bool {
  (any stint in history { stint.start == day }) and every stint in history { stint.start <= day }
}

// Who is next in line, and so each successor, comes from the row that describes someone.
spec fn Stint.describes(self, person: Person) -> Bool {
  person.given_name == @given_name
    and person.family_name == @family_name
    and person.preferred_username == @preferred_username
    and person.start == @start
    and person.manager == if @manager == @id { none } else { @manager }
    and person.named_successor == if @successor == @id { none } else { @successor }
}

// Whether this is the first row with a working day to come, or else the last row of all.
spec fn Stint.is_chosen(self, history: [Stint], today: Date) -> Bool {
  every other in history {
    if other.end is some(end) and end < today {
      other.start <= @start
    } else {
      @start <= other.start and if @end is some(end) { today <= end }
    }
  }
}

// Describes someone by their current row, or else their next one, or else their last.
fn person_on(id: EmployeeId, history: [Stint], today: Date) -> Person {
  require history.size > 0
  proved require is_in_sequence(history) and every stint in history { stint.id == id }
  claim result.id == id
  claim result.matches(history, today)

  at = history.find_where(stint => not stint.is_over(today)) else (history.size - 1)
  stint = history[at]
  last = last_renewal(history, at)
  prove if history.get(last + 1) is some(next) { works_on(history, next.start.day_number()) }
  person = Person {
    id,
    given_name: stint.given_name,
    family_name: stint.family_name,
    preferred_username: stint.preferred_username,
    manager: if stint.manager == id { none } else { stint.manager },
    named_successor: if stint.successor == id { none } else { stint.successor },
    start: stint.start,
    latest_start: history[history.size - 1].start,
    standing: standing_on(today, stint.start, history[last].end),
    has_worked_here_before: last_renewal(history, 0) < at,
    will_return: last < history.size - 1,
    is_permanent: history[last].end is none,
  }

  // Taking the parts one at a time keeps the proof quick.
  prove stint.describes(person) and stint.is_chosen(history, today)
  prove follows_from(person.standing, history, today)
  prove person.has_breaks_of(history)
  person
}

// Returns the position of the last row that carries on from this one with no day between, or of
// this one if it isn't renewed.
fn last_renewal(history: [Stint], from: Int) -> Int {
  require 0 <= from < history.size
  proved require is_in_sequence(history)
  claim from <= result < history.size
  claim every day: Int {
    if is_within(day, history[from].start, history[result].end) { works_on(history, day) }
  }

  claim if history[result].end is some(end) { not works_on(history, end.day_number() + 1) }

  var at = from
  while at + 1 < history.size and history[at + 1].renews(history[at]) { at += 1 }

  at
}

fn Stint.renews(self, earlier: Stint) -> Bool {
  earlier.end is some(end) and @start.day_number() == end.day_number() + 1
}

fn Stint.is_over(self, today: Date) -> Bool { @end is some(end) and end < today }

fn standing_on(today: Date, start: Date, end: Date?) -> Standing {
  if today < start { return :expected(start) }
  last_day = end else return :staying
  if today <= last_day { :leaving(last_day) } else { :left(last_day) }
}

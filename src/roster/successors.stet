// Walks the line of people after someone, to find who takes over from them and who gets their
// reports.
part of roster

import time { Date }
import ../rules

// Who takes over from someone.
pub type Successor =
  | staying(Person)
  | awaited(person: Person, start: Date)  // was named, and will be staying from that day
  | missing(Vacancy)

pub fn Successor.person(self) -> read Person? {
  if self is :staying(person) | :awaited(person, _) { person } else { none }
}

// Why there's nobody to take over, or to report to.
pub type Vacancy =
  | not_on_roster(EmployeeId)
  | no_manager_above(Person)  // their line followed no name
  | nobody_in_line(Person)    // it followed at least one

// The second is the line as it would be if the roster named no successors.
pub type Line = with_names | managers_only

// Next in line after someone is the person they name, or else their manager.
data Link { id: EmployeeId, is_named: Bool }

fn Person.next_in_line(self, line: Line) -> Link? {
  if line is :with_names and @named_successor is some(id) { return Link { id, is_named: true } }
  Link { id: try @manager, is_named: false }
}

// Returns the first in line after this person who is staying, or is named and will be. There's none
// if the line ends, goes off the roster or runs in a circle before it reaches one.
pub fn Roster.successor(self, person: Person, line: Line = :with_names) -> Successor {
  @walk(person, line).successor
}

// Where someone's line ends, and whom it passes over on the way, in order.
pub data Walk { successor: Successor, passed: Set<EmployeeId> }

// Whether this is the walk along the line after that person.
pub spec fn Roster.is_walk_after(self, walk: Walk, person: Person, line: Line) -> Bool {
  ends_at_stop = every candidate: Person {
    (walk.successor.person() == candidate) == @stops_at(person, candidate, line)
  }

  has_fit_heir = match walk.successor {
    :staying(heir) => heir.standing is :staying
      and @lists(heir)
      and if line is :with_names { rules.honors_name(person, heir, self) }
    :awaited(heir, start) => heir.standing == :expected(start)
    :missing(_) => true
  }

  has_only_passed = every id in walk.passed {
    @people.get(id) is some(other) and @passes_over(person, other, line)
  }

  has_all_passed = every other: Person {
    if walk.successor is :staying(_) and @passes_over(person, other, line) {
      @lists(other) and walk.passed.has(other.id)
    }
  }

  ends_at_stop and has_fit_heir and has_only_passed and has_all_passed
}

pub fn Roster.walk(self, person: Person, line: Line = :with_names) -> Walk {
  claim @is_walk_after(result, person, line)

  var next = person.next_in_line(line), passed = Set<EmployeeId>(), has_followed_name = false
  while next is some(link) {
    // The walk has gone one place along for each person passed, and the line stops at none of them.
    invariant @along(person, passed.size, line) is some(last) and last.next_in_line(line) == next
    invariant every earlier in 0..passed.size {
      @stop_after(@along(person, earlier, line), line) is none
    }

    invariant every id in passed {
      @people.get(id) is some(other) and @passes_over(person, other, line)
    }

    invariant every places in 1..passed.size + 1 {
      @along(person, places, line) is some(other) and @lists(other) and passed.has(other.id)
    }

    // From the person, or anyone passed, the line only leads to those passed and to the next.
    invariant @leads_into(person, passed, next, line)

    if link.is_named { has_followed_name = true }
    reached = @people.get(link.id) else {
      proof never_stops(self, person, passed, next, line)
      if link.is_named {
        return Walk { successor: :missing(:not_on_roster(link.id)), passed }
      }

      break
    }

    prove @along(person, passed.size + 1, line) == reached
    prove @stop_after(@along(person, passed.size, line), line) == @stop_at(link)
    if reached.standing is :staying { return Walk { successor: :staying(reached), passed } }
    if link.is_named and reached.is_permanent and reached.standing is :expected(start) {
      return Walk { successor: :awaited(reached, start), passed }
    }

    // This comes last, since someone who was passed as a manager may yet be reached by name.
    if not passed.add(link.id) { break }
    next = reached.next_in_line(line)
  }

  proof never_stops(self, person, passed, next, line)
  vacancy: Vacancy = if has_followed_name {
    :nobody_in_line(person)
  } else {
    :no_manager_above(person)
  }

  Walk { successor: :missing(vacancy), passed }
}

pub spec fn Roster.is_successor(self, person: Person, candidate: Person) -> Bool {
  @stops_at(person, candidate, :with_names)
}

// Whether the line after that person stops at this candidate, and at nobody earlier.
pub spec fn Roster.stops_at(self, person: Person, candidate: Person, line: Line) -> Bool {
  opaque

  any places: Int {
    places >= 0
      and @stop_after(@along(person, places, line), line) == candidate
      and every earlier in 0..places { @stop_after(@along(person, earlier, line), line) is none }
  }
}

// Whether the line after that person reaches this other one, and doesn't stop with them.
pub spec fn Roster.passes_over(self, person: Person, other: Person, line: Line) -> Bool {
  opaque

  any places: Int {
    places >= 1
      and @along(person, places, line) == other
      and every earlier in 0..places { @stop_after(@along(person, earlier, line), line) is none }
  }
}

// The person who is this many places along the line.
spec fn Roster.along(self, person: Person, places: Int, line: Line) -> Person? {
  if places <= 0 { return person }
  @after(try @along(person, places - 1, line), line)
}

spec fn Roster.after(self, person: Person, line: Line) -> Person? {
  named = if line is :with_names { person.named_successor } else { none }
  @people.get(try (named else person.manager))
}

// Whoever is next in line after this person, if the line stops with them.
spec fn Roster.stop_after(self, person: Person?, line: Line) -> Person? {
  last = try person
  next = try @after(last, line)
  is_named = line is :with_names and last.named_successor is not none
  is_awaited = is_named and next.standing is :expected(_) and next.is_permanent
  if next.standing is :staying or is_awaited { next } else { none }
}

// Who someone should report to in the directory.
pub type Manager = nobody | person(Person) | awaited(person: Person, start: Date) | missing(Vacancy)

// Returns the manager whom the roster names if they work here today, and otherwise their successor.
pub fn Roster.manager_for(self, report: Person) -> Manager {
  proved require @lists(report) and report.is_employed()
  claim if result is :person(manager) {
    manager.standing is :staying
      or (manager.standing is :leaving(_) and report.manager == manager.id)
  }

  claim if result is :person(manager) { @lists(manager) and @should_manage(manager, report) }
  claim every manager: Person {
    if @should_manage(manager, report) { result == :person(manager) }
  }

  claim if result is :nobody { @should_manage(none, report) }
  claim if result is :awaited(_, _) | :missing(_) {
    every manager: Person? { not @should_manage(manager, report) }
  }

  id = report.manager else return :nobody
  named = @people.get(id) else return :missing(:not_on_roster(id))
  if named.is_employed() { return :person(named) }

  // Someone who succeeds their own manager reports to whoever was above that manager, if anyone.
  var successor = @successor(named)
  if successor.person()?.id == report.id and named.manager is not none {
    successor = @successor(named, :managers_only)
  }

  match successor {
    :staying(manager) => if manager.id == report.id { :nobody } else { :person(manager) }
    :awaited(manager, start) => :awaited(manager, start)
    :missing(vacancy) => :missing(vacancy)
  }
}

// A report belongs to the manager whom the roster names, or while they don't work here, to their
// successor. Nobody manages themselves: one who is that successor is at the top if that manager
// was, and otherwise gets the manager that they would if the roster named no successors.
pub spec fn Roster.should_manage(self, manager: Person?, report: Person) -> Bool {
  id = report.manager else return manager is none
  named = @people.get(id) else return false
  if named.standing is :staying | :leaving(_) { return manager == named }

  is_promoted = @people.get(report.id) is some(own) and @is_successor(named, own)
  if is_promoted and named.manager is none { return manager is none }

  line: Line = if is_promoted { :managers_only } else { :with_names }
  match manager {
    some(successor) => successor.standing is :staying
      and successor.id != report.id
      and @stops_at(named, successor, line)
    none => @people.get(report.id) is some(own) and @stops_at(named, own, line)
  }
}

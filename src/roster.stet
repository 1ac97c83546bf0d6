// The staff roster, and where each person on it stands on a given day. Its parts read the CSV,
// judge each person by their rows, and then find who takes over from whom.
part roster/reading, roster/standing, roster/successors, proofs/roster

import time { Date }

// An id stays with one person for life, which is how a rehire is recognized.
pub type EmployeeId = Text

// One row of the roster. `end` is the last working day that it covers, and the person's next row
// may carry on from there.
pub data Stint {
  id: EmployeeId,
  given_name: Text,
  family_name: Text,
  manager: EmployeeId?,
  start: Date,
  end: Date?,
  successor: EmployeeId?,
  preferred_username: Text?,
}

// Rows with no day between them count as one unbroken employment.
pub type Standing =
  | staying                  // works here, and that employment has no end
  | leaving(last_day: Date)  // works here until that day is over
  | expected(start: Date)    // doesn't work here today, but will
  | left(last_day: Date)     // has left, and isn't expected back

pub type Person {
  pub readonly id: EmployeeId,
  pub readonly given_name: Text,
  pub readonly family_name: Text,
  pub readonly preferred_username: Text?,  // as it's written, so it may be invalid
  pub readonly manager: EmployeeId?,
  pub readonly named_successor: EmployeeId?,
  pub readonly start: Date,         // of the row that describes them, which may be a renewal
  pub readonly latest_start: Date,  // of any of their rows
  pub readonly standing: Standing,
  pub readonly has_worked_here_before: Bool,  // with a break between then and this employment
  pub readonly will_return: Bool,  // after a break that follows this employment
  pub readonly is_permanent: Bool,  // this employment has no end, even if it's yet to begin
}

pub fn Person.name(self) -> Text { "{@given_name} {@family_name}".trim() }

pub fn Person.name_and_id(self) -> Text { "{@name()} ({@id})" }

pub fn Person.is_employed(self) -> Bool { @standing is :staying | :leaving(_) }

pub type Roster {
  pub readonly people: Map<EmployeeId, Person>,
  // Whoever runs the command says that this roster is right about these, even if they aren't on it.
  pub readonly confirmed: Set<EmployeeId> = Set(),
}
  claim every id, person in @people { person.id == id and id != "" }

pub fn Roster.find(self, id: EmployeeId?) -> read Person? { @people.get(try id) }

pub spec fn Roster.lists(self, person: Person) -> Bool { @people.get(person.id) == person }

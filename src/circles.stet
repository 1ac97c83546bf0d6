// Finds the people who would be their own manager, through others, if everyone who works here today
// got the manager that the roster works out for them.
import ./roster { EmployeeId, Person, Roster }
import ./rules

pub type Circles { pub readonly staff: read Roster, members: Set<EmployeeId> }
  claim every id, person in @staff.people { @members.has(id) == rules.is_on_circle(person, @staff) }

pub fn Circles.new(staff: Roster) -> Circles {
  claim identical(result.staff, staff)

  var managers = Map<EmployeeId, EmployeeId>()
  for id, person in staff.people {
    if person.is_employed() and staff.manager_for(person) is :person(manager) {
      managers[id] = manager.id
    }
  }

  Circles { staff, members: on_circles(managers) }
}

pub fn Circles.has(self, person: Person) -> Bool {
  proved require @staff.lists(person)
  claim result == rules.is_on_circle(person, @staff)

  @members.has(person.id)
}

// Walks up from each person as far as someone who has been seen before, so nobody is passed twice.
// A walk that stops at someone on its own path has gone round a circle.
fn on_circles(managers: Map<EmployeeId, EmployeeId>) -> Set<EmployeeId> {
  var seen = Set<EmployeeId>(), members = Set<EmployeeId>()
  for first, _ in managers {
    var path = List<EmployeeId>(), next: EmployeeId? = first
    while next is some(id) and seen.add(id) {
      path.push(id)
      next = managers.get(id)
    }

    if next is some(id) and path.find(id) is some(at) { members.extend(path[at..]) }
  }

  members
}

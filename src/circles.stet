// Finds the people who would be their own manager, through others, if everyone who works here today
// got the manager that the roster works out for them.
part proofs/circles

import ./roster { EmployeeId, Person, Roster }
import ./rules

pub type Circles { pub readonly staff: read Roster, members: Set<EmployeeId> }
  claim every id, person in @staff.people { @members.has(id) == rules.is_on_circle(person, @staff) }

pub fn Circles.new(staff: Roster) -> Circles {
  claim identical(result.staff, staff)

  var managers = Map<EmployeeId, EmployeeId>()
  for id, person in staff.people {
    invariant every done, _ in managers { staff.people.has(done) and not _rest.has(done) }
    invariant every done, report in staff.people {
      if not _rest.has(done) { is_entry_for(report, managers.get(done), staff) }
    }

    if person.is_employed() and staff.manager_for(person) is :person(manager) {
      managers[id] = manager.id
    }
  }

  proof has_same_circles(managers, staff)
  Circles { staff, members: on_circles(managers) }
}

pub fn Circles.has(self, person: Person) -> Bool {
  proved require @staff.lists(person)
  claim result == rules.is_on_circle(person, @staff)

  @members.has(person.id)
}

// Walks up from each person as far as someone who has been seen before, so nobody is passed twice.
// A walk that stops at someone on its own path has gone round a circle.
fn on_circles(managers: Map<EmployeeId, EmployeeId>) -> Set<EmployeeId> {
  claim every id: EmployeeId { result.has(id) == comes_round(id, managers) }

  var seen = Set<EmployeeId>(), members = Set<EmployeeId>()
  for first, _ in managers {
    // Everyone above someone who has been seen has been seen too, so no circle is half found.
    invariant is_closed(seen, managers)
    invariant every id, _ in managers { _rest.has(id) or seen.has(id) }
    invariant every id: EmployeeId {
      members.has(id) == (seen.has(id) and comes_round(id, managers))
    }

    spec earlier = seen
    var path = List<EmployeeId>(), next: EmployeeId? = first
    while next is some(id) and not seen.has(id) {
      // The path is a line of managers that no earlier walk has touched.
      invariant is_walk(path, next, earlier, managers)
      invariant every other: EmployeeId {
        seen.has(other) == (earlier.has(other) or path.has(other))
      }

      invariant next == first or seen.has(first)

      seen.add(id)
      path.push(id)
      next = managers.get(id)
    }

    proof circle_is_the_tail(path, next, earlier, managers)
    if next is some(id) and path.find(id) is some(at) { members.extend(path[at..]) }
  }

  members
}

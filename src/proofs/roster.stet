// The lemmas behind the claims in roster.stet.
part of roster

import time { Date }

// Sorting someone's rows doesn't change what they say.
proof fn order_is_ignored(person: Person, a: [Stint], b: [Stint], today: Date) {
  require is_permutation(a, b), person.matches(a, today)
  claim person.matches(b, today)

  permutation_has_same_items(a, b)
  prove every day: Int { works_on(a, day) == works_on(b, day) }
}

// Whoever this link leads to, if the line stops with them.
spec fn Roster.stop_at(self, link: Link) -> Person? {
  reached = try @people.get(link.id)
  is_awaited = link.is_named and reached.standing is :expected(_) and reached.is_permanent
  if reached.standing is :staying or is_awaited { reached } else { none }
}

// The link from the person, and from each one passed, is either spent or the next to be tried.
spec fn Roster.leads_into(
  self,
  person: Person,
  passed: Set<EmployeeId>,
  next: Link?,
  line: Line,
) -> Bool {
  (person.next_in_line(line) == next or @is_spent(person.next_in_line(line), passed))
    and every id in passed {
      @people.get(id) is some(other)
        and (other.next_in_line(line) == next or @is_spent(other.next_in_line(line), passed))
    }
}

// The line doesn't stop at this link, and it leads to nobody new.
spec fn Roster.is_spent(self, next: Link?, passed: Set<EmployeeId>) -> Bool {
  if next is some(link) and @people.has(link.id) { passed.has(link.id) and @stop_at(link) is none }
}

// A walk that has run out, or come round again, has tried every link in the line.
proof fn never_stops(
  staff: Roster,
  person: Person,
  passed: Set<EmployeeId>,
  next: Link?,
  line: Line,
) {
  require staff.leads_into(person, passed, next, line), staff.is_spent(next, passed)
  claim every candidate: Person { not staff.stops_at(person, candidate, line) }

  prove every places: Int {
    staff.stop_after(staff.along(person, places, line), line) is none
  } by {
    stays_among(staff, person, passed, next, line, places)
  }
}

// By induction on the places, the line never gets away from those who were passed.
proof fn stays_among(
  staff: Roster,
  person: Person,
  passed: Set<EmployeeId>,
  next: Link?,
  line: Line,
  places: Int,
) {
  require staff.leads_into(person, passed, next, line), staff.is_spent(next, passed)
  claim if staff.along(person, places, line) is some(reached) {
    staff.is_spent(reached.next_in_line(line), passed)
  }

  if places > 0 { stays_among(staff, person, passed, next, line, places - 1) }
}

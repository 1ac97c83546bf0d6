// The lemmas behind the claims in roster.stet.
part of roster

import time { Date }

// Sorting someone's rows doesn't change what they say.
proof fn order_is_ignored(person: Person, a: [Stint], b: [Stint], today: Date) {
  require is_permutation(a, b), person.matches(a, today)
  claim person.matches(b, today)

  permutation_has_same_items(a, b)
  prove every day: Int { works_on(a, day) == works_on(b, day) }
}

// The person's manager, and that of each one passed, is either passed too or the next to be tried.
spec fn Roster.leads_into(
  self,
  person: Person,
  passed: Set<EmployeeId>,
  next: EmployeeId?,
) -> Bool {
  is_among(person.manager, passed, next) and every id in passed {
    @people.get(id) is some(manager)
      and manager.standing is not :staying
      and is_among(manager.manager, passed, next)
  }
}

spec fn is_among(manager: EmployeeId?, passed: Set<EmployeeId>, next: EmployeeId?) -> Bool {
  manager == next or (manager is some(id) and passed.has(id))
}

// A walk that has run out, or come round again, has met everyone who is above the person.
proof fn nobody_stays_above(
  staff: Roster,
  person: Person,
  passed: Set<EmployeeId>,
  next: EmployeeId?,
) {
  require staff.leads_into(person, passed, next)
  require if next is some(id) { passed.has(id) or not staff.people.has(id) }
  claim every candidate: Person { not staff.is_successor(person, candidate) }

  prove every levels: Int {
    if levels >= 1 { staff.above(person, levels)?.standing != Standing.staying }
  } by {
    stays_among(staff, person, passed, next, levels)
  }
}

// By induction on the levels, the line never gets away from those who were passed.
proof fn stays_among(
  staff: Roster,
  person: Person,
  passed: Set<EmployeeId>,
  next: EmployeeId?,
  levels: Int,
) {
  require staff.leads_into(person, passed, next)
  require if next is some(id) { passed.has(id) or not staff.people.has(id) }
  claim if staff.above(person, levels) is some(reached) {
    is_among(reached.manager, passed, next) and (levels <= 0 or reached.standing is not :staying)
  }

  if levels > 0 { stays_among(staff, person, passed, next, levels - 1) }
}

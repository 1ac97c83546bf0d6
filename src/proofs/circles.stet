// The lemmas behind the claims in circles.stet.
part of circles

type Managers = Map<EmployeeId, EmployeeId>

// Who is this many levels above someone.
spec fn climb(id: EmployeeId, levels: Int, managers: Managers) -> EmployeeId? {
  if levels <= 0 { return id }
  managers.get(try climb(id, levels - 1, managers))
}

spec fn comes_round(id: EmployeeId, managers: Managers) -> Bool {
  opaque

  any levels: Int { levels >= 1 and climb(id, levels, managers) == id }
}

// ## The map says what the roster does

spec fn is_entry_for(report: Person, entry: EmployeeId?, staff: Roster) -> Bool {
  opaque

  (if entry is some(id) { staff.people.has(id) }) and every id, manager in staff.people {
    (entry == id) == (report.is_employed() and staff.should_manage(manager, report))
  }
}

proof fn has_same_circles(managers: Managers, staff: Roster) {
  require every id, report in staff.people { is_entry_for(report, managers.get(id), staff) }
  claim every id, person in staff.people {
    comes_round(id, managers) == rules.is_on_circle(person, staff)
  }

  prove every id, person in staff.people {
    every levels: Int {
      (climb(id, levels, managers) == id) == rules.is_above(person, person, levels, staff)
    }
  } by {
    climbs_the_roster(person, levels, managers, staff)
  }
}

proof fn climbs_the_roster(lower: Person, levels: Int, managers: Managers, staff: Roster) {
  require every id, report in staff.people { is_entry_for(report, managers.get(id), staff) }
  require staff.lists(lower)
  claim if climb(lower.id, levels, managers) is some(id) { staff.people.has(id) }
  claim every id, upper in staff.people {
    (climb(lower.id, levels, managers) == id) == rules.is_above(upper, lower, levels, staff)
  }

  if levels > 0 { climbs_the_roster(lower, levels - 1, managers, staff) }
}

// ## The walks find every circle in the map, and nothing else

spec fn is_closed(ids: Set<EmployeeId>, managers: Managers) -> Bool {
  every id in ids {
    if managers.get(id) is some(manager) { ids.has(manager) }
  }
}

// Each on the path is new, and reports to the one after. The last reports to `next`.
spec fn is_walk(
  path: [EmployeeId],
  next: EmployeeId?,
  earlier: Set<EmployeeId>,
  managers: Managers,
) -> Bool {
  every at, id in path {
    not earlier.has(id)
      and (every before in 0..at { path[before] != id })
      and managers.get(id) == if at + 1 < path.size { path[at + 1] } else { next }
  }
}

// Once a walk has stopped, its circle is the part of its path from the one at whom it stopped.
proof fn circle_is_the_tail(
  path: [EmployeeId],
  next: EmployeeId?,
  earlier: Set<EmployeeId>,
  managers: Managers,
) {
  require is_walk(path, next, earlier, managers), is_closed(earlier, managers)
  require if next is some(id) { earlier.has(id) or path.has(id) }
  require path.size <= 1 << 56
  claim every at, id in path {
    comes_round(id, managers) == any start in 0..=at { path[start] == next }
  }

  prove every at, id in path {
    comes_round(id, managers) == any start in 0..=at { path[start] == next }
  } by {
    if path[..at + 1].find_where(other => other == next) is some(start) {
      follows_path(id, 0, at, path.size - 1, path, next, earlier, managers)
      follows_path(id, path.size - at, start, at, path, next, earlier, managers)
    } else {
      prove every levels: Int {
        if levels >= 1 { climb(id, levels, managers) != id }
      } by {
        only_moves_on(at, levels, path, next, earlier, managers)
      }
    }
  }
}

// A climb that has reached one place on the path goes on to each later one.
proof fn follows_path(
  id: EmployeeId,
  levels: Int,
  from: Int,
  to: Int,
  path: [EmployeeId],
  next: EmployeeId?,
  earlier: Set<EmployeeId>,
  managers: Managers,
) {
  require is_walk(path, next, earlier, managers), levels >= 0, 0 <= from <= to < path.size
  require climb(id, levels, managers) == path[from]
  claim climb(id, levels + to - from, managers) == path[to]

  if to > from {
    follows_path(id, levels, from, to - 1, path, next, earlier, managers)
  }
}

// From before the circle, a climb only reaches those later on the path, or on earlier walks.
proof fn only_moves_on(
  at: Int,
  levels: Int,
  path: [EmployeeId],
  next: EmployeeId?,
  earlier: Set<EmployeeId>,
  managers: Managers,
) {
  require is_walk(path, next, earlier, managers), is_closed(earlier, managers)
  require 0 <= at < path.size, levels >= 1
  require if next is some(id) {
    earlier.has(id) or any later in at + 1..path.size { path[later] == id }
  }

  claim if climb(path[at], levels, managers) is some(id) {
    earlier.has(id) or any later in at + 1..path.size { path[later] == id }
  }

  if levels > 1 { only_moves_on(at, levels - 1, path, next, earlier, managers) }
}

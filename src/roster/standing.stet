// Judges one person by their rows.
part of roster

import time { Date }

// Describes someone by their current row, or else their next one, or else their last.
fn person_on(id: EmployeeId, history: [Stint], today: Date) -> Person {
  require history.size > 0
  proved require is_in_sequence(history) and every stint in history { stint.id == id }
  claim result.id == id
  claim result.matches(history, today)

  at = history.find_where(stint => not stint.is_over(today)) else (history.size - 1)
  stint = history[at]
  last = last_renewal(history, at)
  prove if history.get(last + 1) is some(next) { works_on(history, next.start.day_number()) }
  person = Person {
    id,
    given_name: stint.given_name,
    family_name: stint.family_name,
    preferred_username: stint.preferred_username,
    manager: if stint.manager == id { none } else { stint.manager },
    named_successor: if stint.successor == id { none } else { stint.successor },
    start: stint.start,
    latest_start: history[history.size - 1].start,
    standing: standing_on(today, stint.start, history[last].end),
    has_worked_here_before: last_renewal(history, 0) < at,
    will_return: last < history.size - 1,
    is_permanent: history[last].end is none,
  }

  // Taking the parts one at a time keeps the proof quick.
  prove stint.describes(person) and stint.is_chosen(history, today)
  prove follows_from(person.standing, history, today)
  prove person.has_breaks_of(history)
  person
}

// Returns the position of the last row that carries on from this one with no day between, or of
// this one if it isn't renewed.
fn last_renewal(history: [Stint], from: Int) -> Int {
  require 0 <= from < history.size
  proved require is_in_sequence(history)
  claim from <= result < history.size
  claim every day: Int {
    if is_within(day, history[from].start, history[result].end) { works_on(history, day) }
  }

  claim if history[result].end is some(end) { not works_on(history, end.day_number() + 1) }

  var at = from
  while at + 1 < history.size and history[at + 1].renews(history[at]) { at += 1 }

  at
}

fn Stint.renews(self, earlier: Stint) -> Bool {
  earlier.end is some(end) and @start.day_number() == end.day_number() + 1
}

fn Stint.is_over(self, today: Date) -> Bool { @end is some(end) and end < today }

fn standing_on(today: Date, start: Date, end: Date?) -> Standing {
  if today < start { return :expected(start) }
  last_day = end else return :staying
  if today <= last_day { :leaving(last_day) } else { :left(last_day) }
}

// ## What the claims mean
// These say the same in terms of days and not rows, and never run.

spec fn Stint.runs_forward(self) -> Bool {
  if @end is some(end) { @start <= end }
}

// Each row is over before any later one starts.
spec fn is_in_sequence(history: [Stint]) -> Bool {
  every at, stint in history {
    stint.runs_forward()
      and every earlier in 0..at { history[earlier].end is some(end) and end < stint.start }
  }
}

// Whether some row covers the day with this number. A claim that only speaks of such days holds
// however they're split into rows.
spec fn works_on(history: [Stint], day: Int) -> Bool {
  any stint in history { is_within(day, stint.start, stint.end) }
}

spec fn is_within(day: Int, start: Date, end: Date?) -> Bool {
  start.day_number() <= day and if end is some(last_day) { day <= last_day.day_number() }
}

// What these rows make of a person. It doesn't depend on their order.
spec fn Person.matches(self, history: [Stint], today: Date) -> Bool {
  opaque

  follows_from(@standing, history, today)
    and @has_breaks_of(history)
    and is_latest_start(@latest_start, history)
    and any stint in history { stint.describes(self) and stint.is_chosen(history, today) }
}

spec fn follows_from(standing: Standing, history: [Stint], today: Date) -> Bool {
  // Nobody counts as having left while any row of theirs has a working day to come.
  has_left = (standing is :left(_)) == every stint in history {
    stint.start <= today and stint.end is some(end) and end < today
  }

  // Someone works here just if a row covers today.
  works_here = (standing is :staying | :leaving(_)) == works_on(history, today.day_number())

  // Someone is staying just if they work here on every day from today on.
  stays = (standing is :staying) == every day: Int {
    if day >= today.day_number() { works_on(history, day) }
  }

  // Otherwise they leave on the eve of the first day that they don't.
  leaves = if standing is :leaving(last_day) {
    today <= last_day
      and (every day in today.day_number()..=last_day.day_number() { works_on(history, day) })
      and not works_on(history, last_day.day_number() + 1)
  }

  has_left and works_here and stays and leaves
}

spec fn Person.has_breaks_of(self, history: [Stint]) -> Bool {
  // Their account is to be kept just if they work here again after their last day.
  comes_back = if @standing is :leaving(last_day) {
    @will_return == any day: Int { day > last_day.day_number() and works_on(history, day) }
  }

  // Someone who has left did so when their last row ended. Their transfer is marked with that day.
  left_on = if @standing is :left(last_day) {
    (any stint in history { stint.end == last_day })
      and every stint in history { stint.end is some(end) and end <= last_day }
  }

  // The roster shows a rehire just if they had stopped working here before this row began.
  is_rehire = @has_worked_here_before == any day: Int {
    day < @start.day_number() and works_on(history, day) and not works_on(history, day + 1)
  }

  // Someone who is yet to start is permanent just if they'll work here on every day from then on.
  will_stay = if @standing is :expected(start) {
    start == @start
      and @is_permanent == every day: Int {
        if day >= start.day_number() { works_on(history, day) }
      }
  }

  comes_back and left_on and is_rehire and will_stay
}

spec fn is_latest_start(day: Date, history: [Stint]) -> Bool {
  (any stint in history { stint.start == day }) and every stint in history { stint.start <= day }
}

// Who is next in line, and so each successor, comes from the row that describes someone.
spec fn Stint.describes(self, person: Person) -> Bool {
  person.given_name == @given_name
    and person.family_name == @family_name
    and person.preferred_username == @preferred_username
    and person.start == @start
    and person.manager == if @manager == @id { none } else { @manager }
    and person.named_successor == if @successor == @id { none } else { @successor }
}

// Whether this is the first row with a working day to come, or else the last row of all.
spec fn Stint.is_chosen(self, history: [Stint], today: Date) -> Bool {
  every other in history {
    if other.end is some(end) and end < today {
      other.start <= @start
    } else {
      @start <= other.start and if @end is some(end) { today <= end }
    }
  }
}

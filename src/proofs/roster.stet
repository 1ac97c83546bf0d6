// The lemmas behind the claims in roster.stet.
part of roster

import time { Date }

// Sorting someone's rows doesn't change what they say.
proof fn order_is_ignored(person: Person, a: [Stint], b: [Stint], today: Date) {
  require is_permutation(a, b), person.matches(a, today)
  claim person.matches(b, today)

  permutation_has_same_items(a, b)
  prove every day: Int { works_on(a, day) == works_on(b, day) }
}

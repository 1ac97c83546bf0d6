// Finds the accounts that have no employee id, and may be those of newcomers or of leavers.
import unicode
import ./directory { Account, Username }
import ./roster { EmployeeId, Person, Roster }
import ./rules
import ./usernames

// Each map gives the first account by username that has that key.
pub type Lookalikes {
  pub readonly listed: read Map<Username, Account>,
  by_name: Map<Text, Username>,
  by_username: Map<Text, Username>,
}
  claim every _, account in @listed {
    if rules.has_no_id(account) {
      @by_name.has(name_key(account.name)) and @by_username.has(account.username.lower_ascii())
    }
  }

pub fn Lookalikes.new(listed: Map<Username, Account>) -> Lookalikes {
  claim identical(result.listed, listed)

  var by_name = Map<Text, Username>(), by_username = Map<Text, Username>()
  for _, account in listed {
    invariant every username, done in listed {
      if rules.has_no_id(done) and not _rest.has(username) {
        by_name.has(name_key(done.name)) and by_username.has(done.username.lower_ascii())
      }
    }

    if account.employee_id is some(id) and not id.is_empty() { continue }
    keep_first(edit by_name, name_key(account.name), account.username)
    keep_first(edit by_username, account.username.lower_ascii(), account.username)
  }

  Lookalikes { listed, by_name, by_username }
}

fn keep_first(edit firsts: Map<Text, Username>, key: Str, username: Username) {
  edit first = firsts.get_or_insert(key, username)
  if username < first { first = username }
}

// Returns the first account by username that looks like this person's, unless they're confirmed.
pub fn Lookalikes.first_for(self, person: Person, staff: Roster) -> Username? {
  claim if result is none {
    staff.confirmed.has(person.id) or rules.has_no_lookalike(person, @listed)
  }

  if staff.confirmed.has(person.id) { return none }

  with_name = @by_name.get(name_key(person.name()))
  with_username = @by_username.get(usernames.stem(person.given_name, person.family_name))
  if with_name is some(a) and with_username is some(b) and b < a { return b }
  with_name else with_username
}

// The leavers who aren't confirmed. Each map gives the first on the roster who has that key, and
// their place among them.
pub type Departed {
  pub readonly staff: read Roster,
  by_name: Map<Text, (Int, EmployeeId)>,
  by_username: Map<Text, (Int, EmployeeId)>,
}
  claim every id, person in @staff.people {
    if person.standing is :left(_) and not @staff.confirmed.has(id) {
      @by_name.has(name_key(person.name()))
        and @by_username.has(usernames.stem(person.given_name, person.family_name))
    }
  }

pub fn Departed.new(staff: Roster) -> Departed {
  claim identical(result.staff, staff)

  var by_name = Map<Text, (Int, EmployeeId)>(), by_username = Map<Text, (Int, EmployeeId)>()
  var place = 0
  for id, person in staff.people {
    invariant every done, leaver in staff.people {
      if leaver.standing is :left(_) and not staff.confirmed.has(done) and not _rest.has(done) {
        by_name.has(name_key(leaver.name()))
          and by_username.has(usernames.stem(leaver.given_name, leaver.family_name))
      }
    }

    if person.standing is not :left(_) or staff.confirmed.has(id) { continue }
    _ = by_name.get_or_insert(name_key(person.name()), (place, id))
    _ = by_username.get_or_insert(
      usernames.stem(person.given_name, person.family_name),
      (place, id),
    )
    place += 1
  }

  Departed { staff, by_name, by_username }
}

// Returns the first of them whose account this looks like.
pub fn Departed.first_for(self, account: Account) -> read Person? {
  claim if result is none { not rules.may_be_a_leavers(account, @staff) }

  if account.employee_id is some(id) and not id.is_empty() { return none }

  with_name = @by_name.get(name_key(account.name))
  with_username = @by_username.get(account.username.lower_ascii())
  if with_name is some(a) and with_username is some(b) and b < a { return @staff.people[b.1] }
  @staff.people[(try (with_name else with_username)).1]
}

// Names that differ only in case have the same key. Unicode's own key leaves out Turkish and
// Azerbaijani, where the capital of i is İ and that of ı is I.
pub fn name_key(name: Str) -> Text {
  unicode.name_key(name).replace("i\u{307}", "i").replace("ı", "i")
}

expect name_key("ƏLİ IŞIK") == name_key("Əli Işık")
expect name_key("STRAUSS") == name_key("Strauß")

// Finds the accounts that have no employee id, and may be those of newcomers or of leavers.
import unicode
import ./directory { Account, Username }
import ./roster { Person, Roster }
import ./rules
import ./usernames

// An account looks like a person's if they have either of these in common.
data Keys { name: Text, username: Text }

fn keys_of_person(person: Person) -> Keys {
  Keys {
    name: name_key(person.name()),
    username: usernames.stem(person.given_name, person.family_name),
  }
}

// An account that has an employee id is that person's, and looks like nobody else's.
fn keys_of_account(account: Account) -> Keys? {
  if account.employee_id is some(id) and not id.is_empty() { return none }
  Keys { name: name_key(account.name), username: account.username.lower_ascii() }
}

// Keeps the first item, in the items' own order, that has each key.
type Index<T> { by_name: Map<Text, T> = Map(), by_username: Map<Text, T> = Map() }

// The claims have their own spelling of the keys, so that a slip in the one above would show.
spec fn Index.has_account(self, account: Account) -> Bool {
  @by_name.has(name_key(account.name)) and @by_username.has(account.username.lower_ascii())
}

spec fn Index.has_person(self, person: Person) -> Bool {
  @by_name.has(name_key(person.name()))
    and @by_username.has(usernames.stem(person.given_name, person.family_name))
}

fn Index.add<T: Ordered + Copy>(edit self, keys: Keys, item: T) {
  from item

  keep_first(edit @by_name, keys.name, item)
  keep_first(edit @by_username, keys.username, item)
}

fn keep_first<T: Ordered + Copy>(edit firsts: Map<Text, T>, key: Str, item: T) {
  from item

  edit first = firsts.get_or_insert(key, item)
  if item < first { first = item }
}

// Returns the first item that has either key.
fn Index.first_like<T: Ordered + Copy>(self, keys: Keys) -> T? {
  with_name = @by_name.get(keys.name)
  with_username = @by_username.get(keys.username)
  if with_name is some(a) and with_username is some(b) and b < a { return b }
  with_name else with_username
}

pub type Lookalikes {
  pub readonly staff: read Roster,
  pub readonly listed: read Map<Username, Account>,
  accounts: Index<Username>,  // those with no employee id
  leavers: Index<Int>,        // those who aren't confirmed, by their position on the roster
}
  claim every _, account in @listed {
    if rules.has_no_id(account) { @accounts.has_account(account) }
  }
  claim every id, person in @staff.people {
    if person.standing is :left(_) and not @staff.confirmed.has(id) { @leavers.has_person(person) }
  }

pub fn Lookalikes.new(staff: Roster, listed: Map<Username, Account>) -> Lookalikes {
  claim identical(result.staff, staff) and identical(result.listed, listed)

  var accounts = Index<Username> {}
  for _, account in listed {
    invariant every username, done in listed {
      if rules.has_no_id(done) and not _rest.has(username) { accounts.has_account(done) }
    }

    if keys_of_account(account) is some(keys) { accounts.add(keys, account.username) }
  }

  var leavers = Index<Int> {}, position = 0
  for id, person in staff.people {
    invariant every done, leaver in staff.people {
      if leaver.standing is :left(_) and not staff.confirmed.has(done) and not _rest.has(done) {
        leavers.has_person(leaver)
      }
    }

    if person.standing is :left(_) and not staff.confirmed.has(id) {
      leavers.add(keys_of_person(person), position)
    }

    position += 1
  }

  Lookalikes { staff, listed, accounts, leavers }
}

// Returns the first account by username that looks like this person's, unless they're confirmed.
pub fn Lookalikes.account_like(self, person: Person) -> Username? {
  claim if result is none {
    @staff.confirmed.has(person.id) or rules.has_no_lookalike(person, @listed)
  }

  if @staff.confirmed.has(person.id) { return none }
  @accounts.first_like(keys_of_person(person))
}

// Returns the first leaver on the roster whose account this looks like, and who isn't confirmed.
pub fn Lookalikes.leaver_like(self, account: Account) -> read Person? {
  claim if result is none { not rules.may_be_a_leavers(account, @staff) }

  position = try @leavers.first_like(try keys_of_account(account))
  @staff.people.value_at(position)
}

// Names that differ only in case have the same key. Unicode's own key leaves out Turkish and
// Azerbaijani, where the capital of i is İ and that of ı is I.
pub fn name_key(name: Str) -> Text {
  unicode.name_key(name).replace("i\u{307}", "i").replace("ı", "i")
}

expect name_key("ƏLİ IŞIK") == name_key("Əli Işık")
expect name_key("STRAUSS") == name_key("Strauß")

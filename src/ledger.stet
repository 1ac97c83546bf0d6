// What has to be remembered after the directory or the roster has forgotten it: whose each username
// is, which accounts there were or may be, who got each leaver's documents, and when each person's
// latest row starts.
import json { Json }
import time { Date }
import ./directory { Account, Transfer, Username }
import ./roster { EmployeeId, Person, Roster }
import ./rules
import ./usernames

// A username is `retired` if it was seen with no employee, or with two. Nobody is given it again.
pub type Owner = employee(EmployeeId) | retired

pub data Handover { last_day: Date, to: Username }

// An account as the directory has shown it, with the username in its own case.
pub data Sighting { username: Username, employee_id: EmployeeId? }

pub type Ledger {
  // Every username that was ever seen or reserved, in lower case.
  owners: Map<Username, Owner>,
  // The username that was last seen on each person's account, or reserved for them as their usual
  // one. A reserved one may never have had an account.
  latest: Map<EmployeeId, Username>,
  // Each person's last confirmed transfer. This is only for the report, and decides nothing.
  handovers: Map<EmployeeId, Handover>,
  // The latest start date that any sync has seen on each person's rows.
  pub readonly latest_starts: Map<EmployeeId, Date> = Map(),
  // The accounts that have been seen, and aren't known to be gone. See view.stet.
  pub readonly expected: Set<Sighting> = Set(),
  // The username of each unsettled creation: one that may have worked, and whose account hasn't
  // been seen.
  pub readonly creations: Map<EmployeeId, Username> = Map(),
}
  claim every method { @keeps(old self) }

pub Ledger is Json { is_saved = true }

// No username is forgotten, or passes to someone else.
pub spec fn Ledger.keeps(self, earlier: Ledger) -> Bool {
  every username, owner in earlier.owners {
    @owners.get(username) == owner or @owners.get(username) == Owner.retired
  }
}

pub spec fn Ledger.is_same_but_for_creations(self, other: Ledger) -> Bool {
  identical(self, Ledger { ..other, creations: @creations })
}

// Each person's date is the later of the earlier ledger's and this roster's, unless it's confirmed.
pub spec fn Ledger.has_starts(self, earlier: Ledger, staff: Roster) -> Bool {
  every id: EmployeeId {
    on_roster = staff.people.get(id)?.latest_start
    @latest_starts.get(id) == later_of(earlier.latest_starts.get(id), on_roster)
      or (staff.confirmed.has(id) and @latest_starts.get(id) == on_roster)
  }
}

spec fn later_of(first: Date?, second: Date?) -> Date? {
  a = first else return second
  b = second else return first
  if a < b { b } else { a }
}

// Only the person who has this account could be given its username.
pub spec fn Ledger.has_seen(self, account: Account) -> Bool {
  @owners.get(account.username.lower_ascii()) is some(owner)
    and (owner is :retired or (owner is :employee(id) and account.employee_id == id))
}

// The usernames that this account points to are taken, so they can't be invented for anyone.
pub spec fn Ledger.has_names_in(self, account: Account) -> Bool {
  (if account.manager is some(manager) { @owners.has(manager.lower_ascii()) })
    and if account.transfer is some(transfer) { @owners.has(transfer.to.lower_ascii()) }
}

// A username that can be given to someone was never recorded as anyone else's, and no account
// that was seen with it was anyone else's, whatever its case.
pub proof fn no_second_holder(ledger: Ledger, username: Username, id: EmployeeId) {
  require ledger.belongs_to(username, id)
  claim every earlier: Ledger {
    if ledger.keeps(earlier) and earlier.owners.has(username) { earlier.belongs_to(username, id) }
  }

  claim every account: Account {
    if ledger.has_seen(account) and account.username.lower_ascii() == username {
      account.employee_id == id
    }
  }
}

pub fn Ledger.empty() -> Ledger { Ledger { owners: Map(), latest: Map(), handovers: Map() } }

pub fn Ledger.belongs_to(self, username: Str, id: EmployeeId) -> Bool {
  // The claim on creating accounts relies on this.
  claim result == (@owners.get(username) == Owner.employee(id))

  @owners.get(username) is some(:employee(owner)) and owner == id
}

// Returns whose this username is, whatever its case, unless it's unknown or retired.
pub fn Ledger.only_holder(self, username: Str) -> EmployeeId? {
  claim every id: EmployeeId { (result == id) == @belongs_to(username.lower_ascii(), id) }

  if @owners.get(username.lower_ascii()) is some(:employee(id)) { id } else { none }
}

// Returns the username that was last seen or reserved for this person, if it has only ever been
// theirs. It takes no notice of any preference.
pub fn Ledger.latest_username(self, id: EmployeeId) -> Username? {
  username = try @latest.get(id)
  if @belongs_to(username, id) { username } else { none }
}

// Returns the username to create this person's account with. For someone who prefers one, it's that
// or none, and never their latest in its place.
pub fn Ledger.preferred_or_latest_username(self, person: Person) -> Username? {
  claim if result is some(username) {
    @belongs_to(username, person.id) and rules.may_name(person, username)
  }

  field = person.preferred_username else return @latest_username(person.id)
  username = try usernames.preferred(field)
  if @belongs_to(username, person.id) { username } else { none }
}

// Records that this person's account may have been created. An earlier note is never replaced.
pub fn Ledger.note_creation(edit self, person: Person) {
  if @preferred_or_latest_username(person) is some(username) {
    _ = @creations.get_or_insert(person.id, username)
  }
}

pub fn Ledger.last_handover(self, id: EmployeeId) -> read Handover? { @handovers.get(id) }

pub fn Ledger.remember_starts(edit self, staff: Roster) {
  claim @has_starts(old self, staff)

  for id, person in staff.people {
    invariant every other: EmployeeId {
      done = if _rest.has(other) { none } else { staff.people.get(other) }
      @latest_starts.get(other) == later_of((old @latest_starts).get(other), done?.latest_start)
    }

    if @latest_starts.get(id) is some(seen) and seen >= person.latest_start { continue }
    @latest_starts[id] = person.latest_start
  }
}

// Forgets the dates that earlier rosters gave the people who are confirmed, and any unsettled
// creations of theirs.
pub fn Ledger.forget_confirmed(edit self, staff: Roster) {
  claim every id: EmployeeId {
    @latest_starts.get(id)
      == if staff.confirmed.has(id) {
        staff.people.get(id)?.latest_start
      } else {
        (old @latest_starts).get(id)
      }
  }

  for id in staff.confirmed {
    _ = @creations.swap_remove(id)
    if staff.people.get(id) is some(person) {
      @latest_starts[id] = person.latest_start
    } else {
      _ = @latest_starts.swap_remove(id)
    }
  }
}

// If this person seems to have left, returns when a later row of theirs began that a sync has seen.
pub fn Ledger.lost_row(self, person: Person) -> Date? {
  :left(last_day) = person.standing else return none
  start = try @latest_starts.get(person.id)
  if start > last_day { start } else { none }
}

pub fn Ledger.stop_expecting(edit self, accounts: Set<Sighting>) {
  for seen in accounts { _ = @expected.swap_remove(seen) }
}

// Expects the accounts that an earlier run may have seen and not recorded. A run may be killed just
// after it creates one, and an older version didn't record which usernames have accounts.
//
// That version's ledger loads with nothing expected, but so does one that has seen no account yet,
// or whose accounts are all gone. It's safe to treat them alike: to expect an account that isn't
// there only makes the run list the accounts once more, after which it's no longer expected.
pub fn Ledger.expect_unrecorded(edit self) {
  if @expected.is_empty() {
    for username, owner in @owners {
      @expected.add(Sighting {
        username,
        employee_id: if owner is :employee(id) { id } else { none },
      })
    }
  }

  for id, username in @creations { @expected.add(Sighting { username, employee_id: id }) }
}

// Records an account that the directory has, whoever made it.
pub fn Ledger.observe(edit self, account: Account) {
  claim @has_seen(account)

  @expected.add(Sighting { username: account.username, employee_id: account.employee_id })
  @settle_creations(account)  // This asks whose the username was, which the next line may change.
  @record_owner(account)
  @record_handover(account)
}

// A creation is settled by its account, even one that has since been renamed or given another id.
fn Ledger.settle_creations(edit self, account: Account) {
  if account.employee_id is some(id) { _ = @creations.swap_remove(id) }
  if @only_holder(account.username) is some(id) and @creations.get(id) == account.username {
    _ = @creations.swap_remove(id)
  }
}

fn Ledger.record_owner(edit self, account: Account) {
  username = account.username.lower_ascii()
  if account.employee_id is some(id) and (not @owners.has(username) or @belongs_to(username, id)) {
    @owners[username] = :employee(id)
    @latest[id] = username
  } else {
    @owners[username] = :retired
  }
}

fn Ledger.record_handover(edit self, account: Account) {
  if account.employee_id is some(id)
      and account.transfer is some(Transfer { state: :confirmed, last_day: some(last_day), to, .. })
      and account.documents == 0 {
    @handovers[id] = Handover { last_day, to }
  }
}

// Records all of the directory's accounts. If one points to a username that's new and isn't among
// them, that was someone's whose account is gone.
pub fn Ledger.observe_all(edit self, listed: Map<Username, Account>) {
  claim every _, account in listed { @has_seen(account) and @has_names_in(account) }

  for _, account in listed {
    invariant every username, done in listed { _rest.has(username) or @has_seen(done) }

    @observe(account)
  }

  for _, account in listed {
    invariant every username, done in listed {
      @has_seen(done) and (_rest.has(username) or @has_names_in(done))
    }

    if account.manager is some(manager) { @retire_if_new(manager) }
    if account.transfer is some(transfer) { @retire_if_new(transfer.to) }
  }
}

fn Ledger.retire_if_new(edit self, username: Str) {
  _ = @owners.get_or_insert(username.lower_ascii(), :retired)
}

// Reserves each free username that these people prefer. It then invents one for each who prefers
// none and has none: ada.king, then ada.king2, and so on.
pub fn Ledger.reserve_usernames(edit self, people: [Person]) {
  // A valid username that's free, and that any of them prefers, goes to one who does.
  claim every person in people { @has_heeded(person, people, old self) }

  var numbers = Map<Text, Int>()
  for at, person in people {
    invariant @keeps(old self)
    invariant every done in people[..at] { @has_heeded(done, people, old self) }
    invariant every taken, _ in @owners { (old @owners).has(taken) or @has_granted(taken, people) }

    field = person.preferred_username else continue
    username = usernames.preferred(field) else continue
    if @owners.has(username) { continue }

    // Unless they'd have been given it anyway, it only becomes their latest once its account is
    // seen. So a preference that the directory refuses can be taken back.
    if @latest_username(person.id) is none and username == @first_free(person, edit numbers) {
      @latest[person.id] = username
    }

    @owners[username] = :employee(person.id)
  }

  for person in people {
    invariant @keeps(old self) and every done in people { @has_heeded(done, people, old self) }

    if person.preferred_username is not none or @latest_username(person.id) is not none { continue }

    username = @first_free(person, edit numbers)
    @owners[username] = :employee(person.id)
    @latest[person.id] = username
  }
}

spec fn Ledger.has_heeded(self, person: Person, people: [Person], earlier: Ledger) -> Bool {
  if person.preferred_username is some(field) and rules.is_valid_username(field) {
    earlier.owners.has(field.lower_ascii()) or @has_granted(field.lower_ascii(), people)
  }
}

spec fn Ledger.has_granted(self, username: Username, people: [Person]) -> Bool {
  any person in people {
    person.preferred_username is some(field)
      and field.lower_ascii() == username
      and @owners.get(username) == Owner.employee(person.id)
  }
}

// `numbers` remembers where each search stopped, which keeps many people with one stem from being
// slow.
fn Ledger.first_free(self, person: Person, edit numbers: Map<Text, Int>) -> Username {
  claim not @owners.has(result)

  stem = usernames.stem(person.given_name, person.family_name)
  edit number = numbers.get_or_insert(stem, 1)
  while @owners.has(numbered(stem, number)) { number += 1 }
  numbered(stem, number)
}

fn numbered(stem: Str, number: Int) -> Username {
  if number == 1 { stem } else { "{stem}{number}" }
}

// What has to be true of each change to the directory. These never run, and are kept apart from the
// code that plans changes. Each `may_` rule is a `proved require` of the function that sends it.
import time { Date }
import ./accounts { Member }
import ./directory { Account, Transfer, Username }
import ./ledger { Ledger }
import ./lookalikes { name_key }
import ./roster { Person, Roster }
import ./steps { Action }
import ./usernames

// A new account can sign in, so it's only made for someone who works here today.
pub spec fn may_create(person: Person) -> Bool { person.standing is :staying | :leaving(_) }

// Someone who prefers a username gets no other, and gets no account while it's invalid.
pub spec fn may_name(person: Person, username: Username) -> Bool {
  if person.preferred_username is some(field) {
    is_valid_username(field) and username == field.lower_ascii()
  }
}

pub spec fn is_valid_username(field: Str) -> Bool {
  field.size > 0
    and field.bytes[0] is 'a'..='z' | 'A'..='Z'
    and every byte in field.bytes { byte is 'a'..='z' | 'A'..='Z' | '0'..='9' | '.' | '-' | '_' }
}

// Nobody who works here today is locked out.
pub spec fn may_block(member: Member) -> Bool { member.person.standing is :expected(_) | :left(_) }

// Only someone who works here today is let in, and never over an administrator's suspension.
pub spec fn may_unblock(member: Member) -> Bool {
  member.person.standing is :staying | :leaving(_) and member.account.sign_in is :blocked
}

// Nothing is handed to someone who is leaving, has left or hasn't started, or who can't sign in.
pub spec fn may_receive(successor: Member) -> Bool {
  successor.person.standing is :staying and successor.account.sign_in is :allowed
}

// Any other manager only gets a report if the roster itself says so, and not once they've left.
pub spec fn may_manage(manager: Member, report: Member) -> Bool {
  may_receive(manager)
    or (manager.person.standing is :staying | :leaving(_)
      and report.person.manager == manager.person.id)
}

// Documents are only taken from someone who has left, and who can't sign in to make more.
pub spec fn may_transfer(leaver: Member, last_day: Date, successor: Member) -> Bool {
  leaver.person.standing == :left(last_day)
    and leaver.account.sign_in is not :allowed
    and may_receive(successor)
}

// An administrator's transfer is never canceled. Only this command's are marked with a last day.
pub spec fn may_cancel(from: Account, transfer: Transfer) -> Bool {
  from.transfer == transfer and transfer.state is :running and transfer.last_day is not none
}

// An account is never deleted until its transfer is confirmed and it owns exactly zero documents.
// A transfer from an earlier time that the same person left doesn't count.
pub spec fn may_delete(leaver: Member) -> Bool {
  leaver.person.standing is :left(last_day)
    and leaver.account.transfer is some(transfer)
    and transfer.state is :confirmed
    and transfer.last_day == last_day
    and leaver.account.documents == 0
}

pub spec fn allow(action: Action) -> Bool {
  match action {
    :create(person) => may_create(person)
    :set_name(_) => true
    :block(member) => may_block(member)
    :unblock(member) => may_unblock(member)
    :set_manager(_, none) => true
    :set_manager(report, some(manager)) => may_manage(manager, report)
    :hand_over(_, successor) => may_receive(successor)
    :start_transfer(leaver, last_day, successor) => may_transfer(leaver, last_day, successor)
    :cancel_transfer(from, transfer) => may_cancel(from, transfer)
    :delete(leaver) => may_delete(leaver)
  }
}

// ## Against the roster and the directory
// The rules above can be told from a change alone. These say that it's the right change for this
// roster and these accounts, and main.stet claims them of each call that's sent.

pub spec fn fits(
  action: Action,
  staff: Roster,
  listed: Map<Username, Account>,
  ledger: Ledger,
) -> Bool {
  opaque

  match action {
    :create(person) => staff.lists(person)
      and has_no_account(person, listed)
      and (staff.confirmed.has(person.id) or has_no_lookalike(person, listed))
      and has_no_other_creation(person, ledger)
    :set_name(member) | :block(member) | :unblock(member) => is_current(member, staff, listed)
    :set_manager(report, manager) => is_current(report, staff, listed)
      and report.person.standing is :staying | :leaving(_)
      and (if manager is some(chosen) { is_current(chosen, staff, listed) })
      and staff.should_manage(manager?.person, report.person)
      and if manager is some(chosen) and chosen.person.id != report.person.manager {
        not is_on_circle(report.person, staff)
      }
    :hand_over(report, successor) => listed.get(report.username) == report
      and not works_here(report, staff)
      and is_current(successor, staff, listed)
      and last_manager_of(report, staff, listed, ledger) is some(leaver)
      and leaver.standing is :left(_)
      and staff.is_successor(leaver, successor.person)
    :start_transfer(leaver, _, successor) => is_current(leaver, staff, listed)
      and is_current(successor, staff, listed)
      and staff.is_successor(leaver.person, successor.person)
      and honors_name(leaver.person, successor.person, staff)
      and has_no_lost_row(leaver.person, ledger)
      and passes_no_lost_row(leaver.person, staff, ledger)
    :cancel_transfer(from, transfer) =>
      listed.get(from.username) == from and not is_right(from, transfer, staff, listed)
    :delete(leaver) => is_current(leaver, staff, listed)
      and is_unneeded(leaver.account, listed)
      and has_no_lost_row(leaver.person, ledger)
  }
}

// Nobody gets a leaver's documents in place of the person whom the leaver names, unless the roster
// has that person, and shows an end to their employment. This doesn't rely on how a line is walked.
pub spec fn honors_name(leaver: Person, recipient: Person, staff: Roster) -> Bool {
  id = leaver.named_successor else return true
  named = staff.people.get(id) else return false
  recipient == named
    or named.standing is :leaving(_) | :left(_)
    or (named.standing is :expected(_) and not named.is_permanent)
}

// Whether they'd be their own manager, directly or through others, if everyone who works here today
// had the manager that they should.
pub spec fn is_on_circle(person: Person, staff: Roster) -> Bool {
  opaque

  any levels: Int { levels >= 1 and is_above(person, person, levels, staff) }
}

pub spec fn is_above(upper: Person, lower: Person, levels: Int, staff: Roster) -> Bool {
  if levels <= 0 { return upper == lower }

  any _, middle in staff.people {
    is_above(middle, lower, levels - 1, staff)
      and middle.standing is :staying | :leaving(_)
      and staff.should_manage(upper, middle)
  }
}

// No sync has seen a row of theirs that starts after the day on which they now seem to have left.
pub spec fn has_no_lost_row(person: Person, ledger: Ledger) -> Bool {
  if person.standing is :left(last_day) and ledger.latest_starts.get(person.id) is some(start) {
    start <= last_day
  }
}

// Nobody whom the leaver's documents would go past has lost a row, and so may be staying after all.
pub spec fn passes_no_lost_row(leaver: Person, staff: Roster, ledger: Ledger) -> Bool {
  every other: Person {
    if staff.passes_over(leaver, other, :with_names) { has_no_lost_row(other, ledger) }
  }
}

// Whether this account can sign in, although its owner was on an earlier roster and isn't on this,
// or it may be a leaver's.
pub spec fn is_at_large(account: Account, staff: Roster, ledger: Ledger) -> Bool {
  has_vanished =
    account.employee_id is some(id) and ledger.latest_starts.has(id) and not staff.people.has(id)
  account.sign_in is :allowed and (has_vanished or may_be_a_leavers(account, staff))
}

pub spec fn may_be_a_leavers(account: Account, staff: Roster) -> Bool {
  any id, person in staff.people {
    person.standing is :left(_) and not staff.confirmed.has(id) and looks_like(account, person)
  }
}

pub spec fn has_any_at_large(
  staff: Roster,
  listed: Map<Username, Account>,
  ledger: Ledger,
) -> Bool {
  any _, account in listed { is_at_large(account, staff, ledger) }
}

// No account reports to this one, and no documents are on their way to it.
pub spec fn is_unneeded(account: Account, listed: Map<Username, Account>) -> Bool {
  (every _, other in listed { other.manager != account.username })
    and not accounts.is_recipient(account.username, listed)
}

// Nobody is given a second account.
pub spec fn has_no_account(person: Person, listed: Map<Username, Account>) -> Bool {
  every _, account in listed { account.employee_id != person.id }
}

// No account may have been created for them under another username than the one they'd get now.
pub spec fn has_no_other_creation(person: Person, ledger: Ledger) -> Bool {
  if ledger.creations.get(person.id) is some(unsettled) {
    ledger.preferred_or_latest_username(person) == unsettled
  }
}

pub spec fn has_no_lookalike(person: Person, listed: Map<Username, Account>) -> Bool {
  every _, account in listed { not looks_like(account, person) }
}

// Whether it has no id, and has their name, or the username that it gives before any number.
pub spec fn looks_like(account: Account, person: Person) -> Bool {
  has_no_id(account)
    and (name_key(account.name) == name_key(person.name())
      or account.username.lower_ascii() == usernames.stem(person.given_name, person.family_name))
}

pub spec fn has_no_id(account: Account) -> Bool { account.employee_id is none | some("") }

// Whether a transfer goes from someone who has left to an account of their successor's, who isn't
// still waited for.
pub spec fn is_right(
  from: Account,
  transfer: Transfer,
  staff: Roster,
  listed: Map<Username, Account>,
) -> Bool {
  owner_of(from, staff) is some(leaver)
    and leaver.standing is :left(_)
    and listed.get(transfer.to) is some(to)
    and owner_of(to, staff) is some(recipient)
    and recipient.standing is :staying
    and staff.is_successor(leaver, recipient)
}

// The person is the roster's and the account is the directory's, and not made-up ones.
pub spec fn is_current(member: Member, staff: Roster, listed: Map<Username, Account>) -> Bool {
  staff.lists(member.person) and listed.get(member.account.username) == member.account
}

// The person on the roster to whose account this one reports.
pub spec fn manager_of(report: Account, staff: Roster, listed: Map<Username, Account>) -> Person? {
  owner_of(try listed.get(try report.manager), staff)
}

// The same, or if that account is gone, the only person who ever had it.
pub spec fn last_manager_of(
  report: Account,
  staff: Roster,
  listed: Map<Username, Account>,
  ledger: Ledger,
) -> Person? {
  username = try report.manager
  if listed.has(username) { return manager_of(report, staff, listed) }
  staff.people.get(try ledger.only_holder(username))
}

pub spec fn works_here(account: Account, staff: Roster) -> Bool {
  owner_of(account, staff)?.standing is some(:staying | :leaving(_))
}

pub spec fn owner_of(account: Account, staff: Roster) -> Person? {
  staff.people.get(try account.employee_id)
}

// Compares the roster with the directory. Every step's progress is worked out afresh from what the
// directory shows, so a run that was cut short leaves nothing to recover.
import time { Date }
import ./accounts { Accounts, Member }
import ./circles { Circles }
import ./directory { Account }
import ./leavers
import ./ledger { Ledger }
import ./lookalikes { Lookalikes }
import ./roster { EmployeeId, Person, Roster }
import ./rules
import ./steps { Checklist, Progress, Step, all_fit, due, step }
import ./usernames
import ./view { View }

// Reserves the newcomers' usernames, and returns a checklist for each person on the roster,
// followed by one for each account that is nobody's there.
pub fn checklists(staff: Roster, view: View, edit ledger: Ledger) -> List<Checklist> {
  claim ledger.keeps(old ledger)
  claim every checklist in result { all_fit(checklist.steps, staff, view.accounts, ledger) }

  // Every account of everyone on the roster who doesn't work here today is shut, or due to be.
  claim every _, account in view.accounts {
    if should_block(account, staff) { has_block(result, account) }
  }

  claim if rules.has_any_at_large(staff, view.accounts, ledger) { steps.has_stuck(result) }

  with_accounts = Set.of(view.accounts.filter_map((_, account) => account.employee_id))
  lookalikes = Lookalikes(staff, view.accounts)
  newcomers = staff.people.filter_map((id, person) => {
    is_new = person.is_employed() and not with_accounts.has(id)
    if is_new and lookalikes.account_like(person) is none { person } else { none }
  })

  ledger.reserve_usernames(newcomers)

  known = Accounts(view.accounts, ledger)
  circles = Circles(staff)
  missing = view.owners_of_missing(ledger)
  var all = List<Checklist>()
  for _, person in staff.people {
    invariant every _, account in view.accounts {
      if should_block(account, staff) and account.employee_id is some(id) and not _rest.has(id) {
        has_block(all, account)
      }
    }

    all.append(person_checklists(person, staff, known, circles, lookalikes, missing))
  }

  for _, account in view.accounts {
    if staff.find(account.employee_id) is none {
      all.push(off_roster(account, staff, known, lookalikes))
    }
  }

  all
}

fn person_checklists(
  person: Person,
  staff: Roster,
  known: Accounts,
  circles: Circles,
  lookalikes: Lookalikes,
  missing: Set<EmployeeId>,
) -> List<Checklist> {
  proved require identical(circles.staff, staff)
  proved require staff.lists(person) and identical(lookalikes.staff, staff)
  proved require identical(lookalikes.listed, known.by_username)
  claim every checklist in result {
    all_fit(checklist.steps, staff, known.by_username, known.ledger)
  }

  claim every _, account in known.by_username {
    if account.employee_id == person.id and should_block(account, staff) {
      has_block(result, account)
    }
  }

  owned = known.of(person)
  if owned.is_empty() { return [without_account(person, known, lookalikes, missing)] }
  owned.map(member => with_account(member, staff, known, circles))
}

fn with_account(member: Member, staff: Roster, known: Accounts, circles: Circles) -> Checklist {
  proved require identical(circles.staff, staff)
  proved require rules.is_current(member, staff, known.by_username)
  claim all_fit(result.steps, staff, known.by_username, known.ledger)
  claim if should_block(member.account, staff) { blocks(result.steps, member.account) }

  cancellation = optional(leavers.cancel_step(member.account, staff, known))
  Checklist {
    person: member.person,
    username: member.account.username,
    steps: cancellation + member_steps(member, staff, known, circles),
    is_rehire: is_rehire(member.person, known.ledger),
  }
}

fn off_roster(
  account: Account,
  staff: Roster,
  known: Accounts,
  lookalikes: Lookalikes,
) -> Checklist {
  proved require identical(lookalikes.staff, staff)
  proved require known.by_username.get(account.username) == account
  proved require rules.owner_of(account, staff) is none
  claim all_fit(result.steps, staff, known.by_username, known.ledger)
  claim if rules.is_at_large(account, staff, known.ledger) { result.has_stuck() }

  cancellation = optional(leavers.cancel_step(account, staff, known))
  block = optional(vanished_step(account, known.ledger) else lookalike_step(account, lookalikes))
  new_manager = optional(leavers.new_manager_step(account, staff, known))
  Checklist { person: none, username: account.username, steps: cancellation + block + new_manager }
}

// Someone who is no longer on the roster isn't blocked, since an export that's cut off would then
// lock out half the staff.
fn vanished_step(account: Account, ledger: Ledger) -> Step? {
  id = try account.employee_id
  if account.sign_in is not :allowed or not ledger.latest_starts.has(id) { return none }
  step("block sign-in", :stuck("{id} has gone from the roster"))
}

// An account that only looks like a leaver's isn't blocked, since it may be a namesake's.
fn lookalike_step(account: Account, lookalikes: Lookalikes) -> Step? {
  if account.sign_in is not :allowed { return none }
  leaver = try lookalikes.leaver_like(account)
  step("block sign-in", :stuck("it has no employee id, and may belong to {leaver.name_and_id()}"))
}

spec fn has_block(all: [Checklist], account: Account) -> Bool {
  any checklist in all { blocks(checklist.steps, account) }
}

spec fn should_block(account: Account, staff: Roster) -> Bool {
  account.sign_in is :allowed
    and rules.owner_of(account, staff) is some(owner)
    and owner.standing is :expected(_) | :left(_)
}

spec fn blocks(own_steps: [Step], account: Account) -> Bool {
  opaque

  any each_step in own_steps {
    each_step.progress is :due(change)
      and change.action is :block(member)
      and member.account == account
  }
}

fn without_account(
  person: Person,
  known: Accounts,
  lookalikes: Lookalikes,
  missing: Set<EmployeeId>,
) -> Checklist {
  steps: List<Step> = match person.standing {
    :staying | :leaving(_) => [create_step(person, lookalikes, known.ledger)]
    :expected(start) => [step("create the account", :later("on {start}"))]
    // The run stopped before it could tell whether their account is gone.
    :left(_) if missing.has(person.id) => []
    :left(last_day) => leavers.steps_after_deletion(person, last_day, known)
  }

  to_create = if person.is_employed() {
    known.ledger.preferred_or_latest_username(person)
  } else {
    none
  }

  Checklist {
    person,
    username: to_create else known.ledger.latest_username(person.id),
    steps,
    is_rehire: is_rehire(person, known.ledger),
  }
}

fn create_step(person: Person, lookalikes: Lookalikes, ledger: Ledger) -> Step {
  proved require person.is_employed()

  // A creation is only due for a preference that's valid, and has only ever been theirs.
  claim if result.progress is :due(_) and person.preferred_username is some(field) {
    rules.is_valid_username(field) and ledger.belongs_to(field.lower_ascii(), person.id)
  }

  progress: Progress = if lookalikes.account_like(person) is some(username) {
    :stuck("{username} has no employee id, and may be theirs")
  } else if person.preferred_username is some(field)
      and ledger.preferred_or_latest_username(person) is none {
    :stuck(match usernames.preferred(field) {
      some(username) => "{username} is already taken"
      none => "{field} isn't a valid username"
    })
  } else if ledger.creations.get(person.id) is some(unsettled)
      and ledger.preferred_or_latest_username(person) != unsettled {
    :stuck("an earlier try may have created {unsettled}")
  } else {
    due(:create(person))
  }

  step("create the account", progress)
}

// The ledger still knows of an earlier departure when the roster has only the new row, or
// has since had a renewal added that leaves no break.
fn is_rehire(person: Person, ledger: Ledger) -> Bool {
  person.has_worked_here_before
    or (ledger.last_handover(person.id) is some(handover) and handover.last_day < person.start)
}

fn member_steps(member: Member, staff: Roster, known: Accounts, circles: Circles) -> List<Step> {
  proved require identical(circles.staff, staff)
  proved require rules.is_current(member, staff, known.by_username)
  claim all_fit(result, staff, known.by_username, known.ledger)
  claim if should_block(member.account, staff) { blocks(result, member.account) }

  created = step("create the account", :done)
  match member.person.standing {
    :staying => [created] + upkeep_steps(member, staff, known, circles)
    :leaving(last_day) => {
      departure = departure_step(member.person, last_day, staff)
      [created] + upkeep_steps(member, staff, known, circles) + [departure]
    }
    :expected(start) => {
      new_manager = optional(leavers.new_manager_step(member.account, staff, known))
      [created, block_step(member), step("allow sign-in", :later("on {start}"))] + new_manager
    }
    :left(last_day) => {
      new_manager = optional(leavers.new_manager_step(member.account, staff, known))
      [block_step(member)] + new_manager + leavers.steps_to_close(member, last_day, staff, known)
    }
  }
}

fn departure_step(person: Person, last_day: Date, staff: Roster) -> Step {
  if person.will_return { return step("block sign-in", :later("after {last_day}")) }

  outlook = match staff.successor(person) {
    :staying(successor) | :awaited(successor, _) => "handing over to {successor.name_and_id()}"
    :missing(vacancy) => "but {steps.explain(vacancy)}"
  }

  step("close the account", :later("after {last_day}, {outlook}"))
}

fn optional(take maybe: Step?) -> List<Step> {
  if maybe is some(present) { [present] } else { [] }
}

fn upkeep_steps(member: Member, staff: Roster, known: Accounts, circles: Circles) -> List<Step> {
  proved require identical(circles.staff, staff)
  proved require member.person.is_employed() and rules.is_current(member, staff, known.by_username)

  [sign_in_step(member), name_step(member), manager_step(member, staff, known, circles)]
}

fn sign_in_step(member: Member) -> Step {
  proved require member.person.is_employed()
  claim (result.progress is :done) == (member.account.sign_in is :allowed)

  step("allow sign-in", match member.account.sign_in {
    :allowed => :done
    :blocked => due(:unblock(member))
    :suspended => :waiting("an administrator to lift the suspension")
  })
}

fn block_step(member: Member) -> Step {
  proved require not member.person.is_employed()
  claim (result.progress is :done) == (member.account.sign_in is not :allowed)

  step(
    "block sign-in",
    if member.account.sign_in is :allowed { due(:block(member)) } else { :done },
  )
}

fn name_step(member: Member) -> Step {
  is_right = member.account.name == member.person.name()
  step("set the name", if is_right { :done } else { due(:set_name(member)) })
}

fn manager_step(report: Member, staff: Roster, known: Accounts, circles: Circles) -> Step {
  proved require identical(circles.staff, staff)
  proved require report.person.is_employed() and rules.is_current(report, staff, known.by_username)
  claim result.fits(staff, known.by_username, known.ledger)

  // It's only listed as done if the account has the manager that it should.
  claim if result.progress is :done {
    match report.account.manager {
      none => staff.should_manage(none, report.person)
      some(_) => rules.manager_of(report.account, staff, known.by_username) is some(manager)
        and staff.should_manage(manager, report.person)
    }
  }

  manager: Member? = match staff.manager_for(report.person) {
    :nobody => none
    :person(person) if report.person.manager != person.id and circles.has(report.person) =>
      return step(
        "set the manager",
        :stuck("reporting to {person.name_and_id()} would make a circle"),
      )
    :person(person) => known.of(person).first()
      else return step("set the manager", :waiting("{person.name()} to have an account"))
    :awaited(person, start) =>
      return step("set the manager", steps.successor_not_started(person, start))
    :missing(vacancy) => return step("set the manager", :stuck(steps.explain(vacancy)))
  }

  username = manager?.account.username
  progress = if report.account.manager == username {
    :done
  } else if manager is some(successor)
      and report.person.manager != successor.person.id
      and successor.account.sign_in is not :allowed {
    steps.successor_not_ready(successor.person)
  } else {
    due(:set_manager(report, manager))
  }

  step("set the manager to {username else "nobody"}", progress)
}

// The steps that close a leaver's account.
import time { Date }
import ./accounts { Accounts, Member }
import ./directory { Account, Transfer, TransferState, Username }
import ./ledger { Ledger }
import ./roster { Person, Roster, Walk }
import ./rules
import ./steps { Progress, Step, due, step }

// The account that takes over from a leaver, or why there isn't one to hand anything to yet.
type Succession = to(Member) | held_up(Progress)

fn succession(leaver: Person, walk: Walk, staff: Roster, known: Accounts) -> Succession {
  proved require staff.is_walk_after(walk, leaver, :with_names)
  claim if result is :to(successor) {
    rules.may_receive(successor)
      and rules.is_current(successor, staff, known.by_username)
      and staff.is_successor(leaver, successor.person)
      and rules.honors_name(leaver, successor.person, staff)
  }

  claim not result is :held_up(:due(_))
  claim if has_ready_successor(leaver, staff, known) { result is :to(_) }
  claim (result is :held_up(:stuck(_)))
    == every person: Person { not staff.is_successor(leaver, person) }

  person = match walk.successor {
    :staying(successor) => successor
    :awaited(successor, start) => return :held_up(steps.successor_not_started(successor, start))
    :missing(vacancy) => return :held_up(:stuck(steps.explain(vacancy)))
  }

  if known.of(person).first() is some(successor) and successor.account.sign_in is :allowed {
    :to(successor)
  } else {
    :held_up(steps.successor_not_ready(person))
  }
}

// Whether they have a successor, who has started, and has an account, and none that can't sign in.
spec fn has_ready_successor(leaver: Person, staff: Roster, known: Accounts) -> Bool {
  any successor: Person {
    staff.is_successor(leaver, successor)
      and successor.standing is :staying
      and not rules.has_no_account(successor, known.by_username)
      and every _, account in known.by_username {
        if account.employee_id == successor.id { account.sign_in is :allowed }
      }
  }
}

// Returns the step that moves an account from a manager who has left, if it has one. This is for
// accounts whose manager the roster doesn't decide, such as a contractor's or another leaver's.
pub fn new_manager_step(account: Account, staff: Roster, known: Accounts) -> Step? {
  proved require known.by_username.get(account.username) == account
  proved require not rules.works_here(account, staff)
  claim if result is some(found) { found.fits(staff, known.by_username, known.ledger) }
  claim if rules.last_manager_of(account, staff, known.by_username, known.ledger) is some(leaver)
      and leaver.standing is :left(_)
      and has_ready_successor(leaver, staff, known) {
    result is some(found) and found.progress is :due(change) and change.action is :hand_over(_, _)
  }

  manager = try staff.find(known.holder(try account.manager))
  if manager.standing is not :left(_) { return none }

  match succession(manager, staff.walk(manager), staff, known) {
    :to(successor) =>
      step("set the manager to {successor.account.username}", due(:hand_over(account, successor)))
    :held_up(progress) => step("set the manager", progress)
  }
}

// Returns the step that cancels one of this command's transfers, if the roster has changed since it
// began: the leaver may be back, or the successor may have resigned, or be yet to start.
pub fn cancel_step(account: Account, staff: Roster, known: Accounts) -> Step? {
  proved require known.by_username.get(account.username) == account
  claim if result is some(found) { found.fits(staff, known.by_username, known.ledger) }

  // A wrong transfer of this command's is never left to run.
  claim if account.transfer is some(transfer)
      and rules.may_cancel(account, transfer)
      and not rules.is_right(account, transfer, staff, known.by_username) {
    result is some(found) and found.is_due(:cancel_transfer(account, transfer))
  }

  transfer = try account.running_transfer()
  if transfer.last_day is none { return none }

  if staff.find(account.employee_id) is some(owner)
      and owner.standing is :left(_)
      and staff.successor(owner) is :staying(successor)
      and known.get(transfer.to)?.employee_id == successor.id {
    return none
  }

  step("cancel the transfer to {transfer.to}", due(:cancel_transfer(account, transfer)))
}

// Returns the steps that follow the block, for a leaver who still has this account.
pub fn steps_to_close(
  leaver: Member,
  last_day: Date,
  staff: Roster,
  known: Accounts,
) -> List<Step> {
  proved require leaver.person.standing == :left(last_day)
  proved require rules.is_current(leaver, staff, known.by_username)
  claim steps.all_fit(result, staff, known.by_username, known.ledger)

  // The reports are listed as handed over just if no account reports to this one.
  claim result.first() is some(reports)
    and (reports.progress is :done)
      == (accounts.reports_of(leaver.account.username, known.by_username) == 0)

  [
    reports_step(known.report_count(leaver.account.username)),
    transfer_step(leaver, last_day, staff, known),
    delete_step(leaver, last_day, known),
  ]
}

// Returns the steps of a leaver whose account is gone. There are none if no run saw it handed over,
// or if its username is retired, since it may then only have lost its employee id.
pub fn steps_after_deletion(leaver: Person, last_day: Date, known: Accounts) -> List<Step> {
  handover = known.ledger.last_handover(leaver.id) else return []
  if handover.last_day != last_day or known.ledger.latest_username(leaver.id) is none { return [] }

  [
    step("block sign-in", :done),
    reports_step(known.stranded_count(leaver)),
    step(transfer_title(handover.to), :done),
    step("delete the account", :done),
  ]
}

// The changes themselves are among each report's own steps.
fn reports_step(count: Int) -> Step {
  step(
    "hand over reports",
    if count == 0 {
      :done
    } else {
      :waiting("{count.with_noun("account", "accounts")} to get a new manager")
    },
  )
}

// A transfer that failed, or that left documents behind, is simply due again.
fn transfer_step(leaver: Member, last_day: Date, staff: Roster, known: Accounts) -> Step {
  proved require leaver.person.standing == :left(last_day)

  // It's listed as done just if the directory shows it done.
  claim (result.progress is :done) == rules.may_delete(leaver)

  // Otherwise, once the leaver is blocked and a successor is ready, it's running or due, unless a
  // row is lost: theirs, or that of someone whom their line passes over.
  claim if leaver.account.sign_in is not :allowed
      and rules.has_no_lost_row(leaver.person, known.ledger)
      and rules.passes_no_lost_row(leaver.person, staff, known.ledger)
      and has_ready_successor(leaver.person, staff, known) {
    rules.may_delete(leaver)
      or leaver.account.transfer?.state == TransferState.running
      or (result.progress is :due(change) and change.action is :start_transfer(_, _, _))
  }

  account = leaver.account
  if account.running_transfer() is some(transfer) {
    remaining = account.documents.with_noun("document", "documents")
    return step(transfer_title(transfer.to), :waiting("the directory, with {remaining} left"))
  }

  if final_transfer(account, last_day) is some(transfer) {
    return step(transfer_title(transfer.to), :done)
  }

  match succession_of_documents(leaver.person, staff, known) {
    :to(successor) if account.sign_in is :allowed =>
      step(transfer_title(successor.account.username), :waiting("sign-in to be blocked"))
    :to(successor) => step(
      transfer_title(successor.account.username),
      due(:start_transfer(leaver, last_day, successor)),
    )
    :held_up(progress) => step("transfer documents", progress)
  }
}

fn transfer_title(to: Str) -> Text { "transfer documents to {to}" }

// Reports can be moved again, but documents can't be called back. So unlike reports, they're held
// up by a lost row: the leaver's own, or else that of someone whom their line passes over.
fn succession_of_documents(leaver: Person, staff: Roster, known: Accounts) -> Succession {
  if own_lost_row(leaver, known.ledger) is some(reason) { return :held_up(:stuck(reason)) }

  walk = staff.walk(leaver)
  if lost_row_in_line(leaver, walk, staff, known.ledger) is some(reason) {
    return :held_up(:stuck(reason))
  }

  succession(leaver, walk, staff, known)
}

// Returns the reason to be stuck if the leaver's row is lost. With it, they might not have left.
fn own_lost_row(leaver: Person, ledger: Ledger) -> Text? {
  "the row from {try ledger.lost_row(leaver)} has gone from the roster"
}

// The same for the first person whom the leaver's line passes over, and whose row is lost. With
// that row, they might be the successor.
fn lost_row_in_line(leaver: Person, walk: Walk, staff: Roster, ledger: Ledger) -> Text? {
  proved require staff.is_walk_after(walk, leaver, :with_names)
  claim if result is not none { not rules.passes_no_lost_row(leaver, staff, ledger) }
  claim if result is none and walk.successor is :staying(_) {
    rules.passes_no_lost_row(leaver, staff, ledger)
  }

  for id in walk.passed {
    person = staff.people[id]
    if ledger.lost_row(person) is some(start) {
      return "the row of {person.name_and_id()} from {start} has gone from the roster"
    }
  }

  none
}

// Returns the transfer that has emptied this account, if there's one for this departure.
fn final_transfer(account: Account, last_day: Date) -> read Transfer? {
  transfer = try account.transfer
  is_final =
    transfer.state is :confirmed and transfer.last_day == last_day and account.documents == 0
  if is_final { transfer } else { none }
}

fn delete_step(leaver: Member, last_day: Date, known: Accounts) -> Step {
  proved require leaver.person.standing == :left(last_day)

  // An account is kept for as long as it has to be, and no longer.
  claim result.progress is :due(_) | :waiting(_)
    or (result.progress is :stuck(_) and not rules.has_no_lost_row(leaver.person, known.ledger))
  claim result.is_due(:delete(leaver))
    == (rules.may_delete(leaver)
      and rules.is_unneeded(leaver.account, known.by_username)
      and rules.has_no_lost_row(leaver.person, known.ledger))

  username = leaver.account.username
  is_emptied = final_transfer(leaver.account, last_day) is not none

  // Until there's a transfer, it's that step which a lost row holds up.
  has_transfer = is_emptied or leaver.account.running_transfer() is not none
  progress: Progress = if has_transfer
      and own_lost_row(leaver.person, known.ledger) is some(reason) {
    :stuck(reason)
  } else if not is_emptied or known.report_count(username) > 0 {
    :waiting("the handover")
  } else if known.is_receiving(username) {
    :waiting("a transfer into the account")
  } else {
    due(:delete(leaver))
  }

  step("delete the account", progress)
}

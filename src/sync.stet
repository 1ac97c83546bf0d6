// Carries out the steps that are due, a round at a time, and polls the transfers that they start.
import error
import system
import tasks
import ./accounts { is_by_username }
import ./directory { Account, Directory, Username }
import ./ledger { Ledger }
import ./plan
import ./roster { Roster }
import ./rules
import ./state { StateFolder }
import ./steps { Change, Checklist, Task }
import ./tries { Tries }
import ./view { View }

// A run gives up if this many lists in a row each lack another account.
const max_lists = 3

// The pause between polls starts short, and doubles.
const first_pause = 1s
const longest_pause = 30s

// What a run knows. It outlives a failure, so that what was done can still be reported.
pub type Run { pub readonly ledger: Ledger, view: View, tries: Tries }
  claim every method { @ledger.keeps(old @ledger) }

// Whether each account that the directory has shown so far, in a list or a reply, is in the ledger.
pub spec fn has_all_seen(ledger: Ledger) -> Bool {
  (every Directory.list_accounts returned listed { has_listing(ledger, listed) })
    and every directory.account_in returned account { ledger.has_seen(account) }
}

pub spec fn has_listing(ledger: Ledger, listed: Map<Username, Account>) -> Bool {
  every _, account in listed { ledger.has_seen(account) and ledger.has_names_in(account) }
}

pub proof fn listings_are_kept(later: Ledger, earlier: Ledger) {
  require later.keeps(earlier)
  claim every listed: Map<Username, Account> {
    if has_listing(earlier, listed) { has_listing(later, listed) }
  }
}

// Whether it also keeps all that was in each ledger that has been saved so far.
pub spec fn is_complete(ledger: Ledger) -> Bool {
  has_all_seen(ledger) and every StateFolder.save(_, earlier) returned _ { ledger.keeps(earlier) }
}

// Whether a later ledger is complete, and has all the usernames and just the dates of this one.
spec fn carries_on(later: Ledger, earlier: Ledger) -> Bool {
  later.keeps(earlier)
    and is_complete(later)
    and identical(later.latest_starts, earlier.latest_starts)
}

// Whether all that has been seen is on disk, unless the disk refused it.
pub spec fn ends_with_all_saved() -> Bool {
  (StateFolder.save failed _ and not last StateFolder.save(_, _) returned _)
    or (last StateFolder.save(_, saved) returned _ and has_all_seen(saved))
}

pub fn Run.new(take ledger: Ledger, take accounts: Map<Username, Account>) -> Run {
  proved require is_by_username(accounts)
  claim result.ledger.keeps(old ledger) and has_listing(result.ledger, old accounts)

  ledger.expect_unrecorded()
  ledger.observe_all(accounts)
  Run { ledger, view: View(accounts), tries: Tries() }
}

// An account goes in the ledger as soon as it's seen, since the next reply may replace it.
fn Run.record(edit self, take account: Account) {
  @ledger.observe(account)
  @view.update(account)
}

// Lists the accounts again if any is missing.
pub fn Run.look_for_missing(edit self, api: Directory) {
  claim has_all_seen(@ledger) and identical(@ledger.latest_starts, old @ledger.latest_starts)

  if not @view.missing(@ledger).is_empty() { @list_again(api) }
}

// Takes the accounts that were missing to be gone if a new list lacks them too. Until a list has
// all the others, the view is left as it was.
fn Run.list_again(edit self, api: Directory) {
  claim has_all_seen(@ledger)

  var missing = @view.missing(@ledger)
  for _ in 0..max_lists {
    invariant @ledger.keeps(old @ledger) and has_all_seen(@ledger)

    fresh = View(api.list_accounts())
    @ledger.stop_expecting(missing)
    @ledger.observe_all(fresh.accounts)
    missing = fresh.missing(@ledger)
    if missing.is_empty() {
      @view = fresh
      return
    }
  }

  fail error.other("accounts keep going missing from the directory's list")
}

// Returns the plan, with the steps that this run has given up on marked as stuck.
pub fn Run.checklists(edit self, staff: Roster) -> List<Checklist> {
  claim identical(@view, old @view)
  claim identical(@ledger.latest_starts, old @ledger.latest_starts)
  claim last plan.checklists(_, seen, _) returned _ and identical(seen, @view)
  claim every checklist in result {
    steps.all_fit(checklist.steps, staff, @view.accounts, @ledger)
  }

  claim if rules.has_any_at_large(staff, @view.accounts, @ledger) { steps.has_stuck(result) }

  var checklists = plan.checklists(staff, @view, edit @ledger)
  for edit checklist in checklists {
    for edit step in checklist.steps {
      :due(change) = step.progress else continue
      if @tries.reason_to_give_up(change.action) is some(reason) { step.progress = :stuck(reason) }
    }
  }

  checklists
}

// A step that fails doesn't hold up anyone else. This only fails if the ledger can't be saved, or
// the directory can no longer be listed.
pub fn Run.work(edit self, staff: Roster, api: Directory, folder: StateFolder, max_wait: Duration) {
  claim ends_with_all_saved()
  claim @ledger.keeps(old @ledger)
  claim if last StateFolder.save(_, saved) returned _ { identical(saved, @ledger) }
  claim if succeeds { last StateFolder.save(_, _) returned _ }
  claim identical(@ledger.latest_starts, old @ledger.latest_starts)

  claim before StateFolder.save(to, saved) {
    identical(to, folder) and carries_on(saved, old @ledger)
  }

  @work_and_wait(staff, api, folder, max_wait) catch e {
    folder.save(@ledger)
    fail e
  }

  folder.save(@ledger)
}

fn Run.work_and_wait(
  edit self,
  staff: Roster,
  api: Directory,
  folder: StateFolder,
  max_wait: Duration,
) {
  claim is_complete(@ledger)
  claim before StateFolder.save(to, saved) {
    identical(to, folder) and carries_on(saved, old @ledger)
  }

  @do_due_steps(staff, api, folder)
  deadline = Clock.monotonic() + max_wait
  while @wait_for_a_transfer(staff, api, deadline) {
    invariant @ledger.keeps(old @ledger) and is_complete(@ledger)

    // Meanwhile a leaver may have been given a report or a transfer, which only shows on the other
    // account, so the leaver's version wouldn't stop their deletion.
    @list_again(api)
    prove is_complete(@ledger)  // This keeps the proof quick.
    @do_due_steps(staff, api, folder)
  }
}

// Polls the leavers' transfers until one ends, or something else about its account changes. Returns
// false if there are none, or time is up.
fn Run.wait_for_a_transfer(
  edit self,
  staff: Roster,
  api: Directory,
  deadline: MonotonicTime,
) -> Bool {
  claim has_all_seen(@ledger)

  running: List<Account> = @view.accounts.filter_map((_, account) => {
    has_left = staff.find(account.employee_id)?.standing is some(:left(_))
    if has_left and account.running_transfer() is not none { account } else { none }
  })

  var pause = first_pause
  while not running.is_empty() and Clock.monotonic() < deadline {
    if tasks.sleep(min(pause, deadline - Clock.monotonic())) is not :woke { break }
    for account in running { @refresh(account.username, api) }
    if running.any(account => @view.has_news_of(account)) { return true }
    pause = min(pause * 2, longest_pause)
  }

  false
}

// Plans, saves and sends a round of changes, and does so again until nothing is due.
fn Run.do_due_steps(edit self, staff: Roster, api: Directory, folder: StateFolder) {
  claim is_complete(@ledger)
  claim before StateFolder.save(to, saved) {
    identical(to, folder) and carries_on(saved, old @ledger)
  }

  claim before Run.perform(_, change) {
    last plan.checklists(_, seen, _) returned _
      and last StateFolder.save(_, saved) returned _
      and rules.fits(change.action, staff, seen.accounts, saved)
  }

  loop {
    invariant @ledger.keeps(old @ledger) and is_complete(@ledger)

    @look_for_missing(api)
    prove carries_on(@ledger, old @ledger)  // This keeps the proof quick.
    due = steps.next_round(@checklists(staff))

    // A username is on disk before the directory hears of it, so the round takes its usernames
    // from the ledger as saved.
    saved = @ledger_if_killed(due, staff)
    prove carries_on(saved, old @ledger) and @ledger.keeps(saved)  // This keeps the proof quick.
    folder.save(saved)
    if due.is_empty() { return }

    for task in due {
      invariant @ledger.keeps(old @ledger) and is_complete(@ledger)

      @try_task(task, api, saved)
    }
  }
}

// Sends one change, and counts and logs the try. A change that fails doesn't fail the run, unless
// the directory is then found to be down.
fn Run.try_task(edit self, task: Task, api: Directory, saved: Ledger) {
  proved require is_noted(task.change, saved)
  claim has_all_seen(@ledger)

  @perform(task.change, api, saved) catch e {
    reason = directory.explain(e)
    @tries.record(task.change.action, failure: reason)

    // The change may have been made even so, or the account may not be as it was last seen.
    Log.line(system.unquoted_line("{task.username}: {task.title}: not confirmed: {reason}"))
    return @refresh(task.username, api)
  }

  @tries.record(task.change.action)
  Log.line(system.unquoted_line("{task.username}: {task.title}"))
}

// Returns the ledger that the next run should find if this one is killed during this round, when
// any of the round's creations may have worked.
//
// They're noted on a copy, since a run that lives knows better. `Run.perform` notes just those that
// were sent and are still in doubt, in the run's own ledger, and the next save replaces the copy.
// So a creation that was refused, or never sent, doesn't hold up another username for good.
fn Run.ledger_if_killed(self, due: [Task], staff: Roster) -> Ledger {
  proved require every task in due {
    rules.fits(task.change.action, staff, @view.accounts, @ledger)
  }

  claim result.is_same_but_for_creations(@ledger)
  claim every task in due {
    rules.fits(task.change.action, staff, @view.accounts, result) and is_noted(task.change, result)
  }

  var noted = copy @ledger
  for at, task in due {
    invariant noted.is_same_but_for_creations(@ledger)
    invariant every _, person in staff.people {
      if rules.has_no_other_creation(person, @ledger) { rules.has_no_other_creation(person, noted) }
    }

    invariant every done in due[..at] { is_noted(done.change, noted) }

    if task.change.action is :create(person) { noted.note_creation(person) }
  }

  noted
}

spec fn is_noted(change: Change, ledger: Ledger) -> Bool {
  if change.action is :create(person) {
    ledger.creations.get(person.id) == ledger.preferred_or_latest_username(person)
  }
}

fn Run.perform(edit self, change: Change, api: Directory, saved: Ledger) {
  proved require is_noted(change, saved)
  claim has_all_seen(@ledger)

  // Nothing is sent but the change that was planned.
  claim before Directory.create(_, _, person) { change.action == :create(person) }
  claim before Directory.set_name(_, member) { change.action == :set_name(member) }
  claim before Directory.block(_, member) { change.action == :block(member) }
  claim before Directory.unblock(_, member) { change.action == :unblock(member) }
  claim before Directory.set_manager(_, report, to) { change.action == :set_manager(report, to) }
  claim before Directory.hand_over(_, report, to) { change.action == :hand_over(report, to) }
  claim before Directory.start_transfer(_, leaver, last_day, to) {
    change.action == :start_transfer(leaver, last_day, to)
  }

  claim before Directory.cancel_transfer(_, from, transfer) {
    change.action == :cancel_transfer(from, transfer)
  }

  claim before Directory.delete(_, leaver) { change.action == :delete(leaver) }

  changed = match change.action {
    :create(person) => {
      username =
        saved.preferred_or_latest_username(person) else panic("the plan reserved a username")
      api.create(username, person) catch e {
        // The note on disk only lasts until the next save. See `Run.ledger_if_killed`.
        if not e.had_no_effect() { @ledger.note_creation(person) }
        fail e
      }
    }
    :set_name(member) => api.set_name(member)
    :block(member) => api.block(member)
    :unblock(member) => api.unblock(member)
    :set_manager(report, manager) => api.set_manager(report, manager)
    :hand_over(report, successor) => api.hand_over(report, successor)
    :start_transfer(leaver, last_day, successor) => api.start_transfer(leaver, last_day, successor)
    :cancel_transfer(from, transfer) => api.cancel_transfer(from, transfer)
    :delete(leaver) => {
      // The directory should refuse a stale version, but a deletion is too final to rely on that.
      username = leaver.account.username
      fresh = api.account(username)
      if fresh is some(account) { @record(account) }
      if fresh != leaver.account { fail error.other("the account kept changing") }
      api.delete(leaver)

      // This reply has no account in it, so it only shows that the deletion was accepted.
      return @refresh(username, api)
    }
  }

  @record(changed)
}

// Reads an account again. If only this one can't be read, it's left as it was last seen.
fn Run.refresh(edit self, username: Username, api: Directory) {
  claim has_all_seen(@ledger)

  found = api.account(username) catch _ { return api.check_is_up() }
  if found is some(account) { @record(account) } else { @view.mark_not_found(username) }
}

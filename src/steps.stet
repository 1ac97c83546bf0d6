// The steps that are listed for each person, and the changes to the directory that they call for.
import time { Date }
import ./accounts { Member }
import ./directory { Account, Transfer, Username }
import ./ledger { Ledger }
import ./roster { Person, Roster, Vacancy }
import ./rules

pub type Action =
  | create(Person)
  | set_name(Member)
  | block(Member)
  | unblock(Member)
  | set_manager(report: Member, manager: Member?)
  | hand_over(report: Account, successor: Member)
  | start_transfer(leaver: Member, last_day: Date, successor: Member)
  | cancel_transfer(from: Account, transfer: Transfer)
  | delete(Member)

// Tells one step from another across the rounds of a run.
pub fn Action.key(self) -> (Text, Text) {
  match self {
    :create(person) => ("create", person.id)
    :set_name(member) => ("set_name", member.account.username)
    :block(member) => ("block", member.account.username)
    :unblock(member) => ("unblock", member.account.username)
    :set_manager(report, _) => ("set_manager", report.account.username)
    :hand_over(report, _) => ("hand_over", report.username)
    :start_transfer(leaver, _, _) => ("start_transfer", leaver.account.username)
    :cancel_transfer(from, _) => ("cancel_transfer", from.username)
    :delete(leaver) => ("delete", leaver.account.username)
  }
}

// Says why this is due again, although the directory accepted it.
pub fn Action.reason_to_repeat(self) -> Text {
  if self is :start_transfer(leaver, _, _) and leaver.account.transfer is some(transfer) {
    remaining = leaver.account.documents.with_noun("document", "documents")
    return "the last transfer ended as {transfer.state.name}, with {remaining} left"
  }

  "the directory accepted it, but it didn't take effect"
}

// An action that's known to keep the rules.
pub type Change { pub readonly action: Action }
  claim rules.allow(@action)

pub type Progress =
  | done
  | due(Change)
  | waiting(Text)  // will be due once this has happened
  | later(Text)    // not due until then, as in "on 2027-03-01"
  | stuck(Text)    // needs someone's attention, for this reason

pub fn due(take action: Action) -> Progress {
  proved require rules.allow(action)

  :due(Change { action })
}

pub fn explain(vacancy: Vacancy) -> Text {
  match vacancy {
    :not_on_roster(id) => "{id} isn't on the roster"
    :no_manager_above(person) => "no manager above {person.name_and_id()} is staying"
    :nobody_in_line(person) => "nobody in line after {person.name_and_id()} is staying"
  }
}

// A successor whose account isn't ready is waited for, and not passed over.
pub fn successor_not_ready(successor: Person) -> Progress {
  :waiting("{successor.name()} to be able to sign in")
}

pub fn successor_not_started(successor: Person, start: Date) -> Progress {
  :waiting("{successor.name()} to start on {start}")
}

pub data Step { title: Text, progress: Progress }

// The steps for one account, or for a person who has none.
pub data Checklist {
  person: Person?,
  username: Username?,
  steps: List<Step>,
  is_rehire: Bool = false,
}

pub fn step(take title: Text, take progress: Progress) -> Step { Step { title, progress } }

// Each of these steps, if it's due, is the right change for this roster and these accounts.
pub spec fn all_fit(
  steps: [Step],
  staff: Roster,
  listed: Map<Username, Account>,
  ledger: Ledger,
) -> Bool {
  every each_step in steps { each_step.fits(staff, listed, ledger) }
}

pub spec fn Step.fits(self, staff: Roster, listed: Map<Username, Account>, ledger: Ledger) -> Bool {
  if @progress is :due(change) { rules.fits(change.action, staff, listed, ledger) }
}

pub spec fn Step.is_due(self, action: Action) -> Bool {
  @progress is :due(change) and change.action == action
}

pub spec fn has_stuck(checklists: [Checklist]) -> Bool {
  any checklist in checklists { checklist.has_stuck() }
}

pub spec fn Checklist.has_stuck(self) -> Bool {
  any each_step in @steps { each_step.progress is :stuck(_) }
}

pub data Task { username: Username, title: Text, change: Change }

// Returns one due step for each account, and only urgent ones if there are any. An account's next
// step has to wait for another round, since it depends on how this one leaves the account.
pub fn next_round(checklists: [Checklist]) -> List<Task> {
  claim every task in result {
    any checklist in checklists { checklist.has_due(task.change) }
  }

  // The run goes on for as long as anything is due.
  claim every checklist in checklists {
    every each_step in checklist.steps {
      if each_step.progress is :due(_) { not result.is_empty() }
    }
  }

  // While a block or a cancellation is due, nothing else is done.
  claim every checklist in checklists {
    if checklist.has_urgent() {
      every task in result { cuts_off(task.change.action) }
    }
  }

  urgent = checklists.filter_map(checklist => first_due(checklist, only_urgent: true))
  if not urgent.is_empty() { return urgent }
  checklists.filter_map(checklist => first_due(checklist, only_urgent: false))
}

// Until one of these is done, someone has access or is getting documents that they shouldn't.
fn Action.is_urgent(self) -> Bool { self is :block(_) | :cancel_transfer(_, _) }

// The claims have their own list, so that a slip in the one above would show.
spec fn cuts_off(action: Action) -> Bool { action is :block(_) | :cancel_transfer(_, _) }

spec fn Checklist.has_urgent(self) -> Bool {
  any each_step in @steps {
    each_step.progress is :due(change) and cuts_off(change.action)
  }
}

pub spec fn Checklist.has_due(self, change: Change) -> Bool {
  any each_step in @steps { each_step.progress == :due(change) }
}

fn first_due(checklist: Checklist, only_urgent: Bool) -> Task? {
  claim if result is some(task) { checklist.has_due(task.change) }
  claim if only_urgent and result is some(task) { cuts_off(task.change.action) }
  claim if result is none {
    every each_step in checklist.steps {
      if each_step.progress is :due(change) { only_urgent and not cuts_off(change.action) }
    }
  }

  for each_step in checklist.steps {
    :due(change) = each_step.progress else continue
    if only_urgent and not change.action.is_urgent() { continue }

    username = checklist.username else panic("a step is only due once there's a username")
    return Task { username, title: each_step.title, change }
  }

  none
}

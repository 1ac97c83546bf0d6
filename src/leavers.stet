// The steps that close a leaver's account.
import ./accounts { Accounts, Member }
import ./directory { Account }
import ./roster { Person, Roster }
import ./steps { Progress, Step, due, step }

// The account that takes over from a leaver, or why there isn't one to hand anything to yet.
type Succession = to(Member) | held_up(Progress)

fn succession(leaver: Person, staff: Roster, known: Accounts) -> Succession {
  claim if result is :to(successor) { successor.person.standing is :staying }

  person = staff.successor(leaver) else return :held_up(steps.no_successor(leaver))

  // A successor whose account isn't ready is waited for, and not passed over.
  if known.of(person).first() is some(successor) and successor.account.sign_in is :allowed {
    :to(successor)
  } else {
    :held_up(:waiting("{person.name()} to be able to sign in"))
  }
}

// Returns the step that moves an account from a manager who has left, if it has one. This is for
// accounts whose manager the roster doesn't decide, such as a contractor's or another leaver's.
pub fn new_manager_step(account: Account, staff: Roster, known: Accounts) -> Step? {
  manager = try staff.find((try known.get(try account.manager)).employee_id)
  if manager.standing is not :left(_) { return none }

  match succession(manager, staff, known) {
    :to(successor) =>
      step("set the manager to {successor.account.username}", due(:hand_over(account, successor)))
    :held_up(progress) => step("set the manager", progress)
  }
}

pub fn closing_steps(leaver: Member, known: Accounts) -> List<Step> {
  [reports_step(leaver, known)]
}

// The changes themselves are among each report's own steps.
fn reports_step(leaver: Member, known: Accounts) -> Step {
  count = known.report_count(leaver.account.username)
  step(
    "hand over reports",
    if count == 0 {
      :done
    } else {
      :waiting("{count.with_noun("account", "accounts")} to get a new manager")
    },
  )
}

// What has to be true of each change to the directory. These never run. Each is a `proved require`
// of the function that sends that change, so they're kept apart from the code that plans changes.
import ./accounts { Member }
import ./steps { Action }

// Nobody who works here today is locked out.
pub spec fn may_block(member: Member) -> Bool { member.person.standing is :expected(_) | :left(_) }

// Only someone who works here today is let in, and never over an administrator's suspension.
pub spec fn may_unblock(member: Member) -> Bool {
  member.person.standing is :staying | :leaving(_) and member.account.sign_in is :blocked
}

// Nothing is handed to someone who is also leaving.
pub spec fn may_receive(successor: Member) -> Bool { successor.person.standing is :staying }

// A manager who is leaving only gets a report if the roster itself says so, and not once they've
// left.
pub spec fn may_manage(manager: Member, report: Member) -> Bool {
  may_receive(manager)
    or (manager.person.standing is :leaving(_) and report.person.manager == manager.person.id)
}

pub spec fn allow(action: Action) -> Bool {
  match action {
    :create(_) | :rename(_) => true
    :block(member) => may_block(member)
    :unblock(member) => may_unblock(member)
    :set_manager(_, none) => true
    :set_manager(report, some(manager)) => may_manage(manager, report)
    :hand_over(_, successor) => may_receive(successor)
  }
}

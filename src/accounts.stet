// The accounts that a plan is made from, arranged for looking things up.
import ./directory { Account, Username }
import ./ledger { Ledger }
import ./roster { EmployeeId, Person }

// A person on the roster, with an account of theirs.
pub type Member { pub readonly person: Person, pub readonly account: Account }
  claim @account.employee_id == @person.id

pub type Accounts {
  pub readonly by_username: read Map<Username, Account>,
  pub readonly ledger: read Ledger,
  by_employee: Map<EmployeeId, List<Username>>,
  report_counts: Map<Username, Int>,
  stranded_counts: Map<EmployeeId, Int>,  // of reports whose manager's account is gone
  recipients: Set<Username>,              // of running transfers
}
  claim is_by_username(@by_username)
  claim every id, usernames in @by_employee {
    every username in usernames {
      @by_username.get(username) is some(account) and account.employee_id == id
    }
  }
  claim every username, account in @by_username {
    if account.employee_id is some(id) {
      @by_employee.get(id) is some(usernames) and usernames.has(username)
    }
  }
  claim every manager: Username {
    (@report_counts.get(manager) else 0) == reports_of(manager, @by_username)
  }
  claim every to: Username { @recipients.has(to) == is_recipient(to, @by_username) }

// How many of these accounts have this one as their manager.
pub spec fn reports_of(manager: Username, listed: Map<Username, Account>) -> Int {
  listed.entry_list().count(entry => entry.value.manager == manager)
}

// Whether a transfer into this account is running, whoever started it.
pub spec fn is_recipient(to: Username, listed: Map<Username, Account>) -> Bool {
  any _, account in listed {
    account.transfer is some(transfer) and transfer.state is :running and transfer.to == to
  }
}

pub spec fn is_by_username(listed: Map<Username, Account>) -> Bool {
  every username, account in listed { account.username == username }
}

pub fn Accounts.new(by_username: Map<Username, Account>, ledger: Ledger) -> Accounts {
  proved require is_by_username(by_username)
  claim identical(result.by_username, by_username) and identical(result.ledger, ledger)

  var by_employee = Map<EmployeeId, List<Username>>(), report_counts = Map<Username, Int>()
  var stranded_counts = Map<EmployeeId, Int>(), recipients = Set<Username>()
  for username, account in by_username {
    if account.employee_id is some(id) { by_employee.get_or_insert(id, []).push(username) }
    if account.manager is some(manager) {
      report_counts.increment(manager)
      if not by_username.has(manager) and ledger.only_holder(manager) is some(id) {
        stranded_counts.increment(id)
      }
    }

    if account.running_transfer() is some(transfer) { recipients.add(transfer.to) }
  }

  Accounts { by_username, ledger, by_employee, report_counts, stranded_counts, recipients }
}

pub fn Accounts.get(self, username: Username) -> read Account? { @by_username.get(username) }

// Returns whose account this is, or whose it was if it's gone.
pub fn Accounts.holder(self, username: Username) -> EmployeeId? {
  if @get(username) is some(account) { account.employee_id } else { @ledger.only_holder(username) }
}

pub fn Accounts.report_count(self, username: Username) -> Int {
  claim result == reports_of(username, @by_username)

  @report_counts.get(username) else 0
}

// Returns how many accounts still report to one of this person's that's gone.
pub fn Accounts.stranded_count(self, person: Person) -> Int {
  @stranded_counts.get(person.id) else 0
}

pub fn Accounts.is_receiving(self, username: Username) -> Bool {
  claim result == is_recipient(username, @by_username)

  @recipients.has(username)
}

// Returns a person's accounts, in order of username. This command only ever makes one for a
// person, but an administrator may have made more.
pub fn Accounts.of(self, person: Person) -> List<Member> {
  claim every member in result {
    member.person == person and @by_username.get(member.account.username) == member.account
  }

  claim every _, account in @by_username {
    if account.employee_id == person.id {
      any member in result { member.account == account }
    }
  }

  usernames = @by_employee.get(person.id) else return []
  usernames.sorted().map(username => Member { person, account: @by_username[username] })
}

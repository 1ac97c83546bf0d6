// The directory's accounts as they were last seen, arranged for looking things up.
import ./directory { Account, Username }
import ./roster { EmployeeId }

pub type Accounts {
  by_username: read Map<Username, Account>,
  by_employee: Map<EmployeeId, List<Username>>,
}

pub fn Accounts.new(by_username: Map<Username, Account>) -> Accounts {
  var by_employee = Map<EmployeeId, List<Username>>()
  for username, account in by_username {
    if account.employee_id is some(id) { by_employee.get_or_insert(id, []).push(username) }
  }

  Accounts { by_username, by_employee }
}

// Returns a person's accounts, in order of username. This command only ever makes one for a
// person, but an administrator may have made more.
pub fn Accounts.of_employee(self, id: EmployeeId) -> List<Account> {
  claim every account in result { account.employee_id == id }

  usernames = @by_employee.get(id) else return []
  usernames.sorted().map(username => @by_username[username])
}

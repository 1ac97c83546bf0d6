// The directory's accounts as they were last seen, arranged for looking things up.
import ./directory { Account, Username }
import ./roster { EmployeeId, Person }

// A person on the roster, with an account of theirs.
pub type Member { pub readonly person: Person, pub readonly account: Account }
  claim @account.employee_id == @person.id

pub type Accounts {
  by_username: read Map<Username, Account>,
  by_employee: Map<EmployeeId, List<Username>>,
}

pub fn Accounts.new(by_username: Map<Username, Account>) -> Accounts {
  var by_employee = Map<EmployeeId, List<Username>>()
  for username, account in by_username {
    if account.employee_id is some(id) { by_employee.get_or_insert(id, []).push(username) }
  }

  Accounts { by_username, by_employee }
}

// Returns a person's accounts, in order of username. This command only ever makes one for a
// person, but an administrator may have made more.
pub fn Accounts.of(self, person: Person) -> List<Member> {
  claim every member in result { member.person == person }

  usernames = @by_employee.get(person.id) else return []
  usernames.sorted().map(username => Member { person, account: @by_username[username] })
}

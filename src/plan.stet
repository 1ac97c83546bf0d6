// Compares the roster with the directory. Every step's progress is worked out afresh from what the
// directory shows, so a run that was cut short leaves nothing to recover.
import ./accounts { Accounts }
import ./directory { Account, Username }
import ./ledger { Ledger }
import ./roster { Person, Roster }
import ./steps { Checklist, Step, step }

// Brings the ledger up to date, and returns a checklist for each person on the roster, followed by
// one for each account that is nobody's there.
pub fn checklists(
  staff: Roster,
  listed: Map<Username, Account>,
  edit ledger: Ledger,
) -> List<Checklist> {
  known = Accounts(listed)
  for _, account in listed { ledger.observe(account) }
  newcomers = staff.people.filter_map((id, person) => {
    if person.is_employed() and known.of_employee(id).is_empty() { person } else { none }
  })

  ledger.reserve_usernames(newcomers)

  var all = List<Checklist>()
  for id, person in staff.people {
    owned = known.of_employee(id)
    if owned.is_empty() { all.push(without_account(person, ledger)) }
    for account in owned {
      all.push(Checklist { person, username: account.username, steps: account_steps() })
    }
  }

  for username, account in listed {
    if staff.find(account.employee_id) is none {
      all.push(Checklist { person: none, username, steps: [] })
    }
  }

  all
}

fn without_account(person: Person, ledger: Ledger) -> Checklist {
  steps: List<Step> = match person.standing {
    :staying | :leaving(_) => [step("create the account", :due(:create(person)))]
    :expected(start) => [step("create the account", :later(start))]
    :left(_) => []
  }

  Checklist { person, username: ledger.username_for(person.id), steps }
}

fn account_steps() -> List<Step> { [step("create the account", :done)] }

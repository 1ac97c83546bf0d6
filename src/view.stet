// What a run last saw of the directory, and which accounts have gone missing from it.
//
// A renamed account gets a 404, and can slip between two pages of a list, so neither shows that an
// account is gone. Each one therefore goes through three stages:
// - The ledger expects it from when it's first seen, in this run or an earlier one.
// - It's missing while it's expected and the view lacks it, which only `View.missing` decides.
// - It's gone once a later list lacks it too. `Run.list_again` then stops expecting it.
import ./accounts { is_by_username }
import ./directory { Account, Username }
import ./ledger { Ledger, Sighting }
import ./roster { EmployeeId }

// One whole list, with what the directory has replied since.
pub type View {
  pub readonly accounts: Map<Username, Account>,
  not_found: Set<Username> = Set(),  // these have had a 404, and are kept as they were last seen
}
  claim is_by_username(@accounts)

pub fn View.new(take accounts: Map<Username, Account>) -> View {
  proved require is_by_username(accounts)
  claim identical(result.accounts, old accounts)

  View { accounts }
}

pub fn View.update(edit self, take account: Account) {
  _ = @not_found.swap_remove(account.username)
  @accounts[account.username] = account
}

pub fn View.mark_not_found(edit self, username: Username) { @not_found.add(username) }

// Returns the expected accounts that weren't listed, now have another id, or have had a 404.
pub fn View.missing(self, ledger: Ledger) -> Set<Sighting> {
  ledger.expected.filter(seen => {
    account = @accounts.get(seen.username) else return true
    account.employee_id != seen.employee_id or @not_found.has(seen.username)
  })
}

pub fn View.owners_of_missing(self, ledger: Ledger) -> Set<EmployeeId> {
  Set.of(@missing(ledger).filter_map(seen => seen.employee_id))
}

// Whether more has happened to this account than that its documents are moving.
pub fn View.has_news_of(self, earlier: Account) -> Bool {
  now = @accounts[earlier.username]
  @not_found.has(earlier.username)
    or now != Account { ..earlier, documents: now.documents, version: now.version }
}

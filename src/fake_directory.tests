// A directory that behaves as README.md says, for the tests that run main. It checks the rules in
// NOTES.md at every call, and does nothing to help keep them.
import json
import server/scenarios { FakeResponse, PeerRequest, Peers }
import ./directory { Account, Username }

pub shared type FakeDirectory {
  pub accounts: Map<Username, Account> = Map(),
  pub first_holders: Map<Username, Text?> = Map(),
  pub last_version: Int = 0,
}

pub FakeDirectory is Peers {
  fn respond(edit self, request: PeerRequest) -> FakeResponse {
    if request.header("authorization") != "Bearer placeholder-token" {
      return FakeResponse { status: 401 }
    }

    match request.route {
      ["GET", "accounts"] => @page_after(request.query.get("after") else "")
      ["GET", "accounts", username] => @show(username)
      ["POST", "accounts"] => @create(request)
      else => FakeResponse { status: 404 }
    }
  }
}

// Adds an account as an administrator would.
pub fn FakeDirectory.add(
  edit self,
  username: Str,
  employee_id: Text?,
  name: Str,
  manager: Text? = none,
  documents: Size = 0,
) {
  @store(Account { username, employee_id, name, manager, sign_in: :allowed, documents, version: 0 })
}

fn FakeDirectory.store(edit self, account: Account) {
  _ = @first_holders.get_or_insert(account.username, account.employee_id)
  @last_version += 1
  @accounts[account.username] = Account { ..account, version: @last_version }
}

fn FakeDirectory.page_after(self, after: Str) -> FakeResponse {
  later = @accounts.keys().filter(username => username > after).sorted()
  page = later.first_items(3).map(username => json.encode(@accounts[username]))
  FakeResponse { body: json.object().raw_list("accounts", page).finish() }
}

fn FakeDirectory.show(self, username: Str) -> FakeResponse {
  account = @accounts.get(username) else return FakeResponse { status: 404 }
  FakeResponse { body: json.encode(account) }
}

fn FakeDirectory.create(edit self, request: PeerRequest) -> FakeResponse {
  (username, id) = (request.text_at("username"), request.text_at("employee_id"))
  if @accounts.has(username) { return FakeResponse { status: 409 } }

  // No username goes to a second person, and nobody gets a second account.
  if @first_holders.get(username) is some(holder) { expect holder == id }
  expect not @accounts.any((_, account) => account.employee_id == id)

  @add(username, id, request.text_at("name"))
  @show(username)
}

pub fn FakeDirectory.username_of(self, id: Str) -> Username? {
  @accounts.values().first_where(account => account.employee_id == id)?.username
}

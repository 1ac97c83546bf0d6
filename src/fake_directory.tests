// A directory that behaves as README.md says, for the tests that run main. It checks the rules in
// NOTES.md at every call, and does nothing to help keep them.
import json { Json }
import time
import server/scenarios { FakeResponse, PeerRequest, Peers }
import ./directory { Account, SignIn, Username }

pub shared type FakeDirectory {
  pub accounts: Map<Username, Account> = Map(),
  pub first_holders: Map<Username, Text?> = Map(),
  pub rows: List<List<Text>> = [],  // the roster's cells
  pub ignores_changes: Bool = false,
  pub last_version: Int = 0,
}

pub FakeDirectory is Peers {
  fn respond(edit self, request: PeerRequest) -> FakeResponse {
    if request.header("authorization") != "Bearer placeholder-token" {
      return FakeResponse { status: 401 }
    }

    match request.route {
      ["GET", "accounts"] => @page_after(request.query.get("after") else "")
      ["GET", "accounts", username] => @show(username)
      ["POST", "accounts"] => @create(request)
      [_, "accounts", username, ..] => @change(username, request)
      else => FakeResponse { status: 404 }
    }
  }
}

// Adds an account as an administrator would.
pub fn FakeDirectory.add(
  edit self,
  username: Str,
  employee_id: Text?,
  name: Str,
  manager: Text? = none,
  documents: Size = 0,
) {
  @store(Account { username, employee_id, name, manager, sign_in: :allowed, documents, version: 0 })
}

// Changes an account as an administrator or its owner would.
pub fn FakeDirectory.set_sign_in(edit self, username: Str, sign_in: SignIn) {
  @store(Account { ..@accounts[username], sign_in })
}

fn FakeDirectory.store(edit self, account: Account) {
  _ = @first_holders.get_or_insert(account.username, account.employee_id)
  @last_version += 1
  @accounts[account.username] = Account { ..account, version: @last_version }
}

fn FakeDirectory.page_after(self, after: Str) -> FakeResponse {
  later = @accounts.keys().filter(username => username > after).sorted()
  page = later.first_items(3).map(username => json.encode(@accounts[username]))
  FakeResponse { body: json.object().raw_list("accounts", page).finish() }
}

fn FakeDirectory.show(self, username: Str) -> FakeResponse {
  account = @accounts.get(username) else return FakeResponse { status: 404 }
  FakeResponse { body: json.encode(account) }
}

fn FakeDirectory.create(edit self, request: PeerRequest) -> FakeResponse {
  (username, id) = (request.text_at("username"), request.text_at("employee_id"))
  if @accounts.has(username) { return FakeResponse { status: 409 } }

  // No username goes to a second person, and nobody gets a second account.
  if @first_holders.get(username) is some(holder) { expect holder == id }
  expect not @accounts.any((_, account) => account.employee_id == id)

  @add(username, id, request.text_at("name"))
  @show(username)
}

fn FakeDirectory.change(edit self, username: Str, request: PeerRequest) -> FakeResponse {
  var account = copy @accounts.get(username) else return FakeResponse { status: 404 }
  if request.header("if-match") is some(version) and version != "\"{account.version}\"" {
    return FakeResponse { status: 412 }
  }

  match request.route {
    ["PATCH", _, _] => @patch(edit account, request)
    else => return FakeResponse { status: 405 }
  }

  if not @ignores_changes { @store(account) }
  @show(username)
}

data Patch is Json { name: Text?, sign_in: SignIn?, manager: Username?? }

fn FakeDirectory.patch(self, edit account: Account, request: PeerRequest) {
  patch = json.try_decode<Patch>(request.body) else panic("the body isn't a patch")
  if patch.name is some(name) { account.name = name }
  if patch.sign_in is some(sign_in) {
    // Nobody who works here is locked out, and nobody else is let in.
    expect (sign_in is :allowed) == @works_here(account.employee_id, request.at)
    account.sign_in = sign_in
  }

  if patch.manager is some(manager) {
    if manager is some(username) {
      // No report is handed to someone who is leaving, unless the roster names them.
      id = @accounts[username].employee_id
      is_named = @rows.any(row => row[0] == account.employee_id and row[3] == id)
      expect @is_staying(id, request.at) or (is_named and @works_here(id, request.at))
    }

    account.manager = manager
  }
}

// This reads the roster in its own way, so that it can't share a mistake with the program.
fn FakeDirectory.works_here(self, id: Text?, now: Moment) -> Bool {
  today = "{time.date(now)}"
  @rows.any(row => row[0] == id and row[4] <= today and (row[5] == "" or today <= row[5]))
}

fn FakeDirectory.is_staying(self, id: Text?, now: Moment) -> Bool {
  @rows.any(row => row[0] == id and row[4] <= "{time.date(now)}" and row[5] == "")
}

pub fn FakeDirectory.username_of(self, id: Str) -> Username? {
  @accounts.values().first_where(account => account.employee_id == id)?.username
}

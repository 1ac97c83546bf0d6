// A directory that behaves as README.md says, for the tests that run main.
import json
import server/scenarios { FakeResponse, PeerRequest, Peers }
import ./directory { Account, Username }

pub shared type FakeDirectory {
  pub accounts: Map<Username, Account> = Map(),
  pub last_version: Int = 0,
}

pub FakeDirectory is Peers {
  fn respond(edit self, request: PeerRequest) -> FakeResponse {
    if request.header("authorization") != "Bearer placeholder-token" {
      return FakeResponse { status: 401 }
    }

    match request.route {
      ["GET", "accounts"] => @page_after(request.query.get("after") else "")
      else => FakeResponse { status: 404 }
    }
  }
}

// Adds an account as an administrator would.
pub fn FakeDirectory.add(
  edit self,
  username: Str,
  employee_id: Text?,
  name: Str,
  manager: Text? = none,
  documents: Size = 0,
) {
  @store(Account { username, employee_id, name, manager, sign_in: :allowed, documents, version: 0 })
}

fn FakeDirectory.store(edit self, account: Account) {
  @last_version += 1
  @accounts[account.username] = Account { ..account, version: @last_version }
}

fn FakeDirectory.page_after(self, after: Str) -> FakeResponse {
  later = @accounts.keys().filter(username => username > after).sorted()
  page = later.first_items(3).map(username => json.encode(@accounts[username]))
  FakeResponse { body: json.object().raw_list("accounts", page).finish() }
}

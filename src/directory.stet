// The account directory's HTTP API, which README.md describes.
import error
import json { Json }
import time { Date }
import web
import ./accounts { Member, is_by_username }
import ./roster { EmployeeId, Person }
import ./rules

pub type Username = Text

// This command sets and lifts `blocked`. Only an administrator sets or lifts `suspended`.
pub type SignIn = allowed | blocked | suspended

pub type TransferState = running | confirmed | failed | canceled

// This command marks its transfers with the leaver's last day, which tells them from an
// administrator's, and from one that was made when the same person left before.
pub data Transfer is Json { id: Text, to: Username, state: TransferState, last_day: Date? }

// No count or state has a default, so that a reply that lacks one is refused and not guessed at.
pub data Account is Json {
  username: Username,
  employee_id: EmployeeId?,
  name: Text,
  manager: Username?,
  sign_in: SignIn,
  documents: Size,
  transfer: Transfer?,  // the latest one from this account
  version: Int,
}

pub fn Account.running_transfer(self) -> read Transfer? {
  transfer = try @transfer
  if transfer.state is :running { transfer } else { none }
}

data Page is Json { accounts: List<Account> }

pub type Directory { api: web.Client }

// The token goes only to the directory's host, and no other code can read it.
pub fn from_settings() -> Directory {
  api = web.from_env(url: "DIRECTORY_URL", bearer: "DIRECTORY_TOKEN")
  retry = web.Retry { statuses: [429, 500, 502, 503, 504] }
  Directory { api: web.Client { ..api, retry } }
}

pub fn Directory.list_accounts(self) -> Map<Username, Account> {
  claim if succeeds { is_by_username(result) }

  // No account on any page is left out.
  claim if succeeds {
    every web.Client.get_json<Page> returned page { has_all(result, page.accounts) }
  }

  var accounts = Map<Username, Account>()
  var page = @api.get_json<Page>("/accounts")
  while page.accounts.last()?.username is some(last) {
    for at, account in page.accounts {
      invariant has_all(accounts, page.accounts[..at])
      invariant every web.Client.get_json<Page> returned read_page {
        read_page == page or has_all(accounts, read_page.accounts)
      }

      // Without this, a directory that ignores `after` would be read forever.
      if accounts.has(account.username) { fail error.other("it listed {account.username} twice") }
      accounts[account.username] = account
    }

    page = @api.get_json<Page>("/accounts?after={last}")
  }

  accounts
}

spec fn has_all(listed: Map<Username, Account>, accounts: [Account]) -> Bool {
  every account in accounts { listed.get(account.username) == account }
}

pub fn Directory.check_is_up(self) { _ = @api.get("/accounts") }

// Returns none if there's no such account.
pub fn Directory.account(self, username: Username) -> Account? {
  claim if succeeds and result is some(account) { account.username == username }

  response = @api.get("/accounts/{username}") catch error.Error { cause: :missing, .. } {
    return none
  }

  account_in(response, username)
}

data NewAccount is Json { username: Username, employee_id: EmployeeId, name: Text }

// This is safe to repeat, since the directory refuses a username that's in use.
pub fn Directory.create(self, username: Username, person: Person) -> Account {
  proved require rules.may_create(person) and rules.may_name(person, username)

  body = json.encode(NewAccount { username, employee_id: person.id, name: person.name() })
  account_in(@api.post("/accounts", :json(body), effect: :repeatable), username)
}

pub fn Directory.set_name(self, member: Member) -> Account {
  @patch(member.account, json.object().put("name", member.person.name()).finish())
}

// This doesn't depend on the account's version, so that nobody can put it off by staying busy.
pub fn Directory.block(self, member: Member) -> Account {
  proved require rules.may_block(member)

  username = member.account.username
  call = web.Request { method: "PATCH", body: :json(`{"sign_in":"blocked"}`), effect: :repeatable }
  account_in(@api.request("/accounts/{username}", call), username)
}

pub fn Directory.unblock(self, member: Member) -> Account {
  proved require rules.may_unblock(member)

  @patch(member.account, `{"sign_in":"allowed"}`)
}

data NewManager { manager: Username? }
NewManager is Json { writes_null = true }

pub fn Directory.set_manager(self, report: Member, manager: Member?) -> Account {
  proved require if manager is some(chosen) { rules.may_manage(chosen, report) }

  @patch(report.account, json.encode(NewManager { manager: manager?.account.username }))
}

pub fn Directory.hand_over(self, report: Account, successor: Member) -> Account {
  proved require rules.may_receive(successor)

  @patch(report, json.encode(NewManager { manager: successor.account.username }))
}

data NewTransfer is Json { to: Username, last_day: Date }

pub fn Directory.start_transfer(
  self,
  leaver: Member,
  last_day: Date,
  successor: Member,
) -> Account {
  proved require rules.may_transfer(leaver, last_day, successor)

  username = leaver.account.username
  body = json.encode(NewTransfer { to: successor.account.username, last_day })
  account_in(
    @write(leaver.account, "POST", "/accounts/{username}/transfers", :json(body)),
    username,
  )
}

// This names the transfer and not the account's version, which changes as each document moves.
pub fn Directory.cancel_transfer(self, from: Account, transfer: Transfer) -> Account {
  proved require rules.may_cancel(from, transfer)

  path: Url = "/accounts/{from.username}/transfers/{transfer.id}/cancel"
  account_in(@api.post(path, :empty, effect: :repeatable), from.username)
}

pub fn Directory.delete(self, leaver: Member) {
  proved require rules.may_delete(leaver)

  _ = @write(leaver.account, "DELETE", "/accounts/{leaver.account.username}", :empty)
}

fn Directory.patch(self, account: Account, body: Str) -> Account {
  response = @write(account, "PATCH", "/accounts/{account.username}", :json(body))
  account_in(response, account.username)
}

// The directory only acts if the account is still as it was seen. So a call that's repeated, or
// that arrives late, does nothing.
fn Directory.write(self, seen: Account, method: Str, path: Url, body: web.Body) -> web.Response {
  version = "\"{seen.version}\""
  @api.request(path, web.Request {
    method,
    headers: [("if-match", version)],
    body,
    effect: :repeatable,
  })
}

fn account_in(response: web.Response, username: Username) -> Account {
  account = response.parse_json<Account>()
  if account.username != username {
    fail error.outcome_unknown("the directory replied with another account", :other, :peer)
  }

  account
}

// Says why a call failed, in words for the report.
pub fn explain(failure: error.Error) -> Text {
  failure.operator_message().replace("the peer", "the directory")
}

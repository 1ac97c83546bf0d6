// A directory that behaves as README.md says, for the tests that run main. It checks the rules in
// NOTES.md at every call, and does nothing to help keep them.
import json { Json }
import time { Date }
import server/scenarios { FakeResponse, PeerRequest, Peers }
import ./directory { Account, SignIn, Transfer, TransferState, Username }

// Something that happens to the directory between two calls.
pub type Upset = renames(from: Username, to: Username) | deletes(Username) | only_gives(status: Int)

pub shared type FakeDirectory {
  pub accounts: Map<Username, Account> = Map(),
  pub first_holders: Map<Username, Text?> = Map(),
  pub rows: List<List<Text>> = [],  // the roster's cells
  pub page_size: Size = 3,
  pub refuses_lists: Bool = false,
  // sent in turn, the last for good, with nothing made
  pub creation_replies: List<FakeResponse> = [],
  pub longest_username: Int? = none,
  pub ignores_changes: Bool = false,
  pub changes_until_ignoring: Int? = none,
  pub changes_asked: Int = 0,
  pub spoiled_reply: (Int, FakeResponse)? = none,  // sent for the change after this many
  pub transfer_time: Duration = 1m,
  pub failures_to_come: Int = 0,  // this many transfers will fail
  pub immovable: Size = 0,        // each transfer leaves this many documents behind
  pub transfers_started: Int = 0,
  pub ends_at: Map<Username, Moment> = Map(),       // when each running transfer will end
  pub calls_until_upload: (Username, Int)? = none,  // this account then gains a document
  pub upsets: List<(Int, Upset)> = [],              // each comes after that many more calls
  pub only_status: Int? = none,
  pub last_version: Int = 0,
}

pub FakeDirectory is Peers {
  fn respond(edit self, request: PeerRequest) -> FakeResponse {
    if request.header("authorization") != "Bearer placeholder-token" {
      return FakeResponse { status: 401 }
    }

    @end_transfers(request.at)
    if @calls_until_upload.take() is some((username, calls)) {
      if calls == 0 {
        @add_documents(username, 1)
      } else {
        @calls_until_upload = (username, calls - 1)
      }
    }

    for (calls, upset) in replace(edit @upsets, []) {
      if calls == 0 { @suffer(upset) } else { @upsets.push((calls - 1, upset)) }
    }

    if @only_status is some(status) { return FakeResponse { status } }
    match request.route {
      ["GET", "accounts"] if @refuses_lists => FakeResponse { status: 503 }
      ["GET", "accounts"] => @page_after(request.query.get("after") else "")
      ["GET", "accounts", username] => @show(username)
      else => @write(request)
    }
  }
}

fn FakeDirectory.write(edit self, request: PeerRequest) -> FakeResponse {
  earlier = @changes_asked
  @changes_asked += 1
  if @changes_until_ignoring == earlier { @ignores_changes = true }

  reply = match request.route {
    ["POST", "accounts"] => @create(request)
    [_, "accounts", username, ..] => @change(username, request)
    else => FakeResponse { status: 404 }
  }

  if @spoiled_reply is some((count, spoiled)) and count == earlier { spoiled } else { reply }
}

// Adds an account as an administrator would.
pub fn FakeDirectory.add(
  edit self,
  username: Str,
  employee_id: Text?,
  name: Str,
  manager: Text? = none,
  documents: Size = 0,
) {
  @store(Account {
    username,
    employee_id,
    name,
    manager,
    sign_in: :allowed,
    documents,
    transfer: none,
    version: 0,
  })
}

// Changes an account as an administrator or its owner would.
pub fn FakeDirectory.set_sign_in(edit self, username: Str, sign_in: SignIn) {
  @store(Account { ..@accounts[username], sign_in })
}

fn FakeDirectory.suffer(edit self, upset: Upset) {
  match upset {
    :renames(from, to) => @rename(from, to)
    :deletes(username) => _ = @accounts.swap_remove(username)
    :only_gives(status) => @only_status = status
  }
}

// Its reports and transfers follow it. This does nothing if the account isn't there.
pub fn FakeDirectory.rename(edit self, from: Username, to: Username) {
  renamed = @accounts.swap_remove(from) else return
  @store(Account { ..renamed, username: to })
  if @ends_at.swap_remove(from) is some(end) { @ends_at[to] = end }
  for _, edit account in @accounts {
    if account.manager == from { account.manager = to }
    if edit account.transfer is some(transfer) and transfer.to == from { transfer.to = to }
  }
}

pub fn FakeDirectory.add_documents(edit self, username: Str, count: Int) {
  @store(Account { ..@accounts[username], documents: @accounts[username].documents + count })
}

pub fn FakeDirectory.start_by_hand(edit self, from: Str, to: Str, end: Moment) {
  transfer = Transfer { id: "by-hand", to, state: :running, last_day: none }
  @store(Account { ..@accounts[from], transfer })
  @ends_at[from] = end
}

fn FakeDirectory.store(edit self, account: Account) {
  _ = @first_holders.get_or_insert(account.username, account.employee_id)
  @last_version += 1
  @accounts[account.username] = Account { ..account, version: @last_version }
}

fn FakeDirectory.page_after(self, after: Str) -> FakeResponse {
  later = @accounts.keys().filter(username => username > after).sorted()
  page = later.first_items(@page_size).map(username => json.encode(@accounts[username]))
  FakeResponse { body: json.object().raw_list("accounts", page).finish() }
}

fn FakeDirectory.show(self, username: Str) -> FakeResponse {
  account = @accounts.get(username) else return FakeResponse { status: 404 }
  FakeResponse { body: json.encode(account) }
}

fn FakeDirectory.create(edit self, request: PeerRequest) -> FakeResponse {
  (username, id) = (request.text_at("username"), request.text_at("employee_id"))

  // No invalid username is sent.
  expect username.bytes[0] is 'a'..='z'
  expect username.bytes.all(byte => byte is 'a'..='z' | '0'..='9' | '.' | '-' | '_')

  if @creation_replies.size > 1 { return @creation_replies.remove(0) }
  if @creation_replies.first() is some(reply) { return reply }

  if @longest_username is some(size) and username.size > size {
    return FakeResponse { status: 400 }
  }

  if @accounts.has(username) { return FakeResponse { status: 409 } }

  // No username goes to a second person, and nobody gets a second account.
  if @first_holders.get(username) is some(holder) { expect holder == id }
  expect not @accounts.any((_, account) => account.employee_id == id)

  if not @ignores_changes { @add(username, id, request.text_at("name")) }
  @show(username)
}

fn FakeDirectory.change(edit self, username: Str, request: PeerRequest) -> FakeResponse {
  var account = copy @accounts.get(username) else return FakeResponse { status: 404 }
  if request.header("if-match") is some(version) and version != "\"{account.version}\"" {
    return FakeResponse { status: 412 }
  }

  // Only blocking and canceling may be done to whichever version is there.
  if request.header("if-match") is none {
    expect request.route.last() == "cancel" or request.text_at("sign_in") == "blocked"
  }

  // The manager or the recipient may have been renamed.
  if json.try_decode<Mentions>(request.body) is some(mentions)
      and (mentions.manager else mentions.to) is some(other)
      and not @accounts.has(other) {
    expect @first_holders.has(other)
    return FakeResponse { status: 422 }
  }

  match request.route {
    ["PATCH", _, _] => @patch(edit account, request)
    ["POST", _, _, "transfers"] if account.running_transfer() is not none => return FakeResponse {
      status: 409,
    }
    ["POST", _, _, "transfers"] => @start_transfer(edit account, request)
    ["POST", _, _, "transfers", id, "cancel"] => {
      if account.running_transfer() is some(transfer) and transfer.id == id {
        // Neither an administrator's transfer nor a right one is canceled.
        expect transfer.last_day is not none
        expect not @has_left(account.employee_id, request.at)
          or @accounts.get(transfer.to)?.employee_id is none
          or @accounts[transfer.to].employee_id != @successor_of(account.employee_id, request.at)
          or not @works_here(@accounts[transfer.to].employee_id, request.at)

        account.transfer = Transfer { ..transfer, state: :canceled }
        if not @ignores_changes { _ = @ends_at.swap_remove(username) }
      }
    }
    ["DELETE", _, _] => return @delete(account, request.at)
    else => return FakeResponse { status: 405 }
  }

  if not @ignores_changes { @store(account) }
  @show(username)
}

data Mentions is Json { manager: Username?, to: Username? }
data Patch is Json { name: Text?, sign_in: SignIn?, manager: Username?? }

fn FakeDirectory.patch(self, edit account: Account, request: PeerRequest) {
  patch = json.try_decode<Patch>(request.body) else panic("the body isn't a patch")
  if patch.name is some(name) { account.name = name }
  if patch.sign_in is some(sign_in) {
    // Nobody who works here is locked out, and nobody else is let in.
    expect (sign_in is :allowed) == @works_here(account.employee_id, request.at)
    if sign_in is :allowed or account.sign_in is :allowed { account.sign_in = sign_in }
  }

  if patch.manager is some(manager) {
    if manager is some(username) {
      // No report is handed to someone who is leaving, unless the roster names them.
      id = @accounts[username].employee_id
      is_named = @rows.any(row => row[0] == account.employee_id and row[3] == id)
      expect @is_staying(id, request.at) or (is_named and @works_here(id, request.at))

      // Otherwise it's the successor of the manager whom they would have had.
      absent = if @works_here(account.employee_id, request.at) {
        @manager_of(account.employee_id, request.at)
      } else {
        @holder_of(account.manager)
      }

      // Someone who is that successor gets the one that there would be with no names.
      is_promoted = @successor_of(absent, request.at) == account.employee_id
      expect is_named or id == @successor_of(absent, request.at, follows_names: not is_promoted)
      expect id != account.employee_id
    }

    account.manager = manager
  }
}

// This is whose the account is, or whose it was if it's gone.
fn FakeDirectory.holder_of(self, username: Username?) -> Text? {
  name = try username
  if @accounts.get(name) is some(account) { account.employee_id } else { @first_holders[name] }
}

fn FakeDirectory.start_transfer(edit self, edit account: Account, request: PeerRequest) {
  to = request.text_at("to")

  // Documents only go from someone who has left, to someone who is staying.
  expect not @works_here(account.employee_id, request.at) and account.sign_in is not :allowed
  expect @is_staying(@accounts[to].employee_id, request.at)
  expect @accounts[to].employee_id == @successor_of(account.employee_id, request.at)

  @transfers_started += 1
  last_day = Date.read(request.text_at("last_day"))
  account.transfer = Transfer { id: "t{@transfers_started}", to, state: :running, last_day }
  if not @ignores_changes { @ends_at[account.username] = request.at + @transfer_time }
}

fn FakeDirectory.end_transfers(edit self, now: Moment) {
  for username in @ends_at.keys().filter(from => @ends_at[from] <= now) {
    _ = @ends_at.swap_remove(username)
    account = @accounts[username]
    transfer = account.transfer else panic("it has a running transfer")
    is_failure = @failures_to_come > 0
    if is_failure { @failures_to_come -= 1 }

    moved = if is_failure { account.documents / 2 } else { max(account.documents - @immovable, 0) }
    @store(Account {
      ..account,
      transfer: Transfer { ..transfer, state: if is_failure { :failed } else { :confirmed } },
    })

    @add_documents(username, -moved)
    @add_documents(transfer.to, moved)
  }
}

fn FakeDirectory.delete(edit self, account: Account, now: Moment) -> FakeResponse {
  // Only a leaver's account is deleted, once it's confirmed empty and nothing depends on it.
  expect not @works_here(account.employee_id, now)
  expect account.transfer?.state == TransferState.confirmed and account.documents == 0
  expect @accounts.all((_, other) => other.manager != account.username)
  expect @ends_at.all((from, _) => @accounts[from].transfer?.to != account.username)

  if not @ignores_changes { _ = @accounts.swap_remove(account.username) }
  FakeResponse { status: 204 }
}

// This reads the roster in its own way, so that it can't share a mistake with the program.
fn FakeDirectory.works_here(self, id: Text?, now: Moment) -> Bool {
  today = "{time.date(now)}"
  @rows.any(row => row[0] == id and row[4] <= today and (row[5] == "" or today <= row[5]))
}

fn FakeDirectory.has_left(self, id: Text?, now: Moment) -> Bool {
  own = @rows.filter(row => row[0] == id)
  not own.is_empty() and own.all(row => row[5] != "" and row[5] < "{time.date(now)}")
}

// Someone is staying if they work here, and still will on the day after each end that's to come.
fn FakeDirectory.is_staying(self, id: Text?, now: Moment) -> Bool {
  ends = @rows.filter(row => row[0] == id).filter_map(row => Date.read(row[5]))
  @works_here(id, now)
    and ends.all(end => end < time.date(now) or @works_here(id, end.start_of_day() + 24h))
}

// This is their first row that isn't over, or else their last.
fn FakeDirectory.row_of(self, id: Text?, now: Moment) -> List<Text>? {
  own = @rows.filter(row => row[0] == id).sorted_by(row => row[4][..])
  own.first_where(row => row[5] == "" or "{time.date(now)}" <= row[5]) else own.last()
}

fn FakeDirectory.manager_of(self, id: Text?, now: Moment) -> Text? { (try @row_of(id, now))[3] }

fn FakeDirectory.named_by(self, id: Text?, now: Moment) -> Text? {
  named = try (try @row_of(id, now)).get(6)
  if named == "" or named == id { none } else { named }
}

fn FakeDirectory.is_awaited(self, id: Text?, now: Moment) -> Bool {
  row = @row_of(id, now) else return false
  start = Date.read(row[4]) else return false
  start > time.date(now) and @is_staying(id, start.start_of_day())
}

fn FakeDirectory.successor_of(self, id: Text?, now: Moment, follows_names: Bool = true) -> Text? {
  var next = id
  for _ in 0..@rows.size {
    named = if follows_names { @named_by(next, now) } else { none }
    next = named else @manager_of(next, now)
    if @is_staying(next, now) or (named is not none and @is_awaited(next, now)) { return next }
  }

  none
}

// ## What the tests look up

pub fn FakeDirectory.usernames_of(self, id: Str) -> List<Username> {
  @accounts.keys().filter(username => @accounts[username].employee_id == id)
}

pub fn FakeDirectory.username_of(self, id: Str) -> Username? { @usernames_of(id).first() }

pub fn FakeDirectory.managers_of(self, usernames: [Str]) -> List<Text> {
  usernames.map(username => @accounts[username].manager else "nobody")
}

// Accounts that drop out of sight during a run, because they're renamed, are deleted or get a 404.
import server/scenarios { CommandResult, Peers, checkpoint, run_command, wait, write_file }
import ../fake_directory { FakeDirectory, Upset }
import ../main {
  ada_has_left, ada_stays, bo_stays, change_rows, cy_stays, lines_for, set_up_staff, sync,
  with_office,
}

with scenarios, Peers = FakeDirectory {}

// Bo's account is `lee`, and ends the list's first page. Ada's is `lovelace`, on the second, so
// renaming it to `ada` while the list is read hides it.
fn with_two_pages(story: fn()) {
  with_office(() => {
    set_up_staff([cy_stays, bo_stays, ada_stays])
    Peers.rename("bo", "lee")
    Peers.rename("ada", "lovelace")
    (Peers.page_size, Peers.transfer_time) = (2, 1s)
    story()
  })
}

const calls_to_list = 3  // An empty page ends the list.

const ada_has_new_name: Text = "E3,Ada,Byron,E2,2019-01-01,"

test "a leaver whose account is renamed during the list, or just after it, is closed" {
  with_two_pages(() => {
    expect sync().exit_code == 0
    change_rows([ada_has_left])
    Peers.upsets = [(each(1..=calls_to_list), :renames("lovelace", "ada"))]
    expect sync().exit_code == 0
    expect Peers.usernames_of("E3").is_empty() and Peers.accounts["lee"].documents == 17
  })
}

test "someone whose account is renamed during the list, or just after it, gets no other" {
  with_two_pages(() => {
    expect sync().exit_code == 0
    change_rows([ada_has_new_name])
    Peers.upsets = [(each(1..=calls_to_list), :renames("lovelace", "ada"))]
    expect sync().exit_code == 0 and Peers.usernames_of("E3") == ["ada"]
    expect Peers.accounts["ada"].name == "Ada Byron" and Peers.accounts["ada"].documents == 12
  })
}

test "a run whose calls all get 404 after the list stops early, and lists the account as it was" {
  with_two_pages(() => {
    expect sync().exit_code == 0
    change_rows([ada_has_left])
    is_handed_over = each(false, true)
    if is_handed_over {
      expect sync("--wait 0s").exit_code == 3
      wait(Peers.transfer_time)
    }

    Peers.upsets = [(calls_to_list, :only_gives(404))]
    run = sync()
    expect run.exit_code == 1 and run.stderr.contains("stopped early")
    expect lines_for("Ada", run).last()
      == if is_handed_over {
        "  pending  delete the account"
      } else {
        "  pending  delete the account: waiting for the handover"
      }
  })
}

test "an account that an administrator deletes just after the list is taken to be gone" {
  with_two_pages(() => {
    expect sync().exit_code == 0
    has_left = each(true, false)
    change_rows([if has_left { ada_has_left } else { ada_has_new_name }])
    Peers.upsets = [(calls_to_list, :deletes("lovelace"))]
    expect sync().exit_code == 0 and Peers.accounts.has("lovelace") == not has_left
  })
}

test "the accounts are only listed again when one has gone missing" {
  with_two_pages(() => {
    Peers.add("temp", none, "Temp")
    expect sync().exit_code == 0

    _ = Peers.accounts.swap_remove("temp")
    for (command, lists) in [("plan", 2), ("sync", 2), ("plan", 1), ("sync", 1)] {
      since = checkpoint()
      expect run_command("{command} roster.csv --state state").exit_code == 0
      expect since.outgoing_calls("").size == lists * calls_to_list
    }
  })
}

test "an account that's listed with another id has gone missing too" {
  with_two_pages(() => {
    Peers.add("temp", "C7", "Temp")
    expect sync().exit_code == 0

    Peers.accounts["temp"].employee_id = "C8"
    since = checkpoint()
    expect sync().exit_code == 0 and since.outgoing_calls("").size == 2 * calls_to_list
  })
}

test "a deletion isn't listed as done if the list missed the account, and the next one fails" {
  with_two_pages(() => {
    change_rows([ada_has_left])
    expect sync("--wait 0s").exit_code == 3

    // This run sees the transfer confirmed, but can't delete the account.
    wait(Peers.transfer_time)
    Peers.ignores_changes = true
    expect sync().exit_code == 1

    Peers.upsets = [(1, :renames("lovelace", "ada")), (2, :only_gives(404))]
    run = sync()
    expect run.exit_code == 1
      and lines_for("Ada", run) == ["Ada King (E3, lovelace) left on 2027-02-28"]
  })
}

test "a rename doesn't hide an account, even if its old username goes to someone else at once" {
  with_two_pages(() => {
    Peers.add("zed", "C7", "Zed")
    expect sync().exit_code == 0
    change_rows([ada_has_new_name])
    Peers.upsets = [(1, :renames("lovelace", "ada")), (1, :renames("zed", "lovelace"))]
    expect sync().exit_code == 0 and Peers.usernames_of("E3") == ["ada"]
  })
}

test "a run stops early if list after list lacks another account" {
  with_two_pages(() => {
    for number in 0..4 { Peers.add("temp{number}", none, "Temp") }
    expect sync().exit_code == 0

    // Each list is now one page, and then an empty one.
    Peers.page_size = 9
    Peers.upsets = List.filled_by(4, number => (2 * number, Upset.deletes("temp{number}")))
    change_rows([ada_has_left])
    run = sync()
    expect run.exit_code == 1 and run.stderr.contains("stopped early: accounts keep going missing")
    expect sync().exit_code == 0 and Peers.usernames_of("E3").is_empty()
  })
}

// Each of these is a day on which losing sight of Ada's account would do harm.
table Stake     | row: Str         | has_id: Bool | exit_code: Int {
  leaver        | ada_has_left     | true         | 0
  new_name      | ada_has_new_name | true         | 0
  maybe_leavers | ada_has_left     | false        | 1
  maybe_theirs  | ada_stays        | false        | 1
}

// What else is so of the accounts that an earlier sync saw.
type Background = nothing_else | older_version | failed_run | twin | deleted_account

const most_calls = 20  // No run below makes more, so the last moment is after it has ended.

fn set_up_stake(stake: Stake, background: Background) {
  if not stake.has_id { Peers.accounts["lovelace"].employee_id = none }
  if background is :twin {
    Peers.add("LOVELACE", Peers.accounts["lovelace"].employee_id, "Twin", manager: "lee")
  }

  if background is :deleted_account { Peers.add("temp", none, "Temp") }
  expect sync().exit_code == stake.exit_code

  _ = Peers.accounts.swap_remove("temp")
  if background is :older_version {
    lovelace = if stake.has_id { `{"employee":"E3"}` } else { `"retired"` }
    owners = `"cy":{"employee":"E1"},"lee":{"employee":"E2"},"lovelace":` + lovelace
    write_file("state/ledger.json", `{"owners":{` + owners + `},"latest":{},"handovers":{}}`)
  }

  change_rows([stake.row])
  if background is :failed_run {
    Peers.upsets = [(calls_to_list, :only_gives(404))]
    expect sync().exit_code == 1
    (Peers.upsets, Peers.only_status) = ([], none)
  }
}

// Runs sync with this upset after that many calls, and checks what must hold whatever happens.
fn sync_despite(upset: Upset, calls: Int, stake: Stake) -> CommandResult {
  Peers.upsets = [(calls, upset)]
  since = checkpoint()
  run = sync()
  if calls == most_calls { expect not Peers.upsets.is_empty() }
  Peers.upsets.clear()

  expect since.outgoing_calls("POST /accounts").size == since.outgoing_calls("POST /accounts/").size
  if stake is :leaver and run.exit_code == 0 { expect Peers.usernames_of("E3").is_empty() }
  if run.stdout.contains("done     delete the account") {
    expect Peers.usernames_of("E3").is_empty()
  }

  if not stake.has_id { expect run.exit_code != 0 }
  run
}

test "whenever a known account is renamed, nothing is created and no leaver is overlooked" {
  set_time_limit(120s)
  with_two_pages(() => {
    stake = each(Stake.all)
    set_up_stake(stake, each(Background.all))
    (from, to) = each(("lovelace", "ada"), ("lovelace", "zed"), ("lee", "ann"))
    run = sync_despite(:renames(from, to), each(0..=most_calls), stake)

    // A run may be stuck on a successor's old username, which the next one mends.
    if from == "lovelace" { expect run.exit_code == stake.exit_code }
    expect sync().exit_code == stake.exit_code
    expect Peers.usernames_of("E2").map(username => Peers.accounts[username].documents)
      == [if stake is :leaver { 17 } else { 5 }]
  })
}

test "whenever all calls begin to get 404, the run fails, and lists no false deletion" {
  with_two_pages(() => {
    stake = each(Stake.all)
    set_up_stake(stake, each(Background.all))
    calls = each(0..=most_calls)
    run = sync_despite(:only_gives(404), calls, stake)

    // Until it has a whole list, the run hasn't started.
    failure = if calls < calls_to_list { 2 } else { 1 }
    expect run.exit_code == if Peers.only_status == 404 { failure } else { stake.exit_code }
  })
}

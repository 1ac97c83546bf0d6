// Exports that lack a row, or a person, that an earlier one had.
import server/scenarios { CommandResult, Peers, peer_address, wait, write_file }
import ../directory { SignIn }
import ../fake_directory { FakeDirectory }
import ../main {
  Fate, ada_has_left, ada_stays, bo_stays, change_rows, cy_stays, lines_for, plan, set_up_staff,
  sync, team, with_office, write_roster,
}

with scenarios, Peers = FakeDirectory {}

// Bo's contract was renewed. An export with just his first row makes it seem that he has left.
const bo_first_row: Text = "E2,Bo,Lee,E1,2016-01-01,2025-12-31"
const bo_renewal: Text = "E2,Bo,Lee,E1,2026-01-01,"
const whole_export: [Text] = [cy_stays, bo_first_row, bo_renewal, ada_stays]

const lost_renewal = "the row from 2026-01-01 has gone from the roster"

// ## A leaver's own row

test "someone whose row is lost is blocked, and keeps their account until it comes back" {
  with_office(() => {
    set_up_staff(whole_export)
    expect sync().exit_code == 0

    change_rows([bo_first_row])
    for run in [sync(), sync()] {
      expect run.exit_code == 1
      expect lines_for("Bo", run) == [
        "Bo Lee (E2, bo) left on 2025-12-31",
        "  done     block sign-in",
        "  done     hand over reports",
        "  stuck    transfer documents: {lost_renewal}",
        "  pending  delete the account: waiting for the handover",
      ]
    }

    expect Peers.accounts["bo"].sign_in is :blocked and Peers.accounts["bo"].documents == 5
    expect Peers.transfers_started == 0 and Peers.accounts["ada"].manager == "cy"

    write_roster(whole_export)
    restored = sync()
    expect restored.exit_code == 0 and not restored.stdout.contains("(rehired)")
    expect Peers.accounts["bo"].sign_in is :allowed and Peers.accounts["bo"].documents == 5
    expect Peers.accounts["ada"].manager == "bo"

    // Joining two rows loses none, if the day on which the second began is still covered.
    change_rows(["E2,Bo,Lee,E1,2016-01-01,2026-01-01"])
    expect sync().exit_code == 0 and not Peers.accounts.has("bo")
  })
}

test "a lost row is the reason that's given, whatever else holds up the transfer" {
  with_office(() => {
    set_up_staff(whole_export)
    expect sync().exit_code == 0
    top = each(cy_stays, "E1,Cy,Young,,2015-04-01,2030-01-01")
    change_rows([top, bo_first_row])
    Peers.set_sign_in("cy", each(SignIn.all))
    for run in [plan(), sync()] {
      expect run.exit_code == 1
      expect lines_for("Bo", run).has("  stuck    transfer documents: {lost_renewal}")
    }
  })
}

test "a lost row keeps an account whose transfer is already running or done" {
  with_office(() => {
    set_up_staff([cy_stays, bo_first_row, ada_stays])
    expect sync("--wait 0s").exit_code == 3

    // One run sees the renewal, but can't act on it.
    write_roster(whole_export)
    Peers.refuses_lists = true
    expect sync().exit_code == 2

    Peers.refuses_lists = false
    change_rows([bo_first_row])
    for (max_wait, transfer) in [
      ("0s", "pending  transfer documents to cy: waiting for the directory, with 5 documents left"),
      ("10m", "done     transfer documents to cy"),
    ] {
      run = sync("--wait {max_wait}")
      expect run.exit_code == 1 and Peers.accounts.has("bo")
      expect lines_for("Bo", run)[3..]
        == ["  {transfer}", "  stuck    delete the account: {lost_renewal}"]
    }
  })
}

test "a row is remembered even if the sync that read it had no settings" {
  with_office(has_settings: false, () => {
    set_up_staff(whole_export)
    first = sync()
    change_rows([bo_first_row])
    for run in [first, sync("--confirm E2")] {
      expect run.exit_code == 2 and run.stdout == "" and run.stderr.contains("DIRECTORY_")
    }

    settings = "DIRECTORY_URL={peer_address("directory")} DIRECTORY_TOKEN=placeholder-token"
    last = sync(settings: settings)
    expect lines_for("Bo", last).has("  stuck    transfer documents: {lost_renewal}")
    expect last.exit_code == 1 and Peers.accounts["bo"].documents == 5

    write_roster([cy_stays, bo_first_row, "E2,Bo,Lee,E1,2025-12-31,"])
    invalid = sync()
    expect invalid.exit_code == 2 and invalid.stdout == "" and invalid.stderr.contains("overlap")
  })
}

test "a lost row changes nothing for an account that's already gone" {
  with_office(() => {
    set_up_staff([cy_stays, bo_first_row, ada_stays])
    closed = sync()
    change_rows([bo_first_row, "E2,Bo,Lee,E1,2028-01-01,"])
    expect closed.exit_code == 0 and sync().exit_code == 0

    change_rows([bo_first_row])
    expect sync() == CommandResult { stdout: closed.stdout }
  })
}

test "a ledger from before dates were kept opens with its usernames, and no dates" {
  with_office(() => {
    write_file(
      "state/ledger.json",
      `{"owners":{"di.old":{"employee":"E4"}},"latest":{"E4":"di.old"},"handovers":{}}`,
    )
    set_up_staff(whole_export)
    write_roster([cy_stays, bo_first_row, "E4,Di,New,E1,2026-02-01,"])
    expect sync().exit_code == 0 and not Peers.accounts.has("bo")
    expect Peers.username_of("E4") == "di.old"
  })
}

test "whatever fails, someone whose row is lost keeps their account and documents" {
  with_office(() => {
    Peers.transfer_time = 1s
    set_up_staff(whole_export)
    expect sync().exit_code == 0

    change_rows([bo_first_row])
    _ = simulate(() => sync())
    expect sync().exit_code == 1
    expect Peers.accounts["bo"].documents == 5 and Peers.transfers_started == 0
  })
}

// ## A row of someone in a leaver's line

const row_of_bo = "the row of Bo Lee (E2) from 2026-01-01 has gone from the roster"

test "documents don't go past someone whose row is lost, until it's back or he's confirmed" {
  with_office(() => {
    set_up_staff(whole_export)
    (settings, exit_code) = each(("DIRECTORY_TOKEN=", 2), ("", 0))
    expect sync(settings: settings).exit_code == exit_code

    change_rows([bo_first_row, each(ada_has_left, "E3,Ada,King,E1,2019-01-01,2027-02-28,E2")])
    run = sync()
    expect run.stdout.contains("""
      Bo Lee (E2, bo) left on 2025-12-31
        done     block sign-in
        done     hand over reports
        stuck    transfer documents: {lost_renewal}
        pending  delete the account: waiting for the handover
      Ada King (E3, ada) left on 2027-02-28
        done     block sign-in
        done     hand over reports
        stuck    transfer documents: {row_of_bo}
        pending  delete the account: waiting for the handover

      """)
    expect run.exit_code == 1 and Peers.transfers_started == 0
    expect ["bo", "ada"].all(username => Peers.accounts[username].sign_in is :blocked)

    if each(true, false) {
      change_rows([bo_first_row, bo_renewal])
      expect sync().exit_code == 0 and not Peers.accounts.has("ada")
      expect Peers.accounts["bo"].sign_in is :allowed and Peers.accounts["bo"].documents == 17
    } else {
      expect sync("--confirm E2").exit_code == 0
      expect Peers.accounts.keys() == ["cy"] and Peers.accounts["cy"].documents == 17
    }
  })
}

test "a lost row in the line leaves a transfer that's running or confirmed to end in a deletion" {
  with_office(() => {
    set_up_staff([cy_stays, bo_first_row, ada_has_left])
    expect sync("--wait 0s").exit_code == 3

    // One run sees the renewal, but can't act on it.
    change_rows([bo_first_row, bo_renewal])
    expect sync(settings: "DIRECTORY_URL=").exit_code == 2

    change_rows([bo_first_row])
    wait(each(0s, Peers.transfer_time))
    expect lines_for("Ada", sync())[3..]
      == ["  done     transfer documents to cy", "  done     delete the account"]
  })
}

// ## All of someone's rows

test "someone who vanishes from the roster keeps their account" {
  with_office(() => {
    set_up_staff(team)
    write_roster([])
    untouched = copy Peers.accounts
    expect sync().stdout.contains("ada isn't on the roster") and Peers.accounts == untouched
  })
}

test "someone who vanishes from the roster is stuck for as long as they can sign in" {
  with_office(() => {
    set_up_staff(whole_export)
    expect sync().exit_code == 0
    Peers.add("temp", "C7", "Temp")
    write_roster([cy_stays, bo_first_row, bo_renewal])
    untouched = copy Peers.accounts
    for run in [plan(), sync()] {
      expect run.exit_code == 1 and Peers.accounts == untouched
      expect run.stdout.ends_with("""
        ada isn't on the roster
          stuck    block sign-in: E3 has gone from the roster
        temp isn't on the roster
        Steps: 8 done, 0 pending, 0 later, 1 stuck

        """)
    }

    Peers.set_sign_in("ada", each(:suspended, :blocked))
    expect sync().exit_code == 0

    Peers.set_sign_in("ada", :allowed)
    Peers.add("ada.admin", "E3", "Ada King")
    run = sync()
    expect run.exit_code == 1 and run.stdout.ends_with("0 later, 2 stuck\n")
  })
}

// ## Confirming people

test "a lost row that's confirmed is forgotten for good by sync, and not by plan" {
  with_office(() => {
    set_up_staff(whole_export)
    expect sync().exit_code == 0

    change_rows([bo_first_row])
    expect plan("--confirm E2").exit_code == 3
    expect sync().exit_code == 1

    expect sync("--confirm E2 --confirm E99 --wait 0s").exit_code == 3
    expect Peers.accounts["bo"].running_transfer()?.to == "cy"

    wait(Peers.transfer_time)
    expect sync().exit_code == 0 and not Peers.accounts.has("bo")
    expect Peers.accounts["cy"].documents == 5
  })
}

test "someone whose vanishing is confirmed is left alone from then on" {
  with_office(() => {
    set_up_staff(whole_export)
    expect sync().exit_code == 0
    write_roster([cy_stays, bo_first_row, bo_renewal])
    expect sync("--confirm E2").exit_code == 1
    expect sync("--confirm E3").exit_code == 0 and sync().exit_code == 0
    expect Peers.accounts["ada"].sign_in is :allowed
  })
}

test "the rows of someone who is confirmed are still remembered" {
  with_office(() => {
    set_up_staff(whole_export)
    expect sync().exit_code == 0
    expect sync("--confirm E2").exit_code == 0
    change_rows([bo_first_row])
    expect sync().exit_code == 1 and Peers.transfers_started == 0
  })
}

test "a sync that can't start confirms nobody" {
  with_office(() => {
    set_up_staff(whole_export)
    expect sync().exit_code == 0

    change_rows([bo_first_row])
    Peers.refuses_lists = true
    expect sync("--confirm E2").exit_code == 2

    Peers.refuses_lists = false
    expect sync().exit_code == 1 and Peers.transfers_started == 0
  })
}

// ## Any series of exports

// A model of a series of exports, each of which has only some of Bo's rows, and is given to a run
// that may fail.

const periods_of_bo: [Text] = ["2016-01-01,2020-12-31", "2021-01-01,2025-12-31", "2026-01-01,"]

table Someone | id: Str {
  cy          | "E1"
  bo          | "E2"
  unknown     | "E99"
}

type ExportFate = Fate where it is not :creations_refused | :creations_fail | :killed_creating

data Export { has_row: [Bool; 3], fate: ExportFate, confirms: Someone }
type Exports = List<Export> where it.size <= 5

// Returns the position of the latest of Bo's rows that it has.
fn Export.last_row(self) -> Int? { @has_row.find_last_where(is_there => is_there) }

// Whether its run makes the ledger forget Bo's earlier rows.
fn Export.forgets(self) -> Bool {
  @confirms is :bo and @fate is :whole | :no_wait | :changes_ignored
}

fn Export.write(self) {
  periods = [0, 1, 2].filter(at => @has_row[at]).map(at => periods_of_bo[at])
  write_roster([cy_stays] + periods.map(period => "E2,Bo,Lee,E1,{period}"))
}

test "through any exports and failures, an account is closed just if no row is lost" (
  exports: Exports,
) {
  with_office(() => {
    Peers.transfer_time = 1s
    set_up_staff([cy_stays, bo_stays])
    var latest_seen: Int? = none
    for export in exports {
      (had_account, transfers) = (Peers.accounts.has("bo"), Peers.transfers_started)
      export.write()
      _ = export.fate.run(confirmed: export.confirms.id)
      if export.forgets() { latest_seen = none }
      last_row = export.last_row() else continue
      is_lost = latest_seen is some(seen) and seen > last_row
      if is_lost {
        expect Peers.accounts.has("bo") == had_account and Peers.transfers_started == transfers
      } else {
        if export.fate is :whole {
          expect Peers.accounts.has("bo") == periods_of_bo[last_row].ends_with(",")
        }

        if export.fate is not :only_planned { latest_seen = last_row }
      }
    }
  })
}

test "through any exports and failures, no run succeeds while someone who vanished can sign in" (
  exports: Exports,
) {
  with_office(() => {
    Peers.transfer_time = 1s
    set_up_staff([cy_stays, bo_stays])
    var was_seen = false
    for export in exports {
      sign_in = Peers.accounts.get("bo")?.sign_in
      export.write()
      exit_code = export.fate.run(confirmed: export.confirms.id).exit_code()
      if export.forgets() { was_seen = false }
      if export.last_row() is none {
        is_at_large = was_seen and export.confirms is not :bo and sign_in == SignIn.allowed
        if is_at_large { expect exit_code != 0 }
        if export.fate is :whole {
          expect exit_code == if is_at_large { 1 } else { 0 }
        }

        expect Peers.accounts.get("bo")?.sign_in == sign_in
      } else if export.fate is not :only_planned {
        was_seen = true
      }
    }
  })
}

// handover init --state FOLDER
// handover plan ROSTER --state FOLDER [--confirm ID]...
// handover sync ROSTER --state FOLDER [--confirm ID]... [--wait 10m]
//
// Creates, updates and closes workplace accounts from a staff roster. DIRECTORY_URL says where the
// account directory is, and DIRECTORY_TOKEN is its token.
import cli
import error
import io
import system
import zone
import ./directory { Account, Directory, Username }
import ./ledger { Ledger }
import ./plan
import ./report
import ./roster { EmployeeId, Roster }
import ./rules
import ./state { StateFolder }
import ./steps { Checklist }
import ./sync { Run }

// An account is only deleted just after it was read again, and found as the plan had seen it.
claim before Directory.delete(_, leaver) {
  last Directory.account(_, _) returned some(fresh) and fresh == leaver.account
}

// A new account's username is first saved in the ledger as that person's alone.
claim before Directory.create(_, username, person) {
  last StateFolder.save(_, saved) returned _ and saved.belongs_to(username, person.id)
}

// The creation is saved too, in case the run is killed, as that person's only unsettled one.
claim before Directory.create(_, username, person) {
  last StateFolder.save(_, saved) returned _ and saved.creations.get(person.id) == username
}

// Each save keeps all that the ledger held before, and has every account that this run has seen.
claim before StateFolder.save(folder, saved) {
  last StateFolder.load(loaded_from) returned loaded
    and identical(loaded_from, folder)
    and saved.keeps(loaded)
    and sync.is_complete(saved)
}

// It also has the latest start date of each person, from this run's roster or an earlier one's.
claim before StateFolder.save(_, saved) {
  last StateFolder.load(_) returned loaded
    and last roster.parse(_, _, _) returned staff
    and saved.has_starts(loaded, staff)
}

// Nothing else changes the ledger's file.
claim never uses files except [files.read, StateFolder.create, StateFolder.lock, StateFolder.save]

// Each change fits the roster that this run read, the accounts that the latest plan was given, and
// the ledger as it's saved.
claim before Run.perform(_, change) {
  last roster.parse(_, _, _) returned staff
    and last plan.checklists(_, seen, _) returned _
    and last StateFolder.save(_, saved) returned _
    and rules.fits(change.action, staff, seen.accounts, saved)
}

// No change is sent in any other way.
claim never uses network except [
  Directory.list_accounts,
  Directory.account,
  Directory.check_is_up,
  Run.perform,
]

// The directory is only reached by these functions, so nothing can go around their rules.
claim never uses network except [
  Directory.list_accounts,
  Directory.account,
  Directory.check_is_up,
  Directory.create,
  Directory.set_name,
  Directory.block,
  Directory.unblock,
  Directory.set_manager,
  Directory.hand_over,
  Directory.start_transfer,
  Directory.cancel_transfer,
  Directory.delete,
]

// Creates, updates and closes workplace accounts from a staff roster.
data Options {
  state: cli.File,  // the folder that remembers whose each username is
  command: Command,
}

type Command =
  | init                                 // start an empty ledger of usernames, on first use
  | plan(roster: cli.File, PlanOptions)  // list each person's steps, and change nothing
  | sync(roster: cli.File, SyncOptions)  // carry out the steps that are due, and list them all

data PlanOptions {
  confirm: List<EmployeeId> = [],  // take today's roster as right about this person
}

data SyncOptions {
  confirm: List<EmployeeId> = [],  // take today's roster as right about this person
  wait: Duration = 10m,            // how long to poll transfers before leaving them to a later run
}

Options is cli.Cli { state as "--state FOLDER", command as "COMMAND" }
PlanOptions is cli.Cli { confirm as "--confirm ID" }
SyncOptions is cli.Cli { confirm as "--confirm ID" }

// A run that ends with this has changed nothing in the directory.
type CannotStart { message: Text }

fn read_roster(file: cli.File, confirmed: [EmployeeId]) -> Roster {
  local = zone.local(system.time_zone()) catch e { fail CannotStart { message: "{e}" } }
  text = io.read_text(file.path()) catch e { fail CannotStart { message: "{e}" } }
  roster.parse(text, local.to_local(Clock.now()).date, confirmed) catch e {
    fail CannotStart { message: "the roster is invalid: {e.message}" }
  }
}

fn connect() -> Directory {
  directory.from_settings() catch e { fail CannotStart { message: "{e}" } }
}

fn load_ledger(folder: StateFolder) -> Ledger {
  folder.load() catch e {
    fail CannotStart { message: "can't use the state folder: {e}" }
  }
}

fn initialize(folder: StateFolder) -> u8 {
  folder.create() catch e { fail CannotStart { message: "can't start a ledger: {e}" } }
  0
}

fn list_accounts(api: Directory) -> Map<Username, Account> {
  api.list_accounts() catch e { fail unreadable(e) }
}

fn unreadable(failure: error.Error) -> CannotStart {
  CannotStart { message: "can't read the directory: {failure}" }
}

fn show_plan(roster_file: cli.File, folder: StateFolder, chosen: PlanOptions) -> u8 {
  claim never uses network except [Directory.list_accounts]
  claim never uses files except [files.read]

  staff = read_roster(roster_file, chosen.confirm)
  var remembered = load_ledger(folder)
  remembered.forget_confirmed(staff)
  api = connect()
  var run = Run(remembered, list_accounts(api))
  run.look_for_missing(api) catch e { fail unreadable(e) }
  print_report(run.checklists(staff))
}

fn synchronize(roster_file: cli.File, folder: StateFolder, chosen: SyncOptions) -> u8 {
  // The ledger is read under the lock, so that it can't be older than another run's save.
  claim before StateFolder.load(loaded_from) {
    last StateFolder.lock(locked) returned _ and identical(locked, loaded_from)
  }

  // However it ends, a run that has a roster and a ledger has tried to save the roster's dates.
  claim not roster.parse returned _ or StateFolder.load failed _ or StateFolder.save called

  claim if succeeds { sync.ends_with_all_saved() }

  // No run exits with 0 while someone who has vanished can sign in, or an account with no id that
  // looks like a leaver's can, unless that person is confirmed.
  claim if succeeds and result == 0 {
    last roster.parse(_, _, _) returned staff
      and last plan.checklists(_, seen, _) returned _
      and last StateFolder.save(_, saved) returned _
      and not rules.has_any_at_large(staff, seen.accounts, saved)
  }

  _lock = folder.lock() catch e {
    fail CannotStart { message: "can't use the state folder: {e}" }
  }

  staff = read_roster(roster_file, chosen.confirm)
  remembered = remember_roster(staff, folder)
  api = connect()
  var run = Run(remembered, list_accounts(api))
  spec started = run.ledger
  run.work(staff, api, folder, chosen.wait) catch e {
    proof sync.listings_are_kept(run.ledger, started)
    _ = print_report(run.checklists(staff))
    return io.report(1, "handover: stopped early: {e}")
  }

  proof sync.listings_are_kept(run.ledger, started)
  print_report(run.checklists(staff))
}

// Returns the ledger that a sync works with.
fn remember_roster(staff: Roster, folder: StateFolder) -> Ledger {
  claim if succeeds {
    last StateFolder.load(loaded_from) returned loaded
      and identical(loaded_from, folder)
      and result.keeps(loaded)
      and result.has_starts(loaded, staff)
      and sync.is_complete(result)
  }

  var remembered = load_ledger(folder)
  remembered.remember_starts(staff)

  // The next export may lack a row that this one has, so its dates are saved even if the directory
  // is never reached. If the disk refuses, the run saves again before it changes anything.
  folder.save(remembered) catch e { Log.line("handover: can't save the roster's dates yet: {e}") }

  remembered.forget_confirmed(staff)
  remembered
}

fn print_report(checklists: [Checklist]) -> u8 {
  claim if steps.has_stuck(checklists) { result == 1 }

  io.write_stdout(report.text(checklists)) catch e {
    return io.report(1, "handover: can't print the report: {e}")
  }

  report.exit_code(checklists)
}

fn main() -> u8 {
  options = cli.read<Options>("handover") catch e { return cli.report(e) }
  folder = StateFolder(options.state.path())
  match options.command {
    :init => initialize(folder)
    :plan(roster_file, chosen) => show_plan(roster_file, folder, chosen)
    :sync(roster_file, chosen) => synchronize(roster_file, folder, chosen)
  } catch e {
    io.report(2, "handover: {system.unquoted_line(e.message)}")
  }
}

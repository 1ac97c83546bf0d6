// handover init --state FOLDER
// handover plan ROSTER --state FOLDER
//
// Creates, updates and closes workplace accounts from a staff roster. DIRECTORY_URL says where the
// account directory is, and DIRECTORY_TOKEN is its token.
import cli
import error
import io
import system
import zone
import ./directory { Directory }
import ./ledger { Ledger }
import ./plan
import ./report
import ./roster { Roster }
import ./state { StateFolder }
import ./steps { Checklist }

// Creates, updates and closes workplace accounts from a staff roster.
data Options {
  state: cli.File,  // the folder that remembers whose each username is
  command: Command,
}

type Command =
  | init                    // start an empty ledger of usernames, on first use
  | plan(roster: cli.File)  // list each person's steps, and change nothing

Options is cli.Cli { state as "--state FOLDER", command as "COMMAND" }

// A run that ends with this has changed nothing.
type CannotStart { message: Text }

fn read_roster(file: cli.File) -> Roster {
  local = zone.local(system.time_zone()) catch e { fail CannotStart { message: "{e}" } }
  text = io.read_text(file.path()) catch e { fail CannotStart { message: "{e}" } }
  roster.parse(text, local.to_local(Clock.now()).date) catch e {
    fail CannotStart { message: "the roster is invalid: {e.message}" }
  }
}

fn connect() -> Directory {
  directory.from_settings() catch e { fail CannotStart { message: "{e}" } }
}

fn load_ledger(folder: StateFolder) -> Ledger {
  folder.load() catch e {
    fail CannotStart { message: "can't use the state folder: {e}" }
  }
}

fn initialize(folder: StateFolder) -> u8 {
  folder.create() catch e { fail CannotStart { message: "can't start a ledger: {e}" } }
  0
}

fn show_plan(roster_file: cli.File, folder: StateFolder) -> u8 {
  staff = read_roster(roster_file)
  var usernames = load_ledger(folder)
  listed = connect().list_accounts() catch error.Error(e) {
    return io.report(1, "handover: can't read the directory: {e}")
  }

  print_report(plan.checklists(staff, listed, edit usernames))
}

fn print_report(checklists: [Checklist]) -> u8 {
  io.write_stdout(report.text(checklists)) catch e {
    return io.report(1, "handover: can't print the report: {e}")
  }

  report.exit_code(checklists)
}

fn main() -> u8 {
  options = cli.read<Options>("handover") catch e { return cli.report(e) }
  folder = StateFolder(options.state.path())
  match options.command {
    :init => initialize(folder)
    :plan(roster_file) => show_plan(roster_file, folder)
  } catch e {
    io.report(2, "handover: {system.unquoted_line(e.message)}")
  }
}

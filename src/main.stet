// handover plan ROSTER
//
// Creates, updates and closes workplace accounts from a staff roster. DIRECTORY_URL says where the
// account directory is, and DIRECTORY_TOKEN is its token.
import cli
import error
import io
import system
import zone
import ./accounts { Accounts }
import ./directory { Directory }
import ./roster { Roster }

// Creates, updates and closes workplace accounts from a staff roster.
data Options { command: Command }

type Command =
  | plan(roster: cli.File)  // list each person's steps, and change nothing

Options is cli.Cli { command as "COMMAND" }

// A run that ends with this has changed nothing.
type CannotStart { message: Text }

fn read_roster(file: cli.File) -> Roster {
  local = zone.local(system.time_zone()) catch e { fail CannotStart { message: "{e}" } }
  text = io.read_text(file.path()) catch e { fail CannotStart { message: "{e}" } }
  roster.parse(text, local.to_local(Clock.now()).date) catch e {
    fail CannotStart { message: "the roster is invalid: {e.message}" }
  }
}

fn connect() -> Directory {
  directory.from_settings() catch e { fail CannotStart { message: "{e}" } }
}

fn show_plan(roster_file: cli.File) -> u8 {
  staff = read_roster(roster_file)
  listed = connect().list_accounts() catch error.Error(e) {
    return io.report(1, "handover: can't read the directory: {e}")
  }

  known = Accounts(listed)
  for id, person in staff.people {
    Console.print("{id} {person.standing} {known.of_employee(id).map(account => account.username)}")
  }

  0
}

fn main() -> u8 {
  options = cli.read<Options>("handover") catch e { return cli.report(e) }
  match options.command {
    :plan(roster_file) => show_plan(roster_file)
  } catch e {
    io.report(2, "handover: {system.unquoted_line(e.message)}")
  }
}

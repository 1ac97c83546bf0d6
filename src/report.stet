// Lists the finished and pending steps of each person.
import printf
import ./roster { Person }
import ./steps { Checklist, Progress, Step }

type Status = done | pending | later | stuck

table status(progress: Progress) -> Status {
  :done       => :done
  :due(_)     => :pending
  :waiting(_) => :pending
  :later(_)   => :later
  :stuck(_)   => :stuck
}

fn count(checklists: [Checklist], wanted: Status) -> Int {
  checklists.sum(checklist => checklist.steps.count(step => status(step.progress) == wanted))
}

pub fn exit_code(checklists: [Checklist]) -> u8 {
  claim (result == 1) == steps.has_stuck(checklists)

  if count(checklists, :stuck) > 0 { 1 } else if count(checklists, :pending) > 0 { 3 } else { 0 }
}

pub fn text(checklists: [Checklist]) -> Text {
  var lines = List<Text>()
  for checklist in checklists {
    lines.push(heading(checklist))
    for step in checklist.steps { lines.push(step_line(step)) }
  }

  totals = Status.all.map(each_status => "{count(checklists, each_status)} {each_status.name}")
  lines.push("Steps: {totals.join(", ")}")

  // Names come from outside, and mustn't be able to forge a line or control the terminal.
  lines.map(line => "{printf.replace_control_chars(line)}\n").join("")
}

fn heading(checklist: Checklist) -> Text {
  username = checklist.username else "no account"
  person = checklist.person else return "{username} isn't on the roster"
  rehire = if checklist.is_rehire { " (rehired)" } else { "" }
  "{person.name()} ({person.id}, {username}) {standing(person)}{rehire}"
}

fn standing(person: Person) -> Text {
  match person.standing {
    :staying => "is staying"
    :leaving(last_day) => "leaves on {last_day}"
    :expected(start) => "starts on {start}"
    :left(last_day) => "left on {last_day}"
  }
}

fn step_line(step: Step) -> Text {
  detail = match step.progress {
    :done | :due(_) => ""
    :later(when) => ": {when}"
    :waiting(event) => ": waiting for {event}"
    :stuck(reason) => ": {reason}"
  }

  "  {status(step.progress).name.pad_end(7)}  {step.title}{detail}"
}

// The steps that are listed for each person, and the changes to the directory that they call for.
import time { Date }
import ./directory { Username }
import ./roster { Person }

pub type Action = | create(Person)

// Tells one step from another across the rounds of a run.
pub fn Action.key(self) -> (Text, Text) {
  match self {
    :create(person) => ("create", person.id)
  }
}

pub type Progress =
  | done
  | due(Action)
  | later(Date)  // not due until this day
  | stuck(Text)  // needs someone's attention, for this reason

pub data Step { title: Text, progress: Progress }

// The steps for one account, or for a person who has none.
pub data Checklist { person: Person?, username: Username?, steps: List<Step> }

pub fn step(take title: Text, take progress: Progress) -> Step { Step { title, progress } }

pub data Task { username: Username, title: Text, action: Action }

// Returns the first step that's due for each account. Its next step has to wait for another round,
// since it depends on how this one leaves the account.
pub fn next_round(checklists: [Checklist]) -> List<Task> { checklists.filter_map(first_due) }

fn first_due(checklist: Checklist) -> Task? {
  for each_step in checklist.steps {
    :due(action) = each_step.progress else continue
    username = checklist.username else panic("a step is only due once there's a username")
    return Task { username, title: each_step.title, action }
  }

  none
}

// The steps that are listed for each person, and the changes to the directory that they call for.
import time { Date }
import ./directory { Username }
import ./roster { Person }

pub type Action = | create(Person)

pub type Progress =
  | done
  | due(Action)
  | later(Date)  // not due until this day

pub data Step { title: Text, progress: Progress }

// The steps for one account, or for a person who has none.
pub data Checklist { person: Person?, username: Username?, steps: List<Step> }

pub fn step(take title: Text, take progress: Progress) -> Step { Step { title, progress } }

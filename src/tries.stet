// Counts how often a run has tried each step. The next run starts again from none.
import ./steps { Action }

// A step that's still due after this many tries is left for the next run. Tries that seemed to
// succeed count too, or a directory that ignores a change would keep a run going forever.
const max_tries = 3

data Tally { count: Int, last_failure: Text? }

pub type Tries { by_step: Map<(Text, Text), Tally> }

pub fn Tries.new() -> Tries { Tries { by_step: Map() } }

pub fn Tries.record(edit self, action: Action, take failure: Text? = none) {
  key = action.key()
  @by_step[key] = Tally { count: (@by_step.get(key)?.count else 0) + 1, last_failure: failure }
}

// Returns why this step is stuck, if it has had all its tries.
pub fn Tries.reason_to_give_up(self, action: Action) -> Text? {
  tally = try @by_step.get(action.key())
  if tally.count < max_tries { return none }
  "tried {max_tries} times, and {tally.last_failure else action.reason_to_repeat()}"
}

// Sample data that the tests share.
import time { Date }
import ./roster { Roster }

pub fn date(text: Str) -> Date { Date.read(text) else panic("{text} isn't a date") }

// The day on which every simulated machine starts.
pub fn today() -> Date { date("2027-03-01") }

// A row may go on to a successor, and then to a preferred username. The roster only has those
// columns if some row does, and the other rows are then filled out with empty fields.
pub fn roster_csv(rows: [Text]) -> Text {
  var heading = "id,given_name,family_name,manager,start,end"
  for column in ["successor", "preferred_username"] {
    if rows.any(row => row.count(",") > heading.count(",")) { heading.add(",{column}") }
  }

  filled = rows.map(row => row + ",".repeat(heading.count(",") - row.count(",")))
  "{heading}\n{filled.join("\n")}\n"
}

pub fn roster_of(rows: [Text]) -> Roster { roster.parse(roster_csv(rows), today()) }

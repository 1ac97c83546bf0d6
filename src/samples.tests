// Sample data that the tests share.
import time { Date }
import ./roster { Roster }

pub fn date(text: Str) -> Date { Date.read(text) else panic("{text} isn't a date") }

// The day on which every simulated machine starts.
pub fn today() -> Date { date("2027-03-01") }

pub fn roster_csv(rows: [Str]) -> Text {
  "id,given_name,family_name,manager,start,end\n{rows.join("\n")}\n"
}

pub fn roster_of(rows: [Str]) -> Roster { roster.parse(roster_csv(rows), today()) }

// These rows end with a successor.
pub fn named_csv(rows: [Str]) -> Text {
  "id,given_name,family_name,manager,start,end,successor\n{rows.join("\n")}\n"
}

pub fn named_roster_of(rows: [Str]) -> Roster { roster.parse(named_csv(rows), today()) }

// These rows end with a preferred username.
pub fn preferring_csv(rows: [Str]) -> Text {
  "id,given_name,family_name,manager,start,end,preferred_username\n{rows.join("\n")}\n"
}

pub fn preferring_roster_of(rows: [Str]) -> Roster { roster.parse(preferring_csv(rows), today()) }

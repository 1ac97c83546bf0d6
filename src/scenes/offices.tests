// Generated offices, whose rosters keep changing. These try many rules at once.
import server/scenarios { Peers, wait }
import ../directory { TransferState }
import ../fake_directory { FakeDirectory }
import ../main { sync, with_office, write_roster }

with scenarios, Peers = FakeDirectory {}

// A model of an office of five namesakes. E0 is at the top and always stays, and everyone else's
// manager has a lower number. Anyone's dates may be split into several rows, which only matters
// once one of them is lost.

table Situation | dates: Str              | works_here: Bool {
  stays         | "2020-01-01,"           | true
  on_last_day   | "2020-01-01,2027-03-01" | true
  has_left      | "2020-01-01,2027-02-28" | false
  starts_later  | "2027-03-02,"           | false
}

type Choice = Int where 0 <= it < 12
data Place { situation: Situation, manager_choice: Choice, is_renewed: [Bool; 4] }
data Office { places: [Place; 4] }
type History = List<Office> where it.size <= 3

fn Office.situation(self, number: Int) -> Situation {
  if number == 0 { :stays } else { @places[number - 1].situation }
}

fn Office.manager(self, number: Int) -> Int { @places[number - 1].manager_choice % number }

fn Office.first_staying_above(self, number: Int) -> Int {
  manager = @manager(number)
  if @situation(manager) is :stays { manager } else { @first_staying_above(manager) }
}

// The days on which a row may end, each with the day after it.
const renewals: [(Str, Str)] = [
  ("2024-02-29", "2024-03-01"),
  ("2027-02-28", "2027-03-01"),
  ("2027-03-01", "2027-03-02"),
  ("2029-12-31", "2030-01-01"),
]

// Returns the dates of each row, with the latest first.
fn Place.periods(self) -> List<Text> {
  (first, some(last)) = @situation.dates.cut(',') else panic("dates have a comma")
  var start = first, periods = List<Text>()
  for at, (end, next_day) in renewals {
    if @is_renewed[at] and start <= end and (last == "" or end < last) {
      periods.push("{start},{end}")
      start = next_day
    }
  }

  periods.push("{start},{last}")
  periods.reversed()
}

fn Office.write(self) {
  var rows: List<Text> = ["E0,Sam,Lee,,2020-01-01,"]
  for number in 1..5 {
    for period in @places[number - 1].periods() {
      rows.push("E{number},Sam,Lee,E{@manager(number)},{period}")
    }
  }

  write_roster(rows)
}

// Whether they've left by the last of these rosters, and any had a row that starts after that.
fn has_lost_row(offices: [Office], number: Int) -> Bool {
  offices[offices.size - 1].situation(number) is :has_left and offices.any(office => {
    office.places[number - 1].periods().any(period => period.cut(',').0 > "2027-02-28")
  })
}

// Whether anyone between them and the first who is staying above them has lost a row.
fn passes_lost_row(offices: [Office], number: Int) -> Bool {
  office = offices[offices.size - 1]
  manager = office.manager(number)
  office.situation(manager) is not :stays
    and (has_lost_row(offices, manager) or passes_lost_row(offices, manager))
}

fn has_stuck_account(offices: [Office]) -> Bool {
  [1, 2, 3, 4].any(number => {
    account = Peers.accounts[Peers.username_of("E{number}") else return false]
    is_under_way = account.running_transfer() is not none
      or (account.transfer?.state == TransferState.confirmed and account.documents == 0)
    needs_transfer = offices[offices.size - 1].situation(number) is :has_left and not is_under_way
    has_lost_row(offices, number) or (needs_transfer and passes_lost_row(offices, number))
  })
}

test "through any changes to the roster, the directory matches a simple model" (history: History) {
  with_office(() => {
    Peers.transfer_time = 1s
    var documents = List<Int?>.filled(5, none)  // This is none for someone with no account.
    for at, office in history {
      office.write()
      so_far = history[..at + 1]
      expected_code = if has_stuck_account(so_far) { 1 } else { 0 }
      expect sync().exit_code == expected_code

      for number in 0..5 {
        if office.situation(number).works_here { documents[number] = documents[number] else 0 }
        if office.situation(number) is :has_left
            and not has_lost_row(so_far, number)
            and not passes_lost_row(so_far, number)
            and documents[number].take() is some(count) {
          heir = office.first_staying_above(number)
          documents[heir] = (documents[heir] else panic("managers come first")) + count
        }
      }

      for number in 0..5 {
        account = Peers.username_of("E{number}").map(username => Peers.accounts[username])
        expect account?.documents == documents[number]
        found = account else continue
        expect (found.sign_in is :allowed) == office.situation(number).works_here
        if number > 0 and office.situation(number).works_here {
          named = office.manager(number)
          manager = if office.situation(named).works_here {
            named
          } else {
            office.first_staying_above(number)
          }

          expect found.manager == Peers.username_of("E{manager}")
        }

        // Each person writes a different number of documents, so that a wrong heir shows.
        Peers.add_documents(found.username, 1 << (4 * number))
        documents[number] = found.documents + (1 << (4 * number))
      }
    }
  })
}

test "a roster that changes during transfers never loses a document" (history: History) {
  with_office(() => {
    for number in 0..5 {
      Peers.add("sam{number}", "E{number}", "Sam Lee", documents: 10)
    }

    for at, office in history {
      office.write()
      exit_code = sync("--wait 0s").exit_code
      expect if has_stuck_account(history[..at + 1]) { exit_code == 1 } else { exit_code is 0 | 3 }
      wait(40s)
    }

    if not history.is_empty() {
      expected_code = if has_stuck_account(history) { 1 } else { 0 }
      expect sync().exit_code == expected_code
    }

    expect Peers.accounts.values().sum(account => account.documents) == 50
  })
}

// Any of five people may be anyone's manager or named successor. Number 5 isn't on the roster.
type Colleague = Int where 0 <= it <= 5
data Post { situation: Situation, manager: Colleague?, names: Colleague? }
type Reshuffles = List<[Post; 5]> where it.size <= 3

fn id_cell(colleague: Colleague?) -> Text { colleague.map(number => "E{number}") else "" }

// The fake directory checks the recipient of each transfer and report as it's handed over.
test "whoever is named, and however that changes, documents only go to those who are staying" (
  reshuffles: Reshuffles,
) {
  with_office(() => {
    for number in 0..5 {
      Peers.add("sam{number}", "E{number}", "Sam Lee", documents: 10)
      Peers.add("temp{number}", none, "Temp", manager: "sam{number}")
    }

    for posts in reshuffles {
      rows = List.filled_by(5, at => {
        post = posts[at]
        "E{at},Sam,Lee,{id_cell(post.manager)},{post.situation.dates},{id_cell(post.names)}"
      })

      write_roster(rows)
      expect sync("--wait 0s").exit_code != 2 and sync("--wait 0s").stderr == ""
      for _, account in Peers.accounts {
        transfer = account.running_transfer() else continue
        expect rows.any(row => {
          row.cut(',').0 == Peers.accounts[transfer.to].employee_id
            and row.contains(",{Situation.stays.dates},")
        })
      }

      wait(40s)
    }

    expect Peers.accounts.values().sum(account => account.documents) == 50
  })
}

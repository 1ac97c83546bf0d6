import ./samples { roster_of }

fn account(username: Str, employee_id: Text?) -> Account {
  Account {
    username,
    employee_id,
    name: "",
    manager: none,
    sign_in: :allowed,
    documents: 0,
    transfer: none,
    version: 1,
  }
}

// Returns the username that an Ada King with this id gets.
fn Ledger.hire(edit self, id: Str) -> Username {
  @reserve_usernames(roster_of(["{id},Ada,King,,2020-01-01,"]).people.values())
  @latest_username(id) else panic("a username was just reserved")
}

test "namesakes are numbered, and each gets their own username back" {
  var ledger = Ledger.empty()
  expect ["E1", "E2", "E3", "E2", "E1"].map(id => ledger.hire(id))
    == ["ada.king", "ada.king2", "ada.king3", "ada.king2", "ada.king"]
}

test "a username that someone else's account has is skipped, whatever its case" {
  var ledger = Ledger.empty()
  ledger.observe(account("Ada.King", none))
  ledger.observe(account("ada.king2", "E9"))
  expect ledger.hire("E1") == "ada.king3"
}

test "a rehire gets the username that an administrator last gave them" {
  var ledger = Ledger.empty()
  ledger.observe(account("ada.byron", "E1"))
  ledger.observe(account("countess", "E1"))
  expect ledger.hire("E1") == "countess"
}

test "a username that was given under an older spelling stays" {
  var ledger = Ledger.empty()
  ledger.observe(account("li.mmmdov", "E6"))
  ledger.reserve_usernames(roster_of(["E6,Əli,Məmmədov,,2020-01-01,"]).people.values())
  expect ledger.latest_username("E6") == "li.mmmdov"
}

test "a username that was given to a second person by hand goes to neither again" {
  var ledger = Ledger.empty()
  expect ledger.hire("E1") == "ada.king"
  ledger.observe(account("ada.king", "E2"))
  expect ledger.hire("E1") == "ada.king2" and ledger.hire("E2") == "ada.king3"
}

test "a manager who is listed after their report keeps their username" {
  var ledger = Ledger.empty()
  report = Account { ..account("abe", "E2"), manager: "countess" }
  ledger.observe_all(Map.of([report, account("countess", "E1")], one => (one.username, one)))
  expect ledger.hire("E1") == "countess"
}

// Returns the usernames that Ada Kings with these ids and fields get in one run.
fn Ledger.hire_all(edit self, fields: [(Str, Str)]) -> List<Text> {
  rows = fields.map(((id, field)) => "{id},Ada,King,,2020-01-01,,,{field}")
  people = roster_of(rows).people.values()
  @reserve_usernames(people)
  people.map(person => @preferred_or_latest_username(person) else "stuck")
}

test "a preference comes before any invented username, and goes to the first who asks" {
  var ledger = Ledger.empty()
  expect ledger.hire_all([("E1", ""), ("E2", "Ada.King"), ("E3", "ada.king"), ("E4", "ada.king2")])
    == ["ada.king3", "ada.king", "stuck", "ada.king2"]
}

test "no username is invented for someone whose preference is invalid or taken" {
  var ledger = Ledger.empty()
  ledger.observe(account("cy", "E9"))
  expect ledger.hire_all([("E1", each("cy", "not valid")), ("E2", "")]) == ["stuck", "ada.king"]
}

test "a rehire may prefer any username that was theirs alone" {
  var ledger = Ledger.empty()
  ledger.observe(account("ada.byron", "E1"))
  ledger.observe(account("countess", "E1"))
  expect ledger.hire_all([("E1", "ada.byron")]) == ["ada.byron"]
}

test "a preference that came to nothing leaves someone the username that they would have had" {
  var ledger = Ledger.empty()
  (username, holder, expected) =
    each(("cy", "E9", "ada.king"), ("ada.king", "E9", "ada.king2"), ("countess", "E1", "countess"))
  ledger.observe(account(username, holder))
  _ = ledger.hire_all([("E1", each("ada", "ada.king", "Ada.King2", "ada.king3"))])
  expect ledger.hire("E1") == expected
}

test "a preference that's taken back counts as used, unless it would have been invented then" {
  var ledger = Ledger.empty()
  expect ledger.hire_all([("E2", ""), ("E3", "ada.king2")]) == ["ada.king", "ada.king2"]
  expect ledger.hire_all([("E2", ""), ("E3", "")]) == ["ada.king", "ada.king3"]
}

test "a username that was reserved by preference goes to nobody else, since it may have been used" {
  var ledger = Ledger.empty()
  _ = ledger.hire_all([("E1", "ada")])
  expect ledger.hire_all([("E1", "countess"), ("E2", "ada")]) == ["countess", "stuck"]
}

type Someone = a | b | c
type Number = Int where 1 <= it <= 4
type Event = hired(Someone) | prefers(Number, Someone) | made_by_hand(Number, Someone?) | restarted

const namesakes: [Str] = ["ada.king", "ada.king2", "ada.king3", "ada.king4"]

test "nobody is given a username that anyone else has had" (events: List<Event>) {
  var ledger = Ledger.empty(), history = List<(Text, Someone?)>()
  for event in events {
    match event {
      :hired(who) => {
        username = ledger.hire(who.name)
        expect history.all(((used, holder)) => used != username or holder == who)
        history.push((username, who))
      }
      :prefers(number, who) => {
        username = namesakes[number - 1]
        is_free = history.all(((used, holder)) => used != username or holder == who)
        expect ledger.hire_all([(who.name, username)]) == [if is_free { username } else { "stuck" }]
        if is_free { history.push((username, who)) }
      }
      :made_by_hand(number, who) => {
        username = namesakes[number - 1]
        ledger.observe(account(username, who.map(someone => "{someone.name}")))
        history.push((username, who))
      }
      :restarted => ledger = json.decode_saved<Ledger>(json.encode(ledger))
    }
  }
}

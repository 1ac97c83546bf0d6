import ./samples { roster_of }

test "just those who lead back to themselves are found, however five people are linked" {
  ids = ["A", "B", "C", "D", "E"]
  for number in 0..6.pow(5) {
    links = List.filled_by(5, at => number / 6.pow(at) % 6)  // 5 is nobody.
    var managers = Map<EmployeeId, EmployeeId>(), expected = Set<EmployeeId>()
    for at, link in links {
      if link < 5 { managers[ids[at]] = ids[link] }

      var above = at
      for _ in 0..5 {
        above = links.get(above) else break
        if above == at { expected.add(ids[at]) }
      }
    }

    expect on_circles(managers) == expected
  }
}

test "a circle is made of worked-out managers, and only of those who work here today" {
  (dates, expected) = each<(Str, List<Text>)>(
    ("2020-01-01,", ["A", "B"]),
    ("2020-01-01,2027-02-28", []),
    ("2027-03-02,", []),
  )
  staff = roster_of([
    "under,U,,A,2020-01-01,,",
    "A,A,,B,{dates},",
    "B,B,,gone,2020-01-01,2030-01-01,",
    "gone,G,,,2020-01-01,2021-01-01,A",
  ])
  circles = Circles(staff)
  expect staff.people.keys().filter(id => circles.has(staff.people[id])) == expected
}

import ./course { six_ten_fourteen }
import ./register { Turnout }
import ./trips { VillageVisit }

// The waits of four children who were born on day 0, and so are first due on day 42.
fn waits_with(visits: [(Int, Outcome)], turnout: Turnout = 100, last_day: Int = 300) -> List<Text> {
  var register = Register(six_ten_fourteen()), attempts = List<Attempt>()
  register.add_births(0, 4)
  for number, (day, outcome) in visits {
    attempts.push(Attempt { visit: VillageVisit { village: 1, number, day }, outcome })
    if outcome == :made { _ = register.hold_visit(day, turnout) }
  }

  in_register(register, attempts, Span { first: 0, last: last_day }).map(wait => {
    "{wait.children} {wait.cause.name} {wait.span.first}-{wait.span.last}"
  })
}

fn made_on(days: [Int]) -> List<(Int, Outcome)> { days.map(day => (day, Outcome.made)) }

test "nobody waits if each visit comes on the day that they're due" {
  expect waits_with(made_on([42, 70, 98])).is_empty()
}

test "a visit one day too soon costs the wait until the next" {
  expect waits_with(made_on([50, 77, 105, 133])) == ["4 spacing 42-49", "4 too_soon 78-104"]
}

test "a visit is slightly too soon by seven days, but not by eight" {
  expect waits_with(made_on([42, 63, 91, 119])) == ["4 too_soon 70-90"]
  expect waits_with(made_on([42, 62, 91, 119])) == ["4 spacing 70-90"]
}

test "a visit isn't too soon if another follows within a week of the gap" {
  expect waits_with(made_on([42, 69, 77, 105])) == ["4 spacing 70-76"]
  expect waits_with(made_on([42, 69, 78, 106])) == ["4 too_soon 70-77"]
}

test "being too young for a visit is down to its spacing, since somebody always is" {
  expect waits_with(made_on([41, 69, 97, 125])) == ["4 spacing 42-68"]
}

test "each visit that isn't made takes the blame from its own day" {
  visits = [(50, Outcome.road_closed), (78, Outcome.bike_taken)] + made_on([106, 134, 162])
  expect waits_with(visits) == ["4 spacing 42-49", "4 closure 50-77", "4 clash 78-105"]
}

test "children who stay at home wait, and the rest don't" {
  expect waits_with(made_on([42]), turnout: 75, last_day: 60) == ["1 absence 42-60"]
}

test "children who are never visited wait to the end" {
  expect waits_with([], last_day: 100) == ["4 spacing 42-100"]
}

import ./patterns { Pattern }
import ./samples { on, plan_of, village }
import ./schedule { Ended }

fn two_villages() -> Plan {
  plan_of([village(1, :every_4_weeks, on(1, 5)), village(2, :monthly_date, on(1, 6))], closures: [
    Closure { id: 1, village: 1, first: on(2, 1), last: on(2, 9) },
    Closure { id: 2, village: none, first: on(3, 1), last: on(3, 1) },
  ])
}

test "a plan covers twelve whole months" {
  plan = Plan { ..two_villages(), start: on(7, 20) }
  expect plan.year() == Span { first: on(7, 1), last: days.of(2028, 6, 30) }
}

test "a removed village's closures don't pass to the village that next has its id" {
  var plan = two_villages()
  plan.remove_village(1)
  expect plan.new_village_id() == 1
  expect plan.closures.map(closure => closure.id) == [2]
}

test "a plan reads back as it was saved" {
  var plan = two_villages()
  plan.move_visit(1, 3, on(4, 2), :onward)
  expect from_json(json.encode(plan)) == plan
}

test "a file that breaks a rule isn't read" {
  (from, to) = each(
    (`"id":2,"name"`, `"id":1,"name"`),
    (`"min_gap":28`, `"min_gap":0`),
    (`"monthly_births":10`, `"monthly_births":-1`),
    (`"min_gap":28`, `"min_gap":1000`),
    (`"village":1`, `"village":9`),
    (`"vial_size":10`, `"vial_size":0`),
    (`"first":20850`, `"first":20900`),
  )
  text = json.encode(two_villages())
  expect text.contains(from)
  expect from_json(text.replace(from, to)) is none
}

test "a plan has from one to twelve vaccines, each with an id and a name of its own" {
  var plan = two_villages()
  first = copy plan.vaccines[0]
  for id in 2..=max_vaccines {
    plan.vaccines.push(Vaccine { ..first, id, name: "Vaccine {id}" })
  }

  text = json.encode(plan)
  expect from_json(text) == plan

  (opening, some(rest)) = text.cut_text(`"vaccines":[`) else panic("it has vaccines")
  (twelve, some(ending)) = rest.cut_text(`],"villages"`) else panic("it has villages")
  another = `{"id":13,"name":"BCG","course":{"doses":[{"min_age":0}]},`
    + `"vial_size":20,"spare_percent":50}`
  (listed, is_read) = each(
    (another, true),
    ("", false),
    ("{twelve},{another}", false),
    (twelve.replace("Vaccine 12", "PENTA"), false),
    (twelve.replace(`"id":12,`, `"id":11,`), false),
  )
  edited = "{opening}\"vaccines\":[{listed}],\"villages\"{ending}"
  expect (from_json(edited) is not none) == is_read
}

test "a file whose latest pattern wouldn't begin for thousands of years isn't read" {
  var plan = two_villages()
  plan.villages[0].schedule = Schedule {
    ..Schedule(:every_8_weeks, on(1, 5)),
    earlier: [
      Ended { pattern: Pattern { rhythm: :monthly_date, anchor: on(1, 5) }, last_visit: 0 },
    ],
  }

  expect from_json(json.encode(plan)) == plan
  plan.villages[0].schedule.latest.value.anchor_visit = -20_000
  expect from_json(json.encode(plan)) is none
}

// A course of vaccine doses, and the first day on which a child may have each one. Ages and gaps
// are in days, and a day is a count of days since 1970.

// The page plans for an under-five clinic, so no age or gap is over five years.
pub const longest_course = 260 * 7
pub const max_doses = 6

pub type Age = Int where 0 <= it <= longest_course
pub type Gap = Int where 1 <= it <= longest_course

// `min_gap` is counted from the dose before, so the first dose's isn't used.
pub data Dose { min_age: Age, min_gap: Gap = 28 }

pub data Course { doses: List<Dose> } where 1 <= doses.size <= max_doses

// The first day on which a child may have dose `number`, counted from 0, or none if the course has
// no such dose. `given` has the days of the doses that they've had. It's a List because this is the
// page's busiest function, and a slice would have to be made for each call.
pub fn Course.due_day(self, born: Int, given: List<Int>, number: Int) -> Int? {
  proved require 0 <= number <= given.size
  claim (result is none) == (number >= @doses.size)
  claim if result is some(due) {
    every day: Int { (day >= due) == @allows(born, given, number, day) }
  }

  dose = try @doses.get(number)
  old_enough = born + dose.min_age
  if number == 0 { return old_enough }
  max(old_enough, given[number - 1] + dose.min_gap)
}

// The program's rule, as the claims use it: dose `number` may be counted on `day` if the child is
// old enough, and enough time has passed since the dose before.
pub spec fn Course.allows(self, born: Int, given: [Int], number: Int, day: Int) -> Bool {
  0 <= number < @doses.size
    and number <= given.size
    and day - born >= @doses[number].min_age
    and (number == 0 or day - given[number - 1] >= @doses[number].min_gap)
}

// The age at which a child would finish, if each dose came on the first day that it's allowed.
pub fn Course.shortest_length(self) -> Int {
  var given = List<Int>()
  while @due_day(0, given, given.size) is some(day) { given.push(day) }
  given.last() else panic("a course has a dose")
}

// Ages and gaps that are each allowed can still add up to too long.
pub fn Course.is_too_long(self) -> Bool { @shortest_length() > longest_course }

// Doses at 6, 10 and 14 weeks of age, at least four weeks apart.
pub fn six_ten_fourteen() -> Course {
  Course { doses: [Dose { min_age: 42 }, Dose { min_age: 70 }, Dose { min_age: 98 }] }
}

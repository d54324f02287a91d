// One village's estimated children, in groups, and what a visit does to them. Nobody here is a
// real child.
import ./course { Course }

// The percentage of the children who are due that come to a visit.
pub type Turnout = Int where 1 <= it <= 100, "Give a percentage from 1 to 100."

pub type Headcount = Int where it >= 1

// Children who were born on the same day, and had their doses on the same days.
pub data Group { born: Int, size: Headcount, doses: List<Int> = [] }

pub type Register {
  pub readonly course: Course,
  pub readonly groups: List<Group>,
  pub readonly visit_days: List<Int>,

  // Turnout seldom comes to a whole number of children, so the fraction of a child who should
  // have stayed at home is carried to the next visit, in hundredths.
  absence_carried: Int,
}
  // No dose is ever counted before the minimum age or gap has passed, or beyond the course's last.
  claim every group in @groups {
    every number in 0..group.doses.size {
      @course.allows(group.born, group.doses, number, group.doses[number])
    }
  }
  // No dose is ever counted on a day when nobody came to give it.
  claim every group in @groups {
    every day in group.doses { @visit_days.has(day) }
  }
  claim 0 <= @absence_carried < 100

pub fn Register.new(course: Course) -> Register {
  claim result.course == course and result.groups.is_empty() and result.visit_days.is_empty()

  Register { course, groups: [], visit_days: [], absence_carried: 0 }
}

pub fn Register.add_births(edit self, born: Int, size: Headcount) {
  claim @groups == old @groups + [Group { born, size }]
  claim @course == old @course and @visit_days == old @visit_days

  @groups.push(Group { born, size })
}

// Forgets the children who have had every dose.
pub fn Register.drop_finished(edit self) {
  claim @groups == (old @groups).filter(group => group.doses.size < @course.doses.size)
  claim @course == old @course and @visit_days == old @visit_days

  dose_count = @course.doses.size
  @groups.retain(group => group.doses.size < dose_count)
}

pub fn Group.doses_by(self, day: Int) -> Int { @doses.count(given => given <= day) }

pub fn Group.is_due(self, course: Course, day: Int) -> Bool {
  claim result == course.allows(@born, @doses, @doses.size, day)

  course.due_day(@born, @doses, @doses.size) is some(due) and due <= day
}

pub spec fn count_due(groups: [Group], course: Course, day: Int) -> Int {
  groups.sum(group => if group.is_due(course, day) { group.size } else { 0 })
}

// Those of them who have had `had` doses.
spec fn count_due_after(groups: [Group], course: Course, had: Int, day: Int) -> Int {
  groups.sum(group => if group.doses.size == had and group.is_due(course, day) {
    group.size
  } else {
    0
  })
}

pub spec fn count_born_by(groups: [Group], day: Int) -> Int {
  groups.sum(group => if group.born <= day { group.size } else { 0 })
}

// Looking back, the children who could have had dose `number` on `day`, and hadn't had it before.
pub spec fn count_due_for(groups: [Group], course: Course, number: Int, day: Int) -> Int {
  groups.sum(group => if group.was_due_for(course, number, day) { group.size } else { 0 })
}

spec fn Group.was_due_for(self, course: Course, number: Int, day: Int) -> Bool {
  course.allows(@born, @doses, number, day) and (number == @doses.size or @doses[number] >= day)
}

pub spec fn count_given_on(groups: [Group], day: Int) -> Int {
  groups.sum(group => group.size * group.doses.count(given => given == day))
}

spec fn count_doses(groups: [Group]) -> Int { groups.sum(group => group.size * group.doses.size) }

// Gives the next dose to those who are due and who come. Returns how many that is.
pub fn Register.hold_visit(edit self, day: Int, turnout: Turnout) -> Int {
  spec due = count_due(old @groups, old @course, day)

  // The turnout is met to within one child, and each child who comes has one dose.
  claim -100 < result * 100 - due * turnout < 100
  claim count_doses(@groups) == count_doses(old @groups) + result

  // It's met for each dose too, so no dose's children are left at home in place of another's.
  claim every had in 0..@course.doses.size {
    were_due = count_due_after(old @groups, @course, had, day)
    -100 < count_due_after(@groups, @course, had, day) * 100 - were_due * (100 - turnout) < 100
  }

  // The doses are dated that day, and nothing changes who was due up to then.
  claim every other: Int {
    count_given_on(@groups, other)
      == count_given_on(old @groups, other) + if other == day { result } else { 0 }
  }

  claim every number in 0..@course.doses.size {
    every earlier: Int {
      earlier > day
        or count_due_for(@groups, @course, number, earlier)
          == count_due_for(old @groups, @course, number, earlier)
    }
  }

  // Whoever misses the visit is still due, that day and on every day after it.
  claim count_due(@groups, @course, day) == due - result
  claim every later: Int {
    later < day or count_due(@groups, @course, later) >= due - result
  }

  // No child is lost, invented, or given another birthday.
  claim every by: Int { count_born_by(@groups, by) == count_born_by(old @groups, by) }
  claim every group in @groups { (old @groups).any(earlier => earlier.born == group.born) }
  claim @course == old @course and @visit_days == old @visit_days + [day]

  // Each dose has a line of its own, which takes up the count of absences where the last one's
  // ends. In a single line, the children who stayed at home before would fall in step with that
  // count.
  due_by_dose = @due_by_dose(day)
  starts = running_totals(@absence_carried, due_by_dose, 100 - turnout)
  var groups = List<Group>(), given = 0, reached: List<Int> = copy starts[..due_by_dose.size]
  for at, group in @groups {
    spec seen = @groups[..at]
    spec due_so_far = count_due(seen, @course, day)

    invariant reached.size == due_by_dose.size
    invariant due_so_far - given == whole_children(reached) - whole_children(starts[..reached.size])
    invariant every had in 0..reached.size {
      reached[had] == starts[had] + count_due_after(seen, @course, had, day) * (100 - turnout)
        and count_due_after(groups, @course, had, day) == reached[had] / 100 - starts[had] / 100
    }

    invariant count_doses(groups) == count_doses(seen) + given
    invariant count_due(groups, @course, day) == due_so_far - given
    invariant every by: Int { count_born_by(groups, by) == count_born_by(seen, by) }
    invariant every other: Int {
      count_given_on(groups, other)
        == count_given_on(seen, other) + if other == day { given } else { 0 }
    }

    invariant every number in 0..@course.doses.size {
      every earlier: Int {
        earlier > day
          or count_due_for(groups, @course, number, earlier)
            == count_due_for(seen, @course, number, earlier)
      }
    }

    if not group.is_due(@course, day) {
      groups.push(group)
      continue
    }

    absent = count_off(edit reached, group.doses.size, group.size, turnout)
    groups.append(group.after_visit(@course, day, absent))
    given += group.size - absent
  }

  prove reached == starts[1..]
  prove whole_children(starts[1..]) + starts[0] / 100 == whole_children(starts)
  prove whole_children(starts[..reached.size]) + starts[reached.size] / 100
    == whole_children(starts)
  prove due - given == (@absence_carried + due * (100 - turnout)) / 100
  prove every had in 0..reached.size {
    count_due_after(groups, @course, had, day) == starts[had + 1] / 100 - starts[had] / 100
      and starts[had + 1] - starts[had]
        == count_due_after(@groups, @course, had, day) * (100 - turnout)
  }

  @visit_days.push(day)
  @groups = groups
  @absence_carried = starts[due_by_dose.size] % 100
  given
}

// A group that's due parts into those who have their dose and those who stay at home.
fn Group.after_visit(self, course: Course, day: Int, absent: Int) -> List<Group> {
  proved require 0 <= absent <= @size and @is_due(course, day)
  claim every group in result { group.born == @born }
  claim every by: Int {
    count_born_by(result, by) == if @born <= by { @size } else { 0 }
  }

  claim count_doses(result) == @size * @doses.size + @size - absent
  claim count_due(result, course, day) == absent
  claim every had: Int {
    count_due_after(result, course, had, day) == if had == @doses.size { absent } else { 0 }
  }

  claim every other: Int {
    count_given_on(result, other)
      == count_given_on([self], other) + if other == day { @size - absent } else { 0 }
  }

  claim every number in 0..course.doses.size {
    every earlier: Int {
      earlier > day
        or count_due_for(result, course, number, earlier)
          == count_due_for([self], course, number, earlier)
    }
  }

  var parts = List<Group>()
  if absent < @size {
    parts.push(Group { ..self, size: @size - absent, doses: @doses + [day] })
  }

  if absent > 0 { parts.push(Group { ..self, size: absent }) }
  parts
}

// Moves one line's count of absences on by a group, and returns how many whole children that
// passes.
fn count_off(edit reached: List<Int>, line: Int, size: Headcount, turnout: Turnout) -> Int {
  require 0 <= line < reached.size and reached[line] >= 0
  claim 0 <= result <= size and reached.size == (old reached).size
  claim whole_children(reached) == whole_children(old reached) + result
  claim reached[line] == (old reached)[line] + size * (100 - turnout)
  claim reached[line] / 100 == (old reached)[line] / 100 + result
  claim every other in 0..reached.size { other == line or reached[other] == (old reached)[other] }

  before = reached[line]
  reached[line] += size * (100 - turnout)
  reached[line] / 100 - before / 100
}

// `first`, and then the total after each count has been added, times `weight`.
fn running_totals(first: Int, counts: [Int], weight: Int) -> List<Int> {
  claim result.size == counts.size + 1 and result[0] == first
  claim every at, count in counts { result[at + 1] == result[at] + count * weight }
  claim if first >= 0 and weight >= 0 and counts.all(count => count >= 0) {
    result.all(total => total >= 0)
  }

  claim result[counts.size] == first + counts.sum() * weight

  var totals: List<Int> = [first]
  for at, count in counts { totals.push(totals[at] + count * weight) }
  totals
}

spec fn whole_children(hundredths: [Int]) -> Int { hundredths.sum(count => count / 100) }

// How many children are due for each dose of the course on this day.
pub fn Register.due_by_dose(self, day: Int) -> List<Int> {
  claim result.size == @course.doses.size
  claim result.sum() == count_due(@groups, @course, day)
  claim every had, due in result { due == count_due_after(@groups, @course, had, day) }

  // Until a visit is held that day or later, they're also who was due as the day began.
  claim if every visited in @visit_days { visited < day } {
    count_given_on(@groups, day) == 0
      and every number, due in result { due == count_due_for(@groups, @course, number, day) }
  }

  var due = List.filled(@course.doses.size, 0)
  for group in @groups {
    if group.is_due(@course, day) { due[group.doses.size] += group.size }
  }

  due
}

// The harms that the rules are there to prevent, said without `allows`: no child has a dose before
// they're born, two doses on one day, or more doses than the course has.
pub proof fn no_child_is_overdosed(register: Register) {
  claim every group in register.groups {
    group.doses.size <= register.course.doses.size and every later, day in group.doses {
      day >= group.born and every earlier in 0..later { group.doses[earlier] < day }
    }
  }
}

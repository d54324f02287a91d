// One village's estimated children, in groups, and what a visit does to them. Nobody here is a
// real child.
import ./course { Course }

// The percentage of the children who are due that come to a visit.
pub type Turnout = Int where 1 <= it <= 100, "Give a percentage from 1 to 100."

pub type Headcount = Int where it >= 1

// Children who were born on the same day, and had their doses on the same days.
pub data Group { born: Int, size: Headcount, doses: List<Int> = [] }

pub type Register {
  pub readonly course: Course,
  pub readonly groups: List<Group>,
  pub readonly visit_days: List<Int>,

  // Turnout seldom comes to a whole number of children, so the fraction of a child who should
  // have stayed at home is carried to the next group, in hundredths.
  absence_carried: Int,
}
  // No dose is ever counted before the minimum age or gap has passed, or beyond the course's last.
  claim every group in @groups {
    every number in 0..group.doses.size {
      @course.allows(group.born, group.doses, number, group.doses[number])
    }
  }
  // No dose is ever counted on a day when nobody came to give it.
  claim every group in @groups {
    every day in group.doses { @visit_days.has(day) }
  }
  claim 0 <= @absence_carried < 100

pub fn Register.new(course: Course) -> Register {
  claim result.course == course and result.groups.is_empty() and result.visit_days.is_empty()

  Register { course, groups: [], visit_days: [], absence_carried: 0 }
}

pub fn Register.add_births(edit self, born: Int, size: Headcount) {
  claim @groups == old @groups + [Group { born, size }]
  claim @course == old @course and @visit_days == old @visit_days

  @groups.push(Group { born, size })
}

// Forgets the children who have had every dose.
pub fn Register.drop_finished(edit self) {
  claim @groups == (old @groups).filter(group => group.doses.size < @course.doses.size)
  claim @course == old @course and @visit_days == old @visit_days

  dose_count = @course.doses.size
  @groups.retain(group => group.doses.size < dose_count)
}

pub fn Group.doses_by(self, day: Int) -> Int { @doses.count(given => given <= day) }

pub fn Group.is_due(self, course: Course, day: Int) -> Bool {
  claim result == course.allows(@born, @doses, @doses.size, day)

  course.next_due(@born, @doses) is some(due) and due <= day
}

pub spec fn count_due(groups: [Group], course: Course, day: Int) -> Int {
  groups.sum(group => if group.is_due(course, day) { group.size } else { 0 })
}

// Those of them who have had `had` doses.
spec fn count_due_after(groups: [Group], course: Course, had: Int, day: Int) -> Int {
  groups.sum(group => if group.doses.size == had and group.is_due(course, day) {
    group.size
  } else {
    0
  })
}

pub spec fn count_born_by(groups: [Group], day: Int) -> Int {
  groups.sum(group => if group.born <= day { group.size } else { 0 })
}

// Looking back, the children who could have had dose `number` on `day`, and hadn't had it before.
pub spec fn count_due_for(groups: [Group], course: Course, number: Int, day: Int) -> Int {
  groups.sum(group => if group.was_due_for(course, number, day) { group.size } else { 0 })
}

spec fn Group.was_due_for(self, course: Course, number: Int, day: Int) -> Bool {
  course.allows(@born, @doses, number, day) and (number == @doses.size or @doses[number] >= day)
}

pub spec fn count_given_on(groups: [Group], day: Int) -> Int {
  groups.sum(group => group.size * group.doses.count(given => given == day))
}

spec fn count_doses(groups: [Group]) -> Int { groups.sum(group => group.size * group.doses.size) }

// Gives the next dose to those who are due and who come. Returns how many that is.
pub fn Register.hold_visit(edit self, day: Int, turnout: Turnout) -> Int {
  spec due = count_due(old @groups, old @course, day)

  // The turnout is met to within one child, and each child who comes has one dose.
  claim -100 < result * 100 - due * turnout < 100
  claim count_doses(@groups) == count_doses(old @groups) + result

  // It's met for each dose too, so no dose's children are left at home in place of another's.
  claim every had in 0..@course.doses.size {
    were_due = count_due_after(old @groups, @course, had, day)
    -100 < count_due_after(@groups, @course, had, day) * 100 - were_due * (100 - turnout) < 100
  }

  // The doses are dated that day, and nothing changes who was due up to then.
  claim every other: Int {
    count_given_on(@groups, other)
      == count_given_on(old @groups, other) + if other == day { result } else { 0 }
  }

  claim every number in 0..@course.doses.size {
    every earlier: Int {
      earlier > day
        or count_due_for(@groups, @course, number, earlier)
          == count_due_for(old @groups, @course, number, earlier)
    }
  }

  // Whoever misses the visit is still due, that day and on every day after it.
  claim count_due(@groups, @course, day) == due - result
  claim every later: Int {
    later < day or count_due(@groups, @course, later) >= due - result
  }

  // No child is lost, invented, or given another birthday.
  claim every by: Int { count_born_by(@groups, by) == count_born_by(old @groups, by) }
  claim every group in @groups { (old @groups).any(earlier => earlier.born == group.born) }
  claim @course == old @course and @visit_days == old @visit_days + [day]

  var groups = List<Group>(), given = 0, carried = @absence_carried
  for at, group in @groups {
    spec seen = @groups[..at]
    spec due_so_far = count_due(seen, @course, day)

    invariant 0 <= carried < 100
    invariant given * 100 - due_so_far * turnout == carried - @absence_carried
    invariant count_doses(groups) == count_doses(seen) + given
    invariant count_due(groups, @course, day) == due_so_far - given
    invariant every by: Int { count_born_by(groups, by) == count_born_by(seen, by) }
    invariant every other: Int {
      count_given_on(groups, other)
        == count_given_on(seen, other) + if other == day { given } else { 0 }
    }

    invariant every number in 0..@course.doses.size {
      every earlier: Int {
        earlier > day
          or count_due_for(groups, @course, number, earlier)
            == count_due_for(seen, @course, number, earlier)
      }
    }

    if not group.is_due(@course, day) {
      groups.push(group)
      continue
    }

    hundredths = carried + group.size * (100 - turnout)
    absent = hundredths / 100
    carried = hundredths % 100
    present = group.size - absent
    if present > 0 {
      groups.push(Group { ..group, size: present, doses: group.doses + [day] })
    }

    if absent > 0 { groups.push(Group { ..group, size: absent }) }
    given += present
  }

  @visit_days.push(day)
  @groups = groups
  @absence_carried = carried
  given
}

// How many children are due for each dose of the course on this day.
pub fn Register.due_by_dose(self, day: Int) -> List<Int> {
  claim result.size == @course.doses.size
  claim result.sum() == count_due(@groups, @course, day)

  // Until a visit is held that day or later, they're also who was due as the day began.
  claim if every visited in @visit_days { visited < day } {
    count_given_on(@groups, day) == 0
      and every number, due in result { due == count_due_for(@groups, @course, number, day) }
  }

  var due = List.filled(@course.doses.size, 0)
  for group in @groups {
    if group.is_due(@course, day) { due[group.doses.size] += group.size }
  }

  due
}

// The harms that the rules are there to prevent, said without `allows`: no child has a dose before
// they're born, two doses on one day, or more doses than the course has.
pub proof fn no_child_is_overdosed(register: Register) {
  claim every group in register.groups {
    group.doses.size <= register.course.doses.size and every later, day in group.doses {
      day >= group.born and every earlier in 0..later { group.doses[earlier] < day }
    }
  }
}

// Where a village's children have got to, at the end of a day.
import ./register { Group, Register, count_born_by }

pub data Census { waiting: Int = 0, partway: Int = 0, finished: Int = 0 }

pub fn Census.total(self) -> Int { @waiting + @partway + @finished }

pub fn on_day(register: Register, day: Int) -> Census {
  // Every child who has been born is counted once, and nobody else is.
  claim result.waiting + result.partway + result.finished == count_born_by(register.groups, day)

  // The children who are waiting are those with no dose, and the finished have had them all.
  claim result.waiting == count_with_doses(register.groups, day, 0)
  claim result.finished == count_with_doses(register.groups, day, register.course.doses.size)

  var census = Census {}
  for group in register.groups {
    if group.born > day { continue }
    doses = group.doses_by(day)
    if doses == 0 {
      census.waiting += group.size
    } else if doses == register.course.doses.size {
      census.finished += group.size
    } else {
      census.partway += group.size
    }
  }

  census
}

spec fn count_with_doses(groups: [Group], day: Int, doses: Int) -> Int {
  groups.sum(group => {
    if group.born <= day and group.doses.count(given => given <= day) == doses {
      group.size
    } else {
      0
    }
  })
}

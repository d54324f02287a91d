// Accounts for one village's children on one day of the year.
import ./births
import ./census { Census }
import ./days { Span }
import ./forecast { Outlook }
import ./register { count_born_by }

// The children who were unfinished when the year began, those born since, and where they all are.
pub data Account { carried_over: Int, born: Int, census: Census }

// The births are counted afresh, and not from the census, so that a reader can check the sum.
pub fn on_day(outlook: Outlook, year: Span, day: Int) -> Account {
  // Every child is waiting, partway or finished. `forecast.of_vaccine` claims the births of
  // each outlook.
  claim if outlook.has_its_births(year) and year.has(day) {
    result.carried_over + result.born
      == result.census.waiting + result.census.partway + result.census.finished
  }

  // The three are the register's own, as `census.on_day` claims them.
  claim result.census == census.on_day(outlook.register, day)
  claim result.carried_over == count_born_by(outlook.register.groups, year.first - 1)

  newborns = births.during(year, outlook.village.monthly_births)
  Account {
    carried_over: census.on_day(outlook.register, year.first - 1).total(),
    born: newborns.sum(born => if born.day <= day { born.count } else { 0 }),
    census: census.on_day(outlook.register, day),
  }
}

// Accounts for every village's children on one day.
import fields
import extra/data_table
import ../rules/births
import ../rules/census
import ../rules/days { Span }
import ../rules/forecast { Outlook }
import ../state/shown

data Row {
  id: Int,
  village: Text,
  carried_over: Int,
  born: Int,
  waiting: Int,
  partway: Int,
  finished: Int,
}

Row is fields.Fields

pub view CensusTable(day: Int) {
  live rows =
    shown.forecast.outlooks.map(outlook => row_for(outlook, Span { ..shown.year, last: day }))
  live columns = [
    data_table.column("village", "Village"),
    data_table.column("carried_over", "Carried over"),
    data_table.column("born", "Born since {days.short_label(shown.year.first)}"),
    data_table.column("waiting", "Waiting"),
    data_table.column("partway", "Partway"),
    data_table.column("finished", "Finished"),
  ]
  live table = data_table.table(@rows, row => "{row.id}", @columns, is_paged: false)

  <data_table.Table table={@table} label="Children on {days.label(day)}"/>
}

// The births are counted afresh, and not from the census, so that a reader can check the sum.
fn row_for(outlook: Outlook, so_far: Span) -> Row {
  counted = census.on_day(outlook.register, so_far.last)
  Row {
    id: outlook.village.id,
    village: outlook.village.name,
    carried_over: census.on_day(outlook.register, so_far.first - 1).total(),
    born: births.during(so_far, outlook.village.monthly_births).sum(born => born.count),
    waiting: counted.waiting,
    partway: counted.partway,
    finished: counted.finished,
  }
}

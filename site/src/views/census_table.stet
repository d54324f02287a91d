// Accounts for every village's children on one day.
import fields
import extra/data_table
import ../rules/accounts { Account }
import ../rules/days { Span }
import ../rules/forecast { Outlook }
import ../state/shown

data Row {
  id: Int,
  village: Text,
  carried_over: Int,
  born: Int,
  waiting: Int,
  partway: Int,
  finished: Int,
}

Row is fields.Fields

pub view CensusTable(day: Int) {
  live rows = shown.forecast().outlooks.map(outlook => row_for(outlook, shown.year, day))
  live columns = [
    data_table.column("village", "Village"),
    data_table.column("carried_over", "Carried over"),
    data_table.column("born", "Born since {days.short_label(shown.year.first)}"),
    data_table.column("waiting", "Waiting"),
    data_table.column("partway", "Partway"),
    data_table.column("finished", "Finished"),
  ]
  live table = data_table.table(@rows, row => "{row.id}", @columns, is_paged: false)

  <data_table.Table table={@table} label="Children on {days.label(day)}"/>
}

fn row_for(outlook: Outlook, year: Span, day: Int) -> Row {
  Account { carried_over, born, census } = accounts.on_day(outlook, year, day)
  Row {
    id: outlook.village.id,
    village: outlook.village.name,
    carried_over,
    born,
    waiting: census.waiting,
    partway: census.partway,
    finished: census.finished,
  }
}

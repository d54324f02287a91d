// The packing list's rows and columns, which the screen, the printout and the file all go by.
import csv
import fields
import time
import extra/data_table
import ../rules/days { Span }
import ../rules/joint { Joint }
import ../rules/plan { Plan, Vaccine }
import ./columns { Column }

// One vaccine on one trip.
pub data Row {
  date: time.Date,
  village: Text,
  vaccine: Text,
  due: Int,
  due_by_dose: List<Int>,
  doses: Int,
  vials: Int,
}

pub Row is fields.Fields

// What a column holds. A course's doses are counted from 0.
pub type Content = date | village | vaccine | due_for_dose(Int) | due | doses | vials

pub fn Content.is_a_count(self) -> Bool { self is not (:date | :village | :vaccine) }

pub fn rows_in(plan: Plan, joint: Joint, span: Span) -> List<Row> {
  plan.villages.flat_map(village => {
    made = joint.reports_in(village.id).filter(it => it.outcome == :made and span.has(it.visit.day))
    made.flat_map(trip => trip.reports).map(report => Row {
      date: days.date(report.visit.day),
      village: village.name,
      vaccine: report.vaccine,
      due: report.due.sum(),
      due_by_dose: report.due,
      doses: report.pack.doses,
      vials: report.pack.vials,
    })
  })
}

pub fn columns_for(vaccines: [Vaccine]) -> List<Column<Content>> {
  has_several = vaccines.size > 1
  most_doses = vaccines.map(it => it.course.doses.size).max() else panic("a plan has a vaccine")
  var contents: List<Content> = [:date, :village]
  if has_several { contents.push(:vaccine) }
  for number in 0..most_doses { contents.push(:due_for_dose(number)) }
  contents.append([:due, :doses, :vials])
  contents.map(content => {
    alone = content.column()
    Column { content, in_table: if has_several { among_several(content, alone) } else { alone } }
  })
}

fn Content.column(self) -> data_table.Column {
  match self {
    :date => data_table.column("date", "Date")
    :village => data_table.column("village", "Village", cell_class: "card-top")
    :vaccine => data_table.column("vaccine", "Vaccine", sortable: false, cell_class: "card-top")
    :due_for_dose(number) => data_table.column(
      "dose_{number}",
      "Dose {number + 1}",
      numeric: true,
      cell_class: "wide-only",
      has_data: false,
    )
    :due => data_table.column("due", "Children due")
    :doses => data_table.column("doses", "Doses to pack")
    :vials => data_table.column("vials", "Vials")
  }
}

// With several vaccines, sorting by a count would part a trip's rows. And at the table's usual
// widths, a long course would push the doses to pack off a laptop's screen.
fn among_several(content: Content, column: data_table.Column) -> data_table.Column {
  match content {
    :date | :village | :vaccine => column
    :due_for_dose(_) => data_table.Column { ..column, width: 64 }
    :due | :doses | :vials => data_table.Column { ..column, sortable: false, width: 112 }
  }
}

// A dose that the vaccine's course hasn't got is blank.
pub fn Row.text_of(self, content: Content) -> Text {
  match content {
    :date => days.full_label(@date.day_number())
    :village => @village
    :vaccine => @vaccine
    :due_for_dose(number) => @due_by_dose.get(number).map(due => "{due}") else ""
    :due => "{@due}"
    :doses => "{@doses}"
    :vials => "{@vials}"
  }
}

// Its dates are written as a spreadsheet reads them.
pub fn as_csv(rows: [Row], columns: [Column<Content>]) -> Text {
  var sheet = csv.Writer.for_people(',')
  sheet.write_row(columns.map(column => column.in_table.label))
  for row in rows {
    sheet.write_row(columns.map(column => {
      if column.content == :date { "{row.date}" } else { row.text_of(column.content) }
    }))
  }

  // The mark at the start tells a spreadsheet that the text is UTF-8.
  "\u{feff}{sheet.take_text()}"
}

// What one visit finds and packs, with a row for each vaccine.
import fields
import extra/data_table
import ../rules/forecast { Report }
import ../state/planner
import ./columns { Column, content_of }
import ./story

data Row { vaccine: Text, due: List<Int>, doses: Int, remarks: Text, is_too_soon: Bool }

Row is fields.Fields

// What a column holds. A course's doses are counted from 0.
type Content = vaccine | due_for_dose(Int) | doses | remarks

pub view VaccineCounts(reports: [Report]) {
  live rows = reports.map(report => Row {
    vaccine: report.vaccine,
    due: report.due,
    doses: report.pack.doses,
    remarks: story.remarks(report, planner.today),
    is_too_soon: report.turned_away is not none,
  })

  live columns = columns_for(reports.map(report => report.due.size).max() else 0)
  live table = data_table.table(@rows, row => row.vaccine, @columns.map(column => column.in_table))

  <data_table.Table
    table={@table}
    label="Children due and doses to pack"
    class="by-vaccine"
    cards={false}
  >
    view cell(row, field) {
      content = content_of(@columns, field) else return
      match content {
        :vaccine => <span class="vaccine" class.too-soon={row.is_too_soon}>{row.vaccine}</span>
        :due_for_dose(number) => if row.due.get(number) is some(due) { "{due}" }
        :doses => <strong class="to-pack">"{row.doses}"</strong>
        :remarks => <span class="remarks" class.too-soon={row.is_too_soon}>{row.remarks}</span>
      }
    }
  </data_table.Table>
}

fn columns_for(dose_count: Int) -> List<Column<Content>> {
  var contents: List<Content> = [:vaccine]
  for number in 0..dose_count { contents.push(:due_for_dose(number)) }
  contents.append([:doses, :remarks])
  contents.map(content => Column { content, in_table: content.column() })
}

fn Content.column(self) -> data_table.Column {
  match self {
    :vaccine => data_table.column("vaccine", "Vaccine", sortable: false, cell_class: "wrap")
    :due_for_dose(number) =>
      data_table.column("dose_{number}", "Dose {number + 1} due", numeric: true, has_data: false)
    :doses => data_table.column("doses", "Doses to pack", sortable: false)
    :remarks => data_table.column("remarks", "Notes", sortable: false, cell_class: "wrap")
  }
}

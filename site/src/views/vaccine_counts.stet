// What one visit finds and packs, with a row for each vaccine.
import fields
import extra/data_table { Column }
import ../rules/forecast { Report }
import ../state/planner
import ./story

data Row { vaccine: Text, due: List<Int>, doses: Int, remarks: Text, is_too_soon: Bool }

Row is fields.Fields

pub view VaccineCounts(reports: [Report]) {
  live rows = reports.map(report => Row {
    vaccine: report.vaccine,
    due: report.due,
    doses: report.pack.doses,
    remarks: story.remarks(report, planner.today),
    is_too_soon: report.turned_away is not none,
  })

  live columns = columns_for(reports.map(report => report.due.size).max() else 0)
  live table = data_table.table(@rows, row => row.vaccine, @columns)

  <data_table.Table
    table={@table}
    label="Children due and doses to pack"
    class="by-vaccine"
    cards={false}
  >
    view cell(row, field) {
      match field {
        "vaccine" => <span class="vaccine" class.too-soon={row.is_too_soon}>{row.vaccine}</span>
        "doses" => <strong class="to-pack">"{row.doses}"</strong>
        "remarks" => <span class="remarks" class.too-soon={row.is_too_soon}>{row.remarks}</span>
        else => if field.strip_prefix("dose_")?.to_int() is some(number)
            and row.due.get(number) is some(due) {
          "{due}"
        }
      }
    }
  </data_table.Table>
}

fn columns_for(dose_count: Int) -> List<Column> {
  doses = List.filled_by(dose_count, number => {
    data_table.column("dose_{number}", "Dose {number + 1} due", numeric: true, has_data: false)
  })

  [data_table.column("vaccine", "Vaccine", sortable: false, cell_class: "wrap")] + doses + [
    data_table.column("doses", "Doses to pack", sortable: false),
    data_table.column("remarks", "Notes", sortable: false, cell_class: "wrap"),
  ]
}

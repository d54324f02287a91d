// The doses to pack for each trip that goes ahead.
import browser
import csv
import fields
import icons { Icon }
import time
import extra/data_table { Column }
import ../rules/days
import ../rules/forecast { Forecast }
import ../state/shown

data Row {
  date: time.Date,
  village: Text,
  due: Int,
  due_by_dose: List<Int>,
  doses: Int,
  vials: Int,
}

Row is fields.Fields

pub view PackingList() {
  var chosen_month: Int? = none

  live vaccine = shown.plan.vaccines[0]
  live month = shown.year.months().first_where(month => month.first == @chosen_month)
  live rows = rows_in(shown.forecast, @month else shown.year)
  live columns = columns_for(@vaccine.course.doses.size)
  live table =
    data_table.table(@rows, row => "{row.date}", @columns, default_sort: "date", is_paged: false)

  <div class="row controls">
    <select aria-label="Trips in" value={@month?.first} on.change={@chosen_month = value}>
      <option value="">"The whole year"</option>
      for choice in shown.year.months() key choice.first {
        <option value={choice.first}>{days.month_label(choice.first)}</option>
      }
    </select>
    <p class="totals">
      <strong>
        "{@rows.sum(row => row.doses).with_noun("dose", "doses")} in "
        {@rows.sum(row => row.vials).with_noun("vial", "vials")}
      </strong>
      " for {@rows.size.with_noun("trip", "trips")}"
    </p>
    <button
      class="small end"
      on.click={download(@table.matching_rows(), @vaccine.course.doses.size)}
    >
      <Icon name={icons.download}/>
      "Download CSV"
    </button>
    <button class="small" on.click={Window.print()}><Icon name={icons.printer}/>"Print"</button>
  </div>
  <data_table.Table table={@table} label="Packing list" empty="No trips go ahead." class="packing">
    view cell(row, field) {
      match field {
        "date" => "{days.full_label(row.date.day_number())}"
        "doses" => <strong>"{row.doses}"</strong>
        else => if field.strip_prefix("dose_")?.to_int() is some(number) {
          "{row.due_by_dose.get(number) else 0}"
        } else {
          {@table.cell_text(row, field)}
        }
      }
    }
  </data_table.Table>
  <p class="muted note">
    "{@vaccine.name} for every child who is due, plus {@vaccine.spare_percent}% spare, "
    "rounded up to whole vials of {@vaccine.vial_size}."
  </p>
}

// The motorbike makes one trip in a day, so a row is known by its date.
fn rows_in(forecast: Forecast, span: days.Span) -> List<Row> {
  forecast.outlooks.flat_map(outlook => {
    made = outlook.stops.filter(stop => stop.outcome == :made and span.has(stop.visit.day))
    made.map(stop => Row {
      date: days.date(stop.visit.day),
      village: outlook.village.name,
      due: stop.due.sum(),
      due_by_dose: stop.due,
      doses: stop.pack.doses,
      vials: stop.pack.vials,
    })
  })
}

fn columns_for(dose_count: Int) -> List<Column> {
  var columns: List<Column> = [
    data_table.column("date", "Date"),
    data_table.column("village", "Village", cell_class: "card-top"),
  ]
  for number in 0..dose_count {
    columns.push(
      data_table.column(
        "dose_{number}",
        "Dose {number + 1}",
        numeric: true,
        cell_class: "wide-only",
        has_data: false,
      )
    )
  }

  columns + [
    data_table.column("due", "Children due"),
    data_table.column("doses", "Doses to pack"),
    data_table.column("vials", "Vials"),
  ]
}

fn download(rows: [Row], dose_count: Int) {
  var sheet = csv.Writer.for_people(',')
  sheet.write_row(columns_for(dose_count).map(column => column.label))
  for row in rows {
    counts = row.due_by_dose + [row.due, row.doses, row.vials]
    sheet.write_row(["{row.date}", row.village] + counts.map(count => "{count}"))
  }

  // The mark at the start tells a spreadsheet that the text is UTF-8.
  Files.download(File(["\u{feff}{sheet.take_text()}"], "packing-list.csv"))
}

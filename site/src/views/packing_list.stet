// The doses to pack for each trip that goes ahead.
import browser
import csv
import fields
import icons { Icon }
import time
import extra/data_table { Column }
import ../rules/days
import ../rules/joint { Joint }
import ../rules/plan { Plan, Vaccine }
import ../state/shown
import ./words

// One vaccine on one trip.
data Row {
  date: time.Date,
  village: Text,
  vaccine: Text,
  due: Int,
  due_by_dose: List<Int>,
  doses: Int,
  vials: Int,
}

Row is fields.Fields

pub view PackingList() {
  var chosen_month: Int? = none
  var is_printing = false

  live vaccines = shown.plan.vaccines
  live month = shown.year.months().first_where(month => month.first == @chosen_month)
  live rows = rows_in(shown.plan, shown.joint, @month else shown.year)
  live trip_count = (@rows.size / @vaccines.size).with_noun("trip", "trips")
  live columns = columns_for(@vaccines)

  // The motorbike makes one trip in a day, so a trip is known by its date.
  live table = data_table.table(
    @rows,
    row => "{row.date} {row.vaccine}",
    @columns,
    default_sort: "date",
    is_paged: false,
  )

  task notice_printing {
    loop {
      await Window.wait_for(["beforeprint"])
      @is_printing = true
    }
  }

  task notice_printed {
    loop {
      await Window.wait_for(["afterprint"])
      @is_printing = false
    }
  }

  // Nothing is drawn while `Window.print` runs, so the rows have to be there first.
  fn print() {
    @is_printing = true
    await next_draw()
    Window.print()
  }

  <div class="row controls">
    <select aria-label="Trips in" value={@month?.first} on.change={@chosen_month = value}>
      <option value="">"The whole year"</option>
      for choice in shown.year.months() key choice.first {
        <option value={choice.first}>{days.month_label(choice.first)}</option>
      }
    </select>
    <p class="totals">
      if @vaccines.size == 1 { <strong>{total_of(@rows)}</strong>" for " }
      {@trip_count}
    </p>
    <button class="small end" on.click={download(@table.matching_rows(), @vaccines)}>
      <Icon name={icons.download}/>
      "Download CSV"
    </button>
    <button class="small" on.click={await print()}><Icon name={icons.printer}/>"Print"</button>
  </div>
  if @vaccines.size > 1 { <Totals vaccines={@vaccines} rows={@rows}/> }
  if @is_printing {
    <OnPaper rows={@table.matching_rows()} vaccines={@vaccines}/>
  } else {
    <data_table.Table
      table={@table}
      label="Packing list"
      empty="No trips go ahead."
      class="packing"
      class.several={@vaccines.size > 1}
    >
      view cell(row, field) {
        match field {
          "date" => <span class.trip-begins={row.vaccine == @vaccines[0].name}>
            "{days.full_label(row.date.day_number())}"
          </span>
          "doses" => <strong>"{row.doses}"</strong>
          else => if field.strip_prefix("dose_")?.to_int() is some(number) {
            {row.due_for(number)}
          } else {
            {@table.cell_text(row, field)}
          }
        }
      }
    </data_table.Table>
  }
  <p class="muted note">
    if @vaccines is [only] {
      "{only.name} for every child who is due, plus {only.spare_percent}% spare, "
      if only.rounds_to_nearest {
        "rounded to the nearest vial of {only.vial_size}, {never_short}."
      } else {
        "rounded up to whole vials of {only.vial_size}."
      }
    } else {
      "{rounding_of(@vaccines)} "
      "A child can be due for several, so the children on a trip's rows don't add up."
    }
  </p>
}

const never_short = "but never to fewer doses than there are children due"

fn rounding_of(vaccines: [Vaccine]) -> Text {
  aim = "Each vaccine is for every child who is due, plus its spare"
  ticked: List<Text> = vaccines.filter(it => it.rounds_to_nearest).map(it => it.name)
  if ticked.is_empty() { return "{aim}, rounded up to its own vials." }

  verb = if ticked.size == 1 { "goes" } else { "go" }
  nearest = "{aim}. {words.list(ticked)} {verb} to the nearest vial, {never_short}."
  if ticked.size == vaccines.size { return nearest }
  "{nearest} Any other is rounded up to its own vials."
}

// This keeps each trip on one sheet. The data table also takes over a minute to print a busy year's
// thousands of rows.
view OnPaper(rows: [Row], vaccines: [Vaccine]) {
  <table class="packing on-paper" aria-label="Packing list">
    <thead>
      <tr>
        for column in columns_for(vaccines) key column.field {
          <th scope="col" class.count={column.field is not "date" | "village" | "vaccine"}>
            {column.label}
          </th>
        }
      </tr>
    </thead>
    for trip in rows.chunks(vaccines.size) key "{trip[0].date}" {
      <tbody>
        for at, row in trip key at {
          <tr>
            <td>{days.full_label(row.date.day_number())}</td>
            <td>{row.village}</td>
            if vaccines.size > 1 { <td>{row.vaccine}</td> }
            for place, count in row.counts(most_doses(vaccines)) key place {
              <td class="count">{count}</td>
            }
          </tr>
        }
      </tbody>
    }
  </table>
}

view Totals(vaccines: [Vaccine], rows: [Row]) {
  <dl class="vaccine-totals">
    for vaccine in vaccines {
      <div>
        <dt>{vaccine.name}</dt>
        <dd>
          <strong>{total_of(rows.filter(row => row.vaccine == vaccine.name))}</strong>
          " "
          <small>
            "of {vaccine.vial_size}, with {vaccine.spare_percent}% spare"
            if vaccine.rounds_to_nearest { ", to the nearest vial" }
          </small>
        </dd>
      </div>
    }
  </dl>
}

// As in "1,300 doses in 130 vials". The rows are all of one vaccine.
fn total_of(rows: [Row]) -> Text {
  (doses, vials) = (rows.sum(row => row.doses), rows.sum(row => row.vials))
  "{doses.with_noun("dose", "doses")} in {vials.with_noun("vial", "vials")}"
}

// It's blank if the course has no such dose.
fn Row.due_for(self, number: Int) -> Text { @due_by_dose.get(number).map(due => "{due}") else "" }

// The cells that follow the names.
fn Row.counts(self, dose_count: Int) -> List<Text> {
  List.filled_by(dose_count, number => @due_for(number)) + ["{@due}", "{@doses}", "{@vials}"]
}

fn rows_in(plan: Plan, joint: Joint, span: days.Span) -> List<Row> {
  plan.villages.flat_map(village => {
    made = joint.reports_in(village.id)
      .filter(trip => trip.outcome == :made and span.has(trip.visit.day))
    made.flat_map(trip => trip.reports).map(report => Row {
      date: days.date(report.visit.day),
      village: village.name,
      vaccine: report.vaccine,
      due: report.due.sum(),
      due_by_dose: report.due,
      doses: report.pack.doses,
      vials: report.pack.vials,
    })
  })
}

fn most_doses(vaccines: [Vaccine]) -> Int {
  vaccines.map(vaccine => vaccine.course.doses.size).max() else panic("a plan has a vaccine")
}

// Sorting several vaccines by anything but the date or the village would part a trip's rows.
fn columns_for(vaccines: [Vaccine]) -> List<Column> {
  is_sole = vaccines.size == 1
  var columns: List<Column> = [
    data_table.column("date", "Date"),
    data_table.column("village", "Village", cell_class: "card-top"),
  ]
  if not is_sole {
    columns.push(data_table.column("vaccine", "Vaccine", sortable: false, cell_class: "card-top"))
  }

  for number in 0..most_doses(vaccines) {
    columns.push(
      data_table.column(
        "dose_{number}",
        "Dose {number + 1}",
        numeric: true,
        cell_class: "wide-only",
        has_data: false,
      )
    )
  }

  columns.append([
    data_table.column("due", "Children due", sortable: is_sole),
    data_table.column("doses", "Doses to pack", sortable: is_sole),
    data_table.column("vials", "Vials", sortable: is_sole),
  ])

  // At the table's usual widths, a long course would push the doses to pack off a laptop's screen.
  if not is_sole {
    for edit column in columns[3..] {
      column.width = if column.has_data { 112 } else { 64 }
    }
  }

  columns
}

fn download(rows: [Row], vaccines: [Vaccine]) {
  var sheet = csv.Writer.for_people(',')
  sheet.write_row(columns_for(vaccines).map(column => column.label))
  for row in rows {
    var cells: List<Text> = ["{row.date}", row.village]
    if vaccines.size > 1 { cells.push(row.vaccine) }
    sheet.write_row(cells + row.counts(most_doses(vaccines)))
  }

  // The mark at the start tells a spreadsheet that the text is UTF-8.
  Files.download(File(["\u{feff}{sheet.take_text()}"], "packing-list.csv"))
}

// The doses to pack for each trip.
import browser
import icons { Icon }
import extra/data_table
import ../rules/days
import ../rules/plan { Vaccine }
import ../state/shown
import ./columns { Column, content_of }
import ./packing_sheet { Content, Row, as_csv, columns_for, rows_in }
import ./words

pub view PackingList() {
  var chosen_month: Int? = none
  var is_printing = false

  live vaccines = shown.plan.vaccines
  live month = shown.year.months().first_where(month => month.first == @chosen_month)
  live rows = rows_in(shown.plan, shown.joint, @month else shown.year)
  live trip_count = (@rows.size / @vaccines.size).with_noun("trip", "trips")
  live columns = columns_for(@vaccines)

  // The motorbike makes one trip in a day, so a trip is known by its date.
  live table = data_table.table(
    @rows,
    row => "{row.date} {row.vaccine}",
    @columns.map(column => column.in_table),
    default_sort: "date",
    is_paged: false,
  )

  task notice_printing {
    loop {
      await Window.wait_for(["beforeprint"])
      @is_printing = true
    }
  }

  task notice_printed {
    loop {
      await Window.wait_for(["afterprint"])
      @is_printing = false
    }
  }

  fn download() {
    Files.download(File([as_csv(@table.matching_rows(), @columns)], "packing-list.csv"))
  }

  // Nothing is drawn while `Window.print` runs, so the rows have to be there first.
  fn print() {
    @is_printing = true
    await next_draw()
    Window.print()
  }

  <div class="row controls">
    <select aria-label="Trips in" value={@month?.first} on.change={@chosen_month = value}>
      <option value="">"The whole year"</option>
      for choice in shown.year.months() key choice.first {
        <option value={choice.first}>{days.month_label(choice.first)}</option>
      }
    </select>
    <p class="totals">
      if not shown.has_several_vaccines { <strong>{total_of(@rows)}</strong>" for " }
      {@trip_count}
    </p>
    <button class="small end" on.click={download()}>
      <Icon name={icons.download}/>
      "Download CSV"
    </button>
    <button class="small" on.click={await print()}><Icon name={icons.printer}/>"Print"</button>
  </div>
  if shown.has_several_vaccines { <Totals vaccines={@vaccines} rows={@rows}/> }
  if @is_printing {
    <OnPaper rows={@table.matching_rows()} columns={@columns} rows_per_trip={@vaccines.size}/>
  } else {
    <data_table.Table
      table={@table}
      label="Packing list"
      empty="No trips go ahead."
      class="packing"
      class.several={shown.has_several_vaccines}
    >
      view cell(row, field) {
        content = content_of(@columns, field) else return
        match content {
          :date => <span class.trip-begins={row.vaccine == @vaccines[0].name}>
            {row.text_of(content)}
          </span>
          :doses => <strong>{row.text_of(content)}</strong>
          :due_for_dose(_) => "{row.text_of(content)}"
          :village | :vaccine | :due | :vials => "{@table.cell_text(row, field)}"
        }
      }
    </data_table.Table>
  }
  <p class="muted note">{note_on_rounding(@vaccines)}</p>
}

// This keeps each trip on one sheet. The data table also takes over a minute to print a busy year's
// thousands of rows.
view OnPaper(rows: [Row], columns: [Column<Content>], rows_per_trip: Int) {
  <table class="packing on-paper" aria-label="Packing list">
    <thead>
      <tr>
        for column in columns key column.in_table.field {
          <th scope="col" class.count={column.content.is_a_count()}>{column.in_table.label}</th>
        }
      </tr>
    </thead>
    for trip in rows.chunks(rows_per_trip) key "{trip[0].date}" {
      <tbody>
        for at, row in trip key at {
          <tr>
            for place, column in columns key place {
              <td class.count={column.content.is_a_count()}>{row.text_of(column.content)}</td>
            }
          </tr>
        }
      </tbody>
    }
  </table>
}

view Totals(vaccines: [Vaccine], rows: [Row]) {
  <dl class="vaccine-totals">
    for vaccine in vaccines {
      <div>
        <dt>{vaccine.name}</dt>
        <dd>
          <strong>{total_of(rows.filter(row => row.vaccine == vaccine.name))}</strong>
          " "
          <small>
            "of {vaccine.vial_size}, with {vaccine.spare_percent}% spare"
            if vaccine.rounds_to_nearest { ", to the nearest vial" }
          </small>
        </dd>
      </div>
    }
  </dl>
}

// As in "1,300 doses in 130 vials". The rows are all of one vaccine.
fn total_of(rows: [Row]) -> Text {
  (doses, vials) = (rows.sum(row => row.doses), rows.sum(row => row.vials))
  "{doses.with_noun("dose", "doses")} in {vials.with_noun("vial", "vials")}"
}

const never_short = "but never to fewer doses than there are children due"

fn note_on_rounding(vaccines: [Vaccine]) -> Text {
  if vaccines is [only] { return rounding_of_one(only) }
  "{rounding_of_several(vaccines)} "
    + "A child can be due for several, so the children on a trip's rows don't add up."
}

fn rounding_of_one(vaccine: Vaccine) -> Text {
  aim = "{vaccine.name} for every child who is due, plus {vaccine.spare_percent}% spare"
  if vaccine.rounds_to_nearest {
    "{aim}, rounded to the nearest vial of {vaccine.vial_size}, {never_short}."
  } else {
    "{aim}, rounded up to whole vials of {vaccine.vial_size}."
  }
}

fn rounding_of_several(vaccines: [Vaccine]) -> Text {
  aim = "Each vaccine is for every child who is due, plus its spare"
  ticked: List<Text> = vaccines.filter(it => it.rounds_to_nearest).map(it => it.name)
  if ticked.is_empty() { return "{aim}, rounded up to its own vials." }

  verb = if ticked.size == 1 { "goes" } else { "go" }
  nearest = "{aim}. {words.list(ticked)} {verb} to the nearest vial, {never_short}."
  if ticked.size == vaccines.size { return nearest }
  "{nearest} Any other is rounded up to its own vials."
}

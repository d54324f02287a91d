import icons { Icon }
import unicode
import widgets/toasts
import ../rules/course { Age, Course, Dose, Gap, longest_course, max_doses }
import ../rules/lengths { Length, Unit }
import ../rules/plan { Name, SparePercent, Vaccine, VialSize }
import ../state/editing { Refusal }
import ../state/planner
import ./form_dialog { FormDialog }
import ./words

data DoseEntry { age: Length, gap: Length }

// Adds a vaccine, or changes `existing`.
pub view VaccineForm(existing: Vaccine?) {
  var name: Text = existing?.name else ""
  var entries: List<DoseEntry> = existing?.course.doses.map(entry_for) else [new_entry()]
  var vial_size: VialSize? = existing?.vial_size
  var spare_percent: SparePercent? = existing?.spare_percent
  var rounds_to_nearest = existing?.rounds_to_nearest else false

  fn save() {
    vaccine = Vaccine {
      id: existing?.id else planner.saved.new_vaccine_id(),
      name: Name.of(unicode.trim(@name))
        else fail Refusal { message: "Give the vaccine a short name." },
      course: course_for(@entries),
      vial_size: @vial_size else fail Refusal { message: "Give the number of doses in a vial." },
      spare_percent: @spare_percent else fail Refusal { message: "Give the spare, or 0 for none." },
      rounds_to_nearest: @rounds_to_nearest,
    }

    if planner.saved.has_vaccine_named_like(vaccine) {
      fail Refusal { message: "Another vaccine has that name." }
    }

    if not planner.saved.has_room_for_vaccine(vaccine) {
      fail Refusal { message: words.no_more_vaccines }
    }

    planner.change(plan => plan.put_vaccine(vaccine))
  }

  <FormDialog
    title={if existing is none { "Add a vaccine" } else { "Your program's course" }}
    on.save={editing.submit(() => save())}
  >
    <label>"Vaccine" <input autocomplete="off" value={edit @name}/></label>
    <div class="doses">
      <span></span>
      <span>"Minimum age"</span>
      <span>"Minimum gap"</span>
      for at, _ in @entries key at {
        <strong>"Dose {at + 1}"</strong>
        <LengthField label="Dose {at + 1} age" length={edit @entries[at].age}/>
        if at == 0 {
          <span></span>
        } else {
          <LengthField label="Dose {at + 1} gap" length={edit @entries[at].gap}/>
        }
      }
    </div>
    <div class="row">
      <button
        type="button"
        class="small"
        disabled={@entries.size >= max_doses}
        on.click={@entries.push(new_entry())}
      >
        <Icon name={icons.plus}/>
        "Add a dose"
      </button>
      <button
        type="button"
        class="small ghost"
        disabled={@entries.size <= 1}
        on.click={@entries.pop()}
      >
        "Remove the last"
      </button>
    </div>
    <div class="pair">
      <label>"Doses in a vial" <input inputmode="numeric" value={edit @vial_size}/></label>
      <label>"Spare to pack, %" <input inputmode="numeric" value={edit @spare_percent}/></label>
    </div>
    <label>
      <input type="checkbox" checked={edit @rounds_to_nearest}/>
      "Round to the nearest vial"
    </label>
    view extra() {
      if existing is some(vaccine) {
        <button
          type="button"
          class="ghost danger remove"
          disabled={editing.is_outdated or not planner.saved.has_several_vaccines()}
          on.click={remove(vaccine)}
        >
          "Remove vaccine"
        </button>
      }
    }
  </FormDialog>
}

fn remove(vaccine: Vaccine) {
  planner.change(plan => plan.remove_vaccine(vaccine.id))
  editing.close()
  toasts.show("{vaccine.name} was removed. Undo brings it back.")
}

view LengthField(label: Str, edit length: Length) {
  <div class="length">
    <input aria-label={label} inputmode="numeric" value={edit @length.count}/>
    <select aria-label="{label} unit" value={edit @length.unit}>
      for unit in Unit.all { <option value={unit.name}>{unit.name}</option> }
    </select>
  </div>
}

// A new dose's age is left blank, since only the nurse knows it.
fn new_entry() -> DoseEntry {
  DoseEntry { age: Length { count: none, unit: :weeks }, gap: lengths.of_days(28) }
}

fn entry_for(dose: Dose) -> DoseEntry {
  DoseEntry { age: lengths.of_days(dose.min_age), gap: lengths.of_days(dose.min_gap) }
}

fn course_for(entries: [DoseEntry]) -> Course {
  limit = lengths.label(longest_course)
  var doses = List<Dose>()
  for at, entry in entries {
    min_age = Age.of(entry.age.in_days() else -1)
      else fail Refusal { message: "Dose {at + 1} needs a minimum age, of up to {limit}." }
    min_gap = Gap.of(entry.gap.in_days() else -1)
      else fail Refusal { message: "Dose {at + 1} needs a gap, from 1 day to {limit}." }
    doses.push(Dose { min_age, min_gap })
  }

  course = Course { doses }
  if course.is_too_long() {
    fail Refusal { message: "The course has to end by the age of {limit}." }
  }

  course
}

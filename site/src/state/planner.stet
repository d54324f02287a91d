// The plan, which is saved in this browser. Other files change it only through the functions here.
import locale
import storage
import ../rules/days { Day }
import ../rules/example
import ../rules/plan { Plan, from_json }

pub var today = local_day()

live store = storage.slot("plan", example.clinic(@today), from_text: from_json)

pub live saved = @store.value

// A device whose clock has been reset still gets a calendar.
fn local_day() -> Day {
  date = locale.local_date(Clock.now()) else return fallback_day
  day = date.day_number()
  if date.year < 2099 { Day.of(day) else fallback_day } else { fallback_day }
}

const fallback_day: Day = days.of(2027, 1, 1)

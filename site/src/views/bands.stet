// Draws each group of a village's children as a band across the year, with the oldest on top. One
// unit across is a day, and one unit down is a child.
import ../rules/days { Span }
import ../rules/forecast { Outlook }
import ../rules/waits { Cause }

// These are SVG paths. `courses` run from birth to the last dose, and `waits` has one for each
// cause.
pub data Bands { children: Int = 0, courses: Text = "", doses: Text = "", waits: List<Text> }

pub fn for_year(outlook: Outlook, year: Span) -> Bands {
  var bands = Bands { waits: Cause.all.map(_ => Text()) }, tops = List<Int>()
  for group in outlook.register.groups {
    top = bands.children
    last = group.doses.get(outlook.register.course.doses.size - 1) else year.last
    bands.courses.add(box(Span { first: group.born, last }, year, top, group.size))
    for day in group.doses.filter(day => year.has(day)) {
      bands.doses.add("M{day - year.first} {top}v{group.size}")
    }

    tops.push(top)
    bands.children += group.size
  }

  for wait in outlook.waits {
    bands.waits[Int(wait.cause)].add(box(wait.span, year, tops[wait.group], wait.children))
  }

  bands
}

fn box(span: Span, year: Span, top: Int, height: Int) -> Text {
  width = year.overlap(span)
  if width == 0 { return "" }
  "M{max(span.first - year.first, 0)} {top}h{width}v{height}h{-width}z"
}

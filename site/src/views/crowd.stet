// Arranges a village's children as dots, in a pile for each stage of the course.
import ../rules/forecast { Outlook }
import ../rules/waits { Cause }

pub const width = 560
pub const height = 230
const pitch = 10

// `overdue` is what's keeping the child from a dose that's due.
pub data Dot { key child: Int, x: Int, y: Int, is_finished: Bool, overdue: Cause? }

// A pile is the children who have had some number of doses.
pub data Pile { children: Int = 0, overdue: Int = 0, dots: Int = 0 }

pub data Crowd { dots: List<Dot> = [], piles: List<Pile>, children_per_dot: Int }

pub fn on_day(outlook: Outlook, day: Int) -> Crowd {
  groups = outlook.register.groups
  stages = outlook.register.course.doses.size + 1
  columns = width / stages / pitch - 1

  // The scale lets the whole year's children fit in one pile, so it's the same on every day.
  children_per_dot = max(groups.sum(group => group.size).ceil_div(columns * (height / pitch)), 1)
  overdue =
    Map.of(outlook.waits.filter(wait => wait.span.has(day)), wait => (wait.group, wait.cause))

  var crowd = Crowd { piles: List.filled(stages, Pile {}), children_per_dot }, counted = 0
  for position, group in groups {
    if group.born > day { continue }
    stage = group.doses_by(day)
    edit pile = crowd.piles[stage]
    pile.children += group.size
    if overdue.has(position) { pile.overdue += group.size }

    first_child = counted.ceil_div(children_per_dot) * children_per_dot
    counted += group.size
    for child in first_child..counted by children_per_dot {
      crowd.dots.push(Dot {
        child,
        x: width * stage / stages + (pile.dots % columns + 1) * pitch,
        y: height - pile.dots / columns * pitch - pitch / 2,
        is_finished: stage == stages - 1,
        overdue: overdue.get(position),
      })

      pile.dots += 1
    }
  }

  crowd
}

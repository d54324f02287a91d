// SVG paths for the charts. One unit across is a day, and one unit up is a child.

// The area under a count for each day. It's drawn in steps, upward from y = 0.
pub fn area(counts: [Int]) -> Text {
  var path = "M0 0", height = 0
  for day, count in counts {
    if count == height { continue }
    path.add("H{day}V{-count}")
    height = count
  }

  "{path}H{counts.size}V0Z"
}

// Adds each series to those before it, so that their areas can be drawn one in front of another.
pub fn stacked(series: [List<Int>]) -> List<List<Int>> {
  var totals = List<List<Int>>()
  for counts in series {
    var total = counts
    if totals.last() is some(below) {
      for day, count in below { total[day] += count }
    }

    totals.push(total)
  }

  totals
}

expect area([0, 2, 2, 1]) == "M0 0H1V-2H3V-1H4V0Z"
expect stacked([[1, 0], [2, 5], [0, 1]]) == [[1, 0], [3, 5], [3, 6]]

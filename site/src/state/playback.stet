// The day that the children are shown on, which can be played through the year.
import ./planner
import ./shown

const time_for_a_day = 45ms

var chosen_day: Int = planner.today
pub var is_playing = false

pub live day = shown.year.nearest(@chosen_day)

pub fn go_to(day: Int) { (@chosen_day, @is_playing) = (day, false) }

pub fn pause() { @is_playing = false }

// At the year's end, it starts again from the beginning.
pub fn play() {
  if @day == shown.year.last { @chosen_day = shown.year.first }
  @is_playing = true
}

task advance {
  run while @is_playing

  while @day < shown.year.last {
    await sleep(time_for_a_day)
    @chosen_day = @day + 1
  }

  @is_playing = false
}

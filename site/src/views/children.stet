// Follows the children through the year, a day at a time.
import icons { Icon }
import ../rules/days
import ../state/playback
import ../state/selection
import ../state/shown
import ./census_table { CensusTable }
import ./journeys { Journeys }
import ./piles { Piles }
import ./vaccine_menu { VaccineMenu }

pub view Children() {
  outlooks = shown.forecast().outlooks

  if outlooks.is_empty() {
    <p class="empty">"Add a village to follow its children."</p>
    return
  }

  outlook = outlooks[outlooks.find_where(it => it.village.id == selection.village) else 0]

  <div class="controls">
    <select
      aria-label="Village to follow"
      value={outlook.village.id}
      on.change={selection.follow(value)}
    >
      for village in shown.plan.villages { <option value={village.id}>{village.name}</option> }
    </select>
    if shown.has_several_vaccines { <VaccineMenu class="followed" title={shown.vaccine.name}/> }
    <Player/>
  </div>
  <div class="pictures">
    <Piles key="{outlook.village.id} {shown.vaccine.id}" outlook={outlook} day={playback.day}/>
    <Journeys outlook={outlook} day={playback.day}/>
  </div>
  <CensusTable day={playback.day}/>
  <p class="muted note">
    "In each village, the children carried over unfinished and those born since add up to "
    "those waiting for a first dose, partway through and finished."
  </p>
}

view Player() {
  <button
    class="primary play"
    on.click={if playback.is_playing { playback.pause() } else { playback.play() }}
  >
    if playback.is_playing {
      <Icon name={icons.pause}/>
      "Pause"
    } else {
      <Icon name={icons.play}/>
      "Play"
    }
  </button>
  <input
    type="range"
    aria-label="Day of the year"
    aria-valuetext={days.full_label(playback.day)}
    min="1"
    max={shown.year.length()}
    value={playback.day - shown.year.first + 1}
    on.input={playback.go_to(shown.year.first + value - 1)}
  />
  <strong class="day">{days.full_label(playback.day)}</strong>
}

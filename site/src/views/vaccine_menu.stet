// Chooses the vaccine that's shown, by a list of them all with their delays.
import icons { Icon }
import widgets/menus
import ../rules/plan { max_vaccines }
import ../state/editing
import ../state/selection
import ../state/shown
import ./words

pub view VaccineMenu(title: Str, ...button) {
  <menus.Menu popup_label="Vaccine to show" popup_class="vaccine-menu" ...>
    view label() {
      <span class="title">{title}</span><Icon name={icons.chevron_down}/>
    }
    for forecast in shown.joint.forecasts key forecast.vaccine.id {
      is_shown = forecast.vaccine.id == shown.vaccine.id
      <menus.RadioItem
        checked={is_shown}
        on.click={if not is_shown { selection.show_vaccine(forecast.vaccine.id) }}
      >
        <span class="name">{forecast.vaccine.name}</span>
        " "
        <span class="delay">"{forecast.delay.average().to_fixed(1)} days"</span>
      </menus.RadioItem>
    }
    <hr/>
    is_full = shown.plan.vaccines.size >= max_vaccines
    <menus.MenuItem disabled={is_full} on.click={editing.open(:vaccine(none))}>
      if is_full { {words.no_more_vaccines} } else { "Add a vaccine…" }
    </menus.MenuItem>
  </menus.Menu>
}

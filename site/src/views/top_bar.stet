import icons { Icon }
import ../state/editing
import ../state/planner
import ../state/shown
import ./commands
import ./plan_menu { PlanMenu }
import ./words

pub view TopBar() {
  <header class="page top">
    <h1><Icon name={icons.motorbike}/>"Village Outreach Calendar"</h1>
    <button
      class="setting course"
      data-tip="Change the ages and gaps"
      on.click={editing.open(:vaccine(planner.saved.vaccines[0]))}
    >
      <Icon name={icons.syringe}/>
      <span>
        <strong>{shown.plan.vaccines[0].name}</strong>
        " {words.course(shown.plan.vaccines[0].course)}"
      </span>
    </button>
    <button class="setting year" data-tip="Change the months" on.click={editing.open(:year)}>
      <Icon name={icons.calendar_range}/>
      {words.year(shown.year)}
    </button>
    <div class="row">
      <button
        class="ghost icon"
        aria-label="Undo"
        data-tip="Undo"
        disabled={not planner.can_undo}
        on.click={commands.run(:undo)}
      >
        <Icon name={icons.undo_2}/>
      </button>
      <button
        class="ghost icon"
        aria-label="Redo"
        data-tip="Redo"
        disabled={not planner.can_redo}
        on.click={commands.run(:redo)}
      >
        <Icon name={icons.redo_2}/>
      </button>
      <PlanMenu/>
    </div>
  </header>
}

import icons { Icon }
import ../state/editing
import ../state/planner
import ../state/shown
import ./commands
import ./plan_menu { PlanMenu }
import ./vaccine_menu { VaccineMenu }
import ./words

pub view TopBar() {
  <header class="page top">
    <h1><Icon name={icons.motorbike}/>"Village Outreach Calendar"</h1>
    <div class="program" class.several={shown.has_several_vaccines}>
      <button
        class="setting course"
        data-tip="Change the ages and gaps"
        on.click={editing.open(:vaccine(shown.vaccine))}
      >
        <Icon name={icons.syringe}/>
        <span><strong>{shown.vaccine.name}</strong>" {words.course(shown.vaccine.course)}"</span>
      </button>
      <VaccineMenu
        class="setting vaccines"
        title={shown.plan.vaccines.size.with_noun("vaccine", "vaccines")}
      />
    </div>
    <button
      class="setting year"
      data-tip="Change the months"
      on.click={editing.open(:year(shown.year))}
    >
      <Icon name={icons.calendar_range}/>
      {words.year(shown.year)}
    </button>
    <div class="row">
      <button
        class="ghost icon"
        aria-label="Undo"
        data-tip="Undo"
        disabled={not planner.can_undo}
        on.click={commands.run(:undo)}
      >
        <Icon name={icons.undo_2}/>
      </button>
      <button
        class="ghost icon"
        aria-label="Redo"
        data-tip="Redo"
        disabled={not planner.can_redo}
        on.click={commands.run(:redo)}
      >
        <Icon name={icons.redo_2}/>
      </button>
      <PlanMenu/>
    </div>
  </header>
}

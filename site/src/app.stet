// A planner for a clinic's village visits, which shows how they delay a course of vaccine doses.
import icons { Icon }
import ./views/calendar { Calendar }
import ./views/summary { Summary }

view Page() {
  <div class="page">
    <header class="top">
      <h1><Icon name={icons.motorbike}/>"Village Outreach Calendar"</h1>
    </header>
    <main>
      <Summary/>
      <section class="sheet" aria-label="Calendar">
        <Calendar/>
      </section>
    </main>
  </div>
}

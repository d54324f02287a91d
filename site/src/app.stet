// A planner for a clinic's village visits, which shows how they delay a course of vaccine doses.
import widgets/shortcuts
import widgets/toasts
import widgets/tooltips
import ./state/dragging
import ./views/calendar { Calendar }
import ./views/commands
import ./views/forms { Forms }
import ./views/inspector { Inspector }
import ./views/results { Results }
import ./views/summary { Summary }
import ./views/toolbar { Toolbar }
import ./views/top_bar { TopBar }

// A button that's let go in another window is never reported.
task cancel_drag_on_leaving {
  loop {
    await Window.wait_for(["blur"])
    dragging.cancel()
  }
}

view Page() {
  var listener = shortcuts.Listener()

  <div
    class="page"
    on.keydown={if @listener.press(event, commands.commands) is some(id) { commands.run(id) }}
  >
    <TopBar/>
    <main>
      <Summary/>
      <section class="sheet" aria-label="Calendar">
        <Toolbar/>
        <Calendar/>
        <Inspector/>
      </section>
      <Results/>
    </main>
    <Forms/>
    <toasts.ToastList/>
    <tooltips.Tooltips/>
  </div>
}

// A planner for a clinic's village visits, which shows how they delay a course of vaccine doses.
import site
import widgets/dialog
import widgets/shortcuts
import widgets/toasts
import widgets/tooltips
import ./state/dragging
import ./views/calendar { Calendar }
import ./views/commands
import ./views/forms { Forms }
import ./views/inspector { Inspector }
import ./views/notices { Notices }
import ./views/results { Results }
import ./views/summary { Summary }
import ./views/toolbar { Toolbar }
import ./views/top_bar { TopBar }

// Once it has been loaded, the page opens without a network.
const config = site.Config { base: "./", offline: site.Offline {} }

// A button that's let go in another window is never reported.
task cancel_drag_on_leaving {
  loop {
    await Window.wait_for(["blur"])
    dragging.cancel()
  }
}

view Page() {
  var listener = shortcuts.Listener()

  <div on.keydown={if @listener.press(event, commands.commands) is some(id) { commands.run(id) }}>
    <Notices/>
    <TopBar/>
    <main class="page">
      <Summary/>
      <section class="sheet" aria-label="Calendar">
        <Toolbar/>
        <Calendar/>
        <Inspector/>
      </section>
      <Results/>
    </main>
    <Forms/>
    <dialog.ConfirmDialog/>
    <toasts.ToastList/>
    <tooltips.Tooltips/>
  </div>
}

// The keys that work anywhere on the page.
import widgets/shortcuts { Command }
import ../state/dragging
import ../state/planner

pub type Action = undo | redo | cancel_drag

pub const commands: List<Command<Action>> = [
  Command { id: Action.undo, label: "Undo", keys: "mod+z" },
  Command { id: Action.redo, label: "Redo", keys: "mod+shift+z" },
  Command { id: Action.redo, label: "Redo", keys: "mod+y" },
  Command { id: Action.cancel_drag, label: "Cancel a drag", keys: "escape" },
]

pub fn run(chosen: Action) {
  dragging.cancel()
  match chosen {
    :undo => planner.undo()
    :redo => planner.redo()
    :cancel_drag => {}
  }
}

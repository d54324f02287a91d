// What the nurse should know before she trusts what's on the screen.
import ../state/files
import ../state/planner

pub view Notices() {
  if planner.is_unreadable {
    <p class="alert danger" role="alert">
      "The plan that was saved in this browser couldn't be read. If you have a copy in a file, open it from the Plan menu."
    </p>
  }
  if planner.saved.is_example {
    <p class="example">
      <span>"This clinic is made up, for you to try things on."</span>
      <button class="link" on.click={files.start_blank()}>"Start your own plan"</button>
      <button class="link" on.click={planner.change(plan => plan.is_example = false)}>
        "Keep this one"
      </button>
    </p>
  }
}

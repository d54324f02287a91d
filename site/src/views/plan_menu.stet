import icons { Icon }
import uploads
import widgets/dialog
import widgets/menus
import ../state/files

pub view PlanMenu() {
  var is_opening = false

  <menus.Menu class="ghost">
    view label() { "Plan" <Icon name={icons.chevron_down}/> }
    <menus.MenuItem on.click={files.save_copy()}>"Save a copy to a file"</menus.MenuItem>
    <menus.MenuItem on.click={@is_opening = true}>"Open a file…"</menus.MenuItem>
    <menus.MenuItem on.click={files.start_blank()}>"Start a new plan"</menus.MenuItem>
    <menus.MenuItem on.click={files.load_example()}>"Load the example"</menus.MenuItem>
  </menus.Menu>
  if @is_opening {
    <dialog.Dialog aria-label="Open a plan" on.close={@is_opening = false}>
      <h2>"Open a plan"</h2>
      <p>
        "Choose a file that was saved from this page. It takes the place of the plan that's here."
      </p>
      <div class="row">
        <uploads.FileButton
          accept=".json,application/json"
          multiple={false}
          on.files={
            @is_opening = false
            if value.first() is some(file) { files.open(file) }
          }
        >
          "Choose a file"
        </uploads.FileButton>
        <button class="ghost" on.click={@is_opening = false}>"Cancel"</button>
      </div>
    </dialog.Dialog>
  }
}

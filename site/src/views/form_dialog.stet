import widgets/dialog
import ../state/editing

// The frame that the forms share. A click outside doesn't close it, since that would lose typing.
// `extra` is for a button at the start of the footer.
pub view FormDialog(title: Str, on.save, children: view(), extra: view() = view() {}) {
  <dialog.AlertDialog role="dialog" aria-label={title} on.close={editing.close()}>
    <form on.submit={on.save()}>
      <h2>{title}</h2>
      children()
      if editing.is_outdated {
        <p class="alert danger" role="alert">
          "This has been changed in another tab. Cancel, and open it again to see how it is now."
        </p>
      } else if editing.refusal is some(refusal) {
        <p class="alert danger" role="alert">{refusal.message}</p>
      }
      <footer>
        extra()
        <button type="button" on.click={editing.close()}>"Cancel"</button>
        <button class="primary" disabled={editing.is_outdated}>"Save"</button>
      </footer>
    </form>
  </dialog.AlertDialog>
}

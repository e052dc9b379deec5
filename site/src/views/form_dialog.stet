// The frame that every form in a dialog shares.
import widgets/dialog
import ../state/screen

// `extra` is drawn at the start of the row of buttons.
pub view FormDialog(
  title: Str,
  problem: Text?,
  on.save,
  children: view(),
  extra: view(),
  save_label: Str = "Save",
) {
  // A stray click outside mustn't throw away what's been typed, and an AlertDialog ignores those.
  <dialog.AlertDialog aria-label={title} class="form-dialog" on.close={screen.close_form()}>
    <form on.submit={on.save()}>
      <h2>{title}</h2>
      children()
      if problem is some(message) { <p class="alert danger" role="alert">{message}</p> }
      <footer>
        extra()
        <button type="button" on.click={screen.close_form()}>"Cancel"</button>
        <button class="primary">{save_label}</button>
      </footer>
    </form>
  </dialog.AlertDialog>
}

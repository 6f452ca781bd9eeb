// The frame that all of the page's dialogs share.
import widgets/dialog

// `problem` says why the form can't be saved yet, and shows once someone has tried. A click outside
// doesn't close the dialog, since that would lose what's been typed.
pub view FormDialog(
  title: Str,
  accept: Str = "Save",
  problem: Str?,
  on.save,
  on.close,
  children: view(),
  extra: view(),
) {
  var has_tried = false

  fn submit() {
    @has_tried = true
    if problem is not none { return }
    on.save()
    on.close()
  }

  <dialog.AlertDialog class="form-dialog" aria-label={title} on.close={on.close()}>
    <form on.submit={submit()}>
      <h2>{title}</h2>
      children()
      if @has_tried and problem is some(why) { <p class="flag" role="alert">{why}</p> }
      <footer>
        <span class="extra">extra()</span>
        <button type="button" on.click={on.close()}>"Cancel"</button>
        <button class="primary">{accept}</button>
      </footer>
    </form>
  </dialog.AlertDialog>
}

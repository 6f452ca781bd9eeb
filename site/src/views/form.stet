// The frame that all of the page's dialogs share.
import widgets/dialog
import ../day

// `problem` says why the form can't be saved yet, and shows once someone has tried. A click outside
// doesn't close the dialog, since that would lose what's been typed.
pub view FormDialog(
  title: Str,
  accept: Str = "Save",
  problem: Str?,
  on.save,
  on.close,
  children: view(),
  extra: view(),
) {
  var has_tried = false

  // The fields began as copies from this. While they're open, only another tab can change the plan.
  var plan_seen = copy day.plan
  var is_overtaken = false

  fn submit() {
    @has_tried = true
    if problem is not none { return }
    if day.plan != @plan_seen {
      (@plan_seen, @is_overtaken) = (day.plan, true)
      return
    }

    on.save()
    on.close()
  }

  <dialog.AlertDialog class="form-dialog" aria-label={title} on.close={on.close()}>
    <form on.submit={submit()}>
      <h2>{title}</h2>
      children()
      if @has_tried and problem is some(why) { <p class="flag" role="alert">{why}</p> }
      if @is_overtaken {
        <p class="flag" role="alert">
          "The plan has changed in another tab, and this may undo that. Press {accept} again to go ahead."
        </p>
      }
      <footer>
        <span class="extra">extra()</span>
        <button type="button" on.click={on.close()}>"Cancel"</button>
        <button class="primary">{accept}</button>
      </footer>
    </form>
  </dialog.AlertDialog>
}

// The frame that all of the page's dialogs share.
import widgets/dialog
import ../day
import ../rules/topic { Topic }

// `problem` says why the form can't be saved yet, and shows once someone has tried. It can't be
// saved at all once another tab has taken its `topic` away. A click outside doesn't close the
// dialog, since that would lose what's been typed.
pub view FormDialog(
  title: Str,
  accept: Str = "Save",
  topic: Topic = :whole_plan,
  problem: Str?,
  on.save,
  on.close,
  children: view(),
  extra: view(),
) {
  var has_tried = false

  // The fields began as copies from this. While they're open, only another tab can change the plan.
  var plan_opened = copy day.plan
  var plan_seen = copy day.plan
  var is_overtaken = false

  // The title stays with what was opened.
  var heading: Text = title

  // A loss is final, since the next branch or pen that's added may be given the same number.
  var first_loss: Text? = none
  live loss = if @first_loss is none {
    topic.loss_between(@plan_opened, day.plan)
  } else {
    @first_loss
  }

  live refusal: Str? = if @loss is some(why) { why } else { problem }

  task remember_loss {
    run while @loss is not none

    @first_loss = @loss
  }

  fn submit() {
    @has_tried = true
    if @refusal is not none { return }
    if day.plan != @plan_seen {
      (@plan_seen, @is_overtaken) = (day.plan, true)
      return
    }

    on.save()
    on.close()
  }

  <dialog.AlertDialog class="form-dialog" aria-label={@heading} on.close={on.close()}>
    <form on.submit={submit()}>
      <h2>{@heading}</h2>
      children()
      if @has_tried and @refusal is some(why) {
        <p class="flag" role="alert">{why}</p>
      } else if @is_overtaken {
        <p class="flag" role="alert">
          "The plan has changed in another tab, and this may undo that. Press {accept} again to go ahead."
        </p>
      }
      <footer>
        <span class="extra">
          if @loss is none { extra() }
        </span>
        <button type="button" on.click={on.close()}>"Cancel"</button>
        <button class="primary">{accept}</button>
      </footer>
    </form>
  </dialog.AlertDialog>
}

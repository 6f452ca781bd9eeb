// The frame that all of the page's dialogs share. rules/saving.stet decides what its Save does.
import widgets/dialog
import ../day
import ../rules/saving { Sitting, Topic }

// `problem` says what's wrong with the fields, and shows once someone has tried to save. A click
// outside doesn't close the dialog, since that would lose what's been typed.
pub view FormDialog(
  title: Str,
  accept: Str = "Save",
  topic: Topic = :whole_plan,
  problem: Str?,
  on.save,
  on.close,
  children: view(),
  extra: view(),
) {
  // The title stays with what was opened.
  var heading: Text = title

  var sitting = Sitting(day.plan)
  live answer = @sitting.answer(topic, problem, day.plan, day.outcome)
  live is_lost = @sitting.loss(topic, day.plan) is not none

  task keep_loss {
    run while @is_lost

    @sitting.keep_loss(topic, day.plan)
  }

  fn submit() {
    given = copy @answer
    @sitting.press(given, day.plan)
    if given != :go_ahead { return }
    on.save()
    on.close()
  }

  <dialog.AlertDialog class="form-dialog" aria-label={@heading} on.close={on.close()}>
    <form on.submit={submit()}>
      <h2>{@heading}</h2>
      children()
      if @sitting.has_tried and @answer is :refuse(why) {
        <p class="flag" role="alert">{why}</p>
      } else if @sitting.was_warned() {
        <p class="flag" role="alert">
          "The plan has changed in another tab, and this may undo that. Press {accept} again to go ahead."
        </p>
      }
      <footer>
        <span class="extra">
          if not @is_lost { extra() }
        </span>
        <button type="button" on.click={on.close()}>"Cancel"</button>
        <button class="primary">{accept}</button>
      </footer>
    </form>
  </dialog.AlertDialog>
}

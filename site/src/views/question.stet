// Asks before something is lost, for as long as it's drawn. The safe answer has the focus.
import widgets/dialog

pub view Question(
  title: Str,
  accept: Str,
  decline: Str,
  on.answer: Bool,
  children: view(),
  details: view() = view() {},
) {
  <dialog.AlertDialog class="confirm" aria-label={title} on.close={on.answer(false)}>
    <h2>{title}</h2>
    <p>children()</p>
    details()
    <div class="confirm-buttons">
      <button autofocus on.click={on.answer(false)}>{decline}</button>
      <button class="danger" on.click={on.answer(true)}>{accept}</button>
    </div>
  </dialog.AlertDialog>
}

// Holds something, such as a file that has been read, while its Question is drawn. `dialog.confirm`
// can't do this job, since it withdraws a question that came from a file button.
pub helper hold_until_yes<T: Copy + Owned>(on.yes: T) {
  pub var held: T? = none

  pub fn ask(take subject: T) { @held = subject }

  pub fn answer(is_sure: Bool) {
    subject = @held.take() else return
    if is_sure { on.yes(subject) }
  }
}

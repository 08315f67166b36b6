// A button that stops a campaign, once it has asked why.
import widgets/dialog
import ../../src/state { Reason }

// The children warn of what will happen.
pub view ReasonButton(
  label: Str,
  question: Str,
  prompt: Str,
  accept: Str,
  cancel: Str,
  children: view(),
  on.accept: Reason,
) {
  var is_asking = false

  fn send(reason: Reason) { await on.accept(reason) }

  <button class="link" on.click={@is_asking = true}>{label}</button>
  if @is_asking {
    <dialog.Dialog aria-label={question} on.close={@is_asking = false}>
      <form on.submit={await send(form)}>
        <h2>{question}</h2>
        <p class="muted">children()</p>
        <div><label>{prompt} <textarea name="reason" required></textarea></label></div>
        <footer>
          <button class="danger">{accept}</button>
          <button type="button" on.click={@is_asking = false}>{cancel}</button>
        </footer>
      </form>
    </dialog.Dialog>
  }
}

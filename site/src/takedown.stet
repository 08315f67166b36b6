// The notice on a campaign that staff have taken down, and their buttons.
import calls
import widgets/dialog
import ../../src/state { Takedown }
import ../../src/takedowns

pub view TakedownNotice(takedown: Takedown) {
  <div class="alert warning takedown">
    <div>
      <strong>"Taken down by staff"</strong>
      <p class="reason">{takedown.reason}</p>
      <small>"Only staff, its creator and its backers can see it."</small>
    </div>
  </div>
}

pub view TakeDownButton(id: Text, is_open: Bool) {
  var is_asking = false

  <button class="link" on.click={@is_asking = true}>"Take down this campaign"</button>
  if @is_asking {
    <dialog.Dialog aria-label="Take it down?" on.close={@is_asking = false}>
      <form on.submit={await Server.takedowns.take_down(id, form)}>
        <h2>"Take it down?"</h2>
        <p class="muted">
          "Only staff, its creator and its backers will see it. You can put it back from this address."
          if is_open { " It will also be called off, and that can't be undone." }
        </p>
        <div>
          <label>
            "Tell its creator and backers why" <textarea name="reason" required></textarea>
          </label>
        </div>
        <footer>
          <button class="danger">"Take it down"</button>
          <button type="button" on.click={@is_asking = false}>"Leave it up"</button>
        </footer>
      </form>
    </dialog.Dialog>
  }
}

pub view PutBackButton(id: Text, takedown: Takedown) {
  live decision = calls.deciding_on(takedown)

  <button class="link" on.click={await Server.takedowns.put_back(id, @decision.seen)}>
    "Put back this campaign"
  </button>
}

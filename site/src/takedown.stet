// The notice on a campaign that staff have taken down, and their buttons.
import calls
import ../../src/state { Takedown }
import ../../src/takedowns
import ./reason_button { ReasonButton }

pub view TakedownNotice(takedown: Takedown) {
  <div class="alert warning takedown">
    <div>
      <strong>"Taken down by staff"</strong>
      <p class="reason">{takedown.reason}</p>
      <small>"Only staff, its creator and its backers can see it."</small>
    </div>
  </div>
}

pub view TakeDownButton(id: Text, is_open: Bool) {
  <ReasonButton
    label="Take down this campaign"
    question="Take it down?"
    prompt="Tell its creator and backers why"
    accept="Take it down"
    cancel="Leave it up"
    on.accept={await Server.takedowns.take_down(id, value)}
  >
    "Only staff, its creator and its backers will see it. You can put it back from this address."
    if is_open { " It will also be called off, and that can't be undone." }
  </ReasonButton>
}

pub view PutBackButton(id: Text, takedown: Takedown) {
  live decision = calls.deciding_on(takedown)

  <button class="link" on.click={await Server.takedowns.put_back(id, @decision.seen)}>
    "Put back this campaign"
  </button>
}

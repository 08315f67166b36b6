// What a creator, or staff, can do about an open campaign.
import browser
import calls
import icons { Icon }
import locale
import widgets/dialog
import widgets/toasts
import ../../share/rescue { Allowance }
import ../../src/campaigns { Listing }
import ../../src/running { Deadline }
import ./layout { Field }
import ./reason_button { ReasonButton }
import ./words

pub view RunningPanel(listing: Listing, closes_at: Moment, allowance: Allowance) {
  live decision = calls.deciding_on(Deadline { id: listing.id, closes_at })
  live spending = calls.deciding_on(allowance)
  var is_postponing = false

  fn close_now() {
    detail = "It has {words.backers(listing.backer_count)}. Their rankings will lock and be counted at once, with your allowance of {words.spares(allowance)}, and this can't be undone."
    if await dialog.confirm("Close it early?", detail: detail, accept: "Close and count") {
      await Server.running.close_now(@decision.seen, stated: @spending.seen)
    }
  }

  <div class="card stack">
    <h2>"Your campaign is open"</h2>
    <p class="muted">
      "Rankings are private, even from you. At closing they're counted, and your factory order will be here."
    </p>
    <CopyLinkButton id={listing.id}/>
    <div class="row">
      <button on.click={@is_postponing = true}>"Postpone"</button>
      <button on.click={await close_now()}>"Close now"</button>
    </div>
  </div>
  if @is_postponing {
    <dialog.Dialog aria-label="Postpone the closing" on.close={@is_postponing = false}>
      <form
        on.submit={
          await Server.running.postpone(@decision.seen, form)
          @is_postponing = false
        }
      >
        <h2>"Give backers more time"</h2>
        <p class="muted">"It's now set to close on {locale.date_time(closes_at)}."</p>
        <Field label="New closing time" name="closes_at" type="datetime-local" required/>
        <footer>
          <button class="primary">"Save"</button>
          <button type="button" on.click={@is_postponing = false}>"Cancel"</button>
        </footer>
      </form>
    </dialog.Dialog>
  }
}

view CopyLinkButton(id: Text) {
  fn copy_link() {
    if await Clipboard.write("{window.origin}/campaigns/{id}") {
      toasts.show("The link has been copied.", kind: :success)
    } else {
      toasts.show("The link couldn't be copied. Take it from the address bar.", kind: :error)
    }
  }

  <button class="primary" on.click={await copy_link()}>
    <Icon name={icons.link}/>
    "Copy the link for backers"
  </button>
}

pub view CallOffButton(id: Text) {
  <ReasonButton
    label="Call off this campaign"
    question="Call it off?"
    prompt="Tell backers why"
    accept="Call it off"
    cancel="Keep it open"
    on.accept={await Server.running.call_off(id, value)}
  >
    "Nothing will be counted or made, and this can't be undone."
  </ReasonButton>
}

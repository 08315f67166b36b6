// What a creator can do with a draft, beside the preview of it.
import calls
import router
import widgets/dialog
import ../../src/campaigns { Listing }
import ../../src/drafts { DraftSeen }
import ./layout { Field }

pub view DraftPanel(listing: Listing) {
  live decision = calls.deciding_on(DraftSeen { id: listing.id, offer: listing.offer })
  var in_two_weeks = Clock.now() + 14 * 24h

  fn delete() {
    if await dialog.confirm("Delete this draft?", accept: "Delete", is_destructive: true) {
      await Server.drafts.delete(@decision.seen)
      router.replace("/creating")
    }
  }

  <div class="card stack">
    <h2>"Ready to launch?"</h2>
    <p class="muted">
      "Only you can see this draft. Once it's launched, anyone can back it, and its words, versions, prices and minimums can't be changed."
    </p>
    <form on.submit={await Server.drafts.launch(@decision.seen, form)}>
      <Field
        label="Closing time"
        name="closes_at"
        type="datetime-local"
        value={@in_two_weeks}
        required
      />
      <button class="primary">"Launch"</button>
    </form>
    <div class="row">
      <a class="button" href="/campaigns/{listing.id}/edit">"Edit"</a>
      <button class="ghost end" on.click={await delete()}>"Delete draft"</button>
    </div>
  </div>
}

pub view RunAgainButton(id: Text) {
  fn run_again() {
    draft_id = await Server.drafts.run_again(id)
    router.push("/campaigns/{draft_id}/edit")
  }

  <button on.click={await run_again()}>"Copy to a new draft"</button>
}

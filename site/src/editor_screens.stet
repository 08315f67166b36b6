// The screens where a creator writes a draft.
import drafts as unsent
import editing { Draft }
import router
import ../../share/offer { Offer }
import ../../src/account
import ../../src/drafts
import ./layout { Layout }
import ./offer_fields { OfferFields, add_version }

view NewCampaignScreen() at "/new" in Layout {
  // This is refused for a visitor, who then signs in before they've typed anything.
  live name = await Server.account.my_name()
  var draft = Draft<Offer>.blank().preset((edit new) => {
    for id in [1, 2] { add_version(edit new, id) }
  })

  <title>"Start a campaign"</title>
  <main class="flow editor">
    <hgroup>
      <h1>"Start a campaign"</h1>
      <p>"It will be listed under “{@name}”. Nobody else can see it until you launch it."</p>
    </hgroup>
    <form
      edits={edit @draft}
      key={1}
      on.submit={
        id = await Server.drafts.create(form)
        form.reset()
        router.push("/campaigns/{id}")
      }
    >
      <OfferFields offer={edit @draft}/>
      <unsent.Autosave name="new campaign"/>
      <footer>
        <button class="primary">"Save draft"</button>
        <button
          type="button"
          on.click={
            form.reset()
            router.push("/creating")
          }
        >
          "Cancel"
        </button>
      </footer>
    </form>
  </main>
}

view EditCampaignScreen(id: Text) at "/campaigns/{id}/edit" in Layout {
  live offer = await Server.drafts.get(id)
  var draft = Draft.of(@offer)

  <title>"Edit {@offer.title}"</title>
  <main class="flow editor">
    <h1>"Edit your draft"</h1>
    <form
      edits={edit @draft}
      key={id}
      on.submit={
        await Server.drafts.update(id, form)
        router.push("/campaigns/{id}")
      }
    >
      <OfferFields offer={edit @draft}/>
      <unsent.Autosave name="campaign"/>
      <footer>
        <button class="primary">"Save draft"</button>
        <button
          type="button"
          on.click={
            form.reset()
            router.push("/campaigns/{id}")
          }
        >
          "Cancel"
        </button>
      </footer>
    </form>
  </main>
}

// Where a creator says how many spare units they'd buy. Nobody else is sent the number.
import editing { Draft }
import ../../share/rescue { Allowance }
import ../../src/allowances
import ../../src/campaigns { Listing }
import ./layout { Field }
import ./words

pub view AllowanceCard(listing: Listing, allowance: Allowance) {
  if listing.phase is :draft | :open(_) {
    <AllowanceForm id={listing.id} saved={allowance}/>
  } else {
    <p class="muted allowance">
      "Your allowance was {words.spares(allowance)}. Only you can see that."
    </p>
  }
}

view AllowanceForm(id: Text, saved: Allowance) {
  var draft = Draft.of(saved)

  <div class="card stack allowance">
    <header class="row">
      <h2>"Spare units"</h2>
      <p class="end" role="status">
        if @draft.value() != saved {
          <span class="badge warning">"Not saved"</span>
        } else if saved > 0 {
          <span class="badge success">"Saved"</span>
        }
      </p>
    </header>
    <p class="muted">
      "Your allowance is the most spares that you'll buy, over all versions, to rescue ones that fall short. Only you can see it, and you can change it until closing. "
      <a href="/how-it-works">"How rescues work"</a>
    </p>
    <form edits={edit @draft} key={id} on.submit={await Server.allowances.set(id, form)}>
      <Field label="Allowance" inputmode="numeric" value={edit @draft} required/>
      <button>"Save allowance"</button>
    </form>
  </div>
}

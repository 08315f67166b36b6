// Where a backer picks the versions that they'd accept, and puts them in order.
import calls
import icons { Icon }
import router
import extra/sortable { Sortable }
import widgets/dialog
import widgets/toasts
import ../../share/offer { Offer }
import ../../share/ranking { Ranking }
import ../../src/campaigns { Listing }
import ../../src/rankings
import ./swatches { Swatch }
import ./version_list { VersionList }
import ./words { ordinal }

pub view Ballot(listing: Listing, saved: List<Size>) {
  // This is none until they change something, so that the screen follows their other devices.
  var edited: List<Size>? = none
  live choices = @edited else saved
  live is_unsaved = @choices != saved
  live decision = calls.deciding_on(saved)

  task warn_before_leaving {
    run while @is_unsaved

    await router.ask_before_leaving("Your ranking isn't saved. Leave anyway?")
  }

  fn save() {
    ranking = Ranking.of(@choices) else return
    await Server.rankings.save(listing.id, @decision.seen, ranking)

    // They may have gone on editing while that was on its way.
    if @edited == some(ranking) { @edited = none }
  }

  fn withdraw() {
    detail = "Your ranking will be deleted. You can back it again until it closes."
    if await dialog.confirm(
      "Stop backing this?",
      detail: detail,
      accept: "Stop backing",
      is_destructive: true,
    ) {
      await Server.rankings.withdraw(listing.id, @decision.seen)
      @edited = none
      toasts.show("You're no longer backing {listing.offer.title}.")
    }
  }

  <div class="with-panel">
    <section>
      <h2>"Which would you accept?"</h2>
      <VersionList offer={listing.offer}>
        view aside(version) {
          <AddButton
            name={listing.offer.versions[version].name}
            place={@choices.find(version)}
            on.add={@edited = @choices + [version]}
            on.remove={@edited = @choices.filter(other => other != version)}
          />
        }
      </VersionList>
      if @is_unsaved {
        <a class="button primary unsaved" href="#ranking">"Review and save"</a>
      }
    </section>
    <aside id="ranking">
      <div class="card stack">
        <header class="row">
          <h2>"Your ranking"</h2>
          <p class="end" role="status">
            if @is_unsaved {
              <span class="badge warning">"Not saved"</span>
            } else if not saved.is_empty() {
              <span class="badge success">"Saved"</span>
            }
          </p>
        </header>
        <Choices offer={listing.offer} choices={@choices} on.change={@edited = value}/>
        if @is_unsaved or saved.is_empty() {
          <button class="primary" disabled={@choices.is_empty()} on.click={await save()}>
            "Save ranking"
          </button>
        }
        if not saved.is_empty() {
          <div class="row">
            if @is_unsaved {
              <button class="ghost" on.click={@edited = none}>"Undo changes"</button>
            }
            <button class="ghost end" on.click={await withdraw()}>"Withdraw"</button>
          </div>
        }
      </div>
      <Terms creator={listing.creator}/>
    </aside>
  </div>
}

view AddButton(name: Str, place: Size?, on.add, on.remove) {
  <button
    class="pick"
    aria-label="Accept {name}"
    aria-pressed={place is not none}
    on.click={if place is none { on.add() } else { on.remove() }}
  >
    if place is some(ranked) {
      <Icon name={icons.check}/>
      {ordinal(ranked)}
    } else {
      <Icon name={icons.plus}/>
      "Add"
    }
  </button>
}

view Choices(offer: Offer, choices: List<Size>, on.change: List<Size>) {
  if choices.is_empty() {
    <p class="empty">"Add every version that you'd be glad to get, starting with your favorite."</p>
    return
  }

  <Sortable
    items={choices}
    id={version => version}
    name={version => offer.versions[version].name}
    label="Your ranking"
    on.move={
      var moved = copy choices
      value.apply(edit moved, version => version)
      on.change(moved)
    }
  >
    view row(version) {
      name = offer.versions[version].name
      place = choices.find(version) else return
      <div class="choice">
        <span class="place">{ordinal(place)}</span>
        <Swatch color={offer.versions[version].color}/>
        <span class="name">{name}</span>
        <button
          class="ghost icon small"
          aria-label="Remove {name}"
          on.click={on.change(choices.filter(other => other != version))}
        >
          <Icon name={icons.x}/>
        </button>
      </div>
    }
  </Sortable>
  <p class="muted">
    "You'll get one unit: the highest of these that's made, or nothing if none is."
  </p>
}

view Terms(creator: Str) {
  <ul class="terms-of-backing muted">
    <li>
      <Icon name={icons.eye_off}/>
      "Only you can see your ranking. If you get a version, {creator} is told which, with your name and email address."
    </li>
    <li>
      <Icon name={icons.lock}/>
      "You can change it until closing. {creator} may close early."
    </li>
  </ul>
}

import json
import test_tabs { BrowserTab, css }
import server/scenarios { anonymous, kill, start, wait }
import ./main { play }
import ./samples { joined, launched, signed_in, stove, wait_for_the_count }
import ./campaigns

with scenarios

test "a draft is created once, even if it's sent again after the server is killed" {
  play(() => {
    ann = joined("ann")
    same_call = ann.with_header("idempotency-key", "k1")
    id = same_call.send(Server.drafts.create(stove()))
    kill()
    start([])
    expect same_call.send(Server.drafts.create(stove())) == id
    expect ann.send(Server.campaigns.created()).size == 1
    expect anonymous().send(Server.drafts.create(stove())) fails e and e.kind is :signed_out
  })
}

// The offer is written as JSON, since its type wouldn't hold the wrong number.
test "an offer has 2 to 24 versions" {
  play(() => {
    (ann, count) = (joined("ann"), each(1, 2, 24, 25))
    versions = List.filled_by(count, id => {
      json.fill(
        `{"id": ?, "name": ?, "color": "#c2410c", "price": 1, "minimum": 1}`,
        id,
        "No. {id}",
      )
    })

    offer = "\{\"title\": \"Stove\", \"versions\": [{versions.join(", ")}]}"
    reply = ann.post("/_calls/drafts/create", "\{\"offer\": {offer}}")
    saved = ann.send(Server.campaigns.created())
    if 2 <= count <= 24 {
      expect saved.size == 1 and saved[0].phase is :draft and saved[0].offer.versions.size == count
    } else {
      expect reply.contains("Offer 2 to 24 versions.") and saved.is_empty()
    }
  })
}

test "nobody else can see or change a draft, and that goes for an admin too" {
  play(() => {
    id = joined("ann").send(Server.drafts.create(stove()))
    seen = Seen.of(DraftSeen { id, offer: stove() })
    expect anonymous().send(Server.campaigns.get(id)) fails e and e.kind is :not_found
    for other in [joined("bo"), signed_in("admin")] {
      expect other.send(Server.campaigns.get(id)) fails e and e.kind is :not_found
      expect other.send(Server.drafts.get(id)) fails e and e.kind is :not_found
      expect other.send(Server.drafts.update(id, Edit.of(stove(), stove()))) fails e
        and e.kind is :not_found
      expect other.send(Server.drafts.launch(seen, Clock.now() + 1h)) fails e
        and e.kind is :not_found
      expect other.send(Server.drafts.delete(seen)) fails e and e.kind is :not_found
    }
  })
}

test "a launched campaign is public, and can't be edited, deleted or launched again" {
  play(() => {
    ann = joined("ann")
    id = launched(ann)
    seen = Seen.of(DraftSeen { id, offer: stove() })
    expect anonymous().send(Server.campaigns.get(id)).listing.offer == stove()
    refusal = "This campaign has been launched, so what it offers is final."
    expect ann.send(Server.drafts.update(id, Edit.of(stove(), stove()))) fails e
      and e.message == refusal
    expect ann.send(Server.drafts.delete(seen)) fails e and e.message == refusal
    expect ann.send(Server.drafts.launch(seen, Clock.now() + 1h)) fails e and e.message == refusal
  })
}

test "a draft that has changed since it was shown isn't launched or deleted" {
  play(() => {
    ann = joined("ann")
    id = ann.send(Server.drafts.create(stove()))
    seen = Seen.of(DraftSeen { id, offer: Offer { ..stove(), title: "Old stove" } })
    expect ann.send(Server.drafts.launch(seen, Clock.now() + 1h)) fails e
      and e.code == "changed_elsewhere"
    expect ann.send(Server.drafts.delete(seen)) fails e and e.code == "changed_elsewhere"
  })
}

test "a creator can have 500 campaigns, and then has to delete a draft to start another" {
  set_time_limit(5m)
  play(() => {
    ann = joined("ann")
    ids = List.filled_by(499, _ => launched(ann))
    draft = DraftSeen { id: ann.send(Server.drafts.run_again(ids[0])), offer: stove() }
    expect ann.send(Server.drafts.run_again(ids[0])) fails e and e.message.contains("500 campaigns")
    expect ann.send(Server.drafts.create(stove())) fails e and e.message.contains("500 campaigns")
    _ = launched(joined("bo"))

    ann.send(Server.drafts.delete(Seen.of(draft)))
    _ = launched(ann)
    expect ann.send(Server.campaigns.created()).size == 500
  })
}

// The reply to each change is kept for a day, in case it's sent again, and this one is a whole
// offer.
test "someone can make 2,000 changes in a day, and then has to wait" {
  set_time_limit(5m)
  play(() => {
    ann = joined("ann")
    id = ann.send(Server.drafts.create(stove()))
    saving = Server.drafts.update(id, Edit.of(stove(), stove()))
    for _ in 1..2_000 { _ = ann.send(saving) }
    expect ann.post_call(saving).status() == 429
    _ = launched(joined("bo"))

    wait(25h)
    expect ann.post_call(saving).status() == 200
  })
}

// ## Through the page

fn fill_version(tab: BrowserTab, number: Int, name: Str, price: Str, minimum: Str) {
  tab.type("Name {number}", name)
  tab.type("Price {number}", price)
  tab.type("Minimum {number}", minimum)
}

test "a creator writes a draft, and is told of each mistake" with test_tabs {
  play(() => {
    ann = joined("ann")
    tab = ann.open_tab("/new")
    tab.type("Product", "Lantern")
    tab.type("Currency", "EUR")
    fill_version(tab, 1, "Brass", "40", "25")
    fill_version(tab, 2, "Steel", "32.50", "0")
    tab.click("Save draft")
    expect tab.is_visible("Enter 1 to 1,000,000.")

    tab.type("Minimum 2", "60")
    tab.click("Add a version")
    tab.type("Name 3", "brass")
    tab.click("Save draft")
    expect tab.is_visible("Another version has this name.")

    tab.type("Name 3", "Copper")
    tab.click("Save draft")
    offer = copy ann.send(Server.campaigns.created())[0].offer
    expect offer.title == "Lantern" and offer.currency is :eur
    expect offer.versions.map(it => "{it.name} {it.price} {it.minimum}")
      == ["Brass 40.00 25", "Steel 32.50 60", "Copper 32.50 60"]
  })
}

test "edits to a draft from two devices are both kept" with test_tabs {
  play(() => {
    ann = joined("ann")
    id = ann.send(Server.drafts.create(stove()))
    editor = "/campaigns/{id}/edit"
    (laptop, phone) = (ann.open_tab(editor), ann.open_tab(editor, browser: "phone"))
    phone.type("Minimum 3", "7")
    laptop.click("Remove version 1")
    expect laptop.is_disabled("Remove version 1")
    laptop.click("Save draft")

    // The first press only points out the other change.
    phone.click("Save draft")
    phone.click("Save draft")
    expect ann.send(Server.drafts.get(id)).versions.map(it => "{it.name} {it.minimum}")
      == ["Moss 2", "Slate 7"]
  })
}

test "a creator previews a draft, and launches it with a closing time" with test_tabs {
  play(() => {
    ann = joined("ann")
    tab = ann.open_tab("/campaigns/{ann.send(Server.drafts.create(stove()))}")
    expect tab.texts(css(".versions strong")) == ["Ember", "Moss", "Slate"]
    expect tab.texts(css(".terms span")) == ["$89.00", "$94.50", "$120.00"]
    expect tab.texts(css(".terms small")) == ["Minimum 3", "Minimum 2", "Minimum 4"]
    expect tab.value("Closing time") == "2027-03-15T09:00"
    tab.type("Closing time", "2027-02-28T12:00")
    tab.click("Launch")
    expect tab.is_visible("Choose a time in the future.")
    tab.type("Closing time", "9999-12-31T12:00")
    tab.click("Launch")
    expect tab.is_visible("Choose a time within a year.")
    tab.type("Closing time", "2027-03-04T12:00")
    tab.click("Launch")
    expect tab.is_visible("in 3 days") and not tab.is_visible("Edit")
  })
}

test "a creator deletes a draft" with test_tabs {
  play(() => {
    ann = joined("ann")
    tab = ann.open_tab("/campaigns/{ann.send(Server.drafts.create(stove()))}")
    tab.click("Delete draft")
    tab.click("Delete")
    expect tab.is_visible("Your campaigns") and ann.send(Server.campaigns.created()).is_empty()
  })
}

test "a creator copies a finished campaign to a draft, and nobody else can" with test_tabs {
  play(() => {
    ann = joined("ann")
    id = launched(ann)
    wait_for_the_count()
    expect joined("bo").send(Server.drafts.run_again(id)) fails e and e.kind is :forbidden
    tab = ann.open_tab("/campaigns/{id}")
    tab.click("Copy to a new draft")
    tab.click("Remove version 3")
    tab.click("Save draft")
    expect tab.is_visible("Launch") and tab.texts(css(".versions strong")) == ["Ember", "Moss"]
    expect ann.send(Server.campaigns.get(id)).listing.offer == stove()
  })
}

import test_tabs { css, open_tab }
import server/scenarios { anonymous, becomes_true, checkpoint, kill, start, wait }
import ../share/offer { Offer }
import ./campaigns
import ./drafts
import ./main { play }
import ./rankings
import ./running
import ./samples {
  backed_by, deadline_of, invited, joined, launched, notices, only_mail_to, put_it_back, rank,
  shelved, signed_in, stove,
}

with scenarios

const told_to_outsiders = "Staff took this campaign down."

test "staff can take down spam that was closed at once" {
  play(() => {
    eve = joined("eve")
    id = launched(eve, offer: Offer { ..stove(), title: "CHEAP PILLS call 555" })
    eve.send(Server.running.close_now(deadline_of(id)))
    signed_in("admin").send(Server.takedowns.take_down(id, "Spam"))
    expect shelved(:decided) == []
    expect not anonymous().post_call(Server.campaigns.get(id)).contains("PILLS")
  })
}

test "a creator may copy a campaign that's taken down, and staff may put back their own" {
  play(() => {
    (clerk, _) = invited("clerk", :staff)
    id = launched(clerk)
    signed_in("admin").send(Server.takedowns.take_down(id, "Spam"))
    copied = clerk.send(Server.campaigns.get(clerk.send(Server.drafts.run_again(id)))).listing
    expect copied.offer == stove() and copied.takedown is none
    put_it_back(clerk, id, "Spam")
    expect anonymous().send(Server.campaigns.get(id)).listing.takedown is none
  })
}

test "an open campaign that's taken down is called off, and stays so when it's put back" {
  play(() => {
    (id, bo, di, admin) = (launched(joined("eve")), joined("bo"), joined("di"), signed_in("admin"))
    rank(bo, id, [1])
    rank(di, id, [1])
    di.send(Server.rankings.withdraw(id, Seen.of([1])))
    since = checkpoint()
    admin.send(Server.takedowns.take_down(id, "Counterfeit"))
    listing = bo.send(Server.campaigns.get(id)).listing
    expect listing.offer == stove() and listing.takedown?.reason == "Counterfeit"
    expect di.send(Server.campaigns.get(id)) fails e and e.message == told_to_outsiders
    expect rank(di, id, [1]) fails e and e.message == told_to_outsiders

    wait(1m)
    put_it_back(admin, id, "Counterfeit")
    wait(3h)
    expect di.send(Server.campaigns.get(id)).listing.phase is :called_off(ending)
      and ending.is_by_staff
    expect shelved(:open) == [] and shelved(:decided) == []
    expect only_mail_to("bo", since).contains("Counterfeit")
  })
}

test "only staff can take a campaign down or put it back" {
  play(() => {
    (eve, (clerk, _)) = (joined("eve"), invited("clerk", :staff))
    (own, other) = (launched(eve), launched(joined("ann")))
    for id in [own, other] {
      expect eve.send(Server.takedowns.take_down(id, "Spam")) fails e and e.kind is :forbidden
    }

    clerk.send(Server.takedowns.take_down(own, "Spam"))
    expect put_it_back(eve, own, "Spam") fails e and e.kind is :forbidden
  })
}

test "staff can't take down a draft, or tell that it's there" {
  play(() => {
    (draft, admin) = (joined("eve").send(Server.drafts.create(stove())), signed_in("admin"))
    missing = admin.post_call(Server.takedowns.take_down("missing", "Spam"))
    reply = admin.post_call(Server.takedowns.take_down(draft, "Spam"))
    expect reply.status() == missing.status() == 404 and reply.body == missing.body
    own = admin.send(Server.drafts.create(stove()))
    expect admin.send(Server.takedowns.take_down(own, "Spam")) fails e and e.kind is :forbidden
  })
}

test "a takedown needs a reason, of up to 500 characters" {
  play(() => {
    (id, admin) = (launched(joined("eve")), signed_in("admin"))
    for reason in ["", "  ", "é".repeat(501)] {
      reply =
        admin.post("/_calls/takedowns/take_down", "\{\"id\":\"{id}\",\"reason\":\"{reason}\"}")
      expect reply.contains("Give a reason, in up to 500 characters.") and shelved(:open) == [id]
    }

    admin.send(Server.takedowns.take_down(id, "é".repeat(500)))
  })
}

test "a screen that's out of date can't replace or undo a newer takedown" {
  play(() => {
    (id, admin) = (launched(joined("eve")), signed_in("admin"))
    expect put_it_back(admin, id, "Spam") fails e and e.message.contains("isn't taken down")
    admin.send(Server.takedowns.take_down(id, "Counterfeit"))
    expect admin.send(Server.takedowns.take_down(id, "Spam")) fails e
      and e.message.contains("already")
    expect put_it_back(admin, id, "Spam") fails e and e.code == "changed_elsewhere"
  })
}

test "a campaign that's taken down as it closes is either called off or counted, with one mail" {
  play(() => {
    (id, admin) = (launched(joined("eve"), open_for: 10s), signed_in("admin"))
    (backers, closes_at) = (backed_by(id, [[1], [1]]), deadline_of(id).value.closes_at)
    (since, late_by) = (checkpoint(), each(-1s, 0s, 1ms))
    simulate(only: [], () => {
      wait(closes_at - Clock.now() + late_by)
      admin.send(Server.takedowns.take_down(id, "Spam"))
    })

    wait(1m)
    is_counted = backers[0].send(Server.campaigns.get(id)).listing.phase is :decided(_)
    expect is_counted == (late_by >= 0s) and shelved(:decided) == []
    expect only_mail_to("backer0", since).contains(if is_counted { "Moss" } else { "Spam" })
    expect anonymous().send(Server.campaigns.get(id)) fails e and e.message == told_to_outsiders
  })
}

// ## Through the page

test "staff take down spam from its page, and outsiders are told only that" with test_tabs {
  play(() => {
    (eve, di, (clerk, _)) = (joined("eve"), joined("di"), invited("clerk", :staff))
    id = launched(eve, offer: Offer { ..stove(), title: "CHEAP PILLS call 555" })
    eve.send(Server.running.close_now(deadline_of(id)))
    office = clerk.open_tab("/campaigns/{id}")
    office.click("Take down this campaign")
    expect not office.has_text(css("dialog"), "called off")
    office.type("Tell its creator and backers why", "Spam")
    office.click("Take it down")
    expect notices(office) == ["Spam"] and office.is_visible("CHEAP PILLS call 555")
    if each(false, true) {
      kill()
      start([])
    }

    for outsider in [open_tab("/?shelf=decided"), di.open_tab("/?shelf=decided")] {
      expect outsider.is_visible("No campaign has been decided yet.")
      outsider.visit("/campaigns/{id}")
      expect outsider.texts(css("main > *")) == [told_to_outsiders, "Go to the front page"]
      for word in ["PILLS", "Spam"] { expect not outsider.received_text().contains(word) }
    }

    for address in ["/campaigns/{id}", "/creating"] {
      own = eve.open_tab(address)
      expect notices(own) == ["Spam"] and own.is_visible("CHEAP PILLS call 555")
      expect not own.is_visible("Put back this campaign")
    }

    office.click("Put back this campaign")
    expect notices(office) == [] and office.count(css("dialog")) == 0
    expect open_tab("/?shelf=decided").is_visible("CHEAP PILLS call 555")
  })
}

test "those who are watching an open campaign see it taken down" with test_tabs {
  play(() => {
    id = launched(joined("eve"))
    backer = backed_by(id, [[1]])[0].open_tab("/campaigns/{id}")
    outsider = joined("di").open_tab("/campaigns/{id}")
    expect not outsider.is_visible("Take down this campaign")
    office = signed_in("admin").open_tab("/campaigns/{id}")
    office.click("Take down this campaign")
    expect office.has_text(css("dialog"), "It will also be called off")
    office.type("Tell its creator and backers why", "Counterfeit")
    office.click("Take it down")
    expect becomes_true(15s, () => notices(backer) == ["Counterfeit"])
    expect backer.is_visible("Called off by staff") and backer.is_visible("Trail stove")
    expect becomes_true(15s, () => outsider.is_visible(told_to_outsiders))
    expect not outsider.screen().contains("Trail stove") and outsider.title() == "Editions"
  })
}

test "staff aren't offered a takedown of their own draft" with test_tabs {
  play(() => {
    admin = signed_in("admin")
    tab = admin.open_tab("/campaigns/{admin.send(Server.drafts.create(stove()))}")
    expect tab.is_visible("Launch") and not tab.is_visible("Take down this campaign")
  })
}

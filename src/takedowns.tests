import server/scenarios { TestClient, anonymous, checkpoint, wait }
import ../share/offer { Offer }
import ./account { joined, signed_in }
import ./announcements { only_mail_to }
import ./campaigns
import ./drafts
import ./main { play }
import ./people { invited }
import ./rankings
import ./running { deadline_of }
import ./samples { backed_by, launched, rank, shelved, stove }

with scenarios

const told_to_outsiders = "Staff took this campaign down."

// `reason` is the one that they were shown.
pub fn put_it_back(staff: TestClient, id: Str, reason: Reason) {
  staff.send(Server.takedowns.put_back(id, Seen.of(Takedown { reason })))
}

test "staff can take down spam that was closed at once" {
  play(() => {
    eve = joined("eve")
    id = launched(eve, offer: Offer { ..stove(), title: "CHEAP PILLS call 555" })
    eve.send(Server.running.close_now(deadline_of(id)))
    signed_in("admin").send(Server.takedowns.take_down(id, "Spam"))
    expect shelved(:decided) == []
    expect not anonymous().post_call(Server.campaigns.get(id)).contains("PILLS")
  })
}

test "an open campaign that's taken down is called off, and stays so when it's put back" {
  play(() => {
    (id, bo, di, admin) = (launched(joined("eve")), joined("bo"), joined("di"), signed_in("admin"))
    rank(bo, id, [1])
    rank(di, id, [1])
    di.send(Server.rankings.withdraw(id, Seen.of([1])))
    since = checkpoint()
    admin.send(Server.takedowns.take_down(id, "Counterfeit"))
    listing = bo.send(Server.campaigns.get(id)).listing
    expect listing.offer == stove() and listing.takedown?.reason == "Counterfeit"
    expect di.send(Server.campaigns.get(id)) fails e and e.message == told_to_outsiders
    expect rank(di, id, [1]) fails e and e.message == told_to_outsiders

    wait(1m)
    put_it_back(admin, id, "Counterfeit")
    wait(3h)
    expect di.send(Server.campaigns.get(id)).listing.phase is :called_off(ending)
      and ending.is_by_staff
    expect shelved(:open) == [] and shelved(:decided) == []
    expect only_mail_to("bo", since).contains("Counterfeit")
  })
}

test "only staff can take a campaign down or put it back" {
  play(() => {
    (eve, (clerk, _)) = (joined("eve"), invited("clerk", :staff))
    (own, other) = (launched(eve), launched(joined("ann")))
    for id in [own, other] {
      expect eve.send(Server.takedowns.take_down(id, "Spam")) fails e and e.kind is :forbidden
    }

    clerk.send(Server.takedowns.take_down(own, "Spam"))
    expect put_it_back(eve, own, "Spam") fails e and e.kind is :forbidden
  })
}

test "staff can't take down a draft, or tell that it's there" {
  play(() => {
    (draft, admin) = (joined("eve").send(Server.drafts.create(stove())), signed_in("admin"))
    missing = admin.post_call(Server.takedowns.take_down("missing", "Spam"))
    reply = admin.post_call(Server.takedowns.take_down(draft, "Spam"))
    expect reply.status() == missing.status() == 404 and reply.body == missing.body
    own = admin.send(Server.drafts.create(stove()))
    expect admin.send(Server.takedowns.take_down(own, "Spam")) fails e and e.kind is :forbidden
  })
}

test "a takedown needs a reason, of up to 500 characters" {
  play(() => {
    (id, admin) = (launched(joined("eve")), signed_in("admin"))
    for reason in ["", "  ", "é".repeat(501)] {
      reply =
        admin.post("/_calls/takedowns/take_down", "\{\"id\":\"{id}\",\"reason\":\"{reason}\"}")
      expect reply.contains("Give a reason, in up to 500 characters.") and shelved(:open) == [id]
    }

    admin.send(Server.takedowns.take_down(id, "é".repeat(500)))
  })
}

test "a screen that's out of date can't replace or undo a newer takedown" {
  play(() => {
    (id, admin) = (launched(joined("eve")), signed_in("admin"))
    expect put_it_back(admin, id, "Spam") fails e and e.message.contains("isn't taken down")
    admin.send(Server.takedowns.take_down(id, "Counterfeit"))
    expect admin.send(Server.takedowns.take_down(id, "Spam")) fails e
      and e.message.contains("already")
    expect put_it_back(admin, id, "Spam") fails e and e.code == "changed_elsewhere"
  })
}

test "a campaign that's taken down as it closes is either called off or counted, with one mail" {
  play(() => {
    (id, admin) = (launched(joined("eve"), open_for: 10s), signed_in("admin"))
    (backers, closes_at) = (backed_by(id, [[1], [1]]), deadline_of(id).value.closes_at)
    (since, late_by) = (checkpoint(), each(-1s, 0s, 1ms))
    simulate(only: [], () => {
      wait(closes_at - Clock.now() + late_by)
      admin.send(Server.takedowns.take_down(id, "Spam"))
    })

    wait(1m)
    is_counted = backers[0].send(Server.campaigns.get(id)).listing.phase is :decided(_)
    expect is_counted == (late_by >= 0s) and shelved(:decided) == []
    expect only_mail_to("backer0", since).contains(if is_counted { "Moss" } else { "Spam" })
    expect anonymous().send(Server.campaigns.get(id)) fails e and e.message == told_to_outsiders
  })
}

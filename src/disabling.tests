import calls { Seen }
import tasks
import test_tabs { css }
import server/scenarios { checkpoint, wait }
import ./account
import ./campaigns
import ./drafts { DraftSeen }
import ./main { play }
import ./orders
import ./people
import ./running
import ./samples {
  backed_by, deadline_of, id_of, joined, launched, only_mail_to, order_of, rank, shelved, signed_in,
  stove, wait_for_the_count,
}

test "disabling a creator calls off their open campaigns, and enabling them reopens none"
    with scenarios, test_tabs {
  play(() => {
    (eve, bo, admin) = (joined("eve"), joined("bo"), signed_in("admin"))
    (open, counted) = ([launched(eve), launched(eve)], launched(eve))
    (draft, anns) = (eve.send(Server.drafts.create(stove())), launched(joined("ann")))
    _ = backed_by(counted, [[1], [1]])
    eve.send(Server.running.close_now(deadline_of(counted)))
    rank(bo, open[0], [1])

    (office, since) = (admin.open_tab("/people"), checkpoint())
    office.click("Disable eve@example.com")
    expect office.has_text(css("dialog"), "2 open campaigns will be called off")
    office.click("Cancel")
    expect shelved(:open).size == 3 and eve.send(Server.account.my_name()) == "eve"
    office.click("Disable eve@example.com")
    office.click("Disable and call off")
    expect shelved(:open) == [anns]
    office.close()
    for id in open {
      expect rank(bo, id, [0]) fails e and e.message.contains("called off")
    }

    wait_for_the_count()
    admin.open_tab("/people").click("Enable eve@example.com")
    wait(1m)
    reason = "Its creator's account was disabled."
    expect only_mail_to("bo", since).contains(reason)
    eve_again = signed_in("eve")
    for id in open {
      expect eve_again.send(Server.campaigns.get(id)).listing.phase is :called_off(ending)
        and ending.is_by_staff
        and ending.reason == reason
    }

    expect eve_again.send(Server.drafts.get(draft)) == stove()
    expect eve_again.send(Server.orders.get(counted)).lines.map(line => line.quantity) == [2]
  })
}

test "disabling a backer asks nothing and mails nobody, and their ranking counts"
    with scenarios, test_tabs {
  play(() => {
    id = launched(joined("ann"))
    rank(joined("cy"), id, [1])
    _ = backed_by(id, [[1]])
    (office, since) = (signed_in("admin").open_tab("/people"), checkpoint())
    office.click("Disable cy@example.com")
    expect office.count(css("dialog")) == 0 and office.is_visible("Enable cy@example.com")
    office.close()
    wait(1m)
    expect since.outgoing_calls("MAIL").is_empty()
    wait_for_the_count()
    expect order_of(id).backers == [0, 2, 0]
  })
}

test "an account is never disabled without its campaigns, even if the server crashes"
    with scenarios {
  play(() => {
    (eve, admin) = (joined("eve"), signed_in("admin"))
    _ = (launched(eve), launched(eve))
    disabling = Server.people.set_disabled(id_of(admin, "eve"), true)
    _ = simulate(() => admin.post_call(disabling))
    is_disabled = admin.send(Server.people.list()).people.any(person => person.is_disabled)
    expect shelved(:open).size == if is_disabled { 0 } else { 2 }
  })
}

test "a campaign that's launched as its creator is disabled isn't left open" with scenarios {
  play(() => {
    (eve, admin) = (joined("eve"), signed_in("admin"))
    draft = DraftSeen { id: eve.send(Server.drafts.create(stove())), offer: stove() }

    // A slow request is let in before she's disabled, and ends afterward.
    sender = if each(false, true) { eve.with_slow_body(2s) } else { eve }
    both = [
      sender.new_call(Server.drafts.launch(Seen.of(draft), Clock.now() + 2h)),
      admin.new_call(Server.people.set_disabled(id_of(admin, "eve"), true)),
    ]

    replies = simulate(only: [], () => tasks.map_index(2, i => both[i].send()))
    expect replies[1].status() == 200 and shelved(:open) == []
  })
}

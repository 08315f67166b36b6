import test_tabs { css }
import server/scenarios { becomes_true, day, wait }
import ./campaigns
import ./main { play }
import ./samples { backed_by, deadline_of, invited, joined, launched, order_of, rank, signed_in }

with scenarios

test "only its creator can postpone or close a campaign, and only they or staff can call it off" {
  play(() => {
    (id, bo, (clerk, _)) = (launched(joined("ann")), joined("bo"), invited("clerk", :staff))
    for other in [copy bo, copy clerk, signed_in("admin")] {
      expect other.send(Server.running.postpone(deadline_of(id), Clock.now() + 9h)) fails e
        and e.kind is :forbidden
      expect other.send(Server.running.close_now(deadline_of(id))) fails e and e.kind is :forbidden
    }

    expect not bo.send(Server.campaigns.get(id)).may_call_off
    expect bo.send(Server.running.call_off(id, "Spam")) fails e and e.kind is :forbidden
    expect clerk.send(Server.campaigns.get(id)).may_call_off
    clerk.send(Server.running.call_off(id, "Spam"))
    expect bo.send(Server.campaigns.get(id)).listing.phase is :called_off(ending)
      and ending.is_by_staff
  })
}

test "a campaign that has ended can't be postponed, closed, called off or backed" {
  play(() => {
    ann = joined("ann")
    id = launched(ann)
    seen = deadline_of(id)
    match each("on time", "early", "called off") {
      "on time" => wait(2h)
      "early" => ann.send(Server.running.close_now(seen))
      else => ann.send(Server.running.call_off(id, "The factory shut."))
    }

    expect ann.send(Server.running.postpone(seen, Clock.now() + 9h)) fails e
      and e.kind is :forbidden
    expect ann.send(Server.running.close_now(seen)) fails e and e.kind is :forbidden
    expect ann.send(Server.running.call_off(id, "Oops")) fails e and e.kind is :forbidden
    expect rank(joined("bo"), id, [0]) fails e and e.kind is :forbidden
  })
}

test "a screen from before a postponement can't close the campaign" {
  play(() => {
    ann = joined("ann")
    id = launched(ann)
    seen = deadline_of(id)
    ann.send(Server.running.postpone(seen, Clock.now() + 9h))
    expect ann.send(Server.running.close_now(seen)) fails e and e.code == "changed_elsewhere"
  })
}

test "a closing time is at most a year away, at launch and when it's postponed" {
  play(() => {
    (ann, too_far) = (joined("ann"), "Choose a time within a year.")
    _ = launched(ann, open_for: 365 * day)
    expect launched(ann, open_for: 367 * day) fails e and e.message == too_far

    id = launched(ann, open_for: 300 * day)
    expect ann.send(Server.running.postpone(deadline_of(id), Clock.now() + 367 * day)) fails e
      and e.message == too_far
    in_a_year = Clock.now() + 365 * day
    ann.send(Server.running.postpone(deadline_of(id), in_a_year))
    expect deadline_of(id).value.closes_at.ms() == in_a_year.ms()
  })
}

test "a campaign is closed once, even if the server crashes or its disk fails" {
  play(() => {
    ann = joined("ann")
    id = launched(ann)
    _ = backed_by(id, [[2, 1], [1]])
    (same_call, closing_now) =
      (ann.with_header("idempotency-key", "close"), Server.running.close_now(deadline_of(id)))
    _ = simulate(() => same_call.post_call(closing_now))
    same_call.send(closing_now)
    expect order_of(id).backers == [0, 2, 0]
  })
}

// ## Through the page

test "a creator shares the link, postpones the closing, and then closes early" with test_tabs {
  play(() => {
    ann = joined("ann")
    id = launched(ann)
    tab = ann.open_tab("/campaigns/{id}")
    tab.click("Copy the link for backers")
    expect tab.copied() is some(link)
      and link.starts_with("http")
      and link.ends_with("/campaigns/{id}")
    tab.click("Postpone")
    tab.type("New closing time", "2027-03-01T10:00")
    tab.click("Save")
    expect tab.is_visible("Choose a time after the current closing time.")
    tab.type("New closing time", "2027-03-01T12:00")
    tab.click("Save")
    tab.close()

    wait(150m)
    _ = backed_by(id, [[1], [1]])
    later = ann.open_tab("/campaigns/{id}")
    later.click("Close now")
    expect later.has_text(css("dialog"), "It has 2 backers.")
    later.click("Close and count")
    expect later.is_visible("1 of 3")
  })
}

test "a backer who is watching learns why a campaign was called off" with test_tabs {
  play(() => {
    ann = joined("ann")
    id = launched(ann)
    watching = backed_by(id, [[1]])[0].open_tab("/campaigns/{id}")
    expect not watching.is_visible("Call off this campaign")
    tab = ann.open_tab("/campaigns/{id}")
    tab.click("Call off this campaign")
    tab.type("Tell backers why", "The factory shut.")
    tab.click("Call it off")
    expect becomes_true(15s, () => watching.is_visible("The factory shut."))
    expect watching.is_visible("Called off by ann") and not watching.is_visible("Withdraw")
  })
}

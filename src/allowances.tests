import calls { Seen }
import tasks
import test_tabs { css }
import server/scenarios { anonymous, kill, start, stored_rows, wait }
import ./campaigns
import ./drafts { DraftSeen }
import ./main { play }
import ./running
import ./samples { allow, allowance_of, deadline_of, joined, launched, signed_in, stove }
import ./takedowns

with scenarios

test "an allowance starts at 0, goes up or down until closing, and isn't copied" {
  play(() => {
    ann = joined("ann")
    id = ann.send(Server.drafts.create(stove()))
    expect allowance_of(ann, id) == 0
    allow(ann, id, 50)
    ann.send(Server.drafts.launch(Seen.of(DraftSeen { id, offer: stove() }), Clock.now() + 2h))
    expect allowance_of(ann, id) == 50
    for allowance in [1_000_000, 0, 1, 2] {
      allow(ann, id, allowance)
      expect allowance_of(ann, id) == allowance
    }

    kill()
    start([])
    expect allowance_of(ann, id) == 2
    expect allowance_of(ann, ann.send(Server.drafts.run_again(id))) == 0
  })
}

test "an allowance is a whole number from 0 to 1,000,000" {
  play(() => {
    ann = joined("ann")
    id = launched(ann)
    var call = ann.new_call(Server.allowances.set(id, Edit.of(0, 424_242)))
    number = each("-1", "1.5", "1000001", "7")
    call.body = call.body.replace("424242", number)
    expect (call.send().status() == 200) == (number == "7")
    expect allowance_of(ann, id) == if number == "7" { 7 } else { 0 }
  })
}

test "only its creator can set or see an allowance" {
  play(() => {
    ann = joined("ann")
    id = launched(ann)
    allow(ann, id, 2)
    for other in [joined("bo"), signed_in("admin"), anonymous()] {
      expect other.send(Server.allowances.set(id, Edit.of(each(0, 2), 9))) fails e
        and e.kind is :forbidden | :signed_out
      expect other.send(Server.campaigns.get(id)).allowance is none
    }

    expect allowance_of(ann, id) == 2
  })
}

test "an allowance locks however its campaign ends" {
  play(() => {
    ann = joined("ann")
    id = launched(ann)
    match each("on time", "early", "called off", "taken down") {
      "on time" => wait(deadline_of(id).value.closes_at - Clock.now())
      "early" => ann.send(Server.running.close_now(deadline_of(id)))
      "called off" => ann.send(Server.running.call_off(id, "The factory shut."))
      else => signed_in("admin").send(Server.takedowns.take_down(id, "Spam"))
    }

    expect allow(ann, id, 2) fails e and e.message.contains("allowance is locked")
    expect allowance_of(ann, id) == 0
  })
}

test "of two devices that change an allowance at once, one is told of the other" {
  play(() => {
    simulate(only: [], () => {
      devices = [joined("ann"), signed_in("ann")]
      id = launched(devices[0])
      replies =
        tasks.map_index(2, i => devices[i].post_call(Server.allowances.set(id, Edit.of(0, i + 1))))
      expect replies.count(reply => reply.status() == 200) == 1
      expect replies[allowance_of(devices[0], id) - 1].status() == 200
    })
  })
}

test "deleting a draft deletes its allowance" {
  play(() => {
    ann = joined("ann")
    id = ann.send(Server.drafts.create(stove()))
    allow(ann, id, 2)
    expect stored_rows("allowances").size == 1
    ann.send(Server.drafts.delete(Seen.of(DraftSeen { id, offer: stove() })))
    expect stored_rows("allowances").is_empty()
  })
}

test "a creator sets the allowance on the campaign's page, and nobody else is shown it"
    with test_tabs {
  play(() => {
    ann = joined("ann")
    id = ann.send(Server.drafts.create(stove()))
    tab = ann.open_tab("/campaigns/{id}")
    expect tab.value("Allowance") == "0"
    tab.type("Allowance", "50")
    expect tab.is_visible("Not saved")
    tab.click("Save allowance")
    tab.click("Launch")
    expect tab.is_visible("Close now") and tab.value("Allowance") == "50"
    for typed in ["1", "2"] {
      tab.type("Allowance", typed)
      tab.click("Save allowance")
      expect tab.is_visible("Saved") and "{allowance_of(ann, id)}" == typed
    }

    for typed in ["-1", "1.5", "1,000,001"] {
      tab.type("Allowance", typed)
      tab.click("Save allowance")
      expect tab.has_text(css(".allowance"), "whole number") and allowance_of(ann, id) == 2
    }

    for other in [joined("bo"), signed_in("admin"), anonymous()] {
      expect other.open_tab("/campaigns/{id}").count(css(".allowance")) == 0
    }

    ann.send(Server.running.call_off(id, "The factory shut."))
    expect ann.open_tab("/campaigns/{id}").texts(css(".allowance"))
      == ["Your allowance was 2 spares. Only you can see that."]
  })
}

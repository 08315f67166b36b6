// Each folder in earlier_data/ is the data folder that an earlier release left.
import calls { Seen }
import test_tabs { css }
import server/scenarios { Checkpoint, TestClient, anonymous, checkpoint, last_as_reply, wait }
import ./main { play_on }
import ./orders
import ./people
import ./reset
import ./running
import ./samples {
  allow, allowance_of, deadline_of, id_of, lines_in, mailed_code, shelved, signed_in,
}

// A scene can't check a password that a real server saved.
fn let_in(name: Str) -> TestClient {
  since = checkpoint()
  anonymous().send(Server.reset.send_link("{name}@example.com"))
  _ = anonymous().send(Server.reset.set_password(mailed_code(name, since), "a-password"))
  signed_in(name)
}

// Ann had a counted campaign here, and one that's open until December 2027. In each, Ember has 8
// backers and a minimum of 10, and Moss has 5 and a minimum of 5.
const before_allowances = embed "earlier_data/before_allowances/"

test "an earlier release's campaigns have an allowance of 0, and keep their orders" with scenarios {
  play_on(before_allowances, () => {
    (ann, counted, open) = (let_in("ann"), shelved(:decided)[0], shelved(:open)[0])
    expect lines_in(ann.send(Server.orders.get(counted))) == ["Moss 5+0=5"]
    expect allowance_of(ann, counted) == 0 and allowance_of(ann, open) == 0

    allow(ann, open, 2)
    ann.send(Server.running.close_now(deadline_of(open), stated: Seen.of(2)))
    expect lines_in(ann.send(Server.orders.get(open))) == ["Ember 8+2=10", "Moss 5+0=5"]
  })
}

// This release didn't record who sent an invitation. Mal, an admin, had invited Ida as an admin.
// Ann had a campaign that's open until December 2027, in which Bo backs "Ember", and Cy and Di back
// "Ember" with a blank Braille cell after it. Each minimum is 1.
const before_invitation_senders = embed "earlier_data/before_invitation_senders/"

test "an earlier release's invitation stays, unless it has been sent again" with scenarios {
  play_on(before_invitation_senders, () => {
    (admin, is_sent_again) = (let_in("admin"), each(false, true))
    if is_sent_again {
      let_in("mal").send(Server.people.invite("ida", "ida@example.com", :admin))
    }

    admin.send(Server.people.set_disabled(id_of(admin, "mal"), true))
    expect admin.send(Server.people.list(group: :team)).people.map(it => copy it.name)
      == if is_sent_again { ["mal", "Admin"] } else { ["ida", "mal", "Admin"] }
  })
}

test "an earlier release's look-alike names are counted, but a copy has to be mended to launch"
    with scenarios, test_tabs {
  play_on(before_invitation_senders, () => {
    (ann, id) = (let_in("ann"), shelved(:open)[0])
    ann.send(Server.running.close_now(deadline_of(id)))
    expect lines_in(ann.send(Server.orders.get(id))) == ["Ember 1+0=1", "Ember\u{2800} 2+0=2"]

    tab = ann.open_tab("/campaigns/{id}")
    tab.click("Copy to a new draft")
    tab.click("Cancel")
    tab.click("Launch")
    expect tab.has_text(css("form"), "Version 2's name has a blank Braille cell")
    expect shelved(:open) == []
    tab.click("Edit")
    tab.type("Name 2", "Moss")
    tab.click("Save draft")
    tab.click("Launch")
    expect shelved(:open).size == 1
  })
}

// Ann had closed three campaigns here, and Bo gets Moss in each. A campaign's title says how far
// its mail had got, so each of the three queues has some.
const with_waiting_mail = embed "earlier_data/with_waiting_mail/"

test "an earlier release's waiting mail still goes, from each queue" with scenarios {
  play_on(with_waiting_mail, () => {
    since = Checkpoint {}  // The mail may go before the scene's first line.
    wait(1m)
    for name in ["ann", "bo"] {
      sent = since.outgoing_calls("MAIL {name}@example.com")
      expect sent.map(mail => last_as_reply([mail]).header("subject")).sorted()
        == ["Queued has closed", "Refused has closed", "Unqueued has closed"]
    }
  })
}

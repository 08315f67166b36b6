// earlier_data/ is the data folder that the last release without allowances left. Ann had a counted
// campaign there, and one that's open until December 2027. In each, Ember has 8 backers and a
// minimum of 10, and Moss has 5 and a minimum of 5.
import calls { Seen }
import test_tabs { css }
import server/scenarios { TestClient, anonymous, checkpoint }
import ./main { play }
import ./orders
import ./people
import ./reset
import ./running
import ./samples {
  allow, allowance_of, deadline_of, id_of, lines_in, mailed_code, shelved, signed_in,
}

const state_0: [u8] = embed "earlier_data/state.0"
const state_1: [u8] = embed "earlier_data/state.1"
const state_end: [u8] = embed "earlier_data/state.end"
const state_repeats: [u8] = embed "earlier_data/state.repeats"

// A scene can't check a password that a real server saved.
fn let_in(name: Str) -> TestClient {
  since = checkpoint()
  anonymous().send(Server.reset.send_link("{name}@example.com"))
  _ = anonymous().send(Server.reset.set_password(mailed_code(name, since), "a-password"))
  signed_in(name)
}

test "an earlier release's campaigns have an allowance of 0, and keep their orders" with scenarios {
  files: [(Str, [u8])] = [
    ("data/state.0", state_0),
    ("data/state.1", state_1),
    ("data/state.end", state_end),
    ("data/state.repeats", state_repeats),
  ]

  play(files: files, () => {
    (ann, counted, open) = (let_in("ann"), shelved(:decided)[0], shelved(:open)[0])
    expect lines_in(ann.send(Server.orders.get(counted))) == ["Moss 5+0=5"]
    expect allowance_of(ann, counted) == 0 and allowance_of(ann, open) == 0

    allow(ann, open, 2)
    ann.send(Server.running.close_now(deadline_of(open), stated: Seen.of(2)))
    expect lines_in(ann.send(Server.orders.get(open))) == ["Ember 8+2=10", "Moss 5+0=5"]
  })
}

// earlier_data_2/ is from the last release that didn't record who sent an invitation. Mal, an
// admin, had invited Ida as an admin there. Ann had a campaign that's open until December 2027, in
// which Bo backs "Ember", and Cy and Di back "Ember" with a blank Braille cell after it. Each
// minimum is 1.
const second_0: [u8] = embed "earlier_data_2/state.0"
const second_1: [u8] = embed "earlier_data_2/state.1"
const second_end: [u8] = embed "earlier_data_2/state.end"
const second_repeats: [u8] = embed "earlier_data_2/state.repeats"

fn play_on_second(scene: fn()) {
  files: [(Str, [u8])] = [
    ("data/state.0", second_0),
    ("data/state.1", second_1),
    ("data/state.end", second_end),
    ("data/state.repeats", second_repeats),
  ]

  play(files: files, scene)
}

test "an earlier release's invitation stays, unless it has been sent again" with scenarios {
  play_on_second(() => {
    (admin, is_sent_again) = (let_in("admin"), each(false, true))
    if is_sent_again {
      let_in("mal").send(Server.people.invite("ida", "ida@example.com", :admin))
    }

    admin.send(Server.people.set_disabled(id_of(admin, "mal"), true))
    expect admin.send(Server.people.list(group: :team)).people.map(it => copy it.name)
      == if is_sent_again { ["mal", "Admin"] } else { ["ida", "mal", "Admin"] }
  })
}

test "an earlier release's look-alike names are counted, but a copy has to be mended to launch"
    with scenarios, test_tabs {
  play_on_second(() => {
    (ann, id) = (let_in("ann"), shelved(:open)[0])
    ann.send(Server.running.close_now(deadline_of(id)))
    expect lines_in(ann.send(Server.orders.get(id))) == ["Ember 1+0=1", "Ember\u{2800} 2+0=2"]

    tab = ann.open_tab("/campaigns/{id}")
    tab.click("Copy to a new draft")
    tab.click("Cancel")
    tab.click("Launch")
    expect tab.has_text(css("form"), "Version 2's name has a blank Braille cell")
    expect shelved(:open) == []
    tab.click("Edit")
    tab.type("Name 2", "Moss")
    tab.click("Save draft")
    tab.click("Launch")
    expect shelved(:open).size == 1
  })
}

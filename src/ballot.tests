// A backer ranks a campaign's versions through the page.
import test_tabs { BrowserTab, css, open_tab }
import server/scenarios { becomes_true, wait }
import ./main { play }
import ./rankings
import ./samples { allow, join_by_form, joined, launched, rank }

with scenarios, test_tabs

fn ranked(tab: BrowserTab) -> List<Text> { tab.texts(css(".choice .name")) }

test "a visitor joins from a campaign, and saves a ranking" {
  play(() => {
    id = launched(joined("ann"))
    tab = open_tab("/campaigns/{id}")
    tab.click("Sign in to rank them")
    join_by_form(tab, "bo")
    expect tab.is_disabled("Save ranking")
    tab.click("Accept Slate")
    tab.click("Accept Ember")
    expect tab.is_visible("Not saved") and tab.texts(css(".pick")) == ["2nd", "Add", "1st"]
    tab.click("Save ranking")
    tab.reload()
    expect tab.is_visible("Saved") and ranked(tab) == ["Slate", "Ember"]
    expect tab.texts(css(".backer-count")) == ["1"]
  })
}

test "the ballot asks for every version that a backer would be glad of, and warns of none" {
  play(() => {
    ann = joined("ann")
    id = launched(ann)
    allow(ann, id, 25)
    tab = joined("bo").open_tab("/campaigns/{id}")
    expect tab.is_visible(
      "Add every version that you'd be glad to get, starting with your favorite."
    )
    tab.click("Accept Ember")
    tab.click("Accept Moss")
    expect tab.texts(css("#ranking p")) == [
      "Not saved",
      "You'll get one unit: the highest of these that's made, or nothing if none is.",
    ]
  })
}

test "a backer reorders their ranking by the keys, takes a version off, and withdraws" {
  play(() => {
    (id, bo) = (launched(joined("ann")), joined("bo"))
    rank(bo, id, [0, 1, 2])
    tab = bo.open_tab("/campaigns/{id}")
    tab.click("Accept Moss")
    tab.click("Undo changes")
    expect ranked(tab) == ["Ember", "Moss", "Slate"]

    tab.press_in("Move Slate", "space")
    for key in ["up", "up", "space"] { tab.press(key) }
    tab.click("Remove Ember")
    expect tab.texts(css(".choice .place")) == ["1st", "2nd"]
    tab.click("Save ranking")
    expect bo.send(Server.rankings.mine(id)) == [2, 1]

    tab.click("Withdraw")
    tab.click("Stop backing")
    expect ranked(tab) == [] and tab.texts(css(".backer-count")) == ["0"]
  })
}

test "a ranking is saved whatever the network does, and so is an edit made meanwhile" {
  play(() => {
    (id, bo) = (launched(joined("ann")), joined("bo"))
    tab = bo.open_tab("/campaigns/{id}")
    tab.click("Accept Moss")
    tab.set_network(each(:lost_request(1), :lost_reply(1), :late_request(5s)))
    tab.click("Save ranking")
    tab.click("Accept Slate")
    wait(45s)
    expect bo.send(Server.rankings.mine(id)) == [1]
    expect ranked(tab) == ["Moss", "Slate"] and tab.is_visible("Not saved")
    tab.set_network(:ok)
    tab.click("Save ranking")
    expect bo.send(Server.rankings.mine(id)) == [1, 2]
  })
}

test "a backer is stopped once before replacing a ranking from their other device" {
  play(() => {
    (id, bo) = (launched(joined("ann")), joined("bo"))
    tab = bo.open_tab("/campaigns/{id}")
    tab.click("Accept Moss")
    rank(bo, id, [0])
    wait(5s)
    tab.click("Save ranking")
    expect tab.has_text(css("body"), "changed") and bo.send(Server.rankings.mine(id)) == [0]
    tab.click("Save ranking")
    expect bo.send(Server.rankings.mine(id)) == [1]
  })
}

test "a ranking that arrives after the closing time is refused, and the backer is told" {
  play(() => {
    (ann, bo) = (joined("ann"), joined("bo"))
    id = launched(ann, open_for: 5s)
    tab = bo.open_tab("/campaigns/{id}")
    tab.click("Accept Moss")
    tab.set_network(:offline)
    tab.click("Save ranking")
    wait(6s)
    tab.set_network(:ok)
    expect becomes_true(30s, () => tab.has_text(css("body"), "its rankings are locked"))
    expect bo.send(Server.rankings.mine(id)) == []
  })
}

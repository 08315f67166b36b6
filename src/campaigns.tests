// The lists of campaigns.
import test_tabs { BrowserTab, css, open_tab }
import server/scenarios { TestClient, wait }
import ./drafts
import ./main { play }
import ./running
import ./samples { backed_by, joined, launched, rank, stove }

with scenarios, test_tabs

fn launched_as(creator: TestClient, title: Str, open_for: Duration) -> Text {
  launched(creator, offer: Offer { ..stove(), title }, open_for: open_for)
}

fn titles(tab: BrowserTab) -> List<Text> { tab.texts(css(".cards h3")) }

fn badges(tab: BrowserTab) -> List<Text> { tab.texts(css(".cards .badge")) }

test "each list has the right campaigns, in the right order" {
  play(() => {
    (ann, bo) = (joined("ann"), joined("bo"))
    for title, hours in Map.of([("Late", 80), ("Soon", 9), ("Unloved", 1)], it => it) {
      rank(bo, launched_as(ann, title, hours * 1h), [2, 0])
    }

    loved = launched_as(ann, "Loved", 2h)
    rank(bo, loved, [2, 1])
    _ = backed_by(loved, [[1]])
    stopped = launched_as(ann, "Stopped", 9h)
    rank(bo, stopped, [1])
    ann.send(Server.running.call_off(stopped, "The factory shut."))
    _ = ann.send(Server.drafts.create(stove()))
    wait(150m)

    front = open_tab("/")
    expect titles(front) == ["Soon", "Late"]
    expect badges(front) == ["Closes in 6 hours", "Closes in 3 days"]
    front.click("Decided")
    expect titles(front) == ["Loved", "Unloved"] and badges(front) == ["1 of 3 made", "0 of 3 made"]
    expect front.texts(css(".facts .end")) == ["2 backers", "1 backer"]

    expect titles(ann.open_tab("/creating"))
      == ["Trail stove", "Stopped", "Loved", "Unloved", "Soon", "Late"]
    backing = bo.open_tab("/backing")
    expect titles(backing) == ["Stopped", "Loved", "Unloved", "Soon", "Late"]
    expect backing.texts(css(".stake")) == [
      "Nothing is being made",
      "You're getting Moss",
      "None of your choices is being made",
      "Your 1st choice is Slate",
      "Your 1st choice is Slate",
    ]

    expect titles(ann.open_tab("/backing")) == [] and titles(bo.open_tab("/creating")) == []
  })
}

test "the front page says when it's empty, and goes on to a second page when it's full" {
  play(() => {
    (ann, tab) = (joined("ann"), open_tab("/"))
    expect tab.is_visible("No campaign is open right now.")
    tab.close()
    for number in 1..=26 { _ = launched_as(ann, "Stove {number}", number * 1h) }
    full = open_tab("/")
    expect titles(full).size == 24
    full.click("More campaigns")
    expect titles(full) == ["Stove 25", "Stove 26"]
  })
}

test "a campaign is shown as counting from its closing time until the count is saved" {
  closes_at = Moment.epoch() + 2h
  campaign = Campaign { creator_id: "ann", offer: stove(), stage: :open(closes_at) }
  expect listing(State {}, "1", campaign, closes_at - 1ms).phase is :open(_)
  expect listing(State {}, "1", campaign, closes_at).phase is :counting
}

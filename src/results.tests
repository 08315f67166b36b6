// What people see of a campaign once it has been counted.
import test_tabs { BrowserTab, css, open_tab }
import server/scenarios { becomes_true, wait }
import ./account { joined }
import ./main { play }
import ./samples { backed_by, launched, stove, wait_for_the_count }

with scenarios, test_tabs

fn fates(tab: BrowserTab) -> List<Text> { tab.texts(css(".result li > :last-child")) }

// Slate, with 2 of 4, is dropped. That lifts Ember to its 3, and Moss has its 2.
const five_and_one: List<List<Size>> = [[0], [0, 1], [1], [1, 0], [2, 0, 1], [2]]

test "each backer sees their version, or learns that none was made" {
  play(() => {
    id = launched(joined("ann"))
    backers = backed_by(id, five_and_one)
    wait(119m)
    moved = backers[4].open_tab("/campaigns/{id}")
    expect becomes_true(90s, () => moved.is_visible("You're getting Ember"))
    expect moved.has_text(css(".result"), "It's $89.00.")
    expect moved.texts(css(".result .name")) == ["Slate", "Ember", "Moss"]
    expect fates(moved) == ["Not made", "Yours", "Also made"]
    expect not moved.is_visible("Withdraw")

    expect backers[3].open_tab("/campaigns/{id}").is_visible("You're getting Moss")
    left_out = backers[5].open_tab("/campaigns/{id}")
    expect left_out.is_visible("None of your choices is being made")
    expect fates(left_out) == ["Not made"]
  })
}

test "a visitor sees how many of each version are made" {
  play(() => {
    id = launched(joined("ann"))
    _ = backed_by(id, five_and_one)
    wait_for_the_count()
    tab = open_tab("/campaigns/{id}")
    expect tab.texts(css(".made")) == ["3 made", "2 made", "Not made"]
    expect tab.texts(css(".stats dd")) == ["6", "2 of 3", "Closed Mar 1, 2027"]
    expect tab.count(css(".bars")) == 0 and tab.has_text(css("main"), "they aren't shown")
    expect tab.count(css(".cover .dropped")) == 1 and tab.count(css(".result")) == 0
  })
}

test "with ten backers, anyone can replay the rounds" {
  play(() => {
    var offer = stove()
    for position, minimum in [5, 4, 8] { offer.versions[position].minimum = minimum }
    id = launched(joined("ann"), offer: offer)
    _ = backed_by(id, [[0], [0], [0], [0], [1], [1, 0], [2, 0], [2, 1], [2], [2]])
    wait_for_the_count()
    tab = open_tab("/campaigns/{id}")
    expect tab.texts(css(".figures")) == ["4 of 5", "2 of 4", "4 of 8"]
    expect tab.texts(css(".verdict")) == ["1 short", "2 short", "4 short"]
    expect tab.texts(css(".story")) == ["Slate is furthest short, so it's dropped."]
    expect tab.attribute(css(".bars li:first-child .fill"), "style")?.contains("width: 50") == true
    expect tab.attribute(css(".bars li:first-child .mark"), "style")?.contains("62.5%") == true

    tab.click("Round 2")
    expect tab.texts(css(".figures small")) == ["+1", "+1"]
    expect tab.texts(css(".verdict")) == ["Met", "1 short", "Dropped"]
    expect tab.texts(css(".story")) == [
      "Slate had 4 backers: 2 moved to another version, and 2 had no choice left. Moss is furthest short, so it's dropped.",
    ]

    tab.click("Result")
    expect tab.texts(css(".figures"))[0] == "6 of 5 +1"
    expect tab.has_text(css(".story"), "Moss had 3 backers: 1 moved to another version, and 2 had")
    expect tab.texts(css(".made")) == ["6 made", "Not made", "Not made"]
  })
}

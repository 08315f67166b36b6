// What people see of a campaign once it has been counted.
import test_tabs { BrowserTab, css, open_tab }
import server/scenarios { becomes_true, wait }
import ./account { joined }
import ./main { play }
import ./samples { backed_by, launched, wait_for_the_count }

with scenarios, test_tabs

fn fates(tab: BrowserTab) -> List<Text> { tab.texts(css(".result li > :last-child")) }

// Slate, with 2 of 4, is dropped. That lifts Ember to its 3, and Moss has its 2.
const five_and_one: List<List<Size>> = [[0], [0, 1], [1], [1, 0], [2, 0, 1], [2]]

test "each backer sees their version, or learns that none was made" {
  play(() => {
    id = launched(joined("ann"))
    backers = backed_by(id, five_and_one)
    wait(119m)
    moved = backers[4].open_tab("/campaigns/{id}")
    expect becomes_true(90s, () => moved.is_visible("You're getting Ember"))
    expect moved.has_text(css(".result"), "It's $89.00.")
    expect moved.texts(css(".result .name")) == ["Slate", "Ember", "Moss"]
    expect fates(moved) == ["Not made", "Yours", "Also made"]
    expect not moved.is_visible("Withdraw")

    expect backers[3].open_tab("/campaigns/{id}").is_visible("You're getting Moss")
    left_out = backers[5].open_tab("/campaigns/{id}")
    expect left_out.is_visible("None of your choices is being made")
    expect fates(left_out) == ["Not made"]
  })
}

test "a visitor sees how many of each version are made" {
  play(() => {
    id = launched(joined("ann"))
    _ = backed_by(id, five_and_one)
    wait_for_the_count()
    tab = open_tab("/campaigns/{id}")
    expect tab.texts(css(".made")) == ["3 made", "2 made", "Not made"]
    expect tab.texts(css(".stats dd")) == ["6", "2 of 3", "Closed Mar 1, 2027"]
    expect tab.count(css(".bars")) == 0 and tab.has_text(css("main"), "they aren't shown")
    expect tab.count(css(".cover .dropped")) == 1 and tab.count(css(".result")) == 0
  })
}

// The example in README.md, a press at a time.
import test_tabs { BrowserTab, css, open_tab }
import server/scenarios
import ./main { play }
import ./samples { join_by_form, sign_in_by_form }

fn sign_out(tab: BrowserTab) {
  tab.click("Account")
  tab.click("Sign out")
  tab.click("Sign in or join")
}

test "README's campaign orders 2 of Ember, and with an allowance 2 of Moss too"
    with scenarios, test_tabs {
  set_time_limit(5m)
  play(() => {
    (tab, has_allowance) = (open_tab("/"), each(false, true))
    tab.click("Sign in or join")
    join_by_form(tab, "Ann")
    tab.click("Start a campaign")
    tab.type("Product", "Lantern")
    tab.click("Add a version")
    for row, (name, price, minimum) in [("Ember", 80, 2), ("Moss", 100, 2), ("Slate", 120, 3)] {
      tab.type("Name {row + 1}", name)
      tab.type("Price {row + 1}", "{price}")
      tab.type("Minimum {row + 1}", "{minimum}")
    }

    tab.click("Save draft")
    tab.click("Launch")
    if has_allowance {
      tab.type("Allowance", "1")
      tab.click("Save allowance")
    }

    for (backer, ranking) in [("Bo", "Ember"), ("Cy", "Slate Ember"), ("Di", "Moss")] {
      sign_out(tab)
      join_by_form(tab, backer)
      tab.click(css(".cards h3", text: "Lantern"))
      for version in ranking.words() { tab.click("Accept {version}") }
      tab.click("Save ranking")
    }

    sign_out(tab)
    sign_in_by_form(tab, "Ann", "a-password")
    tab.click(css(".cards h3", text: "Lantern"))
    for button in ["Close now", "Close and count", "Open the factory order"] { tab.click(button) }

    // A line has its minimum, its backers, its spares and its quantity.
    lines = tab.texts(css(".lines tbody td")).filter(cell => not cell.is_empty()).join(" ")
    who = tab.texts(css(".recipients tbody td")).chunks(3).map(row => "{row[0]} {row[2]}")
    if has_allowance {
      expect lines == "Ember 2 2 0 2 Moss 2 1 1 2" and who == ["Bo Ember", "Cy Ember", "Di Moss"]
    } else {
      expect lines == "Ember 2 2 0 2" and who == ["Bo Ember", "Cy Ember"]
    }
  })
}

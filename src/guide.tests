import test_tabs { css, open_tab }
import server/scenarios
import ./main { play }

test "the guide's example is counted again when a minimum changes" with scenarios, test_tabs {
  play(() => {
    tab = open_tab("/")
    tab.click("How it works")
    expect tab.texts(css(".figures"))
      == ["37 of 40", "14 of 30", "27 of 40", "21 of 30", "21 of 50"]

    // Titanium goes, and then Ember Duo. Ember Solo is left 3 short, and goes too.
    expect tab.texts(css(".gets"))
      == ["Moss Solo", "Nothing", "Moss Duo", "Moss Solo", "Moss Duo", "Moss Solo", "Nothing"]
    tab.click("Result")
    expect tab.texts(css(".verdict")) == ["Dropped", "Dropped", "Met", "Met", "Dropped"]

    tab.type("Minimum for Titanium", "20")
    tab.type("Minimum for Ember Solo", "30")
    expect tab.texts(css(".gets"))
      == ["Ember Solo", "Ember Solo", "Moss Duo", "Ember Solo", "Moss Duo", "Titanium", "Titanium"]
    expect tab.texts(css(".figures"))[0] == "64 of 30 +27"

    // Moss Duo and Titanium are now both 21 of 30, and the rest are closer.
    tab.type("Minimum for Ember Duo", "20")
    tab.type("Minimum for Moss Solo", "30")
    tab.type("Minimum for Titanium", "30")
    tab.click("Round 1")
    expect tab.texts(css(".story"))
      == ["Titanium is tied for furthest short, and loses the tie-break, so it's dropped."]
  })
}

test "the guide replays its example a round at a time" with scenarios, test_tabs {
  play(() => {
    tab = open_tab("/how-it-works")
    expect tab.texts(css(".verdict")) == ["3 short", "16 short", "13 short", "9 short", "29 short"]
    expect tab.texts(css(".story")) == ["Titanium is furthest short, so it's dropped."]

    // Moss Solo ends with 74, which sets the scale. Ember Solo has 37 of 40.
    expect tab.attribute(css(".bars li:first-child .fill"), "style")?.contains("50%") == true
    expect tab.attribute(css(".bars li:first-child .mark"), "style")?.contains("54.1%") == true

    tab.click("Round 2")
    expect tab.texts(css(".figures small")) == ["+15"]
    expect tab.texts(css(".verdict")) == ["3 short", "16 short", "Met", "9 short", "Dropped"]
    expect tab.texts(css(".story")) == [
      "Titanium had 21 backers: 15 moved to another version, and 6 had no choice left. Ember Duo is furthest short, so it's dropped.",
    ]

    tab.click("Round 3")
    expect tab.has_text(css(".story"), "Ember Duo had 14 backers, who moved down their lists.")

    tab.click("Result")
    expect tab.texts(css(".figures"))[2] == "74 of 40 +32"
    expect tab.has_text(
      css(".story"),
      "Ember Solo had 37 backers: 32 moved to another version, and 5",
    )
  })
}

test "a visitor can set the guide's allowance, and see a rescue" with scenarios, test_tabs {
  play(() => {
    tab = open_tab("/how-it-works")
    tab.type("Allowance", "2")
    expect tab.texts(css(".verdict")) == ["Dropped", "Dropped", "Met", "Met", "Dropped"]
    expect not tab.is_visible("Rescue 1")

    // Ember Solo's 37 come back. Five of them had nothing, and Moss Solo can do without the rest.
    tab.type("Allowance", "3")
    expect tab.texts(css(".verdict")) == ["3 spares", "Dropped", "Met", "Met", "Dropped"]
    expect tab.texts(css(".figures"))[..3] == ["37 of 40 +37", "", "42 of 40"]
    expect tab.texts(css(".story")) == [
      "Ember Solo has been rescued. With 3 spares, every version that's left meets its minimum, and is made.",
    ]
    expect tab.texts(css(".gets"))
      == ["Ember Solo", "Ember Solo", "Moss Duo", "Moss Solo", "Moss Duo", "Moss Solo", "Nothing"]

    tab.click("Rescue 1")
    expect tab.texts(css(".verdict")) == ["Dropped", "Dropped", "Met", "Met", "Dropped"]
    expect tab.has_text(
      css(".story"),
      "Ember Solo can be rescued: that gives a version to 5 backers who had none, and the order then needs 3 spares.",
    )
  })
}

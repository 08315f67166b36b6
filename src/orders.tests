import csv
import test_tabs { BrowserTab, css }
import extra/data_table { Query }
import server/scenarios { anonymous, wait }
import ../share/offer { Offer }
import ./main { play }
import ./recipients
import ./running
import ./samples {
  backed_by, deadline_of, joined, joined_as, lantern_with_minimums, launched, rank, recipients_of,
  sheet_rows, signed_in, stove, wait_for_the_count, zoes_and_parks,
}

with scenarios

// Slate is dropped, so backer1 gets Ember and backer2 gets nothing. Moss ends over its minimum.
const lists: List<List<Size>> = [[1, 0], [2, 0, 1], [2], [0], [0, 1], [1], [1]]

test "a creator gets the factory order, and learns who gets which" with test_tabs {
  play(() => {
    ann = joined("ann")
    id = launched(ann)
    rank(backed_by(id, lists)[2], launched(ann), [0])
    wait_for_the_count()
    tab = ann.open_tab("/campaigns/{id}")
    expect tab.is_visible("Order 6 units in 2 versions")
    tab.click("Open the factory order")
    expect tab.texts(css(".stats dd")) == ["6", "0", "2", "$550.50", "1"]
    expect tab.texts(css(".lines tbody td")).filter(cell => not cell.is_empty())
      == ["Ember", "3", "3", "0", "3", "Moss", "2", "3", "0", "3"]
    expect tab.texts(css(".recipients tbody td")).chunks(3).map(cells => cells.join(" ")) == [
      "backer0 backer0@example.com Moss",
      "backer1 backer1@example.com Ember",
      "backer3 backer3@example.com Ember",
      "backer4 backer4@example.com Ember",
      "backer5 backer5@example.com Moss",
      "backer6 backer6@example.com Moss",
    ]

    // A test's tab doesn't follow a link to a file.
    expect ann.get(tab.attribute("Download order", "href") else never).contains("Quantity")
    expect ann.get(tab.attribute("Download backers", "href") else never).contains("backer6@")
  })
}

test "the spreadsheets have the same order and the same backers" {
  play(() => {
    ann = joined("ann")
    id = launched(ann)
    _ = backed_by(id, [[2, 1], [1], [1, 0], [0]])
    wait_for_the_count()
    order =
      ann.get("/downloads/{id}/order.csv").body.replace("\"", "").lines().map(line => Text(line))
    expect order[1..] == ["Trail stove,Moss,,2,3"]
    reply = ann.get("/downloads/{id}/backers.csv")
    expect reply.header("content-type") == "text/csv; charset=utf-8"
    expect reply.header("content-disposition").contains("backers.csv")
    backers = reply.body.replace("\"", "")
    expect backers.starts_with("\u{feff}Name,Email,Version\r\n")
    expect backers.lines().size == 4 and backers.contains("backer0,backer0@example.com,Moss")
    expect not backers.contains("backer3")
  })
}

// The spreadsheet is read in batches, and at least one of them is all Ember's.
test "a long run of backers who get nothing doesn't cut the list or the spreadsheet short" {
  set_time_limit(5m)
  play(() => {
    ann = joined("ann")
    id = launched(ann, offer: lantern_with_minimums(1_000, 2))
    rank(joined("bo"), id, [1])
    _ = backed_by(id, List.filled<List<Size>>(450, [0]))
    rank(joined("cy"), id, [1])
    ann.send(Server.running.close_now(deadline_of(id)))
    expect recipients_of(ann, id).map(it => "{it.name} {it.version}") == ["bo Moss", "cy Moss"]
    expect sheet_rows(ann, id, "backers.csv")
      == ["bo,bo@example.com,Moss", "cy,cy@example.com,Moss"]
    expect ann.send(Server.orders.get(id)).left_out == 450
  })
}

test "no name can run as a formula in a spreadsheet, and the screen has each as it was typed"
    with test_tabs {
  play(() => {
    var offer = Offer { ..lantern_with_minimums(1, 1), title: "@Stove" }
    offer.versions[1].name = "+Moss"
    ann = joined("ann")
    id = launched(ann, offer: offer)
    rank(joined_as("=1+1", "sum"), id, [0])
    rank(joined_as(`Lee, "Bo"`, "lee"), id, [1])
    ann.send(Server.running.close_now(deadline_of(id)))
    expect csv.rows(ann.get("/downloads/{id}/backers.csv").body, ',')[1..]
      == [["'=1+1", "sum@example.com", "Ember"], [`Lee, "Bo"`, "lee@example.com", "'+Moss"]]
    expect csv.rows(ann.get("/downloads/{id}/order.csv").body, ',')[1..]
      == [["'@Stove", "Ember", "", "1", "1"], ["'@Stove", "'+Moss", "", "1", "1"]]
    expect ann.open_tab("/campaigns/{id}/order").texts(css(".recipients tbody td"))
      == ["=1+1", "sum@example.com", "Ember", `Lee, "Bo"`, "lee@example.com", "+Moss"]
  })
}

fn names_shown(tab: BrowserTab) -> List<Text> { tab.texts(css(".recipients tbody td:first-child")) }

test "the screen lists backers a page at a time, and searches, filters and sorts them all"
    with test_tabs {
  play(() => {
    var offer = stove()
    offer.versions[1].name = " Moss: 50%, dark"  // A filter's text gives those signs a meaning.
    ann = joined("ann")
    id = launched(ann, offer: offer)

    // Every tenth backer gets Moss, and the last gets nothing.
    _ = backed_by(
      id,
      List<List<Size>>.filled_by(30, n => if n % 10 == 9 { [1] } else { [0] }) + [[2]],
    )
    wait_for_the_count()
    tab = ann.open_tab("/campaigns/{id}/order")
    expect names_shown(tab) == List.filled_by(25, number => "backer{number}")
    tab.click("Next page")
    expect names_shown(tab) == List.filled_by(5, number => "backer{25 + number}")
    tab.type("Search", "BACKER2@")
    expect names_shown(tab) == ["backer2"]
    tab.type("Search", "backer30")
    expect not tab.has_text(css(".recipients tbody"), "backer30@")
    tab.type("Search", "")
    tab.click(css(".recipients button[popovertarget]", text: "Version"))
    tab.click("Moss: 50%, dark")
    expect names_shown(tab) == ["backer9", "backer19", "backer29"]
    tab.click(css(".recipients th button", text: "Name"))
    expect names_shown(tab) == ["backer29", "backer19", "backer9"]
  })
}

table Search   | words: Str | filter: Str     | found: List<Text> {
  no_accent    | "zoe"      | ""              | ["Zoe Lund", "Zoë Park"]
  with_version | "moss zoe" | ""              | ["Zoë Park"]
  turned_round | "park zoe" | ""              | ["Zoë Park"]
  filtered     | "zoe"      | "version:Ember" | ["Zoe Lund"]
  filtered_out | "park"     | "version:Ember" | []
}

test "a search of backers needs all of its words, in any order, and keeps to the filter" {
  play(() => {
    ann = joined("ann")
    id = launched(ann, offer: lantern_with_minimums(1, 1))
    for number, backer in zoes_and_parks() { rank(backer, id, [[1, 0, 1][number]]) }
    ann.send(Server.running.close_now(deadline_of(id)))
    for search in Search.all {
      query = Query { search: search.words, filter: search.filter }
      expect recipients_of(ann, id, query: query).map(it => copy it.name) == search.found
    }
  })
}

test "a backer's version stays in sight, however long their name is" with test_tabs {
  play(() => {
    ann = joined("ann")
    id = launched(ann)
    for name in ["bo", "w".repeat(64)] { rank(joined(name), id, [1]) }
    wait_for_the_count()
    tab = ann.open_tab("/campaigns/{id}/order")
    tab.resize(720, 1000)
    expect names_shown(tab).size == 2 and fits_the_paper(tab, css(".recipients td"))
  })
}

test "if a page of backers can't be fetched, the screen says so and can try again" with test_tabs {
  play(() => {
    ann = joined("ann")
    id = launched(ann)
    _ = backed_by(id, [[1], [1]])
    wait_for_the_count()
    tab = ann.open_tab("/campaigns/{id}/order")
    tab.set_network(:offline)
    tab.type("Search", "backer1")
    wait(1m)
    expect names_shown(tab) == [] and tab.count(css(".recipients [role=alert]")) == 1
    tab.set_network(:ok)
    tab.click(css(".recipients button", text: "Try again"))
    expect names_shown(tab) == ["backer1"]
  })
}

test "the pages have each backer who gets a version once, in any order" (choices: [u8; 7]) {
  play(() => {
    ann = joined("ann")
    id = launched(ann)
    _ = backed_by(id, choices.map(choice => List<Size>.filled(1, choice % 3)))
    wait_for_the_count()
    var expected = List<Text>()
    for number, choice in choices {
      version = stove().versions[choice % 3]
      if choices.count(other => other % 3 == choice % 3) >= version.minimum {
        expected.push("backer{number}@example.com {version.name}")
      }
    }

    for sort in ["", "-name", "email", "version", "-version", "nothing"] {
      listed = recipients_of(ann, id, query: Query { sort, page_size: 2 })
      expect listed.map(it => "{it.email} {it.version}").sorted() == expected
    }
  })
}

test "only its creator gets the order, and only after the count" {
  play(() => {
    ann = joined("ann")
    id = launched(ann)
    backers = backed_by(id, [[1], [1]])
    sheets = ["/downloads/{id}/order.csv", "/downloads/{id}/backers.csv"]
    expect ann.send(Server.orders.get(id)) fails e and e.message.contains("has been counted")
    listing = Server.recipients.page(id, each(Query {}, Query { search: "backer0", page: 2 }))
    expect ann.send(listing) fails e and e.message.contains("has been counted")
    for sheet in sheets { expect ann.get(sheet).status() == 403 }

    wait_for_the_count()
    for other in [copy backers[0], signed_in("admin")] {
      expect other.send(Server.orders.get(id)) fails e and e.kind is :forbidden
      expect other.send(listing) fails e and e.kind is :forbidden
      for sheet in sheets { expect other.get(sheet).status() == 403 }
    }

    expect anonymous().send(listing) fails e and e.kind is :signed_out
    for sheet in sheets { expect anonymous().get(sheet).status() == 401 }
  })
}

test "a campaign that nobody backed has nothing to order" with test_tabs {
  play(() => {
    ann = joined("ann")
    id = launched(ann)
    wait_for_the_count()
    tab = ann.open_tab("/campaigns/{id}")
    expect tab.is_visible("Nothing reached its minimum")
    tab.visit("/campaigns/{id}/order")
    expect tab.is_visible("No version reached its minimum, so there's nothing to order.")
  })
}

// Opens the order of two backers for Moss, as it would be printed on paper 720 pixels wide.
fn printed_order(offer: Offer) -> BrowserTab {
  ann = joined("ann")
  id = launched(ann, offer: offer)
  _ = backed_by(id, [[1], [1]])
  wait_for_the_count()
  tab = ann.open_tab("/campaigns/{id}/order")
  tab.resize(720, 1000)
  tab.set_printing(true)
  tab
}

fn fits_the_paper(tab: BrowserTab, target: Str) -> Bool {
  boxes = tab.bounding_boxes(target)
  not boxes.is_empty() and boxes.all(box => box.x + box.width <= 720.0)
}

test "a printed order has its quantities, even if a version's details are a link" with test_tabs {
  play(() => {
    var offer = stove()
    offer.versions[1].detail = "https://example.com/{"1BxiMVs0XRA5nFMd".repeat(6)}"
    expect fits_the_paper(printed_order(offer), css(".lines tbody td"))
  })
}

test "a printed order fits the paper, whatever its creator wrote" with test_tabs {
  set_time_limit(5m)
  play(() => {
    // Each text is as long as it may be, in the widest letters, with or without a place to break.
    word = each("WWWWWWWWWW", "WWWW WWWW ", "界界界界界界界界界界")
    var offer = Offer { ..stove(), title: word.repeat(8) }
    offer.versions[1].name = word.repeat(4)
    offer.versions[1].detail = word.repeat(12)
    tab = printed_order(offer)
    expect fits_the_paper(tab, css(".lines tbody td")) and fits_the_paper(tab, css("hgroup a"))
    expect not tab.overflows_horizontally(css(".lines table"))
  })
}

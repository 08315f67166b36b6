// What people see of a campaign once it has been counted.
import test_tabs { BrowserTab, css, open_tab }
import server/scenarios { becomes_true, checkpoint, wait }
import ./main { play }
import ./orders
import ./samples {
  backed_by, joined, launched, notices, only_mail_to, rank, sheet_rows, signed_in,
  wait_for_the_count,
}
import ./takedowns

with scenarios, test_tabs

fn fates(tab: BrowserTab) -> List<Text> { tab.texts(css(".result li > :last-child")) }

// Slate, with 2 of 4, is dropped. That lifts Ember to its 3, and Moss has its 2.
const five_and_one: List<List<Size>> = [[0], [0, 1], [1], [1, 0], [2, 0, 1], [2]]

test "each backer sees their version, or learns that none was made" {
  play(() => {
    id = launched(joined("ann"))
    backers = backed_by(id, five_and_one)
    wait(119m)
    moved = backers[4].open_tab("/campaigns/{id}")
    expect becomes_true(90s, () => moved.is_visible("You're getting Ember"))
    expect moved.has_text(css(".result"), "It's $89.00.")
    expect moved.texts(css(".result .name")) == ["Slate", "Ember", "Moss"]
    expect fates(moved) == ["Not made", "Yours", "Also made"]
    expect not moved.is_visible("Withdraw")

    expect backers[3].open_tab("/campaigns/{id}").is_visible("You're getting Moss")
    left_out = backers[5].open_tab("/campaigns/{id}")
    expect left_out.is_visible("None of your choices is being made")
    expect fates(left_out) == ["Not made"]
  })
}

test "a visitor sees how many of each version are made" {
  play(() => {
    id = launched(joined("ann"))
    _ = backed_by(id, five_and_one)
    wait_for_the_count()
    tab = open_tab("/campaigns/{id}")
    expect tab.texts(css(".made")) == ["3 made", "2 made", "Not made"]
    expect tab.texts(css(".stats dd")) == ["6", "2 of 3", "Closed Mar 1, 2027"]
    expect tab.count(css(".bars")) == 0 and tab.has_text(css("main"), "they aren't shown")
    expect tab.count(css(".cover .dropped")) == 1 and tab.count(css(".result")) == 0
  })
}

// Slate is dropped. Two versions are made, in different quantities, so a mix-up would show.
table Backer | ranking: List<Size> | news: Str {
  bo         | [0]                 | "You're getting Ember"
  cy         | [0, 1]              | "You're getting Ember"
  di         | [2, 0]              | "You're getting Ember"
  ed         | [1]                 | "You're getting Moss"
  flo        | [1, 0]              | "You're getting Moss"
  gus        | [2]                 | "None of your choices is being made"
  hal        | [0]                 | "You're getting Ember"
}

// Returns the id of Ann's campaign.
fn backed_by_all_seven() -> Text {
  id = launched(joined("ann"))
  for backer in Backer.all { rank(joined(backer.name), id, backer.ranking) }
  id
}

fn expect_the_spreadsheets(id: Str) {
  ann = signed_in("ann")
  expect sheet_rows(ann, id, "order.csv") == ["Trail stove,Ember,,3,4", "Trail stove,Moss,,2,2"]
  expect sheet_rows(ann, id, "backers.csv").sorted() == [
    "bo,bo@example.com,Ember",
    "cy,cy@example.com,Ember",
    "di,di@example.com,Ember",
    "ed,ed@example.com,Moss",
    "flo,flo@example.com,Moss",
    "hal,hal@example.com,Ember",
  ]
}

test "the mail, the list and the spreadsheets all give each backer their own version" {
  play(() => {
    (id, since) = (backed_by_all_seven(), checkpoint())
    wait_for_the_count()
    wait(1m)
    expect_the_spreadsheets(id)
    expect since.outgoing_calls("MAIL").size == Backer.all.size + 1
    for backer in Backer.all {
      expect only_mail_to(backer.name, since).starts_with("{backer.news}.")
      expect signed_in(backer.name).open_tab("/backing").texts(css(".stake")) == [backer.news]
    }
  })
}

test "a takedown after the count mails nobody, and leaves every result as it was" {
  play(() => {
    id = backed_by_all_seven()
    wait_for_the_count()
    wait(1m)
    (admin, since) = (signed_in("admin"), checkpoint())
    admin.send(Server.takedowns.take_down(id, "Counterfeit"))
    wait(1m)
    expect since.outgoing_calls("MAIL").is_empty()
    for backer in [Backer.ed, Backer.gus] {
      for address in ["/campaigns/{id}", "/backing"] {
        tab = signed_in(backer.name).open_tab(address)
        expect tab.is_visible(backer.news) and notices(tab) == ["Counterfeit"]
      }
    }

    expect_the_spreadsheets(id)
    expect admin.send(Server.orders.get(id)) fails e and e.kind is :forbidden
    for file in ["order.csv", "backers.csv"] {
      expect admin.get("/downloads/{id}/{file}").status() == 403
    }
  })
}

// What people see of a campaign whose count had an allowance to spend.
import calls { Edit }
import test_tabs { BrowserTab, css, open_tab }
import server/scenarios { TestClient, checkpoint, kill, start, wait }
import ../share/rescue { Allowance, crowds }
import ./allowances
import ./main { play }
import ./orders
import ./running
import ./samples {
  allow, backed_by, deadline_of, eight_and_five, joined, lantern, launched, lines_in, only_mail_to,
  order_of, recipients_of, sheet_rows, wait_for_the_count,
}

with scenarios

// Returns the id of a campaign that has been counted, and its backers.
fn counted(
  creator: TestClient,
  allowance: Allowance,
  lists: [List<Size>],
) -> (Text, List<TestClient>) {
  id = launched(creator, offer: lantern())
  allow(creator, id, allowance)
  backers = backed_by(id, lists)
  wait_for_the_count()
  wait(1m)  // for the mail
  (id, backers)
}

fn cells(tab: BrowserTab) -> List<Text> {
  tab.texts(css(".lines tbody td")).filter(cell => not cell.is_empty())
}

test "an allowance that's too small changes nothing" with test_tabs {
  play(() => {
    (ann, since) = (joined("ann"), checkpoint())
    (id, _) = counted(ann, each(0, 1), eight_and_five)
    expect open_tab("/campaigns/{id}").texts(css(".made")) == ["Not made", "5 made"]
    expect only_mail_to("ann", since).starts_with("Your factory order is ready, for 5 units.\n")
  })
}

test "the order, the spreadsheets and the mail count spares as units, but not as sales"
    with test_tabs {
  play(() => {
    (ann, since) = (joined("ann"), checkpoint())
    (id, backers) = counted(ann, each(2, 50), eight_and_five)
    tab = ann.open_tab("/campaigns/{id}")
    expect tab.is_visible("Order 15 units in 2 versions")
    tab.click("Open the factory order")
    expect tab.texts(css(".stats dt"))
      == ["Units to make", "Spares", "Versions", "Sales at your prices", "Backers who get none"]
    expect tab.texts(css(".stats dd")) == ["15", "2", "2", "$1,140.00", "0"]
    expect cells(tab) == ["Ember", "10", "8", "2", "10", "Moss", "5", "5", "0", "5"]
    expect sheet_rows(ann, id, "order.csv") == ["Lantern,Ember,,10,10", "Lantern,Moss,,5,5"]
    expect sheet_rows(ann, id, "backers.csv").size == 13
    expect only_mail_to("ann", since)
      .starts_with("Your factory order is ready, for 15 units, including 2 spares.\n")

    visitor = open_tab("/campaigns/{id}")
    expect visitor.texts(css(".made .badge")) == ["10 made", "5 made"]
    expect visitor.texts(css(".made small")) == ["incl. 2 spares"]
    expect backers[0].open_tab("/campaigns/{id}").is_visible("You're getting Ember")
    for number in 0..8 {
      mails = since.outgoing_calls("MAIL backer{number}@example.com")
      expect mails.count(mail => mail.contains("You're getting Ember.")) == 1
    }
  })
}

test "a printed order keeps its columns, and its quantities include spares" with test_tabs {
  play(() => {
    ann = joined("ann")
    tab = ann.open_tab("/campaigns/{counted(ann, 2, eight_and_five).0}/order")
    expect tab.texts(css(".lines th"))
      == ["Version", "Details", "Minimum", "Backers", "Spares", "Quantity"]
    tab.set_printing(true)
    expect tab.texts(css(".lines th")) == ["Version", "Details", "Minimum", "Quantity"]
    expect cells(tab) == ["Ember", "10", "10", "Moss", "5", "5"]
    expect tab.texts(css(".stats dd")) == ["15", "2"]
  })
}

test "a backer moves up to a rescued version, and spares fill the place that they left" {
  play(() => {
    (ann, allowance) = (joined("ann"), each(2, 3))
    (id, _) = counted(ann, allowance, crowds([(1, [0, 1]), (7, [0]), (4, [1])]))
    order = ann.send(Server.orders.get(id))
    lines = lines_in(order)
    theirs = recipients_of(ann, id).first_where(it => it.name == "backer0")?.version
    if allowance == 2 {
      expect lines == ["Moss 5+0=5"] and theirs == "Moss" and order.left_out == 7
    } else {
      expect lines == ["Ember 8+2=10", "Moss 4+1=5"] and theirs == "Ember" and order.left_out == 0
    }
  })
}

test "a change that arrives at the closing time is refused, even if the count runs late" {
  play(() => {
    ann = joined("ann")
    id = launched(ann, offer: lantern())
    _ = backed_by(id, eight_and_five)
    allow(ann, id, 2)
    time_left = deadline_of(id).value.closes_at - Clock.now()
    if each(true, false) {
      wait(time_left)
    } else {
      kill()
      wait(24h)
      start([])
    }

    expect ann.send(Server.allowances.set(id, Edit.of(2, 0))) fails e and e.kind is :forbidden
    wait(5s)
    expect order_of(id).backers == [8, 5]
  })
}

test "a change that races the closing counts just if its creator was told yes" {
  play(() => {
    ann = joined("ann")
    id = launched(ann, offer: lantern())
    _ = backed_by(id, eight_and_five)
    closes_at = deadline_of(id).value.closes_at
    simulate(only: [], () => {
      wait(closes_at - Clock.now() + each(-1s, -1ms, 0s))
      is_saved = ann.post_call(Server.allowances.set(id, Edit.of(0, 2))).status() == 200
      wait(5s)
      expect order_of(id).backers == if is_saved { [8, 5] } else { [0, 5] }
    })
  })
}

test "the question before closing early states the allowance" with test_tabs {
  play(() => {
    ann = joined("ann")
    id = launched(ann, offer: lantern())
    _ = backed_by(id, eight_and_five)
    allow(ann, id, 2)
    kill()
    start([])
    tab = ann.open_tab("/campaigns/{id}")
    tab.click("Close now")
    expect tab.has_text(css("dialog"), "with your allowance of 2 spares,")
    tab.click("Cancel")

    // It's the saved one that counts, and not what has only been typed.
    tab.type("Allowance", "3")
    tab.click("Save allowance")
    tab.type("Allowance", "1")
    tab.click("Close now")
    expect tab.has_text(css("dialog"), "with your allowance of 3 spares,")
    tab.click("Close and count")
    expect tab.is_visible("Order 15 units in 2 versions")
  })
}

test "a campaign isn't closed early with another allowance than the question stated"
    with test_tabs {
  play(() => {
    ann = joined("ann")
    id = launched(ann)
    tab = ann.open_tab("/campaigns/{id}")
    tab.click("Close now")
    allow(ann, id, 50)
    wait(each(0s, 15s))
    tab.click("Close and count")
    expect ann.send(Server.running.close_now(deadline_of(id))) fails e
      and e.code == "changed_elsewhere"
    wait(15s)
    tab.click("Close now")
    expect tab.has_text(css("dialog"), "with your allowance of 50 spares,")
    tab.click("Close and count")
    expect tab.is_visible("Nothing reached its minimum")
  })
}

// A server at a hundredth of the size that it's meant for. It has a hundredth of the backers, and
// each request gets a hundredth of the usual memory. So a call that holds too much for each backer
// fails here as it would with 500,000.
import test_tabs { css }
import extra/data_table { Query }
import server/scenarios
import ./main { Backer, play_with_crowd }
import ./orders
import ./recipients
import ./routes
import ./samples { joined, launched, sheet_rows, signed_in, stove, wait_for_the_count }

with scenarios

const scale = 100
const backer_count = 500_000 / scale

// Each name is as long as it may be, in one of these. A quote is doubled in a spreadsheet, and a
// control takes six bytes in JSON.
table Letter | text: Str {
  latin      | "W"
  russian    | "Ж"
  emoji      | "🔥"
  quote      | "\""
  control    | "\u{1}"
}

fn name_of(number: Size, letter: Letter) -> Text { "N{number.zero_pad(5)}{letter.text.repeat(94)}" }

// This has the 254 bytes that an address may.
fn email_of(number: Size) -> Text {
  "{"a".repeat(59)}{number.zero_pad(5)}@{"{"b".repeat(58)}.".repeat(3)}bbbb.example"
}

expect email_of(0).size == 254

fn play_at_scale(letter: Letter, scene: fn()) {
  play_with_crowd(
    backer_count,
    (number, _) => Backer {
      name: name_of(number, letter),
      email: email_of(number),
      ranking: [number % 3],
    },
    memory: routes.config().memory / scale,
    scene,
  )
}

test "a creator gets their order and every backer once, however long the names are" {
  set_time_limit(10m)
  letter = each(Letter.all)
  play_at_scale(letter, () => {
    var offer = stove()
    for position, edit version in offer.versions {
      version.name = "V{position}{letter.text.repeat(38)}"
    }

    ann = joined("ann")
    id = launched(ann, offer: offer)
    wait_for_the_count()
    expect ann.send(Server.orders.get(id)).lines.map(line => line.quantity) == [1_667, 1_667, 1_666]
    expect sheet_rows(ann, id, "order.csv").size == 3
    expected = List.filled_by(backer_count, number => {
      row = "{name_of(number, letter)},{email_of(number)},{offer.versions[number % 3].name}"
      row.replace("\"", "")
    })

    expect sheet_rows(ann, id, "backers.csv").sorted() == expected

    // The last page of each order.
    for sort in ["name", "email", "version"] {
      page = ann.send(Server.recipients.page(id, Query { sort, page: backer_count / 25 }))
      expect page.total == backer_count and page.rows.size == 25
      expect page.rows[24].email == email_of(if sort == "version" { 4_997 } else { 4_999 })
    }

    [found] =
      ann.send(Server.recipients.page(id, Query { search: "A04999@" })).rows else panic("not one")
    expect found.name == name_of(4_999, letter) and found.version == offer.versions[1].name
  })
}

// A browser freezes on a row for each account, long before the server runs out of memory.
test "no screen is sent, or draws, something for each account" with test_tabs {
  set_time_limit(10m)
  play_at_scale(:latin, () => {
    (ann, admin) = (joined("ann"), signed_in("admin"))
    id = launched(ann)
    wait_for_the_count()
    for number, (user, address, heading) in [
      (copy admin, "/people", "People"),
      (copy admin, "/?shelf=decided", "Which editions get made?"),
      (copy admin, "/campaigns/{id}", "Trail stove"),
      (copy ann, "/creating", "Your campaigns"),
      (copy ann, "/campaigns/{id}", "Trail stove"),
      (copy ann, "/campaigns/{id}/order", "Factory order"),
    ] {
      tab = user.open_tab(address, browser: "{number}")
      expect tab.texts(css("h1")) == [heading]
      expect tab.count(css("main *")) < backer_count / 5
      expect tab.received_text().size < backer_count * id.size  // Most of it is the script.
      tab.close()
    }
  })
}

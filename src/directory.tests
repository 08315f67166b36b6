import test_tabs { BrowserTab, css }
import server/scenarios { TestClient, anonymous }
import ./campaigns
import ./main { play }
import ./people
import ./samples { invited, joined, launched, rank, signed_in, zoes_and_parks }

// Has the admin invite guest0, guest1 and so on.
fn invite_guests(admin: TestClient, count: Size) {
  for number in 0..count {
    admin.send(Server.people.invite("guest{number}", "guest{number}@example.com", :member))
  }
}

fn names_shown(tab: BrowserTab) -> List<Text> {
  tab.texts(css(".list > li > div")).map(row => Text(row.cut(' ').0))
}

test "the People screen opens on the newest fifty accounts" with scenarios, test_tabs {
  play(() => {
    admin = signed_in("admin")
    invite_guests(admin, 249)
    expect names_shown(admin.open_tab("/people")) == List.filled_by(50, i => "guest{248 - i}")
  })
}

test "going through the pages shows each account once, even as others join"
    with scenarios, test_tabs {
  play(() => {
    admin = signed_in("admin")
    invite_guests(admin, 249)
    tab = admin.open_tab("/people")
    var shown = names_shown(tab)
    while tab.is_visible("Older accounts") {
      _ = joined("late{shown.size}")
      tab.click("Older accounts")
      shown.extend(names_shown(tab))
    }

    expect shown == List<Text>.filled_by(249, i => "guest{248 - i}") + ["Admin"]
    tab.click("Back to the newest")
    expect names_shown(tab)[0] == "late200"
  })
}

const search_field = "Search by name or address"
const team_box = "Only staff, admins and people invited"

test "the search and the page stay after each action" with scenarios, test_tabs {
  play(() => {
    admin = signed_in("admin")
    invite_guests(admin, 53)
    tab = admin.open_tab("/people")
    tab.type(search_field, "GUEST")
    tab.click("Older accounts")
    for action in ["Disable guest1@example.com", "Make guest2@example.com staff"] {
      tab.click(action)
      expect names_shown(tab) == ["guest2", "guest1", "guest0"]
    }

    tab.type("Their name", "guest53")
    tab.type("Their email", "guest53@example.com")
    tab.click("Invite")
    tab.click("Delete guest0@example.com")
    expect names_shown(tab) == ["guest2", "guest1"] and tab.value(search_field) == "GUEST"

    // Another search starts from the newest.
    tab.type(search_field, "guest5")
    expect names_shown(tab) == ["guest53", "guest52", "guest51", "guest50", "guest5"]
  })
}

test "an admin finds an account, disables it and discards its ranking" with scenarios, test_tabs {
  play(() => {
    id = launched(joined("ann"))
    rank(joined("fay"), id, [0])
    tab = signed_in("admin").open_tab("/people")
    expect names_shown(tab) == ["fay", "ann", "Admin"]
    tab.type(search_field, "nobody-here")
    expect names_shown(tab) == [] and tab.is_visible("No account matches.")
    tab.type(search_field, "fay@")
    for button in ["Disable fay@example.com", "Discard rankings of fay@example.com", "Discard"] {
      tab.click(button)
      expect names_shown(tab) == ["fay"]
    }

    expect anonymous().send(Server.campaigns.get(id)).listing.backer_count == 0
  })
}

test "staff can list just the staff, the admins and the people invited" with scenarios, test_tabs {
  play(() => {
    ((sam, _), _, ann) = (invited("sam", :staff), invited("bo"), joined("ann"))
    sam.send(Server.people.invite("zed", "zed@example.com", :member))
    tab = sam.open_tab("/people")
    tab.click(team_box)
    expect names_shown(tab) == ["zed", "sam", "Admin"]
    tab.type(search_field, "m@")
    expect names_shown(tab) == ["sam"]
    for group in Group.all {
      expect ann.send(Server.people.list(each("", "sam"), group)) fails e and e.kind is :forbidden
    }
  })
}

test "a search finds any part of a name or an address, whatever its case" with scenarios {
  play(() => {
    admin = signed_in("admin")
    admin.send(Server.people.invite("Александра O'Neil", "Sasha+1@example.com", :member))
    admin.send(Server.people.invite("Οδυσσέας", "ody@example.com", :member))
    for (search, name) in [
      ("КСАНДРА o'n", "Александра O'Neil"),
      (" sasha+1@EX ", "Александра O'Neil"),
      ("ΣΣΈΑΣ", "Οδυσσέας"),
      ("ADMI", "Admin"),
    ] {
      expect admin.send(Server.people.list(search)).people.map(it => copy it.name) == [name]
    }

    expect admin.send(Server.people.list("Neil sasha")).people == []
  })
}

test "a search ignores accents, and keeps its words in order" with scenarios {
  play(() => {
    (admin, _) = (signed_in("admin"), zoes_and_parks())
    (search, names): (Text, List<Text>) =
      each(("zoe", ["Zoe Lund", "Zoë Park"]), ("ZOË P", ["Zoë Park"]), ("park zoe", []))
    expect admin.send(Server.people.list(search)).people.map(it => copy it.name) == names
  })
}

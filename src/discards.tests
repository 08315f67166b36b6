// Staff discard the rankings of a disabled account.
import calls { Seen }
import tasks
import test_tabs { css, open_tab }
import server/scenarios { Checkpoint, TestClient, anonymous, checkpoint, kill, start, wait }
import ../share/offer { Offer }
import ../share/ranking { Ranking }
import ./campaigns
import ./main { play }
import ./orders
import ./people
import ./rankings
import ./running
import ./samples {
  allow, deadline_of, id_of, invited, joined, lantern_with_minimums, launched, lines_in,
  only_mail_to, order_of, rank, recipients_of, signed_in, stove, wait_for_the_count,
}
import ./takedowns

with scenarios

const ember: Size = 0
const moss: Size = 1

// Ember needs 3 backers and costs $80, and Moss needs 2 and costs $100.
fn small_run() -> Offer { lantern_with_minimums(3, 2) }

// Has the admin disable them, and returns their id.
fn disabled(name: Str) -> Text {
  admin = signed_in("admin")
  id = id_of(admin, name)
  admin.send(Server.people.set_disabled(id, true))
  id
}

// Returns how many rankings the staff were told would go.
fn discard(staff: TestClient, id: Str) -> Int {
  count = staff.send(Server.people.discard_count(id))
  staff.send(Server.people.discard_rankings(id, Seen.of(count)))
  count
}

fn backer_count(id: Str) -> Int {
  signed_in("admin").send(Server.campaigns.get(id)).listing.backer_count
}

fn names_in(creator: TestClient, id: Str) -> List<Text> {
  recipients_of(creator, id).map(it => copy it.name).sorted()
}

fn is_unmailed(name: Str, since: Checkpoint) -> Bool {
  since.outgoing_calls("MAIL {name}@example.com").is_empty()
}

// Fay and Gus lift Ember over its minimum.
fn with_two_fakes(ann: TestClient) -> Text {
  id = launched(ann, offer: small_run())
  for name in ["fay", "gus"] { rank(joined(name), id, [ember]) }
  rank(joined("bo"), id, [ember, moss])
  rank(joined("cy"), id, [moss])
  id
}

test "an account whose rankings are discarded is out of the count, the list and the mail"
    with test_tabs {
  play(() => {
    ann = joined("ann")
    (id, since) = (with_two_fakes(ann), checkpoint())
    for name in ["fay", "gus"] { expect discard(signed_in("admin"), disabled(name)) == 1 }
    expect open_tab("/campaigns/{id}").texts(css(".backer-count")) == ["2"]
    ann.send(Server.running.close_now(deadline_of(id)))
    order = ann.send(Server.orders.get(id))
    expect lines_in(order) == ["Moss 2+0=2"] and order.sales == 200.00 and order.left_out == 0
    expect names_in(ann, id) == ["bo", "cy"]
    wait(1m)
    for name in ["bo", "cy"] {
      expect only_mail_to(name, since).starts_with("You're getting Moss.")
    }

    expect is_unmailed("fay", since) and is_unmailed("gus", since)
  })
}

test "disabling alone leaves rankings as they are" {
  play(() => {
    ann = joined("ann")
    (id, since) = (with_two_fakes(ann), checkpoint())
    _ = (disabled("fay"), disabled("gus"))
    expect backer_count(id) == 4
    ann.send(Server.running.close_now(deadline_of(id)))
    order = ann.send(Server.orders.get(id))
    expect lines_in(order) == ["Ember 3+0=3"] and names_in(ann, id) == ["bo", "fay", "gus"]
    wait(1m)
    expect only_mail_to("cy", since).starts_with("None of your choices is being made.")
  })
}

test "a version that a discard leaves short is only made if the allowance covers it" {
  play(() => {
    (ann, allowance) = (joined("ann"), each(0, 1))
    id = launched(ann, offer: small_run())
    allow(ann, id, allowance)
    for name in ["fay", "bo", "cy"] { rank(joined(name), id, [ember]) }
    _ = discard(signed_in("admin"), disabled("fay"))
    wait_for_the_count()
    order = ann.send(Server.orders.get(id))
    if allowance == 0 {
      expect order.lines.is_empty()
    } else {
      expect lines_in(order) == ["Ember 2+1=3"]
    }
  })
}

test "enabling the account brings no ranking back, but it can back the campaign again"
    with test_tabs {
  play(() => {
    (ann, admin) = (joined("ann"), signed_in("admin"))
    id = launched(ann, offer: small_run())
    for name in ["fay", "cy"] { rank(joined(name), id, [ember]) }
    rank(joined("bo"), id, [moss])
    fay_id = disabled("fay")
    _ = discard(admin, fay_id)
    admin.send(Server.people.set_disabled(fay_id, false))
    fay = signed_in("fay")
    expect fay.send(Server.rankings.backed()).is_empty()
    expect not fay.open_tab("/backing").screen().contains("Lantern")
    rank(fay, id, [moss])
    expect backer_count(id) == 3
    ann.send(Server.running.close_now(deadline_of(id)))
    order = ann.send(Server.orders.get(id))
    expect lines_in(order) == ["Moss 2+0=2"] and names_in(ann, id) == ["bo", "fay"]
  })
}

// Expects that they can neither learn the number nor discard, even if they guess it.
fn expect_refused(asker: TestClient, id: Str, status: Int = 403) {
  expect asker.post_call(Server.people.discard_count(id)).status() == status
  for guess in [0, 1] {
    expect asker.post_call(Server.people.discard_rankings(id, Seen.of(guess))).status() == status
  }
}

test "only someone who may enable an account can count or discard its rankings" {
  play(() => {
    (ann, admin, (sam, _)) = (joined("ann"), signed_in("admin"), invited("sam", :staff))
    id = launched(ann)
    for backer in [joined("fay"), invited("tam", :staff).0, invited("uma", :admin).0] {
      rank(backer, id, [ember])
    }

    (fay_id, tam_id, uma_id) = (disabled("fay"), disabled("tam"), disabled("uma"))
    for member in [ann, joined("bo")] { expect_refused(member, fay_id) }
    expect_refused(anonymous(), fay_id, status: 401)
    for equal_or_higher in [tam_id, uma_id] { expect_refused(sam, equal_or_higher) }
    expect_refused(admin, id_of(admin, "admin"))
    expect_refused(admin, "nobody", status: 404)
    expect backer_count(id) == 3
    expect discard(sam, fay_id) == 1 and backer_count(id) == 2
    expect discard(admin, tam_id) == 1 and discard(admin, uma_id) == 1 and backer_count(id) == 0
  })
}

test "staff may discard a ranking of their own campaign" {
  play(() => {
    (sam, _) = invited("sam", :staff)
    id = launched(sam)
    rank(joined("fay"), id, [ember])
    expect discard(sam, disabled("fay")) == 1 and backer_count(id) == 0
  })
}

test "the rankings of campaigns that have ended stay, and the open one's still goes" {
  play(() => {
    (ann, fay, bo, admin) = (joined("ann"), joined("fay"), joined("bo"), signed_in("admin"))
    (counted, called_off, taken_down) = (launched(ann), launched(ann), launched(ann))
    open = launched(ann)
    for id in [counted, called_off, taken_down, open] {
      for backer in [fay, bo] { rank(backer, id, [moss]) }
    }

    ann.send(Server.running.close_now(deadline_of(counted)))
    ann.send(Server.running.call_off(called_off, "The factory shut."))
    admin.send(Server.takedowns.take_down(taken_down, "Spam"))
    order = ann.send(Server.orders.get(counted))
    expect discard(admin, disabled("fay")) == 1
    expect [counted, called_off, taken_down, open].map(id => backer_count(id)) == [2, 2, 2, 1]
    expect ann.send(Server.orders.get(counted)) == order and names_in(ann, counted) == ["bo", "fay"]
  })
}

// ## The People screen

const fays_button = "Discard rankings of fay@example.com"

test "discarding asks first, says how many rankings will go, and mails nobody" with test_tabs {
  play(() => {
    (ann, di, fay, bo) = (joined("ann"), joined("di"), joined("fay"), joined("bo"))
    ids = [launched(ann), launched(ann), launched(di)]
    bos: List<Ranking> = [[moss], [ember, moss], [moss, ember]]
    for number, id in ids {
      rank(fay, id, [ember])
      rank(bo, id, bos[number])
    }

    (office, since) = (signed_in("admin").open_tab("/people"), checkpoint())
    office.click("Disable fay@example.com")
    office.click(fays_button)
    expect office.has_text(css("dialog"), "Their 3 rankings in open campaigns will be deleted")
    expect not office.screen().contains(stove().title)
    office.click("Cancel")
    expect ids.map(id => backer_count(id)) == [2, 2, 2]
    office.click(fays_button)
    office.click("Discard")
    expect office.is_visible("Discarded 3 rankings of fay@example.com.")
    expect ids.map(id => backer_count(id)) == [1, 1, 1]
    office.close()

    kill()
    start([])
    wait(5m)
    expect ids.map(id => backer_count(id)) == [1, 1, 1]
    for number, id in ids { expect bo.send(Server.rankings.mine(id)) == bos[number] }
    expect since.outgoing_calls("MAIL").is_empty()
    again = signed_in("admin").open_tab("/people")
    again.click(fays_button)
    expect again.count(css("dialog")) == 0
    expect again.is_visible("fay@example.com has no rankings to discard in open campaigns.")
  })
}

test "only a disabled account that may be enabled has the button" with test_tabs {
  play(() => {
    (id, (sam, _), _) = (launched(joined("ann")), invited("sam", :staff), invited("tam", :staff))
    for name in ["bo", "fay"] { rank(joined(name), id, [ember]) }
    _ = (disabled("fay"), disabled("tam"))
    (admin, buttons) = (signed_in("admin"), css("button", text: "Discard rankings"))
    (sams, admins) = (sam.open_tab("/people"), admin.open_tab("/people"))
    expect sams.count(buttons) == 1 and sams.is_visible(fays_button)
    expect admins.count(buttons) == 2 and admins.is_visible("Discard rankings of tam@example.com")
    expect_refused(admin, id_of(admin, "bo"))
    expect backer_count(id) == 2
  })
}

test "discarding is refused if the account is enabled while it asks" with test_tabs {
  play(() => {
    (id, (sam, _)) = (launched(joined("ann")), invited("sam", :staff))
    rank(joined("fay"), id, [moss, ember])
    (fay_id, office) = (disabled("fay"), sam.open_tab("/people"))
    office.click(fays_button)
    expect office.has_text(css("dialog"), "Their 1 ranking in")
    signed_in("admin").send(Server.people.set_disabled(fay_id, false))
    wait(each(0s, 10s))  // The screen may or may not have heard of it.
    office.click("Discard")
    expect office.screen().contains("This account isn't disabled.")
    expect signed_in("fay").send(Server.rankings.mine(id)) == [moss, ember]
  })
}

test "discarding is refused if a campaign closes while it asks, and then asks about the rest"
    with test_tabs {
  play(() => {
    (ann, fay) = (joined("ann"), joined("fay"))
    ids = [launched(ann), launched(ann)]
    for id in ids { rank(fay, id, [ember]) }
    _ = disabled("fay")
    office = signed_in("admin").open_tab("/people")
    office.click(fays_button)
    ann.send(Server.running.close_now(deadline_of(ids[0])))
    office.click("Discard")
    expect office.screen().contains("The number of their rankings has changed")
    expect ids.map(id => backer_count(id)) == [1, 1]
    office.click(fays_button)
    expect office.has_text(css("dialog"), "Their 1 ranking in")
    office.click("Discard")
    expect ids.map(id => backer_count(id)) == [1, 0]
  })
}

// ## Crashes, and changes at the same moment

test "an account's rankings all go or all stay, even if the server crashes" {
  play(() => {
    (ann, fay, admin) = (joined("ann"), joined("fay"), signed_in("admin"))
    ids = [launched(ann), launched(ann), launched(ann)]
    for id in ids { rank(fay, id, [ember]) }
    discarding = Server.people.discard_rankings(disabled("fay"), Seen.of(3))
    _ = simulate(() => admin.post_call(discarding))
    left = ids.map(id => backer_count(id))
    expect left == [0, 0, 0] or left == [1, 1, 1]
  })
}

test "a discard as the campaign closes is either left out of the count or refused" {
  play(() => {
    (ann, admin) = (joined("ann"), signed_in("admin"))
    id = launched(ann)
    for name in ["fay", "bo", "cy"] { rank(joined(name), id, [moss]) }
    discarding = admin.new_call(Server.people.discard_rankings(disabled("fay"), Seen.of(1)))
    deadline = deadline_of(id)
    (is_early, gap) = (each(false, true), each(-1s, -1ms, 0s, 1ms))
    replies = simulate(only: [], () => {
      wait(deadline.value.closes_at - Clock.now() + gap - if is_early { 1m } else { 0s })
      tasks.map_index(if is_early { 2 } else { 1 }, i => {
        if i == 0 { discarding.send() } else { ann.post_call(Server.running.close_now(deadline)) }
      })
    })

    wait(5s)
    is_discarded = replies[0].status() == 200
    expect is_early or (if gap == -1s { is_discarded } else { gap < 0s or not is_discarded })
    left = if is_discarded { 2 } else { 3 }
    expect order_of(id).backers == [0, left, 0] and backer_count(id) == left
  })
}

test "a ranking that's still on its way when its account is discarded isn't saved" {
  play(() => {
    (id, fay, admin) = (launched(joined("ann")), joined("fay"), signed_in("admin"))
    saving = fay.with_slow_body(5s).new_call(Server.rankings.save(id, Seen.of([]), [ember]))
    _ = tasks.map_index(2, i => {
      if i == 0 { return saving.send().status() }
      wait(1s)
      discard(admin, disabled("fay"))
    })

    expect backer_count(id) == 0
  })
}

test "a discard that's still on its way when its sender is demoted is refused" {
  play(() => {
    (id, (sam, sam_id), admin) =
      (launched(joined("ann")), invited("sam", :staff), signed_in("admin"))
    rank(joined("fay"), id, [ember])
    slow =
      sam.with_slow_body(5s).new_call(Server.people.discard_rankings(disabled("fay"), Seen.of(1)))
    replies = tasks.map_index(2, i => {
      if i == 0 { return slow.send() }
      wait(1s)
      admin.post_call(Server.people.set_role(sam_id, :member))
    })

    // Lowering a role rejects any write that's in progress, and the page would then send it again.
    expect replies.map(reply => reply.status()) == [503, 200]
    expect slow.send().status() == 403 and backer_count(id) == 1
  })
}

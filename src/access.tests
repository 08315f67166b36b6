import calls { Edit, Seen }
import json
import server/access_test { Customer }
import server/scenarios { TestClient, anonymous }
import server/two_worlds
import ./main { play }
import ./people
import ./running { Deadline }
import ./samples {
  allow, backed_by, deadline_of, eight_and_five, id_of, invited, joined, lantern, launched,
  order_of, put_it_back, rank, recipients_of, signed_in, stove, wait_for_the_count,
}
import ../share/offer { Offer }
import ./drafts { DraftSeen }
import ./campaigns
import ./rankings
import ./orders
import ./takedowns
import ./allowances

// This fails if a user can see or change what's another's, or use what's only for staff. It finds
// each export by itself, so the list has only what the app is meant to share.
test "each route keeps users apart" with scenarios {
  set_time_limit(5m)
  access_test.run(play, set_up_users, [
    :shared("/_calls/account/join"),
    :shared("/_calls/reset/*"),
    // Anyone may look at a launched campaign, and back it.
    :grants_access("/_calls/drafts/launch"),
    :shared_reply("/_calls/campaigns/browse"),
    :shared_reply("/_calls/campaigns/get"),
    :shared_input("/_calls/rankings/*", "id"),
  ])
}

// The tests below play a scene twice, changing only a secret, and fail if any route then sends an
// outsider something different.
test "nobody can tell how someone else has ranked an open campaign" with scenarios {
  set_time_limit(5m)
  two_worlds.run(play, worlds => {
    (ann, bo, cy) = (joined("ann"), joined("bo"), joined("cy"))
    id = launched(ann)
    rank(cy, id, [1])
    _ = worlds.secretly_either(
      owner: bo,
      outsiders: [ann, cy, signed_in("admin"), anonymous()],
      () => bo.post_call(Server.rankings.save(id, Seen.of([]), [0])),
      () => bo.post_call(Server.rankings.save(id, Seen.of([]), [2, 1, 0])),
    )

    // Passing a guess as the ranking that was seen mustn't confirm it.
    _ = cy.post_call(Server.rankings.save(id, Seen.of([0]), [0]))
    _ = ann.post_call(Server.rankings.withdraw(id, Seen.of([0])))
  })
}

test "nobody can tell the allowance of someone else's open campaign" with scenarios {
  set_time_limit(5m)
  two_worlds.run(play, worlds => {
    (ann, bo, admin) = (joined("ann"), joined("bo"), signed_in("admin"))
    id = launched(ann)
    rank(bo, id, [0])
    _ = worlds.secretly_either(
      owner: ann,
      outsiders: [copy bo, copy admin, anonymous()],
      () => ann.post_call(Server.allowances.set(id, Edit.of(0, 0))),
      () => ann.post_call(Server.allowances.set(id, Edit.of(0, 7_391))),
    )

    // Passing a guess as the allowance that was seen mustn't confirm it.
    for other in [bo, admin] {
      _ = other.post_call(Server.allowances.set(id, Edit.of(7_391, 1)))
    }
  })
}

test "after the count, nobody learns more of an allowance than the order implies" with scenarios {
  set_time_limit(5m)
  two_worlds.run(play, worlds => {
    (ann, admin) = (joined("ann"), signed_in("admin"))
    id = launched(ann, offer: lantern())
    backers = backed_by(id, eight_and_five)
    _ = worlds.secretly_either(
      owner: ann,
      outsiders: [copy backers[0], admin, anonymous()],
      () => ann.post_call(Server.allowances.set(id, Edit.of(0, 2))),
      () => ann.post_call(Server.allowances.set(id, Edit.of(0, 50))),
    )

    wait_for_the_count()
    expect order_of(id).backers == [8, 5]
  })
}

// A draft's id uses up some of the simulation's random numbers, so a later sign-in gets a different
// token. That's the only reason for the exception.
test "nobody can tell that someone has a draft" with scenarios {
  set_time_limit(5m)
  two_worlds.run(
    play,
    worlds => {
      (ann, outsiders) = (joined("ann"), [joined("bo"), signed_in("admin"), anonymous()])
      created = worlds.secretly(
        owner: ann,
        outsiders: outsiders,
        () => ann.post_call(Server.drafts.create(stove())),
      )

      id = json.decode<Text>(created.body)
      for outsider in outsiders { try_each_change(outsider, id) }
    },
    except: ["POST /_calls/account/sign_in"],
  )
}

// The test can't make up these calls' arguments.
fn try_each_change(outsider: TestClient, id: Str) {
  seen = Seen.of(DraftSeen { id, offer: stove() })
  _ = outsider.post_call(Server.drafts.update(id, Edit.of(stove(), stove())))
  _ = outsider.post_call(Server.drafts.launch(seen, Clock.now() + 1h))
  _ = outsider.post_call(Server.drafts.delete(seen))
  _ = outsider.post_call(Server.rankings.save(id, Seen.of([]), [0]))
  _ = outsider.post_call(Server.allowances.set(id, Edit.of(0, 1)))
}

// Bo gets Moss either way, but by a different route.
test "after the count, nobody learns more of a ranking than the version that it got"
    with scenarios {
  set_time_limit(5m)
  two_worlds.run(play, worlds => {
    (ann, bo, cy) = (joined("ann"), joined("bo"), joined("cy"))
    id = launched(ann)
    rank(cy, id, [1])
    _ = worlds.secretly_either(
      owner: bo,
      outsiders: [copy ann, cy, signed_in("admin"), anonymous()],
      () => bo.post_call(Server.rankings.save(id, Seen.of([]), [1])),
      () => bo.post_call(Server.rankings.save(id, Seen.of([]), [2, 1, 0])),
    )

    ann.send(Server.running.close_now(deadline_of(id)))
    expect recipients_of(ann, id).size == 2
  })
}

// Bo and Cy both get Moss. Nothing may show which of them came to it from Slate, or what either
// would have taken next.
test "a result doesn't say who made a ranking, or give a choice that the count never reached"
    with scenarios {
  set_time_limit(5m)
  two_worlds.run(play, worlds => {
    (ann, bo, cy) = (joined("ann"), joined("bo"), joined("cy"))
    id = launched(ann)
    others = backed_by(id, List.filled<List<Size>>(8, [0]))
    _ = worlds.secretly_either(
      owner: bo,
      outsiders: [copy ann, copy others[0], anonymous()],
      () => {
        rank(cy, id, [2, 1])
        bo.post_call(Server.rankings.save(id, Seen.of([]), [1, 0]))
      },
      () => {
        rank(cy, id, [1, 2, 0])
        bo.post_call(Server.rankings.save(id, Seen.of([]), [2, 1, 0]))
      },
    )

    ann.send(Server.running.close_now(deadline_of(id)))
    expect order_of(id).backers == [8, 2, 0]
  })
}

// Bo alone gets Moss, and the creator is told so. Anything that showed how Moss came by its one
// backer would spell out Bo's ranking.
test "a creator can't tell how the only backer of a version came to it" with scenarios {
  set_time_limit(5m)
  two_worlds.run(play, worlds => {
    (ann, bo) = (joined("ann"), joined("bo"))
    var offer = stove()
    offer.versions[1].minimum = 1
    id = launched(ann, offer: offer)
    _ = backed_by(id, List.filled<List<Size>>(9, [0]))
    _ = worlds.secretly_either(
      owner: bo,
      outsiders: [copy ann, anonymous()],
      () => bo.post_call(Server.rankings.save(id, Seen.of([]), [1])),
      () => bo.post_call(Server.rankings.save(id, Seen.of([]), [2, 1])),
    )

    ann.send(Server.running.close_now(deadline_of(id)))
    expect ann.send(Server.orders.get(id)).lines.map(line => line.quantity) == [9, 1]
  })
}

// Bo's ranking would have decided whether Moss was made.
test "a campaign that's called off gives nothing of its rankings away" with scenarios {
  set_time_limit(5m)
  two_worlds.run(play, worlds => {
    (ann, bo, admin) = (joined("ann"), joined("bo"), signed_in("admin"))
    id = launched(ann)
    others = backed_by(id, List.filled<List<Size>>(8, [0]) + [[1]])
    _ = worlds.secretly_either(
      owner: bo,
      outsiders: [copy ann, copy admin, copy others[8], anonymous()],
      () => bo.post_call(Server.rankings.save(id, Seen.of([]), [1])),
      () => bo.post_call(Server.rankings.save(id, Seen.of([]), [2, 0])),
    )

    admin.send(Server.running.call_off(id, "Spam"))
    expect anonymous().send(Server.campaigns.get(id)).listing.phase is :called_off(_)
  })
}

// Its words, its versions, its backers, how it ended and the reason all differ.
test "an outsider can tell nothing of a campaign that's taken down" with scenarios {
  set_time_limit(5m)
  two_worlds.run(play, worlds => {
    (eve, bo, di, admin) = (joined("eve"), joined("bo"), joined("di"), signed_in("admin"))
    id = eve.send(Server.drafts.create(stove()))
    var pills = Offer { ..stove(), title: "CHEAP PILLS", pitch: "Call 555" }
    pills.versions.truncate(2)
    _ = worlds.secretly_either(
      owner: eve,
      outsiders: [copy di, anonymous()],
      () => {
        eve.send(Server.running.close_now(launch_as(eve, id, pills)))
        admin.post_call(Server.takedowns.take_down(id, "Spam"))
      },
      () => {
        _ = launch_as(eve, id, stove())
        rank(bo, id, [2])
        admin.post_call(Server.takedowns.take_down(id, "Counterfeit"))
      },
    )

    try_each_change(di, id)
  })
}

// Rewrites a draft, and launches it.
fn launch_as(creator: TestClient, id: Str, offer: Offer) -> Seen<Deadline> {
  _ = creator.send(Server.drafts.update(id, Edit.of(stove(), offer)))
  creator.send(Server.drafts.launch(Seen.of(DraftSeen { id, offer }), Clock.now() + 1h))
  deadline_of(id, asker: creator)
}

test "taking a campaign down and putting it back shows staff no ranking" with scenarios {
  set_time_limit(5m)
  two_worlds.run(play, worlds => {
    (id, bo, admin) = (launched(joined("eve")), joined("bo"), signed_in("admin"))
    _ = worlds.secretly_either(
      owner: bo,
      outsiders: [copy admin],
      () => bo.post_call(Server.rankings.save(id, Seen.of([]), [1])),
      () => bo.post_call(Server.rankings.save(id, Seen.of([]), [2, 0])),
    )

    admin.send(Server.takedowns.take_down(id, "Spam"))
    put_it_back(admin, id, "Spam")
    admin.send(Server.takedowns.take_down(id, "Spam"))
  })
}

test "discarding tells staff nothing of what a ranking listed" with scenarios {
  set_time_limit(5m)
  two_worlds.run(play, worlds => {
    (id, fay, admin) = (launched(joined("ann")), joined("fay"), signed_in("admin"))
    _ = worlds.secretly_either(
      owner: fay,
      outsiders: [copy admin],
      () => fay.post_call(Server.rankings.save(id, Seen.of([]), [0])),
      () => fay.post_call(Server.rankings.save(id, Seen.of([]), [1, 0])),
    )

    _ = fay.send(Server.rankings.mine(id))  // She can't read it afterward.
    fay_id = id_of(admin, "fay")
    admin.send(Server.people.set_disabled(fay_id, true))
    expect admin.send(Server.people.discard_count(fay_id)) == 1
    expect admin.send(Server.people.discard_rankings(fay_id, Seen.of(2))) fails _
    admin.send(Server.people.discard_rankings(fay_id, Seen.of(1)))
  })
}

test "only staff can tell the email address of a member who backs nothing" with scenarios {
  set_time_limit(5m)
  two_worlds.run(play, worlds => {
    (admin, (bo, _)) = (signed_in("admin"), invited("bo"))
    _ = worlds.secretly_either(
      owner: admin,
      outsiders: [bo, anonymous()],
      () => admin.post_call(Server.people.invite("Ann", "ann@example.com", :member)),
      () => admin.post_call(Server.people.invite("Ann", "amy@example.com", :member)),
    )
  })
}

// What staff may use comes after `except`, so that a route that's added later is refused too.
const only_for_admins = """
  /_calls/people/* except /_calls/people/list /_calls/people/invite /_calls/people/withdraw
  /_calls/people/set_disabled /_calls/people/open_campaign_count
  /_calls/people/discard_count /_calls/people/discard_rankings
  """

// This is called for each of two users, on one server. If the test can't make an export work, it
// prints a line to add here, and a release waits for that.
fn set_up_users(name: Str) -> Customer {
  (user, signed_out, admin) = (joined(name), joined("old-{name}"), signed_in("admin"))
  expect signed_out.post("/_calls/sign_out", "").status() == 204
  ((clerk, _), (leaver, leaver_id)) =
    (invited("clerk-{name}", :staff), invited("left-{name}", :staff))
  try_each_export(user, name)
  Customer {
    people: [user],
    staff: [copy admin, copy clerk],  // They may see every user's data.
    staff_only: ["/_calls/people/*", "/_calls/takedowns/*"],
    refused: [(signed_out, "/_calls/account/my_name"), (clerk, only_for_admins)],
    leavers: [(leaver, admin.new_call(Server.people.set_disabled(leaver_id, true)))],
  }
}

// The test can't make up an offer, so this gives it a working call of each export to copy.
fn try_each_export(user: TestClient, name: Str) {
  offer = Offer { ..stove(), title: "{name}'s stove" }
  allow(user, user.send(Server.drafts.create(offer)), 2)
  spare = DraftSeen { id: user.send(Server.drafts.create(offer)), offer }
  user.send(Server.drafts.delete(Seen.of(spare)))
  user.send(Server.running.postpone(deadline_of(launched(user)), Clock.now() + 9h))
  counted = launched(user)
  for fan in ["fan-{name}", "pal-{name}"] { rank(joined(fan), counted, [1]) }
  user.send(Server.running.close_now(deadline_of(counted)))
  user.send(Server.running.call_off(launched(user), "The factory shut."))

  backed = launched(signed_in("admin"))
  rank(user, backed, [0])
  user.send(Server.rankings.withdraw(backed, Seen.of([0])))
  rank(user, backed, [2, 1])
}

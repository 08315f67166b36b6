// A campaign with more backers than could ever join in a scene.
import calls { Seen }
import tasks
import server/backend
import server/http
import server/private_rows { Private }
import server/rules
import server/saved_state
import server/scenarios { anonymous, wait }
import ../share/offer { Offer, Version, max_versions }
import ../share/ranking { Ranking }
import ./campaigns
import ./main { usual_settings }
import ./people
import ./routes
import ./running
import ./samples { allow, deadline_of, joined, launched, order_of, put_it_back, shelved, signed_in }
import ./state { Ballot, database }
import ./takedowns

// A step may not leave more than this many jobs waiting for one owner.
const crowd_size = 100_000

// Stands in for main, and has the crowd back the first campaign that's launched.
fn serve_with_crowd() -> u8 {
  with saved_state.Store = database.open(state.store_options) {
    people.add_first_admin()
    http.serve(
      "127.0.0.1",
      8090,
      routes.config(),
      routes.identify,
      backend.error_response,
      store: database.upkeep(),
      router => {
        routes.add(edit router)
        database.background(edit router, operator => back_it(operator))
      },
    )
  } catch _ {
    return 1
  }

  0
}

const hopeless_count = max_versions - 10

// With the most versions, each backer lists the hopeless ones and then one of the other ten. That's
// slow to count, since no backer stops early in their list.
fn ranking_of(number: Size, version_count: Size) -> Ranking {
  if version_count < max_versions { return [0] }
  List<Size>.filled_by(hopeless_count, version => version) + [hopeless_count + number % 10]
}

// Waits for a campaign to be launched, and returns its id.
pub fn first_campaign() -> Text {
  while database.state().campaigns.all_by(it => it.open_until).count() == 0 { _ = tasks.sleep(1s) }
  copy database.state().campaigns.all().keys()[0]
}

fn back_it(operator: saved_state.Operator) {
  id = first_campaign()
  version_count = database.state().campaigns.get(id)?.offer.versions.size else never
  for number in 0..crowd_size {
    (backer_id, ranking) = ("backer{number}", ranking_of(number, version_count))
    database.change(rules.no_caller(), (db, tx) => {
      tx.act_for(operator, backer_id)
      db.rankings.insert((id, backer_id), Private(backer_id, Ballot { ranking, email: "" }))
    })
  }
}

fn play_with_crowd(scene: fn()) {
  scenarios.run(serve_with_crowd, settings: usual_settings(), scene)
}

test "a campaign with 100,000 backers is counted at its closing time" with scenarios {
  set_time_limit(10m)
  play_with_crowd(() => {
    id = launched(joined("ann"))
    wait(1h)
    expect anonymous().send(Server.campaigns.get(id)).listing.backer_count == crowd_size
    wait(1h + 1s)
    expect order_of(id).backers == [crowd_size, 0, 0]

    // Its size doesn't put it out of staff's reach.
    admin = signed_in("admin")
    admin.send(Server.takedowns.take_down(id, "Spam"))
    expect shelved(:decided) == []
    put_it_back(admin, id, "Spam")
    expect shelved(:decided) == [id]
  })
}

test "a campaign with 100,000 backers can be closed early with ten rescues" with scenarios {
  set_time_limit(10m)
  play_with_crowd(() => {
    versions = List<Version>.filled_by(max_versions, id => {
      minimum = if id < hopeless_count { 1_000_000 } else { crowd_size / 10 + 1 }
      Version { id, name: "No. {id}", color: "#c2410c", price: 1.00, minimum }
    })

    ann = joined("ann")
    id = launched(ann, offer: Offer { title: "Lantern", versions })
    allow(ann, id, 10)
    wait(1h)
    ann.send(Server.running.close_now(deadline_of(id), stated: Seen.of(10)))
    expect order_of(id).backers
      == List<Size>.filled(hopeless_count, 0) + List<Size>.filled(10, crowd_size / 10)
  })
}

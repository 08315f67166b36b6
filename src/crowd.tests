// A campaign with more backers than could ever join in a scene.
import calls { Seen }
import server/scenarios { anonymous, wait }
import ../share/offer { Offer, Version, max_versions }
import ../share/ranking { Ranking }
import ./campaigns
import ./main { Backer, play_with_crowd }
import ./running
import ./samples { allow, deadline_of, joined, launched, order_of, put_it_back, shelved, signed_in }
import ./takedowns

// A step may not leave more than this many jobs waiting for one owner.
const crowd_size = 100_000

const hopeless_count = max_versions - 10

// With the most versions, each backer lists the hopeless ones and then one of the other ten. That's
// slow to count, since no backer stops early in their list.
fn ranking_of(number: Size, version_count: Size) -> Ranking {
  if version_count < max_versions { return [0] }
  List<Size>.filled_by(hopeless_count, version => version) + [hopeless_count + number % 10]
}

fn play_with_100_000(scene: fn()) {
  play_with_crowd(
    crowd_size,
    (number, version_count) => Backer {
      name: "backer{number}",
      email: "backer{number}@example.com",
      ranking: ranking_of(number, version_count),
    },
    scene,
  )
}

test "a campaign with 100,000 backers is counted at its closing time" with scenarios {
  set_time_limit(10m)
  play_with_100_000(() => {
    id = launched(joined("ann"))
    wait(1h)
    expect anonymous().send(Server.campaigns.get(id)).listing.backer_count == crowd_size
    wait(1h + 1s)
    expect order_of(id).backers == [crowd_size, 0, 0]

    // Its size doesn't put it out of staff's reach.
    admin = signed_in("admin")
    admin.send(Server.takedowns.take_down(id, "Spam"))
    expect shelved(:decided) == []
    put_it_back(admin, id, "Spam")
    expect shelved(:decided) == [id]
  })
}

test "a campaign with 100,000 backers can be closed early with ten rescues" with scenarios {
  set_time_limit(10m)
  play_with_100_000(() => {
    versions = List<Version>.filled_by(max_versions, id => {
      minimum = if id < hopeless_count { 1_000_000 } else { crowd_size / 10 + 1 }
      Version { id, name: "No. {id}", color: "#c2410c", price: 1.00, minimum }
    })

    ann = joined("ann")
    id = launched(ann, offer: Offer { title: "Lantern", versions })
    allow(ann, id, 10)
    wait(1h)
    ann.send(Server.running.close_now(deadline_of(id), stated: Seen.of(10)))
    expect order_of(id).backers
      == List<Size>.filled(hopeless_count, 0) + List<Size>.filled(10, crowd_size / 10)
  })
}

import calls { Seen }
import server/scenarios { anonymous, wait }
import ./campaigns
import ./drafts
import ./main { play }
import ./samples { joined, launched, rank, signed_in, stove }

with scenarios

test "a backer ranks, changes their mind and withdraws, and is only ever counted once" {
  play(() => {
    (id, bo) = (launched(joined("ann")), joined("bo"))
    rank(bo, id, [2, 0])
    rank(bo, id, [1])
    expect bo.send(Server.rankings.mine(id)) == [1]
    expect anonymous().send(Server.campaigns.get(id)).listing.backer_count == 1
    bo.send(Server.rankings.withdraw(id, Seen.of([1])))
    expect bo.send(Server.rankings.mine(id)) == []
    expect anonymous().send(Server.campaigns.get(id)).listing.backer_count == 0
  })
}

test "nobody is sent someone else's ranking" {
  play(() => {
    (ann, bo) = (joined("ann"), joined("bo"))
    id = launched(ann)
    rank(bo, id, [2, 0])
    for other in [ann, joined("cy"), signed_in("admin"), anonymous()] {
      expect other.send(Server.rankings.mine(id)) == []
    }
  })
}

test "a ranking has to list the campaign's own versions, once each" {
  play(() => {
    (id, bo) = (launched(joined("ann")), joined("bo"))
    expect rank(bo, id, [0, 3]) fails e and e.message.contains("isn't one of this campaign's")
    for choices in ["[]", "[1,0,1]"] {
      reply =
        bo.post("/_calls/rankings/save", "\{\"id\":\"{id}\",\"seen\":[],\"ranking\":{choices}}")
      expect reply.contains("Rank at least one version, and none twice.")
    }

    expect bo.send(Server.rankings.mine(id)) == []
  })
}

test "a creator can't back their own campaign, and nobody can back a draft" {
  play(() => {
    ann = joined("ann")
    expect rank(ann, launched(ann), [0]) fails e and e.message.contains("your own campaign")
    draft = ann.send(Server.drafts.create(stove()))
    expect rank(joined("bo"), draft, [0]) fails e and e.kind is :not_found
    expect rank(anonymous(), launched(ann), [0]) fails e and e.kind is :signed_out
  })
}

test "rankings lock at the closing time" {
  play(() => {
    (id, bo, cy) = (launched(joined("ann")), joined("bo"), joined("cy"))
    wait(119m)
    rank(bo, id, [0])
    wait(1m)
    expect rank(bo, id, [1]) fails e and e.message.contains("has closed")
    expect rank(cy, id, [1]) fails e and e.message.contains("has closed")
    expect bo.send(Server.rankings.withdraw(id, Seen.of([0]))) fails e
      and e.message.contains("has closed")
    expect bo.send(Server.rankings.mine(id)) == [0]
  })
}

test "a screen that's out of date can't replace or withdraw a newer ranking" {
  play(() => {
    (id, bo) = (launched(joined("ann")), joined("bo"))
    rank(bo, id, [2, 0])
    expect bo.send(Server.rankings.save(id, Seen.of([0]), [1])) fails e
      and e.message.contains("somewhere else")
    expect bo.send(Server.rankings.withdraw(id, Seen.of([0]))) fails e
      and e.message.contains("somewhere else")
  })
}

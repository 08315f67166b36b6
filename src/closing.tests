import calls { Seen }
import tasks
import server/scenarios { anonymous, kill, start, wait }
import ../share/count
import ./campaigns
import ./main { play }
import ./people
import ./rankings
import ./samples {
  backed_by, invited, joined, launched, order_of, rank, signed_in, wait_for_the_count,
}

with scenarios

test "a campaign is counted at its closing time, from its own rankings as they were then" {
  play(() => {
    ann = joined("ann")
    (id, other) = (launched(ann), launched(ann, open_for: 3h))
    backers = backed_by(id, [[0], [0, 1], [1], [2, 0], [1]])
    rank(backers[4], id, [2])
    rank(backers[4], other, [1])
    wait(119m)
    expect ann.send(Server.campaigns.get(id)).listing.phase is :open(_)
    wait(1m)
    expect order_of(id) == count.Tally { standing: [0], backers: [3, 0, 0] }
    expect ann.send(Server.campaigns.get(other)).listing.phase is :open(_)
  })
}

test "a campaign whose time came while the server was down is counted when it starts" {
  play(() => {
    id = launched(joined("ann"))
    backers = backed_by(id, [[1], [1]])
    kill()
    wait(24h)
    start([])
    expect rank(backers[0], id, [0]) fails e and e.message.contains("has closed")
    wait(5s)
    expect order_of(id).backers == [0, 2, 0]
  })
}

test "the ranking of someone whose account is disabled still counts" {
  play(() => {
    (id, (bo, bo_id)) = (launched(joined("ann")), invited("bo"))
    rank(bo, id, [1])
    _ = backed_by(id, [[1]])
    signed_in("admin").send(Server.people.set_disabled(bo_id, true))
    wait_for_the_count()
    expect order_of(id).backers == [0, 2, 0]
  })
}

test "of backers who save as it closes, just those who were told yes are counted" {
  play(() => {
    simulate(only: [], () => {
      backers = ["bo", "cy", "di", "ed", "flo", "gus"].map(name => joined(name))
      id = launched(joined("ann"), open_for: 10s)
      :open(closes_at) = anonymous().send(Server.campaigns.get(id)).listing.phase else never
      replies = tasks.map_index(backers.size, i => {
        wait(closes_at - Clock.now() + [-3s, -2s, -1ms, 0s, 1ms, 1s][i])
        backers[i].post_call(Server.rankings.save(id, Seen.of([]), [1]))
      })

      wait(5s)
      accepted = replies.count(reply => reply.status() == 200)
      expect 2 <= accepted <= 3 and order_of(id).backers == [0, accepted, 0]
    })
  })
}

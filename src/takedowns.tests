import server/scenarios { anonymous }
import ../share/offer { Offer }
import ./account { joined, signed_in }
import ./campaigns
import ./main { play }
import ./running { deadline_of }
import ./samples { launched, shelved, stove }

with scenarios

test "staff can take down spam that was closed at once" {
  play(() => {
    eve = joined("eve")
    id = launched(eve, offer: Offer { ..stove(), title: "CHEAP PILLS call 555" })
    eve.send(Server.running.close_now(deadline_of(id)))
    _ = signed_in("admin")
      .post("/_calls/takedowns/take_down", "\{\"id\":\"{id}\",\"reason\":\"Spam\"}")
    expect shelved(:decided) == []
    expect not anonymous().post_call(Server.campaigns.get(id)).contains("PILLS")
  })
}

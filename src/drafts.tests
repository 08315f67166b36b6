import server/scenarios { anonymous, kill, start }
import ./account { joined }
import ./main { play }
import ./samples { stove }

with scenarios

test "a draft is created once, even if it's sent again after the server is killed" {
  play(() => {
    ann = joined("ann")
    same_call = ann.with_header("idempotency-key", "k1")
    id = same_call.send(Server.drafts.create(stove()))
    kill()
    start([])
    expect same_call.send(Server.drafts.create(stove())) == id
    expect ann.send(Server.drafts.titles()) == ["Trail stove"]
    expect anonymous().send(Server.drafts.create(stove())) fails e and e.kind is :signed_out
  })
}

test "two versions can't have names that look alike" {
  play(() => {
    var twins = stove()
    twins.versions[2].name = each("Ember", " EMBER ")
    expect joined("ann").send(Server.drafts.create(twins)) fails e
      and e.message == "Another version has this name."
  })
}

import server/scenarios { checkpoint, kill, last_as_reply, start, wait }
import ../share/offer { Offer }
import ./main { play }
import ./running
import ./samples {
  backed_by, deadline_of, joined, launched, only_mail_to, stove, wait_for_the_count,
}

with scenarios

test "each backer is told their own result, and the creator the size of the order" {
  play(() => {
    id = launched(joined("ann"))
    _ = (backed_by(id, [[2, 1], [1], [0]]), joined("bo"))
    since = checkpoint()
    wait_for_the_count()
    wait(1m)
    moved = only_mail_to("backer0", since)
    expect moved.starts_with("You're getting Moss.") and not moved.contains("Slate")
    expect moved.contains("https://app.example/campaigns/{id}")
    expect only_mail_to("backer2", since).starts_with("None of your choices is being made.")
    expect only_mail_to("ann", since).starts_with("Your factory order is ready, for 2 units.")
    expect since.outgoing_calls("MAIL bo@example.com").is_empty()
  })
}

test "backers are told why a campaign was called off, whatever its title has in it" {
  play(() => {
    ann = joined("ann")
    title = each("Stove", "Stove\r\nBcc: mal@example.com", "Réchaud\u{0}\u{85} 🔥")
    id = launched(ann, offer: Offer { ..stove(), title })
    _ = backed_by(id, [[1]])
    since = checkpoint()
    ann.send(Server.running.call_off(id, "The factory shut."))
    wait(1m)
    expect only_mail_to("backer0", since).contains("The factory shut.")
    expect since.outgoing_calls("MAIL mal@example.com").is_empty()
  })
}

test "the mail still goes if the server is killed just after the count" {
  play(() => {
    ann = joined("ann")
    id = launched(ann)
    _ = backed_by(id, [[1], [1]])
    since = checkpoint()
    ann.send(Server.running.close_now(deadline_of(id)))
    kill()
    start([])
    wait(5m)
    expect last_as_reply(since.outgoing_calls("MAIL backer1@example.com")).body.contains("Moss")
  })
}

test "each backer gets one mail, however many batches that takes" {
  set_time_limit(5m)
  play(() => {
    ann = joined("ann")
    id = launched(ann)
    backers = backed_by(id, List.filled<List<Size>>(2 * batch_size + 1, [1]))
    since = checkpoint()
    ann.send(Server.running.close_now(deadline_of(id)))
    wait(5m)
    for number in 0..backers.size {
      expect only_mail_to("backer{number}", since).starts_with("You're getting Moss.")
    }
  })
}

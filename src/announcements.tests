import server/scenarios { Checkpoint, TestClient, checkpoint, kill, last_as_reply, start, wait }
import ../share/offer { Offer }
import ./backers { batch_size }
import ./main { play }
import ./running
import ./samples {
  backed_by, deadline_of, joined, lantern_with_minimums, launched, only_mail_to, rank, signed_in,
  stove, wait_for_the_count,
}

with scenarios

test "each backer is told their own result, and the creator the size of the order" {
  play(() => {
    id = launched(joined("ann"))
    _ = (backed_by(id, [[2, 1], [1], [0]]), joined("bo"))
    since = checkpoint()
    wait_for_the_count()
    wait(1m)
    moved = only_mail_to("backer0", since)
    expect moved.starts_with("You're getting Moss.") and not moved.contains("Slate")
    expect moved.contains("https://app.example/campaigns/{id}")
    expect only_mail_to("backer2", since).starts_with("None of your choices is being made.")
    expect only_mail_to("ann", since).starts_with("Your factory order is ready, for 2 units.")
    expect since.outgoing_calls("MAIL bo@example.com").is_empty()
  })
}

test "backers are told why a campaign was called off, whatever its title has in it" {
  play(() => {
    ann = joined("ann")
    title = each("Stove", "Stove\r\nBcc: mal@example.com", "Réchaud\u{0}\u{85} 🔥")
    id = launched(ann, offer: Offer { ..stove(), title })
    _ = backed_by(id, [[1]])
    since = checkpoint()
    ann.send(Server.running.call_off(id, "The factory shut."))
    wait(1m)
    expect only_mail_to("backer0", since).contains("The factory shut.")
    expect since.outgoing_calls("MAIL mal@example.com").is_empty()
  })
}

// Returns the id of Ann's campaign, which Bo alone can't get made.
fn backed_only_by_bo(ann: TestClient) -> Text {
  id = launched(ann, offer: lantern_with_minimums(3, 3))
  rank(joined("bo"), id, [0, 1])
  id
}

fn subject_for(name: Str, since: Checkpoint) -> Text {
  last_as_reply(since.outgoing_calls("MAIL {name}@example.com")).header("subject")
}

test "if nothing is made, the mail says so and each spreadsheet has only its heading" {
  play(() => {
    ann = joined("ann")
    (id, since) = (backed_only_by_bo(ann), checkpoint())
    ann.send(Server.running.close_now(deadline_of(id)))
    wait(1m)
    for name in ["ann", "bo"] { expect subject_for(name, since) == "Lantern has closed" }
    expect only_mail_to("ann", since)
      .starts_with("No version reached its minimum, so there's nothing to order.")
    expect only_mail_to("bo", since).starts_with("None of your choices is being made.")
    expect ann.get("/downloads/{id}/order.csv").body
      == "\u{feff}Product,Version,Details,Minimum,Quantity\r\n"
    expect ann.get("/downloads/{id}/backers.csv").body == "\u{feff}Name,Email,Version\r\n"
  })
}

test "when staff call a campaign off, its creator and its backer each get one mail with the reason" {
  play(() => {
    (id, since) = (backed_only_by_bo(joined("ann")), checkpoint())
    signed_in("admin").send(Server.running.call_off(id, "Spam"))
    wait_for_the_count()
    wait(1m)
    for name in ["ann", "bo"] {
      expect subject_for(name, since) == "Lantern has been called off"
      expect only_mail_to(name, since)
        .starts_with("No version will be made. The reason given was:\n\nSpam\n")
    }
  })
}

test "the mail still goes if the server is killed just after the count" {
  play(() => {
    ann = joined("ann")
    id = launched(ann)
    _ = backed_by(id, [[1], [1]])
    since = checkpoint()
    ann.send(Server.running.close_now(deadline_of(id)))
    kill()
    start([])
    wait(5m)
    expect last_as_reply(since.outgoing_calls("MAIL backer1@example.com")).body.contains("Moss")
  })
}

test "each backer gets one mail, however many batches that takes" {
  set_time_limit(5m)
  play(() => {
    ann = joined("ann")
    id = launched(ann)
    crowd = backed_by(id, List.filled<List<Size>>(2 * batch_size + 1, [1]))
    since = checkpoint()
    ann.send(Server.running.close_now(deadline_of(id)))
    wait(5m)
    for number in 0..crowd.size {
      expect only_mail_to("backer{number}", since).starts_with("You're getting Moss.")
    }
  })
}

// Mail about a count or a call-off that the relay refuses. A scene's own relay can't be given words
// to refuse with, and those are what a sender goes by, so this file has another.
import net
import streams
import tasks
import server/scenarios { TestClient, anonymous, checkpoint, day, kill, start, wait }
import ./account
import ./main { usual_settings }
import ./running
import ./samples { backed_by, deadline_of, joined, launched, rank }

// ## The relay

// The relay can refuse a mail when it's given the address, or once it has all of the message.
type Stage = address | message

// It refuses each address that starts with `to`.
data Refusal { answer: Text, to: Text = "", stage: Stage = :address }

data Try { to: Text, at: Moment, is_accepted: Bool }

type Postbox { refusal: Refusal? = none, delay: Duration = 0s, tries: List<Try> = [] }

shared port Relay = Postbox { refuse, slow_down, delay_now, answer, tries_for }

fn Postbox.refuse(edit self, refusal: Refusal?) { @refusal = refusal }
fn Postbox.slow_down(edit self, delay: Duration) { @delay = delay }
fn Postbox.delay_now(self) -> Duration { @delay }

fn Postbox.answer(edit self, stage: Stage, to: Text, at: Moment) -> Text {
  if @refusal is some(it) and it.stage == stage and to.starts_with(it.to) {
    @tries.push(Try { to, at, is_accepted: false })
    return it.answer
  }

  if stage is :message { @tries.push(Try { to, at, is_accepted: true }) }
  "250 OK"
}

fn Postbox.tries_for(self, name: Text) -> List<Try> { @tries.filter(it => it.to == name) }

fn talk(client: net.Conn) {
  var lines = streams.LineReader.new(10_000), to = ""
  client.add("220 Hello\r\n")
  while client.next_line(edit lines) {
    line = lines.line().utf8_lossy()
    answer = match line.first_bytes(4) {
      "RCPT" => {
        to = Text((line.cut('<').1 else "").cut('@').0)
        Relay.answer(:address, to, Clock.now())
      }
      "DATA" => {
        client.add("354 Go on\r\n")
        while client.next_line(edit lines) and lines.line() != "." {}
        _ = tasks.sleep(Relay.delay_now())
        Relay.answer(:message, to, Clock.now())
      }
      "QUIT" => "221 Bye"
      else => "250 OK"
    }

    client.add("{answer}\r\n")
  }
}

fn serve_relay() {
  listener = net.listen("127.0.0.1", 2525) catch _ { panic("the relay's port is taken") }
  tasks.workers(max_tasks: 50, () => listener.next_client(), client => talk(client) catch _ {})
}

with scenarios, Relay = Postbox {}

// Bo and Cy back Ann's campaign, as do `others` more. The server then starts on this file's relay.
fn play_with_relay(others: Size = 0, scene: fn(TestClient, Text)) {
  scenarios.run(main.main, settings: usual_settings(), beside: serve_relay, () => {
    ann = joined("ann")
    id = launched(ann)
    for name in ["bo", "cy"] { rank(joined(name), id, [1]) }
    _ = backed_by(id, List.filled<List<Size>>(others, [1]))
    kill()
    start(["SMTP=127.0.0.1:2525"])
    scene(ann, id)
  })
}

fn end_it(ann: TestClient, id: Str, is_called_off: Bool = false) {
  if is_called_off {
    ann.send(Server.running.call_off(id, "The factory shut."))
  } else {
    ann.send(Server.running.close_now(deadline_of(id)))
  }
}

fn copies_for(name: Str) -> Int { Relay.tries_for(name).count(it => it.is_accepted) }

// ## The tests

test "mail that's refused for two days goes once the relay recovers, even after a restart" {
  set_time_limit(5m)
  play_with_relay((ann, id) => {
    answer = each("550 Daily message limit reached", "552 5.2.2 Mailbox full")
    Relay.refuse(Refusal { answer })
    end_it(ann, id, is_called_off: each(false, true))
    wait(day)
    kill()
    start([])
    wait(day)
    Relay.refuse(none)
    wait(day)
    for name in ["ann", "bo", "cy"] { expect copies_for(name) == 1 }
  })
}

test "mail to an address that's always refused holds up no other, and is given up after a week" {
  set_time_limit(5m)
  play_with_relay((ann, id) => {
    Relay.refuse(Refusal { answer: "550 5.1.1 No such user", to: "bo" })
    since = checkpoint()
    end_it(ann, id)
    wait(2s)
    anonymous().send(Server.account.join("di", "di@example.com", "a-password", none))
    wait(2s)
    for name in ["ann", "cy", "di"] { expect copies_for(name) == 1 }
    wait(59m)
    expect Relay.tries_for("bo").size > 1

    wait(6 * day)
    before_seventh = Relay.tries_for("bo").size
    wait(22h)
    expect Relay.tries_for("bo").size > before_seventh
      and not since.was_logged("mail_retries has given up")
    wait(2 * day)
    before_tenth = Relay.tries_for("bo").size
    wait(2 * day)
    expect Relay.tries_for("bo").size == before_tenth
      and since.was_logged("mail_retries has given up")
  })
}

type Code = Int where 400 <= it <= 599

table Words   | text: Str {
  none_at_all | ""
  no_user     | "5.1.1 No such user"
  full        | "5.2.2 Mailbox full"
  too_large   | "5.3.4 Message too large"
  quota       | "5.4.5 Daily sending quota exceeded"
  spam        | "5.7.1 Rejected as spam"
  log_in      | "5.7.0 Authentication required"
  closing     | "4.3.2 Shutting down"
  later       | "4.7.1 Greylisted, try again later"
}

test "whatever the answer, it's tried within an hour and then daily, for seven days" (
  code: Code,
  words: Words,
  stage: Stage,
  restart_hour: u8,
) {
  set_time_limit(5m)
  play_with_relay((ann, id) => {
    Relay.refuse(Refusal { answer: "{code} {words.text}", to: "bo", stage })
    since = checkpoint()
    end_it(ann, id)
    wait(2s)
    expect copies_for("ann") == 1 and copies_for("cy") == 1
    wait(1h)
    wait(1h * Int(restart_hour))
    kill()
    start([])
    wait(11 * day - 1h * Int(restart_hour))
    times = Relay.tries_for("bo").map(it => it.at)
    expect times.size > 1 and times[1] - times[0] <= 1h
    for number in 1..times.size { expect times[number] - times[number - 1] <= day }
    expect 7 * day <= times[times.size - 1] - times[0] <= 8 * day
    expect since.was_logged("mail_retries has given up")
  })
}

test "however much mail is waiting, another campaign's goes at once" {
  set_time_limit(5m)
  play_with_relay(others: 30, (ann, id) => {
    answer = each("421 4.7.0 Try later", "451 4.7.1 Greylisted", "550 5.4.5 Over quota")
    Relay.refuse(Refusal { answer, to: "backer" })
    end_it(ann, id)
    wait(each(2s, 20s, 5m))
    end_it(ann, launched(ann), is_called_off: true)
    wait(2s)
    expect copies_for("ann") == 2 and copies_for("cy") == 1
  })
}

// A real relay can take hours over the largest campaign.
test "a refused mail is tried again within an hour, even if its campaign's other mail takes longer" {
  set_time_limit(5m)
  play_with_relay(others: 100, (ann, id) => {
    Relay.slow_down(9m)
    Relay.refuse(Refusal { answer: "451 4.7.1 Greylisted", to: "ann" })
    end_it(ann, id)
    wait(1h)
    expect List.filled_by(100, number => copies_for("backer{number}")).has(0)
    expect Relay.tries_for("ann").size > 1
  })
}

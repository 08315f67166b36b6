// Plays generated steps against both the server and a plain model of NOTES.md. The proved rules
// would all hold of a server that refused everything, so this also expects each fair step to work.
import calls { Edit, Seen }
import test_tabs { css }
import server/scenarios { Checkpoint, TestClient, anonymous, checkpoint, kill, start, wait }
import ../share/ranking { Ranking }
import ../share/rescue { rescue_by_hand }
import ./allowances
import ./campaigns
import ./main { play }
import ./orders
import ./people
import ./rankings
import ./running { Deadline }
import ./samples {
  deadline_of, id_of, joined, launched, only_mail_to, recipients_of, sheet_rows, shelved, signed_in,
  stove,
}
import ./state { Takedown }
import ./takedowns

type Person = ann | bo | cy | di
type Choice = Int where 0 <= it <= 2

type Step =
  | rank(Person, first: Choice, then: [Choice; 2])
  | withdraw(Person)
  | allow(Person, spares: Choice)
  | postpone(Person)
  | close_now(Person)
  | call_off(Person)
  | disable_for_an_hour(Person)
  | discard(Person, disables_first: Bool)
  | take_down
  | put_back
  | wait_an_hour
  | crash

type Steps = List<Step> where it.size <= 10
type Fate = open | counted | called_off

const minimums: List<Size> = [2, 1, 2]

// Ann is the creator. `rankings` is by person, and is empty for someone who isn't a backer.
data Model {
  rankings: List<List<Size>>,
  closes_at: Moment,
  allowance: Int = 0,
  fate: Fate = :open,
  is_taken_down: Bool = false,
}

fn ranking_of(first: Choice, then: [Choice]) -> Ranking {
  var ranking: List<Size> = [first]
  for choice in then {
    if not ranking.has(choice) { ranking.push(choice) }
  }

  ranking
}

// Takes the step on both, and expects them to agree on whether it's allowed.
fn take_step(edit model: Model, step: Step, edit people: List<TestClient>, id: Str) {
  is_open = model.fate is :open
  deadline = Seen.of(Deadline { id, closes_at: model.closes_at })
  match step {
    :rank(who, first, then) => {
      (seen, ranking) = (Seen.of(model.rankings[Int(who)]), ranking_of(first, then))
      reply = people[Int(who)].post_call(Server.rankings.save(id, seen, ranking))
      if is_accepted(reply, is_open and who is not :ann) { model.rankings[Int(who)] = ranking }
    }
    :withdraw(who) => {
      reply =
        people[Int(who)].post_call(Server.rankings.withdraw(id, Seen.of(model.rankings[Int(who)])))
      if is_accepted(reply, is_open and who is not :ann) { model.rankings[Int(who)].clear() }
    }
    :allow(who, spares) => {
      reply =
        people[Int(who)].post_call(Server.allowances.set(id, Edit.of(model.allowance, spares)))
      if is_accepted(reply, is_open and who is :ann) { model.allowance = spares }
    }
    :postpone(who) => {
      reply = people[Int(who)].post_call(Server.running.postpone(deadline, model.closes_at + 1h))
      if is_accepted(reply, is_open and who is :ann) { model.closes_at += 1h }
    }
    :close_now(who) => {
      reply = people[Int(who)].post_call(
        Server.running.close_now(deadline, stated: Seen.of(model.allowance))
      )
      if is_accepted(reply, is_open and who is :ann) { model.fate = :counted }
    }
    :call_off(who) => {
      reply = people[Int(who)].post_call(Server.running.call_off(id, "The factory shut."))
      if is_accepted(reply, is_open and who is :ann) { model.fate = :called_off }
    }
    :disable_for_an_hour(who) => {
      admin = signed_in("admin")
      admin.send(Server.people.set_disabled(id_of(admin, who.name), true))
      if is_open and who is :ann { model.fate = :called_off }
      take_step(edit model, :wait_an_hour, edit people, id)
      admin.send(Server.people.set_disabled(id_of(admin, who.name), false))
      people[Int(who)] = signed_in(who.name)
    }
    :discard(who, disables_first) => {
      admin = signed_in("admin")
      account_id = id_of(admin, who.name)
      going = if is_open and not model.rankings[Int(who)].is_empty() { 1 } else { 0 }
      if disables_first {
        admin.send(Server.people.set_disabled(account_id, true))
        if is_open and who is :ann { model.fate = :called_off }
        expect admin.send(Server.people.discard_count(account_id)) == going
      }

      reply = admin.post_call(Server.people.discard_rankings(account_id, Seen.of(going)))
      if is_accepted(reply, disables_first) {
        if is_open { model.rankings[Int(who)].clear() }
        admin.send(Server.people.set_disabled(account_id, false))
        people[Int(who)] = signed_in(who.name)
      }
    }
    :take_down => {
      reply = signed_in("admin").post_call(Server.takedowns.take_down(id, "Spam"))
      if is_accepted(reply, not model.is_taken_down) { model.is_taken_down = true }
      if is_open { model.fate = :called_off }
    }
    :put_back => {
      seen = Seen.of(Takedown { reason: "Spam" })
      reply = signed_in("admin").post_call(Server.takedowns.put_back(id, seen))
      if is_accepted(reply, model.is_taken_down) { model.is_taken_down = false }
    }
    :wait_an_hour => {
      wait(1h)
      if is_open and model.closes_at <= Clock.now() { model.fate = :counted }
    }
    :crash => {
      kill()
      start([])
    }
  }
}

fn is_accepted(reply: scenarios.Reply, is_fair: Bool) -> Bool {
  expect reply.status() == if is_fair { 200 } else { 403 }
  is_fair
}

fn expect_who_sees_it(model: Model, people: [TestClient], id: Str) {
  is_public = not model.is_taken_down
  expect shelved(:open).has(id) == (is_public and model.fate is :open)
  expect shelved(:decided).has(id) == (is_public and model.fate is :counted)
  _ = is_accepted(anonymous().post_call(Server.campaigns.get(id)), is_public)
  for who in Person.all {
    may_see = is_public or who is :ann or not model.rankings[Int(who)].is_empty()
    if is_accepted(people[Int(who)].post_call(Server.campaigns.get(id)), may_see) {
      shown = people[Int(who)].send(Server.campaigns.get(id)).allowance
      expect if who is :ann { shown == model.allowance } else { shown is none }
    }
  }
}

fn expect_the_order(model: Model, people: [TestClient], id: Str, since: Checkpoint) {
  piles = rescue_by_hand(minimums, model.rankings, model.allowance)
  var lines = List<(Text, Int)>(), recipients = List<(Text, Text)>()
  for position, version in stove().versions {
    backers = piles[position].size
    if backers > 0 { lines.push((version.name, max(backers, minimums[position]))) }
    for who in Person.all {
      if piles[position].has(model.rankings[Int(who)]) { recipients.push((who.name, version.name)) }
    }
  }

  creator = people[0]
  order = creator.send(Server.orders.get(id))
  expect order.lines.map(line => (Text(line.version.name), line.quantity)) == lines
  expect recipients_of(creator, id).map(it => (copy it.name, copy it.version)).sorted()
    == recipients.sorted()
  expect order.lines.sum(line => line.spares) == lines.sum(line => line.1) - recipients.size
  expect sheet_rows(creator, id, "order.csv").map(row => cells_at(row, 1, 4))
    == lines.map(((name, quantity)) => (copy name, "{quantity}"))
  expect sheet_rows(creator, id, "backers.csv").map(row => cells_at(row, 0, 2)).sorted()
    == recipients.sorted()

  for who in Person.all {
    if model.rankings[Int(who)].is_empty() {
      expect who is :ann or since.outgoing_calls("MAIL {who.name}@example.com").is_empty()
      continue
    }

    theirs = recipients.first_where(it => it.0 == who.name)
    news = theirs.map(it => "You're getting {it.1}") else "None of your choices is being made"
    expect only_mail_to(who.name, since).starts_with("{news}.")
    expect people[Int(who)].open_tab("/backing").texts(css(".stake")) == [news]
  }
}

fn cells_at(row: Str, first: Size, second: Size) -> (Text, Text) {
  cells = row.split(',').list()
  (Text(cells[first]), Text(cells[second]))
}

test "the server agrees with a plain model" (
  opening: [[Choice; 3]; 3],
  allowance: Choice,
  steps: Steps,
) with scenarios, test_tabs {
  set_time_limit(5m)
  play(() => {
    var people = Person.all.map(who => joined(who.name))
    since = checkpoint()
    var offer = stove()
    for position, minimum in minimums { offer.versions[position].minimum = minimum }
    id = launched(people[0], offer: offer, open_for: 90m)
    var model = Model {
      rankings: people.map(_ => List<Size>()),
      closes_at: deadline_of(id).value.closes_at,
    }

    // Few generated runs would have enough backers, or an allowance, without these.
    for number, choices in opening {
      take_step(
        edit model,
        :rank(Person.all[number + 1], choices[0], [choices[1], choices[2]]),
        edit people,
        id,
      )
    }

    take_step(edit model, :allow(:ann, allowance), edit people, id)
    for step in steps {
      take_step(edit model, step, edit people, id)
      expect_who_sees_it(model, people, id)
      for number, person in people {
        expect person.send(Server.rankings.mine(id)) == model.rankings[number]
      }
    }

    while model.fate is :open { take_step(edit model, :wait_an_hour, edit people, id) }
    asker = if model.is_taken_down { signed_in("admin") } else { anonymous() }
    listing = asker.send(Server.campaigns.get(id)).listing
    expect listing.backer_count == model.rankings.count(ranking => not ranking.is_empty())
    expect (listing.phase is :called_off(_)) == (model.fate is :called_off)
    if model.fate is :counted {
      wait(5m)  // for the mail
      expect_the_order(model, people, id, since)
    }
  })
}

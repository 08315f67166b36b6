// These tests break each rule in `State.rules` on purpose. The mutations never do, so nothing else
// would notice if a rule were weakened or removed.
import ../share/count { Tally }
import ./samples { stove }

const closing_time = Moment.epoch() + 2h
const in_time = closing_time - 1ms
const called_off = Stage.called_off(CallOff { at: in_time, reason: "Spam", is_by_staff: true })

// Ann has a campaign at each stage, whose id is the stage's name. Bo and Di back the open one,
// whose allowance is 1. She has another that's open, where they both want only Moss, and one that's
// taken down.
fn sample_state() -> State {
  var sample = State {}
  sample.campaigns.insert("draft", anns(:draft))
  sample.campaigns.insert("open", anns(:open(closing_time)))
  sample.campaigns.insert("decided", decided([], [0, 0, 0]))
  sample.campaigns.insert("taken down", taken_down(anns(called_off)))
  put_ranking(edit sample, "open", "bo", [1, 0])
  put_ranking(edit sample, "open", "di", [2, 1])
  put_allowance(edit sample, "open", 1)
  sample.campaigns.insert("2 for Moss", anns(:open(closing_time)))
  for backer in ["bo", "di"] { put_ranking(edit sample, "2 for Moss", backer, [1]) }

  sample
}

fn put_ranking(edit db: State, id: Str, backer: Str, ranking: Ranking) {
  db.rankings.put((id, backer), Private(backer, Ballot { ranking, email: "" }))
}

fn anns(stage: Stage) -> Campaign { Campaign { creator_id: "ann", offer: stove(), stage } }

fn decided(made: List<Size>, units: List<Size>) -> Campaign {
  order = Tally { standing: made, backers: units }
  anns(:decided(Decision { closed_at: closing_time, order }))
}

// Returns whether the rules let `user_id` make this edit to the sample.
fn is_allowed(
  user_id: Str,
  role: Role = :member,
  now: Moment = in_time,
  make_edit: fn(edit State),
) -> Bool {
  before = sample_state()
  var after = copy before, tx = saved_state.fake_tx(user_id, now, role.rank())
  make_edit(edit after)
  saved_state.run_rules(before, after, edit tx)
  tx.broken_rule is none
}

test "only staff can set someone else's name" {
  expect is_allowed("ann", db => db.names.put("ann", "Ann"))
  expect not is_allowed("bo", db => db.names.put("ann", "Ann"))
  expect is_allowed("bo", role: :staff, db => db.names.put("ann", "Ann"))
}

test "an invitation belongs to the staff who sent it" {
  (user, role) = (each("sam", "bo"), each(Role.member, Role.staff))
  allowed = is_allowed(user, role: role, db => db.invited.put("ida", Invited { sender_id: "sam" }))
  expect allowed == (user == "sam" and role is :staff)
}

test "only its creator can change a campaign" {
  user = each("ann", "bo", "")
  expect is_allowed(user, db => db.campaigns.put("new", anns(:draft))) == (user == "ann")
  expect is_allowed(user, db => db.campaigns.remove("draft")) == (user == "ann")
  expect is_allowed(user, db => db.campaigns.put("draft", anns(:open(closing_time))))
    == (user == "ann")
  bos = Campaign { ..anns(:draft), creator_id: "bo" }
  expect not is_allowed(user, db => db.campaigns.put("draft", bos))
}

test "nobody adds more than their share of campaigns" {
  added = each(500, 501)
  bos = Campaign { ..anns(:draft), creator_id: "bo" }
  allowed = is_allowed("bo", db => {
    for number in 0..added { db.campaigns.insert("{number}", bos) }
  })

  expect allowed == (added == 500)
}

test "what's offered never changes after launch" {
  id = each("draft", "open")
  lowered = is_allowed("ann", db => {
    _ = db.campaigns.update(id, campaign => { campaign.offer.versions[0].minimum = 1 })
  })

  expect lowered == (id == "draft")
  expect not is_allowed("ann", db => db.campaigns.remove("open"))
}

test "a campaign goes through its stages in order" {
  expect not is_allowed("ann", db => db.campaigns.put("draft", anns(:open(in_time))))
  expect not is_allowed("ann", db => db.campaigns.put("open", anns(:draft)))
  expect not is_allowed("ann", db => db.campaigns.put("draft", decided([], [0, 0, 0])))
  expect not is_allowed("ann", db => db.campaigns.put("decided", anns(:open(closing_time))))
}

test "only its backer can change a ranking" {
  (user, role) = (each("ann", "bo", "cy", ""), each(Role.member, Role.admin))
  expect is_allowed(user, role: role, db => put_ranking(edit db, "open", "bo", [2]))
    == (user == "bo")
  expect is_allowed(user, role: role, db => db.rankings.remove(("open", "bo"))) == (user == "bo")
  cys = Private("cy", Ballot { ranking: [2], email: "" })
  expect not is_allowed(user, db => db.rankings.put(("open", "bo"), cys))
}

test "rankings lock at closing, and a creator has none" {
  expect not is_allowed("bo", now: closing_time, db => put_ranking(edit db, "open", "bo", [2]))
  expect not is_allowed("bo", now: closing_time, db => db.rankings.remove(("open", "bo")))
  expect not is_allowed("cy", now: closing_time, db => put_ranking(edit db, "open", "cy", [2]))
  expect not is_allowed(
    "bo",
    db => put_ranking(edit db, each("draft", "decided", "missing"), "bo", [2]),
  )
  expect not is_allowed("ann", db => put_ranking(edit db, "open", "ann", [2]))
}

// As `is_allowed`, once a new account backs the campaigns that are open, counted and taken down.
// The edit is given that account's id.
fn may_do_to_account(
  user_id: Str,
  role: Role,
  its_role: Role = :member,
  is_disabled: Bool = true,
  now: Moment = in_time,
  make_edit: fn(edit State, Str),
) -> Bool {
  var before = sample_state(), tx = saved_state.fake_tx(user_id, now, role.rank())
  id = copy members.add_account(edit tx, "fay@example.com", members.no_password(), database).id
  members.set_role(edit tx, id, its_role.rank(), members.allowed_by_app(), database)
  if is_disabled {
    members.disable(edit tx, id, members.allowed_by_app(), database)
  }

  for campaign_id in ["open", "decided", "taken down"] {
    put_ranking(edit before, campaign_id, id, [0])
  }

  var after = copy before
  make_edit(edit after, id)
  saved_state.run_rules(before, after, edit tx)
  tx.broken_rule is none
}

test "staff can discard the ranking of a disabled account that they may enable" {
  (role, its_role) =
    (each(Role.member, Role.staff, Role.admin), each(Role.member, Role.staff, Role.admin))
  (user, is_disabled) = (each("sam", "ann"), each(false, true))
  allowed = may_do_to_account(
    user,
    role,
    its_role: its_role,
    is_disabled: is_disabled,
    (db, id) => { db.rankings.remove(("open", id)) },
  )

  expect allowed == (is_disabled and (role is :admin or (role is :staff and its_role is :member)))
}

test "staff can't make or edit a disabled account's ranking, or discard another's with it" {
  expect not may_do_to_account("sam", :admin, (db, id) => put_ranking(edit db, "open", id, [1]))
  expect not may_do_to_account("sam", :admin, (db, id) => put_ranking(edit db, "2 for Moss", id, [
    1,
  ]))
  expect not may_do_to_account("sam", :admin, (db, id) => {
    db.rankings.remove(("open", id))
    db.rankings.remove(("open", "bo"))
  })
}

test "staff can't discard a ranking that's locked" {
  (campaign_id, now) = each(("open", closing_time), ("decided", in_time), ("taken down", in_time))
  expect not may_do_to_account("sam", :admin, now: now, (db, id) => {
    db.rankings.remove((campaign_id, id))
  })
}

test "a ranking only lists its campaign's versions" {
  expect not is_allowed("bo", db => put_ranking(edit db, "open", "bo", [2, 3]))
}

fn put_allowance(edit db: State, id: Str, allowance: Allowance, owner: Str = "ann") {
  db.allowances.put(id, Private(owner, allowance))
}

test "only its creator can change an allowance" {
  (user, role, id) = (each("ann", "bo", ""), each(Role.member, Role.admin), each("draft", "open"))
  expect is_allowed(user, role: role, db => put_allowance(edit db, id, 9)) == (user == "ann")
  expect is_allowed(user, role: role, db => db.allowances.remove("open")) == (user == "ann")
  expect not is_allowed(user, role: role, db => put_allowance(edit db, id, 9, owner: "bo"))
}

test "an allowance locks at closing, and on a call-off" {
  expect not is_allowed("ann", now: closing_time, db => put_allowance(edit db, "open", 9))
  expect not is_allowed("ann", now: closing_time, db => db.allowances.remove("open"))
  expect not is_allowed(
    "ann",
    db => put_allowance(edit db, each("decided", "taken down", "missing"), 9),
  )
}

fn may_count(user_id: Str, now: Moment, counted: Campaign, id: Str = "open") -> Bool {
  is_allowed(user_id, now: now, db => db.campaigns.put(id, counted))
}

test "only its creator can have a campaign counted before its closing time" {
  (user, counted) = (each("ann", "bo", ""), decided([1], [0, 2, 0]))
  expect may_count(user, in_time, counted) == (user == "ann")
  expect may_count("", closing_time, counted)
  expect not may_count("", closing_time, Campaign { ..counted, creator_id: "bo" })
}

// Returns whether this order may be saved, if the open campaign has this allowance.
fn may_order(allowance: Allowance, counted: Campaign) -> Bool {
  is_allowed("ann", db => {
    put_allowance(edit db, "open", allowance)
    db.campaigns.put("open", counted)
  })
}

test "every version ordered has a backer, and the allowance covers what it's short by" {
  expect not may_count("", closing_time, decided([0], [1, 0, 0]))
  allowance = each(0..6)
  expect may_order(allowance, decided([0], [1, 0, 0])) == (allowance >= 2)
  expect may_order(allowance, decided([1, 2], [0, 1, 1])) == (allowance >= 4)
  expect not may_order(allowance, decided([0, 1], [0, 2, 0]))
}

test "the order has one unit for each backer who gets a version" {
  expect not may_count("", closing_time, decided([1], [0, 3, 0]))
  expect not may_count("", closing_time, decided([1], [1, 2, 0]))
  expect not may_count("", closing_time, decided([0], [3, 0, 0]))
}

test "no version is in an order twice" {
  expect not may_count("", closing_time, decided([1, 1], [0, 2, 0]))
}

test "the first choice of enough backers is made" {
  expect may_count("", closing_time, decided([1], [0, 2, 0]), id: "2 for Moss")
  expect not may_count("", closing_time, decided([], [0, 0, 0]), id: "2 for Moss")
}

test "a campaign can be postponed or called off until its closing time, and never hurried" {
  now = each(in_time, closing_time)
  stage = each(Stage.open(closing_time + 1h), called_off)
  expect is_allowed("ann", now: now, db => db.campaigns.put("open", anns(stage)))
    == (now == in_time)
  early = anns(:open(closing_time - 1m))
  expect not is_allowed("ann", now: Moment.epoch(), db => db.campaigns.put("open", early))
}

test "staff can call off an open campaign, but not postpone it, or call off any other" {
  expect is_allowed("bo", role: :staff, db => db.campaigns.put("open", anns(called_off)))
  expect not is_allowed("bo", db => db.campaigns.put("open", anns(called_off)))
  id = each("draft", "decided", "new")
  expect not is_allowed("bo", role: :staff, db => db.campaigns.put(id, anns(called_off)))
  later = anns(:open(closing_time + 1h))
  expect not is_allowed("bo", role: :staff, db => db.campaigns.put("open", later))
}

fn taken_down(campaign: Campaign) -> Campaign {
  Campaign { ..campaign, takedown: Takedown { reason: "Spam" } }
}

test "only staff can take a campaign down or put it back" {
  (user, role) = (each("ann", "bo"), each(Role.member, Role.staff, Role.admin))
  (id, changed) = each(
    ("decided", taken_down(decided([], [0, 0, 0]))),
    ("open", taken_down(anns(called_off))),
    ("taken down", anns(called_off)),
  )

  expect is_allowed(user, role: role, db => db.campaigns.put(id, changed)) == (role is not :member)
}

test "a campaign that's taken down isn't a draft, and takes no rankings" {
  now = each(in_time, closing_time)
  still_open = taken_down(anns(:open(closing_time)))
  expect is_allowed("bo", role: :staff, now: now, db => db.campaigns.put("open", still_open))
    == (now == closing_time)
  expect not is_allowed(
    "bo",
    role: :staff,
    db => db.campaigns.put("draft", taken_down(anns(:draft))),
  )
}

test "staff can't change an offer or an order with a takedown, or reopen what they put back" {
  var renamed = taken_down(decided([], [0, 0, 0]))
  renamed.offer.title = "Removed"
  (id, changed) = each(
    ("decided", renamed),
    ("decided", taken_down(decided([1], [0, 2, 0]))),
    ("decided", taken_down(anns(called_off))),
    ("taken down", anns(:open(closing_time))),
  )

  expect not is_allowed("bo", role: :staff, db => db.campaigns.put(id, changed))
}

// Returns whether a release would start on the sample, after this edit.
fn would_start(make_edit: fn(edit State)) -> Bool {
  var db = sample_state()
  make_edit(edit db)
  validity.all_rows_pass(db)
}

test "a release doesn't start on rows that disagree with each other" {
  expect would_start(db => db.campaigns.put("open", decided([1], [0, 2, 0])))
  expect not would_start(db => db.campaigns.put("open", decided([1], [0, 3, 0])))
  expect not would_start(db => db.campaigns.put("open", decided([0], [1, 0, 0])))
  expect not would_start(db => db.campaigns.put("open", decided([1, 1], [0, 2, 0])))
  expect not would_start(db => db.campaigns.put("open", decided([1, 3], [0, 2, 0])))
  expect would_start(db => {
    put_allowance(edit db, "open", 2)
    db.campaigns.put("open", decided([0], [1, 0, 0]))
  })

  cys = Private("cy", Ballot { ranking: [2], email: "" })
  expect not would_start(db => db.rankings.put(("open", "bo"), cys))
  expect not would_start(db => {
    _ = db.campaigns.update("open", campaign => { campaign.offer.versions[2].name = "Ember" })
  })
}

test "a campaign that's taken down while it waits for its count is still due, but isn't listed" {
  var db = State {}
  db.campaigns.insert("1", taken_down(anns(:open(closing_time))))
  expect db.campaigns.all_by(it => it.closes.index).keys() == ["1"]
  expect db.campaigns.all_by(it => it.open_until).count() == 0
}

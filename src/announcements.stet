// The mail that tells backers and the creator how a campaign ended. It never quotes a ranking.
import error
import json { Json }
import smtp
import system
import server/backend { Tx }
import server/jobs
import server/mail
import ../share/count { Tally }
import ../share/rescue
import ./access
import ./account
import ./facts
import ./mail_settings
import ./state { Campaign, State, database }

data Addressee { campaign_id: Text, user_id: Text }

Addressee is Json { is_saved = true }

data Announcements {}

Announcements is jobs.Queue {
  name = "announcements"
  Value = Addressee

  // Each backer gets one, and there's no limit on backers.
  max_backlog_from_jobs = system.no_limit
}

// A mail that the relay didn't take. With its first key, a mailbox can still hide a second copy.
data Retry { to: Addressee, key: Text }

Retry is Json { is_saved = true }

// These have a queue of their own, so that they neither hold up other mail nor wait behind it.
data Retries {}

Retries is jobs.Queue {
  name = "mail_retries"
  Value = Retry
  max_backlog_from_jobs = system.no_limit
}

// The backers of a campaign whose mail hasn't been queued, who are those with ids after this one.
data Mailing { campaign_id: Text, after: Text }

Mailing is Json { is_saved = true }

data Mailings {}

Mailings is jobs.Queue {
  name = "mailings"
  Value = Mailing
}

const batch_size = 100

pub data Letter { subject: Text, news: Text }

// Call this in the change that ends the campaign, so that a crash can't lose the mail. The backers'
// is queued afterward, in batches, since there may be too many for one change.
pub fn add(edit tx: Tx, id: Str, campaign: Campaign) {
  Announcements {}.add(edit tx, id, Addressee { campaign_id: id, user_id: campaign.creator_id })
  Mailings {}.add(edit tx, id, Mailing { campaign_id: id, after: "" })
}

// Runs until the server stops.
pub fn queue_all() {
  Mailings {}.run(
    database,
    :one_peer,
    _ => (),
    (db, tx, mailing, _) => queue_batch(db, edit tx, mailing),
    options: jobs.Options { give_up: :not_ever },
  )
}

// A campaign's rankings can't change once it has ended, so no backer is missed between batches.
fn queue_batch(db: State, edit tx: Tx, mailing: Mailing) {
  id = mailing.campaign_id
  keys = db.rankings.all().under(id).after((id, mailing.after)).limit(batch_size).keys()
  for (_, user_id) in keys {
    Announcements {}.add(edit tx, id, Addressee { campaign_id: id, user_id })
  }

  if keys.last() is some((_, after)) {
    Mailings {}.add(edit tx, id, Mailing { campaign_id: id, after })
  }
}

// The queues are `:exact`, since with `:one_peer` one mail's refusal could pause all the others.
const pacing = jobs.Options {
  waits: jobs.doubling(15s, 6h),
  give_up: :after(7 * 24h),
  max_concurrent: 8,
  max_concurrent_per_owner: 8,
}

// Runs until the server stops.
pub fn send_all() {
  Announcements {}.run(
    database,
    :exact,
    job => {
      send(job.value, job.idempotency_key) catch _ { return some(job.idempotency_key) }
      none
    },
    (_, tx, to, refused_key) => {
      if refused_key is some(key) { Retries {}.add(edit tx, to.campaign_id, Retry { to, key }) }
    },
    options: pacing,
  )
}

// Runs until the server stops.
pub fn retry_all() {
  Retries {}.run_calls(database, :exact, job => send(job.value.to, job.value.key), options: pacing)
}

fn send(to: Addressee, key: Str) {
  Addressee { campaign_id, user_id } = to
  member = database.members().get(user_id) else return
  letter = letter_for(database.state(), campaign_id, user_id) else return
  address =
    smtp.Address.parse_international(member.name) else fail jobs.give_up(error.other("bad address"))

  mailer = mail_settings.mailer()
  link: Href = "{mail_settings.site_url()}/campaigns/{campaign_id}"
  message = smtp.Mail {
    sender: smtp.Mailbox { name: "Editions", address: mailer.sender },
    to: [smtp.Mailbox { name: "", address }],
    subject: on_one_line(letter.subject),
    text: "{letter.news}\n\n{link}\n",
  }

  // An answer that reads as final may only mean a full mailbox or a day's limit. So this doesn't
  // use `jobs.require_sent`, which would give up at one.
  with mail.Transport = mailer.relay {
    match mail.try_send(key, message) {
      :done(_) => {}
      :give_up(e, _) | :retry(e) | :busy(e) | :outcome_unknown(e) => fail e
    }
  }
}

// A creator chooses the title, and a subject can't hold a line break or any other control.
fn on_one_line(text: Str) -> Text {
  var line = ""
  for letter in text.chars {
    line.push_char(if letter < ' ' or letter == '\u{7f}' { ' ' } else { letter })
  }

  line
}

pub fn letter_for(db: State, id: Str, user_id: Str) -> Letter? {
  // After the count, a backer is told of the highest of their choices that's made.
  claim if db.campaigns.row(id) is some(Campaign { offer, stage: :decided(counted), .. })
      and db.campaigns.row(id)?.creator_id != user_id
      and db.rankings.row((id, user_id)) is some(saved)
      and saved.owner == user_id {
    result is some(letter)
      and (if count.first_standing(facts.ranking_in(saved), counted.order.standing)
          is some(theirs) {
            theirs < offer.versions.size
              and letter.news.starts_with("You're getting {offer.versions[theirs].name}. ")
          } else {
            letter.news == "None of your choices is being made."
          })
  }

  campaign = try db.campaigns.get(id)
  title = campaign.offer.title
  match campaign.stage {
    :draft | :open(_) => none
    :called_off(ending) => Letter {
      subject: "{title} has been called off",
      news: "No version will be made. The reason given was:\n\n{ending.reason}",
    }
    :decided(decision) => Letter {
      subject: "{title} has closed",
      news: if user_id == campaign.creator_id {
        news_for_creator(decision.order, campaign.offer.minimums())
      } else {
        news_for_backer(db, id, campaign, user_id)
      },
    }
  }
}

fn news_for_creator(order: Tally, minimums: [Size]) -> Text {
  (units, spares) = (rescue.units_in(order, minimums), rescue.spares_in(order, minimums))
  if units == 0 {
    return "No version reached its minimum, so there's nothing to order."
  }

  among_them = if spares > 0 { ", including {spares.with_noun("spare", "spares")}" } else { "" }
  "Your factory order is ready, for {units.with_noun("unit", "units")}{among_them}."
}

fn news_for_backer(db: State, id: Str, campaign: Campaign, backer_id: Str) -> Text {
  award = access.award_of(db, id, backer_id) else return "None of your choices is being made."
  creator = account.name_of(db, campaign.creator_id)
  "You're getting {campaign.offer.versions[award.version].name}. {creator} has your email address, to arrange the rest."
}

// Mails each backer and the creator when a campaign ends. letters.stet has the words.
//
// A mail passes through up to three queues, in the order of this file. A queue's `name` is saved
// with its waiting jobs, so those have to stay as they are.
import error
import json { Json }
import smtp
import system
import server/backend { Tx }
import server/jobs
import server/mail
import ./backers
import ./letters
import ./mail_settings
import ./state { Campaign, State, database }

// Call this in the change that ends the campaign, so that a crash can't lose the mail. The backers'
// is queued afterward, in batches, since there may be too many for one change.
pub fn add(edit tx: Tx, id: Str, campaign: Campaign) {
  FirstTries {}.add(edit tx, id, Addressee { campaign_id: id, user_id: campaign.creator_id })
  BatchesToQueue {}.add(edit tx, id, Mailing { campaign_id: id, after: "" })
}

// ## 1. Each backer's mail is queued

// The backers of a campaign whose mail hasn't been queued, who are those with ids after this one.
data Mailing { campaign_id: Text, after: Text }

Mailing is Json { is_saved = true }

data BatchesToQueue {}

BatchesToQueue is jobs.Queue {
  name = "mailings"
  Value = Mailing
}

// Runs until the server stops.
pub fn queue_batches() {
  BatchesToQueue {}.run(
    database,
    :one_peer,
    _ => (),
    (db, tx, mailing, _) => queue_batch(db, edit tx, mailing),
    options: jobs.Options { give_up: :not_ever },
  )
}

fn queue_batch(db: State, edit tx: Tx, mailing: Mailing) {
  id = mailing.campaign_id
  batch = backers.batch_after(db, id, mailing.after)
  for user_id in batch {
    FirstTries {}.add(edit tx, id, Addressee { campaign_id: id, user_id })
  }

  if batch.last() is some(after) {
    BatchesToQueue {}.add(edit tx, id, Mailing { campaign_id: id, after })
  }
}

// ## 2. It's tried once

data Addressee { campaign_id: Text, user_id: Text }

Addressee is Json { is_saved = true }

data FirstTries {}

FirstTries is jobs.Queue {
  name = "announcements"
  Value = Addressee

  // Each backer gets one, and there's no limit on backers.
  max_backlog_from_jobs = system.no_limit
}

type FirstTry = finished | needs_retry(key: Text)

// Runs until the server stops.
pub fn send_first_tries() {
  FirstTries {}.run(database, each_on_its_own, try_once, (_, tx, to, outcome) => {
    if outcome is :needs_retry(key) {
      LaterTries {}.add(edit tx, to.campaign_id, Retry { to, key })
    }
  }, options: pacing)
}

// If this failed, the job would stay here, behind the rest of its campaign's mail. The cause isn't
// kept, since the next try comes at once and logs its own.
fn try_once(job: jobs.Job<Addressee>) -> FirstTry {
  send(job.value, job.idempotency_key) catch _ { return :needs_retry(job.idempotency_key) }
  :finished
}

// ## 3. If that fails, it's tried again

// A mail that the relay didn't take. With its first key, a mailbox can still hide a second copy.
data Retry { to: Addressee, key: Text }

Retry is Json { is_saved = true }

// These have a queue of their own, so that they neither hold up other mail nor wait behind it.
data LaterTries {}

LaterTries is jobs.Queue {
  name = "mail_retries"
  Value = Retry
  max_backlog_from_jobs = system.no_limit
}

// Runs until the server stops.
pub fn send_later_tries() {
  LaterTries {}.run_calls(
    database,
    each_on_its_own,
    job => send(job.value.to, job.value.key),
    options: pacing,
  )
}

// ## Sending

// With `:one_peer`, one mail's refusal could pause all the others.
const each_on_its_own: jobs.Pace = :exact

// A mail that keeps failing is tried several times a day for a week. Each queue sends eight at a
// time, even if they're all one campaign's.
const pacing = jobs.Options {
  waits: jobs.doubling(15s, 6h),
  give_up: :after(7 * 24h),
  max_concurrent: 8,
  max_concurrent_per_owner: 8,
}

fn send(to: Addressee, key: Str) {
  Addressee { campaign_id, user_id } = to
  member = database.members().get(user_id) else return
  letter = letters.letter_for(database.state(), campaign_id, user_id) else return
  address =
    smtp.Address.parse_international(member.name) else fail jobs.give_up(error.other("bad address"))

  mailer = mail_settings.mailer()
  link: Href = "{mail_settings.site_url()}/campaigns/{campaign_id}"
  message = smtp.Mail {
    sender: smtp.Mailbox { name: "Editions", address: mailer.sender },
    to: [smtp.Mailbox { name: "", address }],
    subject: on_one_line(letter.subject),
    text: "{letter.news}\n\n{link}\n",
  }

  // An answer that reads as final may only mean a full mailbox or a day's limit. So this doesn't
  // use `jobs.require_sent`, which would give up at one.
  with mail.Transport = mailer.relay {
    match mail.try_send(key, message) {
      :done(_) => {}
      :give_up(e, _) | :retry(e) | :busy(e) | :outcome_unknown(e) => fail e
    }
  }
}

// A creator chooses the title, and a subject can't hold a line break or any other control.
fn on_one_line(text: Str) -> Text {
  var line = ""
  for letter in text.chars {
    line.push_char(if letter < ' ' or letter == '\u{7f}' { ' ' } else { letter })
  }

  line
}

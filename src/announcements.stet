// The mail that tells backers and the creator how a campaign ended. It never quotes a ranking.
import error
import json { Json }
import smtp
import server/backend { Tx }
import server/jobs
import server/mail
import ./access
import ./account
import ./mail_settings
import ./state { Campaign, State, database }

data Addressee { campaign_id: Text, user_id: Text }

Addressee is Json { is_saved = true }

data Announcements {}

Announcements is jobs.Queue {
  name = "announcements"
  Value = Addressee
}

pub data Letter { subject: Text, news: Text }

// Call this in the change that ends the campaign, so that a crash can't lose the mail.
pub fn add(db: State, edit tx: Tx, id: Str, campaign: Campaign) {
  Announcements {}.add(edit tx, id, Addressee { campaign_id: id, user_id: campaign.creator_id })
  for key in db.rankings.all().under(id).keys() {
    Announcements {}.add(edit tx, id, Addressee { campaign_id: id, user_id: key.1 })
  }
}

// Runs until the server stops.
pub fn send_all() {
  Announcements {}.run_calls(database, :one_peer, job => send(job))
}

fn send(job: jobs.Job<Addressee>) {
  Addressee { campaign_id, user_id } = job.value
  member = database.members().get(user_id) else return
  letter = letter_for(database.state(), campaign_id, user_id) else return
  address =
    smtp.Address.parse_international(member.name) else fail jobs.give_up(error.other("bad address"))

  mailer = mail_settings.mailer()
  link: Href = "{mail_settings.site_url()}/campaigns/{campaign_id}"
  message = smtp.Mail {
    sender: smtp.Mailbox { name: "Editions", address: mailer.sender },
    to: [smtp.Mailbox { name: "", address }],
    subject: on_one_line(letter.subject),
    text: "{letter.news}\n\n{link}\n",
  }

  with mail.Transport = mailer.relay {
    jobs.require_sent(mail.try_send(job.idempotency_key, message))
  }
}

// A creator chooses the title, and a subject can't hold a line break or any other control.
fn on_one_line(text: Str) -> Text {
  var line = ""
  for letter in text.chars {
    line.push_char(if letter < ' ' or letter == '\u{7f}' { ' ' } else { letter })
  }

  line
}

pub fn letter_for(db: State, id: Str, user_id: Str) -> Letter? {
  campaign = try db.campaigns.get(id)
  title = campaign.offer.title
  match campaign.stage {
    :draft | :open(_) => none
    :called_off(ending) => Letter {
      subject: "{title} has been called off",
      news: "No version will be made. The reason given was:\n\n{ending.reason}",
    }
    :decided(decision) => Letter {
      subject: "{title} has closed",
      news: if user_id == campaign.creator_id {
        news_for_creator(decision.order.backers.sum())
      } else {
        news_for_backer(db, id, campaign, user_id)
      },
    }
  }
}

fn news_for_creator(units: Int) -> Text {
  if units == 0 {
    return "No version reached its minimum, so there's nothing to order."
  }

  "Your factory order is ready, for {units.with_noun("unit", "units")}."
}

fn news_for_backer(db: State, id: Str, campaign: Campaign, backer_id: Str) -> Text {
  award = access.award_of(db, id, backer_id) else return "None of your choices is being made."
  creator = account.name_of(db, campaign.creator_id)
  "You're getting {campaign.offer.versions[award.version].name}. {creator} has your email address, to arrange the rest."
}

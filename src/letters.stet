// The words that tell backers and the creator how a campaign ended. They never quote a ranking.
// announcements.stet sends them.
import ../share/count { Tally }
import ../share/rescue
import ./access
import ./account
import ./facts
import ./state { Campaign, State }

pub data Letter { subject: Text, news: Text }

pub fn letter_for(db: State, id: Str, user_id: Str) -> Letter? {
  // After the count, a backer is told of the highest of their choices that's made.
  claim if db.campaigns.row(id) is some(Campaign { offer, stage: :decided(counted), .. })
      and db.campaigns.row(id)?.creator_id != user_id
      and db.rankings.row((id, user_id)) is some(saved)
      and saved.owner == user_id {
    result is some(letter)
      and (if count.first_standing(facts.ranking_in(saved), counted.order.standing)
          is some(theirs) {
            theirs < offer.versions.size
              and letter.news.starts_with("You're getting {offer.versions[theirs].name}. ")
          } else {
            letter.news == "None of your choices is being made."
          })
  }

  campaign = try db.campaigns.get(id)
  title = campaign.offer.title
  match campaign.stage {
    :draft | :open(_) => none
    :called_off(ending) => Letter {
      subject: "{title} has been called off",
      news: "No version will be made. The reason given was:\n\n{ending.reason}",
    }
    :decided(decision) => Letter {
      subject: "{title} has closed",
      news: if user_id == campaign.creator_id {
        news_for_creator(decision.order, campaign.offer.minimums())
      } else {
        news_for_backer(db, id, campaign, user_id)
      },
    }
  }
}

fn news_for_creator(order: Tally, minimums: [Size]) -> Text {
  (units, spares) = (rescue.units_in(order, minimums), rescue.spares_in(order, minimums))
  if units == 0 {
    return "No version reached its minimum, so there's nothing to order."
  }

  among_them = if spares > 0 { ", including {spares.with_noun("spare", "spares")}" } else { "" }
  "Your factory order is ready, for {units.with_noun("unit", "units")}{among_them}."
}

fn news_for_backer(db: State, id: Str, campaign: Campaign, backer_id: Str) -> Text {
  award = access.award_of(db, id, backer_id) else return "None of your choices is being made."
  creator = account.name_of(db, campaign.creator_id)
  "You're getting {campaign.offer.versions[award.version].name}. {creator} has your email address, to arrange the rest."
}

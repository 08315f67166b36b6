// Who may see and do what. Queries and mutations get their rows from these functions, and don't
// test the user themselves.
import calls
import server/backend { User }
import ./state { Campaign, State }

// The campaigns that the user has created, by id, newest first.
pub fn created_by(db: State, user: User) -> List<(Text, Campaign)> {
  db.campaigns.all_with_key(it => it.creator, user.id).reversed().to_list()
}

// A stranger gets the same answer as for a draft that doesn't exist.
pub fn own_draft(db: State, user: User, id: Str) -> Campaign {
  if db.campaigns.get(id) is some(campaign) and campaign.creator_id == user.id { return campaign }
  fail calls.not_found("There's no campaign at this address.")
}

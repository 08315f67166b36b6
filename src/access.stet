// Who may see and do what. Queries and mutations get their rows from these functions, and don't
// test the user themselves.
import server/backend { User }
import ./state { Campaign, State }

// The campaigns that the user has created, by id, newest first.
pub fn created_by(db: State, user: User) -> List<(Text, Campaign)> {
  db.campaigns.all_with_key(it => it.creator, user.id).reversed().to_list()
}

// Adds a crowd of backers to a stopped server's data, for large_server.py. So many could never join
// through the server, which limits sign-ups.
//
// Each line of the standard input has a backer's name, their address, a campaign's id and the one
// version that they rank, with tabs between.
import io
import settings
import tasks
import server/backend
import server/http
import server/members
import server/private_rows { Private }
import server/rules
import server/saved_state { Operator }
import ../src/routes
import ../src/schedule
import ../src/state { Ballot, database }

fn main() {
  input = io.read_stdin().utf8_lossy()
  with saved_state.Store = database.open(state.store_options) {
    // Only a server's background work can act for a user.
    http.serve(
      "127.0.0.1",
      settings.port("PORT") else 8080,
      routes.config(),
      routes.identify,
      backend.error_response,
      store: database.upkeep(),
      router => {
        routes.add(edit router)
        database.background(edit router, operator => add_all(operator, input))
      },
    )
  }
}

// Changes that are made together share a sync.
const at_once = 500

fn add_all(operator: Operator, input: Str) {
  password = members.hash_password("a long enough password", database)
  for batch in input.lines().chunks(at_once) {
    _ = tasks.map_index(batch.size, i => add_backer(operator, password, batch[i]))
  }

  tasks.quit(0)
}

fn add_backer(operator: Operator, password: members.PasswordHash, line: Str) {
  [name, email, campaign_id, choice] = line.split('\t').list() else panic("a line has four cells")
  version = choice.to_int() else panic("a version goes by its position")
  database.change(rules.no_caller(), (db, tx) => {
    id = copy members.add_account(edit tx, email, password, database).id
    members.confirm_address(edit tx, id, email, members.allowed_by_app(), database)
    tx.act_for(operator, id)
    campaign = db.campaigns.get(campaign_id) else panic("there's no such campaign")
    if not (schedule.is_open(campaign, tx.now)
        and campaign.creator_id != id
        and version < campaign.offer.versions.size) {
      panic("the campaign doesn't take that ranking")
    }

    db.names.insert(id, name)
    db.rankings.insert((campaign_id, id), Private(id, Ballot { ranking: [version], email }))
  })
}

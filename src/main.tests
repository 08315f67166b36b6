// How a scene starts the server, on a simulated network, disk and clock.
import tasks
import server/private_rows { Private }
import server/rules
import server/saved_state { Operator }
import server/scenarios
import ../share/ranking { Ranking }
import ./samples { joined }  // so that stet eval has it
import ./state { Ballot, UserName }

pub fn usual_settings() -> List<Text> {
  [
    "ADMIN_EMAIL=admin@example.com",
    "ADMIN_PASSWORD=a-password",
    "SMTP={scenarios.mail_relay_address("smtp")}",
    "MAIL_FROM=app@example.com",
    "SITE_URL=https://app.example",
  ]
}

// Starts the real main, and runs a scene. `stet eval` only finds this if it has no other parameter.
pub fn play(scene: fn()) { scenarios.run(main, settings: usual_settings(), scene) }

// As `play`, on a data folder that has these files.
pub fn play_on(folder: [(Str, [u8])], scene: fn()) {
  paths = folder.map(file => Text("data/{file.0}"))
  files = List<(Str, [u8])>.filled_by(folder.size, i => (paths[i], folder[i].1))
  scenarios.run(main, settings: usual_settings(), files: files, scene)
}

pub data Backer { name: UserName, email: Text, ranking: Ranking }

// As `play`, but the first campaign that's launched gets more backers than could join in a scene.
// `backer_at` is given a backer's number and the number of versions. `memory` is for each request.
pub fn play_with_crowd(
  size: Size,
  backer_at: concurrent fn(Size, Size) -> Backer,
  memory: Int = routes.config().memory,
  scene: fn(),
) {
  scenarios.run(() => serve_with_crowd(size, backer_at, memory), settings: usual_settings(), scene)
}

// Stands in for main, which has no way to act for a user.
fn serve_with_crowd(size: Size, backer_at: concurrent fn(Size, Size) -> Backer, memory: Int) -> u8 {
  with saved_state.Store = database.open(state.store_options) {
    page = built_page.load()
    roles.add_first_admin()
    http.serve(
      "127.0.0.1",
      scenarios.port,
      http.Config { ..routes.config(), memory },
      routes.identify,
      backend.error_response,
      store: database.upkeep(),
      router => {
        routes.add(edit router)
        router.public_page("GET /*", page)
        database.background(edit router, operator => add_crowd(operator, size, backer_at))
      },
    )
  } catch _ {
    return 1
  }

  0
}

fn add_crowd(operator: Operator, size: Size, backer_at: fn(Size, Size) -> Backer) {
  while database.state().campaigns.all_by(it => it.open_until).count() == 0 { _ = tasks.sleep(1s) }
  (id, campaign) = copy database.state().campaigns.all().to_list()[0]
  password = members.hash_password("a-password", database)
  for number in 0..size {
    Backer { name, email, ranking } = backer_at(number, campaign.offer.versions.size)
    database.change(rules.no_caller(), (db, tx) => {
      backer_id = copy members.add_account(edit tx, email, password, database).id
      tx.act_for(operator, backer_id)
      db.names.insert(backer_id, name)
      db.rankings.insert((id, backer_id), Private(backer_id, Ballot { ranking, email }))
    })
  }
}

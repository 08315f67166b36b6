// A campaign with more backers than could ever join in a scene.
import tasks
import server/backend
import server/http
import server/private_rows { Private }
import server/rules
import server/saved_state
import server/scenarios { anonymous, wait }
import ./account { joined, signed_in }
import ./campaigns
import ./people
import ./routes
import ./samples { launched, order_of, shelved }
import ./state { Ballot, database }
import ./takedowns { put_it_back }

// A step may not leave more than this many jobs waiting for one owner.
const crowd_size = 100_000

// Stands in for main, and has the crowd back the first campaign that's launched.
fn serve_with_crowd() -> u8 {
  with saved_state.Store = database.open(state.store_options) {
    people.add_first_admin()
    http.serve(
      "127.0.0.1",
      8090,
      routes.config(),
      routes.identify,
      backend.error_response,
      store: database.upkeep(),
      router => {
        routes.add(edit router)
        database.background(edit router, operator => back_it(operator))
      },
    )
  } catch _ {
    return 1
  }

  0
}

fn back_it(operator: saved_state.Operator) {
  while database.state().campaigns.all_by(it => it.open_until).count() == 0 { _ = tasks.sleep(1s) }
  id = copy database.state().campaigns.all().keys()[0]
  for number in 0..crowd_size {
    backer_id = "backer{number}"
    database.change(rules.no_caller(), (db, tx) => {
      tx.act_for(operator, backer_id)
      db.rankings.insert((id, backer_id), Private(backer_id, Ballot { ranking: [0], email: "" }))
    })
  }
}

test "a campaign with 100,000 backers is counted at its closing time" with scenarios {
  set_time_limit(10m)
  scenarios.run(
    serve_with_crowd,
    settings: [
      "ADMIN_EMAIL=admin@example.com",
      "ADMIN_PASSWORD=a-password",
      "SMTP={scenarios.mail_relay_address("smtp")}",
      "MAIL_FROM=app@example.com",
      "SITE_URL=https://app.example",
    ],
    () => {
      id = launched(joined("ann"))
      wait(1h)
      expect anonymous().send(Server.campaigns.get(id)).listing.backer_count == crowd_size
      wait(1h + 1s)
      expect order_of(id).backers == [crowd_size, 0, 0]

      // Its size doesn't put it out of staff's reach.
      admin = signed_in("admin")
      admin.send(Server.takedowns.take_down(id, "Spam"))
      expect shelved(:decided) == []
      put_it_back(admin, id, "Spam")
      expect shelved(:decided) == [id]
    },
  )
}

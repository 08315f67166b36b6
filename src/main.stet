// Starts the server, which embeds the built page. Its settings are HOST, PORT, HOSTS, DATA,
// STET_BEHIND_PROXY, ADMIN_EMAIL, ADMIN_PASSWORD and those in mail_settings.stet.

import cores
import settings
import system
import server/backend
import server/built_page
import server/compression
import server/config
import server/earlier_pages
import server/http
import server/members
import server/password_reset
import server/private_rows
import server/saved_state
import ./access
import ./announcements
import ./closing
import ./downloads
import ./invitations
import ./orders
import ./people
import ./privacy
import ./recipients
import ./roles
import ./routes
import ./running
import ./state { database }

// Only these can look inside a saved ranking or allowance.
claim never uses private_rows.read_as except [
  access.own_ranking,
  access.own_allowance,
  access.award_of,
  closing.close,
  state.State.rules,
  state.State.invariants,
]

// These are passed a user's id, so they would answer for anyone. Their callers pass the right one:
// each backer for the creator's list, a mail's addressee, and whoever is signed in.
claim never uses access.award_of except [recipients.matches, recipients.among, announcements.send]

claim never uses recipients.matches except [recipients.page]
claim never uses recipients.among except [recipients.page, downloads.read_batch]
claim never uses orders.order_for except [orders.get, downloads.order_sheet]

// A count that was made on a copy of the rows would give away the totals of an open campaign.
claim never uses closing.close except [closing.count_when_due, running.close_now]

// Any other way to disable an account would leave its campaigns open, and its invitations working.
claim never uses members.disable except [people.set_disabled]

// Any other way to demote one would leave its invitations too. Someone who is being invited has
// sent none.
claim never uses members.set_role except [people.set_role, invitations.Invitation.save]

// An invitation that was sent any other way would belong to nobody.
claim never uses password_reset.invite except [invitations.Invitation.save]

fn main() {
  system.private_file_modes()  // so that this machine's other users can't read what it saves
  host = settings.host("HOST") else "127.0.0.1"
  port = settings.port("PORT") else 8080
  routes.config().validate(host)  // so that a bad setting stops it before it upgrades the data
  var page = built_page.load()
  with saved_state.Store = database.open(state.store_options) {
    // After a deploy, a returning visitor then downloads only what has changed in the scripts.
    earlier_pages.remember(edit page, database.upload_folder().path)
    roles.add_first_admin()

    // Up to four cores serve requests. They share what's provided above, and each has its own
    // copy of anything that's created inside this call (stet doc SERVICE.cores).
    cores.each(config.core_count(port), _ => {
      http.serve(
        host,
        port,
        routes.config(),
        routes.identify,
        backend.error_response,
        store: database.upkeep(),
        router => {
          routes.add(edit router)

          router.public_page("GET /*", page)
          router.health("/healthz", () => true)
        },
        order: compression.Gzipped(),
      )
    })
  }
}

// Starts the server, which embeds the built page. Its settings are HOST, PORT, HOSTS, DATA,
// STET_BEHIND_PROXY, ADMIN_EMAIL, ADMIN_PASSWORD and those in mail_settings.stet.

import cores
import settings
import system
import server/backend
import server/built_page
import server/compression
import server/config
import server/earlier_pages
import server/http
import server/private_rows
import server/saved_state
import ./access
import ./earlier_releases
import ./endings
import ./guide_lists
import ./guide_runs
import ./hints
import ./introductions
import ./pairings
import ./people
import ./privacy
import ./profiles
import ./requests
import ./routes
import ./runner_runs
import ./state { database }
import ./suggestions
import ./ticks

// Only these can look inside a private row.
claim never uses private_rows.read_as except [
  access.own_card,
  access.partner_card,
  access.own_list,
  access.own_turned_down,
  access.has_listed,
  access.has_turned_down,
  access.list_for_captain,
  access.turned_down_for_captain,
  hints.needed_elsewhere,
  suggestions.has_offers,
  state.State.rules,
]

// A member only learns of another's list or card in these places, which have claims about that.
claim never uses hints.needed_elsewhere except [runner_runs.describe]
claim never uses access.partner_card except [runner_runs.confirmed_guide, guide_runs.guided_runner]

// These ask about any runner's list, and only tell that runner or a captain what they find.
claim never uses suggestions.has_offers except [requests.follow_change]
claim never uses access.has_listed except [introductions.obstacle]
claim never uses access.has_turned_down except [introductions.obstacle, state.State.rules]

// Only these can end a pairing. A tick, a list or a profile does that as a side effect, so each of
// those has to be sent the person's agreement.
claim never uses endings.end_on_run except [ticks.set, pairings.release]
claim never uses endings.end_all except [guide_lists.set_listed, profiles.save, people.set_disabled]

fn main() {
  system.private_file_modes()  // so that this machine's other users can't read what it saves
  host = settings.host("HOST") else "127.0.0.1"
  port = settings.port("PORT") else 8080
  routes.config().validate(host)  // so that a bad setting stops it before it upgrades the data
  var page = built_page.load()
  with saved_state.Store = database.open(state.store_options) {
    // After a deploy, a returning visitor then downloads only what has changed in the scripts.
    earlier_pages.remember(edit page, database.upload_folder().path)
    people.add_first_admin()
    earlier_releases.withdraw_leftovers()

    // Up to four cores serve requests. They share what's provided above, and each has its own
    // copy of anything that's created inside this call (stet doc SERVICE.cores).
    cores.each(config.core_count(port), _ => {
      http.serve(
        host,
        port,
        routes.config(),
        routes.identify,
        backend.error_response,
        store: database.upkeep(),
        router => {
          routes.add(edit router)

          router.public_page("GET /*", page)
          router.health("/healthz", () => true)
        },
        order: compression.Gzipped(),
      )
    })
  }
}

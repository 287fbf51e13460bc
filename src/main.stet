// Starts the server, which embeds the built page. Its settings are HOST, PORT, HOSTS, DATA,
// STET_BEHIND_PROXY, ADMIN_EMAIL, ADMIN_PASSWORD and those in mail_settings.stet.

import cores
import settings
import system
import server/backend
import server/built_page
import server/compression
import server/config
import server/earlier_pages
import server/http
import server/private_rows
import server/saved_state
import ./access
import ./copying
import ./correction_proofs
import ./counts
import ./offers
import ./people
import ./price_book { PriceBook }
import ./prices
import ./privacy
import ./routes
import ./state { database }

// Only access.viewing can look inside a visitor's contact details, and it refuses a landlord.
claim never uses private_rows.read_as except [access.viewing]

// Nothing else can read a price or a mark, or tell whether there is one.
claim never uses PriceBook.get except [
  prices.list,
  prices.set,
  copying.copy_prices,
  state.State.invariants,
]

claim never uses PriceBook.find_marked except [offers.save]
claim never uses PriceBook.has_none except [state.State.rules]
claim never uses PriceBook.all_changes except [state.State.rules]
claim never uses PriceBook.all_new_marks except [state.State.invariants]

fn main() {
  system.private_file_modes()  // so that this machine's other users can't read what it saves
  host = settings.host("HOST") else "127.0.0.1"
  port = settings.port("PORT") else 8080
  routes.config().validate(host)  // so that a bad setting stops it before it upgrades the data
  var page = built_page.load()
  with saved_state.Store = database.open(state.store_options) {
    // After a deploy, a returning visitor then downloads only what has changed in the scripts.
    earlier_pages.remember(edit page, database.upload_folder().path)
    people.add_first_admin()

    // Up to four cores serve requests. They share what's provided above, and each has its own
    // copy of anything that's created inside this call (stet doc SERVICE.cores).
    cores.each(config.core_count(port), _ => {
      http.serve(
        host,
        port,
        routes.config(),
        routes.identify,
        backend.error_response,
        store: database.upkeep(),
        router => {
          routes.add(edit router)

          router.public_page("GET /*", page)
          router.health("/healthz", () => true)
        },
        order: compression.Gzipped(),
      )
    })
  }
}

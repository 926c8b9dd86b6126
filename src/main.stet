// Starts the server, which embeds the built page. Its settings are HOST, PORT, HOSTS, DATA,
// STET_BEHIND_PROXY, ADMIN_EMAIL, ADMIN_PASSWORD and those in mail_settings.stet.

import cores
import settings
import system
import extra/data_table { Query }
import server/backend
import server/built_page
import server/compression
import server/config
import server/earlier_pages
import server/http
import server/private_rows
import server/saved_state
import ./access
import ./bottle_care
import ./deciding
import ./lists
import ./notes
import ./people
import ./privacy
import ./routes
import ./state { database }
import ./testing
import ./workflow

// Only one function can look inside a saved bench note. Only one query calls it, and only its route
// calls that query. So no mutation can copy a note, or the fact that there is one, to where an
// operator would see it.
claim never uses private_rows.read_as except [access.bench_notes]
claim never uses state.State.notes_on except [notes.list]
claim never uses notes.list except [notes.add_routes]
claim never uses state.State.add_note except [notes.add]

// Each step of a request is only taken by the mutation whose claims say when it may be.
claim never uses workflow.accept except [deciding.accept]
claim never uses workflow.put_back except [deciding.put_back]
claim never uses workflow.decline except [deciding.decline]
claim never uses workflow.start except [testing.start]
claim never uses workflow.report except [testing.report]
claim never uses workflow.cancel except [testing.cancel]
claim never uses workflow.bring_deadline_forward except [bottle_care.correct]

// No list reads a search, a filter or an order that's long enough to tie up the server.
claim never uses Query.search_words except [lists.search_words]
claim never uses Query.filter_values except [lists.filter_values]
claim never uses Query.order except [lists.order]

fn main() {
  system.private_file_modes()  // so that this machine's other users can't read what it saves
  host = settings.host("HOST") else "127.0.0.1"
  port = settings.port("PORT") else 8080
  routes.config().validate(host)  // so that a bad setting stops it before it upgrades the data
  var page = built_page.load()
  with saved_state.Store = database.open(state.store_options) {
    // After a deploy, a returning visitor then downloads only what has changed in the scripts.
    earlier_pages.remember(edit page, database.upload_folder().path)
    people.add_first_admin()

    // Up to four cores serve requests. They share what's provided above, and each has its own
    // copy of anything that's created inside this call (stet doc SERVICE.cores).
    cores.each(config.core_count(port), _ => {
      http.serve(
        host,
        port,
        routes.config(),
        routes.identify,
        backend.error_response,
        store: database.upkeep(),
        router => {
          routes.add(edit router)

          router.public_page("GET /*", page)
          router.health("/healthz", () => true)
        },
        order: compression.Gzipped(),
      )
    })
  }
}

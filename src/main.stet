// Starts the server, which embeds the built page. Its settings are HOST, PORT, HOSTS, DATA,
// STET_BEHIND_PROXY, ADMIN_EMAIL, ADMIN_PASSWORD and those in mail_settings.stet.

import calls
import cores
import settings
import system
import server/backend
import server/built_page
import server/compression
import server/config
import server/earlier_pages
import server/http
import server/jobs
import server/password_reset
import server/private_rows
import server/saved_state
import ./access
import ./hosting
import ./membership
import ./news
import ./notices
import ./reset
import ./revising
import ./routes
import ./state { database }

// Nothing else can look inside a post or a reply, so no query can show one out of turn.
claim never uses private_rows.read_as except [access.find_post, access.reply_text]

// Each change to a post is made only when someone asks for that very change.
claim never uses state.State.add_post except [hosting.NewPost.save]
claim never uses state.State.release_post except [hosting.release]
claim never uses state.State.acknowledge_post except [news.acknowledge]
claim never uses state.State.confirm_post except [news.confirm]
claim never uses state.State.reword_post except [revising.reword]
claim never uses state.State.readdress_post except [revising.readdress]
claim never uses state.State.set_spokesperson except [revising.change_spokesperson]
claim never uses state.State.remove_post except [hosting.take_down]

// Nor can one of those decisions be made for someone, by calling its mutation from another file, or
// by making up what they saw.
claim never uses hosting.release except [hosting.add_routes]
claim never uses hosting.take_down except [hosting.add_routes]
claim never uses news.acknowledge except [news.add_routes]
claim never uses news.confirm except [news.add_routes]
claim never uses revising.reword except [revising.add_routes]
claim never uses revising.readdress except [revising.add_routes]
claim never uses revising.change_spokesperson except [revising.add_routes]
claim never uses calls.Seen.of

// Only a take-down or an edit says that a gathering is off, and each claims when it does.
claim never uses notices.send_for_call_off except [hosting.take_down, revising.reword]

claim never uses notices.queue except [
  notices.send_for,
  notices.send_for_new_venue,
  notices.send_for_call_off,
]

claim never uses jobs.Queue.add except [notices.queue, membership.Invitation.save, reset.send_link]

// The only other mail is a link to choose a password.
claim never uses Net.connect except [notices.send, password_reset.mail_codes]

fn main() {
  system.private_file_modes()  // so that this machine's other users can't read what it saves
  host = settings.host("HOST") else "127.0.0.1"
  port = settings.port("PORT") else 8080
  routes.config().validate(host)  // so that a bad setting stops it before it upgrades the data
  var page = built_page.load()
  with saved_state.Store = database.open(state.store_options) {
    // After a deploy, a returning visitor then downloads only what has changed in the scripts.
    earlier_pages.remember(edit page, database.upload_folder().path)
    membership.add_first_organizer()

    // Up to four cores serve requests. They share what's provided above, and each has its own
    // copy of anything that's created inside this call (stet doc SERVICE.cores).
    cores.each(config.core_count(port), _ => {
      http.serve(
        host,
        port,
        routes.config(),
        routes.identify,
        backend.error_response,
        store: database.upkeep(),
        router => {
          routes.add(edit router)

          router.public_page("GET /*", page)
          router.health("/healthz", () => true)
        },
        order: compression.Gzipped(),
      )
    })
  }
}

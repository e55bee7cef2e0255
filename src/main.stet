// Starts the server, which embeds the built page. Its settings are HOST, PORT, HOSTS, DATA,
// STET_BEHIND_PROXY, ADMIN_EMAIL, ADMIN_PASSWORD and those in mail_settings.stet.

import cores
import settings
import system
import server/backend
import server/built_page
import server/compression
import server/config
import server/earlier_pages
import server/http
import server/members
import server/password_reset
import server/private_rows
import server/saved_state
import ./access
import ./closing
import ./merging
import ./people
import ./privacy
import ./recalling
import ./reminder_mail
import ./reminding
import ./roles { Role }
import ./routes
import ./state { database }

// A saved account is read only for its author, or to be merged when its debrief closes.
claim never uses private_rows.read_as except [access.own_recollection, merging.merge_accounts]
claim never uses merging.merge_accounts except [closing.close]

// `==` on two of these would confirm a guess at an account, so one is made only for its author.
claim never uses private_rows.Private.new except [
  recalling.arrange,
  recalling.hand_in,
  recalling.take_back,
]

// Closing a copy of the data would show a timeline early, and two of those would give away an
// account that came in between. privacy.tests covers the other exports in closing.stet.
claim never uses closing.close except [closing.add_routes]

// No reminder or receipt goes out without a press.
claim never uses reminder_mail.queue_reminder except [reminding.Press.save]
claim never uses reminder_mail.queue_receipt except [reminding.Press.save]

// Inviting, removing, disabling or enabling someone takes a permission, which only an admin gets.
// The other three are ways round that.
claim before members.as_staff(caller) { caller.role >= Role.admin.rank() }
claim never uses members.allowed_by_app
claim never uses members.add_account
claim never uses members.as_self

// Each invitation's sender is recorded, so that it can be withdrawn when they stop being an admin.
claim never uses password_reset.invite except [people.Invitation.save]
claim never uses password_reset.invite_by_hand

fn main() {
  system.private_file_modes()  // so that this machine's other users can't read what it saves
  host = settings.host("HOST") else "127.0.0.1"
  port = settings.port("PORT") else 8080
  routes.config().validate(host)  // so that a bad setting stops it before it upgrades the data
  var page = built_page.load()
  with saved_state.Store = database.open(state.store_options) {
    // After a deploy, a returning visitor then downloads only what has changed in the scripts.
    earlier_pages.remember(edit page, database.upload_folder().path)
    people.add_first_admin()

    // Up to four cores serve requests. They share what's provided above, and each has its own
    // copy of anything that's created inside this call (stet doc SERVICE.cores).
    cores.each(config.core_count(port), _ => {
      http.serve(
        host,
        port,
        routes.config(),
        routes.identify,
        backend.error_response,
        store: database.upkeep(),
        router => {
          routes.add(edit router)

          router.public_page("GET /*", page)
          router.health("/healthz", () => true)
        },
        order: compression.Gzipped(),
      )
    })
  }
}

// Starts the server, which embeds the built page. Its settings are HOST, PORT, HOSTS, DATA,
// STET_BEHIND_PROXY, ADMIN_EMAIL, ADMIN_PASSWORD and those in mail_settings.stet.

import cores
import settings
import system
import server/account as logins
import server/backend
import server/built_page
import server/compression
import server/config
import server/earlier_pages
import server/http
import server/jobs
import server/members
import server/password_reset
import server/private_rows
import server/saved_state
import ./access
import ./account_mail
import ./answering
import ./line
import ./news
import ./offers  // so that it's proved
import ./people
import ./proposing
import ./refusals  // so that it's proved
import ./reset
import ./routes
import ./state { database }

// Only access.open, the job that gives a line its turns, and the rules that judge each change can
// look inside a saved proposal.
claim never uses private_rows.read_as except [
  access.open,
  line.take_turn,
  state.State.rules,
  state.State.invariants,
]

// An index can look inside one too, and any query can search its keys.
claim never uses private_rows.Private.read_for_index except [state.ProposalIndexes.add_keys]

// The store's rules would let any of a giver's calls say yes for them. Only these can save a
// proposal, and each claims to save just what it was sent.
claim never uses private_rows.Private.new except [
  answering.answer,
  line.take_turn,
  proposing.propose,
  proposing.wait_in_line,
  proposing.withdraw,
]

// Apart from the mail about accounts, there's no way around the claims in news.stet.
claim never uses jobs.Queue.add except [news.queue, people.Invitation.save, reset.send_link]

claim never uses Net.connect except [news.send, account_mail.send_links]

// Apart from the admin in the settings, an account comes only from an invitation, which takes a
// connector. The rest of these are Stet's other ways to add one.
claim never uses password_reset.invite except [people.Invitation.save]
claim never uses password_reset.invite_by_hand
claim never uses logins.sign_up_with_rules  // Every sign-up with a password calls this.
claim never uses members.sign_up_with_identity
claim never uses members.sign_up_as_guest
claim never uses members.add_account

// Whatever disables someone or lowers their role has to cancel their invitations, so nothing else
// may do either. An invitation sets only the role of its invitee, who has sent none.
claim never uses members.disable except [people.set_disabled]
claim never uses members.set_role except [people.set_role, people.Invitation.save]

fn main() {
  system.private_file_modes()  // so that this machine's other users can't read what it saves
  host = settings.host("HOST") else "127.0.0.1"
  port = settings.port("PORT") else 8080
  routes.config().validate(host)  // so that a bad setting stops it before it upgrades the data
  var page = built_page.load()
  with saved_state.Store = database.open(state.store_options) {
    // After a deploy, a returning visitor then downloads only what has changed in the scripts.
    earlier_pages.remember(edit page, database.upload_folder().path)
    people.add_first_admin()

    // Up to four cores serve requests, and share the store (stet doc SERVICE.cores).
    cores.each(config.core_count(port), _ => {
      http.serve(
        host,
        port,
        routes.config(),
        routes.identify,
        backend.error_response,
        store: database.upkeep(),
        router => {
          routes.add(edit router)

          router.public_page("GET /*", page)
          router.health("/healthz", () => true)
        },
        order: compression.Gzipped(),
      )
    })
  }
}

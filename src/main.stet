// A field course's notebook of strike and dip measurements. NOTES.md has the rules that must always
// hold, and README.md says what checks each.

import cores
import settings
import system
import server/auth
import server/config
import server/http
import server/mail
import server/members
import server/saved_state
import ./account_mail
import ./accounts
import ./bearings
import ./handover
import ./measurements
import ./notebook_sheet
import ./outcrop_routes
import ./outcrop_sheet
import ./photos
import ./privacy
import ./seasons
import ./section_routes
import ./state { database, leader_role }

// How long a write can be repeated with its key, from a camp that's been out of reach.
const retry_days = 30

fn add_routes(edit router: http.Router<Text>, mail_sender: Str) {
  // A new route that reads has to be added to the proof in privacy.stet, or else listed here.
  claim before http.Router.adds(_, route, _) {
    route.writes
      or privacy.Read.all.any(read => read.route == route.text)
      or route.text is "GET /seasons" | "GET /convert" | "GET /healthz"
  }

  // A reply that outgrows a request's usual memory has to be streamed. Raising the limit would only
  // work on a large machine.
  claim before http.Router.with(_, options, _) { options.memory is none }

  // package.stet leaves no other way for a request to make, shut out or bring back a leader.
  claim never uses handover.appoint_leader

  accounts.add_routes(edit router)
  bearings.add_routes(edit router)
  seasons.add_routes(edit router)
  measurements.add_routes(edit router)
  photos.add_routes(edit router)

  // These go through a whole notebook, which can take more than the usual 250 ms. Past its limit, a
  // request may be refused even on an idle server. Their long work is in `database.read`, which
  // doesn't hold up other requests.
  router.with(http.Options { cpu: 10s }, group => {
    outcrop_routes.add_routes(edit group)
    section_routes.add_routes(edit group)
    notebook_sheet.add_routes(edit group)
    outcrop_sheet.add_routes(edit group)
  })

  router.background(() => account_mail.send_codes(mail_sender))
  router.health("/healthz", () => true)
}

fn sign_in(request: http.SignInRequest) -> auth.SignIn<Text> {
  members.identify_caller(request, database.members())
}

fn main() {
  claim before http.serve { handover.appoint_leader returned _ }

  system.private_file_modes()  // so that this machine's other users can't read what it saves
  host = settings.host("HOST") else "127.0.0.1"
  port = settings.port("PORT") else 8080
  http_config = http.Config {
    max_body: 65_536,
    staff_role: leader_role,
    logged_params: ["season", "id"],
  }

  // Check the settings first, since opening the data may upgrade it, and that can't be undone.
  http_config.validate(host)
  mail_sender = account_mail.sender()
  _ = account_mail.relay()

  store_options = saved_state.Options {
    members: members.Options { names: :emails },
    files: photos.quotas,
    idempotency_key_ttl: 24h * retry_days,
    // This counts every key that's still kept, so it's the library's 100,000 for each of those
    // days.
    max_idempotency_keys_per_caller: 100_000 * retry_days,
  }

  with saved_state.Store = database.open(store_options) {
    handover.appoint_leader()
    cores.each(config.core_count(port), _ => {
      with mail.Transport = account_mail.relay() {
        http.serve(
          host,
          port,
          http_config,
          sign_in,
          http.coded_errors,
          router => add_routes(edit router, mail_sender),
          store: database.upkeep(),
        )
      }
    })
  }
}

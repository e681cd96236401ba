// A service that publishes a cruise salon's offers on ship time.
//
// The reckoning is pure, and each module builds on the last: times, ship_clock, itinerary, timing,
// recurrence, schedule, outlook and listing. state has the stored data, and the rest have the
// routes.
//
// What keeps each rule in NOTES.md. Apart from its guards, `State.rules` is proved for every route.
// 1. No second release: a Schedule has one window of real time, whose start `Schedule.revised`
//    keeps once it has come. `State.rules` refuses a change that moves it.
// 2. No offer lost to the clock: the claims on `Timing.window`, `Schedule.new` and
//    `Schedule.revised`.
// 3. A canceled port's offers are withdrawn: the claims on `Schedule.revised`, and `State.rules`.
// 4. Sea time only: the claims on `Schedule.hours` and `Outlook.new`, which every reply comes from,
//    and those on `Schedule.new` and `Schedule.revised`, by which a port or a late sailing only
//    pauses an offer.
// 5. Editions are kept as issued: `State.rules`.
// 6. Corrections and their titles: they're worked out at each reading, and listing_spec.stet says
//    what they must be. An edition's words are known by the claims on `issue`, since `State.rules`
//    keeps each offer's first words.
// 7. Drafts stay hidden: the claims in privacy.stet, and the one on `add_routes`.
// 8. Roles: `access.permit` and `State.rules`.
// 9. No stretched `clock` expiration: the claims on `Timing.bounded_window` and `Offer.revised`.
//    `State.rules` refuses a change to a published length.
// 10. One offer for a call or date: the claims on `State.make_offers`, and a guard in
//    `State.rules`.
// 11. A series makes all that it can: the claims on `Series.offer_for`, `State.make_offers` and
//    `revise`.
// 12. No change refused for a series: `State.make_offers` skips what it can't make, and
//    `route_limits.whole_voyage` allows for the largest, which test/world_cruise.stet tries.
// 13. A published timing stays, and a rewording moves no offer and makes none: `State.rules`.

import cores
import settings
import system
import server/auth
import server/config
import server/http
import server/members
import server/saved_state
import ./access { Role }
import ./crew
import ./offers
import ./passengers
import ./printing
import ./privacy
import ./revisions
import ./series
import ./state { database }
import ./voyages

fn add_routes(edit router: http.Router<Text>) {
  // Before you add a public route to this list, add it to `privacy.Question` if it reads offers.
  claim before http.Router.adds(_, route, _) {
    route.entry is :staff | :credential
      or route.text is "GET /healthz" | "POST /login" | "GET /voyages" | "GET /voyages/:voyage_id"
        | "GET /voyages/:voyage_id/now" | "GET /voyages/:voyage_id/listings/today"
        | "GET /voyages/:voyage_id/listings/:date" | "GET /voyages/:voyage_id/editions"
        | "GET /voyages/:voyage_id/editions/:date/:number"
  }

  crew.add_routes(edit router)
  voyages.add_routes(edit router)
  offers.add_routes(edit router)
  series.add_routes(edit router)
  revisions.add_routes(edit router)
  passengers.add_routes(edit router)
  printing.add_routes(edit router)
  router.health("/healthz", () => true)
}

fn sign_in(request: http.SignInRequest) -> auth.SignIn<Text> {
  members.identify_caller(request, database.members())
}

// HOSTS lists the names that the server answers to, and DATA is the folder for its data.
pub fn main() {
  system.private_file_modes()  // so that this machine's other users can't read what it saves
  host = settings.host("HOST") else "127.0.0.1"
  port = settings.port("PORT") else 8080
  http_config = http.Config { max_body: 65_536, staff_role: Role.staff.rank }

  // Check the settings first, since opening the data may upgrade it, and that can't be undone.
  http_config.validate(host)
  with saved_state.Store = database.open() {
    members.add_admin_from_env("MANAGER_NAME", "MANAGER_PASSWORD", database, Role.manager.rank)
    cores.each(config.core_count(port), _ => {
      http.serve(
        host,
        port,
        http_config,
        sign_in,
        http.coded_errors,
        add_routes,
        store: database.upkeep(),
      )
    })
  }
}

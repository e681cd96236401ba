// The routes that tell passengers what's on offer. They need no account. privacy.stet covers the
// functions that the handlers call, so put any new logic in those.
import json { Json }
import time { Date }
import server/http { Anyone, Request }
import server/verbs { Verbs }
import ./listing { Entry, Listing }
import ./route_limits { whole_voyage }
import ./state { State, database }
import ./times { Instant, Stamp }

pub fn add_routes(edit router: http.Router<Text>) {
  router.read("GET /voyages/:voyage_id/now", show_running)
  router.with(whole_voyage, group => {
    group.read("GET /voyages/:voyage_id/listings/today", show_today)
    group.read("GET /voyages/:voyage_id/listings/:date", show_date)
  })
}

pub data Running is Json { ship_time: Stamp, offers: List<Entry> }

fn show_running(_: Anyone, request: Request, voyage_id: Str) -> Running {
  now = Clock.now().seconds()
  database.read(request, state => running(state, voyage_id, now))
}

pub fn running(state: State, voyage_id: Str, now: Instant) -> Running {
  Running {
    ship_time: state.voyage(voyage_id).itinerary.clock.stamp(now),
    offers: listing.running_offers(state, voyage_id, now),
  }
}

fn show_today(_: Anyone, request: Request, voyage_id: Str) -> Listing {
  now = Clock.now().seconds()
  database.read(request, state => today(state, voyage_id, now))
}

pub fn today(state: State, voyage_id: Str, now: Instant) -> Listing {
  Listing(state, voyage_id, state.voyage(voyage_id).itinerary.clock.date_of(now), now)
}

fn show_date(_: Anyone, request: Request, voyage_id: Str, date: Date) -> Listing {
  now = Clock.now().seconds()
  database.read(request, state => Listing(state, voyage_id, date, now))
}

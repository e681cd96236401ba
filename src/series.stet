// The crew's routes for series.
import error
import format
import json { Json }
import time { Date }
import server/http { Created, Reply, Request, Response, Staff }
import server/verbs { Verbs }
import ./access
import ./approvals { Approval, Rewording }
import ./itinerary { Itinerary, PortName }
import ./outlook { Outlook }
import ./recurrence { Occasion }
import ./state { Offer, Series, SeriesStatus, SeriesTerms, State, database, max_offers_per_series }
import ./times { Instant }

pub fn add_routes(edit router: http.Router<Text>) {
  router.read("GET /voyages/:voyage_id/series", list)
  router.write("POST /voyages/:voyage_id/series", create)
  router.read("GET /voyages/:voyage_id/series/:id", show)
  router.write("PUT /voyages/:voyage_id/series/:id", rewrite)
  router.write("DELETE /voyages/:voyage_id/series/:id", discard)
  router.write("POST /voyages/:voyage_id/series/:id/publish", publish)
  router.write("POST /voyages/:voyage_id/series/:id/reword", reword)
  router.write("POST /voyages/:voyage_id/series/:id/withdraw", withdraw)
}

data SeriesView is Json {
  id: Text,
  version: Int,
  terms: format.Flat<SeriesTerms>,
  status: SeriesStatus,
  full: Bool,
  offers: List<OfferSummary>,
}

data SeriesViews is Json { series: List<SeriesView> }

// It has either a port or a date. A draft's offers have no ids.
data OfferSummary {
  id: Text?,
  port: PortName? = none,
  date: Date? = none,
  outlook: format.Flat<Outlook>,
}

fn OfferSummary.new(take id: Text?, occasion: Occasion, take outlook: Outlook) -> OfferSummary {
  match occasion {
    :call(port) => OfferSummary { id, port, outlook: format.Flat(outlook) }
    :at_sea(date, _) => OfferSummary { id, date, outlook: format.Flat(outlook) }
  }
}

// The offers that publishing would make now.
fn foreseen_offers(series: Series, itinerary: Itinerary, now: Instant) -> List<OfferSummary> {
  series.terms.timing.occasions(itinerary).filter_map(occasion => {
    offer = try series.offer_for(occasion, itinerary, now)
    OfferSummary(none, occasion, Outlook { ..offer.outlook(itinerary, now), status: :draft })
  })
}

fn summaries(made: [(Text, Offer)], itinerary: Itinerary, now: Instant) -> List<OfferSummary> {
  made.map(((id, offer)) => {
    origin = offer.origin else panic("a series' offer has an origin")
    OfferSummary(id, origin.occasion, offer.outlook(itinerary, now))
  })
}

fn view(state: State, voyage_id: Str, id: Str, now: Moment) -> SeriesView {
  series = state.one_series(voyage_id, id)
  itinerary = state.voyage(voyage_id).itinerary
  offers = if series.status is :draft {
    foreseen_offers(series, itinerary, now.seconds())
  } else {
    summaries(state.offers_made_by(voyage_id, id), itinerary, now.seconds())
  }

  SeriesView {
    id,
    version: series.version,
    terms: format.Flat(series.terms),
    status: series.status,
    full: offers.size >= max_offers_per_series,
    offers,
  }
}

fn list(_: Staff<Text>, request: Request, voyage_id: Str) -> SeriesViews {
  now = Clock.now()
  database.read(request, state => {
    state.check_voyage_exists(voyage_id)
    keys = state.series.all().under(voyage_id).keys()
    SeriesViews { series: keys.map(((_, id)) => view(state, voyage_id, id, now)) }
  })
}

fn show(_: Staff<Text>, request: Request, voyage_id: Str, id: Str) -> SeriesView {
  now = Clock.now()
  database.read(request, state => view(state, voyage_id, id, now))
}

fn create(caller: Staff<Text>, request: Request, voyage_id: Str, terms: SeriesTerms) -> Response {
  database.write(request, caller, (state, tx) => {
    access.permit(tx.role, :draft)
    state.check_voyage_exists(voyage_id)
    id = tx.new_id()
    state.series.insert((voyage_id, id), Series { terms })
    Created(view(state, voyage_id, id, tx.now)).respond()
  })
}

fn find_draft(state: State, voyage_id: Str, id: Str) -> Series {
  series = state.one_series(voyage_id, id)
  if series.status is not :draft {
    fail error.conflict("the series is already published", code: "published")
  }

  series
}

fn rewrite(
  caller: Staff<Text>,
  request: Request,
  voyage_id: Str,
  id: Str,
  terms: SeriesTerms,
) -> Response {
  database.write(request, caller, (state, tx) => {
    access.permit(tx.role, :draft)
    version = find_draft(state, voyage_id, id).version + 1
    state.series.put((voyage_id, id), Series { terms, version })
    http.json_of(200, view(state, voyage_id, id, tx.now))
  })
}

fn discard(caller: Staff<Text>, request: Request, voyage_id: Str, id: Str) -> Response {
  database.write(request, caller, (state, tx) => {
    access.permit(tx.role, :draft)
    _ = find_draft(state, voyage_id, id)
    state.series.remove((voyage_id, id))
    http.empty(204)
  })
}

fn publish(
  caller: Staff<Text>,
  request: Request,
  voyage_id: Str,
  id: Str,
  approval: Approval,
) -> Response {
  database.write(request, caller, (state, tx) => {
    access.permit(tx.role, :publish)
    series = find_draft(state, voyage_id, id)
    approval.check(series.version)

    state.series.put((voyage_id, id), Series { ..series, status: :published })
    _ = state.make_offers(voyage_id, id, tx.now.seconds())
    http.json_of(200, view(state, voyage_id, id, tx.now))
  })
}

// It may since have been withdrawn.
fn find_published(state: State, voyage_id: Str, id: Str) -> Series {
  series = state.one_series(voyage_id, id)
  if series.status is :draft {
    fail error.conflict("the series is only a draft", code: "draft")
  }

  series
}

fn reword(
  caller: Staff<Text>,
  request: Request,
  voyage_id: Str,
  id: Str,
  rewording: Rewording,
) -> Response {
  database.write(request, caller, (state, tx) => {
    access.permit(tx.role, :publish)
    series = find_published(state, voyage_id, id)
    if series.status is :withdrawn { fail error.conflict("the series is withdrawn", code: "over") }
    rewording.check(series.version)

    words = rewording.words()
    state.series.put((voyage_id, id), series.reworded(words))
    spec before = state.offers
    state.reword_offers(voyage_id, id, words, tx.now.seconds())

    // This is for the rule that an offer names just the series that made it.
    prove every key: (Text, Text) { state.offers.row(key)?.origin == before.row(key)?.origin }
    http.json_of(200, view(state, voyage_id, id, tx.now))
  })
}

fn withdraw(caller: Staff<Text>, request: Request, voyage_id: Str, id: Str) -> Response {
  database.write(request, caller, (state, tx) => {
    access.permit(tx.role, :publish)
    series = find_published(state, voyage_id, id)
    state.series.put((voyage_id, id), Series { ..series, status: :withdrawn })
    state.withdraw_offers(voyage_id, id, tx.now.seconds())
    http.json_of(200, view(state, voyage_id, id, tx.now))
  })
}

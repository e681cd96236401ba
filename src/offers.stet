// The crew's routes for offers.
import error
import format
import json { Json }
import server/http { Created, Reply, Request, Response, Staff }
import server/verbs { Verbs }
import ./access
import ./approvals { Approval, Rewording }
import ./itinerary { Itinerary }
import ./outlook { Outlook }
import ./schedule { Schedule }
import ./state { Offer, State, Terms, database }
import ./times { Instant }

pub fn add_routes(edit router: http.Router<Text>) {
  router.read("GET /voyages/:voyage_id/offers", list)
  router.write("POST /voyages/:voyage_id/offers", create)
  router.read("GET /voyages/:voyage_id/offers/:id", show)
  router.write("PUT /voyages/:voyage_id/offers/:id", rewrite)
  router.write("DELETE /voyages/:voyage_id/offers/:id", discard)
  router.write("POST /voyages/:voyage_id/offers/:id/publish", publish)
  router.write("POST /voyages/:voyage_id/offers/:id/reword", reword)
  router.write("POST /voyages/:voyage_id/offers/:id/withdraw", withdraw)
}

data OfferView is Json {
  id: Text,
  series: Text?,
  version: Int,
  terms: format.Flat<Terms>,
  outlook: format.Flat<Outlook>,
}

data OfferViews is Json { offers: List<OfferView> }

fn view(id: Str, offer: Offer, itinerary: Itinerary, now: Instant) -> OfferView {
  OfferView {
    id,
    series: offer.origin?.series_id,
    version: offer.version,
    terms: format.Flat(offer.terms),
    outlook: format.Flat(offer.outlook(itinerary, now)),
  }
}

fn saved_view(state: State, voyage_id: Str, id: Str, now: Moment) -> OfferView {
  view(id, state.offer(voyage_id, id), state.voyage(voyage_id).itinerary, now.seconds())
}

fn list(_: Staff<Text>, request: Request, voyage_id: Str) -> OfferViews {
  now = Clock.now().seconds()
  database.read(request, state => {
    itinerary = state.voyage(voyage_id).itinerary
    OfferViews {
      offers: state.offers_of(voyage_id).map(((id, offer)) => view(id, offer, itinerary, now)),
    }
  })
}

fn show(_: Staff<Text>, request: Request, voyage_id: Str, id: Str) -> OfferView {
  now = Clock.now()
  database.read(request, state => saved_view(state, voyage_id, id, now))
}

fn create(caller: Staff<Text>, request: Request, voyage_id: Str, terms: Terms) -> Response {
  database.write(request, caller, (state, tx) => {
    access.permit(tx.role, :draft)
    state.check_voyage_exists(voyage_id)
    id = tx.new_id()
    state.offers.insert((voyage_id, id), Offer { terms })
    Created(saved_view(state, voyage_id, id, tx.now)).respond()
  })
}

fn find_draft(state: State, voyage_id: Str, id: Str) -> Offer {
  offer = state.offer(voyage_id, id)
  if not offer.is_draft() {
    fail error.conflict("the offer is already published", code: "published")
  }

  offer
}

fn rewrite(
  caller: Staff<Text>,
  request: Request,
  voyage_id: Str,
  id: Str,
  terms: Terms,
) -> Response {
  database.write(request, caller, (state, tx) => {
    access.permit(tx.role, :draft)
    version = find_draft(state, voyage_id, id).version + 1
    state.offers.put((voyage_id, id), Offer { terms, version })
    http.json_of(200, saved_view(state, voyage_id, id, tx.now))
  })
}

fn discard(caller: Staff<Text>, request: Request, voyage_id: Str, id: Str) -> Response {
  database.write(request, caller, (state, tx) => {
    access.permit(tx.role, :draft)
    _ = find_draft(state, voyage_id, id)
    state.offers.remove((voyage_id, id))
    http.empty(204)
  })
}

fn publish(
  caller: Staff<Text>,
  request: Request,
  voyage_id: Str,
  id: Str,
  approval: Approval,
) -> Response {
  database.write(request, caller, (state, tx) => {
    access.permit(tx.role, :publish)
    offer = find_draft(state, voyage_id, id)
    approval.check(offer.version)

    schedule = Schedule(offer.terms.timing, state.voyage(voyage_id).itinerary, tx.now.seconds())
    if schedule.withdrawal() is some(reason) {
      fail error.conflict("the offer would never run", code: "{reason}")
    }

    state.offers.put((voyage_id, id), Offer { ..offer, schedule })
    http.json_of(200, saved_view(state, voyage_id, id, tx.now))
  })
}

fn reword(
  caller: Staff<Text>,
  request: Request,
  voyage_id: Str,
  id: Str,
  rewording: Rewording,
) -> Response {
  database.write(request, caller, (state, tx) => {
    access.permit(tx.role, :publish)
    offer = state.offer(voyage_id, id)
    if published_schedule(offer).is_over(tx.now.seconds()) {
      fail error.conflict("the offer is over", code: "over")
    }

    rewording.check(offer.version)
    state.check_ports(voyage_id, offer, tx.now.seconds())
    state.offers.put((voyage_id, id), offer.reworded(rewording.words()))
    http.json_of(200, saved_view(state, voyage_id, id, tx.now))
  })
}

fn published_schedule(offer: Offer) -> Schedule {
  offer.schedule else fail error.conflict("the offer is only a draft", code: "draft")
}

fn withdraw(caller: Staff<Text>, request: Request, voyage_id: Str, id: Str) -> Response {
  database.write(request, caller, (state, tx) => {
    access.permit(tx.role, :publish)
    offer = state.offer(voyage_id, id)
    schedule = published_schedule(offer).withdrawn_by_manager(tx.now.seconds())
    state.offers.put((voyage_id, id), Offer { ..offer, schedule })
    http.json_of(200, saved_view(state, voyage_id, id, tx.now))
  })
}

// The routes for printed listings. Each printing of a date is a new edition, which never changes.
import error
import format
import json { Json }
import time { Date }
import server/http { Anyone, Request, Response, Staff }
import server/verbs { Verbs }
import ./access
import ./listing { EditionId, Listing }
import ./state { Edition, State, database }
import ./times { Instant, Stamp }

pub fn add_routes(edit router: http.Router<Text>) {
  router.write("POST /voyages/:voyage_id/editions", print)
  router.read("GET /voyages/:voyage_id/editions", list)
  router.read("GET /voyages/:voyage_id/editions/:date/:number", fetch)
}

data Order is Json { date: Date }

fn print(caller: Staff<Text>, request: Request, voyage_id: Str, order: Order) -> Response {
  database.write(request, caller, (state, tx) => {
    access.permit(tx.role, :publish)
    as_issued(201, issue(edit state, voyage_id, order.date, tx.now.seconds()))
  })
}

data Document is Json { edition: Int, issued: Stamp, listing: format.Flat<Listing> }

// Saves the date's next edition, and returns its document.
fn issue(edit state: State, voyage_id: Str, date: Date, now: Instant) -> Text {
  listing = Listing(state, voyage_id, date, now)
  number = state.editions.count_under((voyage_id, date)) + 1
  issued = state.voyage(voyage_id).itinerary.clock.stamp(now)
  document = json.encode(Document { edition: number, issued, listing: format.Flat(listing) })
  listed = Map.of(listing.offers, entry => (entry.id, entry.hours))
  corrected = Map.of(listing.corrections, it => (it.entry.value.id, it.entry.value.hours))
  state.editions.insert((voyage_id, date, number), Edition {
    document,
    listed: Frozen.of(listed),
    corrected: Frozen.of(corrected),
  })

  document
}

fn as_issued(status: u16, document: Str) -> Response {
  http.bytes(status, "application/json", document.bytes)
}

data EditionIds is Json { editions: List<EditionId> }

fn list(_: Anyone, request: Request, voyage_id: Str) -> EditionIds {
  database.read(request, state => {
    if not state.voyages.has(voyage_id) { fail error.not_found() }
    keys = state.editions.all().under(voyage_id).keys()
    EditionIds { editions: keys.map(((_, date, edition)) => EditionId { date, edition }) }
  })
}

fn fetch(_: Anyone, request: Request, voyage_id: Str, date: Date, number: Int) -> Response {
  database.read(request, state => {
    as_issued(200, error.found(state.editions.get((voyage_id, date, number))).document)
  })
}

// The routes for printed listings. Each printing of a date is a new edition, which never changes.
import error
import format
import json { Json }
import time { Date }
import server/http { Anyone, Request, Response, Staff }
import server/verbs { Verbs }
import ./access
import ./listing { EditionId, Entry, Listing }
import ./route_limits { whole_voyage }
import ./state { Edition, Hours, State, Wordings, database }
import ./times { Instant, Stamp }

pub fn add_routes(edit router: http.Router<Text>) {
  router.with(whole_voyage, group => { group.write("POST /voyages/:voyage_id/editions", print) })

  router.read("GET /voyages/:voyage_id/editions", list)
  router.read("GET /voyages/:voyage_id/editions/:date/:number", fetch)
}

data Order is Json { date: Date }

fn print(caller: Staff<Text>, request: Request, voyage_id: Str, order: Order) -> Response {
  database.write(request, caller, (state, tx) => {
    access.permit(tx.role, :publish)
    as_issued(201, issue(edit state, voyage_id, order.date, tx.now.seconds()))
  })
}

data Document is Json { edition: Int, issued: Stamp, listing: format.Flat<Listing> }

spec fn has_hours_of(saved: Hours, entries: [Entry]) -> Bool {
  (every entry in entries { saved.get(entry.id) == entry.hours }) and every id: Text {
    not saved.has(id) or any entry in entries { entry.id == id }
  }
}

fn hours_of(entries: [Entry]) -> Hours {
  proved require every a in entries {
    every b in entries { a.id != b.id or a.hours == b.hours }
  }

  claim has_hours_of(result, entries)

  Frozen.of(Map.of(entries, entry => (entry.id, entry.hours)))
}

spec fn has_words_of(saved: Wordings, entries: [Entry], state: State, voyage_id: Str) -> Bool {
  every entry in entries {
    state.offers.row((voyage_id, entry.id)) is some(offer)
      and entry.title == (saved.get(entry.id) else offer.first_words()).title
      and entry.text == (saved.get(entry.id) else offer.first_words()).text
  }
}

// The words of each reworded offer that an edition lists or corrects.
fn rewordings(state: State, voyage_id: Str, listed: Hours, corrected: Hours) -> Wordings {
  claim every id: Text {
    if state.offers.row((voyage_id, id)) is some(offer)
        and not offer.is_draft()
        and (listed.has(id) or corrected.has(id)) {
      (result.get(id) else offer.first_words()) == offer.terms.words()
    }
  }

  var offers = state.published_offers(voyage_id)
  offers.retain(((id, offer)) => {
    offer.published_words is not none and (listed.has(id) or corrected.has(id))
  })

  Frozen.of(Map.of(offers, ((id, offer)) => (id, offer.terms.words())))
}

// Saves the date's next edition, and returns its document.
fn issue(edit state: State, voyage_id: Str, date: Date, now: Instant) -> Text {
  // Corrections are worked out from the saved hours, so those have to be the ones that are printed.
  claim if succeeds and Listing(old state, voyage_id, date, now) returns printed {
    next = (old state).editions.count_under((voyage_id, date)) + 1
    state.editions.row((voyage_id, date, next)) is some(saved)
      and saved.document == result
      and has_hours_of(saved.listed, printed.offers)
      and has_hours_of(saved.corrected, printed.corrections.map(it => it.entry.value))
  }

  // The same goes for the words.
  claim if succeeds and Listing(old state, voyage_id, date, now) returns printed {
    next = (old state).editions.count_under((voyage_id, date)) + 1
    state.editions.row((voyage_id, date, next)) is some(saved)
      and has_words_of(saved.reworded, printed.offers, state, voyage_id)
      and has_words_of(
        saved.reworded,
        printed.corrections.map(it => it.entry.value),
        state,
        voyage_id,
      )
  }

  listing = Listing(state, voyage_id, date, now)
  number = state.editions.count_under((voyage_id, date)) + 1
  issued = state.voyage(voyage_id).itinerary.clock.stamp(now)
  document = json.encode(Document { edition: number, issued, listing: format.Flat(listing) })
  listed = hours_of(listing.offers)
  corrected = hours_of(listing.corrections.map(it => it.entry.value))
  reworded = rewordings(state, voyage_id, listed, corrected)
  edition = Edition { document, listed, corrected, reworded }
  state.editions.insert((voyage_id, date, number), edition)
  document
}

fn as_issued(status: u16, document: Str) -> Response {
  http.bytes(status, "application/json", document.bytes)
}

data EditionIds is Json { editions: List<EditionId> }

fn list(_: Anyone, request: Request, voyage_id: Str) -> EditionIds {
  database.read(request, state => {
    state.check_voyage_exists(voyage_id)
    keys = state.editions.all().under(voyage_id).keys()
    EditionIds { editions: keys.map(((_, date, edition)) => EditionId { date, edition }) }
  })
}

fn fetch(_: Anyone, request: Request, voyage_id: Str, date: Date, number: Int) -> Response {
  database.read(request, state => {
    as_issued(200, error.found(state.editions.get((voyage_id, date, number))).document)
  })
}

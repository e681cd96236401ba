// The routes that change an itinerary, and those that preview such a change.
import error
import json { Json }
import server/http { Request, Response, Staff }
import server/verbs { Verbs }
import ./access
import ./itinerary { Itinerary, ItineraryForm, PortName }
import ./listing { Correction }
import ./outlook { Outlook }
import ./route_limits { whole_voyage }
import ./state { Offer, State, Voyage, database }
import ./times { Instant }

pub fn add_routes(edit router: http.Router<Text>) {
  router.with(whole_voyage, group => {
    group.write("PUT /voyages/:voyage_id/itinerary", replace_itinerary)
    group.read("POST /voyages/:voyage_id/itinerary/preview", preview_replacement)
    group.write("POST /voyages/:voyage_id/skip", skip_port)
    group.read("POST /voyages/:voyage_id/skip/preview", preview_skip)
  })
}

// `revision` is the one that the officer began from, so that an old copy can't bring back a port
// that has since been canceled.
data Replacement is Json { revision: Int, itinerary: ItineraryForm }
data Skip is Json { port: PortName }
type Alteration = replace(Replacement) | skip(Skip)

fn replace_itinerary(
  caller: Staff<Text>,
  request: Request,
  voyage_id: Str,
  new: Replacement,
) -> Response {
  save(caller, request, voyage_id, :replace(new))
}

fn preview_replacement(
  _: Staff<Text>,
  request: Request,
  voyage_id: Str,
  new: Replacement,
) -> Effects {
  preview(request, voyage_id, :replace(new))
}

fn skip_port(caller: Staff<Text>, request: Request, voyage_id: Str, skip: Skip) -> Response {
  save(caller, request, voyage_id, :skip(skip))
}

fn preview_skip(_: Staff<Text>, request: Request, voyage_id: Str, skip: Skip) -> Effects {
  preview(request, voyage_id, :skip(skip))
}

fn save(caller: Staff<Text>, request: Request, voyage_id: Str, alteration: Alteration) -> Response {
  database.write(request, caller, (state, tx) => {
    access.permit(tx.role, :navigate)
    http.json_of(200, revise(edit state, voyage_id, alteration, tx.now.seconds()))
  })
}

// A preview makes the real change on a copy, so the two can't disagree.
fn preview(request: Request, voyage_id: Str, alteration: Alteration) -> Effects {
  now = Clock.now().seconds()
  database.read(request, state => {
    var trial = copy state

    // allow(lost-edit): a preview saves nothing
    revise(edit trial, voyage_id, alteration, now)
  })
}

fn Alteration.applied_to(self, voyage: Voyage) -> Itinerary {
  match self {
    :replace(new) => {
      if new.revision != voyage.revision {
        fail error.conflict("the itinerary is now at revision {voyage.revision}", code: "stale")
      }

      Itinerary.submitted(new.itinerary)
    }
    :skip(skip) => {
      // The voyage would end at the call before, and offers for sea time with it.
      if voyage.itinerary.calls.last()?.port == skip.port {
        fail error.conflict(
          "the last call can't be skipped, so replace it in the itinerary",
          code: "last_call",
        )
      }

      var form = voyage.itinerary.form()
      edit call = form.calls.first_where(listed => listed.port == skip.port)
        else fail error.bad_request("the itinerary has no such port", code: "unknown_port")
      call.canceled = true
      Itinerary(form)
    }
  }
}

// An offer that the change makes has no `before`.
data Effect { id: Text, title: Text, before: Outlook?, after: Outlook }

// The offers that change, and all the corrections that today's listing then has.
data Effects is Json { offers: List<Effect>, corrections: List<Correction> }

// Whether each offer that the voyage had `before` has followed it to the itinerary that's saved.
spec fn offers_have_followed(state: State, before: State, voyage_id: Str, now: Instant) -> Bool {
  before.voyages.row(voyage_id)?.itinerary is some(former)
    and state.voyages.row(voyage_id)?.itinerary is some(saved)
    and every id: Text {
      if before.offers.row((voyage_id, id)) is some(was) {
        state.offers.row((voyage_id, id)) == was.revised(former, saved, now)
      }
    }
}

spec fn none_runs_for_canceled_port(state: State, voyage_id: Str, now: Instant) -> Bool {
  state.voyages.row(voyage_id) is some(saved) and every id: Text {
    if state.offers.row((voyage_id, id)) is some(offer) {
      not offer.runs_for_canceled_port(saved.itinerary, now)
    }
  }
}

// Reschedules the voyage, and then has each series make all that it can.
fn revise(edit state: State, voyage_id: Str, alteration: Alteration, now: Instant) -> Effects {
  claim if succeeds { offers_have_followed(state, old state, voyage_id, now) }
  claim if succeeds { none_runs_for_canceled_port(state, voyage_id, now) }
  claim if succeeds {
    every series_id: Text { state.is_up_to_date(voyage_id, series_id, now) }
  }

  // No offer's terms change, nor another voyage's offer at all. A new one is a published series'.
  claim if succeeds {
    every key: (Text, Text) {
      if (old state).offers.row(key) is some(was) {
        state.offers.row(key) is some(offer)
          and identical(offer.terms, was.terms)
          and identical(offer.published_words, was.published_words)
          and identical(offer.origin, was.origin)
          and (key.0 == voyage_id or identical(offer, was))
      } else if state.offers.row(key) is some(offer) {
        key.0 == voyage_id and state.may_make(voyage_id, offer, now)
      }
    }
  }

  claim state.voyages.differs_only_at((old state).voyages, voyage_id)
  claim identical(state.series, (old state).series)

  var offers = reschedule(edit state, voyage_id, alteration, now)
  itinerary = state.voyage(voyage_id).itinerary
  for (id, offer) in state.make_all_offers(voyage_id, now) {
    after = offer.outlook(itinerary, now)
    offers.push(Effect { id, title: offer.terms.title, before: none, after })
  }

  today = itinerary.clock.date_of(now)
  Effects { offers, corrections: listing.corrections_on(state, voyage_id, today, now) }
}

// Changes the itinerary and its offers' schedules together.
fn reschedule(
  edit state: State,
  voyage_id: Str,
  alteration: Alteration,
  now: Instant,
) -> List<Effect> {
  claim if succeeds { offers_have_followed(state, old state, voyage_id, now) }
  claim if succeeds { none_runs_for_canceled_port(state, voyage_id, now) }

  // It makes no offer, and leaves other voyages alone.
  claim if succeeds {
    every id: Text {
      if (old state).offers.row((voyage_id, id)) is none {
        state.offers.row((voyage_id, id)) is none
      }
    }
  }

  claim state.voyages.differs_only_at((old state).voyages, voyage_id)
  claim every key: (Text, Text) {
    key.0 == voyage_id or identical(state.offers.row(key), (old state).offers.row(key))
  }

  voyage = state.voyage(voyage_id)
  itinerary = alteration.applied_to(voyage)
  state.voyages.put(voyage_id, Voyage { ..voyage, itinerary, revision: voyage.revision + 1 })

  var offers = List<Effect>()
  rows = state.offers_of(voyage_id)
  for done, (id, offer) in rows {
    invariant every i in 0..done {
      state.offers.row((voyage_id, rows[i].0)) is some(saved)
        and not saved.runs_for_canceled_port(itinerary, now)
    }

    invariant every i in done..rows.size { state.offers.row((voyage_id, rows[i].0)) == rows[i].1 }

    revised = offer.revised(voyage.itinerary, itinerary, now)
    if revised != offer { state.offers.put((voyage_id, id), revised) }

    (before, after) = (offer.outlook(voyage.itinerary, now), revised.outlook(itinerary, now))
    if before != after {
      offers.push(Effect { id, title: offer.terms.title, before, after })
    }
  }

  offers
}

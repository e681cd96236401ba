// What passengers are told about one date. The functions that take the State only fetch rows, and
// pass them to others that can't see a draft. The proof in privacy.stet depends on that.
part corrections, listing_spec

import error
import format
import json { Json }
import time { Date }
import server/store
import ./itinerary { Itinerary }
import ./outlook { Outlook, Period }
import ./ship_clock { ShipClock }
import ./state { Edition, Hours, Offer, State, Terms, Voyage, Wordings, Words }
import ./times { Instant, Span }
import ./timing { Reason }

// An offer that the manager has published. Passengers are shown nothing else.
data Published { id: Text, terms: Terms, published_words: Words?, outlook: Outlook }

fn published(state: State, voyage_id: Str, itinerary: Itinerary, now: Instant) -> List<Published> {
  claim every shown in result {
    state.offers.row((voyage_id, shown.id)) is some(offer)
      and offer.schedule is some(schedule)
      and shown.terms == offer.terms
      and shown.published_words == offer.published_words
      and shown.outlook == Outlook(schedule, offer.terms.timing, itinerary, now)
  }

  claim every id: Text {
    state.offers.row((voyage_id, id))?.schedule is none or any shown in result { shown.id == id }
  }

  claim have_distinct_ids(result)

  with_outlooks(state.published_offers(voyage_id), itinerary, now)
}

fn with_outlooks(offers: [(Text, Offer)], itinerary: Itinerary, now: Instant) -> List<Published> {
  offers.map(((id, offer)) => {
    outlook = offer.outlook(itinerary, now)
    Published { id, terms: offer.terms, published_words: offer.published_words, outlook }
  })
}

// The periods that touch a date, each given whole. A withdrawn offer is only listed on the dates
// that had ended by then.
fn Published.hours_on(self, date: Span) -> List<Period> {
  claim result == @due_on(date)

  if @outlook.status is :withdrawn and @outlook.expires is some(end) and end.at < date.until {
    return []
  }

  @outlook.hours.filter(period => period.span().overlaps(date))
}

pub data Entry { id: Text, title: Text, text: Text, sea_only: Bool, hours: List<Period> }

fn Published.entry(self, take hours: List<Period>) -> Entry {
  Entry { id: @id, title: @terms.title, text: @terms.text, sea_only: @terms.timing.sea_only, hours }
}

pub fn running_offers(state: State, voyage_id: Str, now: Instant) -> List<Entry> {
  claim if state.voyages.row(voyage_id) is some(voyage) {
    succeeds and every id: Text {
      (any entry in result { entry.id == id })
        == (state.offers.row((voyage_id, id)) is some(offer)
          and offer.schedule is some(schedule)
          and schedule.runs_at(now, offer.terms.timing, voyage.itinerary))
    }
  }

  running_entries(published(state, voyage_id, state.voyage(voyage_id).itinerary, now))
}

fn running_entries(offers: [Published]) -> List<Entry> {
  offers
    .filter(offer => offer.outlook.status is :running)
    .map(offer => offer.entry(offer.outlook.hours))
}

pub data EditionId { date: Date, edition: Int }

pub data Listing { voyage: Text, date: Date, offers: List<Entry>, corrections: List<Correction> }
pub Listing is Json

// Fails with a 404 for a date that's outside the voyage, unless it has an offer or an edition.
pub fn Listing.new(state: State, voyage_id: Str, date: Date, now: Instant) -> Listing {
  claim if succeeds {
    result.date == date and result.corrections == corrections_on(state, voyage_id, date, now)
  }

  claim if succeeds { has_each_offer_once(result.corrections) }
  claim if state.voyages.row(voyage_id)?.itinerary is some(itinerary) {
    when = itinerary.clock.span_of(date)
    all = published(state, voyage_id, itinerary, now)
    if succeeds {
      are_right_entries(result.offers, all, when)
    } else {
      are_right_entries([], all, when)
        and not when.overlaps(itinerary.span())
        and every number: Int { state.editions.row((voyage_id, date, number)) is none }
    }
  }

  voyage = state.voyage(voyage_id)
  offers = published(state, voyage_id, voyage.itinerary, now)
  compose(voyage, date, offers, sheets_of(state.editions, voyage_id, voyage.itinerary.clock))
}

fn compose(voyage: Voyage, date: Date, offers: [Published], sheets: [Sheet]) -> Listing {
  proved require have_distinct_ids(offers)

  span = voyage.itinerary.clock.span_of(date)
  entries = entries_on(span, offers)
  is_printed = sheets.any(sheet => sheet.id.date == date)
  if entries.is_empty() and not is_printed and not span.overlaps(voyage.itinerary.span()) {
    fail error.not_found("the voyage has no such date")
  }

  corrections = corrections_to(sheets, offers, span.from)
  Listing { voyage: voyage.name, date, offers: entries, corrections }
}

fn entries_on(date: Span, offers: [Published]) -> List<Entry> {
  claim are_right_entries(result, offers, date)

  offers
    .map(offer => offer.entry(offer.hours_on(date)))
    .filter(entry => not entry.hours.is_empty())
    .sorted_by(entry => entry.hours[0].from.at)
}

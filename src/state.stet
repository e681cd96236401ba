// The stored data, and the rules that every change to it has to follow.
part series_offers

import error
import json
import time
import server/saved_state { Tx }
import server/store
import ./access
import ./itinerary { Itinerary }
import ./outlook { Outlook, Period }
import ./recurrence { Occasion, Recurrence }
import ./schedule { Schedule }
import ./times { Instant, Seconds, hour }
import ./timing { Timing }

pub type VoyageName = Text where not it.is_blank() and it.size <= 200

// `revision` counts the itinerary's versions.
pub data Voyage { name: VoyageName, itinerary: Itinerary, revision: Int = 1 }

pub type Title = Text where not it.is_blank() and it.size <= 200
pub type OfferText = Text where it.size <= 2_000

// What staff write.
pub data Terms { title: Title, text: OfferText = "", timing: Timing }
pub Terms is json.Json

// The part of the terms that the manager may change after publishing.
pub data Words { title: Title, text: OfferText }

pub fn Terms.words(self) -> Words {
  // The claims on corrections call this too.
  claim result.title == @title and result.text == @text

  Words { title: @title, text: @text }
}

// The series that made an offer, and what for.
pub data Origin { series_id: Text, occasion: Occasion }

// `version` counts the drafts and rewordings of its terms. It has a schedule once it's published.
pub data Offer {
  terms: Terms,
  version: Int = 1,
  schedule: Schedule? = none,
  // This is only kept for a `clock` expiration. A series saves it as it makes the offer. Otherwise
  // the first change of itinerary after publishing does, from the itinerary that it replaces.
  published_length: Seconds? = none,
  origin: Origin? = none,
  // Its first rewording saves the words that it replaces, which earlier editions were printed with.
  published_words: Words? = none,
}

pub fn Offer.is_draft(self) -> Bool { @schedule is none }

pub spec fn Offer.runs_for_canceled_port(self, itinerary: Itinerary, now: Instant) -> Bool {
  @schedule is some(:set(window))
    and max(window.from, now) < window.until
    and @terms.timing.is_tied_to_canceled_port(itinerary)
}

// Whether a series made it for a part of a date that's no longer wholly at sea.
fn Offer.has_lost_its_date(self, itinerary: Itinerary) -> Bool {
  @origin?.occasion is some(:at_sea(date, part)) and part.is_interrupted(date, itinerary)
}

// The offer once `itinerary` has replaced `former`.
pub fn Offer.revised(self, former: Itinerary, itinerary: Itinerary, now: Instant) -> Offer {
  claim not result.runs_for_canceled_port(itinerary, now)
  claim keeps_release(@schedule, result.schedule, now)
  claim identical(result.terms, @terms) and identical(result.origin, @origin)
  claim identical(result.published_words, @published_words)
  claim result.schedule == @schedule or result.schedule?.withdrawal() is not some(:by_manager)
  claim if @schedule is some(had) {
    if @has_lost_its_date(itinerary) and not had.is_released(now) and not had.is_over(now) {
      result.schedule is some(:withdrawn(:not_at_sea))
    } else {
      result.schedule == had.revised(@terms.timing, itinerary, now, result.published_length)
    }
  }

  // The published length is the rule's whole time, even if some was in port or already past.
  claim if not @is_draft() and @published_length is none and @terms.timing.expiration is :clock(_) {
    if @terms.timing.window(former) returns meant {
      result.published_length is some(length) and length == meant.until - meant.from
    }
  }

  // No change moves a `clock` expiration further from its rule's start than the published length
  // and 12 hours.
  claim if @terms.timing.expiration is :clock(_) and result.schedule is some(:set(window)) {
    if result.published_length is some(length) and now < window.until {
      @schedule?.window()?.until == window.until
        or (@terms.timing.window(itinerary) returns meant
          and window.until <= meant.from + length + 12 * 3_600)
    }
  }

  was = @schedule else return self
  published_length = @published_length else @terms.timing.length_by_clock(former)
  awaits_release = not was.is_released(now) and not was.is_over(now)
  schedule: Schedule = if awaits_release and @has_lost_its_date(itinerary) {
    :withdrawn(:not_at_sea)
  } else {
    was.revised(@terms.timing, itinerary, now, published_length)
  }

  Offer { ..self, schedule, published_length }
}

// The words that it was published with.
pub fn Offer.first_words(self) -> Words { @published_words else @terms.words() }

pub fn Offer.reworded(self, words: Words) -> Offer {
  claim result.terms.title == words.title and result.terms.text == words.text
  claim result.version == @version + 1 and identical(result.origin, @origin)

  terms = Terms { ..@terms, title: words.title, text: words.text }
  Offer { ..self, terms, version: @version + 1, published_words: @first_words() }
}

// A draft is shown with the times that it would get if it were published now.
pub fn Offer.outlook(self, itinerary: Itinerary, now: Instant) -> Outlook {
  timing = @terms.timing
  if @schedule is some(schedule) { return Outlook(schedule, timing, itinerary, now) }
  Outlook { ..Outlook(Schedule(timing, itinerary, now), timing, itinerary, now), status: :draft }
}

// What staff write for a series.
pub data SeriesTerms { title: Title, text: OfferText = "", timing: Recurrence }
pub SeriesTerms is json.Json

pub type SeriesStatus = draft | published | withdrawn

pub data Series { terms: SeriesTerms, version: Int = 1, status: SeriesStatus = :draft }

pub fn Series.reworded(self, words: Words) -> Series {
  claim result.terms.title == words.title and result.terms.text == words.text
  claim result.version == @version + 1 and result.status == @status

  terms = SeriesTerms { ..@terms, title: words.title, text: words.text }
  Series { ..self, terms, version: @version + 1 }
}

// Each offer's hours, by its id. It's frozen so that corrections can use every edition's at once
// without copying them.
pub type Hours = Frozen<Map<Text, List<Period>>>

// The same for their words.
pub type Wordings = Frozen<Map<Text, Words>>

// A printed listing. The document is kept as text, so that not even a later version of this program
// can show it differently.
pub data Edition {
  document: Text,
  listed: Hours,     // what it lists for its date
  corrected: Hours,  // what its corrections say
  // Its words for the offers that had been reworded. It gives any other offer's first words.
  reworded: Wordings = Frozen.of(Map()),
}

// Each key begins with the voyage's id.
pub data OfferIndexes { ordinary: store.Index<Text>, origin: store.Index<OriginKey> }

pub OfferIndexes is store.Indexes<(Text, Text), Offer> {
  fn add_keys(edit self, key: (Text, Text), offer: Offer) {
    origin = offer.origin else return @ordinary.add(key.0)
    @origin.add(origin.key(key.0))
  }
}

// A voyage, a series, and a port or a day's number. No port's name is empty.
pub type OriginKey = (Text, Text, Text, Int)

fn Origin.key(self, voyage_id: Str) -> OriginKey {
  match @occasion {
    :call(port) => (voyage_id, @series_id, port, 0)
    :at_sea(date, _) => (voyage_id, @series_id, "", date.day_number())
  }
}

pub type State {
  pub voyages: store.Table<Text, Voyage> = store.Table(),
  // by voyage and id
  pub offers: store.Table<(Text, Text), Offer, store.InMemory, OfferIndexes> = store.Table(),
  // by voyage, date and number
  pub editions: store.Table<(Text, time.Date, Int), Edition> = store.Table(),
  pub series: store.Table<(Text, Text), Series> = store.Table(),  // by voyage and id
}

pub State is store.Tables

pub const database = saved_state.Database<State>.new()

pub fn State.voyage(self, id: Str) -> Voyage { error.found(@voyages.get(id)) }

pub fn State.offer(self, voyage_id: Str, id: Str) -> Offer {
  error.found(@offers.get((voyage_id, id)))
}

// No change leaves an offer to run for a canceled port, but the proofs of `rules` start from any
// rows at all. So a change that saves an offer with the schedule that it had calls this first.
pub fn State.check_ports(self, voyage_id: Str, offer: Offer, now: Instant) {
  if misses_a_port(offer, @voyages.get(voyage_id), now) { panic("the offer's port is canceled") }
}

// A voyage's offers with their ids, oldest first. A series' offers count as being as old as it is.
pub fn State.offers_of(self, voyage_id: Str) -> List<(Text, Offer)> {
  claim every (id, offer) in result { identical(@offers.row((voyage_id, id)), some(offer)) }
  claim every j in 0..result.size {
    every i in 0..j { result[i].0 < result[j].0 }
  }

  claim every id: Text {
    if @offers.row((voyage_id, id)) is some(offer) { result.has((id, offer)) }
  }

  @offers.all().under(voyage_id).to_list().map((((_, id), offer)) => (id, offer))
}

// Whether the rows are just the voyage's published offers, oldest first.
pub spec fn State.has_published(self, voyage_id: Str, rows: [(Text, Offer)]) -> Bool {
  are_saved = every (id, offer) in rows {
    identical(@offers.row((voyage_id, id)), some(offer)) and offer.schedule is not none
  }

  are_in_order = every j in 0..rows.size {
    every i in 0..j { rows[i].0 < rows[j].0 }
  }

  are_all = every id: Text {
    @offers.row((voyage_id, id))?.schedule is none or any row in rows { row.0 == id }
  }

  are_saved and are_in_order and are_all
}

// The offers that passengers may know of.
pub fn State.published_offers(self, voyage_id: Str) -> List<(Text, Offer)> {
  claim @has_published(voyage_id, result)

  var offers = @offers_of(voyage_id)
  offers.retain(((_, offer)) => not offer.is_draft())
  offers
}

pub State is saved_state.Stored {
  keeps_members = true

  fn rules(before: State, after: State, edit tx: Tx) {
    // A new table won't compile until it's listed here.
    State { voyages, offers, editions, series } = after
    now = tx.now.seconds()

    as_issued = editions.all_old_rows(before.editions, _ => false)
    kept_as_issued = tx.keeps_rule("a printed listing is never changed or removed", as_issued)
    proved require kept_as_issued

    by_officer = voyages.all_changes(before.voyages, (_, _, _) => access.allows(tx.role, :navigate))
    kept_by_officer = tx.keeps_rule("only an officer changes a voyage", by_officer)
    proved require kept_by_officer

    by_manager = offers.all_changes(before.offers, ((voyage_id, _), was, offer) => {
      was?.schedule is not none
        or offer?.schedule is none
        or access.allows(tx.role, :publish)
        or (was is none and before.comes_from_series(voyage_id, offer))
    }) and editions.all_changes(before.editions, (_, _, _) => access.allows(tx.role, :publish))

    kept_by_manager = tx.keeps_rule("only the manager publishes", by_manager)
    proved require kept_by_manager

    by_drafter = offers.all_changes(before.offers, ((voyage_id, _), was, offer) => {
      offer?.terms == was?.terms
        or access.allows(tx.role, :draft)
        or (was is none and before.comes_from_series(voyage_id, offer))
    })

    kept_by_drafter = tx.keeps_rule("only staff and the manager write offers", by_drafter)
    proved require kept_by_drafter

    by_scheduler = offers.all_changes(before.offers, (_, was, offer) => {
      may_reschedule(tx.role, was?.schedule, offer?.schedule)
    })

    kept_by_scheduler = tx.keeps_rule("only an officer or the manager reschedules", by_scheduler)
    proved require kept_by_scheduler

    as_published = offers.all_changes(before.offers, (_, was, offer) => {
      was?.schedule is none
        or (offer?.schedule is not none and offer?.terms.timing == was?.terms.timing)
    })

    kept_as_published = tx.keeps_rule("a published offer keeps its timing", as_published)
    proved require kept_as_published

    reworded_by_manager = offers.all_changes(before.offers, (_, was, offer) => {
      schedule = was?.schedule else return true
      offer?.terms == was?.terms or (access.allows(tx.role, :publish) and not schedule.is_over(now))
    })

    kept_reworded_by_manager =
      tx.keeps_rule("only the manager rewords an offer, until it's over", reworded_by_manager)
    proved require kept_reworded_by_manager

    as_first_worded = offers.all_changes(before.offers, (_, was, offer) => {
      was?.schedule is none or offer?.first_words() == was?.first_words()
    })

    kept_as_first_worded = tx.keeps_rule("an offer's first words stay on record", as_first_worded)
    proved require kept_as_first_worded

    as_long = offers.all_changes(before.offers, (_, was, offer) => {
      was?.schedule is none
        or was?.published_length is none
        or offer?.published_length == was?.published_length
    })

    kept_as_long = tx.keeps_rule("an offer keeps its published length", as_long)
    proved require kept_as_long

    released_once = offers.all_changes(before.offers, (_, was, offer) => {
      keeps_release(was?.schedule, offer?.schedule, now)
    })

    kept_released_once = tx.keeps_rule("an offer is released only once", released_once)
    proved require kept_released_once

    // Either a voyage's change or an offer's could break this.
    has_ports = voyages.all_changes(before.voyages, (id, _, voyage) => {
      after.offers_of(id).all(((_, offer)) => not misses_a_port(offer, voyage, now))
    })
      and offers.all_changes(before.offers, ((voyage_id, _), _, changed) => {
        not (changed is some(offer) and misses_a_port(offer, voyages.get(voyage_id), now))
      })

    kept_has_ports = tx.keeps_rule("a canceled port's offers are withdrawn", has_ports)
    proved require kept_has_ports

    series_by_drafter = series.all_changes(before.series, (_, was, changed) => {
      changed?.terms == was?.terms or access.allows(tx.role, :draft)
    })

    kept_series_by_drafter =
      tx.keeps_rule("only staff and the manager write series", series_by_drafter)
    proved require kept_series_by_drafter

    series_by_manager = series.all_changes(before.series, (_, was, changed) => {
      (changed?.status else SeriesStatus.draft) == (was?.status else SeriesStatus.draft)
        or access.allows(tx.role, :publish)
    })

    kept_series_by_manager =
      tx.keeps_rule("only the manager publishes or withdraws a series", series_by_manager)
    proved require kept_series_by_manager

    series_as_published = series.all_changes(before.series, (_, was, changed) => {
      match was?.status {
        none | some(:draft) => true
        some(:published) =>
          changed?.terms.timing == was?.terms.timing and changed?.status is not some(:draft)
        some(:withdrawn) => changed == was
      }
    })

    kept_series_as_published =
      tx.keeps_rule("a series is published once, and keeps its timing", series_as_published)
    proved require kept_series_as_published

    rewords_no_series = series.all_changes(before.series, (_, was, changed) => {
      was?.status is none | some(:draft) or changed?.terms == was?.terms
    })

    kept_series_reworded_by_manager = tx.keeps_rule(
      "only the manager rewords a series",
      rewords_no_series or access.allows(tx.role, :publish),
    )
    proved require kept_series_reworded_by_manager

    from_series = offers.all_changes(before.offers, ((voyage_id, _), was, offer) => {
      offer?.origin == was?.origin
        or (was?.schedule is none and offer?.origin is none)
        or (was is none and after.comes_from_series(voyage_id, offer))
    })

    kept_from_series = tx.keeps_rule("an offer names just the series that made it", from_series)
    proved require kept_from_series

    rewords_nothing = rewords_no_series and offers.all_changes(before.offers, (_, was, offer) => {
      was?.schedule is none or offer?.terms == was?.terms
    })

    moves_nothing = voyages.all_changes(before.voyages, (_, was, voyage) => voyage == was)
      and offers.all_changes(before.offers, (_, was, offer) => {
        was is not none
          and offer?.schedule == was?.schedule
          and offer?.published_length == was?.published_length
      })

    kept_only_words =
      tx.keeps_rule("a rewording moves no offer, and makes none", rewords_nothing or moves_nothing)
    proved require kept_only_words

    made_once = offers.all_changes(before.offers, ((voyage_id, _), _, offer) => {
      origin = offer?.origin else return true
      offers.count_by(it => it.origin, origin.key(voyage_id)) == 1
    })

    tx.guard_rule("a series makes one offer for a call or date", made_once)

    has_room_for_series = series.all_changes(
      before.series,
      ((voyage_id, _), _, _) => series.count_under(voyage_id) <= 20,
    )
    tx.guard_rule(
      "a voyage's series are limited",
      has_room_for_series,
      message: "A voyage has at most 20 series.",
    )

    has_room = offers.all_changes(
      before.offers,
      ((voyage_id, _), _, _) => offers.count_by(it => it.ordinary, voyage_id) <= 500,
    )
    tx.guard_rule(
      "a voyage's offers are limited",
      has_room,
      message: "A voyage has at most 500 offers.",
    )

    can_print = editions.all_changes(
      before.editions,
      ((voyage_id, _, _), _, _) => editions.count_under(voyage_id) <= 500,
    )
    tx.guard_rule(
      "a voyage's editions are limited",
      can_print,
      message: "A voyage has at most 500 editions.",
    )
  }
}

// Whether the offer names a published series, and has that series' terms for its call or date.
fn State.comes_from_series(self, voyage_id: Str, offer: Offer?) -> Bool {
  offer?.origin is some(origin)
    and @series.get((voyage_id, origin.series_id)) is some(series)
    and series.status is :published
    and series.terms_for(origin.occasion) == offer?.terms
}

// An officer's change can withdraw an offer, but not in the manager's name.
fn may_reschedule(rank: Int, before: Schedule?, after: Schedule?) -> Bool {
  after == before
    or access.allows(rank, :publish)
    or (access.allows(rank, :navigate) and after?.withdrawal() is not some(:by_manager))
}

fn keeps_release(before: Schedule?, after: Schedule?, now: Instant) -> Bool {
  // The harm, in terms that the routes don't share: an offer that has begun gets another
  // beginning, or one that has ended runs again.
  claim if result and before is some(:set(had) | :stopped(had, _)) and had.from <= now {
    after is some(:set(window) | :stopped(window, _)) and window.from == had.from
  }

  claim if result and before is some(:set(had)) and had.until <= now { after == before }
  claim if result and before is some(:stopped(_, _) | :withdrawn(:by_manager)) { after == before }

  was = before else return true
  if was.is_over(now) { return after == was }
  not was.is_released(now) or after?.window()?.from == was.window()?.from
}

// Whether the offer is still to run, though the ship isn't calling at a port that it's tied to.
fn misses_a_port(offer: Offer, voyage: Voyage?, now: Instant) -> Bool {
  claim if voyage is some(found) { result == offer.runs_for_canceled_port(found.itinerary, now) }

  is_to_run = offer.schedule is some(schedule) and schedule is :set(_) and not schedule.is_over(now)
  is_to_run and offer.terms.timing.ports().any(port => voyage?.itinerary.stay_at(port) is none)
}

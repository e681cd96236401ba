// How a series makes its offers.
part of state

fn Series.terms_for(self, occasion: Occasion) -> Terms? {
  Terms { title: @terms.title, text: @terms.text, timing: try @terms.timing.timing_for(occasion) }
}

pub const max_offers_per_series = 200
const max_length_for_a_call = 18 * hour

// Whether an offer for that call or date would run, and isn't too long. Only one that has a plain
// length can be, and no clock change makes it so.
spec fn Series.could_offer(self, occasion: Occasion, itinerary: Itinerary, now: Instant) -> Bool {
  @terms.timing.timing_for(occasion) is some(timing)
    and timing.window(itinerary) returns meant
    and ((timing.defined_plain_length(itinerary) else 0) <= 18 * 3_600
      or meant.until - meant.from <= 18 * 3_600)
    and any at: Instant {
      now <= at and meant.has(at) and timing.may_run_at(at, itinerary)
    }
}

spec fn Offer.is_just_published(self, itinerary: Itinerary, now: Instant) -> Bool {
  @schedule is some(:set(_))
    and @schedule == Schedule(@terms.timing, itinerary, now)
    and not @runs_for_canceled_port(itinerary, now)
    and @published_length == @terms.timing.published_length_on(itinerary)
}

// Its offer for that call or date, as if the manager published it now. Returns none if that would
// never run, or is for a call and has a `clock` expiration that would be too far off.
pub fn Series.offer_for(self, occasion: Occasion, itinerary: Itinerary, now: Instant) -> Offer? {
  claim (result is not none) == @could_offer(occasion, itinerary, now)
  claim if result is some(offer) {
    @terms_for(occasion) == offer.terms and offer.is_just_published(itinerary, now)
  }

  terms = try @terms_for(occasion)
  schedule = Schedule(terms.timing, itinerary, now)
  if schedule is not :set(_) { return none }
  published_length = terms.timing.published_length_on(itinerary)
  is_too_long = published_length is some(length)
    and terms.timing.plain_length(itinerary) is some(plain_length)
    and min(length, plain_length) > max_length_for_a_call
  if is_too_long { return none }
  Offer { terms, schedule, published_length }
}

spec fn State.has_made(self, voyage_id: Str, origin: Origin) -> Bool {
  any id: Text { @offers.row((voyage_id, id))?.origin == origin }
}

spec fn State.is_full(self, voyage_id: Str, series_id: Str) -> Bool {
  any rows: List<(Text, Offer)> {
    rows.size >= 200 and @are_made_by(voyage_id, series_id, rows)
  }
}

// Whether the series is a draft, withdrawn or full, or has made each offer that it could make now.
pub spec fn State.is_up_to_date(self, voyage_id: Str, series_id: Str, now: Instant) -> Bool {
  series = @series.row((voyage_id, series_id)) else return true
  itinerary = @voyages.row(voyage_id)?.itinerary else return true
  series.status is not :published or @is_full(voyage_id, series_id) or every occasion: Occasion {
    if series.terms.timing.covers(occasion, itinerary)
        and series.could_offer(occasion, itinerary, now) {
      @has_made(voyage_id, Origin { series_id, occasion })
    }
  }
}

// Whether all that's new since `before` is offers that the voyage's published series have just
// made, each the only one for a call or date that's covered.
spec fn State.only_adds_to(self, before: State, voyage_id: Str, now: Instant) -> Bool {
  identical(self, State { ..before, offers: @offers }) and every key: (Text, Text) {
    identical(@offers.row(key), before.offers.row(key))
      or (before.offers.row(key) is none
        and key.0 == voyage_id
        and @offers.row(key) is some(offer)
        and before.may_make(voyage_id, offer, now)
        and every id: Text {
          id == key.1 or @offers.row((voyage_id, id))?.origin != offer.origin
        })
  }
}

// Whether a published series would make just that offer now, for a call or date that it covers.
pub spec fn State.may_make(self, voyage_id: Str, offer: Offer, now: Instant) -> Bool {
  offer.origin is some(origin)
    and @voyages.row(voyage_id) is some(voyage)
    and @series.row((voyage_id, origin.series_id)) is some(series)
    and series.status is :published
    and series.terms.timing.covers(origin.occasion, voyage.itinerary)
    and series.terms_for(origin.occasion) == offer.terms
    and offer.is_just_published(voyage.itinerary, now)
}

// If the series is published, makes its offer for each call or date that has never had one, and
// returns them. Their ids are numbered and not random, so that a preview gives the same ones.
pub fn State.make_offers(
  edit self,
  voyage_id: Str,
  series_id: Str,
  now: Instant,
) -> List<(Text, Offer)> {
  claim @only_adds_to(old self, voyage_id, now)
  claim if succeeds { @is_up_to_date(voyage_id, series_id, now) }
  claim every key: (Text, Text) {
    identical(@offers.row(key), (old @offers).row(key))
      or @offers.row(key)?.origin?.series_id == series_id
  }

  series = @one_series(voyage_id, series_id)
  if series.status is not :published { return [] }

  itinerary = @voyage(voyage_id).itinerary
  occasions = series.terms.timing.occasions(itinerary)
  var made = @offers_made_by(voyage_id, series_id)
  count_before = made.size
  for done, occasion in occasions {
    invariant @only_adds_to(old self, voyage_id, now)
    invariant @are_made_by(voyage_id, series_id, made)
    invariant every key: (Text, Text) {
      identical(@offers.row(key), (old @offers).row(key))
        or @offers.row(key)?.origin?.series_id == series_id
    }

    invariant every earlier in occasions[..done] {
      not series.could_offer(earlier, itinerary, now)
        or @has_made(voyage_id, Origin { series_id, occasion: earlier })
    }

    if made.size >= max_offers_per_series { break }
    origin = Origin { series_id, occasion }
    if made.any(((_, other)) => other.origin == origin) { continue }

    var offer = series.offer_for(occasion, itinerary, now) else continue
    offer.origin = origin
    id = "{series_id}-{(made.size + 1).zero_pad(3)}"
    @offers.insert((voyage_id, id), offer)
    made.push((id, offer))
  }

  made.split_off(count_before)
}

// Does that for each of the voyage's series.
pub fn State.make_all_offers(edit self, voyage_id: Str, now: Instant) -> List<(Text, Offer)> {
  claim @only_adds_to(old self, voyage_id, now)
  claim if succeeds {
    every series_id: Text { @is_up_to_date(voyage_id, series_id, now) }
  }

  var made = List<(Text, Offer)>()
  keys = @series.all().under(voyage_id).keys()
  for done, (_, series_id) in keys {
    invariant @only_adds_to(old self, voyage_id, now)
    invariant every i in 0..done { @is_up_to_date(voyage_id, keys[i].1, now) }

    made.append(@make_offers(voyage_id, series_id, now))
  }

  made
}

// What an offer does: how it follows a change of itinerary, takes new words and is shown.
part of state

pub fn Offer.is_draft(self) -> Bool { @schedule is none }

pub spec fn Offer.runs_for_canceled_port(self, itinerary: Itinerary, now: Instant) -> Bool {
  @schedule is some(:set(window))
    and max(window.from, now) < window.until
    and @terms.timing.is_tied_to_canceled_port(itinerary)
}

// Whether a series made it for a part of a date that's no longer wholly at sea.
fn Offer.has_lost_its_date(self, itinerary: Itinerary) -> Bool {
  @origin?.occasion is some(:at_sea(date, part)) and part.is_interrupted(date, itinerary)
}

// The offer once `itinerary` has replaced `former`.
pub fn Offer.revised(self, former: Itinerary, itinerary: Itinerary, now: Instant) -> Offer {
  claim not result.runs_for_canceled_port(itinerary, now)
  claim keeps_release(@schedule, result.schedule, now)
  claim identical(result.terms, @terms) and identical(result.origin, @origin)
  claim identical(result.published_words, @published_words)
  claim result.schedule == @schedule or result.schedule?.withdrawal() is not some(:by_manager)
  claim if @schedule is some(had) {
    if @has_lost_its_date(itinerary) and not had.is_released(now) and not had.is_over(now) {
      result.schedule is some(:withdrawn(:not_at_sea))
    } else {
      result.schedule == had.revised(@terms.timing, itinerary, now, result.published_length)
    }
  }

  // The published length is the rule's whole time, even if some was in port or already past.
  claim if not @is_draft() and @published_length is none and @terms.timing.expiration is :clock(_) {
    if @terms.timing.window(former) returns meant {
      result.published_length is some(length) and length == meant.until - meant.from
    }
  }

  // No change moves a `clock` expiration further from its rule's start than the published length
  // and 12 hours.
  claim if @terms.timing.expiration is :clock(_) and result.schedule is some(:set(window)) {
    if result.published_length is some(length) and now < window.until {
      @schedule?.window()?.until == window.until
        or (@terms.timing.window(itinerary) returns meant
          and window.until <= meant.from + length + 12 * 3_600)
    }
  }

  was = @schedule else return self
  published_length = @published_length else @terms.timing.published_length_on(former)
  awaits_release = not was.is_released(now) and not was.is_over(now)
  schedule: Schedule = if awaits_release and @has_lost_its_date(itinerary) {
    :withdrawn(:not_at_sea)
  } else {
    was.revised(@terms.timing, itinerary, now, published_length)
  }

  Offer { ..self, schedule, published_length }
}

pub fn Terms.words(self) -> Words {
  // The claims on corrections call this too.
  claim result.title == @title and result.text == @text

  Words { title: @title, text: @text }
}

// The words that it was published with.
pub fn Offer.first_words(self) -> Words { @published_words else @terms.words() }

pub fn Offer.reworded(self, words: Words) -> Offer {
  claim result.terms.title == words.title and result.terms.text == words.text
  claim result.version == @version + 1 and identical(result.origin, @origin)

  terms = Terms { ..@terms, title: words.title, text: words.text }
  Offer { ..self, terms, version: @version + 1, published_words: @first_words() }
}

// A draft is shown with the times that it would get if it were published now.
pub fn Offer.outlook(self, itinerary: Itinerary, now: Instant) -> Outlook {
  timing = @terms.timing
  if @schedule is some(schedule) { return Outlook(schedule, timing, itinerary, now) }
  Outlook { ..Outlook(Schedule(timing, itinerary, now), timing, itinerary, now), status: :draft }
}

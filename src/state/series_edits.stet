// What the manager does to a published series and its offers: rewording and withdrawing them.
part of state

pub fn Series.reworded(self, words: Words) -> Series {
  claim result.terms.title == words.title and result.terms.text == words.text
  claim result.version == @version + 1 and result.status == @status

  terms = SeriesTerms { ..@terms, title: words.title, text: words.text }
  Series { ..self, terms, version: @version + 1 }
}

// Rewords each of a series' offers that isn't over.
pub fn State.reword_offers(edit self, voyage_id: Str, series_id: Str, words: Words, now: Instant) {
  claim every key: (Text, Text) {
    if (old @offers).row(key) is some(was)
        and key.0 == voyage_id
        and was.origin?.series_id == series_id
        and was.schedule is some(had)
        and not had.is_over(now) {
      identical(@offers.row(key), some(was.reworded(words)))
    } else {
      identical(@offers.row(key), (old @offers).row(key))
    }
  }

  for (id, offer) in @offers_made_by(voyage_id, series_id) {
    published = offer.schedule else panic("a series' offer is published")
    if published.is_over(now) { continue }
    @check_ports(voyage_id, offer, now)
    @offers.put((voyage_id, id), offer.reworded(words))
  }
}

// Withdraws each of a series' offers, in the manager's name.
pub fn State.withdraw_offers(edit self, voyage_id: Str, series_id: Str, now: Instant) {
  claim every key: (Text, Text) {
    if (old @offers).row(key) is some(was)
        and key.0 == voyage_id
        and was.origin?.series_id == series_id {
      was.schedule is some(had)
        and identical(
          @offers.row(key),
          some(Offer { ..was, schedule: had.withdrawn_by_manager(now) }),
        )
    } else {
      identical(@offers.row(key), (old @offers).row(key))
    }
  }

  for (id, offer) in @offers_made_by(voyage_id, series_id) {
    published = offer.schedule else panic("a series' offer is published")
    @offers.put((voyage_id, id), Offer { ..offer, schedule: published.withdrawn_by_manager(now) })
  }
}

// Finding the stored rows. Asking for one that isn't there fails with a 404.
part of state

pub fn State.voyage(self, id: Str) -> Voyage { error.found(@voyages.get(id)) }

pub fn State.check_voyage_exists(self, id: Str) {
  if not @voyages.has(id) { fail error.not_found() }
}

pub fn State.offer(self, voyage_id: Str, id: Str) -> Offer {
  error.found(@offers.get((voyage_id, id)))
}

pub fn State.one_series(self, voyage_id: Str, id: Str) -> Series {
  error.found(@series.get((voyage_id, id)))
}

// A voyage's offers with their ids, oldest first. A series' offers count as being as old as it is.
pub fn State.offers_of(self, voyage_id: Str) -> List<(Text, Offer)> {
  claim every (id, offer) in result { identical(@offers.row((voyage_id, id)), some(offer)) }
  claim every j in 0..result.size {
    every i in 0..j { result[i].0 < result[j].0 }
  }

  claim every id: Text {
    if @offers.row((voyage_id, id)) is some(offer) { result.has((id, offer)) }
  }

  @offers.all().under(voyage_id).to_list().map((((_, id), offer)) => (id, offer))
}

// Whether the rows are just the voyage's published offers, oldest first.
pub spec fn State.has_published(self, voyage_id: Str, rows: [(Text, Offer)]) -> Bool {
  are_saved = every (id, offer) in rows {
    identical(@offers.row((voyage_id, id)), some(offer)) and offer.schedule is not none
  }

  are_in_order = every j in 0..rows.size {
    every i in 0..j { rows[i].0 < rows[j].0 }
  }

  are_all = every id: Text {
    @offers.row((voyage_id, id))?.schedule is none or any row in rows { row.0 == id }
  }

  are_saved and are_in_order and are_all
}

// The offers that passengers may know of.
pub fn State.published_offers(self, voyage_id: Str) -> List<(Text, Offer)> {
  claim @has_published(voyage_id, result)

  var offers = @offers_of(voyage_id)
  offers.retain(((_, offer)) => not offer.is_draft())
  offers
}

// Whether the rows are just the series' offers, each once.
spec fn State.are_made_by(self, voyage_id: Str, series_id: Str, rows: [(Text, Offer)]) -> Bool {
  are_saved = every (id, offer) in rows {
    identical(@offers.row((voyage_id, id)), some(offer)) and offer.origin?.series_id == series_id
  }

  are_distinct = every j in 0..rows.size {
    every i in 0..j { rows[i].0 != rows[j].0 }
  }

  are_all = every id: Text {
    @offers.row((voyage_id, id))?.origin?.series_id != series_id or any row in rows { row.0 == id }
  }

  are_saved and are_distinct and are_all
}

// A series' offers with their ids, in the order made.
pub fn State.offers_made_by(self, voyage_id: Str, series_id: Str) -> List<(Text, Offer)> {
  claim @are_made_by(voyage_id, series_id, result)

  var offers = @offers_of(voyage_id)
  offers.retain(((_, offer)) => offer.origin?.series_id == series_id)
  offers
}

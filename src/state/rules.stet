// The rules that every change to the stored data has to follow, by subject. Each is checked before
// a change is saved, and each that has a `proved require` is also proved of every route.
part of state

pub State is saved_state.Stored {
  keeps_members = true

  fn rules(before: State, after: State, edit tx: Tx) {
    // A new table won't compile until it's listed here.
    State { voyages: _, offers: _, editions: _, series: _ } = after

    // Keep one rule here. A function only passes its helpers' `proved require` lines on to its
    // callers, the routes, if it has one of its own.
    editions_stay_as_issued = tx.keeps_rule(
      "a printed listing is never changed or removed",
      after.editions.all_old_rows(before.editions, _ => false),
    )
    proved require editions_stay_as_issued

    role_rules(before, after, edit tx)
    timing_rules(before, after, edit tx)
    series_rules(before, after, edit tx)
    rewording_rules(before, after, edit tx)
    limit_rules(before, after, edit tx)
  }
}

// Who may change what. Rewording has its own rules, below.
fn role_rules(before: State, after: State, edit tx: Tx) {
  only_officer_navigates = tx.keeps_rule(
    "only an officer changes a voyage",
    after.voyages.all_changes(before.voyages, (_, _, _) => access.allows(tx.role, :navigate)),
  )
  proved require only_officer_navigates

  only_manager_publishes = tx.keeps_rule(
    "only the manager publishes",
    after.editions.all_changes(before.editions, (_, _, _) => access.allows(tx.role, :publish))
      and after.offers.all_changes(before.offers, ((voyage_id, _), was, offer) => {
        was?.schedule is not none
          or offer?.schedule is none
          or access.allows(tx.role, :publish)
          or (was is none and before.comes_from_series(voyage_id, offer))
      }),
  )
  proved require only_manager_publishes

  only_drafters_write_offers = tx.keeps_rule(
    "only staff and the manager write offers",
    after.offers.all_changes(before.offers, ((voyage_id, _), was, offer) => {
      offer?.terms == was?.terms
        or access.allows(tx.role, :draft)
        or (was is none and before.comes_from_series(voyage_id, offer))
    }),
  )
  proved require only_drafters_write_offers

  only_officer_or_manager_reschedules = tx.keeps_rule(
    "only an officer or the manager reschedules",
    after.offers.all_changes(before.offers, (_, was, offer) => {
      may_reschedule(tx.role, was?.schedule, offer?.schedule)
    }),
  )
  proved require only_officer_or_manager_reschedules

  only_drafters_write_series = tx.keeps_rule(
    "only staff and the manager write series",
    after.series.all_changes(before.series, (_, was, series) => {
      series?.terms == was?.terms or access.allows(tx.role, :draft)
    }),
  )
  proved require only_drafters_write_series

  only_manager_changes_series_status = tx.keeps_rule(
    "only the manager publishes or withdraws a series",
    after.series.all_changes(before.series, (_, was, series) => {
      (series?.status else SeriesStatus.draft) == (was?.status else SeriesStatus.draft)
        or access.allows(tx.role, :publish)
    }),
  )
  proved require only_manager_changes_series_status
}

// An officer's change can withdraw an offer, but not in the manager's name.
fn may_reschedule(rank: Int, before: Schedule?, after: Schedule?) -> Bool {
  after == before
    or access.allows(rank, :publish)
    or (access.allows(rank, :navigate) and after?.withdrawal() is not some(:by_manager))
}

// When a published offer runs.
fn timing_rules(before: State, after: State, edit tx: Tx) {
  now = tx.now.seconds()

  published_timing_stays = tx.keeps_rule(
    "a published offer keeps its timing",
    after.offers.all_changes(before.offers, (_, was, offer) => {
      was?.schedule is none
        or (offer?.schedule is not none and offer?.terms.timing == was?.terms.timing)
    }),
  )
  proved require published_timing_stays

  published_length_stays = tx.keeps_rule(
    "an offer keeps its published length",
    after.offers.all_changes(before.offers, (_, was, offer) => {
      was?.schedule is none
        or was?.published_length is none
        or offer?.published_length == was?.published_length
    }),
  )
  proved require published_length_stays

  offers_are_released_once = tx.keeps_rule(
    "an offer is released only once",
    after.offers.all_changes(before.offers, (_, was, offer) => {
      keeps_release(was?.schedule, offer?.schedule, now)
    }),
  )
  proved require offers_are_released_once

  // Either a voyage's change or an offer's could break this.
  no_offer_runs_for_canceled_port = tx.keeps_rule(
    "a canceled port's offers are withdrawn",
    after.voyages.all_changes(before.voyages, (id, _, voyage) => {
      after.offers_of(id).all(((_, offer)) => not misses_a_port(offer, voyage, now))
    })
      and after.offers.all_changes(before.offers, ((voyage_id, _), _, changed) => {
        not (changed is some(offer) and misses_a_port(offer, after.voyages.get(voyage_id), now))
      }),
  )
  proved require no_offer_runs_for_canceled_port
}

fn keeps_release(before: Schedule?, after: Schedule?, now: Instant) -> Bool {
  // The harm, in terms that the routes don't share: an offer that has begun gets another
  // beginning, or one that has ended runs again.
  claim if result and before is some(:set(had) | :stopped(had, _)) and had.from <= now {
    after is some(:set(window) | :stopped(window, _)) and window.from == had.from
  }

  claim if result and before is some(:set(had)) and had.until <= now { after == before }
  claim if result and before is some(:stopped(_, _) | :withdrawn(:by_manager)) { after == before }

  was = before else return true
  if was.is_over(now) { return after == was }
  not was.is_released(now) or after?.window()?.from == was.window()?.from
}

// Whether the offer is still to run, though the ship isn't calling at a port that it's tied to.
fn misses_a_port(offer: Offer, voyage: Voyage?, now: Instant) -> Bool {
  claim if voyage is some(found) { result == offer.runs_for_canceled_port(found.itinerary, now) }

  is_to_run = offer.schedule is some(schedule) and schedule is :set(_) and not schedule.is_over(now)
  is_to_run and offer.terms.timing.ports().any(port => voyage?.itinerary.stay_at(port) is none)
}

// No change leaves an offer to run for a canceled port, but the proofs of `rules` start from any
// rows at all. So a change that saves an offer with the schedule that it had calls this first.
pub fn State.check_ports(self, voyage_id: Str, offer: Offer, now: Instant) {
  if misses_a_port(offer, @voyages.get(voyage_id), now) { panic("the offer's port is canceled") }
}

// How a series may change, and which offers may name it.
fn series_rules(before: State, after: State, edit tx: Tx) {
  series_is_published_once = tx.keeps_rule(
    "a series is published once, and keeps its timing",
    after.series.all_changes(before.series, (_, was, series) => {
      match was?.status {
        none | some(:draft) => true
        some(:published) =>
          series?.terms.timing == was?.terms.timing and series?.status is not some(:draft)
        some(:withdrawn) => series == was
      }
    }),
  )
  proved require series_is_published_once

  offers_name_their_own_series = tx.keeps_rule(
    "an offer names just the series that made it",
    after.offers.all_changes(before.offers, ((voyage_id, _), was, offer) => {
      offer?.origin == was?.origin
        or (was?.schedule is none and offer?.origin is none)
        or (was is none and after.comes_from_series(voyage_id, offer))
    }),
  )
  proved require offers_name_their_own_series

  tx.guard_rule(
    "a series makes one offer for a call or date",
    after.offers.all_changes(before.offers, ((voyage_id, _), _, offer) => {
      origin = offer?.origin else return true
      after.offers.count_by(it => it.origin, origin.key(voyage_id)) == 1
    }),
  )
}

// Whether the offer names a published series, and has that series' terms for its call or date.
fn State.comes_from_series(self, voyage_id: Str, offer: Offer?) -> Bool {
  offer?.origin is some(origin)
    and @series.get((voyage_id, origin.series_id)) is some(series)
    and series.status is :published
    and series.terms_for(origin.occasion) == offer?.terms
}

// Who may reword what's published, and what that has to leave alone.
fn rewording_rules(before: State, after: State, edit tx: Tx) {
  now = tx.now.seconds()

  only_manager_rewords_offers = tx.keeps_rule(
    "only the manager rewords an offer, until it's over",
    after.offers.all_changes(before.offers, (_, was, offer) => {
      schedule = was?.schedule else return true
      offer?.terms == was?.terms or (access.allows(tx.role, :publish) and not schedule.is_over(now))
    }),
  )
  proved require only_manager_rewords_offers

  rewords_no_series = after.series.all_changes(before.series, (_, was, series) => {
    was?.status is none | some(:draft) or series?.terms == was?.terms
  })

  only_manager_rewords_series = tx.keeps_rule(
    "only the manager rewords a series",
    rewords_no_series or access.allows(tx.role, :publish),
  )
  proved require only_manager_rewords_series

  first_words_stay = tx.keeps_rule(
    "an offer's first words stay on record",
    after.offers.all_changes(before.offers, (_, was, offer) => {
      was?.schedule is none or offer?.first_words() == was?.first_words()
    }),
  )
  proved require first_words_stay

  rewords_nothing = rewords_no_series
    and after.offers.all_changes(before.offers, (_, was, offer) => {
      was?.schedule is none or offer?.terms == was?.terms
    })

  moves_nothing = after.voyages.all_changes(before.voyages, (_, was, voyage) => voyage == was)
    and after.offers.all_changes(before.offers, (_, was, offer) => {
      was is not none
        and offer?.schedule == was?.schedule
        and offer?.published_length == was?.published_length
    })

  rewording_changes_only_words =
    tx.keeps_rule("a rewording moves no offer, and makes none", rewords_nothing or moves_nothing)
  proved require rewording_changes_only_words
}

// How many of each a voyage may have. A message has to be a literal, so it repeats its number.
table Limit | max: Int | rule: Literal                     | message: Literal {
  series    | 20       | "a voyage's series are limited"   | "A voyage has at most 20 series."
  offers    | 500      | "a voyage's offers are limited"   | "A voyage has at most 500 offers."
  editions  | 500      | "a voyage's editions are limited" | "A voyage has at most 500 editions."
}

fn limit_rules(before: State, after: State, edit tx: Tx) {
  for limit in Limit.all {
    tx.guard_rule(limit.rule, limit.allows(before, after), message: limit.message)
  }
}

// A series' offers don't count toward the limit on offers.
fn Limit.allows(self, before: State, after: State) -> Bool {
  match self {
    :series => after.series.all_changes(before.series, ((voyage_id, _), _, _) => {
      after.series.count_under(voyage_id) <= @max
    })
    :offers => after.offers.all_changes(before.offers, ((voyage_id, _), _, _) => {
      after.offers.count_by(it => it.ordinary, voyage_id) <= @max
    })
    :editions => after.editions.all_changes(before.editions, ((voyage_id, _, _), _, _) => {
      after.editions.count_under(voyage_id) <= @max
    })
  }
}

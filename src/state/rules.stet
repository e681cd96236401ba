// The rules that every change to the stored data has to follow.
part of state

pub State is saved_state.Stored {
  keeps_members = true

  fn rules(before: State, after: State, edit tx: Tx) {
    // A new table won't compile until it's listed here.
    State { voyages, offers, editions, series } = after
    now = tx.now.seconds()

    as_issued = editions.all_old_rows(before.editions, _ => false)
    kept_as_issued = tx.keeps_rule("a printed listing is never changed or removed", as_issued)
    proved require kept_as_issued

    by_officer = voyages.all_changes(before.voyages, (_, _, _) => access.allows(tx.role, :navigate))
    kept_by_officer = tx.keeps_rule("only an officer changes a voyage", by_officer)
    proved require kept_by_officer

    by_manager = offers.all_changes(before.offers, ((voyage_id, _), was, offer) => {
      was?.schedule is not none
        or offer?.schedule is none
        or access.allows(tx.role, :publish)
        or (was is none and before.comes_from_series(voyage_id, offer))
    }) and editions.all_changes(before.editions, (_, _, _) => access.allows(tx.role, :publish))

    kept_by_manager = tx.keeps_rule("only the manager publishes", by_manager)
    proved require kept_by_manager

    by_drafter = offers.all_changes(before.offers, ((voyage_id, _), was, offer) => {
      offer?.terms == was?.terms
        or access.allows(tx.role, :draft)
        or (was is none and before.comes_from_series(voyage_id, offer))
    })

    kept_by_drafter = tx.keeps_rule("only staff and the manager write offers", by_drafter)
    proved require kept_by_drafter

    by_scheduler = offers.all_changes(before.offers, (_, was, offer) => {
      may_reschedule(tx.role, was?.schedule, offer?.schedule)
    })

    kept_by_scheduler = tx.keeps_rule("only an officer or the manager reschedules", by_scheduler)
    proved require kept_by_scheduler

    as_published = offers.all_changes(before.offers, (_, was, offer) => {
      was?.schedule is none
        or (offer?.schedule is not none and offer?.terms.timing == was?.terms.timing)
    })

    kept_as_published = tx.keeps_rule("a published offer keeps its timing", as_published)
    proved require kept_as_published

    reworded_by_manager = offers.all_changes(before.offers, (_, was, offer) => {
      schedule = was?.schedule else return true
      offer?.terms == was?.terms or (access.allows(tx.role, :publish) and not schedule.is_over(now))
    })

    kept_reworded_by_manager =
      tx.keeps_rule("only the manager rewords an offer, until it's over", reworded_by_manager)
    proved require kept_reworded_by_manager

    as_first_worded = offers.all_changes(before.offers, (_, was, offer) => {
      was?.schedule is none or offer?.first_words() == was?.first_words()
    })

    kept_as_first_worded = tx.keeps_rule("an offer's first words stay on record", as_first_worded)
    proved require kept_as_first_worded

    as_long = offers.all_changes(before.offers, (_, was, offer) => {
      was?.schedule is none
        or was?.published_length is none
        or offer?.published_length == was?.published_length
    })

    kept_as_long = tx.keeps_rule("an offer keeps its published length", as_long)
    proved require kept_as_long

    released_once = offers.all_changes(before.offers, (_, was, offer) => {
      keeps_release(was?.schedule, offer?.schedule, now)
    })

    kept_released_once = tx.keeps_rule("an offer is released only once", released_once)
    proved require kept_released_once

    // Either a voyage's change or an offer's could break this.
    has_ports = voyages.all_changes(before.voyages, (id, _, voyage) => {
      after.offers_of(id).all(((_, offer)) => not misses_a_port(offer, voyage, now))
    })
      and offers.all_changes(before.offers, ((voyage_id, _), _, changed) => {
        not (changed is some(offer) and misses_a_port(offer, voyages.get(voyage_id), now))
      })

    kept_has_ports = tx.keeps_rule("a canceled port's offers are withdrawn", has_ports)
    proved require kept_has_ports

    series_by_drafter = series.all_changes(before.series, (_, was, changed) => {
      changed?.terms == was?.terms or access.allows(tx.role, :draft)
    })

    kept_series_by_drafter =
      tx.keeps_rule("only staff and the manager write series", series_by_drafter)
    proved require kept_series_by_drafter

    series_by_manager = series.all_changes(before.series, (_, was, changed) => {
      (changed?.status else SeriesStatus.draft) == (was?.status else SeriesStatus.draft)
        or access.allows(tx.role, :publish)
    })

    kept_series_by_manager =
      tx.keeps_rule("only the manager publishes or withdraws a series", series_by_manager)
    proved require kept_series_by_manager

    series_as_published = series.all_changes(before.series, (_, was, changed) => {
      match was?.status {
        none | some(:draft) => true
        some(:published) =>
          changed?.terms.timing == was?.terms.timing and changed?.status is not some(:draft)
        some(:withdrawn) => changed == was
      }
    })

    kept_series_as_published =
      tx.keeps_rule("a series is published once, and keeps its timing", series_as_published)
    proved require kept_series_as_published

    rewords_no_series = series.all_changes(before.series, (_, was, changed) => {
      was?.status is none | some(:draft) or changed?.terms == was?.terms
    })

    kept_series_reworded_by_manager = tx.keeps_rule(
      "only the manager rewords a series",
      rewords_no_series or access.allows(tx.role, :publish),
    )
    proved require kept_series_reworded_by_manager

    from_series = offers.all_changes(before.offers, ((voyage_id, _), was, offer) => {
      offer?.origin == was?.origin
        or (was?.schedule is none and offer?.origin is none)
        or (was is none and after.comes_from_series(voyage_id, offer))
    })

    kept_from_series = tx.keeps_rule("an offer names just the series that made it", from_series)
    proved require kept_from_series

    rewords_nothing = rewords_no_series and offers.all_changes(before.offers, (_, was, offer) => {
      was?.schedule is none or offer?.terms == was?.terms
    })

    moves_nothing = voyages.all_changes(before.voyages, (_, was, voyage) => voyage == was)
      and offers.all_changes(before.offers, (_, was, offer) => {
        was is not none
          and offer?.schedule == was?.schedule
          and offer?.published_length == was?.published_length
      })

    kept_only_words =
      tx.keeps_rule("a rewording moves no offer, and makes none", rewords_nothing or moves_nothing)
    proved require kept_only_words

    made_once = offers.all_changes(before.offers, ((voyage_id, _), _, offer) => {
      origin = offer?.origin else return true
      offers.count_by(it => it.origin, origin.key(voyage_id)) == 1
    })

    tx.guard_rule("a series makes one offer for a call or date", made_once)

    has_room_for_series = series.all_changes(
      before.series,
      ((voyage_id, _), _, _) => series.count_under(voyage_id) <= 20,
    )
    tx.guard_rule(
      "a voyage's series are limited",
      has_room_for_series,
      message: "A voyage has at most 20 series.",
    )

    has_room = offers.all_changes(
      before.offers,
      ((voyage_id, _), _, _) => offers.count_by(it => it.ordinary, voyage_id) <= 500,
    )
    tx.guard_rule(
      "a voyage's offers are limited",
      has_room,
      message: "A voyage has at most 500 offers.",
    )

    can_print = editions.all_changes(
      before.editions,
      ((voyage_id, _, _), _, _) => editions.count_under(voyage_id) <= 500,
    )
    tx.guard_rule(
      "a voyage's editions are limited",
      can_print,
      message: "A voyage has at most 500 editions.",
    )
  }
}

// Whether the offer names a published series, and has that series' terms for its call or date.
fn State.comes_from_series(self, voyage_id: Str, offer: Offer?) -> Bool {
  offer?.origin is some(origin)
    and @series.get((voyage_id, origin.series_id)) is some(series)
    and series.status is :published
    and series.terms_for(origin.occasion) == offer?.terms
}

// An officer's change can withdraw an offer, but not in the manager's name.
fn may_reschedule(rank: Int, before: Schedule?, after: Schedule?) -> Bool {
  after == before
    or access.allows(rank, :publish)
    or (access.allows(rank, :navigate) and after?.withdrawal() is not some(:by_manager))
}

fn keeps_release(before: Schedule?, after: Schedule?, now: Instant) -> Bool {
  // The harm, in terms that the routes don't share: an offer that has begun gets another
  // beginning, or one that has ended runs again.
  claim if result and before is some(:set(had) | :stopped(had, _)) and had.from <= now {
    after is some(:set(window) | :stopped(window, _)) and window.from == had.from
  }

  claim if result and before is some(:set(had)) and had.until <= now { after == before }
  claim if result and before is some(:stopped(_, _) | :withdrawn(:by_manager)) { after == before }

  was = before else return true
  if was.is_over(now) { return after == was }
  not was.is_released(now) or after?.window()?.from == was.window()?.from
}

// Whether the offer is still to run, though the ship isn't calling at a port that it's tied to.
fn misses_a_port(offer: Offer, voyage: Voyage?, now: Instant) -> Bool {
  claim if voyage is some(found) { result == offer.runs_for_canceled_port(found.itinerary, now) }

  is_to_run = offer.schedule is some(schedule) and schedule is :set(_) and not schedule.is_over(now)
  is_to_run and offer.terms.timing.ports().any(port => voyage?.itinerary.stay_at(port) is none)
}

// No change leaves an offer to run for a canceled port, but the proofs of `rules` start from any
// rows at all. So a change that saves an offer with the schedule that it had calls this first.
pub fn State.check_ports(self, voyage_id: Str, offer: Offer, now: Instant) {
  if misses_a_port(offer, @voyages.get(voyage_id), now) { panic("the offer's port is canceled") }
}

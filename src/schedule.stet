// When an offer runs, and how that follows a change of itinerary.
//
// Nothing happens at the moment of a release: an offer is released once its saved time has come. So
// a restart can't lose a release or repeat one.
part schedule_spec

import ./itinerary { Itinerary }
import ./times { Instant, Seconds, Span }
import ./timing { Reason, Timing }

// A Span is from the release to the expiration. `stopped` is withdrawn after its release.
pub type Schedule = set(Span) | withdrawn(Reason) | stopped(Span, Reason)

pub fn Schedule.window(self) -> Span? {
  match self {
    :set(window) | :stopped(window, _) => window
    :withdrawn(_) => none
  }
}

pub fn Schedule.withdrawal(self) -> Reason? {
  match self {
    :set(_) => none
    :withdrawn(reason) | :stopped(_, reason) => reason
  }
}

pub fn Schedule.is_released(self, now: Instant) -> Bool {
  @window() is some(window) and window.from <= now
}

// Whether nothing can make the offer run from now on. An empty window was ended in the very second
// of its release.
pub fn Schedule.is_over(self, now: Instant) -> Bool {
  // Many claims leave out an offer that's over, so it mustn't be said of one that has time left.
  claim if self is :set(window) { result == (window.until <= max(window.from, now)) }

  match self {
    :set(window) => window.until <= now or window.is_empty()
    :withdrawn(reason) => reason is :by_manager
    :stopped(_, _) => true
  }
}

// Whether an offer with this schedule is running at that instant.
pub spec fn Schedule.runs_at(self, at: Int, timing: Timing, itinerary: Itinerary) -> Bool {
  self is :set(window) and window.from <= at < window.until and timing.may_run_at(at, itinerary)
}

// When the offer is open to passengers. One that's for sea time pauses in each port.
pub fn Schedule.hours(self, timing: Timing, itinerary: Itinerary) -> List<Span> {
  claim if timing.sea_only {
    every span in result {
      every call in itinerary.calls { span.until <= call.stay.from or call.stay.until <= span.from }
    }
  }

  claim every span in result {
    @window() is some(window) and window.from <= span.from < span.until <= window.until
  }

  claim if not timing.sea_only and self is :set(window) and not window.is_empty() {
    result == [window]
  }

  // Only being in port takes any time out of its window.
  claim if @window() is some(window) {
    every at: Instant {
      (any span in result { span.has(at) }) == (window.has(at) and timing.may_run_at(at, itinerary))
    }
  }

  hours_in(@window() else return [], timing, itinerary)
}

fn hours_in(window: Span, timing: Timing, itinerary: Itinerary) -> List<Span> {
  if timing.sea_only {
    itinerary.sea_time(window)
  } else if window.is_empty() {
    []
  } else {
    [window]
  }
}

// The schedule of an offer that's published now, or that's timed afresh with its published
// `length`.
pub fn Schedule.new(
  timing: Timing,
  itinerary: Itinerary,
  now: Instant,
  length: Seconds? = none,
) -> Schedule {
  claim if timing.is_tied_to_canceled_port(itinerary) { result is :withdrawn(:port_canceled) }
  claim match result {
    :set(window) => now <= window.from < window.until
    :withdrawn(reason) => reason is :time_passed or is_fair(reason, timing, itinerary)
    :stopped(_, _) => false
  }

  // It runs for all that's left of its rule's time, or of that time at sea, and at no other.
  claim if timing.bounded_window(itinerary, length) returns wanted {
    result.runs_for_rest_of(wanted, timing, itinerary, now)
  }

  claim if result is :set(window) { result.runs_at(window.from, timing, itinerary) }
  claim if timing.bounded_window(itinerary, length) fails reason { result.withdrawal() == reason }
  claim if timing.bounded_window(itinerary, length) returns wanted
      and result.withdrawal() is some(reason) {
    is_all_in_port = timing.sea_only and not itinerary.has_sea_time(wanted)
    reason == if is_all_in_port and now < wanted.until { Reason.no_sea_time } else { :time_passed }
  }

  window = timing.bounded_window(itinerary, length) catch reason { return :withdrawn(reason) }

  // This comes before any test for sea time, since `revised` doesn't follow a rule into the past.
  if window.until <= now { return :withdrawn(:time_passed) }
  remainder(window, timing, itinerary, now)
}

// What's left of a window, from the first moment at which the offer may run.
fn remainder(window: Span, timing: Timing, itinerary: Itinerary, now: Instant) -> Schedule {
  claim match result {
    :set(rest) => now <= rest.from < rest.until
    :withdrawn(:no_sea_time) => timing.sea_only
    :withdrawn(:time_passed) => window.from < now or window.is_empty()
    else => false
  }

  claim (result is :withdrawn(:no_sea_time))
    == (timing.sea_only and not itinerary.has_sea_time(window))
  claim result.runs_for_rest_of(window, timing, itinerary, now)

  if timing.sea_only and itinerary.sea_time(window).is_empty() { return :withdrawn(:no_sea_time) }
  hours = hours_in(Span { ..window, from: max(window.from, now) }, timing, itinerary)
  if hours.is_empty() { return :withdrawn(:time_passed) }
  :set(Span { ..window, from: hours[0].from })
}

pub fn Schedule.withdrawn_by_manager(self, now: Instant) -> Schedule {
  claim result.is_over(now)

  if @is_over(now) { return self }
  if @window() is some(window) and window.from <= now {
    return :stopped(Span { ..window, until: now }, :by_manager)
  }

  :withdrawn(:by_manager)
}

// The schedule once the itinerary has become this one. `length` is the offer's published length.
pub fn Schedule.revised(
  self,
  timing: Timing,
  itinerary: Itinerary,
  now: Instant,
  length: Seconds? = none,
) -> Schedule {
  spec change = Rescheduling { before: self, after: result, timing, itinerary, now, length }

  // What becomes of an offer at each stage of its life.
  claim change.follows_rule_if_unreleased()
  claim change.runs_on_if_released()
  claim change.stays_as_it_was_if_over()

  // An expiration at an arrival or a sailing follows that call, whatever becomes of the release.
  claim change.never_outlasts_its_call()
  claim change.lasts_until_its_call_if_released()

  // The rest keep the rules in NOTES.md. Each names a harm without looking at the stages above, so
  // a mistake in those can't hide it.

  // Rule 1: no second release.
  claim change.never_moves_a_past_release()
  claim change.never_releases_in_the_past()

  // Rule 2: no offer is lost to the clock.
  claim change.withdraws_only_for_a_fair_reason()
  claim change.loses_no_time_that_is_still_meant()
  claim change.survives_too_few_sea_days()

  // Rule 3: a canceled port's offer is withdrawn.
  claim change.stops_at_once_for_a_canceled_port()

  // Rule 4: a port or a late sailing only pauses an offer for sea time.
  claim change.ends_in_port_only_with_no_sea_time()
  claim change.waits_for_a_late_sailing()

  if @is_over(now) { return self }
  if self is :set(window) and window.from <= now {
    return continued(window, timing, itinerary, now, length)
  }

  fresh = Schedule(timing, itinerary, now, length)
  :set(window) = self else return if fresh is :withdrawn(:time_passed) { self } else { fresh }

  // A clock change can point a rule at the past if it's entered late, and can change the count of
  // days at sea. Following the rule would then lose the offer, so it keeps its release.
  keeps_its_release = fresh is :withdrawn(:time_passed)
    or (fresh is :withdrawn(:too_few_sea_days) and itinerary.is_at_sea(window.from))
  kept = keeping_release(window, timing, itinerary)
  if keeps_its_release and not kept.is_empty() {
    remainder(kept, timing, itinerary, now)
  } else {
    fresh
  }
}

// The window of an offer whose rule no longer means the time that it had. It stays put, except that
// an arrival or a sailing still ends it.
fn keeping_release(had: Span, timing: Timing, itinerary: Itinerary) -> Span {
  // The claims on `revised` call this too.
  claim result.from == had.from
  claim if timing.expiration is :after(_) | :clock(_) { result == had }
  claim if timing.expiration is :arrival(_) | :sailing(_) {
    timing.expires_by_port_at(result.until, itinerary) or timing.is_tied_to_canceled_port(itinerary)
  }

  Span { ..had, until: timing.expiration_by_port(itinerary) else had.until }
}

// An offer that has been released keeps its release. Its expiration follows its rule, unless that
// now means some other time altogether, as when the mornings at sea are counted again. But one for
// sea time waits for the sailing that releases it, however long that's put off.
fn continued(
  window: Span,
  timing: Timing,
  itinerary: Itinerary,
  now: Instant,
  length: Seconds?,
) -> Schedule {
  so_far = Span { ..window, until: now }
  kept = keeping_release(window, timing, itinerary)
  wanted = timing.bounded_window(itinerary, length) catch reason {
    if reason is :port_canceled { return :stopped(so_far, reason) }
    kept
  }

  awaits_sailing = timing.sea_only and timing.release is :sailing(_) and window.until <= wanted.from
  until = if wanted.overlaps(window) or awaits_sailing { wanted.until } else { kept.until }
  if until <= window.from { return :stopped(so_far, :expires_before_release) }
  if hours_in(Span { ..window, until }, timing, itinerary).is_empty() {
    return :stopped(so_far, :no_sea_time)
  }

  :set(Span { ..window, until: max(until, now) })
}

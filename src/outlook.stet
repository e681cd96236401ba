// A schedule as it's shown to people, in ship time.
import json { Json }
import ./itinerary { Itinerary }
import ./schedule { Schedule }
import ./ship_clock { ShipClock }
import ./times { Instant, Span, Stamp }
import ./timing { Reason, Timing }

pub data Period { from: Stamp, until: Stamp }

pub fn Period.new(span: Span, clock: ShipClock) -> Period {
  Period { from: clock.stamp(span.from), until: clock.stamp(span.until) }
}

pub fn Period.span(self) -> Span { Span { from: @from.at, until: @until.at } }

// `paused` is an offer for sea time that goes on if the ship is at sea again before it expires.
pub type Status = draft | scheduled | running | paused | expired | withdrawn

pub data Outlook {
  status: Status,
  reason: Reason?,
  releases: Stamp?,
  expires: Stamp?,
  hours: List<Period>,
}

pub Outlook is Json

pub fn Outlook.new(
  schedule: Schedule,
  timing: Timing,
  itinerary: Itinerary,
  now: Instant,
) -> Outlook {
  claim if timing.sea_only and result.status is :running {
    every call in itinerary.calls { now < call.stay.from or call.stay.until <= now }
  }

  // An offer runs only between its one release and its expiration, and only a port interrupts it.
  claim (result.status is :running) == schedule.runs_at(now, timing, itinerary)

  // The hours that are shown are just those in which it runs.
  claim if schedule is :set(_) {
    every at: Instant {
      (any period in result.hours { period.from.at <= at < period.until.at })
        == schedule.runs_at(at, timing, itinerary)
    }
  }

  // Listings and corrections go by these to tell whether an offer was withdrawn, why and when.
  claim match schedule {
    :set(window) => result.status is not :withdrawn
      and result.reason is none
      and result.expires?.at == window.until
    :withdrawn(reason) =>
      result.status is :withdrawn and result.reason == reason and result.hours.is_empty()
    :stopped(window, reason) =>
      result.status is :withdrawn and result.reason == reason and result.expires?.at == window.until
  }

  claim result.hours.map(period => period.span()) == schedule.hours(timing, itinerary)
  claim every period in result.hours {
    period.from == itinerary.clock.stamp(period.from.at)
      and period.until == itinerary.clock.stamp(period.until.at)
  }

  hours = schedule.hours(timing, itinerary)
  status: Status = match schedule {
    :withdrawn(_) | :stopped(_, _) => :withdrawn
    :set(_) if schedule.is_over(now) => :expired
    :set(_) if not schedule.is_released(now) => :scheduled
    :set(_) => if hours.any(span => span.has(now)) { :running } else { :paused }
  }

  Outlook {
    status,
    reason: schedule.withdrawal(),
    releases: schedule.window().map(window => itinerary.clock.stamp(window.from)),
    expires: schedule.window().map(window => itinerary.clock.stamp(window.until)),
    hours: hours.map(span => Period(span, itinerary.clock)),
  }
}

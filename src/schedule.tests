import ./itinerary { ItineraryForm }
import ./samples {
  after_nassau, call, change, cruise, cruise_form, eastern, from_clock, lasting, morning_at_sea,
  ship_time,
}
import ./timing { Fixed, FromPort }

fn at(day_and_time: Str) -> Instant { samples.instant(day_and_time, "-05:00") }

fn altered(alter: fn(edit ItineraryForm)) -> Itinerary {
  var form = cruise_form()
  alter(edit form)
  Itinerary(form)
}

fn without_nassau() -> Itinerary { altered(form => form.calls[1].canceled = true) }

fn published(timing: Timing) -> Schedule { Schedule(timing, cruise(), at("01T00:00")) }

test "an offer that's published late gets what's left of its time" {
  expect Schedule(after_nassau(), cruise(), at("03T20:00")) == :set(eastern("03T20:00", "03T22:00"))
  expect Schedule(after_nassau(), cruise(), at("03T22:00")) == :withdrawn(:time_passed)
}

test "an offer for sea time waits for the sailing, and pauses in port" {
  timing = Timing { ..from_clock("01T12:00", 3 * 24 * 60), sea_only: true }
  expect published(timing) == :set(eastern("01T17:00", "04T12:00"))
  expect published(timing).hours(timing, cruise())
    == [eastern("01T17:00", "03T08:00"), eastern("03T17:00", "04T12:00")]
  expect published(Timing { ..from_clock("03T09:00", 60), sea_only: true })
    == :withdrawn(:no_sea_time)
}

test "a canceled port withdraws its offer, stops it if it's running, and leaves it if it's over" {
  before = published(after_nassau())
  expect before.revised(after_nassau(), without_nassau(), at("03T18:59"))
    == :withdrawn(:port_canceled)
  expect before.revised(after_nassau(), without_nassau(), at("03T20:00"))
    == :stopped(eastern("03T19:00", "03T20:00"), :port_canceled)
  expect before.revised(after_nassau(), without_nassau(), at("03T22:00")) == before
}

test "a restored port brings back only an offer that was never released" {
  before = published(after_nassau())
  early = before.revised(after_nassau(), without_nassau(), at("02T12:00"))
  expect early.revised(after_nassau(), cruise(), at("02T13:00")) == before

  late = before.revised(after_nassau(), without_nassau(), at("03T19:00"))
  expect late.revised(after_nassau(), cruise(), at("03T19:00")) == late

  by_manager = before.withdrawn_by_manager(at("02T12:00"))
  expect by_manager.revised(after_nassau(), cruise(), at("02T13:00")) == :withdrawn(:by_manager)
}

test "a late sailing moves a running offer's expiration, but not its release" {
  delayed = altered(form => form.calls[1] = call("Nassau", "03T08:00", "03T18:00"))
  expect published(after_nassau()).revised(after_nassau(), delayed, at("03T19:30"))
    == :set(eastern("03T19:00", "03T23:00"))
}

test "a running offer stays put when its morning stops counting, but pauses at an early arrival" {
  early = altered(form => form.calls[1] = call("Nassau", "02T10:30", each("03T17:00", "04T17:00")))
  timing = Timing { ..morning_at_sea(1), sea_only: each(false, true) }
  revised = published(timing).revised(timing, early, at("02T10:00"))
  expect revised == :set(eastern("02T09:00", "02T11:00"))
  expect revised.hours(timing, early)
    == [eastern("02T09:00", if timing.sea_only { "02T10:30" } else { "02T11:00" })]
}

test "an offer for sea time goes on if a sailing is put off past its end, and then brought back" {
  timing = Timing { ..from_clock("03T06:00", 14 * 60), sea_only: true }
  delayed = altered(form => form.calls[1] = call("Nassau", "03T08:00", "03T21:00"))
  waiting = published(timing).revised(timing, delayed, at("03T09:00"))
  expect waiting.revised(timing, cruise(), at("03T10:00")).hours(timing, cruise())
    == [eastern("03T06:00", "03T08:00"), eastern("03T17:00", "03T20:00")]
}

test "a clock change that's entered late neither loses an offer nor repeats one" {
  timing = from_clock("02T02:15", 5)
  before = published(timing)
  forward = altered(form => form.clock_changes.push(change("02T02:00", 60)))
  expect before.revised(timing, forward, at("02T02:10")) == before

  back = altered(form => form.clock_changes.push(change("02T02:00", -60)))
  expect before.revised(timing, back, at(each("02T02:17", "02T02:30"))) == before
}

test "an offer for sea time isn't lost to a late clock change that points it at a past call" {
  timing = Timing { ..from_clock("01T17:30", 30), sea_only: true }
  forward = altered(form => form.clock_changes.push(change("01T02:00", 60)))
  expect published(timing).revised(timing, forward, at("01T17:10"))
    == :set(eastern("01T17:30", "01T18:00"))

  // Here the rule's new time is still to come, so the rule is followed.
  expect published(timing).revised(timing, forward, at("01T16:59")) == :withdrawn(:no_sea_time)
}

test "a clock change that puts an arrival before noon doesn't lose that morning's offer" {
  var form = cruise_form()
  form.calls[1] = call("Nassau", "03T12:00", "03T17:00")
  before = Schedule(morning_at_sea(3), Itinerary(form), at("01T00:00"))
  expect before == :set(eastern("04T09:00", "04T11:00"))

  form.clock_changes.push(change("03T02:00", -60))
  expect before.revised(morning_at_sea(3), Itinerary(form), at("01T00:00")) == before
}

test "the last morning's offer is withdrawn if the ship will be in port then" {
  early = altered(form => form.calls[2] = call("San Juan", "04T08:00", "05T12:00"))
  expect published(morning_at_sea(2)).revised(morning_at_sea(2), early, at("01T00:00"))
    == :withdrawn(:too_few_sea_days)
}

fn until_arrival(port: Str, timing: Timing) -> Timing {
  Timing { ..timing, expiration: :arrival(FromPort { port }) }
}

test "a running offer lasts until its arrival, though a late clock change puts its rule after that" {
  timing = until_arrival("Nassau", from_clock("03T07:15", 1))
  back = altered(form => form.clock_changes.push(change("03T02:00", -60)))
  expect published(timing).revised(timing, back, at("03T07:20"))
    == :set(eastern("03T07:15", "03T08:00"))
}

test "an offer whose morning stops counting still expires at its arrival, released or not" {
  timing = until_arrival("San Juan", morning_at_sea(2))
  early = altered(form => form.calls[2] = call("San Juan", "04T11:00", "05T12:00"))
  expect published(timing).revised(timing, early, at(each("01T00:00", "04T10:00")))
    == :set(eastern("04T09:00", "04T11:00"))
}

test "an offer that lasts until a sailing doesn't begin after the ship has sailed early" {
  timing = Timing {
    release: :sailing(FromPort { port: "Nassau", minutes: -60 }),
    expiration: :sailing(FromPort { port: "Nassau" }),
  }

  early = altered(form => form.calls[1] = call("Nassau", "03T08:00", "03T14:00"))
  expect published(timing).revised(timing, early, at("03T14:10")) == :withdrawn(:time_passed)
}

test "a running offer lasts until its sailing, though the call is put off by a day" {
  nassau = FromPort { port: "Nassau" }
  timing = Timing { release: :arrival(nassau), expiration: :sailing(nassau) }
  later = altered(form => form.calls[1] = call("Nassau", "04T08:00", "04T17:00"))
  expect published(timing).revised(timing, later, at("03T08:10"))
    == :set(eastern("03T08:00", "04T17:00"))
}

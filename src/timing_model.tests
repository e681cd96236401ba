// Compares schedules with a plain model, which sails a random voyage half an hour at a time and
// writes down what the clock shows and where the ship is. The model counts in those half hours, or
// ticks, from the start of 2027-03-01.
import sim
import time
import ./itinerary { CallForm, Itinerary, ItineraryForm }
import ./samples
import ./schedule { Schedule }
import ./ship_clock { ClockChange }
import ./state { Offer }
import ./times { ClockTime, Instant, Offset, ShipTime, Span, Stamp }
import ./timing {
  AtSea, DayPart, Expiration, Fixed, FromPort, Length, NextTime, PortDay, Release, Timing,
}

const ticks_per_day = 48
const ticks = 13 * ticks_per_day

data Stay { port: Text, arrives: Int, sails: Int, canceled: Bool }

// `dial` is what the clock would have shown without the date line's jump.
data Logbook { stays: List<Stay>, jumps: List<(Int, Int)>, shown: List<Int>, dial: List<Int> }

// How many days the date line adds.
table Course | days: Int {
  clear      | 0
  westward   | 1
  eastward   | -1
}

// Each is a reading, and how far the clock is moved when it comes to that. There's one on every
// night from 23:00 to 03:00, or else one at the date line and another on the same night.
fn Course.any_jumps(self) -> List<(Int, Int)> {
  if self is :clear {
    return List.filled_by(
      7,
      night => ((night + 2) * ticks_per_day - 2 + Sim.below(9), Sim.below(9) - 4),
    )
  }

  (midnight, size) = ((3 + Sim.below(4)) * ticks_per_day, Sim.below(9) - 4)
  crossing = (midnight, @days * ticks_per_day)
  if Sim.below(2) == 0 { return [(midnight - 5 - Sim.below(4), size), crossing] }
  [crossing, (midnight + max(crossing.1, 0) + 1 + Sim.below(6), size)]
}

fn sail(course: Course) -> Logbook {
  var stays = List<Stay>(), sails = 2 * ticks_per_day
  for index in 0..4 {
    arrives = sails + 1 + Sim.below(70)
    sails = arrives + 1 + Sim.below(24)
    stays.push(Stay {
      port: "{index}",
      arrives,
      sails,
      canceled: index is 1 | 2 and Sim.below(4) == 0,
    })
  }

  jumps = course.any_jumps()
  var shown = List<Int>(), dial = List<Int>(), made = 0, crossed = 0
  var hands = -course.days * ticks_per_day / 2
  for _ in 0..ticks {
    if jumps.get(made) is some((at, size)) and hands == at {
      hands += size
      made += 1
      if size.abs() == ticks_per_day { crossed += size }
    }

    shown.push(hands)
    dial.push(hands - crossed)
    hands += 1
  }

  Logbook { stays, jumps, shown, dial }
}

fn Logbook.is_at_sea(self, tick: Int) -> Bool {
  @stays[0].sails <= tick < @stays[3].arrives
    and @stays.all(stay => stay.canceled or tick < stay.arrives or stay.sails <= tick)
}

fn Logbook.first_showing(self, reading: Int) -> Int {
  @shown.find_where(hands => hands >= reading) else panic("the logbook is too short")
}

fn Logbook.crossed(self, tick: Int) -> Int { @shown[tick] - @dial[tick] }

fn Logbook.days_at_sea(self, from: Int, until: Int) -> List<Int> {
  List.filled_by(11, day => day).filter(day => {
    first = @first_showing(day * ticks_per_day + from)
    end = @first_showing(day * ticks_per_day + until)
    for tick in first..end {
      is_first_day = @crossed(tick) == @crossed(first)
      if is_first_day and not @is_at_sea(tick) { return false }
    }

    first < end
  })
}

fn instant(tick: Int) -> Instant { samples.instant("01T00:00", "Z") + tick * 1800 }

fn reading(tick: Int) -> ShipTime { ShipTime { seconds: instant(tick) } }

fn time_of_day(tick: Int) -> ClockTime { time.TimeOfDay.from_ms_since_midnight(tick * 1_800_000) }

fn Logbook.itinerary(self) -> Itinerary {
  offset = Offset { minutes: @shown[0] * 30 }
  Itinerary(ItineraryForm {
    utc_offset: offset,
    clock_changes: @jumps.map(((at, size)) => ClockChange { at: reading(at), minutes: size * 30 }),
    calls: @stays.map(stay => CallForm {
      port: stay.port,
      arrives: Stamp { at: instant(stay.arrives), offset },
      sails: Stamp { at: instant(stay.sails), offset },
      canceled: stay.canceled,
    }),
  })
}

// Half of them are in the small hours, when the clock changes.
fn any_time_of_day() -> Int {
  Sim.below(if Sim.below(2) == 0 { 10 } else { ticks_per_day })
}

// A random rule, and the tick that it means, if any.
fn Logbook.any_release(self) -> (Release, Int?) {
  (stay, shift, at) = (@stays[Sim.below(4)], Sim.below(48) - 24, any_time_of_day())
  from_port = FromPort { port: stay.port, minutes: shift * 30 }
  match Sim.below(5) {
    0 => (:arrival(from_port), stay.if_made(stay.arrives + shift))
    1 => (:sailing(from_port), stay.if_made(stay.sails + shift))
    2 => {
      days = Sim.below(3) - 1
      tick = @first_showing((@shown[stay.arrives] / ticks_per_day + days) * ticks_per_day + at)
      (:port_day(PortDay { port: stay.port, days, at: time_of_day(at) }), stay.if_made(tick))
    }
    3 => @any_time_at_sea()
    else => {
      wanted = (2 + Sim.below(6)) * ticks_per_day + at
      (:ship_time(Fixed { at: reading(wanted) }), @first_showing(wanted))
    }
  }
}

fn Logbook.any_time_at_sea(self) -> (Release, Int?) {
  parts: List<(DayPart, Int, Int)> = [
    (:morning, 12, 24),
    (:afternoon, 24, 36),
    (:evening, 36, 48),
    (:day, 0, 48),
  ]
  (part, from, until) = parts[Sim.below(4)]
  (nth, at) = (1 + Sim.below(3), from + Sim.below(until - from))
  tick = @days_at_sea(from, until).get(nth - 1).map(day => @first_showing(day * ticks_per_day + at))
  (:at_sea(AtSea { nth, part, at: time_of_day(at) }), tick)
}

fn Stay.if_made(self, tick: Int) -> Int? {
  if @canceled { none } else { tick }
}

fn Logbook.any_expiration(self, release: Release, start: Int) -> (Expiration, Int?) {
  (stay, length) = (@stays[Sim.below(4)], 1 + any_time_of_day())
  match Sim.below(5) {
    0 => (:arrival(FromPort { port: stay.port, minutes: -30 }), stay.if_made(stay.arrives - 1))
    1 => (:sailing(FromPort { port: stay.port, minutes: 60 }), stay.if_made(stay.sails + 2))
    2 => (:after(Length { minutes: length * 30 }), start + length)
    else => {
      at = (@named_reading(release, start) + length) % ticks_per_day
      (:clock(NextTime { at: time_of_day(at) }), @clock_expiration(release, start, at))
    }
  }
}

// How many ticks the hands take from that reading until they're next at that time of day.
fn ticks_until(at: Int, hands: Int) -> Int {
  var count = 1
  while (hands + count) % ticks_per_day != at { count += 1 }
  count
}

fn Logbook.clock_expiration(self, release: Release, start: Int, at: Int) -> Int {
  if @plain_reading(release, start) is some(plain) {
    plain_length = ticks_until(at, plain)
    if @dial[start] >= plain + plain_length { return start + plain_length }
  }

  named = @named_reading(release, start) - @crossed(start)
  tick = @dial.find_where(hands => hands >= named + ticks_until(at, named))
    else panic("the logbook is too short")
  if tick > start { tick } else { start + ticks_until(at, named) }
}

// What the dial would show at a release by a call, had it been left alone from that call on, or
// from the release if that's earlier.
fn Logbook.plain_reading(self, release: Release, start: Int) -> Int? {
  (:arrival(rule) | :sailing(rule)) = release else return none
  last_kept = min(start, start - rule.minutes / 30) - 1
  @dial[last_kept] + (start - last_kept)
}

// The reading that a release asks for, which is before the one that's shown if it was skipped.
fn Logbook.named_reading(self, release: Release, start: Int) -> Int {
  var hands = @shown[start]
  match release {
    :arrival(_) | :sailing(_) => {}
    :port_day(rule) => {
      stay = @stays.first_where(it => it.port == rule.port) else panic("the port is the voyage's")
      hands = (@shown[stay.arrives] / ticks_per_day + rule.days) * ticks_per_day
      while time_of_day(hands) != rule.at { hands += 1 }
    }
    :at_sea(rule) => while time_of_day(hands) != rule.at { hands -= 1 }
    :ship_time(fixed) => while reading(hands) != fixed.at { hands -= 1 }
  }

  hands
}

fn Logbook.open_times(self, from: Int, until: Int, sea_only: Bool) -> List<Instant> {
  var open = List<Instant>()
  for tick in from..until {
    if not sea_only or @is_at_sea(tick) { open.push(instant(tick)) }
  }

  open
}

fn half_hours(spans: [Span]) -> List<Instant> {
  var starts = List<Instant>()
  for span in spans {
    for at in span.from..span.until by 1800 { starts.push(at) }
  }

  starts
}

test "an offer runs in just the half hours that the model says" (sea_only: Bool, _seed: u64) {
  logbook = sail(each(Course.all))
  itinerary = logbook.itinerary()
  for _ in 0..20 {
    (release, start) = logbook.any_release()
    var timing = Timing { ..samples.lasting(30, release), sea_only }, expected = List<Instant>()
    if start is some(from) {
      (expiration, end) = logbook.any_expiration(release, from)
      timing.expiration = expiration
      expected = logbook.open_times(from, end else from, sea_only)
    }

    expect half_hours(Schedule(timing, itinerary, instant(0)).hours(timing, itinerary)) == expected
  }
}

test "an offer that's released near a clock change expires when the model says" (_seed: u64) {
  logbook = sail(each(Course.all))
  itinerary = logbook.itinerary()
  for stay in logbook.stays.filter(it => not it.canceled) {
    for (night, _) in logbook.jumps {
      start = logbook.first_showing(night - 1) - 3 + Sim.below(12)
      release: Release = if Sim.below(2) == 0 {
        :arrival(FromPort { port: stay.port, minutes: (start - stay.arrives) * 30 })
      } else {
        :sailing(FromPort { port: stay.port, minutes: (start - stay.sails) * 30 })
      }

      for at in 0..ticks_per_day {
        timing = Timing { release, expiration: :clock(NextTime { at: time_of_day(at) }) }
        end = logbook.clock_expiration(release, start, at)
        expect timing.window(itinerary) == Span { from: instant(start), until: instant(end) }
      }
    }
  }
}

test "an offer runs when the model says after its voyage is replanned twice" (
  sea_only: Bool,
  _seed: u64,
) {
  now = instant(-1)  // A release can be as early as tick 0, and one that has happened doesn't move.
  course = each(Course.all)
  logbook = sail(course)
  (first, second, last) = (sail(course).itinerary(), sail(course).itinerary(), logbook.itinerary())
  for _ in 0..40 {
    (release, some(from)) = logbook.any_release() else continue
    (expiration, end) = logbook.any_expiration(release, from)
    timing = Timing { release, expiration, sea_only }
    schedule = Schedule(timing, first, now)
    if schedule is :withdrawn(_) { continue }

    // The tests above check what a rule means on one itinerary.
    meant = timing.window(first)
    length = (meant.until - meant.from) / 1800
    var until = end else from
    if expiration is :clock(_) and until - from > length + 24 { until = from + length }

    offer = Offer { terms: samples.terms("Facial", timing), schedule }
      .revised(first, second, now)
      .revised(second, last, now)
    hours = offer.outlook(last, now).hours.map(period => period.span())
    expect half_hours(hours) == logbook.open_times(from, until, sea_only)
  }
}

test "a series covers just the dates that the model spends at sea" (part: DayPart, _seed: u64) {
  logbook = sail(each(Course.all))
  days = logbook.days_at_sea(part.first_hour * 2, part.end_hour * 2)
  expect part.dates_at_sea(logbook.itinerary())
    == days.map(day => reading(day * ticks_per_day).date())
}

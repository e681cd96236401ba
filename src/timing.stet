// The timing rules that staff write, and the real time that each means on an itinerary.
part timing_spec

import json { Json }
import time { Date }
import ./itinerary { Itinerary, PortName }
import ./ship_clock { ShipClock }
import ./times { ClockTime, Instant, Seconds, ShipTime, Span, day, hour, minute }

pub data Timing { release: Release, expiration: Expiration, sea_only: Bool = false }

pub type Release =
  | arrival(FromPort)
  | sailing(FromPort)
  | port_day(PortDay)
  | at_sea(AtSea)
  | ship_time(Fixed)

pub type Expiration = arrival(FromPort) | sailing(FromPort) | after(Length) | clock(NextTime)

pub Release is Json { tag = :member("type") }
pub Expiration is Json { tag = :member("type") }

// No rule reaches further than a year.
pub type Minutes = Int where -525_600 <= it <= 525_600
pub type Days = Int where -365 <= it <= 365

// Real minutes after an arrival or a sailing, or before it if they're negative.
pub data FromPort { port: PortName, minutes: Minutes = 0 }

// A time of day, `days` after the date on which the ship arrives.
pub data PortDay { port: PortName, days: Days = 0, at: ClockTime }

// A time in, say, the second morning that's spent wholly at sea.
pub data AtSea { nth: Int where it >= 1, part: DayPart, at: ClockTime }
  where part.first_hour <= at.hour < part.end_hour, "must have a time in that part of the day"

pub table DayPart | first_hour: Int | end_hour: Int {
  morning         | 6               | 12
  afternoon       | 12              | 18
  evening         | 18              | 24
  day             | 0               | 24
}

pub data Fixed { at: ShipTime }
  where times.is_supported(at.seconds), "must be in the years 2000 to 2999"

// Real minutes after the release.
pub data Length { minutes: Minutes where it >= 1 }

// The first time after the release that the clock comes to `at`.
pub data NextTime { at: ClockTime }

// Why an offer doesn't run.
pub type Reason =
  | port_canceled
  | too_few_sea_days
  | expires_before_release
  | no_sea_time
  | time_passed
  | by_manager
  | not_at_sea

// The ports that an offer with this timing is tied to.
pub fn Timing.ports(self) -> List<Text> {
  var ports = List<Text>()
  match @release {
    :arrival(rule) | :sailing(rule) => ports.push(rule.port)
    :port_day(rule) => ports.push(rule.port)
    :at_sea(_) | :ship_time(_) => {}
  }

  match @expiration {
    :arrival(rule) | :sailing(rule) => ports.push(rule.port)
    :after(_) | :clock(_) => {}
  }

  ports
}

pub spec fn Timing.is_tied_to_canceled_port(self, itinerary: Itinerary) -> Bool {
  by_release = match @release {
    :arrival(rule) | :sailing(rule) => every call in itinerary.calls { call.port != rule.port }
    :port_day(rule) => every call in itinerary.calls { call.port != rule.port }
    :at_sea(_) | :ship_time(_) => false
  }

  by_expiration = match @expiration {
    :arrival(rule) | :sailing(rule) => every call in itinerary.calls { call.port != rule.port }
    :after(_) | :clock(_) => false
  }

  by_release or by_expiration
}

// Whether the ship is somewhere that an offer with this timing may run.
pub spec fn Timing.may_run_at(self, at: Int, itinerary: Itinerary) -> Bool {
  not @sea_only or itinerary.is_under_way(at)
}

// From the release to the expiration, before any time in port is taken out. Fails with a Reason.
pub fn Timing.window(self, itinerary: Itinerary) -> Span {
  claim (fails Reason.port_canceled) == @is_tied_to_canceled_port(itinerary)
  claim if succeeds { result.from < result.until }
  claim if succeeds { @release.is_at(result.from, itinerary) }
  claim if succeeds { @expiration.may_be_at(result.until, result.from, itinerary) }

  // No clock change can squeeze an offer out. Only an arrival or a sailing can end it too soon.
  claim if fails Reason.expires_before_release { @expiration is :arrival(_) | :sailing(_) }
  claim if fails Reason.expires_before_release {
    any from: Instant {
      any until: Instant {
        until <= from
          and @release.is_at(from, itinerary)
          and @expiration.may_be_at(until, from, itinerary)
      }
    }
  }

  claim if fails Reason.too_few_sea_days {
    @release is :at_sea(rule) and every date: Int { not rule.falls_on(date, itinerary) }
  }

  // This comes first, so that a canceled port is the reason even if there's another.
  until = match @expiration {
    :arrival(rule) => rule.after_arrival(itinerary)
    :sailing(rule) => rule.after_sailing(itinerary)
    :after(length) => @release.start(itinerary).at + length.minutes * minute
    :clock(next) => next.after(@release.start(itinerary), itinerary.clock)
  }

  window = Span { from: @release.start(itinerary).at, until }
  prove @release.is_at(window.from, itinerary)
    and @expiration.may_be_at(until, window.from, itinerary)
  if window.is_empty() { fail Reason.expires_before_release }
  window
}

const max_growth = 12 * hour

// What the rule means for an offer with that published length, if it has one. A change that moves
// the start past a `clock` expiration would otherwise add most of a day.
pub fn Timing.bounded_window(self, itinerary: Itinerary, published_length: Seconds?) -> Span {
  claim if @window(itinerary) returns meant {
    succeeds and result.from == meant.from and match (@expiration, published_length) {
      (:clock(_), some(length)) if meant.until > meant.from + length + 12 * 3_600 =>
        result.until == meant.from + length
      else => result.until == meant.until
    }
  }

  claim if @window(itinerary) fails reason { fails same and same == reason }

  window = @window(itinerary)
  length = published_length else return window
  is_too_long = @expiration is :clock(_) and window.until - window.from - length > max_growth
  if is_too_long { Span { ..window, until: window.from + length } } else { window }
}

// The published length of an offer that was published on that itinerary, which is the real time
// that its rule means there. Only a rule with a `clock` expiration has one.
pub fn Timing.published_length_on(self, itinerary: Itinerary) -> Seconds? {
  claim if @expiration is :clock(_) and @window(itinerary) returns meant {
    result is some(length) and length == meant.until - meant.from
  }

  if @expiration is not :clock(_) { return none }
  window = @window(itinerary) catch _ { try @window_with_call_restored(itinerary) }
  window.until - window.from
}

// This is only for old data. An offer now gets its published length before its port can be
// canceled, but one that was saved before lengths were kept may have lost its port first. It goes
// by the times that the itinerary still lists for that call.
fn Timing.window_with_call_restored(self, itinerary: Itinerary) -> Span? {
  restored = try itinerary.restoring(try @ports().first())
  @window(restored) catch _ { none }
}

// How many seconds a rule with an `arrival` or `sailing` release and a `clock` expiration would
// mean if the clock were left alone. Returns none for any other rule, or if its port is canceled.
pub fn Timing.plain_length(self, itinerary: Itinerary) -> Seconds? {
  claim result == @defined_plain_length(itinerary)

  :clock(next) = @expiration else return none
  if @release is not :arrival(_) | :sailing(_) { return none }
  start = @release.start(itinerary) catch _ { return none }
  next.wait_from(try start.plain)
}

// The expiration, if it's by an arrival or a sailing, and so doesn't depend on the release. Returns
// none if that call is canceled.
pub fn Timing.expiration_by_port(self, itinerary: Itinerary) -> Instant? {
  claim if result is some(at) { @expires_by_port_at(at, itinerary) }
  claim if result is none {
    @expiration is :after(_) | :clock(_) or @is_tied_to_canceled_port(itinerary)
  }

  match @expiration {
    :arrival(rule) => itinerary.stay_at(rule.port).map(stay => stay.from + rule.minutes * minute)
    :sailing(rule) => itinerary.stay_at(rule.port).map(stay => stay.until + rule.minutes * minute)
    :after(_) | :clock(_) => none
  }
}

fn stay_at(port: Str, itinerary: Itinerary) -> Span {
  itinerary.stay_at(port) else fail Reason.port_canceled
}

fn FromPort.after_arrival(self, itinerary: Itinerary) -> Instant {
  stay_at(@port, itinerary).from + @minutes * minute
}

fn FromPort.after_sailing(self, itinerary: Itinerary) -> Instant {
  stay_at(@port, itinerary).until + @minutes * minute
}

// A release in real time.
data Start {
  at: Instant,
  // The ship time that its rule asks for, which the clock may never show.
  named: ShipTime,
  // What the clock would show then if it were left alone, which a plain length is counted from.
  // Only a release by an arrival or a sailing has this.
  plain: ShipTime?,
}

fn FromPort.start_at(self, at: Instant, clock: ShipClock) -> Start {
  claim result.at == at
  claim result.plain is some(plain)
    and plain.seconds.floor_mod(day) == @plain_time_of_day(at, clock)

  (call, named) = (at - @minutes * minute, clock.reading(at))
  Start { at, named, plain: named.plus(-clock.gain(min(call, at), at)) }
}

fn by_clock(named: ShipTime, clock: ShipClock) -> Start {
  Start { at: clock.reaches(named), named, plain: none }
}

fn Release.start(self, itinerary: Itinerary) -> Start {
  claim if succeeds { @is_at(result.at, itinerary) }

  clock = itinerary.clock
  match self {
    :arrival(rule) => rule.start_at(rule.after_arrival(itinerary), clock)
    :sailing(rule) => rule.start_at(rule.after_sailing(itinerary), clock)
    :port_day(rule) => by_clock(rule.ship_time(itinerary), clock)
    :at_sea(rule) => by_clock(rule.ship_time(itinerary) else fail Reason.too_few_sea_days, clock)
    :ship_time(rule) => by_clock(rule.at, clock)
  }
}

fn PortDay.ship_time(self, itinerary: Itinerary) -> ShipTime {
  itinerary.clock.reading(stay_at(@port, itinerary).from).plus(@days * day).at(@at)
}

fn DayPart.span_after(self, midnight: ShipTime, clock: ShipClock) -> Span {
  Span {
    from: clock.reaches(midnight.plus(@first_hour * hour)),
    until: clock.runs_up_to(midnight.plus(@end_hour * hour)),
  }
}

// The dates that an `at_sea` release counts, in order. With a `limit`, it stops at that many.
pub fn DayPart.dates_at_sea(self, itinerary: Itinerary, limit: Int? = none) -> List<Date> {
  claim every date in result { @is_spent_at_sea(date.day_number(), itinerary) }
  claim every i in 0..result.size { @count_before(result[i].day_number(), itinerary) == i }
  claim result.size == limit or every number: Int {
    if @is_spent_at_sea(number, itinerary) {
      any date in result { date.day_number() == number }
    }
  }

  clock = itinerary.clock
  voyage = itinerary.span()
  var midnight = ShipTime.midnight(clock.reading(voyage.from).date()), dates = List<Date>()
  loop {
    spec today = midnight.seconds.floor_div(day)

    invariant midnight.seconds == today * day and today >= clock.shows(voyage.from).floor_div(day)
    invariant dates.size == @count_before(today, itinerary)
    invariant every number: Int {
      if number < today and @is_spent_at_sea(number, itinerary) {
        any date in dates { date.day_number() == number }
      }
    }

    if dates.size == limit { return dates }
    span = @span_after(midnight, clock)

    // The span is just what the claim means by this part of the day.
    prove every at: Instant { span.has(at) == @has(at, today, clock) }
    prove span.is_empty() or @has(span.from, today, clock)
    if span.from >= voyage.until { return dates }
    if itinerary.is_at_sea_throughout(span) { dates.push(midnight.date()) }
    midnight = midnight.plus(day)
  }
}

// Whether any of this part of that date is in port or outside the voyage. None of it is if the
// clock skips it whole.
pub fn DayPart.is_interrupted(self, date: Date, itinerary: Itinerary) -> Bool {
  claim result == any at: Instant {
    @has(at, date.day_number(), itinerary.clock) and not itinerary.is_under_way(at)
  }

  span = @span_after(ShipTime.midnight(date), itinerary.clock)
  not span.is_empty() and not itinerary.is_at_sea_throughout(span)
}

fn AtSea.ship_time(self, itinerary: Itinerary) -> ShipTime? {
  claim if result is some(found) {
    date = found.seconds.floor_div(day)
    @falls_on(date, itinerary) and found.seconds == reading_on(date, @at)
  }

  claim if result is none {
    every date: Int { not @falls_on(date, itinerary) }
  }

  dates = @part.dates_at_sea(itinerary, limit: @nth)
  ShipTime.midnight(try dates.get(@nth - 1)).at(@at)
}

// How long a clock that's left alone takes from that reading to this time of day.
fn NextTime.wait_from(self, reading: ShipTime) -> Seconds {
  claim result == @wait_after(reading.seconds.floor_mod(day))

  wait = reading.at(@at).seconds - reading.seconds
  if wait > 0 { wait } else { wait + day }
}

// When an offer with that release expires.
fn NextTime.after(self, start: Start, clock: ShipClock) -> Instant {
  claim result > start.at

  @after_carried_release(start) else @next_showing(start, clock)
}

// If the clock has carried a release by an arrival or a sailing to this time or past it, the next
// showing is a day too late, so the offer gets its plain length. Returns none for any other
// release.
fn NextTime.after_carried_release(self, start: Start) -> Instant? {
  plain = try start.plain
  plain_length = @wait_from(plain)
  is_carried = start.named.seconds >= plain.seconds + plain_length
  if is_carried { start.at + plain_length } else { none }
}

// If the clock skipped the whole offer, or is showing its hour for the second time, this time has
// already come. The offer then runs for as long as its two times are apart.
fn NextTime.next_showing(self, start: Start, clock: ShipClock) -> Instant {
  wait = @wait_from(start.named)
  until = clock.reaches_time_of_day(start.named.plus(wait), since: start.at)
  if until > start.at { until } else { start.at + wait }
}

// The ship's clock, which converts between real time and ship time.
import error
import time
import server/store
import ./times { Instant, Offset, ShipTime, Span, Stamp, day, minute }

pub type Jump = Int
  where -1440 <= it <= 1440,
    "must be a day at most: cross the date line at midnight, and enter any other hours as a separate change"

// A jump of more minutes than this, either way, crosses the date line.
const max_ordinary_jump = 720

// When the clock comes to `at`, it's put forward by `minutes`, or back if that's negative.
pub data ClockChange { at: ShipTime, minutes: Jump }

// Any other crossing would put part of one date in another's listing.
pub fn ClockChange.check_crossing(self) {
  is_whole_day_at_midnight = @minutes.abs() * minute == day and @at.seconds.floor_mod(day) == 0
  error.check(
    @minutes.abs() <= max_ordinary_jump or is_whole_day_at_midnight,
    "cross the date line at midnight, by exactly 1440 minutes, and enter any other hours as a separate change",
  )
}

// A clock change in real time. The clock keeps `offset` from `at` until the next one.
data Shift { at: Instant, offset: Offset }

pub type ShipClock { pub readonly first_offset: Offset, shifts: List<Shift> }
  // allow(slow-guard): an itinerary limits its clock changes
  claim every j in 0..@shifts.size {
    every i in 0..j { @shifts[i].at < @shifts[j].at }
  }

pub ShipClock is store.Row

const max_offset_hours = 14

fn checked_offset(minutes: Int) -> Offset {
  is_in_range = minutes.abs() <= max_offset_hours * 60
  error.check(is_in_range, "the clock must stay within {max_offset_hours} hours of UTC")
  Offset { minutes }
}

// Fails with a 400 if no clock could make these changes.
pub fn ShipClock.new(first_offset: Offset, changes: [ClockChange]) -> ShipClock {
  var shifts = List<Shift>(), offset = checked_offset(first_offset.minutes)
  for index, change in changes {
    error.check(
      times.is_supported(change.at.seconds),
      "a clock change must be in the years 2000 to 2999",
    )
    at = change.at.seconds - offset.minutes * minute

    // A clock that's put back shows the same time again, so real time alone would let a change
    // that's listed twice be made twice.
    is_in_order = shifts.all(earlier => earlier.at < at)
      and changes[..index].all(earlier => earlier.at.seconds < change.at.seconds)
    error.check(is_in_order, "each clock change must come after the one before it")

    offset = checked_offset(offset.minutes + change.minutes)
    shifts.push(Shift { at, offset })
  }

  ShipClock { first_offset, shifts }
}

// The changes that the clock was made with.
pub fn ShipClock.changes(self) -> List<ClockChange> {
  @shifts.map(shift => {
    before = @offset_at(shift.at - 1).minutes
    at = ShipTime { seconds: shift.at + before * minute }
    ClockChange { at, minutes: shift.offset.minutes - before }
  })
}

fn ShipClock.offset_at(self, at: Instant) -> Offset {
  @shifts.last_where(shift => shift.at <= at)?.offset else @first_offset
}

pub spec fn ShipClock.shows(self, at: Int) -> Int {
  at + 60 * (@shifts.last_where(shift => shift.at <= at)?.offset else @first_offset).minutes
}

// Whether the clock has shown that time, or a later one, by that instant.
pub spec fn ShipClock.has_come_to(self, seconds: Int, at: Int) -> Bool {
  any earlier: Instant { earlier <= at and @shows(earlier) >= seconds }
}

pub spec fn ShipClock.comes_to(self, seconds: Int, at: Int) -> Bool {
  @has_come_to(seconds, at) and not @has_come_to(seconds, at - 1)
}

// Whether the date line puts the clock back at that instant, just as it would come to that time.
spec fn ShipClock.turns_back_from(self, seconds: Int, at: Int) -> Bool {
  @shows(at - 1) + 1 == seconds and @shows(at) < seconds - 12 * 3_600
}

// Whether the clock has come to that time by that instant, or has been turned back from it.
pub spec fn ShipClock.has_run_up_to(self, seconds: Int, at: Int) -> Bool {
  @has_come_to(seconds, at)
    or any earlier: Instant { earlier <= at and @turns_back_from(seconds, earlier) }
}

pub fn ShipClock.reading(self, at: Instant) -> ShipTime {
  claim result.seconds == @shows(at)

  ShipTime { seconds: at + @offset_at(at).minutes * minute }
}

pub fn ShipClock.stamp(self, at: Instant) -> Stamp {
  claim result.at == at and at + 60 * result.offset.minutes == @shows(at)

  Stamp { at, offset: @offset_at(at) }
}

fn ShipClock.offset_before(self, index: Int) -> Offset {
  if index == 0 { @first_offset } else { @shifts[index - 1].offset }
}

// 1 if that shift skips a date at the date line, -1 if it repeats one, and otherwise 0.
fn ShipClock.days_added_by(self, index: Int) -> Int {
  minutes = @shifts[index].offset.minutes - @offset_before(index).minutes
  if minutes.abs() > max_ordinary_jump { minutes.sign() } else { 0 }
}

// How many seconds the time of day is put forward by the changes from `first` to `last`, including
// any at those instants. The date line's whole days don't count.
pub fn ShipClock.gain(self, first: Instant, last: Instant) -> Int {
  claim (@shows(last) - result).floor_mod(day)
    == (@shows(first - 1) + (last - (first - 1))).floor_mod(day)

  var days = 0
  for index, shift in @shifts {
    if first <= shift.at <= last { days += @days_added_by(index) }
  }

  (@offset_at(last).minutes - @offset_at(first - 1).minutes) * minute - days * day
}

// The first instant at which the clock shows `wanted` or later. So a time that's repeated means its
// first showing, and one that's skipped means the moment that the clock jumps over it.
pub fn ShipClock.reaches(self, wanted: ShipTime) -> Instant {
  claim @shows(result) >= wanted.seconds
  claim every earlier: Instant {
    if earlier < result { @shows(earlier) < wanted.seconds }
  }

  claim every then: Instant { @has_come_to(wanted.seconds, then) == (result <= then) }

  @reaches_time_of_day(wanted, since: none)
}

// Like `reaches`, but it goes by the time of day if the ship crosses the date line after `since`.
// It's inline so that `reaches`, which has no `since`, doesn't pay for that.
pub inline fn ShipClock.reaches_time_of_day(self, wanted: ShipTime, since: Instant?) -> Instant {
  var seconds = wanted.seconds, at = wanted.seconds - @first_offset.minutes * minute
  for index, shift in @shifts {
    if at < shift.at { return at }
    if since is some(start) and shift.at > start { seconds += @days_added_by(index) * day }
    at = max(shift.at, seconds - shift.offset.minutes * minute)
  }

  at
}

proof fn shift_is_shown(clock: ShipClock, index: Int) {
  require 0 <= index < clock.shifts.size

  claim clock.shows(clock.shifts[index].at)
    == clock.shifts[index].at + 60 * clock.shifts[index].offset.minutes
  claim clock.shows(clock.shifts[index].at - 1)
    == clock.shifts[index].at - 1 + 60 * clock.offset_before(index).minutes
}

proof fn only_shifts_turn_back(clock: ShipClock, seconds: Int) {
  claim every at: Instant {
    if clock.turns_back_from(seconds, at) {
      any shift in clock.shifts { shift.at == at }
    }
  }
}

// Like `reaches`, but the date line's putting the clock back from `end` counts as reaching it. So
// for the midnight that ends a repeated date, this is the end of the first of its days.
pub fn ShipClock.runs_up_to(self, end: ShipTime) -> Instant {
  claim every then: Instant { @has_run_up_to(end.seconds, then) == (result <= then) }

  proof only_shifts_turn_back(self, end.seconds)
  reached = @reaches(end)
  for index, shift in @shifts {
    invariant every i in 0..index { not @turns_back_from(end.seconds, @shifts[i].at) }

    proof shift_is_shown(self, index)
    if shift.at >= reached { break }
    is_at_end = shift.at + @offset_before(index).minutes * minute == end.seconds
    if is_at_end and @days_added_by(index) < 0 { return shift.at }
  }

  reached
}

// The real time that a date lasts. Every instant is in just one date, even if the clock is put back
// over midnight.
pub fn ShipClock.span_of(self, date: time.Date) -> Span {
  claim @comes_to(date.day_number() * 86_400, result.from)
  claim @comes_to((date.day_number() + 1) * 86_400, result.until)

  midnight = ShipTime.midnight(date)
  Span { from: @reaches(midnight), until: @reaches(midnight.plus(day)) }
}

// Corrections rely on this to tell an earlier date's edition from a later one's.
pub proof fn dates_are_in_order(clock: ShipClock, earlier: time.Date, later: time.Date) {
  require earlier.day_number() < later.day_number()

  claim clock.span_of(earlier).from <= clock.span_of(earlier).until <= clock.span_of(later).from
}

// The date whose span has that instant.
pub fn ShipClock.date_of(self, at: Instant) -> time.Date {
  claim @span_of(result).has(at)

  var midnight = ShipTime.midnight(@reading(at).date())
  while @reaches(midnight.plus(day)) <= at {
    invariant midnight.seconds.floor_mod(day) == 0 and @has_come_to(midnight.seconds, at)

    midnight = midnight.plus(day)
  }

  midnight.date()
}

// The two kinds of time, and how they're written. An Instant is real time, which never repeats or
// skips. A ShipTime is what the ship's clock shows, which does both.
import time

pub const minute = 60
pub const hour = 60 * minute
pub const day = 24 * hour

// Whole seconds since the start of 1970 in UTC.
pub type Instant = Int

// A length of real time.
pub type Seconds = Int where it >= 1

// A stretch of real time, which includes `from` and doesn't include `until`.
pub data Span { from: Instant, until: Instant }

pub fn Span.has(self, at: Instant) -> Bool { @from <= at < @until }

pub fn Span.is_empty(self) -> Bool { @until <= @from }

pub fn Span.within(self, other: Span) -> Span {
  Span { from: max(@from, other.from), until: min(@until, other.until) }
}

pub fn Span.overlaps(self, other: Span) -> Bool {
  claim result == (max(@from, other.from) < min(@until, other.until))

  not @within(other).is_empty()
}

// Times of either kind are only accepted in the years 2000 to 2999, so that any time that's worked
// out from one can be written.
pub fn is_supported(seconds: Int) -> Bool { 946_684_800 <= seconds < 32_503_680_000 }

// How far a clock is ahead of UTC, written as -04:00.
pub data Offset { minutes: time.Offset }

pub Offset is Shown {
  fn text(self) -> Text {
    sign = if @minutes < 0 { "-" } else { "+" }
    "{sign}{(@minutes.abs() / 60).zero_pad(2)}:{(@minutes.abs() % 60).zero_pad(2)}"
  }
}

pub Offset is FromText {
  misfit = "must be an offset such as -04:00"

  fn read(text: Str) -> Offset? {
    digits = try (text.strip_prefix("+") else text.strip_prefix("-"))
    if digits.size != 5 { return none }
    size = try time.TimeOfDay.parse(digits)
    minutes = size.hour * 60 + size.minute
    Offset { minutes: if text.starts_with("-") { -minutes } else { minutes } }
  }
}

// An instant and the offset that it's shown in, written as 2027-03-03T01:30:00-04:00.
pub data Stamp { at: Instant, offset: Offset }

pub Stamp is Shown {
  fn text(self) -> Text {
    time.Timestamp.of(Moment.from_seconds(@at)).format_with_offset(@offset.minutes)
  }
}

pub Stamp is FromText {
  misfit = "must be a time in whole seconds with its offset, such as 2027-03-02T08:00:00-05:00"

  fn read(text: Str) -> Stamp? {
    (timestamp, minutes) = time.Timestamp.parse_zoned(text) catch _ { return none }
    (at, nanoseconds) = timestamp.to_parts()
    if nanoseconds == 0 { Stamp { at, offset: Offset { minutes } } } else { none }
  }
}

// A reading of the ship's clock, written as 2027-03-03T02:00. It counts from 1970-01-01T00:00.
pub data ShipTime { seconds: Int }

pub type ClockTime = time.TimeOfDay where it.second == 0 and it.ms == 0, "must be a whole minute"

pub fn ShipTime.midnight(date: time.Date) -> ShipTime {
  ShipTime { seconds: date.day_number() * day }
}

pub fn ShipTime.date(self) -> time.Date { time.Date.from_day_number(@seconds.floor_div(day)) }

pub fn ShipTime.plus(self, seconds: Int) -> ShipTime { ShipTime { seconds: @seconds + seconds } }

// That time of day, on the same date.
pub fn ShipTime.at(self, time_of_day: ClockTime) -> ShipTime {
  @plus(time_of_day.hour * hour + time_of_day.minute * minute - @seconds.floor_mod(day))
}

pub ShipTime is Shown {
  fn text(self) -> Text {
    shown = time.time_of_day(Moment.from_seconds(@seconds))
    "{@date()}T{shown.hour.zero_pad(2)}:{shown.minute.zero_pad(2)}"
  }
}

pub ShipTime is FromText {
  misfit = "must be a ship time such as 2027-03-03T02:00"

  fn read(text: Str) -> ShipTime? {
    (date, rest) = text.cut('T')
    time_of_day = try ClockTime.of(try time.TimeOfDay.parse(try rest))
    ShipTime.midnight(try time.Date.parse(date)).at(time_of_day)
  }
}

// Values that several tests use. Every time is in March 2027, and is written from its day on.
import ./ship_clock { ClockChange, Jump }
import ./times { Instant, ShipTime, Stamp }

// As in `instant("03T01:30", "-04:00")`.
pub fn instant(day_and_time: Str, offset: Str) -> Instant {
  Stamp.read("2027-03-{day_and_time}:00{offset}")?.at else panic("that isn't a time")
}

pub fn ship_time(day_and_time: Str) -> ShipTime {
  ShipTime.read("2027-03-{day_and_time}") else panic("that isn't a ship time")
}

pub fn change(at: Str, minutes: Jump) -> ClockChange { ClockChange { at: ship_time(at), minutes } }

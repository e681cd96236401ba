// Values that several tests use. Every time is in March 2027, and is written from its day on.
import time
import ./itinerary { CallForm, Itinerary, ItineraryForm }
import ./recurrence { EachAtSea, FromCall, Recurrence }
import ./ship_clock { ClockChange, Jump }
import ./state { SeriesTerms, Terms }
import ./timing { AtSea, Fixed, FromPort, Length, NextTime, Release, Timing }
import ./times { ClockTime, Instant, Offset, ShipTime, Span, Stamp }

// As in `instant("03T01:30", "-04:00")`.
pub fn instant(day_and_time: Str, offset: Str) -> Instant {
  Stamp.read("2027-03-{day_and_time}:00{offset}")?.at else panic("that isn't a time")
}

pub fn ship_time(day_and_time: Str) -> ShipTime {
  ShipTime.read("2027-03-{day_and_time}") else panic("that isn't a ship time")
}

pub fn change(at: Str, minutes: Jump) -> ClockChange { ClockChange { at: ship_time(at), minutes } }

// A span whose ends are given at -05:00.
pub fn eastern(from: Str, until: Str) -> Span {
  Span { from: instant(from, "-05:00"), until: instant(until, "-05:00") }
}

pub fn call(port: Str, arrives: Str, sails: Str) -> CallForm {
  (stay, offset) = (eastern(arrives, sails), Offset { minutes: -300 })
  CallForm {
    port,
    arrives: Stamp { at: stay.from, offset },
    sails: Stamp { at: stay.until, offset },
  }
}

// The 2nd and the 4th are spent at sea.
pub fn cruise_form() -> ItineraryForm {
  ItineraryForm {
    utc_offset: Offset { minutes: -300 },
    clock_changes: [],
    calls: [
      call("Miami", "01T07:00", "01T17:00"),
      call("Nassau", "03T08:00", "03T17:00"),
      call("San Juan", "05T07:00", "05T12:00"),
    ],
  }
}

pub fn cruise() -> Itinerary { Itinerary(cruise_form()) }

// The cruise in README.md, whose clock goes forward to -04:00 on the night after Nassau.
pub fn readme_form() -> ItineraryForm {
  ItineraryForm { ..cruise_form(), clock_changes: [change("04T02:00", 60)] }
}

// From 08:00 to 17:00 on a clock at that offset.
fn daytime_call(port: Str, day_of_month: Str, offset_text: Str) -> CallForm {
  offset = Offset.read(offset_text) else panic("that isn't an offset")
  CallForm {
    port,
    arrives: Stamp { at: instant("{day_of_month}T08:00", offset_text), offset },
    sails: Stamp { at: instant("{day_of_month}T17:00", offset_text), offset },
  }
}

// The date line repeats the 4th, which has a port on each of its days.
pub fn apia_form() -> ItineraryForm {
  ItineraryForm {
    utc_offset: Offset { minutes: 780 },
    clock_changes: [change("05T00:00", -1440)],
    calls: [
      daytime_call("Apia", "04", "+13:00"),
      daytime_call("Pago Pago", "04", "-11:00"),
      daytime_call("Papeete", "08", "-11:00"),
    ],
  }
}

// The date line skips the 3rd.
pub fn westward_form() -> ItineraryForm {
  ItineraryForm {
    utc_offset: Offset { minutes: -660 },
    clock_changes: [change("03T00:00", 1440)],
    calls: [daytime_call("Pago Pago", "01", "-11:00"), daytime_call("Nuku'alofa", "06", "+13:00")],
  }
}

pub fn clock_time(text: Str) -> ClockTime {
  time.TimeOfDay.parse(text) else panic("that isn't a time of day")
}

pub fn lasting(minutes: Int, release: Release) -> Timing {
  Timing { release, expiration: :after(Length { minutes }) }
}

// From 09:00 to 11:00.
pub fn morning_at_sea(nth: Int) -> Timing {
  lasting(120, :at_sea(AtSea { nth, part: :morning, at: clock_time("09:00") }))
}

pub fn terms(title: Str, timing: Timing) -> Terms { Terms { title, text: "20% off", timing } }

// From 19:00 to 22:00 on the 3rd.
pub fn after_nassau() -> Timing {
  lasting(180, :sailing(FromPort { port: "Nassau", minutes: 120 }))
}

// For sea time, from that many minutes after Nassau's sailing until 22:00.
pub fn until_ten(minutes: Int) -> Timing {
  Timing {
    release: :sailing(FromPort { port: "Nassau", minutes }),
    expiration: :clock(NextTime { at: clock_time("22:00") }),
    sea_only: true,
  }
}

pub fn between(from: Str, until: Str) -> Timing {
  Timing {
    release: :ship_time(Fixed { at: ship_time(from) }),
    expiration: :clock(NextTime { at: clock_time(until) }),
  }
}

pub fn from_clock(from: Str, minutes: Int) -> Timing {
  lasting(minutes, :ship_time(Fixed { at: ship_time(from) }))
}

// For sea time, from 09:00 to 12:00 on each morning at sea.
pub fn mornings() -> Recurrence {
  Recurrence {
    release: :each_at_sea(EachAtSea { part: :morning, at: clock_time("09:00") }),
    expiration: :clock(NextTime { at: clock_time("12:00") }),
    sea_only: true,
  }
}

// For sea time, from two hours after each sailing until 22:00.
pub fn sailaway() -> Recurrence {
  Recurrence {
    release: :each_sailing(FromCall { minutes: 120 }),
    expiration: :clock(NextTime { at: clock_time("22:00") }),
    sea_only: true,
  }
}

// From an hour after each arrival until an hour before that call's sailing.
pub fn port_special() -> Recurrence {
  Recurrence {
    release: :each_arrival(FromCall { minutes: 60 }),
    expiration: :sailing(FromCall { minutes: -60 }),
  }
}

pub fn series_terms(title: Str, timing: Recurrence) -> SeriesTerms {
  SeriesTerms { title, text: "20% off", timing }
}

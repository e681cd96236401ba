// The timing of a series: which calls or dates it covers, and the Timing of its offer for each.
import json { Json }
import time { Date }
import ./itinerary { Itinerary, PortName }
import ./times { ClockTime, ShipTime }
import ./timing { DayPart, Expiration, Fixed, FromPort, Length, Minutes, NextTime, Release, Timing }

pub data Recurrence { release: EachRelease, expiration: EachExpiration, sea_only: Bool = false }
  where expiration is not :sailing(_) or release is :each_arrival(_),
    "can only expire at a sailing if it's released at each arrival"

pub type EachRelease = each_sailing(FromCall) | each_arrival(FromCall) | each_at_sea(EachAtSea)
pub type EachExpiration = sailing(FromCall) | after(Length) | clock(NextTime)

pub EachRelease is Json { tag = :member("type") }
pub EachExpiration is Json { tag = :member("type") }

// Like FromPort, for the call that the offer is made for.
pub data FromCall { minutes: Minutes = 0 }

pub data EachAtSea { part: DayPart, at: ClockTime }
  where part.first_hour <= at.hour < part.end_hour, "must have a time in that part of the day"

// What one of a series' offers is for.
pub type Occasion = call(port: PortName) | at_sea(date: Date, part: DayPart)

pub spec fn Recurrence.covers(self, occasion: Occasion, itinerary: Itinerary) -> Bool {
  calls = itinerary.calls
  match (@release, occasion) {
    (:each_sailing(_), :call(port)) => any i in 0..calls.size - 1 { calls[i].port == port }
    (:each_arrival(_), :call(port)) => any i in 1..calls.size { calls[i].port == port }
    (:each_at_sea(rule), :at_sea(date, part)) =>
      part == rule.part and part.is_spent_at_sea(date.day_number(), itinerary)
    else => false
  }
}

// The calls or dates that it covers, in voyage order.
pub fn Recurrence.occasions(self, itinerary: Itinerary) -> List<Occasion> {
  claim every occasion: Occasion { result.has(occasion) == @covers(occasion, itinerary) }

  calls = itinerary.calls
  match @release {
    :each_sailing(_) => calls[..calls.size - 1].map(call => Occasion.call(call.port))
    :each_arrival(_) => calls[1..].map(call => Occasion.call(call.port))
    :each_at_sea(rule) =>
      rule.part.dates_at_sea(itinerary).map(date => Occasion.at_sea(date, rule.part))
  }
}

// Returns none for another kind of series' occasion, or a date that no release can name.
pub fn Recurrence.timing_for(self, occasion: Occasion) -> Timing? {
  release: Release = match (@release, occasion) {
    (:each_sailing(rule), :call(port)) => :sailing(FromPort { port, minutes: rule.minutes })
    (:each_arrival(rule), :call(port)) => :arrival(FromPort { port, minutes: rule.minutes })
    (:each_at_sea(rule), :at_sea(date, part)) if part == rule.part => :ship_time(try rule.on(date))
    else => return none
  }

  expiration: Expiration = match @expiration {
    :after(length) => :after(length)
    :clock(next) => :clock(next)
    :sailing(rule) => {
      :call(port) = occasion else return none
      :sailing(FromPort { port, minutes: rule.minutes })
    }
  }

  Timing { release, expiration, sea_only: @sea_only }
}

// A voyage is within the supported years in real time, but its clock can be just outside them.
fn EachAtSea.on(self, date: Date) -> Fixed? {
  at = ShipTime.midnight(date).at(@at)
  if times.is_supported(at.seconds) { Fixed { at } } else { none }
}

// What the timing rules mean, for the claims in timing.stet. None of this calls the code that it
// judges.
part of timing

// Here and below, `date` counts days on the ship's clock from 1970-01-01. A date that the
// date line repeats has its parts on the first of its days alone.
spec fn DayPart.has(self, at: Int, date: Int, clock: ShipClock) -> Bool {
  clock.has_come_to(date * day + @first_hour * hour, at)
    and not clock.has_run_up_to(date * day + @end_hour * hour, at)
}

pub spec fn DayPart.is_spent_at_sea(self, date: Int, itinerary: Itinerary) -> Bool {
  (any at: Instant { @has(at, date, itinerary.clock) }) and every at: Instant {
    if @has(at, date, itinerary.clock) { itinerary.is_under_way(at) }
  }
}

// How many of the voyage's mornings, say, are spent at sea before that date.
spec fn DayPart.count_before(self, date: Int, itinerary: Itinerary) -> Int {
  first = itinerary.clock.shows(itinerary.calls[0].stay.from).floor_div(day)
  range_list(first, date).count(earlier => @is_spent_at_sea(earlier, itinerary))
}

spec fn AtSea.falls_on(self, date: Int, itinerary: Itinerary) -> Bool {
  @part.is_spent_at_sea(date, itinerary) and @part.count_before(date, itinerary) == @nth - 1
}

spec fn FromPort.is_after_arrival(self, at: Int, itinerary: Itinerary) -> Bool {
  any call in itinerary.calls { call.port == @port and at == call.stay.from + @minutes * 60 }
}

spec fn FromPort.is_after_sailing(self, at: Int, itinerary: Itinerary) -> Bool {
  any call in itinerary.calls { call.port == @port and at == call.stay.until + @minutes * 60 }
}

spec fn reading_on(date: Int, time: ClockTime) -> Int {
  date * 86_400 + time.hour * 3_600 + time.minute * 60
}

spec fn Release.is_at(self, at: Int, itinerary: Itinerary) -> Bool {
  clock = itinerary.clock
  match self {
    :arrival(rule) => rule.is_after_arrival(at, itinerary)
    :sailing(rule) => rule.is_after_sailing(at, itinerary)
    :port_day(rule) => any call in itinerary.calls {
      date = clock.shows(call.stay.from).floor_div(86_400) + rule.days
      call.port == rule.port and clock.comes_to(reading_on(date, rule.at), at)
    }
    :at_sea(rule) => any date: Int {
      rule.falls_on(date, itinerary) and clock.comes_to(reading_on(date, rule.at), at)
    }
    :ship_time(rule) => clock.comes_to(rule.at.seconds, at)
  }
}

// Whether it expires at an arrival or a sailing, and that's the instant.
pub spec fn Timing.expires_by_port_at(self, at: Int, itinerary: Itinerary) -> Bool {
  match @expiration {
    :arrival(rule) => rule.is_after_arrival(at, itinerary)
    :sailing(rule) => rule.is_after_sailing(at, itinerary)
    :after(_) | :clock(_) => false
  }
}

// The time of day at a release, if the clock were left alone from its arrival or sailing on, or
// from the release if that's earlier.
spec fn FromPort.plain_time_of_day(self, released: Int, clock: ShipClock) -> Int {
  last_kept = min(released - @minutes * 60, released) - 1
  (clock.shows(last_kept) + (released - last_kept)).floor_mod(86_400)
}

spec fn NextTime.wait_after(self, time_of_day: Int) -> Int {
  wanted = reading_on(0, @at)
  if time_of_day < wanted { wanted - time_of_day } else { wanted + 86_400 - time_of_day }
}

// The plain length as README.md defines it, if the rule has one.
pub spec fn Timing.defined_plain_length(self, itinerary: Itinerary) -> Int? {
  :clock(next) = @expiration else return none
  (:arrival(rule) | :sailing(rule)) = @release else return none
  stay = try itinerary.calls.first_where(call => call.port == rule.port)?.stay
  released = (if @release is :arrival(_) { stay.from } else { stay.until }) + rule.minutes * 60
  next.wait_after(rule.plain_time_of_day(released, itinerary.clock))
}

// This leaves the time of a `clock` expiration open. timing_model.tests checks that.
spec fn Expiration.may_be_at(self, at: Int, released: Int, itinerary: Itinerary) -> Bool {
  match self {
    :arrival(rule) => rule.is_after_arrival(at, itinerary)
    :sailing(rule) => rule.is_after_sailing(at, itinerary)
    :after(length) => at == released + length.minutes * 60
    :clock(_) => at > released
  }
}

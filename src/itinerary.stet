// A voyage's port calls and its clock, which together say where the ship is at any time.
import error
import json { Json }
import server/store
import ./ship_clock { ClockChange, ShipClock }
import ./times { Instant, Offset, Span, Stamp, day }

const max_days = 120
const max_calls = 120
const max_clock_changes = 120

// A call is known by its name alone, so renaming one can't carry its offers to another port.
pub type PortName = Text where not it.is_blank() and it.size <= 200

// An itinerary as an officer writes it. `utc_offset` is the ship's clock before its first change.
pub data ItineraryForm { utc_offset: Offset, clock_changes: ClockChanges, calls: CallForms }
pub ItineraryForm is Json

pub data CallForm { port: PortName, arrives: Stamp, sails: Stamp, canceled: Bool = false }
pub type CallForms = List<CallForm> where it.size <= max_calls
pub type ClockChanges = List<ClockChange> where it.size <= max_clock_changes

pub data Call { port: PortName, stay: Span }

// `calls` has only those that the ship makes. The voyage begins with the first and ends with the
// last.
pub type Itinerary {
  pub readonly clock: ShipClock,
  pub readonly calls: List<Call>,
  canceled: List<Call>,
}
  claim @calls.size >= 2
  claim every call in @calls { call.stay.from < call.stay.until }
  // allow(slow-guard): CallForms limits the calls
  claim every j in 0..@calls.size {
    every i in 0..j { @calls[i].stay.until < @calls[j].stay.from }
  }

pub Itinerary is store.Row

spec fn CallForm.means(self, call: Call) -> Bool {
  call.port == @port and call.stay.from == @arrives.at and call.stay.until == @sails.at
}

fn CallForm.to_call(self) -> Call {
  is_supported = times.is_supported(@arrives.at) and times.is_supported(@sails.at)
  error.check(is_supported, "a call must be in the years 2000 to 2999")
  error.check(@arrives.at < @sails.at, "the ship must arrive at a port before it sails")
  Call { port: @port, stay: Span { from: @arrives.at, until: @sails.at } }
}

// Fails with a 400 if no ship could follow it.
pub fn Itinerary.new(form: ItineraryForm) -> Itinerary {
  // The ship makes just the calls that the officer hasn't canceled.
  claim if succeeds {
    every written in form.calls {
      written.canceled or any call in result.calls { written.means(call) }
    }
  }

  claim if succeeds {
    every call in result.calls {
      any written in form.calls { not written.canceled and written.means(call) }
    }
  }

  names = Set.of(form.calls.map(call => call.port))
  error.check(names.size == form.calls.size, "each call needs a name of its own")

  var calls = List<Call>(), canceled = List<Call>()
  for written in form.calls {
    call = written.to_call()
    if written.canceled {
      canceled.push(call)
    } else {
      is_in_order = calls.all(earlier => earlier.stay.until < call.stay.from)
      error.check(is_in_order, "the ship must sail from each port before it arrives at the next")
      calls.push(call)
    }
  }

  error.check(calls.size >= 2, "a voyage needs at least two calls that aren't canceled")
  itinerary = Itinerary { clock: ShipClock(form.utc_offset, form.clock_changes), calls, canceled }
  span = itinerary.span()
  error.check(span.until - span.from <= max_days * day, "a voyage lasts at most {max_days} days")
  itinerary
}

// For an itinerary that an officer sends. `new` allows any crossing of the date line, since a saved
// voyage may have one that's now refused, and its ports can still be skipped.
pub fn Itinerary.submitted(form: ItineraryForm) -> Itinerary {
  for change in form.clock_changes { change.check_crossing() }
  Itinerary(form)
}

// The calls are in order of arrival, and in ship time.
pub fn Itinerary.form(self) -> ItineraryForm {
  calls = (@calls + @canceled).sorted_by(call => call.stay.from).map(call => CallForm {
    port: call.port,
    arrives: @clock.stamp(call.stay.from),
    sails: @clock.stamp(call.stay.until),
    canceled: @canceled.has(call),
  })

  ItineraryForm { utc_offset: @clock.first_offset, clock_changes: @clock.changes(), calls }
}

// The itinerary with a canceled call made after all, in place of any that has taken its time.
// Returns none if there's no such call, or no ship could make it.
pub fn Itinerary.restoring(self, port: Str) -> Itinerary? {
  stay = try @canceled.first_where(call => call.port == port)?.stay
  var form = @form()
  for edit call in form.calls {
    clashes = call.arrives.at <= stay.until and stay.from <= call.sails.at
    if clashes { call.canceled = call.port != port }
  }

  Itinerary(form) catch _ { none }
}

pub fn Itinerary.span(self) -> Span {
  claim every call in @calls {
    result.from <= call.stay.from and call.stay.until <= result.until
  }

  Span { from: @calls[0].stay.from, until: @calls[@calls.size - 1].stay.until }
}

// Returns none if the call is canceled, or isn't listed at all.
pub fn Itinerary.stay_at(self, port: Str) -> Span? {
  @calls.first_where(call => call.port == port)?.stay
}

// What claims mean by "at sea": the voyage has begun and not ended, and the ship is in no port.
pub spec fn Itinerary.is_under_way(self, at: Int) -> Bool {
  @calls[0].stay.from <= at < @calls[@calls.size - 1].stay.until
    and every call in @calls { at < call.stay.from or call.stay.until <= at }
}

pub spec fn Itinerary.has_sea_time(self, span: Span) -> Bool {
  any at: Instant { span.has(at) and @is_under_way(at) }
}

// The parts of `window` that are between a sailing and the next arrival, in order.
pub fn Itinerary.sea_time(self, window: Span) -> List<Span> {
  claim every span in result {
    result[0].from <= span.from and span.until <= result[result.size - 1].until
  }

  claim every span in result { window.from <= span.from < span.until <= window.until }
  claim every span in result {
    every call in @calls { span.until <= call.stay.from or call.stay.until <= span.from }
  }

  claim every i in 1..result.size { result[0].until < result[i].from }
  claim every span in result { span.until == window.until or not @is_under_way(span.until) }

  // No time at sea is left out.
  claim every at: Instant {
    (any span in result { span.has(at) }) == (window.has(at) and @is_under_way(at))
  }

  claim result.is_empty() == not @has_sea_time(window)

  var spans = List<Span>()
  for next in 1..@calls.size {
    invariant every span in spans {
      @calls[0].stay.from <= span.from and span.until <= @calls[next - 1].stay.from
    }

    leg = Span { from: @calls[next - 1].stay.until, until: @calls[next].stay.from }
    if leg.overlaps(window) { spans.push(leg.within(window)) }
  }

  prove if spans.size > 0 { window.has(spans[0].from) and @is_under_way(spans[0].from) }
  spans
}

// An empty span, such as a morning that the date line skips, isn't spent at sea.
pub fn Itinerary.is_at_sea_throughout(self, span: Span) -> Bool {
  claim result
    == (span.from < span.until and every at: Instant {
      if span.has(at) { @is_under_way(at) }
    })

  @sea_time(span) == [span]
}

pub fn Itinerary.is_at_sea(self, at: Instant) -> Bool {
  claim result == @is_under_way(at)

  not @sea_time(Span { from: at, until: at + 1 }).is_empty()
}

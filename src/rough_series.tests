// Changes a voyage with three series at random, and after each change compares the offers that
// they've made with a plain model of the rules in README.md.
import json
import sim
import server/scenarios { wait }
import ./itinerary { CallForm, ItineraryForm }
import ./samples { call, change, instant, readme_form }
import ./scenes { Ship, with_ship }
import ./times { Instant, Stamp, hour }

with scenarios

// The model's clock only ever changes at 02:00 on the 4th, and the hour is never near that.
fn on_clock(form: ItineraryForm, day: Int, hour_of_day: Int) -> Instant {
  jump = if day >= 4 { form.clock_changes[0].minutes * 60 } else { 0 }
  instant("0{day}T00:00", "-05:00") + hour_of_day * hour - jump
}

fn calls_made(form: ItineraryForm) -> List<CallForm> { form.calls.filter(it => not it.canceled) }

fn is_morning_at_sea(form: ItineraryForm, day: Int) -> Bool {
  calls = calls_made(form)
  (from, until) = (on_clock(form, day, 6), on_clock(form, day, 12))
  for next in 1..calls.size {
    if calls[next - 1].sails.at <= from and until <= calls[next].arrives.at { return true }
  }

  false
}

fn has_sea_time(calls: [CallForm], from: Instant, until: Instant) -> Bool {
  for next in 1..calls.size {
    if max(from, calls[next - 1].sails.at) < min(until, calls[next].arrives.at) { return true }
  }

  false
}

// The dates or ports that could have an offer now from Mornings, Sailaway and Port special.
fn possible(form: ItineraryForm, now: Instant) -> List<List<Text>> {
  var mornings = List<Text>(), sailings = List<Text>(), arrivals = List<Text>()
  for day in 1..=8 {
    if is_morning_at_sea(form, day) and now < on_clock(form, day, 12) {
      mornings.push("2027-03-0{day}")
    }
  }

  calls = calls_made(form)
  for next in 1..calls.size {
    (left, reached) = (calls[next - 1], calls[next])
    from = left.sails.at + 2 * hour
    until = List.filled_by(9, i => on_clock(form, i + 1, 22)).filter(at => at > from)[0]
    sailing_day = if left.sails.at > instant("04T02:00", "-05:00") { 4 } else { 3 }
    plain_length = (on_clock(form, sailing_day, 22) - from - 1).floor_mod(24 * hour) + 1
    is_too_long = until - from > 18 * hour and plain_length > 18 * hour
    if not is_too_long and has_sea_time(calls, max(from, now), until) { sailings.push(left.port) }

    if max(reached.arrives.at + hour, now) < reached.sails.at - hour { arrivals.push(reached.port) }
  }

  [mornings, sailings, arrivals]
}

// Any of six names may be left out, canceled or come back, in any place.
fn any_form() -> ItineraryForm {
  var names: List<Text> = ["Miami", "Nassau", "San Juan", "Freeport", "Tortola", "Grand Turk"]
  var calls = List<CallForm>(), sailed = instant("01T00:00", "-05:00")
  for index in 0..4 {
    var next = call(names.remove(Sim.below(names.size)), "01T07:00", "01T17:00")
    next.arrives.at = sailed + (1 + Sim.below(30)) * hour
    next.sails.at = next.arrives.at + (1 + Sim.below(12)) * hour
    next.canceled = index is 0 | 2 and Sim.below(4) == 0
    sailed = next.sails.at
    calls.push(next)
  }

  clock_change = change("04T02:00", (Sim.below(3) - 1) * 60)
  ItineraryForm { ..readme_form(), calls, clock_changes: [clock_change] }
}

// The id, the release and the expiration of each.
fn expired_offers(ship: Ship) -> List<(Text, Instant?, Instant?)> {
  shown = json.parse(ship.staff.get("{ship.voyage}/offers").body)
  shown.at("offers").items().filter_map(offer => {
    if offer.at("status").text() != "expired" { return none }
    releases = Stamp.read(offer.at("releases").text())
    expires = Stamp.read(offer.at("expires").text())
    (offer.at("id").text(), releases?.at, expires?.at)
  })
}

test "each series makes just the offers that the model says, however the voyage goes" (_seed: u64) {
  set_time_limit(120s)
  with_ship(readme_form(), ship => {
    all = [samples.mornings(), samples.sailaway(), samples.port_special()].map(
      timing => ship.publish_series("Standing", timing)
    )
    var expected = possible(readme_form(), Clock.now().seconds())
    for revision in 1..=10 {
      wait(Sim.below(24) * 1h)
      form = any_form()
      body = json.object().put("revision", revision).put("itinerary", form).finish()
      ended = expired_offers(ship)
      foreseen = ship.staff.post("{ship.voyage}/itinerary/preview", body)
      reply = ship.officer.put("{ship.voyage}/itinerary", body)
      expect reply.status() == 200 and reply.body == foreseen.body
      expect expired_offers(ship).filter(offer => ended.has(offer)) == ended

      for i, names in possible(form, Clock.now().seconds()) {
        for name in names { expected[i].push_unique(name) }
        lines = ship.offers_of(all[i])
        expect lines.size == expected[i].size
        for at, name in expected[i] { expect lines[at].starts_with("{name} ") }
      }

      for line in ship.offers_of(all[0]) {
        day = line[8..10].to_int() else panic("a morning has a date")
        if line.contains("scheduled") { expect is_morning_at_sea(form, day) }
        if line.contains("not_at_sea") and is_morning_at_sea(form, day) {
          expect on_clock(form, day, 12) <= Clock.now().seconds()
        }
      }
    }
  })
}

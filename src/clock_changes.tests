// What skipped and repeated hours and dates do to offers and series.
import json
import server/scenarios
import ./itinerary { ItineraryForm }
import ./recurrence { EachAtSea, FromCall, Recurrence }
import ./replies { hours, window }
import ./samples { apia_form, change, clock_time, instant, readme_form, westward_form }
import ./scenes { Ship, with_ship }
import ./ship_clock { ClockChange }
import ./timing { AtSea, DayPart, FromPort, NextTime, Timing }

with scenarios

// README.md's cruise, with Nassau's sailing at that time, which is at -05:00.
fn sailing_at(day_and_time: Str) -> ItineraryForm {
  var form = readme_form()
  form.calls[1].sails.at = instant(day_and_time, "-05:00")
  form
}

fn until(at: Str) -> NextTime { NextTime { at: clock_time(at) } }

fn nassau_sailing(minutes: Int, at: Str) -> Timing {
  Timing { ..samples.until_ten(minutes), expiration: :clock(until(at)) }
}

fn each_sailing(minutes: Int, at: Str) -> Recurrence {
  release = recurrence.EachRelease.each_sailing(FromCall { minutes })
  Recurrence { release, expiration: :clock(until(at)), sea_only: true }
}

fn each_at_sea(part: DayPart, from: Str, at: Str) -> Recurrence {
  release = recurrence.EachRelease.each_at_sea(EachAtSea { part, at: clock_time(from) })
  Recurrence { release, expiration: :clock(until(at)), sea_only: true }
}

// Publishes an offer, and returns its window.
fn offered(ship: Ship, timing: Timing) -> Text {
  window(json.parse(ship.staff.get(ship.publish("Facial", timing)).body).root())
}

// Publishes a series, and returns the window of each offer that it makes.
fn made(ship: Ship, timing: Recurrence) -> List<Text> {
  shown = json.parse(ship.staff.get(ship.publish_series("Facial", timing)).body)
  shown.at("offers").items().map(offer => window(offer))
}

test "a release that a skipped hour carries to its expiration runs for its plain length" {
  with_ship(sailing_at("04T00:00"), ship => {
    expect offered(ship, nassau_sailing(120, "03:00")) == "04T03:00-04:00 to 04T04:00-04:00"
    expect made(ship, each_sailing(120, "03:00"))
      == ["01T19:00-05:00 to 02T03:00-05:00", "04T03:00-04:00 to 04T04:00-04:00"]
  })
}

test "a skipped hour that carries a release past its expiration leaves other expirations alone" {
  with_ship(sailing_at("04T00:30"), ship => {
    expect offered(ship, nassau_sailing(120, "03:00")) == "04T03:30-04:00 to 04T04:00-04:00"
    expect offered(ship, nassau_sailing(120, "05:00")) == "04T03:30-04:00 to 04T05:00-04:00"
    expect offered(ship, nassau_sailing(120, "02:15")) == "04T03:30-04:00 to 05T02:15-04:00"
  })
}

test "an hour that's skipped well before a release can carry it to its expiration too" {
  with_ship(ItineraryForm { ..readme_form(), clock_changes: [change("03T20:00", 60)] }, ship => {
    expect offered(ship, nassau_sailing(240, "22:00")) == "03T22:00-04:00 to 03T23:00-04:00"
  })
}

test "a skipped hour that's entered after publishing gives the plain length too" {
  with_ship(readme_form(), ship => {
    offer = ship.publish("Nightcap", samples.until_ten(240))
    _ = ship.alter(form => form.clock_changes = [change("03T20:00", 60)])
    expect hours(ship.staff.get(offer)) == "03T22:00-04:00 to 03T23:00-04:00"
  })
}

test "an hour forward and an hour back before a release carry it nowhere" {
  clock_changes: List<ClockChange> = [change("03T18:00", 60), change("03T20:00", -60)]
  with_ship(ItineraryForm { ..readme_form(), clock_changes }, ship => {
    expect offered(ship, samples.until_ten(240)) == "03T21:00-05:00 to 03T22:00-05:00"

    _ = ship.alter(form => form.clock_changes.truncate(1))
    expect offered(ship, samples.until_ten(240)) == "03T22:00-04:00 to 03T23:00-04:00"
  })
}

test "a daily series has an offer for the day whose night has an extra hour" {
  with_ship(ItineraryForm { ..readme_form(), clock_changes: [change("03T02:00", -60)] }, ship => {
    expect made(ship, each_at_sea(:day, "08:00", "02:00"))
      == ["02T08:00-05:00 to 03T02:00-06:00", "04T08:00-06:00 to 05T02:00-06:00"]
  })
}

test "a series for days at sea can run all day" {
  with_ship(readme_form(), ship => {
    expect made(ship, each_at_sea(:day, "00:00", "23:59"))
      == ["02T00:00-05:00 to 02T23:59-05:00", "04T00:00-05:00 to 04T23:59-04:00"]
  })
}

test "a repeated hour doesn't make a call's offer too long, before its release or after" {
  with_ship(ItineraryForm { ..readme_form(), clock_changes: [change("04T02:00", -60)] }, ship => {
    expect made(ship, each_sailing(120, "13:00"))
      == ["01T19:00-05:00 to 02T13:00-05:00", "03T19:00-05:00 to 04T13:00-06:00"]
    expect made(ship, each_sailing(120, "13:15")).is_empty()

    _ = ship.alter(form => form.calls[1].sails.at = instant("04T00:00", "-05:00"))
    expect made(ship, each_sailing(240, "22:00"))
      == ["01T21:00-05:00 to 01T22:00-05:00", "04T03:00-06:00 to 04T22:00-06:00"]
  })
}

test "a call's offer is made if a skipped hour brings it within 18 hours" {
  with_ship(readme_form(), ship => {
    expect made(ship, each_sailing(120, "14:00")) == ["03T19:00-05:00 to 04T14:00-04:00"]
  })
}

fn evening_at_sea(nth: Int) -> Timing {
  release = timing.Release.at_sea(AtSea { nth, part: :evening, at: clock_time("19:00") })
  Timing { ..samples.until_ten(0), release }
}

test "a repeated date's evening is at sea if it is on the first of its days" {
  with_ship(apia_form(), ship => {
    evenings = made(ship, each_at_sea(:evening, "19:00", "22:00"))
    expect evenings == [
      "04T19:00+13:00 to 04T22:00+13:00",
      "05T19:00-11:00 to 05T22:00-11:00",
      "06T19:00-11:00 to 06T22:00-11:00",
      "07T19:00-11:00 to 07T22:00-11:00",
    ]
    expect [1, 4].map(nth => offered(ship, evening_at_sea(nth))) == [evenings[0], evenings[3]]
  })
}

test "a repeated date that's entered after publishing doesn't withdraw its evening's offer" {
  with_ship(ItineraryForm { ..apia_form(), clock_changes: [] }, ship => {
    series = ship.publish_series("Nightcap", each_at_sea(:evening, "19:00", "22:00"))
    _ = ship.alter(form => form.clock_changes = apia_form().clock_changes)
    expect ship.offers_of(series)[0] == "2027-03-04 scheduled 04T19:00+13:00 to 04T22:00+13:00"
  })
}

test "an offer on a repeated date's second day is in that date's listing" {
  with_ship(apia_form(), ship => {
    release = timing.Release.sailing(FromPort { port: "Pago Pago", minutes: 120 })
    expect offered(ship, Timing { ..samples.until_ten(0), release })
      == "04T19:00-11:00 to 04T22:00-11:00"
    listings = [4, 5].map(day => ship.live("0{day}"))
    expect listings.map(listing => listing.int_at("offers.size")) == [1, 0]
  })
}

test "22:00 until 01:00 lasts three hours when the date line repeats a date" {
  with_ship(apia_form(), ship => {
    expect made(ship, each_at_sea(:evening, "22:00", "01:00")) == [
      "04T22:00+13:00 to 04T01:00-11:00",
      "05T22:00-11:00 to 06T01:00-11:00",
      "06T22:00-11:00 to 07T01:00-11:00",
      "07T22:00-11:00 to 08T01:00-11:00",
    ]
  })
}

test "22:00 until 01:00 lasts three hours when the date line skips a date" {
  with_ship(westward_form(), ship => {
    expect made(ship, each_at_sea(:evening, "22:00", "01:00")) == [
      "01T22:00-11:00 to 02T01:00-11:00",
      "02T22:00-11:00 to 04T01:00+13:00",
      "04T22:00+13:00 to 05T01:00+13:00",
      "05T22:00+13:00 to 06T01:00+13:00",
    ]
  })
}

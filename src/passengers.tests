import server/scenarios { Reply, wait }
import ./itinerary { ItineraryForm }
import ./replies { column, hours }
import ./samples { after_nassau, between, change, cruise_form, from_clock, morning_at_sea }
import ./scenes { wait_until, with_ship }
import ./timing { Timing }

with scenarios

fn titles(reply: Reply) -> List<Text> { column(reply, "offers", "title") }

test "a listing has its date's published offers, earliest first" {
  with_ship(cruise_form(), ship => {
    _ = ship.publish("Overnight", between("02T22:00", "01:00"))
    _ = ship.publish("Facial", morning_at_sea(1))
    _ = ship.publish("Till midnight", between("01T22:00", "00:00"))
    _ = ship.draft("Secret", morning_at_sea(1))
    expect titles(ship.public("listings/today")) == ["Till midnight"]
    expect titles(ship.live("02")) == ["Facial", "Overnight"]
    expect titles(ship.live("03")) == ["Overnight"]
    expect titles(ship.live("04")).is_empty()
    expect ship.public("listings/9999-12-31").status() == 404
  })
}

test "a passenger who watches a repeated or skipped hour sees its offer once" {
  clock_change = each(change("02T02:00", -60), change("02T01:00", 60))
  with_ship(ItineraryForm { ..cruise_form(), clock_changes: [clock_change] }, ship => {
    _ = ship.publish("Night owl", between("02T01:15", "01:45"))
    wait_until("02T00:45")
    var seen = ""
    for _ in 0..10 {
      seen.add_int(titles(ship.public("now")).size)
      wait(15m)
    }

    expect seen == if clock_change.minutes < 0 { "0011000000" } else { "0110000000" }
    expect titles(ship.public("listings/today")) == ["Night owl"]
  })
}

test "an offer on a date that the date line skips is listed on the next" {
  var form = cruise_form()
  form.utc_offset.minutes = -660
  form.clock_changes.push(change("02T00:00", 1440))
  with_ship(form, ship => {
    _ = ship.publish("Facial", between("02T09:00", "11:00"))
    expect titles(ship.live("03")) == ["Facial"]
  })
}

test "an offer for sea time pauses for a call that wasn't planned" {
  with_ship(cruise_form(), ship => {
    offer = ship.publish("Duty free", Timing { ..from_clock("02T08:00", 600), sea_only: true })
    wait_until("02T10:00")
    expect titles(ship.public("now")) == ["Duty free"]

    _ = ship.alter(form => form.calls.insert(1, samples.call("Freeport", "02T09:55", "02T13:00")))
    expect titles(ship.public("now")).is_empty()
      and ship.staff.get(offer).text_at("status") == "paused"

    wait_until("02T13:00")
    expect titles(ship.public("now")) == ["Duty free"]
  })
}

test "an offer for sea time goes on if a port is skipped after the ship was due there" {
  with_ship(cruise_form(), ship => {
    // The ship is due in Nassau from 08:00 to 17:00.
    _ = ship.publish("Duty free", Timing { ..between("03T06:00", "16:00"), sea_only: true })
    wait_until("03T08:30")
    expect titles(ship.public("now")).is_empty()

    _ = ship.skip_nassau()
    expect titles(ship.public("now")) == ["Duty free"]

    wait_until("03T16:00")
    expect titles(ship.public("now")).is_empty()
  })
}

test "a running offer is gone as soon as its port is canceled" {
  with_ship(cruise_form(), ship => {
    _ = ship.publish("After-sun", after_nassau())
    wait_until("03T20:00")
    expect titles(ship.public("now")) == ["After-sun"]
    _ = ship.alter(form => form.calls[1].canceled = true)
    expect titles(ship.public("now")).is_empty()
      and titles(ship.public("listings/today")).is_empty()
  })
}

test "a date after the voyage has a listing only if it has an offer" {
  with_ship(samples.readme_form(), ship => {
    _ = ship.publish("Farewell", from_clock("07T10:00", 60))
    expect column(ship.live("07"), "offers", "title") == ["Farewell"]
    expect hours(ship.live("07"), "offers.0.hours") == "07T10:00-04:00 to 07T11:00-04:00"
    expect ["06", "08"].map(day => ship.live(day).status()) == [404, 404]
  })
}

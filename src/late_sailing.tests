// What the server does to offers when Nassau's sailing, planned for 17:00 on the 3rd, is moved.
import json
import server/scenarios { Reply, anonymous, kill, start }
import ./replies { hours }
import ./samples { change, lasting, readme_form, until_ten }
import ./scenes { Ship, wait_until, with_ship }
import ./timing { FromPort, Timing }

with scenarios

fn sail_at(ship: Ship, day_and_time: Str, offset: Str = "-05:00") -> Reply {
  ship.alter(form => form.calls[1].sails.at = samples.instant(day_and_time, offset))
}

fn two_hours(sea_only: Bool) -> Timing {
  Timing { ..lasting(120, :sailing(FromPort { port: "Nassau" })), sea_only }
}

test "a delay that's entered after the release pauses an offer for sea time, and no other" {
  with_ship(readme_form(), ship => {
    at_sea = ship.publish("Sail-away", two_hours(true))
    anywhere = ship.publish("Blow-dry", two_hours(false))
    _ = ship.print("03")
    wait_until("03T17:05")
    _ = sail_at(ship, "03T20:00")

    paused = ship.staff.get(at_sea)
    expect paused.text_at("status") == "paused"
    expect paused.text_at("releases") == "2027-03-03T17:00:00-05:00"
    expect paused.text_at("expires") == "2027-03-03T22:00:00-05:00"
    expect hours(paused) == "03T20:00-05:00 to 03T22:00-05:00"
    expect ship.staff.get(anywhere).text_at("status") == "running"
    expect hours(ship.staff.get(anywhere)) == "03T17:00-05:00 to 03T19:00-05:00"

    listing = ship.live("03")
    expect listing.int_at("corrections.size") == 1
    expect listing.text_at("corrections.0.title") == "Sail-away"
    expect listing.text_at("corrections.0.change") == "rescheduled"
    expect hours(listing, "corrections.0.hours") == hours(paused)

    wait_until("03T20:00")
    expect ship.staff.get(at_sea).text_at("status") == "running"
  })
}

test "a delay that's entered after the expiration brings no offer back" {
  with_ship(readme_form(), ship => {
    offers = [true, false].map(sea_only => ship.publish("Sail-away", two_hours(sea_only)))
    _ = ship.print("03")
    wait_until("03T19:05")
    _ = sail_at(ship, "03T20:00")
    for offer in offers { expect ship.staff.get(offer).text_at("status") == "expired" }

    wait_until("03T20:00")
    expect anonymous().get("{ship.voyage}/now").int_at("offers.size") == 0
  })
}

test "a delay that passes a clock expiration leaves the offer its published length" {
  with_ship(readme_form(), ship => {
    _ = ship.publish("Facial", until_ten(120))
    printed = ship.print("03")
    expected = "03T22:00-05:00 to 04T01:00-05:00"

    var delayed = readme_form()
    delayed.calls[1].sails.at = samples.instant("03T20:00", "-05:00")
    body = json.object().put("revision", 1).put("itinerary", delayed).finish()
    foreseen = ship.staff.post("{ship.voyage}/itinerary/preview", body)
    expect hours(foreseen, "offers.0.after.hours") == expected
    expect ship.officer.put("{ship.voyage}/itinerary", body).body == foreseen.body

    listing = ship.live("03")
    expect listing.text_at("corrections.0.change") == "rescheduled"
    expect hours(listing, "corrections.0.hours") == expected
    expect anonymous().get("{ship.voyage}/editions/2027-03-03/1").body == printed.body
  })
}

test "the published length outlasts other changes and a restart" {
  with_ship(readme_form(), ship => {
    facial = ship.publish("Facial", until_ten(120))
    _ = sail_at(ship, "03T18:30")
    expect hours(ship.staff.get(facial)) == "03T20:30-05:00 to 03T22:00-05:00"

    kill()
    start([])
    _ = sail_at(ship, "03T20:00")
    expect hours(ship.staff.get(facial)) == "03T22:00-05:00 to 04T01:00-05:00"
    expect ship.alter(_ => {}).int_at("offers.size") == 0

    _ = sail_at(ship, "03T17:00")
    expect hours(ship.staff.get(facial)) == "03T19:00-05:00 to 03T22:00-05:00"
  })
}

test "an offer with a clock expiration may grow by 12 hours, and no more" {
  with_ship(readme_form(), ship => {
    facial = ship.publish("Facial", until_ten(120))
    for (sails, offset, expected) in [
      ("03T15:00", "-05:00", "03T17:00-05:00 to 03T22:00-05:00"),
      ("04T04:45", "-04:00", "04T06:45-04:00 to 04T09:45-04:00"),
      ("04T05:00", "-04:00", "04T07:00-04:00 to 04T22:00-04:00"),
      ("04T17:00", "-04:00", "04T19:00-04:00 to 04T22:00-04:00"),
    ] {
      _ = sail_at(ship, sails, offset)
      expect hours(ship.staff.get(facial)) == expected
    }
  })
}

test "a released offer for sea time expires its published length after its rule's new start" {
  with_ship(readme_form(), ship => {
    facial = ship.publish("Facial", until_ten(120))
    wait_until("03T19:05")
    _ = sail_at(ship, "03T22:00")

    paused = ship.staff.get(facial)
    expect paused.text_at("status") == "paused"
    expect paused.text_at("releases") == "2027-03-03T19:00:00-05:00"
    expect hours(paused) == "03T22:00-05:00 to 04T04:00-04:00"
  })
}

test "the published length counts time that was in port, or had already passed" {
  with_ship(readme_form(), ship => {
    wait_until("03T18:00")
    offer = ship.publish("Facial", until_ten(-60))
    _ = sail_at(ship, "04T00:00")
    expect ship.staff.get(offer).text_at("expires") == "2027-03-04T06:00:00-04:00"
  })
}

test "a draft has no published length, and gets the one that it has when it's published" {
  with_ship(readme_form(), ship => {
    facial = ship.draft("Facial", until_ten(120))
    _ = sail_at(ship, "03T20:00")
    expect hours(ship.staff.get(facial)) == "03T22:00-05:00 to 04T22:00-04:00"

    _ = ship.manager.post("{facial}/publish", `{"version":1}`)
    _ = sail_at(ship, "03T20:30")
    expect hours(ship.staff.get(facial)) == "03T22:30-05:00 to 04T22:00-04:00"
    expect ship.staff.get(facial).text_at("status") == "scheduled"
  })
}

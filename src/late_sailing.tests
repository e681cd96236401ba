// What the server does to offers when Nassau's sailing, planned for 17:00 on the 3rd, is moved.
import server/scenarios { Reply, anonymous }
import ./samples { lasting, readme_form }
import ./scenes { Ship, wait_until, with_ship }
import ./timing { FromPort, Timing }

with scenarios

fn sail_at(ship: Ship, day_and_time: Str, offset: Str = "-05:00") -> Reply {
  ship.alter(form => form.calls[1].sails.at = samples.instant(day_and_time, offset))
}

// As in "03T19:00-05:00 to 03T22:00-05:00".
fn hours(reply: Reply, path: Str = "hours") -> Text {
  expect reply.int_at("{path}.size") == 1
  ends = ["from", "until"].map(end => reply.text_at("{path}.0.{end}"))
  ends.map(stamp => "{stamp[8..16]}{stamp[19..]}").join(" to ")
}

fn two_hours(sea_only: Bool) -> Timing {
  Timing { ..lasting(120, :sailing(FromPort { port: "Nassau" })), sea_only }
}

test "a delay that's entered after the release pauses an offer for sea time, and no other" {
  with_ship(readme_form(), ship => {
    at_sea = ship.publish("Sail-away", two_hours(true))
    anywhere = ship.publish("Blow-dry", two_hours(false))
    _ = ship.print("03")
    wait_until("03T17:05")
    _ = sail_at(ship, "03T20:00")

    paused = ship.staff.get(at_sea)
    expect paused.text_at("status") == "paused"
    expect paused.text_at("releases") == "2027-03-03T17:00:00-05:00"
    expect paused.text_at("expires") == "2027-03-03T22:00:00-05:00"
    expect hours(paused) == "03T20:00-05:00 to 03T22:00-05:00"
    expect ship.staff.get(anywhere).text_at("status") == "running"
    expect hours(ship.staff.get(anywhere)) == "03T17:00-05:00 to 03T19:00-05:00"

    listing = anonymous().get("{ship.voyage}/listings/2027-03-03")
    expect listing.int_at("corrections.size") == 1
    expect listing.text_at("corrections.0.title") == "Sail-away"
    expect listing.text_at("corrections.0.change") == "rescheduled"
    expect hours(listing, "corrections.0.hours") == hours(paused)

    wait_until("03T20:00")
    expect ship.staff.get(at_sea).text_at("status") == "running"
  })
}

test "a delay that's entered after the expiration brings no offer back" {
  with_ship(readme_form(), ship => {
    offers = [true, false].map(sea_only => ship.publish("Sail-away", two_hours(sea_only)))
    _ = ship.print("03")
    wait_until("03T19:05")
    _ = sail_at(ship, "03T20:00")
    for offer in offers { expect ship.staff.get(offer).text_at("status") == "expired" }

    wait_until("03T20:00")
    expect anonymous().get("{ship.voyage}/now").int_at("offers.size") == 0
  })
}

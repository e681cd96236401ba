// What changes of itinerary do to published series.
import json
import tasks
import server/scenarios { kill, start }
import ./itinerary { CallForm, ItineraryForm }
import ./replies { column }
import ./samples { instant, readme_form }
import ./scenes { Ship, nassau, wait_until, with_ship }
import ./times { day }

with scenarios

// The paths of three published series.
data Standing { mornings: Text, sailaway: Text, port_special: Text }

fn with_series(scene: fn(Ship, Standing)) {
  with_ship(readme_form(), ship => {
    mornings = ship.publish_series("Mornings", samples.mornings())
    sailaway = ship.publish_series("Sailaway", samples.sailaway())
    port_special = ship.publish_series("Port special", samples.port_special())
    scene(ship, Standing { mornings, sailaway, port_special })
  })
}

test "a skipped port gets a morning's offer, as previewed, and the next morning keeps its own" {
  with_series((ship, standing) => {
    _ = ship.draft_series("Secret", samples.mornings())
    _ = ship.print("03")
    printed = ship.print("04")
    foreseen = ship.staff.post("{ship.voyage}/skip/preview", nassau)
    expect ship.offers_of(standing.mornings).size == 2

    reply = ship.skip_nassau()
    expect reply.body == foreseen.body
    expect column(reply, "offers", "title") == ["Sailaway", "Port special", "Mornings"]
    for i in 0..2 {
      expect reply.text_at("offers.{i}.after.reason") == "port_canceled"
    }

    expect not reply.json_at("offers.2").contains("before")
    expect reply.text_at("offers.2.after.releases") == "2027-03-03T09:00:00-05:00"
    expect reply.text_at("offers.2.after.expires") == "2027-03-03T12:00:00-05:00"

    expect column(ship.live("03"), "offers", "id") == [reply.text_at("offers.2.id")]
    expect column(ship.live("03"), "corrections", "change") == ["added", "withdrawn", "withdrawn"]
    expect reply.json_at("corrections") == ship.live("03").json_at("corrections")
    expect ship.live("04").json_at("offers") == printed.json_at("offers")
    expect ship.live("04").int_at("corrections.size") == 0
  })
}

test "a morning's offer goes and comes back with its id as its port is restored and skipped" {
  with_series((ship, standing) => {
    printed = ship.print("03")
    _ = ship.print("04")
    made = ship.skip_nassau().text_at("offers.2.id")
    kill()
    start([])

    _ = ship.alter(form => form.calls[1].canceled = false)
    expect ship.offers_of(standing.mornings)[2] == "2027-03-03 withdrawn not_at_sea"
    expect ship.live("03").json_at("offers") == printed.json_at("offers")
    for date in 1..=5 { expect ship.live("0{date}").int_at("corrections.size") == 0 }

    _ = ship.skip_nassau()
    expect column(ship.live("03"), "offers", "id") == [made]
    expect column(ship.staff.get(standing.mornings), "offers", "date")
      == ["2027-03-02", "2027-03-04", "2027-03-03"]
  })
}

test "a morning's offer is withdrawn for its first or last minute in port, but not for the next" {
  with_series((ship, standing) => {
    for (arrives, sails, expected) in [
      ("02T01:00", "02T06:01", "withdrawn not_at_sea"),
      ("02T01:00", "02T06:00", "scheduled 02T09:00-05:00 to 02T12:00-05:00"),
      ("02T11:59", "02T17:00", "withdrawn not_at_sea"),
      ("02T12:00", "02T17:00", "scheduled 02T09:00-05:00 to 02T12:00-05:00"),
    ] {
      _ = ship.alter(form => form.calls[1] = samples.call("Nassau", arrives, sails))
      expect ship.offers_of(standing.mornings)[0] == "2027-03-02 {expected}"
    }
  })
}

test "a morning that's cut from the voyage loses its offer, which doesn't come back too late" {
  with_series((ship, standing) => {
    _ = ship.alter(form => form.calls[2].canceled = true)
    expect ship.offers_of(standing.mornings)[1..] == ["2027-03-04 withdrawn not_at_sea"]

    wait_until("04T11:00")
    _ = ship.alter(form => form.calls[2].canceled = false)
    expect ship.offers_of(standing.mornings)[1..] == ["2027-03-04 withdrawn not_at_sea"]
  })
}

test "a morning's offer that has been released goes on until an early arrival" {
  with_series((ship, standing) => {
    wait_until("02T09:00")
    _ = ship.alter(form => form.calls[1].arrives.at = instant("02T11:00", "-05:00"))
    expect ship.offers_of(standing.mornings)[0]
      == "2027-03-02 running 02T09:00-05:00 to 02T12:00-05:00"
    expect ship.live("02").text_at("offers.0.hours.0.until") == "2027-03-02T11:00:00-05:00"
  })
}

test "a morning's offer isn't lost when the clock is changed to skip that morning" {
  with_series((ship, standing) => {
    _ = ship.alter(form => form.clock_changes = [samples.change("02T05:00", 8 * 60)])
    expect ship.offers_of(standing.mornings)[0]
      == "2027-03-02 scheduled 02T13:00+03:00 to 02T16:00+03:00"
  })
}

test "a morning's offer is withdrawn while a clock change puts its arrival before noon" {
  with_ship(readme_form(), ship => {
    _ = ship.alter(form => form.calls[2].arrives.at = instant("05T12:00", "-04:00"))
    mornings = ship.publish_series("Mornings", samples.mornings())
    made = ship.staff.get(mornings)
    expect column(made, "offers", "date") == ["2027-03-02", "2027-03-04", "2027-03-05"]

    _ = ship.alter(form => form.clock_changes.push(samples.change("05T02:00", -60)))
    expect ship.offers_of(mornings)[2..] == ["2027-03-05 withdrawn not_at_sea"]

    _ = ship.alter(form => form.clock_changes.truncate(1))
    expect ship.staff.get(mornings).body == made.body
  })
}

test "what the manager withdraws is never replaced, and a withdrawn series makes no more" {
  with_series((ship, standing) => {
    first = ship.staff.get(standing.mornings).text_at("offers.0.id")
    expect ship.manager.post("{ship.voyage}/offers/{first}/withdraw", "").status() == 200
    expect ship.alter(_ => {}).int_at("offers.size") == 0
    expect [2, 4].map(date => ship.live("0{date}").int_at("offers.size")) == [0, 1]

    expected: List<Text> = ["2027-03-02 withdrawn by_manager", "2027-03-04 withdrawn by_manager"]
    expect ship.manager.post("{standing.mornings}/withdraw", "").text_at("status") == "withdrawn"
    _ = ship.skip_nassau()
    expect ship.offers_of(standing.mornings) == expected

    // The manager's reason stands, even for a morning that's now in port.
    _ = ship.alter(form => form.calls[1] = samples.call("Nassau", "02T08:00", "02T17:00"))
    expect ship.offers_of(standing.mornings) == expected
  })
}

test "a renamed call gets a new offer, though the manager withdrew the one for its old name" {
  with_ship(readme_form(), ship => {
    series = ship.publish_series("Sailaway", samples.sailaway())
    for_nassau = ship.staff.get(series).text_at("offers.1.id")
    expect ship.manager.post("{ship.voyage}/offers/{for_nassau}/withdraw", "").status() == 200
    _ = ship.alter(form => form.calls[1].port = "Nassau, Bahamas")
    expect ship.offers_of(series) == [
      "Miami scheduled 01T19:00-05:00 to 01T22:00-05:00",
      "Nassau withdrawn by_manager",
      "Nassau, Bahamas scheduled 03T19:00-05:00 to 03T22:00-05:00",
    ]
  })
}

test "an offer that's made after its release time starts at once" {
  with_series((ship, standing) => {
    wait_until("03T10:00")
    _ = ship.skip_nassau()
    expect ship.offers_of(standing.port_special)[0]
      == "Nassau withdrawn port_canceled 03T09:00-05:00 to 03T10:00-05:00"
    expect ship.offers_of(standing.mornings)[2]
      == "2027-03-03 running 03T10:00-05:00 to 03T12:00-05:00"
  })
}

test "no offer is made whose time has passed" {
  with_series((ship, standing) => {
    wait_until("03T12:30")
    _ = ship.skip_nassau()
    expect column(ship.staff.get(standing.mornings), "offers", "date")
      == ["2027-03-02", "2027-03-04"]
  })
}

test "a series that makes nothing yet can be published, and makes an offer later" {
  with_ship(readme_form(), ship => {
    wait_until("04T12:00")
    mornings = ship.publish_series("Mornings", samples.mornings())
    expect ship.offers_of(mornings).is_empty()
    _ = ship.alter(form => form.calls[2].arrives.at = instant("05T12:00", "-04:00"))
    expect ship.offers_of(mornings) == ["2027-03-05 scheduled 05T09:00-04:00 to 05T12:00-04:00"]
  })
}

test "an offer that would be too long is made once it isn't, and takes its published length then" {
  with_series((ship, standing) => {
    // That's from 11:00 to 23:00 on the ship's clock.
    _ = ship.alter(form => form.calls.insert(2, samples.call("Grand Turk", "04T10:00", "04T22:00")))
    expect ship.offers_of(standing.port_special)[2]
      == "Grand Turk scheduled 04T12:00-04:00 to 04T22:00-04:00"
    expect ship.offers_of(standing.sailaway).size == 2
    expect ship.offers_of(standing.mornings)[1] == "2027-03-04 withdrawn not_at_sea"

    _ = ship.alter(form => form.calls[2].sails.at = instant("04T18:00", "-04:00"))
    expect ship.offers_of(standing.port_special)[2..]
      == ["Grand Turk scheduled 04T12:00-04:00 to 04T17:00-04:00"]
    expect ship.offers_of(standing.sailaway)[2..]
      == ["Grand Turk scheduled 04T20:00-04:00 to 04T22:00-04:00"]

    _ = ship.alter(form => form.calls[2].sails.at = instant("04T23:00", "-04:00"))
    expect ship.offers_of(standing.sailaway)[2..]
      == ["Grand Turk scheduled 05T01:00-04:00 to 05T03:00-04:00"]
  })
}

test "a call whose offers have expired gets no more when its sailing is put off" {
  with_series((ship, standing) => {
    wait_until("03T22:30")
    _ = ship.alter(form => form.calls[1].sails.at = instant("04T17:00", "-04:00"))
    expect ship.offers_of(standing.sailaway)[1] == "Nassau expired 03T19:00-05:00 to 03T22:00-05:00"
    expect ship.offers_of(standing.port_special)[0]
      == "Nassau expired 03T09:00-05:00 to 03T16:00-05:00"
    expect ship.staff.get("{ship.voyage}/offers").int_at("offers.size") == 6
    expect ship.offers_of(standing.mornings)[1] == "2027-03-04 withdrawn not_at_sea"
  })
}

test "a series that's published as a port is skipped twice makes one offer for each morning" {
  with_ship(readme_form(), ship => {
    mornings = ship.draft_series("Mornings", samples.mornings())
    statuses = simulate(only: [], () => tasks.map_index(3, i => {
      if i > 0 { return ship.skip_nassau().status() }
      ship.manager.post("{mornings}/publish", `{"version":1}`).status()
    }))

    expect statuses == [200, 200, 200]
    expect column(ship.staff.get(mornings), "offers", "date").sorted()
      == ["2027-03-02", "2027-03-03", "2027-03-04"]
  })
}

fn daily_call(index: Int) -> CallForm {
  var call = samples.call("Port {index + 1}", "02T08:00", "02T17:00")
  call.arrives.at += index * day
  call.sails.at += index * day
  call
}

test "a series stops at 200 offers, which don't count toward the 500, and a voyage at 20 series" {
  set_time_limit(120s)
  with_ship(ItineraryForm { ..readme_form(), calls: List.filled_by(120, daily_call) }, ship => {
    for _ in 0..499 { _ = ship.draft("Facial", samples.after_nassau()) }
    series = ship.publish_series("Port special", samples.port_special())
    expect ship.offers_of(series).size == 119 and ship.staff.get(series).json_at("full") == "false"
    facial = json.encode(samples.terms("Facial", samples.after_nassau()))
    for status in [201, 409] {
      expect ship.staff.post("{ship.voyage}/offers", facial).status() == status
    }

    _ = ship.alter(form => {
      for edit call in form.calls { call.port = "New {call.port}" }
    })

    shown = ship.staff.get(series)
    expect shown.json_at("full") == "true"
    expect ship.offers_of(series)[..119]
      == List.filled_by(119, i => "Port {i + 2} withdrawn port_canceled")
    expect column(shown, "offers", "port")[119..] == List.filled_by(81, i => "New Port {i + 2}")

    another = json.encode(samples.series_terms("Mornings", samples.mornings()))
    for count in 2..=21 {
      expect ship.staff.post("{ship.voyage}/series", another).status()
        == if count <= 20 { 201 } else { 409 }
    }
  })
}

import tasks
import server/scenarios
import ./samples {
  after_nassau, apia_form, call, change, cruise_form, morning_at_sea, westward_form,
}
import ./scenes { Ship, nassau, wait_until, with_ship }
import ./ship_clock

with scenarios

test "a preview of a skipped port changes nothing, and says just what the skip then does" {
  with_ship(cruise_form(), ship => {
    tied = ship.publish("After-sun", after_nassau())
    _ = ship.publish("Facial", morning_at_sea(1))
    _ = ship.draft("Massage", morning_at_sea(2))

    foreseen = ship.staff.post("{ship.voyage}/skip/preview", nassau)
    expect foreseen.int_at("offers.size") == 2
    expect foreseen.text_at("offers.0.after.reason") == "port_canceled"
    expect foreseen.text_at("offers.1.before.releases") == "2027-03-04T09:00:00-05:00"
    expect foreseen.text_at("offers.1.after.releases") == "2027-03-03T09:00:00-05:00"
    expect ship.staff.get(tied).text_at("status") == "scheduled"
    expect ship.staff.get(ship.voyage).int_at("revision") == 1

    expect ship.manager.post("{ship.voyage}/skip", nassau).status() == 403
    expect ship.skip_nassau().body == foreseen.body
    expect ship.staff.get(tied).text_at("status") == "withdrawn"
  })
}

test "another port in a call's place doesn't inherit its offers" {
  with_ship(cruise_form(), ship => {
    tied = ship.publish("After-sun", after_nassau())
    _ = ship.alter(form => form.calls[1].port = "Freeport")
    expect ship.staff.get(tied).text_at("reason") == "port_canceled"

    _ = ship.alter(form => form.calls[1] = call("Nassau", "04T08:00", "04T17:00"))
    expect ship.staff.get(tied).text_at("releases") == "2027-03-04T19:00:00-05:00"
  })
}

test "an offer that has run isn't released again when its morning is counted anew" {
  with_ship(cruise_form(), ship => {
    offer = ship.publish("Facial", morning_at_sea(1))
    wait_until("02T11:15")
    effects = ship.alter(form => form.calls.insert(1, call("Freeport", "02T11:30", "02T15:00")))
    expect effects.int_at("offers.size") == 0

    wait_until("04T09:30")
    expect ship.staff.get(offer).text_at("status") == "expired"
  })
}

test "a clock change is previewed, and an old copy of the itinerary is refused" {
  with_ship(cruise_form(), ship => {
    _ = ship.publish("Facial", morning_at_sea(1))
    itinerary = ItineraryForm { ..cruise_form(), clock_changes: [change("02T02:00", 60)] }
    body = json.encode(Replacement { revision: 1, itinerary })
    foreseen = ship.staff.post("{ship.voyage}/itinerary/preview", body)
    expect foreseen.text_at("offers.0.after.releases") == "2027-03-02T09:00:00-04:00"

    expect ship.officer.post("{ship.voyage}/skip", `{"port":"Nasau"}`).status() == 400
    _ = ship.skip_nassau()
    expect ship.officer.put("{ship.voyage}/itinerary", body).text_at("error") == "stale"
  })
}

test "an offer that's published as its port is skipped doesn't run" {
  with_ship(cruise_form(), ship => {
    offer = ship.draft("After-sun", after_nassau())
    statuses = simulate(only: [], () => tasks.map_index(2, i => {
      if i == 0 {
        return ship.manager.post("{offer}/publish", `{"version":1}`).status()
      }

      ship.officer.post("{ship.voyage}/skip", nassau).status()
    }))

    shown = ship.staff.get(offer)
    expect shown.text_at("reason") == "port_canceled"
    expect statuses == [if shown.text_at("status") == "draft" { 409 } else { 200 }, 200]
  })
}

test "the last call can't be skipped, even when only two are left" {
  with_ship(samples.readme_form(), ship => {
    facial = ship.publish("Facial", samples.until_ten(120))
    san_juan = `{"port":"San Juan"}`
    wait_until("03T20:00")
    for path in ["skip/preview", "skip"] {
      refusal = ship.officer.post("{ship.voyage}/{path}", san_juan)
      expect refusal.status() == 409 and refusal.text_at("error") == "last_call"
      expect refusal.text_at("message").contains("replace")
    }

    expect ship.staff.get(ship.voyage).int_at("revision") == 1
    expect ship.staff.get(facial).text_at("status") == "running"

    _ = ship.skip_nassau()
    refusal = ship.officer.post("{ship.voyage}/skip", san_juan)
    expect refusal.status() == 409 and refusal.text_at("error") == "last_call"
  })
}

test "a new itinerary can replace the last call, or cancel it and so end the voyage" {
  with_ship(samples.readme_form(), ship => {
    facial = ship.publish("Facial", samples.until_ten(120))
    wait_until("03T20:00")
    _ = ship.alter(form => form.calls[2].port = "St. Thomas")
    expect ship.staff.get(facial).text_at("status") == "running"

    _ = ship.alter(form => form.calls[2].canceled = true)
    expect ship.staff.get(facial).text_at("reason") == "no_sea_time"
  })
}

test "a skip cancels just its call, and never ends the voyage sooner" {
  var form = cruise_form()
  form.calls.push(call("St. Thomas", "06T08:00", "06T17:00"))
  for edit listed in form.calls { listed.canceled = each(false, true) }
  made = form.calls.filter(listed => not listed.canceled)
  if made.size < 2 { return }

  voyage = Voyage { name: "Bahamas", itinerary: Itinerary(form) }
  index = each(0..4)
  skip = Alteration.skip(Skip { port: form.calls[index].port })
  form.calls[index].canceled = true
  left = form.calls.filter(listed => not listed.canceled)
  if left.last()?.sails != made.last()?.sails {
    expect skip.applied_to(voyage) fails error.Error { status: 409, .. }
  } else if left.size < 2 {
    expect skip.applied_to(voyage) fails error.Error { status: 400, .. }
  } else {
    expect skip.applied_to(voyage) == Itinerary(form)
  }
}

// The rest of these tests are about which clock changes are refused at the date line.

// The replies to adding that itinerary, to previewing it as a replacement, and to saving it as one.
fn submit(ship: Ship, form: ItineraryForm) -> List<scenarios.Reply> {
  voyage = json.object().put("name", "Pacific").put("itinerary", form).finish()
  replacement = json.object().put("revision", 1).put("itinerary", form).finish()
  [
    ship.officer.post("/voyages", voyage),
    ship.staff.post("{ship.voyage}/itinerary/preview", replacement),
    ship.officer.put("{ship.voyage}/itinerary", replacement),
  ]
}

test "a change of over 720 minutes is refused unless it's a whole day at midnight" {
  with_ship(westward_form(), ship => {
    for (form, crossing) in [
      (apia_form(), change("05T02:00", -1440)),
      (westward_form(), change("03T02:00", 1440)),
      (westward_form(), change("03T00:00", 1380)),
      (westward_form(), change("03T02:00", 721)),
    ] {
      for refusal in submit(ship, ItineraryForm { ..form, clock_changes: [crossing] }) {
        expect refusal.status() == 400
        expect refusal.contains("at midnight") and refusal.contains("separate change")
      }
    }

    expect ship.staff.get(ship.voyage).int_at("revision") == 1
    expect ship.staff.get("/voyages").int_at("voyages.size") == 1
  })
}

test "a change of over a day gets the same advice" {
  with_ship(westward_form(), ship => {
    body = json.object().put("name", "Pacific").put("itinerary", westward_form()).finish()
    refusal = ship.officer.post("/voyages", body.replace("1440", "1500"))
    expect refusal.status() == 400
    expect refusal.contains("at midnight") and refusal.contains("separate change")
  })
}

test "a change of 720 minutes is accepted, and so is an hour that's separate from the date line" {
  var form = westward_form()
  if each(true, false) {
    form.clock_changes = [change("03T02:00", 720)]
  } else {
    form.clock_changes.push(change("04T02:00", -60))
  }

  with_ship(westward_form(), ship => {
    expect submit(ship, form).map(reply => reply.status()) == [201, 200, 200]
  })
}

test "a voyage that was saved with a crossing at 02:00 can still skip a port" {
  var form = ItineraryForm { ..apia_form(), clock_changes: [change("05T02:00", -1440)] }
  voyage = Voyage { name: "Pacific", itinerary: Itinerary(form) }
  form.calls[1].canceled = true
  expect Alteration.skip(Skip { port: "Pago Pago" }).applied_to(voyage) == Itinerary(form)
}

test "no clock change that's accepted leaves a scrap of a date, or lists offers a day late" {
  minutes = each(60, 719, 720, 721, 1_380, 1_439, 1_440) * each(1, -1)
  at = samples.ship_time("05T00:00").plus(each(0, 1, 120, 719, 720, 1_320, 1_439) * times.minute)
  var form = if minutes < 0 { apia_form() } else { westward_form() }
  voyage = Voyage { name: "Pacific", itinerary: Itinerary(form) }
  form.clock_changes = [ship_clock.ClockChange { at, minutes }]
  replacement = Alteration.replace(Replacement { revision: 1, itinerary: form })
  itinerary = replacement.applied_to(voyage) catch refusal {
    is_whole_day_at_midnight = minutes.abs() == 1_440 and "{at}".ends_with("T00:00")
    expect refusal.status == 400 and minutes.abs() > 720 and not is_whole_day_at_midnight
    return
  }

  for now in itinerary.span().from..itinerary.span().until by times.hour {
    (listed, shown) = (itinerary.clock.date_of(now), itinerary.clock.reading(now))
    span = itinerary.clock.span_of(listed)
    expect span.until - span.from >= 12 * times.hour
    expect shown.plus(12 * times.hour).seconds >= times.ShipTime.midnight(listed).seconds
    if minutes.abs() > 720 { expect listed == shown.date() }
  }
}

test "the clock can't be changed on a repeated date's second day, but can before or after it" {
  crossing = change("05T00:00", -1440)
  (first, second, status) = each(
    (crossing, change("04T02:00", 60), 400),
    (change("04T22:00", 60), crossing, 201),
    (crossing, change("05T02:00", 60), 201),
  )

  with_ship(apia_form(), ship => {
    form = ItineraryForm { ..apia_form(), clock_changes: [first, second] }
    expect submit(ship, form).map(reply => reply.status())
      == if status == 400 { [400, 400, 400] } else { [201, 200, 200] }
  })
}

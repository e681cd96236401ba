// Tests of the whole server, which find each route by themselves.
import json
import server/access_test { Customer }
import server/request_search
import server/scenarios { anonymous }
import ./recurrence { EachAtSea, Recurrence }
import ./samples { after_nassau, change, cruise_form, morning_at_sea }
import ./scenes { Ship, add_voyage, hire, signed_in, with_server }
import ./timing { AtSea, DayPart, FromPort, Length, PortDay, Timing }

with scenarios

test "a new server has no voyages" {
  scenarios.run(main, () => {
    expect anonymous().get("/voyages").int_at("voyages.size") == 0
  })
}

fn draft_each_kind(ship: Ship) {
  (nassau, noon) = (FromPort { port: "Nassau" }, samples.clock_time("12:00"))
  var timings: List<Timing> = [
    samples.between("02T01:15", "01:45"),
    Timing { release: :arrival(nassau), expiration: :sailing(nassau) },
    Timing {
      release: :port_day(PortDay { port: "Miami", at: noon }),
      expiration: :arrival(nassau),
    },
  ]

  for part in DayPart.all {
    timings.push(samples.lasting(60, :at_sea(AtSea {
      nth: 1,
      part,
      at: samples.clock_time("{part.first_hour.zero_pad(2)}:00"),
    })))
  }

  for kind in timings {
    _ = ship.staff.put(ship.draft("Trim", kind), json.encode(samples.terms("Cut", kind)))
  }
}

fn draft_each_kind_of_series(ship: Ship) {
  var timings: List<Recurrence> = [samples.sailaway(), samples.port_special()]
  for part in DayPart.all {
    at = samples.clock_time("{part.first_hour.zero_pad(2)}:00")
    timings.push(Recurrence {
      release: :each_at_sea(EachAtSea { part, at }),
      expiration: :after(Length { minutes: 60 }),
    })
  }

  for kind in timings {
    series = ship.draft_series("Trim", kind)
    _ = ship.staff.put(series, json.encode(samples.series_terms("Cut", kind)))
  }
}

// Hires a crew, and sends each request whose body couldn't be guessed.
fn set_up_crew(name: Str) -> Customer {
  first_manager = signed_in("mia")
  for role in Role.all { _ = hire(first_manager, "{name}-{role}", role.name) }
  (manager, officer, staff) =
    (signed_in("{name}-manager"), signed_in("{name}-officer"), signed_in("{name}-staff"))
  var planned = cruise_form()
  planned.clock_changes = [change("02T02:00", -60), change("03T02:00", 60)]
  ship = Ship { manager, officer, staff, voyage: add_voyage(officer, "Bahamas", planned) }
  draft_each_kind(ship)
  draft_each_kind_of_series(ship)

  // Only these drafts have the name in them, since passengers may read the rest.
  _ = ship.draft_series("{name}'s secret", samples.mornings())
  draft = ship.draft("{name}'s secret", morning_at_sea(1))
  _ = staff.put(draft, json.encode(samples.terms("{name}'s secret", morning_at_sea(2))))
  _ = ship.reword(ship.publish("After-sun", after_nassau()), 1, "Aloe facial", "25% off")
  _ = manager.post("{ship.publish("Facial", morning_at_sea(2))}/withdraw", "")
  _ = ship.reword(ship.publish_series("Mornings", samples.mornings()), 1, "Blow-dry", "$35")
  _ = manager.post("{ship.publish_series("Sailaway", samples.sailaway())}/withdraw", "")
  _ = ship.print("03")
  for path in ["listings/2027-03-03", "editions/2027-03-03/1"] {
    _ = staff.get("{ship.voyage}/{path}")
  }

  unchanged = json.object().put("revision", 1).put("itinerary", cruise_form()).finish()
  _ = staff.post("{ship.voyage}/itinerary/preview", unchanged)
  _ = ship.alter(form => form.clock_changes.push(change("04T02:00", 60)))
  for path in ["skip/preview", "skip"] {
    _ = officer.post("{ship.voyage}/{path}", `{"port":"Nassau"}`)
  }

  var refused = List<(scenarios.TestClient, Text)>()
  for route in for_manager { refused.append([(staff, route), (officer, route)]) }
  for route in for_officer { refused.append([(staff, route), (manager, route)]) }
  refused.push((officer, "POST PUT DELETE /voyages/:voyage_id/offers/*"))
  refused.push((officer, "POST PUT DELETE /voyages/:voyage_id/series/*"))
  Customer { people: [manager, officer, staff], refused }
}

const for_manager: List<Text> = [
  "/crew/*",
  "/voyages/:voyage_id/offers/:id/publish",
  "/voyages/:voyage_id/offers/:id/reword",
  "/voyages/:voyage_id/offers/:id/withdraw",
  "/voyages/:voyage_id/series/:id/publish",
  "/voyages/:voyage_id/series/:id/reword",
  "/voyages/:voyage_id/series/:id/withdraw",
  "POST /voyages/:voyage_id/editions",
]

const for_officer: List<Text> = [
  "POST /voyages", "/voyages/:voyage_id/itinerary", "/voyages/:voyage_id/skip",
]

test "each route refuses the roles that may not use it, and none shows a passenger a draft" {
  set_time_limit(5m)
  access_test.run(with_server, set_up_crew, [:shared("/*")])
}

test "no sequence of requests breaks a rule, panics or gets a 500" (seed: request_search.Seed) {
  set_time_limit(120s)
  request_search.run(with_server, seed, set_up_crew)
}

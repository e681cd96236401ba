// Each of these plays a scene twice, with different drafts, and compares every byte that passengers
// are sent by any route. That tries each id and word of the scene in each part of every path, so
// keep the scenes small. rough_voyage.tests has drafts in longer histories.
import json
import server/scenarios { anonymous }
import server/two_worlds
import ./samples { after_nassau, cruise_form, from_clock, terms }
import ./scenes { Ship, board, with_server }

with scenarios

// If this were published, it would be running now, and be listed on every date of the voyage and on
// some after it.
fn secret_terms() -> Text {
  json.encode(terms("Secret", from_clock("01T00:00", 9 * 24 * 60)))
}

// The 7th is after the voyage, so it has no listing.
fn read_listings(ship: Ship) {
  for path in ["now", "listings/today", "listings/2027-03-03", "listings/2027-03-07"] {
    _ = anonymous().get("{ship.voyage}/{path}")
  }
}

test "passengers can't tell that there's a draft" {
  set_time_limit(5m)
  two_worlds.run(with_server, worlds => {
    ship = board(cruise_form())
    _ = ship.print("03")
    _ = worlds.secretly(owner: ship.staff, outsiders: [anonymous()], () => {
      ship.staff.post("{ship.voyage}/offers", secret_terms())
    })

    // Any of these could carry something of the draft into what passengers read.
    _ = ship.publish("Facial", after_nassau())
    _ = ship.print("03")
    read_listings(ship)
    _ = ship.skip_nassau()
    read_listings(ship)
    expect anonymous().get("{ship.voyage}/editions/2027-03-03/2").status() == 200
  })
}

test "passengers can't tell what an offer said before it was published" {
  set_time_limit(5m)
  two_worlds.run(with_server, worlds => {
    ship = board(cruise_form())
    offer = ship.draft("Facial", after_nassau())
    _ = worlds.secretly(owner: ship.staff, outsiders: [anonymous()], () => {
      ship.staff.put(offer, secret_terms())
    })

    _ = ship.print("03")
    rewritten = ship.staff.put(offer, json.encode(terms("Facial", after_nassau())))
    approval = json.object().put("version", rewritten.int_at("version")).finish()
    expect ship.manager.post("{offer}/publish", approval).status() == 200
    read_listings(ship)
    expect anonymous().get("{ship.voyage}/editions/2027-03-03/1").status() == 200
  })
}

test "passengers can't tell that there's a draft series" {
  set_time_limit(5m)
  two_worlds.run(with_server, worlds => {
    ship = board(cruise_form())
    secret = json.encode(samples.series_terms("Secret", samples.mornings()))
    _ = worlds.secretly(owner: ship.staff, outsiders: [anonymous()], () => {
      ship.staff.post("{ship.voyage}/series", secret)
    })

    // If the series were published, this would make an offer for the 3rd.
    _ = ship.skip_nassau()
    _ = ship.print("03")
    read_listings(ship)
    expect anonymous().get("{ship.voyage}/editions/2027-03-03/1").status() == 200
  })
}

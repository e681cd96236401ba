import tasks
import server/scenarios { anonymous }
import ./replies { column }
import ./samples { call, mornings, port_special, readme_form, sailaway, series_terms }
import ./scenes { Ship, wait_until, with_ship }
import ./timing

with scenarios

fn post_series(ship: Ship, path: Str, release: Str, expiration: Str) -> scenarios.Reply {
  timing = "\{\"release\":{release},\"expiration\":{expiration}}"
  ship.staff.post("{ship.voyage}/{path}", "\{\"title\":\"Blow-dry\",\"timing\":{timing}}")
}

const each_arrival = `{"type":"each_arrival","minutes":60}`
const each_sailing = `{"type":"each_sailing","minutes":120}`
const each_morning = `{"type":"each_at_sea","part":"morning","at":"09:00"}`
const an_hour = `{"type":"after","minutes":60}`
const before_sailing = `{"type":"sailing","minutes":-60}`

test "a series' timing is shown as it was written, with seconds as an offer's has" {
  with_ship(readme_form(), ship => {
    for (release, expiration) in [
      (each_arrival, before_sailing),
      (each_sailing, an_hour),
      (each_morning, `{"type":"clock","at":"12:00"}`),
    ] {
      reply = post_series(ship, "series", release, expiration)
      expect reply.status() == 201 and reply.text_at("status") == "draft"
      expect reply.json_at("timing.release") == release.replace(":00", ":00:00")
      expect reply.json_at("timing.expiration") == expiration.replace(":00", ":00:00")
    }
  })
}

test "a series and an offer each refuse the other's rules, and one that means nothing" {
  with_ship(readme_form(), ship => {
    sailing = `{"type":"sailing","port":"Nassau"}`
    for (path, release, expiration) in [
      ("offers", each_sailing, an_hour),
      ("offers", sailing, before_sailing),
      ("series", sailing, an_hour),
      ("series", each_sailing, before_sailing),
      ("series", each_morning, before_sailing),
      ("series", each_arrival, sailing),
      ("series", each_arrival, `{"type":"arrival","minutes":90}`),
      ("series", `{"type":"each_sailing","port":"Nassau"}`, an_hour),
      ("series", `{"type":"each_sailing","minutes":9223372036854775807}`, an_hour),
      ("series", `{"type":"each_at_sea","part":"morning","at":"12:00"}`, an_hour),
    ] {
      expect post_series(ship, path, release, expiration).status() == 400
    }
  })
}

test "a draft shows the offers that publishing would make now, and makes none" {
  with_ship(readme_form(), ship => {
    drafts = [mornings(), sailaway(), port_special()].map(it => ship.draft_series("Secret", it))
    expect ship.offers_of(drafts[0]) == [
      "2027-03-02 draft 02T09:00-05:00 to 02T12:00-05:00",
      "2027-03-04 draft 04T09:00-04:00 to 04T12:00-04:00",
    ]
    expect ship.offers_of(drafts[1]) == [
      "Miami draft 01T19:00-05:00 to 01T22:00-05:00",
      "Nassau draft 03T19:00-05:00 to 03T22:00-05:00",
    ]
    expect ship.offers_of(drafts[2]) == [
      "Nassau draft 03T09:00-05:00 to 03T16:00-05:00",
      "San Juan draft 05T09:00-04:00 to 05T12:00-04:00",
    ]
    expect not ship.staff.get(drafts[0]).json_at("offers").contains(`"id"`)
    expect ship.staff.get("{ship.voyage}/offers").int_at("offers.size") == 0
    for day in 1..=5 { expect ship.live("0{day}").int_at("offers.size") == 0 }

    wait_until("03T20:00")
    expect ship.offers_of(drafts[1]) == ["Nassau draft 03T20:00-05:00 to 03T22:00-05:00"]
  })
}

test "on a steady clock, a call's offer is too long only for a clock expiration of over 18 hours" {
  (sails, is_made) = each(("03T02:00", true), ("03T01:59", false))
  var form = samples.cruise_form(), series = Series { terms: series_terms("Sailaway", sailaway()) }
  form.calls[1] = call("Nassau", "02T08:00", sails)

  // Time that has already passed counts too.
  now = samples.instant(each("01T00:00", "03T21:00"), "-05:00")
  expect (series.offer_for(:call("Nassau"), Itinerary(form), now) is not none) == is_made

  series.terms.timing.expiration = :after(timing.Length { minutes: 30 * 60 })
  expect series.offer_for(:call("Nassau"), Itinerary(form), now) is not none
}

test "staff rewrite and discard a draft series, which passengers can't read" {
  with_ship(readme_form(), ship => {
    series = ship.draft_series("Mornings", mornings())
    expect anonymous().get(series).status() == 401

    rewritten = ship.staff.put(series, json.encode(series_terms("Sailaway", sailaway())))
    expect rewritten.int_at("version") == 2 and rewritten.text_at("offers.0.port") == "Miami"
    expect ship.officer.get("{ship.voyage}/series").json_at("series") == "[{rewritten.body}]"
    expect ship.officer.get("/voyages/none/series").status() == 404

    expect ship.officer.delete(series).status() == 403
    expect ship.staff.delete(series).status() == 204
    expect ship.staff.get(series).status() == 404
  })
}

test "only the manager publishes a series, and only the version that they read" {
  with_ship(readme_form(), ship => {
    series = ship.draft_series("Mornings", mornings())
    for other in [ship.staff, ship.officer] {
      expect other.post("{series}/publish", `{"version":1}`).status() == 403
    }

    stale = ship.manager.post("{series}/publish", `{"version":2}`)
    expect stale.status() == 409 and stale.text_at("error") == "stale"
    reply = ship.manager.post("{series}/publish", `{"version":1}`)
    expect reply.text_at("status") == "published" and reply.json_at("full") == "false"

    for refusal in [
      ship.manager.post("{series}/publish", `{"version":1}`),
      ship.staff.put(series, json.encode(series_terms("Mornings", mornings()))),
      ship.staff.delete(series),
      ship.staff.delete("{ship.voyage}/offers/{reply.text_at("offers.0.id")}"),
    ] {
      expect refusal.status() == 409 and refusal.text_at("error") == "published"
    }
  })
}

test "publishing makes the offers that the draft showed, each with its own rule" {
  with_ship(readme_form(), ship => {
    for (title, recurrence) in [
      ("Mornings", mornings()),
      ("Sailaway", sailaway()),
      ("Port special", port_special()),
    ] {
      series = ship.draft_series(title, recurrence)
      foreseen = ship.offers_of(series)
      reply = ship.manager.post("{series}/publish", `{"version":1}`)
      expect ship.offers_of(series) == foreseen.map(line => line.replace("draft", "scheduled"))

      offer = ship.staff.get("{ship.voyage}/offers/{reply.text_at("offers.1.id")}")
      expect offer.text_at("series") == reply.text_at("id")
      expect offer.text_at("title") == title and offer.text_at("text") == "20% off"
    }

    all = ship.staff.get("{ship.voyage}/offers")
    expect all.int_at("offers.size") == 6
    expect all.json_at("offers.1.timing.release") == `{"type":"ship_time","at":"2027-03-04T09:00"}`
    expect all.json_at("offers.2.timing.release")
      == `{"type":"sailing","port":"Miami","minutes":120}`
    expect all.text_at("offers.5.timing.expiration.port") == "San Juan"
    expect [3, 4].map(i => all.json_at("offers.{i}.timing.sea_only")) == ["true", "false"]

    expect column(ship.live("03"), "offers", "title") == ["Port special", "Sailaway"]
    expect not ship.staff.get(ship.publish("Facial", samples.after_nassau())).contains("series")
  })
}

test "when a draft series is rewritten as it's published twice, only one of those happens" {
  with_ship(readme_form(), ship => {
    series = ship.draft_series("Mornings", mornings())
    statuses = simulate(only: [], () => tasks.map_index(3, i => {
      if i > 0 {
        return ship.manager.post("{series}/publish", `{"version":1}`).status()
      }

      ship.staff.put(series, json.encode(series_terms("Sailaway", sailaway()))).status()
    }))

    expect statuses.sorted() == [200, 409, 409]
    expect ship.staff.get("{ship.voyage}/offers").int_at("offers.size")
      == if statuses[0] == 200 { 0 } else { 2 }
  })
}

test "withdrawing a series ends each of its offers that isn't over, and no other" {
  with_ship(readme_form(), ship => {
    draft = ship.draft_series("Secret", mornings())
    refusal = ship.manager.post("{draft}/withdraw", "")
    expect refusal.status() == 409 and refusal.text_at("error") == "draft"

    _ = ship.alter(form => form.calls[1].canceled = true)
    series = ship.publish_series("Mornings", mornings())
    twin = ship.publish_series("Mornings", mornings())
    wait_until("03T10:00")
    expect ship.staff.post("{series}/withdraw", "").status() == 403
    reply = ship.manager.post("{series}/withdraw", "")
    expect ship.offers_of(series) == [
      "2027-03-02 expired 02T09:00-05:00 to 02T12:00-05:00",
      "2027-03-03 withdrawn by_manager 03T09:00-05:00 to 03T10:00-05:00",
      "2027-03-04 withdrawn by_manager",
    ]
    expect not ship.staff.get(twin).contains("withdrawn")

    wait_until("03T11:00")
    expect ship.manager.post("{series}/withdraw", "").body == reply.body
    expect ship.manager.post("{series}/publish", `{"version":1}`).text_at("error") == "published"
  })
}

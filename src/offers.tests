import tasks
import server/scenarios { anonymous, kill, start }
import ./samples { cruise_form, morning_at_sea, terms }
import ./scenes { wait_until, with_ship }

with scenarios

fn written(release: Str) -> Text {
  timing = "\{\"release\":{release},\"expiration\":{`{"type":"after","minutes":60}`}}"
  "\{\"title\":\"Blow-dry\",\"text\":\"$30\",\"timing\":{timing}}"
}

test "a draft shows the real time of each kind of release" {
  examples = [
    (`{"type":"sailing","port":"Miami","minutes":120}`, "01T19:00"),
    (`{"type":"arrival","port":"Nassau"}`, "03T08:00"),
    (`{"type":"port_day","port":"Nassau","days":-1,"at":"19:00"}`, "02T19:00"),
    (`{"type":"at_sea","nth":2,"part":"morning","at":"09:00"}`, "04T09:00"),
    (`{"type":"ship_time","at":"2027-03-02T14:00"}`, "02T14:00"),
  ]

  with_ship(cruise_form(), ship => {
    for (release, expected) in examples {
      reply = ship.staff.post("{ship.voyage}/offers", written(release))
      expect reply.status() == 201 and reply.text_at("status") == "draft"
      expect reply.text_at("releases") == "2027-03-{expected}:00-05:00"
    }
  })
}

test "a rule that means nothing is refused" {
  releases = [
    `{"type":"at_sea","nth":0,"part":"morning","at":"09:00"}`,
    `{"type":"at_sea","nth":1,"part":"morning","at":"12:00"}`,
    `{"type":"sailing","port":"Miami","minutes":9223372036854775807}`,
    `{"type":"ship_time","at":"9999-12-31T23:59"}`,
  ]

  with_ship(cruise_form(), ship => {
    for release in releases {
      expect ship.staff.post("{ship.voyage}/offers", written(release)).status() == 400
    }
  })
}

test "staff rewrite and discard a draft, which passengers can't read" {
  with_ship(cruise_form(), ship => {
    offer = ship.draft("Facial", morning_at_sea(1))
    expect anonymous().get(offer).status() == 401

    rewritten = ship.staff.put(offer, json.encode(terms("Facial", morning_at_sea(3))))
    expect rewritten.int_at("version") == 2 and rewritten.text_at("reason") == "too_few_sea_days"
    expect ship.officer.get("{ship.voyage}/offers").int_at("offers.size") == 1

    expect ship.officer.delete(offer).status() == 403
    expect ship.staff.delete(offer).status() == 204
    expect ship.staff.get(offer).status() == 404
  })
}

test "a published offer is released and expires on time, even if the server is down then" {
  with_ship(cruise_form(), ship => {
    offer = ship.publish("Facial", morning_at_sea(1))
    wait_until("02T08:59")
    expect ship.staff.get(offer).text_at("status") == "scheduled"

    kill()
    wait_until("02T09:00")
    start([])
    expect ship.staff.get(offer).text_at("status") == "running"

    wait_until("02T11:00")
    expect ship.staff.get(offer).text_at("status") == "expired"
  })
}

test "only the manager publishes, and only the version that they read" {
  with_ship(cruise_form(), ship => {
    offer = ship.draft("Facial", morning_at_sea(3))
    refusal = ship.manager.post("{offer}/publish", `{"version":1}`)
    expect refusal.status() == 409 and refusal.text_at("error") == "too_few_sea_days"

    mended = json.encode(terms("Facial", morning_at_sea(2)))
    expect ship.staff.put(offer, mended).status() == 200
    expect ship.staff.post("{offer}/publish", `{"version":2}`).status() == 403
    expect ship.manager.post("{offer}/publish", `{"version":1}`).text_at("error") == "stale"
    expect ship.manager.post("{offer}/publish", `{"version":2}`).text_at("status") == "scheduled"

    expect ship.manager.post("{offer}/publish", `{"version":2}`).text_at("error") == "published"
    expect ship.staff.put(offer, mended).status() == 409
      and ship.staff.delete(offer).status() == 409
  })
}

test "when a draft is rewritten as it's published, only one of those happens" {
  with_ship(cruise_form(), ship => {
    offer = ship.draft("Facial", morning_at_sea(1))
    statuses = simulate(only: [], () => tasks.map_index(2, i => {
      if i == 0 {
        return ship.manager.post("{offer}/publish", `{"version":1}`).status()
      }

      ship.staff.put(offer, json.encode(terms("Free facial", morning_at_sea(1)))).status()
    }))

    expect statuses.has(200) and statuses.has(409)
  })
}

test "the manager withdraws a running offer at once" {
  with_ship(cruise_form(), ship => {
    offer = ship.publish("Facial", morning_at_sea(1))
    wait_until("02T10:00")
    expect ship.staff.post("{offer}/withdraw", "").status() == 403
    reply = ship.manager.post("{offer}/withdraw", "")
    expect reply.text_at("status") == "withdrawn" and reply.text_at("reason") == "by_manager"
    expect reply.text_at("expires") == "2027-03-02T10:00:01-05:00"
  })
}

test "a draft for a misspelled port can't be published or withdrawn, and stays as it was" {
  with_ship(samples.readme_form(), ship => {
    body = json.encode(terms("Facial", samples.until_ten(120))).replace(`"text":"20% off",`, "")
    drafted = ship.staff.post("{ship.voyage}/offers", body.replace("Nassau", "Nasau"))
    expect drafted.text_at("status") == "draft" and drafted.text_at("reason") == "port_canceled"
    expect drafted.text_at("text") == "" and drafted.int_at("hours.size") == 0

    offer = "{ship.voyage}/offers/{drafted.text_at("id")}"
    publishing = ship.manager.post("{offer}/publish", `{"version":1}`)
    expect publishing.status() == 409 and publishing.text_at("error") == "port_canceled"
    withdrawing = ship.manager.post("{offer}/withdraw", "")
    expect withdrawing.status() == 409 and withdrawing.text_at("error") == "draft"
    expect ship.staff.get(offer).body == drafted.body
  })
}

test "a draft offer or series may have a title of 200 bytes, and a text of 2,000" {
  (path, body) = each(
    ("offers", json.encode(terms("Facial", morning_at_sea(1)))),
    ("series", json.encode(samples.series_terms("Facial", samples.mornings()))),
  )

  bodies = [
    body.replace("Facial", "é".repeat(100)),
    body.replace("Facial", "é".repeat(101)),
    body.replace("20% off", "x".repeat(2_000)),
    body.replace("20% off", "x".repeat(2_001)),
  ]
  with_ship(samples.readme_form(), ship => {
    expect bodies.map(it => ship.staff.post("{ship.voyage}/{path}", it).status())
      == [201, 400, 201, 400]
  })
}

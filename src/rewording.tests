// The manager's changes to the words of published offers and series.
import json
import tasks
import server/scenarios { Reply, anonymous, kill, start }
import ./replies { column, summary }
import ./samples { readme_form, until_ten }
import ./scenes { Ship, wait_until, with_ship }
import ./state { SeriesTerms }

with scenarios

// The scene is given the path of README.md's facial, which is published.
fn with_facial(scene: fn(Ship, Str)) {
  with_ship(readme_form(), ship => scene(ship, ship.publish("After-sun facial", until_ten(120))))
}

const aloe = `{"version":1,"title":"Aloe facial","text":"25% off"}`

// As in "v2 Aloe facial: 25% off", or "409 stale" for a refusal.
fn says(reply: Reply) -> Text {
  if reply.status() != 200 { return "{reply.status()} {reply.text_at("error")}" }
  "v{reply.int_at("version")} {reply.text_at("title")}: {reply.text_at("text")}"
}

// The title and text of each offer in the reply.
fn words(reply: Reply) -> List<Text> {
  (titles, texts) = (column(reply, "offers", "title"), column(reply, "offers", "text"))
  List.filled_by(titles.size, i => "{titles[i]}: {texts[i]}")
}

test "a reworded offer keeps its id and its time, and its words outlast a restart" {
  with_facial((ship, facial) => {
    reply = ship.manager.post("{facial}/reword", aloe)
    expect says(reply) == "v2 Aloe facial: 25% off" and facial.ends_with(reply.text_at("id"))
    expect summary(json.parse(reply.body).root()) == "scheduled 03T19:00-05:00 to 03T22:00-05:00"
    expect words(ship.live("03")) == ["Aloe facial: 25% off"]

    kill()
    start([])
    expect words(ship.live("03")) == ["Aloe facial: 25% off"]
    expect says(ship.manager.post("{facial}/reword", aloe)) == "409 stale"
    expect ship.staff.get(facial).body == reply.body
    expect says(ship.reword(facial, 2, "Aloe facial", "25% off")) == "v3 Aloe facial: 25% off"
  })
}

test "only the manager rewords, and only a published offer's title and text" {
  with_facial((ship, facial) => {
    expect [ship.staff, ship.officer, anonymous()].map(
      it => it.post("{facial}/reword", aloe).status()
    ) == [403, 403, 401]

    rewritten = json.encode(samples.terms("Aloe facial", until_ten(120)))
    bodies: List<Text> = [
      aloe.replace("Aloe facial", " "),
      aloe.replace("Aloe facial", "t".repeat(201)),
      aloe.replace("25% off", "x".repeat(2_001)),
      aloe.replace(`"version":1,`, ""),
      aloe.replace(`"title":"Aloe facial",`, ""),
      aloe.replace(`,"text":"25% off"`, ""),
      rewritten.replace(`"title"`, `"version":1,"title"`),
    ]
    for body in bodies {
      expect ship.manager.post("{facial}/reword", body).status() == 400
    }

    draft = ship.draft("Secret", until_ten(120))
    for version in 1..=2 {
      expect says(ship.reword(draft, version, "Aloe", "")) == "409 draft"
    }

    expect ship.manager.post("{ship.voyage}/offers/none/reword", aloe).status() == 404

    expect says(ship.manager.put(facial, rewritten)) == "409 published"
    expect says(ship.staff.get(facial)) == "v1 After-sun facial: 20% off"
  })
}

test "an offer can be reworded as it runs, but not once it has expired" {
  with_facial((ship, facial) => {
    wait_until("03T20:00")
    reply = ship.manager.post("{facial}/reword", aloe)
    expect summary(json.parse(reply.body).root()) == "running 03T19:00-05:00 to 03T22:00-05:00"
    expect words(ship.public("now")) == ["Aloe facial: 25% off"]

    wait_until("03T22:00")
    for version in 1..=2 {
      expect says(ship.reword(facial, version, "Late", "")) == "409 over"
    }
  })
}

test "an offer that's reworded while its port is canceled comes back with the new words" {
  with_facial((ship, facial) => {
    _ = ship.skip_nassau()
    reply = ship.manager.post("{facial}/reword", aloe)
    expect reply.text_at("status") == "withdrawn" and reply.text_at("reason") == "port_canceled"

    _ = ship.alter(form => form.calls[1].canceled = false)
    expect summary(json.parse(ship.staff.get(facial).body).root())
      == "scheduled 03T19:00-05:00 to 03T22:00-05:00"
    expect says(ship.staff.get(facial)) == "v2 Aloe facial: 25% off"

    _ = ship.manager.post("{facial}/withdraw", "")
    expect says(ship.reword(facial, 2, "Late", "")) == "409 over"
  })
}

test "an offer whose port was canceled after its release can't be reworded" {
  with_facial((ship, facial) => {
    wait_until("03T20:00")
    _ = ship.skip_nassau()
    expect says(ship.manager.post("{facial}/reword", aloe)) == "409 over"
  })
}

test "of two rewordings at once, one is saved and the other is stale" {
  with_facial((ship, facial) => {
    replies = simulate(only: [], () => {
      tasks.map_index(2, i => says(ship.reword(facial, 1, "Facial", "{i}0% off")))
    })

    expect replies.sorted() == ["409 stale", says(ship.staff.get(facial))]
  })
}

// Drafts README.md's series, and returns its path.
fn draft_blow_dry(ship: Ship) -> Text {
  terms = SeriesTerms { title: "Blow-dry", text: "$30", timing: samples.mornings() }
  reply = ship.staff.post("{ship.voyage}/series", json.encode(terms))
  "{ship.voyage}/series/{reply.text_at("id")}"
}

// The path of each of a series' offers, in the order made.
fn offer_paths(ship: Ship, series: Str) -> List<Text> {
  column(ship.staff.get(series), "offers", "id").map(id => "{ship.voyage}/offers/{id}")
}

fn offers_say(ship: Ship, series: Str) -> List<Text> {
  offer_paths(ship, series).map(path => says(ship.staff.get(path)))
}

test "a series' new words go to each of its offers that isn't over, and to those it makes later" {
  with_facial((ship, facial) => {
    twin = ship.publish_series("Twin", samples.mornings())
    series = draft_blow_dry(ship)
    _ = ship.manager.post("{series}/publish", `{"version":1}`)
    _ = ship.reword(offer_paths(ship, series)[1], 1, "Quick dry", "$25")
    expect says(ship.staff.get(series)) == "v1 Blow-dry: $30"
    expect offers_say(ship, series) == ["v1 Blow-dry: $30", "v2 Quick dry: $25"]

    wait_until("02T13:00")
    timed = ship.offers_of(series)
    reply = ship.reword(series, 1, "Blow-out", "$35")
    expect says(reply) == "v2 Blow-out: $35" and reply.body == ship.staff.get(series).body
    expect offers_say(ship, series) == ["v1 Blow-dry: $30", "v3 Blow-out: $35"]
    expect ship.offers_of(series) == timed
    expect offers_say(ship, twin) == ["v1 Twin: 20% off", "v1 Twin: 20% off"]
    expect says(ship.staff.get(facial)) == "v1 After-sun facial: 20% off"

    _ = ship.skip_nassau()
    expect offers_say(ship, series)[2..] == ["v1 Blow-out: $35"]
    expect words(ship.live("03")) == ["Twin: 20% off", "Blow-out: $35"]
  })
}

test "a series' new words go to an offer that's withdrawn for now, but not by the manager" {
  with_ship(readme_form(), ship => {
    series = ship.publish_series("Sailaway", samples.sailaway())
    _ = ship.manager.post("{offer_paths(ship, series)[0]}/withdraw", "")
    _ = ship.skip_nassau()
    _ = ship.reword(series, 1, "Sailaway", "25% off")
    expect offers_say(ship, series) == ["v1 Sailaway: 20% off", "v2 Sailaway: 25% off"]
    expect ship.offers_of(series)
      == ["Miami withdrawn by_manager", "Nassau withdrawn port_canceled"]
  })
}

test "only the manager rewords a series, and only while it's published" {
  with_ship(readme_form(), ship => {
    series = draft_blow_dry(ship)
    for version in 1..=2 {
      expect says(ship.reword(series, version, "Early", "")) == "409 draft"
    }

    _ = ship.manager.post("{series}/publish", `{"version":1}`)
    expect ship.staff.post("{series}/reword", aloe).status() == 403
    expect says(ship.reword(series, 2, "Blow-dry", "$35")) == "409 stale"
    expect ship.manager.post("{ship.voyage}/series/none/reword", aloe).status() == 404

    _ = ship.manager.post("{series}/withdraw", "")
    for version in 1..=2 {
      expect says(ship.reword(series, version, "Late", "")) == "409 over"
    }
  })
}

test "when a series is reworded as a port is skipped, the new offer gets the new words" {
  with_ship(readme_form(), ship => {
    series = ship.publish_series("Blow-dry", samples.mornings())
    _ = simulate(only: [], () => tasks.map_index(2, i => {
      if i == 0 { _ = ship.skip_nassau() } else { _ = ship.reword(series, 1, "Blow-dry", "$35") }
    }))

    for day in 2..=4 { expect words(ship.live("0{day}")) == ["Blow-dry: $35"] }
  })
}

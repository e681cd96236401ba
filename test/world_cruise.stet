// Runs the built server through the longest voyage, with as many calls, clock changes, offers and
// editions as it may have, and then kills it to see that what was printed is really on the disk.
// Then it adds as many series as it may have, fills them in one change, and rewords them.
import exec
import json { Json }
import settings
import time
import unix
import web

const days = 120
const offers = 500
const editions = 500
const series = 20
const password = "a long password"

data Session is Json { token: Text }
data Saved is Json { id: Text }

fn start() -> exec.Child {
  program = settings.program("PROGRAM") else panic("PROGRAM isn't set")
  options = exec.Start {
    output: :pipe,
    error: :inherit,
    env: [
      exec.Variable { name: "MANAGER_NAME", value: "mia" },
      exec.Variable { name: "MANAGER_PASSWORD", value: password },
    ],
    overrides: exec.any_environment(),
  }

  :started(server) = exec.start(program, options) else panic("the server didn't start")
  if Exec.stream(server, :output)?.next() is none { panic("the server didn't start") }
  server
}

fn log_in(name: Str) -> web.Client {
  url = settings.url("URL") else panic("URL isn't set")
  var client = web.Client { site: web.site(url) }
  login = json.object().put("name", name).put("password", password).finish()
  client.auth = web.bearer_from_secret(client.post_json<Session>("/login", login).token, url)
  client
}

fn date(day: Int) -> time.Date {
  time.Date { year: 2900, month: 1, day: 1 }.plus_days(day) else panic("that's within the calendar")
}

// Each call's name is `prefix` and a number.
fn world_cruise(prefix: Str) -> Itinerary {
  clock_changes = List.filled_by(days, day => ClockChange {
    at: "{date(day)}T02:00",
    minutes: if day % 2 == 0 { 60 } else { -60 },
  })

  calls = List.filled_by(days, day => Call {
    port: "{prefix} {day}",
    arrives: "{date(day)}T13:00:00Z",
    sails: "{date(day)}T20:00:00Z",
  })

  Itinerary { utc_offset: "+00:00", clock_changes, calls }
}

data Itinerary is Json { utc_offset: Text, clock_changes: List<ClockChange>, calls: List<Call> }
data ClockChange is Json { at: Text, minutes: Int }
data Call is Json { port: Text, arrives: Text, sails: Text }

// It runs at sea for a week after that day's sailing.
fn longest_offer(day: Int) -> json.WholeText {
  timing = json
    .object()
    .object("release", json.object().put("type", "sailing").put("port", "Port {day}"))
    .object("expiration", json.object().put("type", "after").put("minutes", 7 * 24 * 60))
    .put("sea_only", true)
  json.object()
    .put("title", "t".repeat(200))
    .put("text", "x".repeat(2000))
    .object("timing", timing)
    .finish()
}

// Each of its offers runs at sea from a sailing to the end of the voyage.
fn longest_series() -> json.WholeText {
  timing = json
    .object()
    .object("release", json.object().put("type", "each_sailing"))
    .object("expiration", json.object().put("type", "after").put("minutes", days * 24 * 60))
    .put("sea_only", true)
  json.object()
    .put("title", "t".repeat(200))
    .put("text", "x".repeat(2000))
    .object("timing", timing)
    .finish()
}

fn fill_series(manager: web.Client, officer: web.Client, id: Str) {
  for _ in 0..series {
    draft = manager.post_json<Saved>("/voyages/{id}/series", longest_series())
    _ = manager.post("/voyages/{id}/series/{draft.id}/publish", :json(`{"version":1}`))
  }

  max_body = 256 << 20
  renamed = json.object().put("revision", 2).put("itinerary", world_cruise("Harbor")).finish()
  change = web.Request { method: "PUT", body: :json(renamed), max_body, timeout: 30s }
  _ = officer.request("/voyages/{id}/itinerary", change)

  all = json.parse(officer.request("/voyages/{id}/offers", web.Request { max_body }).body)
  if all.at("offers").items().count() != offers + series * 200 { panic("a series isn't full") }
}

fn reword_series(manager: web.Client, id: Str) {
  text = "y".repeat(2000)
  words = json.object().put("version", 1).put("title", "u".repeat(200)).put("text", text).finish()
  large = web.Request { max_body: 256 << 20 }
  listed = json.parse(manager.request("/voyages/{id}/series", large).body)
  for shown in listed.at("series").items() {
    _ = manager.post("/voyages/{id}/series/{shown.at("id").text()}/reword", :json(words))
  }

  all = json.parse(manager.request("/voyages/{id}/offers", large).body)
  reworded = all.at("offers").items().filter(offer => offer.at("text").text() == text)
  if reworded.size != series * 200 { panic("the wrong offers were reworded") }
}

fn main() {
  var server = start()
  manager = log_in("mia")
  account = json.object().put("name", "otto").put("password", password).put("role", "officer")
  _ = manager.post("/crew", :json(account.finish()))
  officer = log_in("otto")
  voyage = json.object().put("name", "World cruise").put("itinerary", world_cruise("Port"))
  id = officer.post_json<Saved>("/voyages", voyage.finish()).id

  for i in 0..offers {
    offer = manager.post_json<Saved>("/voyages/{id}/offers", longest_offer(i % 100))
    _ = manager.post("/voyages/{id}/offers/{offer.id}/publish", :json(`{"version":1}`))
  }

  var first = List<u8>()
  for i in 0..editions {
    order = json.object().put("date", date(i % days)).finish()
    printed = manager.post("/voyages/{id}/editions", :json(order))
    if i == 0 { first = printed.body }
  }

  _ = officer.post("/voyages/{id}/skip", :json(`{"port":"Port 0"}`))
  _ = exec.stop(server, :kill, 0s)
  server = start()

  if officer.get("/voyages/{id}/editions/2900-01-01/1").body != first {
    panic("an edition has changed")
  }

  listing = json.parse(officer.get("/voyages/{id}/listings/2900-01-01").body)
  if listing.at("corrections").items().count() != offers / 100 {
    panic("the corrections are wrong")
  }

  fill_series(manager, officer, id)
  reword_series(manager, id)

  // On Windows, :term is a kill.
  stopped = exec.stop(server, :term, 10s)
  if stopped is not :exited(0) and Process.system() is not :windows {
    panic("the server didn't stop cleanly")
  }
}

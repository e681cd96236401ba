// Helpers for the tests that run the real server on a simulated network, disk and clock. A scene
// begins on 2027-03-01, just after 09:00 UTC.
import json
import server/scenarios { Reply, TestClient, anonymous, as_user }
import ./itinerary { ItineraryForm }
import ./main
import ./recurrence { Recurrence }
import ./replies
import ./samples
import ./timing { Timing }

pub fn with_server(scene: fn()) {
  scenarios.run(main.main, settings: ["MANAGER_NAME=mia", "MANAGER_PASSWORD=mia password"], scene)
}

pub fn signed_in(name: Str) -> TestClient {
  as_user(name)
    .with_login(anonymous().post("/login", "name={name}&password={name}+password", :form))
}

pub fn hire(manager: TestClient, name: Str, role: Str) -> Reply {
  body = json.object().put("name", name).put("password", "{name} password").put("role", role)
  manager.post("/crew", body.finish())
}

// One of the crew in each role, and the path of a voyage.
pub data Ship { manager: TestClient, officer: TestClient, staff: TestClient, voyage: Text }

pub fn with_ship(itinerary: ItineraryForm, scene: fn(Ship)) {
  with_server(() => scene(board(itinerary)))
}

// Hires the crew on a new server, and adds their voyage.
pub fn board(itinerary: ItineraryForm) -> Ship {
  manager = signed_in("mia")
  _ = hire(manager, "otto", "officer")
  _ = hire(manager, "sam", "staff")
  officer = signed_in("otto")
  voyage = add_voyage(officer, "Bahamas", itinerary)
  Ship { manager, officer, staff: signed_in("sam"), voyage }
}

// Returns the new voyage's path.
pub fn add_voyage(officer: TestClient, name: Str, itinerary: ItineraryForm) -> Text {
  body = json.object().put("name", name).put("itinerary", itinerary).finish()
  "/voyages/{officer.post("/voyages", body).text_at("id")}"
}

// Returns the new offer's path.
pub fn Ship.draft(self, title: Str, timing: Timing) -> Text {
  reply = @staff.post("{@voyage}/offers", json.encode(samples.terms(title, timing)))
  "{@voyage}/offers/{reply.text_at("id")}"
}

// Drafts an offer, publishes it and returns its path.
pub fn Ship.publish(self, title: Str, timing: Timing) -> Text {
  offer = @draft(title, timing)
  expect @manager.post("{offer}/publish", `{"version":1}`).status() == 200
  offer
}

// Returns the new series' path.
pub fn Ship.draft_series(self, title: Str, timing: Recurrence) -> Text {
  reply = @staff.post("{@voyage}/series", json.encode(samples.series_terms(title, timing)))
  "{@voyage}/series/{reply.text_at("id")}"
}

// Drafts a series, publishes it and returns its path.
pub fn Ship.publish_series(self, title: Str, timing: Recurrence) -> Text {
  series = @draft_series(title, timing)
  expect @manager.post("{series}/publish", `{"version":1}`).status() == 200
  series
}

// Has the manager reword the offer or series at that path.
pub fn Ship.reword(self, path: Str, version: Int, title: Str, text: Str) -> Reply {
  body = json.object().put("version", version).put("title", title).put("text", text)
  @manager.post("{path}/reword", body.finish())
}

// The summary of each of a series' offers.
pub fn Ship.offers_of(self, series: Str) -> List<Text> {
  json.parse(@staff.get(series).body).at("offers").items().map(offer => replies.summary(offer))
}

// Lets time pass until a second after that, which is at -05:00.
pub fn wait_until(day_and_time: Str) {
  scenarios.wait(Moment.from_seconds(samples.instant(day_and_time, "-05:00") + 1) - Clock.now())
}

// Has the officer fetch the itinerary, edit it and save it.
pub fn Ship.alter(self, make_edit: fn(edit ItineraryForm)) -> Reply {
  current = @officer.get(@voyage)
  var form = json.try_decode<ItineraryForm>(current.json_at("itinerary"))
    else panic("that isn't an itinerary")
  make_edit(edit form)
  body = json.object().put("revision", current.int_at("revision")).put("itinerary", form)
  reply = @officer.put("{@voyage}/itinerary", body.finish())
  expect reply.status() == 200
  reply
}

// The body of a request to skip Nassau.
pub const nassau = `{"port":"Nassau"}`

pub fn Ship.skip_nassau(self) -> Reply {
  reply = @officer.post("{@voyage}/skip", nassau)
  expect reply.status() == 200
  reply
}

// What a passenger finds at that path under the voyage.
pub fn Ship.public(self, path: Str) -> Reply { anonymous().get("{@voyage}/{path}") }

// A date's listing as it stands.
pub fn Ship.live(self, day_of_month: Str) -> Reply { @public("listings/2027-03-{day_of_month}") }

pub fn Ship.print(self, day_of_month: Str) -> Reply {
  @manager.post("{@voyage}/editions", json.object().put("date", "2027-03-{day_of_month}").finish())
}

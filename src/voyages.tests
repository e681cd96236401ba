import server/scenarios { anonymous, kill, start }
import ./replies { column }
import ./samples { cruise_form }
import ./scenes { add_voyage, hire, signed_in, with_server, with_ship }

with scenarios

const crossing = """
  \{"name": "Crossing", "itinerary": \{
    "utc_offset": "+00:00",
    "clock_changes": [\{"at": "2027-03-09T02:00", "minutes": -60}],
    "calls": [
      \{"port": "Lisbon", "arrives": "2027-03-08T07:00:00Z", "sails": "2027-03-08T17:00:00Z"},
      \{"port": "Horta", "arrives": "2027-03-11T09:00:00Z", "sails": "2027-03-11T18:00:00Z"}]}}
  """

test "an officer's voyage outlasts a restart, and passengers see it in ship time" {
  with_ship(cruise_form(), ship => {
    id = ship.officer.post("/voyages", crossing).text_at("id")
    kill()
    start([])
    expect anonymous().get("/voyages").text_at("voyages.0.name") == "Crossing"
    shown = anonymous().get("/voyages/{id}")
    expect shown.text_at("itinerary.calls.1.arrives") == "2027-03-11T08:00:00-01:00"
    expect shown.json_at("itinerary.clock_changes") == `[{"at":"2027-03-09T02:00","minutes":-60}]`
  })
}

test "a voyage is refused from anyone but an officer, or with a time that's out of range" {
  with_ship(cruise_form(), ship => {
    expect ship.manager.post("/voyages", crossing).status() == 403
    expect ship.officer.post("/voyages", crossing.replace("2027", "9999")).status() == 400
    expect ship.officer.post("/voyages", crossing.replace("-60", "-1441")).status() == 400
    expect anonymous().get("/voyages").int_at("voyages.size") == 1
  })
}

test "voyages are listed a page at a time, newest first" {
  with_server(() => {
    _ = hire(signed_in("mia"), "otto", "officer")
    officer = signed_in("otto")
    for name in ["A", "B", "C"] { _ = add_voyage(officer, name, cruise_form()) }

    first = anonymous().get("/voyages?limit=2")
    expect column(first, "voyages", "name") == ["C", "B"]
    last = anonymous().get("/voyages?limit=2&from={first.text_at("next")}")
    expect column(last, "voyages", "name") == ["A"] and not last.body.contains(`"next"`)
    expect [200, 0, 201].map(limit => anonymous().get("/voyages?limit={limit}").status())
      == [200, 400, 400]
  })
}

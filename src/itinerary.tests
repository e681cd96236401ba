import ./samples { call, cruise, cruise_form, eastern }

test "an itinerary is shown in ship time, and reads back the same" {
  var form = cruise_form()
  form.calls[1].canceled = true
  form.clock_changes.push(samples.change("02T02:00", 60))
  shown = Itinerary(form).form()
  expect "{shown.calls[1].arrives}" == "2027-03-03T09:00:00-04:00" and shown.calls[1].canceled
  expect Itinerary(shown) == Itinerary(form)
}

test "a canceled call isn't made, so another may take its time" {
  var form = cruise_form()
  form.calls[1].canceled = true
  form.calls.insert(2, call("Freeport", "03T09:00", "03T16:00"))
  expect Itinerary(form).stay_at("Nassau") is none
  expect Itinerary(form).stay_at("Freeport") == eastern("03T09:00", "03T16:00")
}

test "sea time is only what lies between two calls" {
  expect cruise().sea_time(eastern("01T00:00", "09T00:00"))
    == [eastern("01T17:00", "03T08:00"), eastern("03T17:00", "05T07:00")]
  expect cruise().sea_time(eastern("03T08:00", "03T17:00")).is_empty()
}

test "an itinerary that no ship could follow is refused" {
  miami = call("Miami", "01T07:00", "01T17:00")
  nassau = call("Nassau", "03T08:00", "03T17:00")
  too_late = Stamp { ..miami.arrives, at: miami.arrives.at + max_days * day + 1 }
  second = each(
    call("Miami", "03T08:00", "03T17:00"),
    call("Nassau", "03T08:00", "03T08:00"),
    call("Nassau", "01T17:00", "03T17:00"),
    CallForm { ..nassau, canceled: true },
    CallForm { ..nassau, sails: too_late },
  )

  form = ItineraryForm { ..cruise_form(), calls: [miami, second] }
  expect Itinerary(form) fails error.Error { status: 400, .. }
}

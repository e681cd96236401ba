import ./samples { change, cruise, cruise_form, eastern, mornings, port_special, sailaway }
import ./times { Span, Stamp, hour }

fn windows(recurrence: Recurrence, itinerary: Itinerary) -> List<Span> {
  recurrence.occasions(itinerary)
    .filter_map(occasion => recurrence.timing_for(occasion))
    .map(timing => timing.window(itinerary))
}

test "a series covers each sailing but the last, arrival but the first, or date at sea" {
  expect windows(sailaway(), cruise())
    == [eastern("01T19:00", "01T22:00"), eastern("03T19:00", "03T22:00")]
  expect windows(port_special(), cruise())
    == [eastern("03T09:00", "03T16:00"), eastern("05T08:00", "05T11:00")]
  expect windows(mornings(), cruise())
    == [eastern("02T09:00", "02T12:00"), eastern("04T09:00", "04T12:00")]
}

test "a canceled call isn't covered, and doesn't count as the first or the last" {
  var form = cruise_form()
  form.calls[each(0..3)].canceled = true
  made = form.calls.filter(call => not call.canceled)
  expect sailaway().occasions(Itinerary(form)) == [Occasion.call(made[0].port)]
  expect port_special().occasions(Itinerary(form)) == [Occasion.call(made[1].port)]
}

test "a date that the date line repeats is covered once, and one that it skips isn't" {
  var form = cruise_form()
  form.calls[1].canceled = true
  (offset, crossing, expected) =
    each((780, change("04T00:00", -1440), "3 4"), (-660, change("03T00:00", 1440), "2 4 5"))

  form.utc_offset.minutes = offset
  form.clock_changes.push(crossing)
  expect DayPart.morning.dates_at_sea(Itinerary(form)).map(date => "{date.day}").join(" ")
    == expected
}

test "an evening at sea that's still in 1999 on the ship's clock has no timing" {
  var form = cruise_form()
  form.utc_offset.minutes = -600
  new_year = Stamp.read("2000-01-01T00:00:00Z")?.at else panic("that isn't a time")
  for index, edit call in form.calls {
    call.arrives.at = new_year + index * 24 * hour
    call.sails.at = call.arrives.at + hour
  }

  evening = EachAtSea { part: :evening, at: samples.clock_time("20:00") }
  evenings = Recurrence { ..mornings(), release: :each_at_sea(evening) }
  expect evenings.occasions(Itinerary(form)).map(it => evenings.timing_for(it) is none)
    == [true, false]
}

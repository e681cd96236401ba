import ./samples {
  between, change, clock_time, cruise, cruise_form, eastern, lasting, morning_at_sea, ship_time,
  until_ten,
}

fn cruise_with_change(at: Str, minutes: ship_clock.Jump) -> Itinerary {
  Itinerary(itinerary.ItineraryForm { ..cruise_form(), clock_changes: [change(at, minutes)] })
}

test "two hours after sailing is two real hours, whatever the clock does" {
  changed = cruise_with_change("01T18:00", each(-60, 0, 60))
  timing = lasting(60, :sailing(FromPort { port: "Miami", minutes: 120 }))
  expect timing.window(changed) == eastern("01T19:00", "01T20:00")
}

test "mornings at sea are counted again when a port is skipped" {
  expect morning_at_sea(2).window(cruise()) == eastern("04T09:00", "04T11:00")
  expect morning_at_sea(3).window(cruise()) fails :too_few_sea_days

  var form = cruise_form()
  form.calls[1].canceled = true
  expect morning_at_sea(2).window(Itinerary(form)) == eastern("03T09:00", "03T11:00")
}

test "the evening after sailing is at sea, though its day isn't" {
  evening = AtSea { nth: 1, part: :evening, at: clock_time("20:00") }
  expect lasting(60, :at_sea(evening)).window(cruise()) == eastern("01T20:00", "01T21:00")
  whole_day = AtSea { ..evening, part: :day }
  expect lasting(60, :at_sea(whole_day)).window(cruise()) == eastern("02T20:00", "02T21:00")
}

test "an offer can run from the evening before a port until just before sailing" {
  var timing = Timing {
    release: :port_day(PortDay { port: "Nassau", days: -1, at: clock_time("19:00") }),
    expiration: :sailing(FromPort { port: "Nassau", minutes: -30 }),
  }

  expect timing.window(cruise()) == eastern("02T19:00", "03T16:30")
  timing.expiration = :arrival(FromPort { port: "Miami" })
  expect timing.window(cruise()) fails :expires_before_release
}

test "an expiration that's earlier on the clock is on the next day" {
  expect between("02T22:00", "01:00").window(cruise()) == eastern("02T22:00", "03T01:00")
  expect between("02T22:00", "22:00").window(cruise()) == eastern("02T22:00", "03T22:00")
}

test "an offer in a skipped hour runs from the jump" {
  forward = cruise_with_change("02T02:00", 60)
  expect between("02T02:15", "02:45").window(forward) == eastern("02T02:00", "02T02:30")
  expect between("02T02:15", "03:00").window(forward) == eastern("02T02:00", "02T02:45")
  expect between("02T02:15", "10:00").window(forward) == eastern("02T02:00", "02T09:00")
}

test "putting the clock forward after a sailing never makes its offer longer" {
  // The jump is 540 minutes after Miami's sailing.
  forward = cruise_with_change("02T02:00", each(30, 60, 120, 720))
  release = Release.sailing(FromPort { port: "Miami", minutes: each(480, 539, 540, 570, 2_000) })
  for minutes in 0..24 * 60 by 15 {
    at = time.TimeOfDay.from_ms_since_midnight(minutes * 60_000)
    timing = Timing { release, expiration: :clock(NextTime { at }) }
    (changed, plain) = (timing.window(forward), timing.window(cruise()))
    expect changed.from == plain.from and changed.from < changed.until <= plain.until
  }
}

test "a date that's skipped before a release doesn't carry it past its expiration" {
  var form = cruise_form()
  form.utc_offset.minutes = -660
  form.clock_changes = [change("02T00:00", 1440), change("03T02:00", -60)]

  // Miami's sailing is at 11:00 on this clock, so the release is at 01:00 on the 3rd.
  release = Release.sailing(FromPort { port: "Miami", minutes: 14 * 60 })
  window = Timing { ..between("03T01:00", "04:00"), release }.window(Itinerary(form))
  expect window.until - window.from == 4 * hour
}

test "an offer in a repeated hour runs once" {
  back = cruise_with_change("02T02:00", -60)
  expect between("02T01:15", "01:45").window(back) == eastern("02T01:15", "02T01:45")

  // The clock shows 01:15 for the second time 555 minutes after sailing.
  release = Release.sailing(FromPort { port: "Miami", minutes: 555 })
  timing = Timing { ..between("02T01:15", "01:45"), release }
  expect timing.window(back) == eastern("02T02:15", "02T02:45")
}

test "a canceled port's offer has the length that its call would give, while that's listed" {
  var form = cruise_form()
  form.calls[1].canceled = true
  expect until_ten(120).published_length_on(Itinerary(form)) == 3 * hour

  form.calls.insert(2, samples.call("Freeport", each("03T09:00", "03T17:00"), "03T20:00"))
  expect until_ten(120).published_length_on(Itinerary(form)) == 3 * hour

  form.calls.remove(1)
  expect until_ten(120).published_length_on(Itinerary(form)) is none
}

import ./samples { change, instant, ship_time }
import ./times { hour }

const atlantic = Offset { minutes: -240 }

fn hours_in(clock: ShipClock, day_of_month: Str) -> Int {
  span = clock.span_of(ship_time("{day_of_month}T00:00").date())
  (span.until - span.from) / hour
}

test "a repeated time means its first showing" {
  clock = ShipClock(atlantic, [change("03T02:00", -60)])
  expect clock.reaches(ship_time("03T01:30")) == instant("03T01:30", "-04:00")
  expect clock.reading(instant("03T01:30", "-05:00")) == ship_time("03T01:30")
  expect clock.reaches(ship_time("03T02:00")) == instant("03T02:00", "-05:00")
  expect hours_in(clock, "03") == 25
}

test "a skipped time means the moment that the clock jumps" {
  clock = ShipClock(atlantic, [change("03T02:00", 60)])
  wanted = each("03T02:00", "03T02:30", "03T03:00")
  expect clock.reaches(ship_time(wanted)) == instant("03T03:00", "-03:00")
  expect hours_in(clock, "03") == 23
}

test "the date line skips or repeats a whole day" {
  expect hours_in(ShipClock(Offset { minutes: -660 }, [change("03T00:00", 1440)]), "03") == 0
  expect hours_in(ShipClock(Offset { minutes: 780 }, [change("04T00:00", -1440)]), "03") == 48
}

test "a clock gives back the changes that it was made with" {
  changes = [change("03T02:00", -60), change("04T00:00", 30), change("05T03:00", 60)]
  expect ShipClock(atlantic, changes).changes() == changes
}

test "changes that are repeated, out of order, in a skipped hour or too far from UTC are refused" {
  (first, second) = each(
    (change("03T02:00", -60), change("03T02:00", -60)),
    (change("04T02:00", 60), change("03T02:00", 60)),
    (change("03T02:00", 60), change("03T02:30", 60)),
    (change("03T02:00", -600), change("04T02:00", -1)),
  )

  expect ShipClock(atlantic, [first, second]) fails error.Error { status: 400, .. }
}

test "the date doesn't go back with a clock that's put back over midnight" {
  clock = ShipClock(atlantic, [change("03T00:30", -60)])
  expect clock.date_of(instant("02T23:45", "-04:00")).day == 2
  expect clock.date_of(instant("02T23:45", "-05:00")).day == 3
}

import server/scenarios { Reply, anonymous, kill, start }
import ./samples { after_nassau, change, cruise_form, from_clock, morning_at_sea }
import ./scenes { nassau, wait_until, with_ship }

with scenarios

// Each correction in a line, which ends with the day and number of each edition that it corrects.
fn notices(reply: Reply) -> List<Text> {
  corrections = json.try_decode<List<Correction>>(reply.json_at("corrections"))
    else panic("those aren't corrections")
  corrections.map(correction => {
    editions = correction.corrects.map(id => "{id.date.day}/{id.edition}").join(" ")
    "{correction.entry.value.title} {correction.change} {editions}"
  })
}

test "a skipped port's corrections are previewed, shown and then printed" {
  with_ship(cruise_form(), ship => {
    _ = ship.publish("After-sun", after_nassau())
    _ = ship.publish("Facial", morning_at_sea(1))
    _ = ship.publish("Massage", morning_at_sea(2))
    for date in ["02", "03", "04"] { expect notices(ship.print(date)).is_empty() }

    expected: List<Text> = ["After-sun withdrawn 3/1", "Massage rescheduled 3/1 4/1"]
    expect notices(ship.staff.post("{ship.voyage}/skip/preview", nassau)) == expected
    expect notices(ship.live("03")).is_empty()

    _ = ship.alter(form => form.calls[1].canceled = true)
    expect notices(ship.live("02")) == expected
    expect notices(ship.live("04")) == ["Massage rescheduled 4/1"]
    expect notices(ship.live("05")).is_empty()

    reprint = ship.print("03")
    expect notices(reprint) == expected and notices(ship.live("03")) == expected
    expect reprint.text_at("corrections.0.reason") == "port_canceled"
    expect reprint.text_at("corrections.1.hours.0.from") == "2027-03-03T09:00:00-05:00"
  })
}

test "an offer that's published after a printing is a correction to it" {
  with_ship(cruise_form(), ship => {
    _ = ship.print("02")
    _ = ship.publish("Facial", morning_at_sea(1))
    _ = ship.publish("Massage", morning_at_sea(2))
    _ = ship.draft("Secret", morning_at_sea(1))
    expect notices(ship.live("02")) == ["Facial added 2/1"]
  })
}

test "a clock change corrects a printed time, though the real time hasn't moved" {
  with_ship(cruise_form(), ship => {
    _ = ship.publish("After-sun", after_nassau())
    _ = ship.print("03")
    _ = ship.alter(form => form.clock_changes.push(change("02T02:00", 60)))
    expect ship.live("03").text_at("corrections.0.hours.0.from") == "2027-03-03T20:00:00-04:00"
  })
}

test "an earlier date's edition is corrected while its promise would still hold" {
  with_ship(cruise_form(), ship => {
    offer = ship.publish("Spa pass", from_clock("01T12:00", 48 * 60))
    _ = ship.print("01")
    wait_until("02T12:00")
    _ = ship.manager.post("{offer}/withdraw", "")
    expect notices(ship.live("03")) == ["Spa pass withdrawn 1/1"]
    expect notices(ship.live("04")).is_empty()
  })
}

test "an earlier date's edition is corrected if a clock change carries its promise past midnight" {
  with_ship(cruise_form(), ship => {
    _ = ship.publish("Nightcap", from_clock("02T22:30", 60))
    _ = ship.print("02")
    _ = ship.alter(form => form.clock_changes.push(change("02T02:00", 60)))
    expect notices(ship.live("03")) == ["Nightcap rescheduled 2/1"]
  })
}

test "a printed correction is itself corrected when the port is restored" {
  with_ship(cruise_form(), ship => {
    _ = ship.publish("After-sun", after_nassau())
    _ = ship.print("03")
    _ = ship.alter(form => form.calls[1].canceled = true)
    expect notices(ship.print("02")) == ["After-sun withdrawn 3/1"]
    _ = ship.alter(form => form.calls[1].canceled = false)
    expect notices(ship.live("03")) == ["After-sun added 2/1"]
  })
}

test "a date that's cut from the voyage still has its corrections" {
  with_ship(cruise_form(), ship => {
    _ = ship.publish("Massage", morning_at_sea(2))
    _ = ship.print("04")
    _ = ship.alter(form => form.calls[2].canceled = true)
    expect notices(ship.live("04")) == ["Massage withdrawn 4/1"]
  })
}

test "an expired offer that turns out to have been all in port is corrected as withdrawn" {
  with_ship(cruise_form(), ship => {
    _ = ship.publish("Duty free", timing.Timing { ..from_clock("01T17:00", 60), sea_only: true })
    _ = ship.print("01")
    wait_until("01T19:00")
    _ = ship.alter(form => form.calls[0] = samples.call("Miami", "01T07:00", "01T18:30"))
    expect notices(ship.live("01")) == ["Duty free withdrawn 1/1"]
    expect ship.live("01").text_at("corrections.0.reason") == "no_sea_time"
  })
}

test "a printed title or text is corrected once it's reworded, and the edition stays as issued" {
  (title, text) = each(("Aloe", "20% off"), ("After-sun", "25% off"))
  with_ship(cruise_form(), ship => {
    offer = ship.publish("After-sun", after_nassau())
    _ = ship.print("02")
    printed = ship.print("03")
    _ = ship.reword(offer, 1, "After-sun", "20% off")
    expect notices(ship.live("03")).is_empty()

    _ = ship.reword(offer, 2, title, text)
    for date in ["02", "03"] { expect notices(ship.live(date)) == ["{title} reworded 3/1"] }
    expect notices(ship.live("04")).is_empty()
    expect ship.live("03").text_at("corrections.0.text") == text
    expect ship.live("03").json_at("corrections.0.hours") == printed.json_at("offers.0.hours")
    expect anonymous().get("{ship.voyage}/editions/2027-03-03/1").body == printed.body
  })
}

test "just the editions that have other words are corrected, even if that's in a correction" {
  with_ship(cruise_form(), ship => {
    offer = ship.publish("After-sun", after_nassau())
    _ = ship.print("03")
    _ = ship.reword(offer, 1, "Aloe", "25% off")
    for date in ["02", "03"] { expect notices(ship.print(date)) == ["Aloe reworded 3/1"] }

    kill()
    start([])
    expect notices(ship.live("03")) == ["Aloe reworded 3/1"]
    _ = ship.reword(offer, 2, "Aloe", "30% off")
    expect notices(ship.live("03")) == ["Aloe reworded 2/1 3/1 3/2"]
    _ = ship.reword(offer, 3, "After-sun", "20% off")
    expect notices(ship.live("03")) == ["After-sun reworded 2/1 3/2"]
  })
}

test "an offer whose words and hours are both wrong gets one correction, named for its hours" {
  with_ship(cruise_form(), ship => {
    offer = ship.publish("After-sun", after_nassau())
    _ = ship.print("03")
    late = ship.publish("Trim", from_clock("03T10:00", 60))
    _ = ship.print("03")
    _ = ship.reword(offer, 1, "Aloe", "25% off")
    _ = ship.reword(late, 1, "Cut", "25% off")
    _ = ship.alter(form => form.calls[1].sails.at += 3_600)
    expect notices(ship.live("03")) == ["Aloe rescheduled 3/1 3/2", "Cut added 3/1 3/2"]
  })
}

test "a printed withdrawal is still right when its offer is reworded" {
  with_ship(cruise_form(), ship => {
    offer = ship.publish("After-sun", after_nassau())
    _ = ship.print("03")
    _ = ship.alter(form => form.calls[1].canceled = true)
    _ = ship.print("03")
    _ = ship.reword(offer, 1, "Aloe", "25% off")
    expect notices(ship.live("03")) == ["Aloe withdrawn 3/1"]
  })
}

test "rewording a series corrects each of its printed offers that isn't over" {
  with_ship(cruise_form(), ship => {
    series = ship.publish_series("Blow-dry", samples.mornings())
    for date in ["02", "04"] { _ = ship.print(date) }
    wait_until("02T13:00")
    _ = ship.reword(series, 1, "Blow-dry", "$35")
    expect notices(ship.live("02")) == ["Blow-dry reworded 4/1"]
  })
}

test "a correction of any kind gives the other titles that were printed, in order and once each" {
  with_ship(samples.readme_form(), ship => {
    offer = ship.publish("After-sun facial", samples.until_ten(120))
    var printed: List<Text> = [ship.print("03").body]
    _ = ship.reword(offer, 1, "After-sun facial", "25% off")
    expect notices(ship.live("03")) == ["After-sun facial reworded 3/1"]
    expect not ship.live("03").contains("printed_titles")

    printed.push(ship.print("03").body)
    _ = ship.reword(offer, 2, "Aloe facial", "25% off")
    printed.push(ship.print("03").body)
    _ = ship.reword(offer, 3, "Sunset special", "25% off")
    titles = `["After-sun facial","Aloe facial"]`
    expect notices(ship.live("03")) == ["Sunset special reworded 3/1 3/2 3/3"]
    expect ship.live("03").json_at("corrections.0.printed_titles") == titles

    skipped = ship.skip_nassau()
    before_restart = ship.live("03")
    kill()
    start([])
    for reply in [skipped, before_restart, ship.live("03")] {
      expect notices(reply) == ["Sunset special withdrawn 3/1 3/2 3/3"]
      expect reply.json_at("corrections.0.printed_titles") == titles
    }

    for index, body in printed {
      expect anonymous().get("{ship.voyage}/editions/2027-03-03/{index + 1}").body == body
    }
  })
}

test "a title that was printed only in a correction counts, by its edition's date" {
  with_ship(cruise_form(), ship => {
    offer = ship.publish("After-sun", after_nassau())
    _ = ship.print("03")
    _ = ship.reword(offer, 1, "Aloe", "20% off")
    _ = ship.alter(form => form.calls[1].canceled = true)
    expect notices(ship.print("02")) == ["Aloe withdrawn 3/1"]

    // Edition 2/1 is right until the port is restored, and so its title isn't needed.
    _ = ship.reword(offer, 2, "Sunset", "20% off")
    expect ship.live("02").json_at("corrections.0.printed_titles") == `["After-sun"]`
    _ = ship.alter(form => form.calls[1].canceled = false)
    expect ship.live("02").json_at("corrections.0.printed_titles") == `["Aloe","After-sun"]`
  })
}

test "an edition that left an offer out has no title for it" {
  with_ship(cruise_form(), ship => {
    _ = ship.print("03")
    _ = ship.reword(ship.publish("After-sun", after_nassau()), 1, "Aloe", "20% off")
    expect notices(ship.live("03")) == ["Aloe added 3/1"]
    expect not ship.live("03").contains("printed_titles")
  })
}

import tasks
import server/scenarios { Reply, anonymous, power_loss, start }
import ./samples { after_nassau, change, cruise_form }
import ./scenes { Ship, wait_until, with_ship }

with scenarios

test "an edition stays exactly as it was issued, whatever happens later" {
  with_ship(cruise_form(), ship => {
    _ = ship.publish("Après-soleil \"deluxe\"", after_nassau())
    first = ship.print("03")
    expect first.status() == 201 and first.int_at("offers.size") == 1

    _ = ship.alter(form => form.clock_changes.push(change("02T02:00", 60)))
    _ = ship.alter(form => form.calls[1].canceled = true)
    second = ship.print("03")
    expect second.int_at("edition") == 2 and second.int_at("offers.size") == 0

    wait_until("09T00:00")
    power_loss()
    start([])
    expect anonymous().get("{ship.voyage}/editions").int_at("editions.size") == 2
    expect anonymous().get("{ship.voyage}/editions/2027-03-03/1").body == first.body
    expect anonymous().get("{ship.voyage}/editions/2027-03-03/2").body == second.body
    expect anonymous().get("{ship.voyage}/editions/2027-03-03/3").status() == 404
  })
}

test "only the manager prints, and only the voyage's dates" {
  with_ship(cruise_form(), ship => {
    expect ship.staff.post("{ship.voyage}/editions", `{"date":"2027-03-03"}`).status() == 403
    expect ship.print("06").status() == 404
  })
}

fn print_with_key(ship: Ship, key: Int) -> Reply {
  Ship { ..ship, manager: ship.manager.with_header("idempotency-key", "key-{key}") }.print("03")
}

test "whatever fails, an edition that was issued is kept, and a retry doesn't issue another" {
  with_ship(cruise_form(), ship => {
    replies = simulate(() => tasks.map_index(2, key => print_with_key(ship, key)))
    for reply in replies {
      if reply.end is not :status(201) { continue }
      expect anonymous().get("{ship.voyage}/editions/2027-03-03/{reply.int_at("edition")}").body
        == reply.body
    }

    expect tasks.map_index(2, key => print_with_key(ship, key).int_at("edition")).sorted() == [1, 2]
    expect anonymous().get("{ship.voyage}/editions").int_at("editions.size") == 2
  })
}

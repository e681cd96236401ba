import tasks
import server/scenarios { anonymous }
import ./samples
import ./scenes { hire, signed_in, with_server, with_ship }

with scenarios

test "the manager adds and removes crew, and nobody else does" {
  with_server(() => {
    manager = signed_in("mia")
    id = hire(manager, "otto", "officer").text_at("id")
    officer = signed_in("otto")
    expect manager.get("/crew").int_at("crew.size") == 2
    expect hire(officer, "sam", "staff").status() == 403
    expect hire(anonymous(), "sam", "staff").status() == 401

    expect manager.delete("/crew/{id}").status() == 204
    expect officer.get("/crew").status() == 401
    expect manager.delete("/crew/{id}").status() == 404
  })
}

test "a new password replaces the one that the manager chose" {
  with_server(() => {
    _ = hire(signed_in("mia"), "sam", "staff")
    change = `{"password":"sam password","new_password":"only-sam-knows"}`
    expect signed_in("sam").post("/password", change).status() == 200
    expect anonymous().post("/login", "name=sam&password=sam+password", :form).status() == 401
    expect anonymous().post("/login", "name=sam&password=only-sam-knows", :form).status() == 200
  })
}

test "a manager remains, even if two remove each other at once" {
  with_server(() => {
    mia = signed_in("mia")
    mia_id = mia.get("/crew").text_at("crew.0.id")
    expect mia.delete("/crew/{mia_id}").status() == 409

    max_id = hire(mia, "max", "manager").text_at("id")
    removals = [(mia, max_id), (signed_in("max"), mia_id)]
    statuses = simulate(only: [], () => tasks.map_index(2, i => {
      removals[i].0.delete("/crew/{removals[i].1}").status()
    }))

    expect statuses.count(status => status == 204) == 1
  })
}

test "logging out ends just that session" {
  with_ship(samples.readme_form(), ship => {
    other_session = signed_in("sam")
    expect ship.staff.post("/logout", "").status() == 204
    expect ship.staff.get("{ship.voyage}/offers").status() == 401
    expect other_session.get("{ship.voyage}/offers").status() == 200
  })
}

// These tests run the real server on a simulated network, disk and clock.
import server/scenarios { anonymous }

test "a new server has no voyages" with scenarios {
  scenarios.run(main, () => {
    expect anonymous().get("/voyages").int_at("voyages.size") == 0
  })
}

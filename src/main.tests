// Tests that cover every route, on a simulated network, disk and clock.
import server/access_test { Customer }
import server/request_search
import server/scenarios { anonymous }
import server/two_worlds
import ./clients { logged_in, meeting_json, new_interpreter, new_organizer, with_server }

fn set_up_customer(name: Str) -> Customer {
  (owner, spare) = (new_organizer(name), logged_in(name))
  _ = owner.post("/meetings", meeting_json(60, title: "{name}'s claim"))
  interpreter = new_interpreter("{name}-ida", "de>fr fr>de")
  Customer {
    people: [owner, interpreter],
    staff: [logged_in("boss")],
    staff_only: ["/members/*"],
    leavers: [(spare, spare.new_request("POST", "/logout", ""))],
  }
}

test "each route keeps organizers apart" with scenarios {
  set_time_limit(5m)
  access_test.run(with_server, set_up_customer)
}

// This fails if a generated request breaks a rule in state.stet, causes a panic or gets a 500.
test "no sequence of requests breaks a rule" (seed: request_search.Seed) with scenarios {
  request_search.run(with_server, seed, set_up_customer)
}

// Ann makes her meeting in only one of two worlds, and the others have to see the same in both.
test "nobody else can tell that Ann has a meeting" with scenarios {
  two_worlds.run(with_server, worlds => {
    (ann, bo) = (set_up_customer("ann").people[0], set_up_customer("bo").people[0])
    _ = worlds.secretly(
      owner: ann,
      outsiders: [bo, anonymous()],
      () => ann.post("/meetings", meeting_json(30)),
    )
  })
}

// Tests that cover every route, on a simulated network, disk and clock.
import json
import server/access_test { Customer }
import server/request_search
import server/scenarios { anonymous }
import server/two_worlds
import ./clients {
  at, book_at, both_ways, end_at, give_roles, logged_in, meeting_json, new_interpreter,
  new_organizer, profile_json, sign_up, with_server, withdraw,
}

// Eva interprets for every organizer, so she belongs to none of them.
fn with_eva(scene: fn()) {
  with_server(() => {
    _ = new_interpreter("eva", both_ways)
    scene()
  })
}

fn set_up_customer(name: Str) -> Customer {
  // The password stays the same, so that the request can be sent again.
  change =
    json.object().put("old_password", "{name} password").put("new_password", "{name} password")
  expect new_organizer(name).put("/me/password", change.finish()).status() == 200

  (owner, spare) = (logged_in(name), logged_in(name))
  id = owner.post("/meetings", meeting_json(45, title: "{name}'s claim")).text_at("id")
  (start, end) = if name == access_test.names[0] {
    (at("09:00"), at("10:00"))
  } else {
    (at("12:00"), at("13:00"))
  }

  // Each customer's own interpreter is free for just that customer's meeting.
  interpreter = new_interpreter("{name}-ida", "it>rm rm>it", 60, [(start, end)])
  talk = meeting_json(
    60,
    `[{"name":"Ada","speaks":["it"]},{"name":"Gian","speaks":["rm"]}]`,
    "{name}'s talk",
  )
  talk_path = "/meetings/{owner.post("/meetings", talk).text_at("id")}"
  expect book_at(owner, talk_path, start).status() == 200

  // The talk is called off and booked again, so that its organizer has a notice too.
  withdraw(interpreter)
  profile = profile_json("{name}-ida", "it>rm rm>it", 60, [(start, end)])
  expect interpreter.put("/interpreter", profile).status() == 200
  expect book_at(owner, talk_path, start).status() == 200

  expect owner.get("/meetings/{id}/plan?start={start}").status() == 200
  expect owner.get("/meetings/{id}/times?from={at("08:00")}&until={at("18:00")}").status() == 200
  expect book_at(owner, "/meetings/{id}", start).status() == 200
  expect end_at(owner, "/meetings/{id}", end).status() == 200
  Customer {
    people: [owner, interpreter],
    staff: [logged_in("boss"), logged_in("eva")],
    staff_only: ["/members/*"],
    leavers: [(spare, spare.new_request("POST", "/logout", ""))],
  }
}

test "each route keeps organizers apart" with scenarios {
  set_time_limit(5m)
  access_test.run(with_eva, set_up_customer)
}

// This fails if a generated request breaks a rule in rules.stet, causes a panic or gets a 500.
test "no sequence of requests breaks a rule" (seed: request_search.Seed) with scenarios {
  set_time_limit(5m)
  request_search.run(with_eva, seed, set_up_customer)
}

// Ann makes her meeting in only one of two worlds, and the others have to see the same in both.
// Every word of the scene is tried in every input of each read, so the scene has to be short.
test "nobody else can tell that Ann has a meeting" with scenarios {
  set_time_limit(5m)
  two_worlds.run(with_server, worlds => {
    (ann, bo) = (new_organizer("ann"), sign_up("bo"))
    give_roles("bo", organizer: true, interpreter: true)
    _ = worlds.secretly(
      owner: ann,
      outsiders: [bo, anonymous()],
      () => ann.post("/meetings", meeting_json(30)),
    )
  })
}

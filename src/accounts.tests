import tasks
import server/scenarios { Reply, TestClient, anonymous, as_user, day, kill, start, wait }
import ./clients {
  booked_at, both_ways, give_roles, logged_in, meeting_json, new_interpreter, new_organizer,
  sign_up, team_of, with_server,
}

test "a member can only organize while an administrator lets them" with scenarios {
  with_server(() => {
    (ann, both) = (sign_up("ann"), `{"organizer":true,"interpreter":true}`)
    expect ann.post("/meetings", meeting_json(60)).text_at("error") == "not_organizer"
    expect ann.put("/members/ann/roles", both).status() == 403
    expect logged_in("boss").put("/members/nobody/roles", both).status() == 404

    give_roles("ann", organizer: true)
    id = ann.post("/meetings", meeting_json(60)).text_at("id")
    give_roles("ann", interpreter: true)
    expect ann.get("/meetings/{id}").status() == 403
  })
}

test "an old session needs the password to delete the account" with scenarios {
  with_server(() => {
    ann = sign_up("ann")
    wait(day)
    expect ann.delete("/me").status() == 403
    expect ann.call("DELETE", "/me", `{"password":"ann password"}`).status() == 204
  })
}

test "a member whose name is an email address can be given a role, and lose it" with scenarios {
  with_server(() => {
    ann = sign_up("ann@example.ch")
    give_roles("ann@example.ch", organizer: true)
    expect ann.get("/meetings").status() == 200
    give_roles("ann@example.ch")
    expect ann.get("/meetings").status() == 403
  })
}

fn put_password(member: TestClient, old_password: Str, new_password: Str) -> Reply {
  form = json.object().put("old_password", old_password).put("new_password", new_password)
  member.put("/me/password", form.finish())
}

fn try_login(name: Str, password: Str) -> Reply {
  anonymous().post("/login", json.object().put("name", name).put("password", password).finish())
}

fn is_signed_out(member: TestClient) -> Bool { member.get("/meetings").status() == 401 }

test "a new password ends the old one and every old token, and keeps the rest" with scenarios {
  with_server(() => {
    ida = new_interpreter("ida", both_ways)
    (ann, other) = (new_organizer("ann"), logged_in("ann"))
    meeting = booked_at(ann, "09:00")
    shown = ann.get(meeting).body

    wrong = put_password(ann, "a wrong guess", "a better secret")
    expect wrong.status() == 403 and wrong.text_at("error") == "bad_password"
    expect ann.get(meeting).body == shown and other.get(meeting).body == shown

    changed = put_password(ann, "ann password", "a better secret")
    expect changed.status() == 200 and is_signed_out(ann) and is_signed_out(other)
    expect as_user("ann").with_login(changed).get(meeting).body == shown

    // Nobody else was signed out, and an interpreter keeps their profile and their bookings.
    (profile, agenda) = (ida.get("/interpreter").body, ida.get("/interpreter/bookings").body)
    new_ida = as_user("ida").with_login(put_password(ida, "ida password", "another secret"))
    expect new_ida.get("/interpreter").body == profile
    expect new_ida.get("/interpreter/bookings").body == agenda

    kill()
    start([])
    expect is_signed_out(ann) and is_signed_out(other)
    expect try_login("ann", "ann password").status() == 401
    expect as_user("ann").with_login(try_login("ann", "a better secret")).get(meeting).body == shown
  })
}

test "a wrong password is refused as on leaving, and a weak one as on joining" with scenarios {
  with_server(() => {
    ann = sign_up("ann")
    wait(day)
    expect put_password(ann, "a wrong guess", "a better secret").body
      == ann.call("DELETE", "/me", `{"password":"a wrong guess"}`).body

    for weak in ["", "short", "password", "x".repeat(4_097)] {
      form = json.object().put("name", "bo").put("password", weak).finish()
      refused = put_password(ann, "ann password", weak)
      expect refused.status() == 400
      expect refused.text_at("error") == anonymous().post("/join", form).text_at("error")
    }

    expect ann.put("/me/password", `{"new_password":"a better secret"}`).status() == 400
    expect put_password(anonymous(), "ann password", "a better secret").status() == 401

    // None of that changed it. A member needs no role, and may even keep the same password.
    expect put_password(ann, "ann password", "ann password").status() == 200 and is_signed_out(ann)
  })
}

test "a restart doesn't bring back the administrator's first password" with scenarios {
  with_server(() => {
    expect put_password(logged_in("boss"), "boss password", "a better secret").status() == 200
    kill()
    start([])
    expect try_login("boss", "boss password").status() == 401
    boss = as_user("boss").with_login(try_login("boss", "a better secret"))
    expect boss.put("/members/boss/roles", `{"organizer":true,"interpreter":false}`).status() == 200
  })
}

test "starting with another ADMIN_NAME replaces an administrator who has left" with scenarios {
  with_server(() => {
    (_, ann) = (new_interpreter("ida", both_ways), new_organizer("ann"))
    (meeting, jon) = (booked_at(ann, "09:00"), sign_up("jon"))
    expect logged_in("boss").delete("/me").status() == 204
    start([])
    expect try_login("boss", "boss password").status() == 401

    start(["ADMIN_NAME=chief", "ADMIN_PASSWORD=chief password"])
    roles = `{"organizer":false,"interpreter":true}`
    expect logged_in("chief").put("/members/jon/roles", roles).status() == 200
    expect jon.get("/interpreter/bookings").status() == 200
    expect ann.get(meeting).text_at("status") == "booked" and team_of(ann.get(meeting)) == ["ida"]
  })
}

test "a stranger who logs in while the password is changed doesn't stay in" with scenarios {
  with_server(() => {
    ann = new_organizer("ann")
    replies = simulate(only: [], () => tasks.map_index(3, i => {
      if i == 1 { return put_password(ann, "ann password", "a better secret") }
      try_login("ann", "ann password")
    }))

    expect replies[1].status() == 200
    for login in [replies[0], replies[2]] {
      expect login.status() == 401 or is_signed_out(as_user("stranger").with_login(login))
    }
  })
}

test "of two changes of password at once, just one counts" with scenarios {
  with_server(() => {
    sessions = [new_organizer("ann"), logged_in("ann")]
    replies = simulate(only: [], () => {
      tasks.map_index(2, i => put_password(sessions[i], "ann password", "a better secret {i}"))
    })

    expect replies.count(reply => reply.status() == 200) == 1
    for i, reply in replies {
      expect is_signed_out(sessions[i])
      expect (try_login("ann", "a better secret {i}").status() == 200) == (reply.status() == 200)
    }
  })
}

test "whatever fails, a change of password that was confirmed holds" with scenarios {
  set_time_limit(5m)
  with_server(() => {
    ann = new_organizer("ann")
    changed = simulate(() => put_password(ann, "ann password", "a better secret"))
    is_changed = try_login("ann", "a better secret").status() == 200
    expect is_changed or changed.end is not :status(200)
    expect is_signed_out(ann) == is_changed
    expect try_login("ann", "ann password").status() == if is_changed { 401 } else { 200 }
  })
}

import server/scenarios { day, wait }
import ./clients { logged_in, meeting_json, give_roles, sign_up, with_server }

test "a member can only organize while an administrator lets them" with scenarios {
  with_server(() => {
    (ann, both) = (sign_up("ann"), `{"organizer":true,"interpreter":true}`)
    expect ann.post("/meetings", meeting_json(60)).text_at("error") == "not_organizer"
    expect ann.put("/members/ann/roles", both).status() == 403
    expect logged_in("boss").put("/members/nobody/roles", both).status() == 404

    give_roles("ann", organizer: true)
    id = ann.post("/meetings", meeting_json(60)).text_at("id")
    give_roles("ann", interpreter: true)
    expect ann.get("/meetings/{id}").status() == 403
  })
}

test "an old session needs the password to delete the account" with scenarios {
  with_server(() => {
    ann = sign_up("ann")
    wait(day)
    expect ann.delete("/me").status() == 403
    expect ann.call("DELETE", "/me", `{"password":"ann password"}`).status() == 204
  })
}

test "a member whose name is an email address can be given a role, and lose it" with scenarios {
  with_server(() => {
    ann = sign_up("ann@example.ch")
    give_roles("ann@example.ch", organizer: true)
    expect ann.get("/meetings").status() == 200
    give_roles("ann@example.ch")
    expect ann.get("/meetings").status() == 403
  })
}

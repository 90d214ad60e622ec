import server/scenarios
import ./clients { at, give_roles, new_interpreter, new_organizer, profile_json, with_server }

with scenarios

test "availability is read in any zone, and shown joined and in UTC" {
  with_server(() => {
    ida = new_interpreter("ida", "de>fr")
    windows = [(at("10:00"), at("11:00")), ("2027-03-02T09:00:00+01:00", at("10:00"))]
    expect ida.put("/interpreter", profile_json("ida", "de>fr", 20, windows)).status() == 200

    shown = ida.get("/interpreter")
    expect shown.json_at("directions") == `[{"from":"de","to":"fr"}]`
    expect shown.int_at("max_turn_minutes") == 20
    expect shown.json_at("availability")
      == `[{"start":"2027-03-02T08:00:00Z","end":"2027-03-02T11:00:00Z"}]`
  })
}

test "a profile that makes no sense is refused" {
  with_server(() => {
    ida = new_interpreter("ida", "de>fr")
    for body in [
      profile_json("ida", "de>de"),
      profile_json("ida", "de>en"),
      profile_json("ida", "de>fr", 0),
      profile_json("ida", "de>fr", 30, [(at("10:00"), at("10:00"))]),
      profile_json("ida", "de>fr", 30, [(at("10:00"), "2027-03-02T11:00:30Z")]),
      profile_json("ida", "de>fr", 30, [(at("10:00"), "2027-03-02T11:00:00")]),
    ] {
      expect ida.put("/interpreter", body).status() == 400
    }
  })
}

test "a profile has at most 2,000 windows" {
  with_server(() => {
    ida = new_interpreter("ida", "de>fr")
    for (count, status) in [(2_000, 200), (2_001, 400)] {
      windows =
        List.filled_by(count, i => { ("{2030 + i}-03-04T08:00:00Z", "{2030 + i}-03-04T17:00:00Z") })

      expect ida.put("/interpreter", profile_json("ida", "de>fr", 60, windows)).status() == status
    }
  })
}

test "only an interpreter has a profile, and it goes with the role" {
  with_server(() => {
    refused = new_organizer("ann").put("/interpreter", profile_json("ann", "de>fr"))
    expect refused.status() == 403 and refused.text_at("error") == "not_interpreter"

    ida = new_interpreter("ida", "de>fr")
    give_roles("ida")
    expect ida.get("/interpreter").status() == 403
    give_roles("ida", interpreter: true)
    expect ida.get("/interpreter").status() == 404
  })
}

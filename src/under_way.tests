// What an interpreter's change of plans does to a meeting that has begun.
import tasks
import server/scenarios { TestClient, becomes_true, day, kill, move_clock, start }
import ./clients {
  at, booked_at, both_ways, end_at, give_roles, kinds_for, logged_in, meeting_json, never_available,
  new_interpreter, new_organizer, profile_json, with_server, withdraw,
}

with scenarios

fn max_from(time_of_day: Str, limit: Int) -> Text {
  profile_json("max", both_ways, limit, [(at(time_of_day), at("17:00"))])
}

test "whoever is interpreting need only be available from now, and their past minutes count" {
  with_server(() => {
    (max, ann) = (new_interpreter("max", both_ways, 90), new_organizer("ann"))
    meeting = booked_at(ann, "09:00")
    before = ann.get(meeting).body
    move_clock(24h + 1m)
    expect max.put("/interpreter" + each("", "?withdraw=true"), max_from("09:01", 90)).status()
      == 200
    expect ann.get(meeting).body == before
    expect kinds_for(max) == ["booked"] and kinds_for(ann).is_empty()

    expect end_at(ann, meeting, at("10:15")).json_at("turns")
      == `[{"start":"2027-03-02T09:00:00Z","end":"2027-03-02T10:15:00Z","crew":0}]`

    move_clock(39m)
    for profile in [max_from("09:01", 60), max_from("09:41", 90)] {
      refused = max.put("/interpreter", profile)
      expect refused.status() == 409 and refused.text_at("error") == "booked"
    }

    expect max.put("/interpreter?withdraw=true", max_from("09:41", 90)).status() == 200
    expect ann.get(meeting).text_at("status") == "called_off"
  })
}

test "a meeting that has begun is called off, though a colleague is free" {
  with_server(() => {
    (ida, ann) = (new_interpreter("ida", both_ways), new_organizer("ann"))
    meeting = booked_at(ann, "09:00")
    kim = new_interpreter("kim", both_ways)
    move_clock(24h + each(1m, 5m))
    withdraw(ida)
    expect ann.get(meeting).text_at("status") == "called_off" and kinds_for(kim).is_empty()

    // Editing and deleting it tell nobody anything more.
    expect ann.put(meeting, meeting_json(30)).status() == 200
    expect ann.delete(meeting).status() == 204
    expect kinds_for(ann) == ["called_off"] and kinds_for(ida) == ["released", "booked"]
  })
}

test "a meeting that's over stays booked, whatever its interpreter does" {
  with_server(() => {
    (ida, ann) = (new_interpreter("ida", both_ways), new_organizer("ann"))
    meeting = booked_at(ann, "10:00")
    move_clock(day * 2)
    expect ida.put("/interpreter", profile_json("ida", "it>rm")).status() == 200
    give_roles("ida")
    shown = ann.get(meeting)
    expect shown.text_at("status") == "booked" and not shown.contains("ida")
  })
}

data Shared { ann: TestClient, ida: TestClient, jon: TestClient, meeting: Text }

// Ida has the turn from 09:00, and Jon the one from 09:30.
fn shared_meeting(minutes: Int = 60) -> Shared {
  (ida, jon) = (new_interpreter("ida", both_ways, 30), new_interpreter("jon", both_ways, 30))
  ann = new_organizer("ann")
  meeting = booked_at(ann, "09:00", minutes)
  expect jon.get("/interpreter/bookings").text_at("bookings.0.turns.0.start") == at("09:30")
  Shared { ann, ida, jon, meeting }
}

test "whoever's last turn has ended may save any profile, and the meeting goes on" {
  with_server(() => {
    Shared { ann, ida, jon, meeting } = shared_meeting()
    before = ann.get(meeting).body
    profile = never_available(ida)
    move_clock(24h + 29m)
    expect ida.put("/interpreter", profile).text_at("error") == "booked"

    move_clock(1m)
    expect ida.put("/interpreter" + each("", "?withdraw=true"), profile).status() == 200
    expect ann.get(meeting).body == before
    kill()
    start([])
    expect ann.get(meeting).body == before

    refused = end_at(ann, meeting, at("10:10"))
    expect refused.status() == 409 and refused.text_at("error") == "no_team"
    expect kinds_for(ida) == ["booked"] and kinds_for(jon) == ["booked"]
    expect kinds_for(ann).is_empty()

    move_clock(15m)
    withdraw(jon)
    expect ann.get(meeting).text_at("status") == "called_off"
  })
}

test "whoever's last turn has ended may lose the role or leave, and just their name goes" {
  with_server(() => {
    Shared { ann, ida, jon, meeting } = shared_meeting()
    nameless = ann.get(meeting).body.replace(`,"name":"ida"`, "")
    agenda = jon.get("/interpreter/bookings").body
    move_clock(24h + 30m)
    leaves = each(true, false)
    if leaves { expect logged_in("ida").delete("/me").status() == 204 } else { give_roles("ida") }

    expect becomes_true(10s, () => ann.get(meeting).body == nameless)
    expect jon.get("/interpreter/bookings").body == agenda
    expect end_at(ann, meeting, at("10:10")).text_at("error") == "no_team"
    expect ann.put(meeting, meeting_json(60, title: "Appeal")).body
      == nameless.replace("Claim", "Appeal")
    expect kinds_for(jon) == ["booked"] and kinds_for(ann).is_empty()

    expect ann.delete("{meeting}/booking").status() == 204
    expect kinds_for(jon) == ["released", "booked"]
    if not leaves { expect kinds_for(ida) == ["released", "booked"] }
  })
}

test "whoever is between two turns, or has been given another by running over, is still needed" {
  with_server(() => {
    runs_over = each(true, false)
    Shared { ann, ida, jon: _, meeting } = shared_meeting(if runs_over { 60 } else { 90 })
    move_clock(24h + 45m)
    if runs_over { expect end_at(ann, meeting, at("10:01")).status() == 200 }

    // She has to be there from now, and not just from her next turn.
    from_ten = profile_json("ida", both_ways, 30, [(at("10:00"), at("17:00"))])
    expect ida.put("/interpreter", from_ten).text_at("error") == "booked"
    if each(true, false) { give_roles("ida") } else { withdraw(ida) }
    expect ann.get(meeting).text_at("status") == "called_off"
  })
}

test "running over needs whoever has finished to be able to do their whole part" {
  with_server(() => {
    Shared { ann, ida, jon: _, meeting } = shared_meeting()
    move_clock(24h + 45m)
    (directions, limit, from, until, status) = each(
      (both_ways, 30, "09:45", "10:10", 200),
      (both_ways, 30, "09:46", "10:10", 409),
      (both_ways, 30, "09:45", "10:09", 409),
      (both_ways, 29, "09:45", "10:10", 409),
      ("de>fr", 30, "09:45", "10:10", 409),
    )

    profile = profile_json("ida", directions, limit, [(at(from), at(until))])
    expect ida.put("/interpreter", profile).status() == 200
    expect end_at(ann, meeting, at("10:10")).status() == status
  })
}

test "of running over and a finished interpreter's going home, just one succeeds" {
  with_server(() => {
    Shared { ann, ida, jon: _, meeting } = shared_meeting()
    move_clock(24h + 45m)
    statuses = simulate(only: [], () => tasks.map_index(2, i => {
      if i == 0 { return end_at(ann, meeting, at("10:10")).status() }
      ida.put("/interpreter", never_available(ida)).status()
    }))

    expect statuses.sorted() == [200, 409] and ann.get(meeting).text_at("status") == "booked"
  })
}

// Her profile is deleted some time after the reply.
test "a meeting can't run over just after someone who has finished deletes their account" {
  with_server(() => {
    Shared { ann, ida: _, jon: _, meeting } = shared_meeting()
    move_clock(24h + 45m)
    ida = logged_in("ida")
    refused = simulate(only: [], () => {
      expect ida.delete("/me").status() == 204
      end_at(ann, meeting, at("10:10"))
    })

    expect becomes_true(10s, () => not ann.get(meeting).contains(`"ida"`))
    expect ann.get(meeting).text_at("status") == "booked"
    expect refused.status() == 409 and refused.text_at("error") == "no_team"
  })
}

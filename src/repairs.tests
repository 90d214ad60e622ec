// What an interpreter's dropping out does to a meeting that hasn't begun.
import tasks
import server/scenarios { TestClient, becomes_true, move_clock }
import ./clients {
  at, book_at, booked_at, both_ways, give_roles, kinds_for, logged_in, never_available,
  new_interpreter, new_meeting, new_organizer, profile_json, team_of, turns_in, with_server,
  withdraw,
}

with scenarios

// The booking as its organizer sees it, without this interpreter's name and id.
fn booking_around(name: Str, organizer: TestClient, meeting: Str) -> Text {
  shown = organizer.get(meeting)
  for i in 0..shown.int_at("booking.team.size") {
    if shown.text_at("booking.team.{i}.name") != name { continue }
    id = shown.text_at("booking.team.{i}.id")
    return shown.json_at("booking").replace(id, "").replace("\"{name}\"", "")
  }

  panic("they aren't in the team")
}

test "a profile can't be changed so that a booking no longer fits" {
  with_server(() => {
    (ida, ann) = (new_interpreter("ida", both_ways), new_organizer("ann"))
    _ = booked_at(ann, "10:00")
    for body in [
      profile_json("ida", "de>fr"),
      profile_json("ida", both_ways, 59),
      profile_json("ida", both_ways, 60, [(at("10:01"), at("12:00"))]),
    ] {
      expect ida.put("/interpreter", body).text_at("error") == "booked"
    }

    just_enough = profile_json("ida", both_ways, 60, [(at("10:00"), at("11:00"))])
    expect ida.put("/interpreter", just_enough).status() == 200
  })
}

test "stand-ins take over one part, the longest limit first, until nobody is left" {
  with_server(() => {
    (ida, jon) = (new_interpreter("ida", both_ways, 30), new_interpreter("jon", both_ways, 30))
    ann = new_organizer("ann")
    meeting = booked_at(ann, "09:00")
    rest = booking_around("ida", ann, meeting)
    (kim, lea) = (new_interpreter("kim", both_ways, 30), new_interpreter("lea", both_ways, 90))
    expect ida.put("/interpreter", never_available(ida)).text_at("error") == "booked"
    expect kinds_for(ida) == ["booked"] and kinds_for(ann).is_empty() and kinds_for(lea).is_empty()

    // Jon stays, though Lea could do it alone.
    withdraw(ida)
    expect booking_around("lea", ann, meeting) == rest
    expect kinds_for(ida) == ["released", "booked"] and kinds_for(lea) == ["booked"]
    expect kinds_for(jon) == ["booked"] and kinds_for(kim).is_empty()
    expect kinds_for(ann) == ["stand_in"]
    expect "/meetings/{ann.get("/notices").text_at("notices.0.meeting")}" == meeting

    expect lea.delete("/me").status() == 204
    expect becomes_true(10s, () => kinds_for(kim) == ["booked"])
    expect booking_around("kim", ann, meeting) == rest

    give_roles("kim")
    expect kinds_for(ann) == ["called_off", "stand_in", "stand_in"]
    for member in [jon, kim] { expect kinds_for(member) == ["released", "booked"] }
    expect ida.put("/interpreter", profile_json("ida", both_ways, 30)).status() == 200
    expect ann.get(meeting).text_at("status") == "called_off"
  })
}

test "with no colleague, a withdrawal calls off just the meetings that no longer fit" {
  with_server(() => {
    (ida, ann) = (new_interpreter("ida", both_ways), new_organizer("ann"))
    _ = booked_at(ann, "09:00")
    late = booked_at(ann, "14:00")
    mornings = profile_json("ida", both_ways, 60, [(at("08:00"), at("12:00"))])
    expect ida.put("/interpreter?withdraw=true", mornings).status() == 200

    listed = ann.get("/meetings")
    expect listed.text_at("meetings.0.status") == "booked"
    expect listed.text_at("meetings.1.status") == "called_off"
    expect listed.text_at("meetings.1.start") == at("14:00")
    expect not ann.get(late).contains("ida")

    expect book_at(ann, late, at("14:00")).text_at("error") == "no_team"
    _ = new_interpreter("eva", both_ways)
    expect book_at(ann, late, at("14:00")).text_at("team.0.name") == "eva"
    expect ann.get(late).text_at("status") == "booked"
  })
}

test "when an interpreter goes and no repair is possible, their partner is freed" {
  with_server(() => {
    (ida, _) = (new_interpreter("ida", both_ways), new_interpreter("eva", both_ways))
    ann = new_organizer("ann")
    long = new_meeting(ann, 120)
    expect book_at(ann, long, at("10:00")).int_at("team.size") == 2
    if each(true, false) { give_roles("ida") } else { expect ida.delete("/me").status() == 204 }

    expect becomes_true(10s, () => ann.get(long).text_at("status") == "called_off")
    expect book_at(ann, new_meeting(ann, 60), at("10:00")).text_at("team.0.name") == "eva"
  })
}

test "a booking that was called off can be canceled, and nobody is told" {
  with_server(() => {
    (ida, ann) = (new_interpreter("ida", both_ways), new_organizer("ann"))
    meeting = booked_at(ann, "09:00")
    withdraw(ida)
    shown = ann.get(meeting)
    expect shown.text_at("status") == "called_off" and shown.text_at("start") == at("09:00")
    expect not shown.body.contains(`"booking"`)

    for _ in 0..2 {
      expect ann.delete("{meeting}/booking").status() == 204
      canceled = ann.get(meeting)
      expect canceled.text_at("status") == "open" and not canceled.body.contains(`"start"`)
      expect kinds_for(ann) == ["called_off"] and kinds_for(ida) == ["released", "booked"]
    }
  })
}

test "a stand-in keeps their break and their other bookings" {
  with_server(() => {
    (ida, ann) = (new_interpreter("ida", both_ways), new_organizer("ann"))
    meetings = ["09:00", "11:00", "14:00"].map(start => booked_at(ann, start))
    _ = new_interpreter("kim", both_ways)
    short = booked_at(ann, "10:10", 30)
    afternoon = profile_json("ida", both_ways, 60, [(at("13:00"), at("17:00"))])
    expect ida.put("/interpreter?withdraw=true", afternoon).body == ida.get("/interpreter").body

    expect ann.get(meetings[0]).text_at("status") == "called_off"
    expect team_of(ann.get(meetings[1])) == ["kim"] and team_of(ann.get(short)) == ["kim"]
    expect team_of(ann.get(meetings[2])) == ["ida"]
  })
}

test "a stand-in's limit only has to allow the turn that they take" {
  with_server(() => {
    team = ["ida", "jon"].map(name => new_interpreter(name, both_ways, 30))
    ann = new_organizer("ann")
    _ = (booked_at(ann, "09:00", 41), new_interpreter("kim", both_ways, 20))
    for member in team {
      turn = member.get("/interpreter/bookings").text_at("bookings.0.turns.0.start")
      if turn == at("09:21") { withdraw(member) }
    }

    expect kinds_for(ann) == ["stand_in"]
  })
}

test "a booking is repaired in its first minute, by the first of two equals" {
  with_server(() => {
    (ida, ann) = (new_interpreter("ida", both_ways), new_organizer("ann"))
    meeting = booked_at(ann, "09:00")
    for name in ["kim", "lea"] { _ = new_interpreter(name, both_ways) }
    move_clock(24h)
    withdraw(ida)
    expect team_of(ann.get(meeting)) == ["kim"]
  })
}

test "with no stand-in, the turns are planned again for a shorter limit" {
  with_server(() => {
    (ida, jon) = (new_interpreter("ida", both_ways, 30), new_interpreter("jon", both_ways, 30))
    ann = new_organizer("ann")
    meeting = booked_at(ann, "09:00", 40)
    (rest, kim) = (booking_around("ida", ann, meeting), new_interpreter("kim", both_ways, 20))
    withdraw(ida)
    expect booking_around("kim", ann, meeting) == rest

    _ = new_interpreter("lea", both_ways, 15)
    withdraw(kim)
    shown = ann.get(meeting)
    expect team_of(shown) == ["jon", "lea"]
    expect turns_in(shown.json_at("booking")) == "09:00 A 09:14 B 09:28 A 09:40"
    expect kinds_for(ann) == ["replanned", "stand_in"] and kinds_for(jon) == ["changed", "booked"]
    expect jon.get("/notices").text_at("notices.0.old_start") == at("09:00")
  })
}

test "a repair can bring in a relay, and do away with one" {
  with_server(() => {
    (ida, ann) = (new_interpreter("ida", "rm>fr"), new_organizer("ann"))
    people = `[{"name":"Gian","speaks":["rm"]},{"name":"Mia","speaks":[],"understands":["fr"]}]`
    meeting = booked_at(ann, "09:00", 60, people)
    (jon, kim) = (new_interpreter("jon", "rm>de"), new_interpreter("kim", "de>fr"))
    lea = new_interpreter("lea", "fr>rm")
    withdraw(ida)
    expect team_of(ann.get(meeting)) == ["jon", "kim"] and kinds_for(ann) == ["replanned"]

    expect lea.put("/interpreter", profile_json("lea", "fr>rm rm>fr")).status() == 200
    withdraw(jon)
    expect team_of(ann.get(meeting)) == ["lea"] and kinds_for(kim) == ["released", "booked"]
  })
}

test "a partner who can do it alone does, and no outsider is brought in" {
  with_server(() => {
    (ida, jon) = (new_interpreter("ida", "de>fr"), new_interpreter("jon", "fr>de"))
    ann = new_organizer("ann")
    meeting = booked_at(ann, "09:00")
    for name in ["kim", "lea"] { _ = new_interpreter(name, both_ways, 30) }
    expect jon.put("/interpreter", profile_json("jon", both_ways)).status() == 200
    withdraw(ida)
    expect team_of(ann.get(meeting)) == ["jon"] and kinds_for(jon) == ["changed", "booked"]
  })
}

fn lower_limit(ida: TestClient, limit: Int) {
  profile = profile_json("ida", both_ways, limit)
  expect ida.put("/interpreter?withdraw=true", profile).status() == 200
}

test "whoever withdraws is given a smaller part if the meeting can't go on without them" {
  with_server(() => {
    (ida, ann) = (new_interpreter("ida", both_ways), new_organizer("ann"))
    (meeting, jon) = (booked_at(ann, "09:00"), new_interpreter("jon", both_ways, 30))
    refused = ida.put("/interpreter", profile_json("ida", both_ways, 30))
    expect refused.status() == 409 and refused.text_at("error") == "booked"
    expect refused.text_at("message")
      == "That doesn't fit a meeting that you're booked for. Add ?withdraw=true to save it anyway. "
        + "The meeting is then repaired, or called off if it can't be."

    lower_limit(ida, 30)
    expect kinds_for(ann) == ["replanned"]
    expect team_of(ann.get(meeting)) == ["ida", "jon"]
    expect turns_in(ann.get(meeting).json_at("booking")) == "09:00 A 09:30 B 10:00"
    expect kinds_for(ida) == ["changed", "booked"] and kinds_for(jon) == ["booked"]

    // With no time, no role or no account, she isn't brought back.
    match each("withdraws", "loses her role", "leaves") {
      "withdraws" => withdraw(ida)
      "loses her role" => give_roles("ida")
      else => expect ida.delete("/me").status() == 204
    }

    expect becomes_true(10s, () => ann.get(meeting).text_at("status") == "called_off")
  })
}

test "a lower limit shortens the team's turns, until someone can stand in" {
  with_server(() => {
    (ida, jon) = (new_interpreter("ida", both_ways, 30), new_interpreter("jon", both_ways, 30))
    ann = new_organizer("ann")
    meeting = booked_at(ann, "09:00")
    lower_limit(ida, 20)
    expect kinds_for(ann) == ["replanned"] and team_of(ann.get(meeting)) == ["ida", "jon"]
    expect turns_in(ann.get(meeting).json_at("booking")) == "09:00 A 09:20 B 09:40 A 10:00"
    for member in [ida, jon] { expect kinds_for(member) == ["changed", "booked"] }

    (rest, kim) = (booking_around("ida", ann, meeting), new_interpreter("kim", both_ways, 30))
    lower_limit(ida, 10)
    expect booking_around("kim", ann, meeting) == rest
    expect kinds_for(ida) == ["released", "changed", "booked"] and kinds_for(kim) == ["booked"]
    expect kinds_for(ann) == ["stand_in", "replanned"] and kinds_for(jon) == ["changed", "booked"]
  })
}

test "whoever withdraws is let go if the others can serve, even in shorter turns" {
  with_server(() => {
    (ida, _) = (new_interpreter("ida", both_ways, 30), new_interpreter("jon", both_ways, 30))
    ann = new_organizer("ann")
    (meeting, _) = (booked_at(ann, "09:00"), new_interpreter("kim", both_ways, 15))
    lower_limit(ida, 20)
    expect team_of(ann.get(meeting)) == ["jon", "kim"] and kinds_for(ida) == ["released", "booked"]
    expect turns_in(ann.get(meeting).json_at("booking")) == "09:00 A 09:15 B 09:30 A 09:45 B 10:00"
  })
}

test "whoever gives up one direction keeps the other, if nobody else has it" {
  with_server(() => {
    (ida, ann) = (new_interpreter("ida", both_ways), new_organizer("ann"))
    (meeting, _) = (booked_at(ann, "09:00"), new_interpreter("jon", "fr>de"))
    expect ida.put("/interpreter?withdraw=true", profile_json("ida", "de>fr")).status() == 200
    expect kinds_for(ann) == ["replanned"] and kinds_for(ida) == ["changed", "booked"]
    expect team_of(ann.get(meeting)) == ["ida", "jon"]
  })
}

// A new booking would have Kim in place of Lea, whose limit is shorter.
test "a repair that needs whoever withdrew tries the booked team first" {
  with_server(() => {
    (ida, _) = (new_interpreter("ida", "de>fr"), new_interpreter("lea", "fr>de", 30))
    (_, ann) = (new_interpreter("jon", both_ways, 20), new_organizer("ann"))
    (meeting, kim) = (booked_at(ann, "09:00"), new_interpreter("kim", "fr>de", 45))
    expect team_of(ann.get(meeting)) == ["ida", "jon", "lea"]
    expect ida.put("/interpreter?withdraw=true", profile_json("ida", "de>fr", 30)).status() == 200
    expect kinds_for(ann) == ["replanned"] and kinds_for(kim).is_empty()
    expect team_of(ann.get(meeting)) == ["ida", "jon", "lea"]
  })
}

test "the team of a departing member's own meeting stands in for them, after its break" {
  with_server(() => {
    (ida, ann) = (new_interpreter("ida", both_ways), new_organizer("ann"))
    give_roles("ida", organizer: true, interpreter: true)
    (start, outcome) = each(("09:44", "called_off"), ("09:45", "stand_in"))
    _ = booked_at(ann, start)
    _ = (new_interpreter("kim", both_ways), booked_at(ida, "09:00"))

    move_clock(24h + 30m)
    if each(true, false) {
      give_roles("ida")
    } else {
      expect logged_in("ida").delete("/me").status() == 204
    }

    expect becomes_true(10s, () => kinds_for(ann) == [outcome])
  })
}

test "an organizer who drops out of their own meeting is told once in each role" {
  with_server(() => {
    ida = new_interpreter("ida", both_ways)
    give_roles("ida", organizer: true, interpreter: true)
    (_, kim) = (booked_at(ida, "09:00"), new_interpreter("kim", both_ways))
    if each(true, false) {
      withdraw(ida)
      expect kinds_for(ida).sorted() == ["booked", "released", "stand_in"]
      expect kinds_for(kim) == ["booked"]
    } else {
      give_roles("ida")
      expect kinds_for(ida).sorted() == ["booked", "called_off", "released"]
      expect kinds_for(kim).is_empty()
    }
  })
}

test "when two withdrawals and a booking race, just one gets the last colleague" {
  with_server(() => {
    team = ["ida", "jon"].map(name => new_interpreter(name, both_ways))
    ann = new_organizer("ann")
    meetings = [booked_at(ann, "09:00"), booked_at(ann, "09:00"), new_meeting(ann, 60)]
    kim = new_interpreter("kim", both_ways)
    _ = simulate(only: [], () => tasks.map_index(3, i => {
      if i < 2 { withdraw(team[i]) } else { _ = book_at(ann, meetings[2], at("09:00")) }
    }))

    statuses = meetings.map(meeting => ann.get(meeting).text_at("status"))
    expect statuses.count(status => status == "booked") == 1 and kinds_for(kim) == ["booked"]
    expect kinds_for(ann).sorted()
      == statuses[..2].map(status => status.replace("booked", "stand_in")).sorted()
    for member in team { expect kinds_for(member) == ["released", "booked"] }
  })
}

test "whatever fails, a repair is saved with all of its notices or not at all" {
  set_time_limit(5m)
  with_server(() => {
    (ida, ann) = (new_interpreter("ida", both_ways), new_organizer("ann"))
    (meeting, kim) = (booked_at(ann, "09:00"), new_interpreter("kim", both_ways))
    reply = simulate(() => ida.put("/interpreter?withdraw=true", never_available(ida)))
    if team_of(ann.get(meeting)) == ["ida"] {
      expect reply.end is not :status(200) and kinds_for(ida) == ["booked"]
      expect kinds_for(ann).is_empty() and kinds_for(kim).is_empty()
    }

    // A retry tells nobody twice.
    withdraw(ida)
    expect team_of(ann.get(meeting)) == ["kim"] and kinds_for(ida) == ["released", "booked"]
    expect kinds_for(ann) == ["stand_in"] and kinds_for(kim) == ["booked"]
  })
}

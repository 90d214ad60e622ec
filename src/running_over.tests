// What moving a meeting's end does to its booking.
import tasks
import server/scenarios { TestClient, anonymous, kill, move_clock, start }
import ./clients {
  at, book_at, booked_at, both_ways, end_at, kinds_for, meeting_json, new_interpreter, new_meeting,
  new_organizer, profile_json, team_of, turns_in, urs_and_bilingual_zoe, with_server, withdraw,
}

with scenarios

// Also checks that the meeting and its booking are as they were.
fn refusal(organizer: TestClient, meeting: Str, end: Str) -> Text {
  before = organizer.get(meeting).body
  reply = end_at(organizer, meeting, end)
  expect organizer.get(meeting).body == before
  "{reply.status()} {reply.text_at(if reply.status() == 400 { "field" } else { "error" })}"
}

test "a single turn runs to the new end, and holds its interpreter until then" {
  with_server(() => {
    (ida, ann) = (new_interpreter("ida", both_ways, 90), new_organizer("ann"))
    meeting = booked_at(ann, "09:00")
    longer = end_at(ann, meeting, at("10:15"))
    times = `"start":"2027-03-02T09:00:00Z","end":"2027-03-02T10:15:00Z"`
    expect longer.status() == 200 and longer.json_at("turns") == "[\{{times},\"crew\":0}]"
    expect ann.get(meeting).int_at("minutes") == 75

    agenda = ida.get("/interpreter/bookings")
    expect agenda.int_at("bookings.0.turns.size") == 1
    expect agenda.json_at("bookings.0.turns.0").contains(times)
    expect ida.get("/notices").json_at("notices.0")
      == `{"number":2,"at":"2027-03-01T09:00:00Z","kind":"changed","title":"Claim",`
        + times
        + `,"old_start":"2027-03-02T09:00:00Z"}`

    again = end_at(ann, meeting, each(at("10:15"), "2027-03-02T11:15:00+01:00"))
    expect again.status() == 200 and again.body == longer.body
    expect kinds_for(ida) == ["changed", "booked"] and kinds_for(ann).is_empty()

    kill()
    start([])
    expect ann.get(meeting).json_at("booking") == longer.body
    second = new_meeting(ann, 60)
    expect book_at(ann, second, at("10:29")).text_at("error") == "no_team"
    expect book_at(ann, second, at("10:30")).status() == 200
  })
}

test "two crews go on at the length of their first turn, though a colleague could do it alone" {
  with_server(() => {
    pair = ["ida", "jon"].map(name => new_interpreter(name, both_ways, 30))
    ann = new_organizer("ann")
    meeting = new_meeting(ann, 70)
    booked = book_at(ann, meeting, at("09:00"))
    kim = new_interpreter("kim", both_ways, 120)
    longer = end_at(ann, meeting, at("10:45"))
    expect turns_in(booked.body) == "09:00 A 09:24 B 09:48 A 10:10"
      and turns_in(longer.body) == "09:00 A 09:24 B 09:48 A 10:12 B 10:36 A 10:45"
    for field in ["start", "team", "speakers", "crews"] {
      expect longer.json_at(field) == booked.json_at(field)
    }

    for member in pair { expect kinds_for(member) == ["changed", "booked"] }
    expect kinds_for(kim).is_empty()
  })
}

test "an interpreter keeps the break before their next meeting, and nobody is brought in" {
  with_server(() => {
    (ida, ann) = (new_interpreter("ida", both_ways, 90), new_organizer("ann"))
    (first, second) = (booked_at(ann, "09:00"), booked_at(ann, "10:30"))
    next = ann.get(second).body
    kim = new_interpreter("kim", both_ways, 90)
    expect refusal(ann, first, at("10:16")) == "409 no_team"
    expect kinds_for(ida) == ["booked", "booked"]
    for member in [ann, kim] { expect kinds_for(member).is_empty() }

    expect end_at(ann, first, at("10:15")).status() == 200 and ann.get(second).body == next
  })
}

test "an interpreter stays only while they're available, and a stand-in takes the longer part" {
  with_server(() => {
    ida = new_interpreter("ida", both_ways, 90, [(at("08:00"), at("10:10"))])
    ann = new_organizer("ann")
    meeting = booked_at(ann, "09:00")
    expect refusal(ann, meeting, at("10:11")) == "409 no_team"
    longer = end_at(ann, meeting, at("10:10"))
    expect turns_in(longer.body) == "09:00 A 10:10"

    _ = new_interpreter("kim", both_ways, 90)
    withdraw(ida)
    shown = ann.get(meeting)
    expect team_of(shown) == ["kim"] and shown.json_at("booking.turns") == longer.json_at("turns")
    expect kinds_for(ann) == ["stand_in"]
  })
}

test "a meeting with no team can grow to 24 hours, and can't shrink" {
  with_server(() => {
    (ida, ann) = (new_interpreter("ida", both_ways), new_organizer("ann"))
    meeting = booked_at(ann, "09:00", 60, urs_and_bilingual_zoe)
    for end in [at("09:59"), at("09:00"), at("08:00"), "2027-03-03T09:01:00Z"] {
      expect refusal(ann, meeting, end) == "400 end"
    }

    for end in ["2027-03-02T10:15:30Z", "soon"] { expect refusal(ann, meeting, end) == "400 end" }

    longest = end_at(ann, meeting, "2027-03-03T09:00:00Z")
    for list in ["team", "crews", "turns"] { expect longest.json_at(list) == "[]" }
    expect ann.get(meeting).int_at("minutes") == 1_440
    for member in [ann, ida] { expect kinds_for(member).is_empty() }
  })
}

test "only a booked meeting can run over, and only for its organizer" {
  with_server(() => {
    (ida, ann) = (new_interpreter("ida", both_ways, 90), new_organizer("ann"))
    meeting = new_meeting(ann, 60)
    expect refusal(ann, meeting, at("10:15")) == "409 not_booked"

    expect book_at(ann, meeting, at("09:00")).status() == 200
    for (caller, status) in [(new_organizer("bea"), 404), (ida, 403), (anonymous(), 401)] {
      expect end_at(caller, meeting, at("10:15")).status() == status
    }

    // That it's called off comes first, whatever the clock and the end are.
    withdraw(ida)
    move_clock(each(0h, 26h))
    for end in ["10:15", "10:00", "09:59"] {
      expect refusal(ann, meeting, at(end)) == "409 not_booked"
    }
  })
}

test "a meeting that's under way can run over again and again, until it has ended" {
  with_server(() => {
    pair = ["ida", "jon"].map(name => new_interpreter(name, both_ways, 30))
    ann = new_organizer("ann")
    meeting = new_meeting(ann, 60)
    booked = book_at(ann, meeting, at("09:00"))
    move_clock(24h + 50m)
    longer = end_at(ann, meeting, at("10:20"))
    expect turns_in(longer.body) == "09:00 A 09:30 B 10:00 A 10:20"
      and longer.json_at("crews") == booked.json_at("crews")

    move_clock(29m)
    expect turns_in(end_at(ann, meeting, at("10:25")).body) == "09:00 A 09:30 B 10:00 A 10:25"

    move_clock(6m)
    for end in ["10:30", "10:25", "10:24", "23:00"] {
      expect refusal(ann, meeting, at(end)) == "409 in_the_past"
    }

    for member in pair { expect kinds_for(member) == ["changed", "changed", "booked"] }
  })
}

test "nobody who works throughout is kept past their limit, in one crew or in both" {
  with_server(() => {
    _ = new_interpreter("ida", "de>fr", 75)
    for name in ["jon", "kim"] { _ = new_interpreter(name, "fr>de", each(30, 90)) }

    ann = new_organizer("ann")
    meeting = booked_at(ann, "09:00")
    move_clock(each(0h, 24h + 59m))
    expect refusal(ann, meeting, at("10:16")) == "409 no_team"
    expect refusal(ann, meeting, "2027-03-03T09:01:00Z") == "400 end"
    expect end_at(ann, meeting, at("10:15")).status() == 200
  })
}

test "a shorter last turn isn't filled up past its interpreter's limit" {
  with_server(() => {
    pair = ["ida", "jon"].map(name => new_interpreter(name, both_ways, 30))
    ann = new_organizer("ann")
    meeting = new_meeting(ann, 41)
    expect turns_in(book_at(ann, meeting, at("09:00")).body) == "09:00 A 09:21 B 09:41"

    lower = profile_json("tired", both_ways, 20)
    expect pair.map(member => member.put("/interpreter", lower).status()).sorted() == [200, 409]
    expect refusal(ann, meeting, at("09:42")) == "409 no_team"
  })
}

test "a meeting that runs past midnight holds its interpreter on the next day too" {
  with_server(() => {
    _ = new_interpreter("ida", both_ways, 240, [(at("20:00"), "2027-03-03T06:00:00Z")])
    ann = new_organizer("ann")
    (first, second) = (booked_at(ann, "22:00"), new_meeting(ann, 60))
    expect end_at(ann, first, "2027-03-03T01:00:00Z").status() == 200
    expect book_at(ann, second, "2027-03-03T01:14:00Z").text_at("error") == "no_team"
    expect book_at(ann, second, "2027-03-03T01:15:00Z").status() == 200
    expect refusal(ann, first, "2027-03-03T01:01:00Z") == "409 no_team"
  })
}

test "an interpreter gets their break if a meeting is canceled in its extra time" {
  with_server(() => {
    (_, ann) = (new_interpreter("ida", both_ways, 90), new_organizer("ann"))
    meeting = booked_at(ann, "09:00")
    move_clock(24h + 50m)
    longer = end_at(ann, meeting, at("10:30"))

    move_clock(20m)
    expect ann.put(meeting, meeting_json(90, title: "Appeal")).json_at("booking") == longer.body
    expect ann.delete("{meeting}/booking").status() == 204
    expect book_at(ann, meeting, at("10:24")).text_at("error") == "no_team"
    expect turns_in(book_at(ann, meeting, at("10:25")).body) == "10:25 A 11:55"
  })
}

test "of running over and another request for the same time, just one succeeds" {
  with_server(() => {
    ida = new_interpreter("ida", both_ways, 90)
    (ann, bea) = (new_organizer("ann"), new_organizer("bea"))
    (first, second) = (booked_at(ann, "09:00"), new_meeting(bea, 60))
    until_ten = profile_json("ida", both_ways, 90, [(at("08:00"), at("10:00"))])
    move_clock(24h + 50m)
    statuses = simulate(only: [], () => tasks.map_index(3, i => match i {
      0 => end_at(ann, first, at("10:15")).status()
      1 => book_at(bea, second, at("10:15")).status()
      else => ida.put("/interpreter", until_ten).status()
    }))

    expect statuses.sorted() == [200, 409, 409]
    expect ann.get(first).int_at("minutes") == if statuses[0] == 200 { 75 } else { 60 }
  })
}

test "whatever fails, a new end is saved with its minutes and its notice, or not at all" {
  set_time_limit(5m)
  with_server(() => {
    (ida, ann) = (new_interpreter("ida", both_ways, 90), new_organizer("ann"))
    meeting = booked_at(ann, "09:00")
    before = ann.get(meeting).body
    reply = simulate(() => end_at(ann, meeting, at("10:15")))
    shown = ann.get(meeting)
    if shown.body == before {
      expect reply.end is not :status(200) and kinds_for(ida) == ["booked"]
    } else {
      expect shown.int_at("minutes") == 75 and shown.text_at("booking.end") == at("10:15")
      expect kinds_for(ida) == ["changed", "booked"]
    }

    expect turns_in(end_at(ann, meeting, at("10:15")).body) == "09:00 A 10:15"
    expect kinds_for(ida) == ["changed", "booked"]
  })
}

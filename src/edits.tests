// What an edit of a meeting does to its booking.
import server/scenarios { TestClient, move_clock }
import ./clients {
  at, book_at, booked_at, both_ways, end_at, kinds_for, meeting_json, new_interpreter, new_meeting,
  new_organizer, profile_json, team_of, urs, urs_and_zoe, with_server, withdraw, zoe,
}

with scenarios

const eva = `{"name":"Eva","speaks":["de"]}`

fn is_idle(interpreter: TestClient) -> Bool {
  interpreter.get("/interpreter/bookings").int_at("bookings.size") == 0
}

test "correcting a name keeps the booking, before the meeting, during it and after it" {
  with_server(() => {
    for name in ["ida", "jon"] { _ = new_interpreter(name, both_ways, 30) }

    ann = new_organizer("ann")
    meeting = new_meeting(ann, 60, urs_and_zoe.replace("Zoé", "Zoe"))
    booked = book_at(ann, meeting, at("09:00"))
    kim = new_interpreter("kim", both_ways, 90)
    move_clock(each(0h, 24h + 30m, 48h))
    edited = ann.put(meeting, meeting_json(60))
    expect edited.status() == 200 and team_of(edited) == ["ida", "jon"] and is_idle(kim)
    expect edited.json_at("booking") == booked.body.replace("Zoe", "Zoé")
  })
}

test "the team stays the same until an edit needs another, and an edit that has none is refused" {
  with_server(() => {
    _ = new_interpreter("ida", both_ways)
    ann = new_organizer("ann")
    meeting = new_meeting(ann, 60)
    booked = book_at(ann, meeting, at("10:00"))
    expect ann.put(meeting, meeting_json(90)).text_at("error") == "no_team"
    expect ann.get(meeting).int_at("minutes") == 60

    _ = new_interpreter("eva", "de>fr fr>de de>it", 90)
    expect book_at(ann, meeting, at("10:00")).body == booked.body
    expect ann.put(meeting, meeting_json(60, title: "Appeal")).json_at("booking") == booked.body
    expect ann.put(meeting, meeting_json(90)).text_at("booking.team.0.name") == "eva"
  })
}

test "an edit keeps the team while it can serve, and lets go of whoever is spare" {
  with_server(() => {
    pair = ["ida", "jon"].map(name => new_interpreter(name, both_ways, 30))
    ann = new_organizer("ann")
    meeting = booked_at(ann, "09:00")
    kim = new_interpreter("kim", both_ways, 90)

    three = "[{urs},{zoe},{eva}]"
    longer = ann.put(meeting, meeting_json(90, three))
    expect team_of(longer) == ["ida", "jon"] and longer.int_at("booking.turns.size") == 3
    expect longer.text_at("booking.turns.0.end") == at("09:30")

    shorter = ann.put(meeting, meeting_json(30, three))
    expect team_of(shorter).size == 1 and shorter.int_at("booking.turns.size") == 1
    expect pair.count(interpreter => is_idle(interpreter)) == 1 and is_idle(kim)

    // The one who's left can't do an hour alone.
    hour = ann.put(meeting, meeting_json(60, three))
    expect team_of(hour) == ["kim"] and hour.int_at("booking.turns.size") == 1

    lia = `{"name":"Lia","speaks":[],"understands":["it"]}`
    refused = ann.put(meeting, meeting_json(60, "[{urs},{zoe},{eva},{lia}]"))
    expect refused.status() == 409 and refused.text_at("error") == "no_team"
    expect ann.get(meeting).body == hour.body

    understood = ann.put(meeting, meeting_json(60, three.replace(`["fr"]`, `["fr","de"]`)))
    expect understood.text_at("status") == "booked" and team_of(understood).is_empty()
  })
}

test "an edit keeps a relay, and a move or a new booking plans from everyone" {
  with_server(() => {
    _ = (new_interpreter("ida", "rm>de"), new_interpreter("jon", "de>fr"))
    ann = new_organizer("ann")
    two = `{"name":"Gian","speaks":["rm"]},{"name":"Mia","speaks":[],"understands":["fr"]}`
    meeting = new_meeting(ann, 60, "[{two}]")
    expect book_at(ann, meeting, at("09:00")).int_at("team.size") == 2
    _ = new_interpreter("kim", "rm>fr")

    luc = `{"name":"Luc","speaks":[],"understands":["fr"]}`
    expect team_of(ann.put(meeting, meeting_json(60, "[{two},{luc}]"))) == ["ida", "jon"]

    start = each("09:00", "09:01")
    if start == "09:00" { expect ann.delete("{meeting}/booking").status() == 204 }
    expect book_at(ann, meeting, at(start)).status() == 200
    expect team_of(ann.get(meeting)) == ["kim"]
  })
}

test "once a meeting has begun, its length and its languages can't be edited" {
  with_server(() => {
    (_, ann) = (new_interpreter("ida", both_ways, 90), new_organizer("ann"))
    meeting = booked_at(ann, "09:00")
    move_clock(24h + 1m)
    for body in [
      meeting_json(61),
      meeting_json(60, "[{urs},{zoe},{eva}]"),
      meeting_json(60, "[{urs}]"),
      meeting_json(60, "[{zoe},{urs}]"),
      meeting_json(60, urs_and_zoe.replace(`["fr"]`, `["fr"],"understands":["it"]`)),
    ] {
      expect ann.put(meeting, body).text_at("error") == "in_the_past"
    }
  })
}

fn agenda_of(interpreter: TestClient) -> Text { interpreter.get("/interpreter/bookings").body }

test "an edit that needs the same channels leaves a stand-in's turn and their partner's alone" {
  with_server(() => {
    ida = new_interpreter("ida", both_ways, 30)
    jon = new_interpreter("jon", both_ways, 30)
    ann = new_organizer("ann")
    (meeting, kim) = (booked_at(ann, "09:00"), new_interpreter("kim", both_ways, 30))
    withdraw(ida)
    for (member, start) in [(kim, "09:00"), (jon, "09:30")] {
      expect member.get("/interpreter/bookings").text_at("bookings.0.turns.0.start") == at(start)
    }

    // It can still be edited in its first minute.
    move_clock(each(0h, 24h))
    agendas = [kim, jon].map(member => agenda_of(member))
    bilingual = `{"name":"Eva","speaks":["de"],"understands":["fr"]}`
    for people in ["[{zoe},{urs}]", "[{zoe},{urs},{bilingual}]"] {
      edited = ann.put(meeting, meeting_json(60, people))
      expect [kim, jon].map(member => agenda_of(member)) == agendas
      expect edited.json_at("booking.speakers.0") == `{"name":"Zoé","language":"fr"}`
      for member in [kim, jon] { expect kinds_for(member) == ["booked"] }
      expect kinds_for(ann) == ["stand_in"] and kinds_for(ida) == ["released", "booked"]
    }

    listener = `{"name":"Zoé","speaks":[],"understands":["fr"]}`
    edited = ann.put(meeting, meeting_json(60, "[{listener},{urs},{bilingual}]"))
    expect team_of(edited) == ["jon", "kim"] and edited.int_at("booking.crews.size") == 2
    for crew in 0..2 {
      channels = "booking.crews.{crew}.channels"
      expect edited.int_at("{channels}.size") == 1 and edited.text_at("{channels}.0.from") == "de"
      expect edited.text_at("{channels}.0.to") == "fr"
      expect edited.json_at("{channels}.0.listeners") == `["Zoé"]`
    }
  })
}

test "an edit keeps turns that ran over, and a team that one of them could now replace" {
  with_server(() => {
    pair = ["ida", "jon"].map(name => new_interpreter(name, both_ways, 30))
    ann = new_organizer("ann")
    meeting = booked_at(ann, "09:00", 40)
    longer = end_at(ann, meeting, at("10:00"))
    if each(false, true) {
      expect pair[0].put("/interpreter", profile_json("ida", both_ways, 90)).status() == 200
    }

    edited = ann.put(meeting, meeting_json(60, "[{urs},{zoe},{eva}]"))
    expect edited.json_at("booking.turns") == longer.json_at("turns")
    expect edited.json_at("booking.crews.0.channels.1.listeners") == `["Urs","Eva"]`
    for member in pair { expect kinds_for(member) == ["changed", "booked"] }
  })
}

test "an edit keeps a channel for as long as it spares a listener a relay" {
  with_server(() => {
    (ida, jon) = (new_interpreter("ida", "de>fr"), new_interpreter("jon", "de>it"))
    (kim, ann) = (new_interpreter("kim", "fr>rm"), new_organizer("ann"))
    mia = `{"name":"Mia","speaks":[],"understands":["fr"]}`
    gian = `{"name":"Gian","speaks":[],"understands":["rm"]}`
    lia = `{"name":"Lia","speaks":[],"understands":["it","rm"]}`
    meeting = booked_at(ann, "09:00", 60, "[{urs},{mia},{gian},{lia}]")
    expect team_of(ann.get(meeting)) == ["ida", "jon", "kim"]

    reversed = ann.put(meeting, meeting_json(60, "[{lia},{gian},{mia},{urs}]"))
    expect team_of(reversed) == ["ida", "jon", "kim"] and kinds_for(ann).is_empty()
    for member in [ida, jon, kim] { expect kinds_for(member) == ["booked"] }

    expect team_of(ann.put(meeting, meeting_json(60, "[{gian},{mia},{urs}]"))) == ["ida", "kim"]
    for member in [ida, kim] { expect kinds_for(member) == ["booked"] }
    expect kinds_for(jon) == ["released", "booked"]
  })
}

import server/scenarios { TestClient, move_clock }
import ./clients {
  at, book_at, booked_at, both_ways, new_interpreter, new_meeting, new_organizer, profile_json,
  team_of, urs, urs_and_bilingual_zoe, with_server, withdraw, zoe,
}

with scenarios

test "a plan names the speakers' languages, the relay, its listeners and the turns" {
  with_server(() => {
    _ = (new_interpreter("rita", "rm>de", 90), new_interpreter("ida", "de>it", 30))
    _ = new_interpreter("eva", "de>it", 45)
    ann = new_organizer("ann")
    people = `[{"name":"Gian","speaks":["rm"]},{"name":"Ada","speaks":[],"understands":["it"]}]`
    meeting = new_meeting(ann, 90, people)

    plan = ann.get("{meeting}/plan?start={at("09:00")}")
    expect plan.text_at("end") == at("10:30") and plan.int_at("team.size") == 3
    expect plan.json_at("speakers") == `[{"name":"Gian","language":"rm"}]`
    expect plan.text_at("team.0.name") == "rita"
    for crew in 0..2 {
      (first, second) = ("crews.{crew}.channels.0", "crews.{crew}.channels.1")
      expect plan.text_at("{first}.interpreter") == plan.text_at("team.0.id")
      expect plan.text_at("{first}.from") == "rm" and plan.text_at("{first}.to") == "de"
      expect plan.text_at("{second}.interpreter") == plan.text_at("team.{crew + 1}.id")
      expect plan.text_at("{second}.from") == "de" and plan.text_at("{second}.to") == "it"
      expect plan.text_at("{second}.floor") == "rm"
      expect plan.json_at("{first}.listeners") == "[]"
      expect plan.json_at("{second}.listeners") == `["Ada"]`
    }

    expect plan.int_at("turns.size") == 3
    expect plan.json_at("turns.1")
      == `{"start":"2027-03-02T09:30:00Z","end":"2027-03-02T10:00:00Z","crew":1}`
  })
}

test "links are missing for each of a speaker's languages, and a booking closes those of one" {
  with_server(() => {
    (_, ann) = (new_interpreter("ida", "it>de de>rm"), new_organizer("ann"))
    gian = `{"name":"Gian","speaks":["rm","it"]}`
    shown = ann.get(booked_at(ann, "09:00", 60, "[{gian},{urs}]"))
    expect shown.json_at("missing_links")
      == `[{"from":"de","into":["it","rm"],"listeners":["Gian"]},`
        + `{"from":"it","into":["de"],"listeners":["Urs"]},`
        + `{"from":"rm","into":["de"],"listeners":["Urs"]}]`

    expect shown.json_at("booking.speakers.0") == `{"name":"Gian","language":"it"}`
    expect shown.json_at("booking.crews.0.channels")
        .replace(shown.text_at("booking.team.0.id"), "ida")
      == `[{"floor":"de","from":"de","to":"rm","interpreter":"ida","listeners":["Gian"]},`
        + `{"floor":"it","from":"it","to":"de","interpreter":"ida","listeners":["Urs"]}]`
  })
}

test "there's no plan for the past, or when the interpreter isn't available" {
  with_server(() => {
    _ = new_interpreter("ida", both_ways)
    ann = new_organizer("ann")
    meeting = new_meeting(ann, 60)
    expect ann.get("{meeting}/plan?start={at("17:00")}").status() == 200
    expect ann.get("{meeting}/plan?start={at("17:01")}").text_at("error") == "no_team"
    expect ann.get("{meeting}/plan?start=2027-03-01T08:59:00Z").text_at("error") == "in_the_past"
    expect ann.get("{meeting}/plan?start=soon").status() == 400
  })
}

test "a booking holds its interpreter until it's moved, canceled or deleted" {
  with_server(() => {
    _ = new_interpreter("ida", both_ways)
    (ann, bo) = (new_organizer("ann"), new_organizer("bo"))
    (hers, his) = (new_meeting(ann, 60), new_meeting(bo, 60))
    booked = book_at(ann, hers, at("10:00"))
    expect ann.get(hers).json_at("booking") == booked.body
    for start in ["08:46", "10:00", "11:14"] {
      expect book_at(bo, his, at(start)).text_at("error") == "no_team"
    }

    for start in ["08:45", "11:15"] { expect book_at(bo, his, at(start)).status() == 200 }

    // A move that's refused leaves the booking, and one that overlaps its old time works.
    expect book_at(ann, hers, at("10:01")).status() == 409
    expect ann.get(hers).json_at("booking") == booked.body
    expect book_at(ann, hers, at("09:30")).status() == 200

    expect ann.delete("{hers}/booking").status() == 204
    expect book_at(bo, his, at("09:30")).status() == 200
    expect bo.delete(his).status() == 204
    expect book_at(ann, hers, at("09:30")).status() == 200
  })
}

test "people who understand each other get a booking with nobody in it" {
  with_server(() => {
    _ = new_interpreter("ida", both_ways)
    ann = new_organizer("ann")
    booked = book_at(ann, new_meeting(ann, 120, urs_and_bilingual_zoe), at("10:00"))
    for list in ["team", "crews", "turns"] { expect booked.json_at(list) == "[]" }
    expect booked.text_at("speakers.1.language") == "de"
  })
}

// Each range of starts, as in "09:00-10:30".
fn times_between(organizer: TestClient, meeting: Str, from: Str, until: Str) -> List<Text> {
  reply = organizer.get("{meeting}/times?from={from}&until={until}")
  List.filled_by(reply.int_at("times.size"), i => {
    ends = ["earliest_start", "latest_start"].map(name => reply.text_at("times.{i}.{name}"))
    "{ends[0][11..16]}-{ends[1][11..16]}"
  })
}

test "the possible times are those when a whole team is free" {
  with_server(() => {
    _ = new_interpreter("ida", "de>fr")
    _ = new_interpreter("eva", "fr>de", 60, [
      (at("07:00"), at("10:10")),
      (at("12:00"), at("17:00")),
    ])
    ann = new_organizer("ann")
    (first, second) = (new_meeting(ann, 60), new_meeting(ann, 30))
    expect times_between(ann, first, at("00:00"), at("16:30")) == ["08:00-09:10", "12:00-15:30"]

    // A booking is in the way of other meetings, but not of its own.
    expect book_at(ann, first, at("13:00")).status() == 200
    expect times_between(ann, second, at("11:00"), at("23:00")) == ["12:00-12:15", "14:15-16:30"]
    expect times_between(ann, first, at("11:00"), at("23:00")) == ["12:00-16:00"]
    expect times_between(ann, first, at("12:00"), at("12:59")).is_empty()
  })
}

test "no time is offered in the past, and a search has to have a sensible window" {
  with_server(() => {
    ann = new_organizer("ann")
    alone = new_meeting(ann, 60, "[{urs}]")
    expect times_between(ann, alone, "2027-02-01T00:00:00Z", "2027-03-01T12:00:00Z")
      == ["09:00-11:00"]
    for until in [at("09:00"), at("08:00"), "2027-04-02T09:01:00Z"] {
      expect ann.get("{alone}/times?from={at("09:00")}&until={until}").text_at("field") == "until"
    }
  })
}

test "an interpreter gets their break even if the meeting that they worked in is given up" {
  with_server(() => {
    (ida, ann) = (new_interpreter("ida", both_ways), new_organizer("ann"))
    (first, second) = (booked_at(ann, "10:00"), new_meeting(ann, 60))

    // It's the meeting's last minutes, or it has just ended.
    (minutes, next_minute, too_soon, rested) =
      each((55, "10:56", "11:09", "11:10"), (65, "11:06", "11:14", "11:15"))
    move_clock(25h + 1m * minutes)
    way = each("move", "cancel", "delete", "withdraw")
    if way == "cancel" { expect ann.delete("{first}/booking").status() == 204 }
    if way == "delete" { expect ann.delete(first).status() == 204 }
    if way == "withdraw" {
      later = profile_json("ida", both_ways, 60, [(at(next_minute), at("18:00"))])
      expect ida.put("/interpreter?withdraw=true", later).status() == 200
    }

    next = if way == "move" { first } else { second }
    expect book_at(ann, next, at(too_soon)).status() == 409
    expect times_between(ann, next, at("10:00"), at("13:00")) == ["{rested}-12:00"]
    expect book_at(ann, next, at(rested)).status() == 200
  })
}

test "a booking that's given up in its first minute needs no break" {
  with_server(() => {
    (_, ann) = (new_interpreter("ida", both_ways), new_organizer("ann"))
    meeting = booked_at(ann, "10:00")
    move_clock(25h)
    expect book_at(ann, meeting, at("10:01")).status() == 200
    expect ann.delete(meeting).status() == 204
    expect book_at(ann, new_meeting(ann, 60), at("10:00")).status() == 200
  })
}

test "an hour goes to the two with the longest limits, and the next to those who are left" {
  with_server(() => {
    _ = new_interpreter("ida", "de>fr fr>de de>it it>de", 5)
    for name in ["kim", "lea"] { _ = new_interpreter(name, both_ways, 30) }

    ann = new_organizer("ann")
    (first, second) = (new_meeting(ann, 60), new_meeting(ann, 60))
    preview = ann.get("{first}/plan?start={at("09:00")}")
    booked = book_at(ann, first, at("09:00"))
    expect team_of(ann.get(first)) == ["kim", "lea"] and booked.int_at("turns.size") == 2
    expect preview.body == booked.body

    _ = new_interpreter("jon", both_ways, 20)
    expect book_at(ann, second, at("09:00")).int_at("turns.size") == 12
    expect team_of(ann.get(second)) == ["ida", "jon"]
  })
}

test "of two equal interpreters who are free, the same one gets a large meeting and a small one" {
  with_server(() => {
    for name in ["ida", "jon"] { _ = new_interpreter(name, "fr>it rm>fr rm>it", 60) }
    for (name, directions) in [
      ("kim", "fr>de rm>de"),
      ("lea", "fr>rm"),
      ("max", "it>de"),
      ("nia", "it>rm rm>de"),
    ] {
      _ = new_interpreter(name, directions, 30)
    }

    ann = new_organizer("ann")
    listener = `{"name":"Urs","speaks":[],"understands":["de"]}`
    gian = `{"name":"Gian","speaks":["rm"]}`
    large = booked_at(ann, "09:00", 60, "[{listener},{zoe},{gian}]")
    bilingual = `{"name":"Gian","speaks":["rm"],"understands":["fr"]}`
    small = booked_at(ann, "14:00", 60, "[{zoe},{bilingual}]")
    expect team_of(ann.get(small)) == ["ida"]
    expect team_of(ann.get(large)) == ["ida", "kim", "lea", "max", "nia"]
  })
}

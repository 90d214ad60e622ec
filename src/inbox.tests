import server/scenarios { anonymous, kill, move_clock, start }
import ./clients {
  at, book_at, booked_at, both_ways, kinds_for, meeting_json, new_interpreter, new_organizer,
  sign_up, urs_and_bilingual_zoe, with_server,
}

with scenarios

test "any member can ask for their notices, and nobody else can" {
  with_server(() => {
    expect sign_up("ann").get("/notices").body == `{"notices":[],"next":null}`
    expect anonymous().get("/notices").status() == 401
  })
}

test "an interpreter is told of a booking, a move and a release, and of nothing in between" {
  with_server(() => {
    (ida, ann) = (new_interpreter("ida", both_ways), new_organizer("ann"))
    meeting = "/meetings/{ann.post("/meetings", meeting_json(60, title: "Storm")).text_at("id")}"
    expect book_at(ann, meeting, at("09:00")).status() == 200
    expect ann.put(meeting, meeting_json(60, title: "Hail")).status() == 200
    expect ann.get("{meeting}/plan?start={at("11:00")}").status() == 200
    expect book_at(ann, meeting, at("09:00")).status() == 200
    expect book_at(ann, meeting, at("20:00")).status() == 409
    expect kinds_for(ida) == ["booked"]

    move_clock(90s)
    expect book_at(ann, meeting, at("10:00")).status() == 200
    expect ann.put(meeting, meeting_json(60, urs_and_bilingual_zoe, "Dismissal")).status() == 200
    expect kinds_for(ann).is_empty()

    kill()
    start([])
    first = ida.get("/notices?limit=2")
    times = `"start":"2027-03-02T10:00:00Z","end":"2027-03-02T11:00:00Z"`
    expect first.json_at("notices")
      == `[{"number":3,"at":"2027-03-01T09:01:00Z","kind":"released","title":"Hail",`
        + times
        + `},{"number":2,"at":"2027-03-01T09:01:00Z","kind":"changed","title":"Hail",`
        + times
        + `,"old_start":"2027-03-02T09:00:00Z"}]`

    expect ida.get("/notices?limit=2&from={first.text_at("next")}").body
      == `{"notices":[{"number":1,"at":"2027-03-01T09:00:00Z","kind":"booked","title":"Storm",`
        + `"start":"2027-03-02T09:00:00Z","end":"2027-03-02T10:00:00Z"}],"next":null}`

    // Her cursor opens nothing for anyone else.
    expect ann.get("/notices?from={first.text_at("next")}").json_at("notices") == "[]"
  })
}

test "a booking that's canceled or deleted releases its interpreter, unless it has ended" {
  with_server(() => {
    (ida, ann) = (new_interpreter("ida", both_ways), new_organizer("ann"))
    meeting = booked_at(ann, "09:00")
    has_ended = each(false, true)
    move_clock(if has_ended { 25h } else { 24h + 59m })
    expect ann.delete(meeting + each("", "/booking")).status() == 204
    expect kinds_for(ida).join(" ") == if has_ended { "booked" } else { "released booked" }
    expect kinds_for(ann).is_empty()
  })
}

test "a meeting that's moved after it has ended is new to the agenda" {
  with_server(() => {
    (ida, ann) = (new_interpreter("ida", both_ways), new_organizer("ann"))
    meeting = booked_at(ann, "09:00")
    move_clock(25h)
    expect book_at(ann, meeting, at("14:00")).status() == 200
    expect kinds_for(ida) == ["booked", "booked"]
  })
}

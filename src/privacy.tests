import server/scenarios
import server/two_worlds
import ./clients {
  at, book_at, booked_at, both_ways, end_at, kinds_for, meeting_json, never_available,
  new_interpreter, new_meeting, new_organizer, profile_json, urs_and_zoe, with_server,
}

// These need the same interpreting as Urs and Zoé, but differ in their names, number and order.
const three_others =
  `[{"name":"Léa","speaks":["fr"]},{"name":"Beat","speaks":["de"],"understands":["it"]},`
    + `{"name":"Gian","speaks":[],"understands":["de","rm"]}]`

// Ida interprets Ann's meeting in both worlds, and Bo competes for her.
test "neither its interpreter nor another organizer can tell who is in a booked meeting"
    with scenarios {
  set_time_limit(5m)
  two_worlds.run(with_server, worlds => {
    (ann, bo, ida) = (new_organizer("ann"), new_organizer("bo"), new_interpreter("ida", both_ways))
    made = worlds.secretly_either(
      owner: ann,
      outsiders: [bo, ida],
      () => ann.post("/meetings", meeting_json(60, urs_and_zoe)),
      () => ann.post("/meetings", meeting_json(60, three_others)),
    )

    (hers, his) = ("/meetings/{made.text_at("id")}", new_meeting(bo, 60))
    expect book_at(ann, hers, at("10:00")).status() == 200
    expect ida.get("/interpreter/bookings").int_at("bookings.size") == 1

    // The test can't make up a time, so the outsiders send these themselves.
    for (meeting, status) in [(hers, 404), (his, 200)] {
      expect bo.get("{meeting}/times?from={at("10:00")}&until={at("13:00")}").status() == status
      expect bo.get("{meeting}/plan?start={at("13:00")}").status() == status
      expect book_at(bo, meeting, at("13:00")).status() == status
      expect end_at(bo, meeting, at("14:00")).status() == status
    }

    expect book_at(bo, his, at("10:00")).status() == 409
    expect ida.put("/interpreter", profile_json("ida", "de>fr")).status() == 409
  })
}

// Neither colleague can stand in, so her request opens the meeting to plan it again.
test "an interpreter who withdraws is told the same, whoever is in the meeting" with scenarios {
  with_server(() => {
    (ann, ida) = (new_organizer("ann"), new_interpreter("ida", both_ways))
    meeting =
      booked_at(ann, "10:00", 60, if each(true, false) { urs_and_zoe } else { three_others })
    _ = (new_interpreter("jon", "de>fr"), new_interpreter("kim", "fr>de"))
    expect ida.put("/interpreter?withdraw=true", never_available(ida)).body == never_available(ida)
    expect kinds_for(ann) == ["replanned"] and kinds_for(ida) == ["released", "booked"]
    expect ida.get("/notices").json_at("notices.0")
      == `{"number":2,"at":"2027-03-01T09:00:00Z","kind":"released","title":"Claim",`
        + `"start":"2027-03-02T10:00:00Z","end":"2027-03-02T11:00:00Z"}`
  })
}

// An interpreter's dropping out is tested in repairs.tests and under_way.tests.
import server/private_rows { Private }
import server/scenarios { becomes_true }
import ./clients {
  at, book_at, booked_at, both_ways, give_roles, kinds_for, meeting_json, new_interpreter,
  new_meeting, new_organizer, team_of, with_server,
}
import ./example_rows { add_meeting, booking_at, example }
import ./notices

test "when an organizer goes, their interpreters are freed" with scenarios {
  with_server(() => {
    _ = new_interpreter("ida", both_ways)
    (ann, bo) = (new_organizer("ann"), new_organizer("bo"))
    _ = booked_at(ann, "10:00")
    if each(true, false) { give_roles("ann") } else { expect ann.delete("/me").status() == 204 }

    his = new_meeting(bo, 60)
    expect becomes_true(10s, () => book_at(bo, his, at("10:00")).status() == 200)
  })
}

test "when an organizer goes, their interpreter is released and nobody stands in" with scenarios {
  with_server(() => {
    ida = new_interpreter("ida", both_ways)
    (ann, bea) = (new_organizer("ann"), new_organizer("bea"))
    first = booked_at(ann, "09:00")
    second = "/meetings/{bea.post("/meetings", meeting_json(60, title: "Flood")).text_at("id")}"
    expect book_at(bea, second, at("11:00")).status() == 200
    kim = new_interpreter("kim", both_ways)

    // The second time, there's nothing left to call off.
    for _ in 0..2 { give_roles("ann") }
    expect kinds_for(ann) == ["called_off"] and kinds_for(ida) == ["released", "booked", "booked"]
    expect "/meetings/{ann.get("/notices").text_at("notices.0.meeting")}" == first

    expect bea.delete("/me").status() == 204
    expect becomes_true(10s, () => kinds_for(ida) == ["released", "released", "booked", "booked"])
    expect ida.get("/notices").text_at("notices.0.title") == "Flood" and kinds_for(kim).is_empty()
  })
}

test "an organizer who gets the role back finds their meeting called off, and can book it again"
    with scenarios {
  with_server(() => {
    (ida, ann) = (new_interpreter("ida", both_ways), new_organizer("ann"))
    meeting = booked_at(ann, "09:00")
    participants = ann.get(meeting).json_at("participants")
    give_roles("ann")
    refused = ann.get(meeting)
    expect refused.status() == 403 and refused.text_at("error") == "not_organizer"

    give_roles("ann", organizer: true)
    shown = ann.get(meeting)
    expect shown.json_at("participants") == participants and shown.text_at("status") == "called_off"
    expect book_at(ann, meeting, at("09:00")).status() == 200
    expect team_of(ann.get(meeting)) == ["ida"]
    expect kinds_for(ida) == ["booked", "released", "booked"]
  })
}

test "a removed member's meetings are deleted, and nobody else's are" {
  var state = example(), tx = saved_state.fake_tx("ann", Moment.epoch())
  add_meeting(edit state, "bo", "0")
  remove_member(edit state, edit tx, "ann")
  expect state.meetings.size() == 1 and state.meetings.has(("bo", "0"))
  expect state.bookings.size() == 0
}

test "a member's notices go with their account, and the ones that others were given stay" {
  var before = example(), tx = saved_state.fake_tx("ida", Moment.epoch())
  before.roles.put("ida", Roles { organizer: false, interpreter: true })
  notice = notices.Notice { at: 0, kind: :booked, title: "Review", span: booking_at(100).span }
  before.notices.put(("ida", 1), Private("ida", notice))
  var after = copy before
  remove_member(edit after, edit tx, "ida")
  notices.tell_of_changes(before, edit after, 0)
  expect after.notices.all().keys() == [("ann", 1)]
}

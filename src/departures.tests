// What becomes of an organizer's meetings when they leave or lose the role.
import server/scenarios
import ./clients {
  at, book_at, booked_at, give_roles, kinds_for, new_interpreter, new_organizer, team_of,
  with_server,
}

with scenarios

test "an organizer who gets the role back finds their meeting called off, and can book it again" {
  with_server(() => {
    (ida, ann) = (new_interpreter("ida", "de>fr fr>de"), new_organizer("ann"))
    meeting = booked_at(ann, "09:00")
    participants = ann.get(meeting).json_at("participants")
    give_roles("ann")
    refused = ann.get(meeting)
    expect refused.status() == 403 and refused.text_at("error") == "not_organizer"

    give_roles("ann", organizer: true)
    shown = ann.get(meeting)
    expect shown.json_at("participants") == participants and shown.text_at("status") == "called_off"
    expect book_at(ann, meeting, at("09:00")).status() == 200
    expect team_of(ann.get(meeting)) == ["ida"]
    expect kinds_for(ida) == ["booked", "released", "booked"]
  })
}

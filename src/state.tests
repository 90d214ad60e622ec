// These tests break each rule in `State.rules` on purpose. The routes never do, so nothing else
// would notice if a rule were weakened or removed.
import ./departures
import ./example_rows { add_meeting, booking_at, example, ida, review }
import ./repairs

// Returns whether the rules let `user_id` make this edit to the example.
fn is_allowed(user_id: Str, make_edit: fn(edit State), now: Minute = 0) -> Bool {
  before = example()
  var after = copy before, tx = saved_state.fake_tx(user_id, Moment.from_seconds(now * 60))
  make_edit(edit after)
  saved_state.run_rules(before, after, edit tx)
  tx.broken_rule is none
}

test "only its organizer can change a meeting" {
  renamed = Private("ann", Meeting { ..review, title: "Appeal" })
  expect is_allowed("ann", state => state.meetings.put(("ann", "0"), renamed))
  expect not is_allowed("bo", state => state.meetings.put(("ann", "0"), renamed))
  expect not is_allowed("bo", state => add_meeting(edit state, "ann", "1"))
}

test "a meeting belongs to the member who made it" {
  expect not is_allowed("bo", state => state.meetings.insert(("bo", "1"), Private("ann", review)))
}

fn with_two_named_urs(title: Name) -> Private<Meeting> {
  participants = review.participants.map(person => Participant { ..person, name: "Urs" })
  Private("ann", Meeting { ..review, title, participants })
}

test "no two participants have the same name" {
  key = ("ann", each("0", "1"))
  expect not is_allowed("ann", state => state.meetings.put(key, with_two_named_urs("Review")))
}

test "a meeting that was saved with a repeated name can be booked, canceled and deleted" {
  key = ("ann", "0")
  var before = example()
  before.meetings.put(key, with_two_named_urs("Review"))
  var after = copy before, tx = saved_state.fake_tx("ann", Moment.epoch())
  action = each("book", "cancel", "delete", "rename", "retitle")
  if action == "book" { after.bookings.put(key, booking_at(110)) }
  if action == "cancel" or action == "delete" { after.bookings.remove(key) }
  if action == "delete" { after.meetings.remove(key) }
  if action == "rename" { add_meeting(edit after, "ann", "0") }
  if action == "retitle" { after.meetings.put(key, with_two_named_urs("Appeal")) }
  saved_state.run_rules(before, after, edit tx)

  // An edit has to make the names differ.
  expect (tx.broken_rule is none) == (action != "retitle")
}

test "an organizer has at most 5,000 meetings" {
  expect is_allowed("ann", state => for i in 1..5_000 { add_meeting(edit state, "ann", "{i}") })
  expect not is_allowed("ann", state => for i in 1..5_001 { add_meeting(edit state, "ann", "{i}") })
}

test "a member can give up their own roles, and do nothing else with roles" {
  both = Roles { organizer: true, interpreter: true }
  expect is_allowed("ann", state => state.roles.remove("ann"))
  expect not is_allowed("ann", state => state.roles.put("ann", both))
  expect not is_allowed("bo", state => state.roles.remove("ann"))
}

test "only an interpreter can write their profile" {
  expect is_allowed("ida", state => state.profiles.put("ida", Profile { ..ida, name: "Ida B." }))
  expect not is_allowed("ann", state => state.profiles.put("ida", Profile {
    ..ida,
    name: "Ida B.",
  }))

  expect not is_allowed("ann", state => state.profiles.put("eva", ida))
}

test "only its organizer can book a meeting" {
  expect is_allowed("ann", state => state.bookings.put(("ann", "0"), booking_at(110)))
  expect not is_allowed("bo", state => state.bookings.put(("ann", "0"), booking_at(110)))
  expect not is_allowed("bo", state => state.bookings.remove(("ann", "0")))
}

test "everyone in a booked meeting understands every speaker" {
  ada = Participant { name: "Ada", speaks: [], understands: [:it] }
  with_ada = Meeting { ..review, participants: [review.participants[0], ada] }
  for edited in [with_ada, Meeting { ..review, minutes: 61 }] {
    expect not is_allowed("ann", state => state.meetings.put(("ann", "0"), Private("ann", edited)))
  }

  unstaffed = Booking { ..booking_at(100), plan: Plan { ..booking_at(100).plan, crews: [[]] } }
  expect not is_allowed("ann", state => state.bookings.put(("ann", "0"), unstaffed))
  expect not is_allowed("ann", state => state.meetings.remove(("ann", "0")))
}

fn can_bo_book(start: Minute) -> Bool {
  is_allowed("bo", state => {
    add_meeting(edit state, "bo", "0")
    state.bookings.put(("bo", "0"), booking_at(start))
  })
}

test "interpreters are booked only for what they can do" {
  for start in [25, 175, 940] { expect can_bo_book(start) }
  for start in [26, 100, 174, 941] { expect not can_bo_book(start) }
  for edited in [
    Profile { ..ida, directions: [] },
    Profile { ..ida, max_turn_minutes: 59 },
    Profile { ..ida, availability: [] },
  ] {
    expect not is_allowed("ida", state => state.profiles.put("ida", edited))
  }
}

test "an interpreter gets a break after a booking that was given up" {
  // The booking began at 100, and is moved at 130.
  for (start, is_fine) in [(130, false), (144, false), (145, true)] {
    expect is_allowed("ann", state => state.bookings.put(("ann", "0"), booking_at(start)), now: 130)
      == is_fine
  }
}

fn with_limit_of_90() -> State {
  var state = example()
  state.profiles.put("ida", Profile { ..ida, max_turn_minutes: 90 })
  state
}

fn save_booked(edit state: State, meeting: Meeting, start: Minute) {
  plan = booking_at(start).plan.extended_to(meeting.minutes)
  span = Span { start, end: start + meeting.minutes }
  state.meetings.put(("ann", "0"), Private("ann", meeting))
  state.bookings.put(("ann", "0"), Booking { span, plan })
}

test "a team that's at work goes on without a break only if its booking just runs over" {
  way = each("runs over", "ended", "moved", "shorter", "past her limit", "new turns")
  now = Moment.from_seconds(60 * if way == "ended" { 160 } else { 159 })
  before = with_limit_of_90()
  var after = copy before, tx = saved_state.fake_tx("ann", now)
  minutes = if way == "shorter" { 59 } else if way == "past her limit" { 91 } else { 90 }
  save_booked(edit after, Meeting { ..review, minutes }, if way == "moved" { 101 } else { 100 })
  if way == "new turns" {
    _ = after.bookings.update(("ann", "0"), booking => { booking.plan.turn_minutes = 45 })
  }

  saved_state.run_rules(before, after, edit tx)
  expect (tx.broken_rule is none) == (way == "runs over")
}

test "a meeting can run over with a repeated name that it had, but can't be edited on the way" {
  twins = review.participants.map(person => Participant { ..person, name: "Urs" })
  way = each("runs over", "retitled", "moved", "newly repeated")
  var before = with_limit_of_90()
  if way != "newly repeated" {
    before.meetings.put(("ann", "0"), with_two_named_urs("Review"))
  }

  var after = copy before, tx = saved_state.fake_tx("ann", Moment.epoch())
  title: Name = if way == "retitled" { "Appeal" } else { "Review" }
  longer = Meeting { title, minutes: 90, participants: twins }
  save_booked(edit after, longer, if way == "moved" { 101 } else { 100 })
  saved_state.run_rules(before, after, edit tx)
  expect (tx.broken_rule is none) == (way == "runs over")
}

test "a member of the team can call a booking off, but not move or cancel it" {
  expect is_allowed("ida", state => repairs.call_off(edit state, [("ann", "0")]))
  expect not is_allowed("bo", state => repairs.call_off(edit state, [("ann", "0")]))
  expect not is_allowed("ida", state => state.bookings.put(("ann", "0"), booking_at(110)))
  expect not is_allowed("ida", state => state.bookings.remove(("ann", "0")))
}

test "a booking is repaired only for whoever drops out, at its own time and before it begins" {
  key = ("ann", "0")
  var before = example()
  before.profiles.put("eva", ida)
  way = each("withdrawn", "role taken", "role kept", "by eva", "moved", "begun", "called off")
  if way == "called off" { repairs.call_off(edit before, [key]) }
  (user, role) = if way.starts_with("role") { ("boss", admin_role) } else { ("ida", 0) }
  now = Moment.from_seconds(60 * if way == "begun" { 101 } else { 100 })
  var after = copy before
  var tx = saved_state.fake_tx(if way == "by eva" { "eva" } else { user }, now, role)
  held = booking_at(if way == "moved" { 110 } else { 100 })
  after.bookings.put(key, Booking { ..held, plan: held.plan.handed_over("ida", "eva") })
  if way == "role taken" { after.profiles.remove("ida") }
  saved_state.run_rules(before, after, edit tx)
  expect (tx.broken_rule is none) == ["withdrawn", "role taken"].has(way)
}

test "a repair can keep whoever withdrew only if their old part no longer suits them" {
  var before = example()
  before.profiles.put("eva", ida)
  limit = each(59, 60)
  var after = copy before, tx = saved_state.fake_tx("ida", Moment.epoch())
  after.profiles.put("ida", Profile { ..ida, max_turn_minutes: limit })
  held = booking_at(100)
  crews = held.plan.crews + held.plan.handed_over("ida", "eva").crews
  plan = Plan { ..held.plan, crews, turn_minutes: 30 }
  after.bookings.put(("ann", "0"), Booking { ..held, plan })
  saved_state.run_rules(before, after, edit tx)
  expect (tx.broken_rule is none) == (limit == 59)
}

test "an interpreter can't leave a booking behind" {
  expect not is_allowed("ida", state => state.profiles.remove("ida"))
  expect is_allowed("ida", state => departures.remove_interpreter(edit state, "ida", now: 0))
}

test "a member's notice stays as it is, until it's too old or they leave" {
  notice = notices.Notice { at: 0, kind: :called_off, title: "Review", span: booking_at(100).span }
  var before = example()
  before.notices.put(("ann", 1), Private("ann", notice))
  var after = copy before, tx = saved_state.fake_tx("ann", Moment.epoch())
  action = each("add", "misdirect", "alter", "remove", "remove early", "remove late", "leave")
  if action == "add" { after.notices.put(("ann", 2), Private("ann", notice)) }
  if action == "misdirect" { after.notices.put(("bo", 1), Private("ann", notice)) }
  if action == "alter" {
    after.notices.put(("ann", 1), Private("ann", notices.Notice { ..notice, title: "Appeal" }))
  }

  if action.starts_with("remove") { after.notices.remove(("ann", 1)) }
  if action == "remove early" { after.notices.put(("ann", 1_000), Private("ann", notice)) }
  if action == "remove late" { after.notices.put(("ann", 1_001), Private("ann", notice)) }
  if action == "leave" { departures.remove_member(edit after, edit tx, "ann") }
  saved_state.run_rules(before, after, edit tx)
  expect (tx.broken_rule is none) == ["add", "remove late", "leave"].has(action)
}

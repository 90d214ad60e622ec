// These tests break each rule in `State.rules` on purpose. The routes never do, so nothing else
// would notice if a rule were weakened or removed.

const review = Meeting {
  title: "Review",
  minutes: 60,
  participants: [
    Participant { name: "Urs", speaks: [:de] },
    Participant { name: "Zoé", speaks: [], understands: [:fr] },
  ],
}

const ida = Profile {
  name: "Ida",
  directions: [languages.Direction { from: :de, to: :fr }],
  max_turn_minutes: 60,
  availability: [Span { start: 0, end: 1000 }],
}

fn add_meeting(edit state: State, owner: Str, id: Str) {
  state.meetings.put((owner, id), Private(owner, review))
}

fn example() -> State {
  var state = State {}
  state.roles.put("ann", Roles { organizer: true, interpreter: false })
  state.profiles.put("ida", ida)
  add_meeting(edit state, "ann", "0")
  state
}

// Returns whether the rules let `user_id` make this edit to the example.
fn is_allowed(user_id: Str, make_edit: fn(edit State)) -> Bool {
  before = example()
  var after = copy before, tx = saved_state.fake_tx(user_id, Moment.epoch())
  make_edit(edit after)
  saved_state.run_rules(before, after, edit tx)
  tx.broken_rule is none
}

test "only its organizer can change a meeting" {
  expect is_allowed("ann", state => state.meetings.remove(("ann", "0")))
  expect not is_allowed("bo", state => state.meetings.remove(("ann", "0")))
  expect not is_allowed("bo", state => add_meeting(edit state, "ann", "1"))
}

test "a meeting belongs to the member who made it" {
  expect not is_allowed("bo", state => state.meetings.insert(("bo", "1"), Private("ann", review)))
}

test "an organizer has at most 5,000 meetings" {
  expect is_allowed("ann", state => for i in 1..5_000 { add_meeting(edit state, "ann", "{i}") })
  expect not is_allowed("ann", state => for i in 1..5_001 { add_meeting(edit state, "ann", "{i}") })
}

test "a removed member's meetings are deleted, and nobody else's are" {
  var state = example(), tx = saved_state.fake_tx("ann", Moment.epoch())
  add_meeting(edit state, "bo", "0")
  state.remove_member(edit tx, "ann")
  expect state.meetings.size() == 1 and state.meetings.has(("bo", "0"))
}

test "a member can give up their own roles, and do nothing else with roles" {
  both = Roles { organizer: true, interpreter: true }
  expect is_allowed("ann", state => state.roles.remove("ann"))
  expect not is_allowed("ann", state => state.roles.put("ann", both))
  expect not is_allowed("bo", state => state.roles.remove("ann"))
}

test "only an interpreter can write their profile" {
  expect is_allowed("ida", state => state.profiles.put("ida", Profile { ..ida, name: "Ida B." }))
  expect not is_allowed("ann", state => state.profiles.put("ida", Profile {
    ..ida,
    name: "Ida B.",
  }))

  expect not is_allowed("ann", state => state.profiles.put("eva", ida))
}

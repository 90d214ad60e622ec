fn channel(floor: Language, from: Language, to: Language, interpreter: Str) -> Channel {
  Channel { floor, direction: Direction { from, to }, interpreter }
}

// Gian gives a talk in Romansh.
fn talk_to(language: Language) -> List<Participant> {
  [
    Participant { name: "Gian", speaks: [:rm] },
    Participant { name: "Ada", speaks: [], understands: [language] },
  ]
}

fn plan_of(take crews: Crews) -> Plan {
  Plan { minutes: 70, spoken: [:rm, none], crews, turn_minutes: 30 }
}

const rm_de = channel(:rm, :rm, :de, "a")
const de_fr = channel(:rm, :de, :fr, "b")
const fr_it = channel(:rm, :fr, :it, "c")

test "a listener can be served through one interpreter or two, but not three" {
  plan = plan_of([[rm_de, de_fr, fr_it]])
  expect plan.serves(talk_to(:de)) and plan.serves(talk_to(:fr))
  expect not plan.serves(talk_to(:it))
}

test "a direction doesn't serve in reverse, or for another floor" {
  expect not plan_of([[channel(:rm, :de, :rm, "a")]]).serves(talk_to(:de))
  expect not plan_of([[Channel { ..rm_de, floor: :fr }]]).serves(talk_to(:de))
  expect not plan_of([[de_fr]]).serves(talk_to(:fr))
}

test "nobody relays to themselves, or speaks two languages at once" {
  expect not plan_of([[rm_de, Channel { ..de_fr, interpreter: "a" }]]).serves(talk_to(:fr))
  expect not plan_of([[rm_de, channel(:rm, :rm, :it, "a")]]).serves(talk_to(:de))
}

test "both crews have to serve" {
  expect plan_of([[rm_de, de_fr], [channel(:rm, :rm, :fr, "d")]]).serves(talk_to(:fr))
  expect not plan_of([[rm_de, de_fr], [rm_de]]).serves(talk_to(:fr))
}

test "a speaker isn't silenced, or given a language that they don't speak" {
  plan = plan_of([[rm_de]])
  expect not Plan { ..plan, spoken: [none, none] }.serves(talk_to(:de))
  expect not Plan { ..plan, spoken: [:rm, :rm] }.serves(talk_to(:de))
  expect not Plan { ..plan, spoken: [:rm] }.serves(talk_to(:de))
}

test "a plan that books someone for people who understand each other is refused" {
  expect plan_of([[]]).serves(talk_to(:rm)) and not plan_of([[rm_de]]).serves(talk_to(:rm))
}

test "a listener is sent to a direct channel ahead of a relay" {
  ada = Participant { name: "Ada", speaks: [:fr, :de] }
  expect channel_for(ada, :rm, [de_fr, rm_de]) == rm_de
}

const two_crews = plan_of([[rm_de, de_fr], [rm_de, Channel { ..de_fr, interpreter: "d" }]])

test "the crews alternate until the meeting ends" {
  expect two_crews.turns() == [
    Turn { start: 0, end: 30, crew: 0 },
    Turn { start: 30, end: 60, crew: 1 },
    Turn { start: 60, end: 70, crew: 0 },
  ]
}

test "a single crew's turn runs to the new end" {
  plan = Plan { ..plan_of([[rm_de]]), turn_minutes: 70 }
  expect plan.extended_to(150).turns() == [Turn { start: 0, end: 150, crew: 0 }]
}

test "two crews fill up a shorter last turn, and then go on alternating" {
  expect two_crews.extended_to(90).turns()[2..] == [Turn { start: 60, end: 90, crew: 0 }]
  expect two_crews.extended_to(91).turns() == [
    Turn { start: 0, end: 30, crew: 0 },
    Turn { start: 30, end: 60, crew: 1 },
    Turn { start: 60, end: 90, crew: 0 },
    Turn { start: 90, end: 91, crew: 1 },
  ]
}

fn worker(job: Channel, limit: TurnLimit) -> Interpreter {
  Interpreter { id: job.interpreter, directions: [job.direction], max_turn_minutes: limit }
}

test "a turn may reach the limit, and not pass it" {
  expect two_crews.suits(worker(de_fr, 30)) and not two_crews.suits(worker(de_fr, 29))
}

test "someone whose only turn is the shorter last one needs a limit for just that" {
  plan = Plan { ..two_crews, minutes: 41, turn_minutes: 21 }
  relief = Channel { ..de_fr, interpreter: "d" }
  expect plan.suits(worker(relief, 20)) and not plan.suits(worker(relief, 19))
  expect not plan.suits(worker(de_fr, 20)) and not two_crews.suits(worker(relief, 29))
}

test "turns that follow each other count as one" {
  expect two_crews.suits(worker(rm_de, 70)) and not two_crews.suits(worker(rm_de, 69))
  expect not plan_of([[rm_de]]).suits(worker(rm_de, 30))
}

test "offering the reverse direction isn't enough" {
  expect not two_crews.suits(worker(channel(:de, :de, :rm, "a"), 70))
}

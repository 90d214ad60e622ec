// Compares the planner with a model that tries everything. The model calls none of its code.
import random
import ./examples { pool_of, room }
import ./languages { Direction, Language, Participant }
import ./planner
import ./plans { Crew, Interpreter, MeetingMinutes, Plan }

data Case { minutes: MeetingMinutes, people: List<Participant>, pool: List<Interpreter> }

fn some_languages(edit rng: random.Rng, count: Size) -> List<Language> {
  var all = copy Language.all
  rng.shuffle(edit all)
  copy all[..count]
}

// Small enough to try everything, and scarce enough that relays and refusals are common.
fn draw_case(edit rng: random.Rng) -> Case {
  minutes = [1, 2, 60, 1_440, 1 + rng.below(120), 1 + rng.below(1_440)][rng.below(6)]
  var case = Case { minutes, people: [], pool: [] }
  for _ in 0..2 + rng.below(3) {
    known = some_languages(edit rng, [1, 1, 2][rng.below(3)])
    spoken = rng.below(known.size + 1)
    person = Participant { name: "P", speaks: known[..spoken], understands: known[spoken..] }

    // Groups of different sizes make it matter who gets the relay.
    case.people += List.filled(1 + rng.below(3), person)
  }

  for i in 0..3 + rng.below(4) {
    var directions = List<Direction>()
    for _ in 0..1 + rng.below(4) {
      pair = some_languages(edit rng, 2)
      directions.push_unique(Direction { from: pair[0], to: pair[1] })
    }

    max_turn_minutes =
      [1 + rng.below(minutes), max(minutes - 1, 1), minutes + rng.below(2)][rng.below(3)]
    case.pool.push(Interpreter { id: "{i}", directions, max_turn_minutes })
  }

  case
}

// More than any room has, for a floor that doesn't reach everyone.
const unreached = 1_000

// How many listeners need a second interpreter, if these directions are interpreted.
fn relayed(people: [Participant], floor: Language, jobs: [Direction]) -> Int {
  direct = [floor] + jobs.filter(job => job.from == floor).map(job => job.to)
  second = jobs.filter(job => direct.has(job.from)).map(job => job.to)
  people.sum(p => {
    if direct.any(one => p.speaks.has(one) or p.understands.has(one)) { return 0 }
    if second.any(one => p.speaks.has(one) or p.understands.has(one)) { 1 } else { unreached }
  })
}

// A set of interpreters is a number, with a bit for each. Returns the fewest relayed listeners with
// which each set can carry the floor, with one direction for each member.
fn carrying_costs(case: Case, floor: Language) -> List<Int> {
  var costs = List.filled(1 << case.pool.size, unreached)
  var ways: List<(Int, List<Direction>)> = [(0, [])]
  for i, who in case.pool {
    for (set, jobs) in copy ways {
      if jobs.size == 3 { continue }  // There are only three other languages.
      for job in who.directions { ways.push((set | (1 << i), jobs + [job])) }
    }
  }

  for (set, jobs) in ways {
    costs[set] = min(costs[set], relayed(case.people, floor, jobs))
  }

  for set in 0..costs.size {
    for i in 0..case.pool.size { costs[set] = min(costs[set], costs[set & ~(1 << i)]) }
  }

  costs
}

// For each set, the fewest relayed listeners with which it can staff the meeting as two crews, if
// the speakers keep to one of these sets of floors. Each floor counts by its worse crew.
fn team_costs(case: Case, choices: [List<Language>]) -> List<Int> {
  carrying = Language.all.map(floor => carrying_costs(case, floor))
  var short = 0, costs = List.filled(1 << case.pool.size, unreached)
  for i, who in case.pool {
    if who.max_turn_minutes < case.minutes { short |= 1 << i }
  }

  for a in 0..costs.size {
    for b in 0..=a {
      if (a & b & short) != 0 { continue }
      for floors in choices {
        cost = floors.sum(floor => max(carrying[Int(floor)][a], carrying[Int(floor)][b]))
        costs[a | b] = min(costs[a | b], cost)
      }
    }
  }

  costs
}

// Every set of floors in which each speaker has a language.
fn floor_choices(people: [Participant]) -> List<List<Language>> {
  sets = List.filled_by(16, set => Language.all.filter(one => (set & (1 << Int(one))) != 0))
  sets.filter(set => people.all(p => p.speaks.is_empty() or p.speaks.any(one => set.has(one))))
}

fn size_of(set: Int) -> Int { Int(u8(set).count_ones()) }

// There are as few turns as the team's shortest limit allows, and only the last can be shorter.
fn check_turns(case: Case, plan: Plan) {
  limits = case.pool.filter(who => plan.team().has(who.id)).map(who => who.max_turn_minutes)
  limit = limits.min() else case.minutes
  lengths = plan.turns().map(turn => turn.end - turn.start)
  expect lengths.sum() == case.minutes and lengths.all(length => length <= min(limit, lengths[0]))
  expect lengths[..lengths.size - 1].all(length => length == lengths[0])
  expect (lengths.size - 1) * limit < case.minutes
}

fn relayed_by(crew: Crew, floor: Language, people: [Participant]) -> Int {
  relayed(people, floor, crew.filter(one => one.floor == floor).map(one => one.direction))
}

// Each speaker has a language that every crew carries to the whole room.
fn are_enough(crews: [Crew], people: [Participant]) -> Bool {
  people.all(
    p => p.speaks.is_empty() or p.speaks.any(floor => {
      crews.all(crew => relayed_by(crew, floor, people) < unreached)
    })
  )
}

// The channels are enough, and without any one of them they wouldn't be, or someone who listens
// directly would need a relay.
pub fn are_just_enough(crews: [Crew], people: [Participant]) -> Bool {
  for i, crew in crews {
    for j, channel in crew {
      var rest = copy crews
      _ = rest[i].remove(j)
      needs_relay = relayed_by(crew, channel.floor, people)
        < relayed_by(rest[i], channel.floor, people)
        < unreached
      if are_enough(rest, people) and not needs_relay { return false }
    }
  }

  are_enough(crews, people)
}

// The plan's relayed listeners, with each floor counted by its worse crew.
fn cost_of(plan: Plan, people: [Participant]) -> Int {
  Language.all.filter(floor => plan.spoken.has(floor)).sum(floor => {
    plan.crews.map(crew => relayed_by(crew, floor, people)).max() else panic("there's a crew")
  })
}

// `excess` is how many more interpreters were booked than the model needs, for as few relays.
data Verdict { has_relay: Bool, excess: Int }

fn compare(case: Case) -> Verdict? {
  costs = team_costs(case, floor_choices(case.people))
  least = costs.min() else panic("there's always the empty set")
  planned = planner.plan(case.people, case.minutes, case.pool)
  expect (planned is none) == (least == unreached)
  plan = try planned
  check_turns(case, plan)
  expect are_just_enough(plan.crews, case.people)

  var team = 0
  for i, who in case.pool {
    if plan.team().has(who.id) { team |= 1 << i }
  }

  expect cost_of(plan, case.people) == least and costs[team] == least
  has_relay = plan.crews.any(crew => crew.any(channel => channel.direction.from != channel.floor))
  expect has_relay == (least > 0)

  // Nobody is spare, even if the speakers chose other languages.
  for other, other_cost in costs {
    expect other == team or (other & ~team) != 0 or other_cost > least
  }

  var smallest = size_of(team)
  for other, other_cost in costs {
    if other_cost == least { smallest = min(smallest, size_of(other)) }
  }

  Verdict { has_relay, excess: size_of(team) - smallest }
}

test "the planner finds a team whenever there is one, and relays to as few as it can" (seed: Int) {
  var rng = random.new(seed)
  for _ in 0..10 { _ = compare(draw_case(edit rng)) }
}

// The search doesn't promise the smallest team, so this keeps to one seed.
test "in 2,000 small cases, no team is larger than it has to be" {
  set_time_limit(120s)
  var rng = random.new(1), relays = 0
  for _ in 0..2_000 {
    verdict = compare(draw_case(edit rng)) else continue
    expect verdict.excess == 0
    if verdict.has_relay { relays += 1 }
  }

  expect relays >= 100
}

// Someone leaves, joins or learns a language, or nobody does. The order is always drawn again.
fn draw_edit(edit rng: random.Rng, take people: List<Participant>) -> List<Participant> {
  at = rng.below(people.size)
  language = Language.all[rng.below(4)]
  match rng.below(5) {
    0 => _ = people.remove(at)
    1 => people.push(draw_case(edit rng).people[0])
    2 => people[at].understands.push_unique(language)
    3 => people[at].speaks.push_unique(language)
    else => {}
  }

  rng.shuffle(edit people)
  people
}

test "a plan is kept for other participants exactly when its channels are just enough" (seed: Int) {
  set_time_limit(120s)
  var rng = random.new(seed)
  for _ in 0..40 {
    case = if rng.below(8) == 0 { draw_large_case(edit rng) } else { draw_case(edit rng) }
    plan = planner.plan(case.people, case.minutes, case.pool) else continue
    people = draw_edit(edit rng, case.people)
    kept = planner.reuse_channels(plan, people, case.pool)
    expect (kept is not none) == are_just_enough(plan.crews, people)

    // Each speaker has their first language that needs nobody, or else the first that's carried.
    spoken = people.map(p => {
      p.speaks.first_where(floor => relayed(people, floor, []) == 0)
        else p.speaks.first_where(floor => relayed_by(plan.crews[0], floor, people) < unreached)
    })

    expect kept is none or kept == Plan { ..plan, spoken }
  }
}

// The first three can't be divided into two crews that each carry all three floors directly, so one
// floor needs the relay. Drawn cases hardly ever have that.
test "of the floors that could take the relay, it goes to the one with the fewest listeners" {
  triangle = [("de>rm fr>rm", 30), ("fr>rm it>rm", 30), ("it>rm de>rm", 30)]
  pool = pool_of(triangle + [("de>fr fr>it it>de", 60)])
  people = room(["de/fr it", "fr/de it", "it/de fr", "/rm", each("/rm de", "/rm fr", "/rm it")])
  expect compare(Case { minutes: 60, people, pool })?.has_relay == true
}

// Too large for the model. Two crews compete for barely enough interpreters, so there are often
// several equally good ways to share out the relays.
fn draw_large_case(edit rng: random.Rng) -> Case {
  people = if rng.below(4) == 0 {
    room(["de fr", "fr it", "it rm", "rm de"])
  } else {
    room(["de", "fr", "it", "rm"])
  }

  var case = Case { minutes: 60, people, pool: [] }
  for i in 0..8 + rng.below(3) {
    var directions = List<Direction>()
    for _ in 0..3 + rng.below(2) {
      pair = some_languages(edit rng, 2)
      directions.push_unique(Direction { from: pair[0], to: pair[1] })
    }

    max_turn_minutes = if rng.below(10) == 0 { 60 } else { 30 }
    case.pool.push(Interpreter { id: "{i}", directions, max_turn_minutes })
  }

  case
}

fn check_nobody_is_spare(case: Case, plan: Plan) {
  team = case.pool.filter(who => plan.team().has(who.id))
  for gone in team {
    rest = team.filter(who => who != gone)
    smaller = planner.plan(case.people, case.minutes, rest) else continue
    expect cost_of(smaller, case.people) > cost_of(plan, case.people)
  }
}

test "without any one of its team, a meeting has no plan or relays to more listeners" (seed: Int) {
  set_time_limit(120s)
  var rng = random.new(seed)
  for _ in 0..100 {
    case = draw_large_case(edit rng)
    check_nobody_is_spare(case, planner.plan(case.people, case.minutes, case.pool) else continue)
  }
}

// Some of the pool get a colleague with the same directions, and each limit that's short of the
// meeting is drawn again. That changes nothing about which teams could serve it.
test "longer limits are chosen, and that costs no relay and leaves nobody spare" (seed: Int) {
  set_time_limit(120s)
  var rng = random.new(seed)
  for _ in 0..20 {
    var case = draw_large_case(edit rng)
    for who in copy case.pool[..4] { case.pool.push(Interpreter { ..who, id: "{who.id}b" }) }

    even = planner.plan(case.people, case.minutes, case.pool) else continue
    for edit who in case.pool {
      if who.max_turn_minutes < case.minutes { who.max_turn_minutes = 1 + rng.below(59) }
    }

    plan = planner.plan(case.people, case.minutes, case.pool) else panic("the team is still there")
    expect cost_of(plan, case.people) == cost_of(even, case.people)
    check_nobody_is_spare(case, plan)
    check_turns(case, plan)

    left_out = case.pool.filter(who => not plan.team().has(who.id))
    for member in case.pool.filter(who => plan.team().has(who.id) and who.max_turn_minutes < 60) {
      asked = plan.crews.flat_map(crew => crew.filter(one => one.interpreter == member.id))
      able = left_out.filter(who => asked.all(one => who.directions.has(one.direction)))
      expect able.all(who => who.max_turn_minutes <= member.max_turn_minutes)
    }
  }
}

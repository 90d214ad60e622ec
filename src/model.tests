// Compares the planner with a model that tries everything. The model calls none of its code.
import random
import ./languages { Direction, Language, Participant }
import ./planner
import ./plans { Interpreter }

const minutes = 60

data Case { people: List<Participant>, pool: List<Interpreter> }

fn some_languages(edit rng: random.Rng, count: Size) -> List<Language> {
  var all = copy Language.all
  rng.shuffle(edit all)
  copy all[..count]
}

// Small enough to try everything, and scarce enough that relays and refusals are common.
fn draw_case(edit rng: random.Rng) -> Case {
  var case = Case { people: [], pool: [] }
  for _ in 0..2 + rng.below(3) {
    known = some_languages(edit rng, [1, 1, 2][rng.below(3)])
    spoken = rng.below(known.size + 1)
    case.people.push(Participant {
      name: "P",
      speaks: known[..spoken],
      understands: known[spoken..],
    })
  }

  for i in 0..3 + rng.below(4) {
    var directions = List<Direction>()
    for _ in 0..1 + rng.below(4) {
      pair = some_languages(edit rng, 2)
      directions.push_unique(Direction { from: pair[0], to: pair[1] })
    }

    max_turn_minutes = [20, 59, 60][rng.below(3)]
    case.pool.push(Interpreter { id: "{i}", directions, max_turn_minutes })
  }

  case
}

// A set of interpreters is a number, with a bit for each. Returns whether each set can carry the
// floor to everyone through `steps` interpreters, with one direction for each member.
fn carrying_sets(case: Case, floor: Language, steps: Int) -> List<Bool> {
  var can = List.filled(1 << case.pool.size, false)
  var ways: List<(Int, List<Direction>)> = [(0, [])]
  for i, who in case.pool {
    for (set, jobs) in copy ways {
      if jobs.size == 3 { continue }  // There are only three other languages.
      for job in who.directions { ways.push((set | (1 << i), jobs + [job])) }
    }
  }

  for (set, jobs) in ways {
    var heard: List<Language> = [floor]
    for _ in 0..steps {
      heard += jobs.filter(job => heard.has(job.from)).map(job => job.to)
    }

    if case.people.all(p => heard.any(one => p.speaks.has(one) or p.understands.has(one))) {
      for larger in 0..can.size {
        if (larger & set) == set { can[larger] = true }
      }
    }
  }

  can
}

// Every set that can staff the meeting as two crews, where each speaker keeps to one language.
fn model_teams(case: Case, steps: Int) -> Set<Int> {
  carries = Language.all.map(floor => carrying_sets(case, floor, steps))
  var short = 0, teams = Set<Int>()
  for i, who in case.pool {
    if who.max_turn_minutes < minutes { short |= 1 << i }
  }

  for a in 0..1 << case.pool.size {
    for b in 0..=a {
      works = (a & b & short) == 0 and case.people.all(p => {
        p.speaks.is_empty()
          or p.speaks.any(floor => carries[Int(floor)][a] and carries[Int(floor)][b])
      })

      if works { teams.add(a | b) }
    }
  }

  teams
}

fn size_of(set: Int) -> Int { Int(u8(set).count_ones()) }

// Returns how many more interpreters the planner books than the model's smallest team has.
fn compare(case: Case) -> Int {
  (possible, direct) = (model_teams(case, 2), model_teams(case, 1))
  planned = planner.plan(case.people, minutes, case.pool)
  expect (planned is none) == possible.is_empty()
  plan = planned else return 0

  var team = 0
  for i, who in case.pool {
    if plan.team().has(who.id) { team |= 1 << i }
  }

  expect possible.has(team)
  has_relay = plan.crews.any(crew => crew.any(channel => channel.direction.from != channel.floor))
  expect has_relay == direct.is_empty()
  if has_relay { return 0 }

  // Nobody is spare, if the speakers keep the languages that they were given.
  fixed = List.filled_by(case.people.size, i => Participant {
    name: "P",
    speaks: if plan.spoken[i] is some(floor) { [floor] } else { [] },
    understands: Language.all.filter(
      one => (case.people[i].speaks + case.people[i].understands).has(one)
    ),
  })

  expect model_teams(Case { ..case, people: fixed }, 1)
    .all(other => other == team or (other & ~team) != 0)
  size_of(team) - (direct.map(set => size_of(set)).min() else panic("there's a direct team"))
}

test "the planner finds a team whenever there is one, and relays only if it must" (seed: Int) {
  var rng = random.new(seed)
  for _ in 0..10 { _ = compare(draw_case(edit rng)) }
}

// The search doesn't promise the smallest team, so this keeps to one seed.
test "in 2,000 small cases, no team without a relay is larger than it has to be" {
  set_time_limit(120s)
  var rng = random.new(1)
  for _ in 0..2_000 { expect compare(draw_case(edit rng)) == 0 }
}

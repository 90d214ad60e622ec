// Makes a meeting's plan, from its participants and the interpreters who are free:
// 1. `demands` lists the sets of channels that would serve the room.
// 2. `team_with_fewest_relays` staffs the best of those.
// 3. `team_without_spares` lets go of anyone whom the rest can do without.
// 4. `write_plan` gives that team its channels and turns.
// 5. `search` repeats steps 2 to 4 for as long as preferences.stet names a team that it prefers.
import ./crews { Candidate, Demand, Seat }
import ./languages { Language, Participant }
import ./plans { Channel, Crews, Interpreter, MeetingMinutes, Plan }
import ./preferences { passes_over_nobody, takes_equals_in_order }
import ./routings
import ./teams { Team }

// Returns none if the pool can't staff the meeting.
pub fn plan(people: [Participant], minutes: MeetingMinutes, pool: [Interpreter]) -> Plan? {
  claim if result is some(made) { made.minutes == minutes and is_workable(made, people, pool) }
  claim if result is some(made) { passes_over_nobody(made, pool) }
  claim if result is some(made) { takes_equals_in_order(made, pool) }
  claim if languages.understand_each_other(people) {
    result is some(made) and every crew in made.crews { crew.is_empty() }
  }

  made = if languages.speakers_in_need(people).is_empty() {
    Plan { minutes, spoken: choose_spoken(people, []), crews: [[]], turn_minutes: minutes }
  } else {
    try search(people, minutes, pool)
  }

  if not (made.serves(people) and is_staffed(made, pool)) {
    panic("the search made a plan that breaks a rule")
  }

  made
}

// The same channels and turns for a new list of participants. Returns none if they aren't enough,
// if one of them could be dropped, or if the pool lacks one of their interpreters.
pub fn reuse_channels(earlier: Plan, people: [Participant], pool: [Interpreter]) -> Plan? {
  claim if result is some(made) {
    made == Plan { ..earlier, spoken: made.spoken } and is_workable(made, people, pool)
  }

  is_just_enough =
    demands(people).any(demand => earlier.crews.all(crew => meets_exactly(crew, demand)))
  if not is_just_enough { return none }

  floors = earlier.crews[0].map(channel => channel.floor)
  made = Plan { ..earlier, spoken: choose_spoken(people, floors) }
  if not made.serves(people) { panic("channels that meet a demand serve everyone") }
  if is_staffed(made, pool) { made } else { none }
}

// The crew has one of the routings for each of the demand's floors, and nothing else.
fn meets_exactly(crew: [Channel], demand: Demand) -> Bool {
  var used = 0
  for options in demand {
    routing = options.first_where(option => option.directions.all(direction => {
      crew.any(channel => channel.floor == option.floor and channel.direction == direction)
    }))

    used += (routing else return false).directions.size
  }

  used == crew.size
}

fn is_staffed(made: Plan, pool: [Interpreter]) -> Bool {
  made.team().all(id => pool.any(who => who.id == id and made.suits(who)))
}

// Everyone understands, and each interpreter is from the pool and can do their part.
spec fn is_workable(made: Plan, people: [Participant], pool: [Interpreter]) -> Bool {
  plans.everyone_understands(people, made)
    and plans.one_direction_at_a_time(made)
    and every crew in made.crews {
      every channel in crew {
        any who in pool {
          who.id == channel.interpreter
            and plans.asks_only_what_is_offered(made, who)
            and plans.is_within_limit(made, who)
        }
      }
    }
}

// Meeting any one of these is enough. There's one for each set of floor languages that gives every
// speaker in need a language, and has none to spare.
pub fn demands(people: [Participant]) -> List<Demand> {
  speakers = languages.speakers_in_need(people)
  var sets: List<List<Language>> = [[]]
  for language in Language.all { sets += sets.map(set => set + [language]) }

  // Each set comes after all of its subsets.
  var least = List<List<Language>>()
  for set in sets {
    is_enough = speakers.all(speaker => speaker.speaks.any(language => set.has(language)))
    has_spare = least.any(smaller => smaller.all(language => set.has(language)))
    if is_enough and not has_spare { least.push(set) }
  }

  least.map(set => set.map(floor => routings.routings(floor, people)))
}

// Finding a team only takes in whether a limit covers the meeting, so the preferences come
// afterward. A newcomer may make someone spare, so the preferred team is planned again. This ends,
// since each round's team is smaller, has longer limits or comes earlier.
fn search(people: [Participant], minutes: MeetingMinutes, pool: [Interpreter]) -> Plan? {
  claim if result is some(made) { made.minutes == minutes and passes_over_nobody(made, pool) }
  claim if result is some(made) { takes_equals_in_order(made, pool) }

  choices = demands(people)
  var made = write_plan(try team_without_spares(choices, minutes, pool), people, minutes, pool)
  loop {
    preferred = preferences.with_longer_limits(made, pool)
      else preferences.with_earlier_equals(made, pool)
      else return made

    team =
      team_without_spares(choices, minutes, preferred) else panic("they can take the same seats")
    made = write_plan(team, people, minutes, preferred)
  }
}

fn team_without_spares(choices: [Demand], minutes: MeetingMinutes, pool: [Interpreter]) -> Team? {
  candidates = List.filled_by(pool.size, i => Candidate(i, pool[i], minutes))
  var team = try team_with_fewest_relays(choices, candidates)

  // `teams.choose` settles on its floors and on who gets the relays before it shrinks its team.
  // Another choice that's as good may do without one of them.
  for member in copy team.members {
    rest = crews.without(team.members, member)
    if team_with_fewest_relays(choices, rest, limit: team.relayed + 1) is some(smaller) {
      team = smaller
    }
  }

  team
}

// Of those with as few, the smallest. Returns none if all relay to `limit` listeners or more.
fn team_with_fewest_relays(
  choices: [Demand],
  candidates: [Candidate],
  limit: Int = Int.max_value(),
) -> Team? {
  found = choices.filter_map(demand => teams.choose(demand, candidates, limit))
  found.min_by(team => (team.relayed, team.members.size))
}

fn write_plan(
  team: Team,
  people: [Participant],
  minutes: MeetingMinutes,
  pool: [Interpreter],
) -> Plan {
  spoken = choose_spoken(people, team.crews.first.map(seat => seat.floor))
  first = channels(team.crews.first, pool)
  limit = team.members.map(member => pool[member.index].max_turn_minutes).min() else minutes
  if limit >= minutes {
    return Plan { minutes, spoken, crews: [first], turn_minutes: minutes }
  }

  // Take as few turns as the limit allows, and even them out, so that 40 minutes with a limit of 30
  // are 20 and 20.
  turn_minutes = minutes.ceil_div(minutes.ceil_div(limit))
  Plan { minutes, spoken, crews: [first, channels(team.crews.second, pool)], turn_minutes }
}

fn channels(seats: [Seat], pool: [Interpreter]) -> List<Channel> {
  seats.map(seat => Channel {
    floor: seat.floor,
    direction: seat.direction,
    interpreter: pool[seat.holder.index].id,
  })
}

// Each speaker uses their favorite among the languages that everyone understands, or else among
// those that are interpreted.
fn choose_spoken(people: [Participant], interpreted: [Language]) -> List<Language?> {
  common = languages.common_languages(people)
  people.map(person => {
    person.speaks.first_where(language => common.has(language))
      else person.speaks.first_where(language => interpreted.has(language))
  })
}

// A meeting's language plan and turns, and the check that every plan has to pass. The search in
// teams.stet only proposes, so it can change without putting these rules at risk.
import ./languages { Direction, Directions, Language, Participant }

pub type MeetingMinutes = Int where 1 <= it <= 24 * 60
pub type TurnLimit = Int where it >= 1

pub data Interpreter { id: Text, directions: Directions, max_turn_minutes: TurnLimit }

// What one interpreter does while a participant is speaking `floor`. If the direction starts from
// another language, they're the second of a relay, and listen to a colleague.
pub data Channel { floor: Language, direction: Direction, interpreter: Text }

pub type Crew = List<Channel>
pub type Crews = List<Crew> where 1 <= it.size <= 2

// `spoken` has each participant's language, in their order, or none if they only listen. The crews
// alternate, and whoever is in both works without a break. If nobody is needed, the crew is empty.
pub data Plan {
  minutes: MeetingMinutes,
  spoken: List<Language?>,
  crews: Crews,
  turn_minutes: MeetingMinutes,
}

pub spec fn Plan.books(self, id: Str) -> Bool {
  any crew in @crews {
    any channel in crew { channel.interpreter == id }
  }
}

// The ids of the interpreters who are booked.
pub fn Plan.team(self) -> List<Text> {
  claim every crew in @crews {
    every channel in crew { result.has(channel.interpreter) }
  }

  claim every id: Text { result.has(id) == @books(id) }

  var team = List<Text>()
  for crew in @crews {
    for channel in crew { team.push_unique(channel.interpreter) }
  }

  team
}

pub spec fn is_handed_over(before: Plan, after: Plan, from: Str, to: Str) -> Bool {
  after.minutes == before.minutes
    and after.spoken == before.spoken
    and after.turn_minutes == before.turn_minutes
    and after.crews.size == before.crews.size
    and every i, crew in before.crews { is_crew_handed_over(crew, after.crews[i], from, to) }
}

pub spec fn is_crew_handed_over(before: [Channel], after: [Channel], from: Str, to: Str) -> Bool {
  after.size == before.size and every i, channel in before {
    after[i].floor == channel.floor
      and after[i].direction == channel.direction
      and if channel.interpreter == from {
        after[i].interpreter == to
      } else {
        after[i].interpreter == channel.interpreter
      }
  }
}

// The same plan, with one interpreter's channels given to another.
pub fn Plan.handed_over(self, from: Str, to: Str) -> Plan {
  claim is_handed_over(self, result, from, to)

  crews = @crews.map(crew => crew.map(channel => {
    if channel.interpreter == from { Channel { ..channel, interpreter: to } } else { channel }
  }))

  Plan { ..self, crews }
}

// The listener understands the floor, or someone who interprets it, or someone else who interprets
// that interpreter.
pub spec fn can_follow(listener: Participant, floor: Language, crew: [Channel]) -> Bool {
  listener.follows(floor) or any first in crew {
    first.floor == floor
      and first.direction.from == floor
      and (listener.follows(first.direction.to) or any second in crew {
        second.floor == floor
          and second.interpreter != first.interpreter
          and second.direction.from == first.direction.to
          and listener.follows(second.direction.to)
      })
  }
}

pub spec fn everyone_understands(people: [Participant], plan: Plan) -> Bool {
  plan.spoken.size == people.size and every i, speaker in people {
    speaker.speaks.is_empty()
      or (plan.spoken[i] is some(floor) and speaker.speaks.has(floor) and every crew in plan.crews {
        every listener in people { can_follow(listener, floor, crew) }
      })
  }
}

pub spec fn one_direction_at_a_time(plan: Plan) -> Bool {
  every crew in plan.crews {
    every a in crew {
      every b in crew {
        if a.floor == b.floor and a.interpreter == b.interpreter { a.direction == b.direction }
      }
    }
  }
}

// Its interpreter listens to the floor, or to a colleague who does.
pub spec fn is_fed(channel: Channel, crew: [Channel]) -> Bool {
  channel.direction.from == channel.floor or any first in crew {
    first.floor == channel.floor
      and first.direction.from == channel.floor
      and first.direction.to == channel.direction.from
      and first.interpreter != channel.interpreter
  }
}

// The channel that the listener should tune to, with a direct one ahead of a relay.
pub fn channel_for(listener: Participant, floor: Language, crew: [Channel]) -> Channel? {
  claim if result is not none { can_follow(listener, floor, crew) }
  claim if result is none {
    listener.follows(floor) or not can_follow(listener, floor, crew)
  }

  claim if result is some(heard) {
    crew.has(heard)
      and heard.floor == floor
      and listener.follows(heard.direction.to)
      and is_fed(heard, crew)
  }

  useful = crew.filter(channel => channel.floor == floor and listener.follows(channel.direction.to))
  if useful.first_where(channel => channel.direction.from == floor) is some(direct) {
    return direct
  }

  useful.first_where(second => crew.any(first => {
    first.floor == floor
      and first.direction.from == floor
      and first.direction.to == second.direction.from
      and first.interpreter != second.interpreter
  }))
}

// Whether the plan works for the participants, whoever its interpreters are.
pub fn Plan.serves(self, people: [Participant]) -> Bool {
  claim if result {
    everyone_understands(people, self) and one_direction_at_a_time(self)
  }

  claim if result and languages.understand_each_other(people) {
    every crew in @crews { crew.is_empty() }
  }

  is_wanted = not languages.speakers_in_need(people).is_empty()
  @names_each_language(people)
    and @crews.all(crew => is_wanted or crew.is_empty())
    and @crews.all(crew => has_no_clash(crew))
    and Language.all.all(floor => not @spoken.has(floor) or @carries(floor, people))
}

fn Plan.names_each_language(self, people: [Participant]) -> Bool {
  @spoken.size == people.size and every i, person in people {
    if @spoken[i] is some(floor) { person.speaks.has(floor) } else { person.speaks.is_empty() }
  }
}

fn Plan.carries(self, floor: Language, people: [Participant]) -> Bool {
  @crews.all(crew => people.all(listener => {
    listener.follows(floor) or channel_for(listener, floor, crew) is not none
  }))
}

fn has_no_clash(crew: [Channel]) -> Bool {
  crew.all(a => crew.all(b => a.floor != b.floor or a.interpreter != b.interpreter or a == b))
}

// The crew that's working, this many minutes after the start.
pub spec fn Plan.crew_at(self, minute: Int) -> Int { minute / @turn_minutes % @crews.size }

// Its times are minutes after the meeting's start.
pub data Turn { start: Size, end: Size, crew: Size }

pub fn Plan.turns(self) -> List<Turn> {
  // The turns fill the meeting, with no gap or overlap.
  claim result.size > 0 and result[0].start == 0 and result[result.size - 1].end == @minutes
  claim every i in 1..result.size { result[i].start == result[i - 1].end }
  claim every turn in result { turn.start < turn.end and turn.crew < @crews.size }
  claim every turn in result {
    every minute in turn.start..turn.end { @crew_at(minute) == turn.crew }
  }

  List.filled_by(@minutes.ceil_div(@turn_minutes), i => Turn {
    start: i * @turn_minutes,
    end: min((i + 1) * @turn_minutes, @minutes),
    crew: i % @crews.size,
  })
}

// In each minute of `earlier`, the same people speak and interpret the same languages.
pub spec fn begins_with(plan: Plan, earlier: Plan) -> Bool {
  plan.minutes >= earlier.minutes
    and plan.spoken == earlier.spoken
    and every minute in 0..earlier.minutes {
      plan.crews[plan.crew_at(minute)] == earlier.crews[earlier.crew_at(minute)]
    }
}

// The same plan for a longer meeting. A single crew has one turn, and two go on alternating.
pub fn Plan.extended_to(self, minutes: MeetingMinutes) -> Plan {
  claim if minutes >= @minutes { begins_with(result, self) }

  Plan { ..self, minutes, turn_minutes: if @crews.size == 1 { minutes } else { @turn_minutes } }
}

pub fn is_in(crew: [Channel], id: Str) -> Bool { crew.any(channel => channel.interpreter == id) }

// Whether one of the interpreter's turns ends more than this many minutes after the start.
pub fn Plan.has_turn_after(self, id: Str, minutes: Size) -> Bool {
  claim result == any minute in minutes..@minutes { @works(id, minute) }

  for minute in minutes..@minutes {
    if is_in(@crews[minute / @turn_minutes % @crews.size], id) { return true }
  }

  false
}

// What one interpreter does in the first turn and in the second, which the later turns repeat. It's
// quicker to compare than their turns, of which there can be 1,440.
data Part { turn_minutes: Int, first: Crew, second: Crew }

fn Plan.part_of(self, id: Str) -> Part {
  own = @crews.map(crew => crew.filter(channel => channel.interpreter == id))
  Part {
    turn_minutes: min(@turn_minutes, @minutes),
    first: own[0],
    second: if @turn_minutes < @minutes { own[1 % own.size] } else { [] },
  }
}

// Whether the interpreter's agenda would show the same turns and channels for both plans.
pub fn Plan.has_same_part(self, other: Plan, id: Str) -> Bool {
  claim if result { is_same_work(self, other, id) }

  @minutes == other.minutes and @part_of(id) == other.part_of(id)
}

pub spec fn is_same_work(a: Plan, b: Plan, id: Str) -> Bool {
  a.minutes == b.minutes and every minute in 0..a.minutes {
    every channel: Channel {
      if channel.interpreter == id {
        a.crews[a.crew_at(minute)].has(channel) == b.crews[b.crew_at(minute)].has(channel)
      }
    }
  }
}

pub spec fn Plan.works(self, id: Str, minute: Int) -> Bool {
  0 <= minute < @minutes and any channel in @crews[@crew_at(minute)] { channel.interpreter == id }
}

// Wherever you start counting, they get a break before their limit has been passed.
pub spec fn is_within_limit(plan: Plan, who: Interpreter) -> Bool {
  every start in 0..plan.minutes {
    any minute in start..start + who.max_turn_minutes + 1 { not plan.works(who.id, minute) }
  }
}

pub spec fn asks_only_what_is_offered(plan: Plan, who: Interpreter) -> Bool {
  every crew in plan.crews {
    every channel in crew {
      if channel.interpreter == who.id { who.directions.has(channel.direction) }
    }
  }
}

pub spec fn can_work(plan: Plan, who: Interpreter) -> Bool {
  asks_only_what_is_offered(plan, who) and is_within_limit(plan, who)
}

// Whether the interpreter can do their part of the plan.
pub fn Plan.suits(self, who: Interpreter) -> Bool {
  claim result == can_work(self, who)

  @longest_stretch(who.id) <= who.max_turn_minutes and @crews.all(crew => {
    crew.all(channel => channel.interpreter != who.id or who.directions.has(channel.direction))
  })
}

fn Plan.longest_stretch(self, id: Str) -> Int {
  claim every start in 0..@minutes {
    any minute in start..start + result + 1 { not @works(id, minute) }
  }

  claim (every minute in 0..result { @works(id, minute) })
    or every minute in @turn_minutes..@turn_minutes + result { @works(id, minute) }

  if @crews.all(crew => is_in(crew, id)) { return @minutes }
  first_turn = min(@turn_minutes, @minutes)
  if is_in(@crews[0], id) { return first_turn }

  // The second crew's only turn may be the last, which can be shorter.
  if @crews.any(crew => is_in(crew, id)) { min(@turn_minutes, @minutes - first_turn) } else { 0 }
}

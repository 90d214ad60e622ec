// Reads the rules back from what the server sends, as the people who act on it would. This calls
// none of the server's code.
import json { Json }
import random
import time { Timestamp }
import server/scenarios
import ./clients { at, book_at, new_interpreter, new_meeting, new_organizer, with_server }
import ./examples { pool_of, room }
import ./languages { Direction, Language, Participant }
import ./plans { Interpreter }

pub data Member { id: Text, name: Text }
pub data Speaker { name: Text, language: Language }
pub data Job { floor: Language, from: Language, to: Language }

pub data Channel {
  floor: Language,
  from: Language,
  to: Language,
  interpreter: Text,
  listeners: List<Text>,
}

pub data Crew { channels: List<Channel> }
pub data Turn { start: Timestamp, end: Timestamp, crew: Size }

pub data SentPlan is Json {
  start: Timestamp,
  end: Timestamp,
  team: List<Member>,
  speakers: List<Speaker>,
  crews: List<Crew>,
  turns: List<Turn>,
}

pub data OwnTurn { start: Timestamp, end: Timestamp, channels: List<Job> }
pub data Entry { start: Timestamp, end: Timestamp, turns: List<OwnTurn> }
pub data SentAgenda is Json { bookings: List<Entry> }

pub fn minute(of: Timestamp) -> Int { of.to_parts().0 / 60 }

fn knows(person: Participant, language: Language) -> Bool {
  person.speaks.has(language) or person.understands.has(language)
}

// Rules 1 and 3. Each participant needs a name of their own.
pub fn check_listeners(plan: SentPlan, people: [Participant], minutes: Int) {
  talkers = people.filter(person => not person.speaks.is_empty())
  expect plan.speakers.map(speaker => speaker.name) == talkers.map(person => person.name)
  for i, speaker in plan.speakers { expect talkers[i].speaks.has(speaker.language) }

  expect minute(plan.end) - minute(plan.start) == minutes
  if talkers.all(one => one.speaks.any(language => people.all(other => knows(other, language)))) {
    expect plan.team.is_empty() and plan.crews.is_empty() and plan.turns.is_empty()
    expect plan.speakers.all(speaker => people.all(other => knows(other, speaker.language)))
    return
  }

  var reached = plan.start
  for turn in plan.turns {
    expect turn.start == reached and turn.start < turn.end and turn.crew < plan.crews.size
    reached = turn.end
  }

  expect reached == plan.end
  for crew in plan.crews {
    for speaker in plan.speakers { check_floor(crew, speaker.language, people) }
    expect crew.channels.all(one => plan.speakers.any(speaker => speaker.language == one.floor))
    expect crew.channels.all(one => plan.team.any(member => member.id == one.interpreter))
  }
}

fn check_floor(crew: Crew, floor: Language, people: [Participant]) {
  open = crew.channels.filter(channel => channel.floor == floor)
  for person in people {
    sent_to = open.filter(channel => channel.listeners.has(person.name))
    expect sent_to.size == if knows(person, floor) { 0 } else { 1 }
    expect sent_to.all(channel => knows(person, channel.to))
  }

  for channel in open {
    expect open.count(other => other.interpreter == channel.interpreter) == 1
    expect channel.from == floor
      or open.any(first => first.from == floor and first.to == channel.from)
  }
}

// What the plan tells the organizer about this interpreter, in the form of their agenda.
pub fn part_of(plan: SentPlan, name: Str) -> Entry? {
  id = (try plan.team.first_where(member => member.name == name)).id
  turns = plan.turns.filter_map(turn => {
    own = plan.crews[turn.crew].channels.filter(channel => channel.interpreter == id)
    if own.is_empty() { return none }
    channels = own.map(channel => Job { floor: channel.floor, from: channel.from, to: channel.to })
    OwnTurn { start: turn.start, end: turn.end, channels }
  })

  expect not turns.is_empty()
  Entry { start: plan.start, end: plan.end, turns }
}

// Rules 2 and 4.
pub fn can_work(entry: Entry, who: Interpreter) -> Bool {
  var since = entry.start, until = entry.start
  for turn in entry.turns {
    if turn.start != until { since = turn.start }
    until = turn.end
    if minute(until) - minute(since) > who.max_turn_minutes { return false }
    if not turn.channels.all(job => who.directions.has(Direction { from: job.from, to: job.to })) {
      return false
    }
  }

  true
}

fn draw_room(edit rng: random.Rng) -> List<Participant> {
  kinds = ["de", "fr", "it", "rm", "rm de", "fr/de", "it/fr", "/it", "/rm fr", "de it/rm"]
  room(List.filled_by(1 + rng.below(5), _ => kinds[rng.below(kinds.size)]))
}

// Only German has interpreters to and from every language, so relays are common.
const offers: List<(Str, Int)> = [
  ("de>fr fr>de", 30),
  ("de>fr fr>de fr>it", 45),
  ("de>it it>de", 20),
  ("de>it it>de it>fr", 90),
  ("de>rm rm>de", 600),
  ("rm>it fr>rm", 25),
]

test "each listener is sent to a channel that they understand, and each interpreter to their turns" (
  seed: Int,
) with scenarios {
  set_time_limit(120s)
  with_server(() => {
    var rng = random.new(seed)
    pool = pool_of(offers)
    interpreters =
      List.filled_by(pool.size, i => new_interpreter("int{i}", offers[i].0, offers[i].1))
    ann = new_organizer("ann")
    for _ in 0..8 {
      (people, minutes) = (draw_room(edit rng), 1 + rng.below([20, 100, 500][rng.below(3)]))
      meeting = new_meeting(ann, minutes, json.encode(people))
      booked = book_at(ann, meeting, at("08:07"))
      expect booked.status() == 200 and ann.get(meeting).json_at("booking") == booked.body

      plan = json.decode<SentPlan>(booked.body)
      expect "{plan.start}" == at("08:07")
      check_listeners(plan, people, minutes)
      for i, who in pool {
        agenda = json.decode<SentAgenda>(interpreters[i].get("/interpreter/bookings").body)
        expect agenda.bookings == [plan].filter_map(one => part_of(one, "int{i}"))
        expect agenda.bookings.all(entry => can_work(entry, who))
      }

      expect ann.delete(meeting).status() == 204
    }
  })
}

// A plan as its organizer sees it, with names and times of day.
import json { Json }
import time { Timestamp }
import ./calendar
import ./languages { Language, Participant }
import ./plans { Channel }
import ./state { Booking, State }

// `name` is left out if the interpreter has left or lost the role since their last turn.
pub data Member { id: Text, name: Text? }
pub data Speaker { name: Text, language: Language }

pub data ChannelView {
  floor: Language,
  from: Language,
  to: Language,
  interpreter: Text,
  listeners: List<Text>,
}

pub data CrewView { channels: List<ChannelView> }
pub data TurnView { start: Timestamp, end: Timestamp, crew: Int }

pub data PlanView is Json {
  start: Timestamp,
  end: Timestamp,
  team: List<Member>,
  speakers: List<Speaker>,
  crews: List<CrewView>,
  turns: List<TurnView>,
}

pub fn of(state: State, people: [Participant], booking: Booking) -> PlanView {
  claim result.start == calendar.timestamp(booking.span.start)
  claim result.end == calendar.timestamp(booking.span.end)
  claim every id: Text {
    result.team.any(member => member.id == id) == booking.plan.books(id)
  }

  // Everyone who speaks is listed with their language, and nobody else is.
  claim every i, person in people {
    if booking.plan.spoken[i] is some(language) {
      result.speakers.has(Speaker { name: person.name, language })
    }
  }

  claim every speaker in result.speakers {
    any i, person in people {
      person.name == speaker.name and booking.plan.spoken[i] == speaker.language
    }
  }

  // The crews and the turns are left out only if nobody is booked.
  claim if result.team.is_empty() {
    result.crews.is_empty() and result.turns.is_empty()
  } else {
    result.crews.size == booking.plan.crews.size
      and (every i, crew in booking.plan.crews {
        shows_crew(result.crews[i], crew) and guides(result.crews[i], crew, people)
      })
  }

  claim if not result.team.is_empty() {
    result.turns.size == booking.plan.turns().size and every i, turn in booking.plan.turns() {
      result.turns[i].start == calendar.timestamp(booking.span.start + turn.start)
        and result.turns[i].end == calendar.timestamp(booking.span.start + turn.end)
        and result.turns[i].crew == turn.crew
    }
  }

  (plan, start) = (booking.plan, booking.span.start)
  var view = PlanView {
    start: calendar.timestamp(start),
    end: calendar.timestamp(booking.span.end),
    team: plan.team().map(id => Member { id, name: state.profiles.get(id)?.name }),
    speakers: speakers(people, plan.spoken),
    crews: [],
    turns: [],
  }

  if view.team.is_empty() { return view }
  view.crews = plan.crews.map(crew => crew_view(crew, people))
  view.turns = plan.turns().map(turn => TurnView {
    start: calendar.timestamp(start + turn.start),
    end: calendar.timestamp(start + turn.end),
    crew: turn.crew,
  })

  view
}

fn speakers(people: [Participant], spoken: [Language?]) -> List<Speaker> {
  claim people.size <= spoken.size
  claim every i, person in people {
    if spoken[i] is some(language) { result.has(Speaker { name: person.name, language }) }
  }

  claim every speaker in result {
    any i, person in people {
      person.name == speaker.name and spoken[i] == speaker.language
    }
  }

  var found = List<Speaker>()
  for i, person in people {
    if spoken[i] is some(language) { found.push(Speaker { name: person.name, language }) }
  }

  found
}

pub spec fn shows_crew(view: CrewView, crew: [Channel]) -> Bool {
  view.channels.size == crew.size and every i, shown in view.channels {
    shown.floor == crew[i].floor
      and shown.from == crew[i].direction.from
      and shown.to == crew[i].direction.to
      and shown.interpreter == crew[i].interpreter
  }
}

spec fn guides(view: CrewView, crew: [Channel], people: [Participant]) -> Bool {
  leaves_nobody_out(view, crew, people)
    and misleads_nobody(view, crew, people)
    and sends_nobody_two_ways(view, people)
}

// Whoever needs the crew to follow a floor is listed on one of that floor's channels.
spec fn leaves_nobody_out(view: CrewView, crew: [Channel], people: [Participant]) -> Bool {
  every person in people {
    every floor: Language {
      if plans.can_follow(person, floor, crew) and not person.follows(floor) {
        any shown in view.channels { shown.floor == floor and shown.listeners.has(person.name) }
      }
    }
  }
}

// Whoever is listed on a channel needs it and understands it, and the floor does reach it.
spec fn misleads_nobody(view: CrewView, crew: [Channel], people: [Participant]) -> Bool {
  view.channels.size == crew.size and every i, channel in crew {
    every name in view.channels[i].listeners {
      plans.is_fed(channel, crew) and any person in people {
        person.name == name
          and person.follows(channel.direction.to)
          and not person.follows(channel.floor)
      }
    }
  }
}

// A name is on two of a floor's channels only if two participants have it.
spec fn sends_nobody_two_ways(view: CrewView, people: [Participant]) -> Bool {
  every a in view.channels {
    every b in view.channels {
      every name in a.listeners {
        if a.floor == b.floor and b.listeners.has(name) and a != b {
          any one in people {
            any other in people { one.name == name and other.name == name and one != other }
          }
        }
      }
    }
  }
}

fn crew_view(crew: [Channel], people: [Participant]) -> CrewView {
  claim shows_crew(result, crew)
  claim leaves_nobody_out(result, crew, people)
  claim misleads_nobody(result, crew, people)
  claim sends_nobody_two_ways(result, people)

  channels = crew.map(channel => ChannelView {
    floor: channel.floor,
    from: channel.direction.from,
    to: channel.direction.to,
    interpreter: channel.interpreter,
    listeners: listeners_of(channel, crew, people),
  })

  prove every person in people {
    every floor: Language {
      if not person.follows(floor) and plans.channel_for(person, floor, crew) is some(heard) {
        crew.find(heard) is some(i)
          and channels[i].floor == floor
          and channels[i].listeners.has(person.name)
      }
    }
  }

  CrewView { channels }
}

fn listeners_of(channel: Channel, crew: [Channel], people: [Participant]) -> List<Text> {
  claim every person in people {
    if listens_to(person, channel, crew) { result.has(person.name) }
  }

  claim every name in result {
    any person in people { person.name == name and listens_to(person, channel, crew) }
  }

  people.filter(person => listens_to(person, channel, crew)).map(person => person.name)
}

fn listens_to(person: Participant, channel: Channel, crew: [Channel]) -> Bool {
  not person.follows(channel.floor) and plans.channel_for(person, channel.floor, crew) == channel
}

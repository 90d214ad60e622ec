// A plan as its organizer sees it, with names and times of day.
import json { Json }
import time { Timestamp }
import ./calendar
import ./languages { Language, Participant }
import ./plans { Channel }
import ./state { Booking, State }

// `name` is left out once an interpreter of a past meeting has left.
data Member { id: Text, name: Text? }
data Speaker { name: Text, language: Language }

data ChannelView {
  floor: Language,
  from: Language,
  to: Language,
  interpreter: Text,
  listeners: List<Text>,
}

data CrewView { channels: List<ChannelView> }
data TurnView { start: Timestamp, end: Timestamp, crew: Int }

pub data PlanView is Json {
  start: Timestamp,
  end: Timestamp,
  team: List<Member>,
  speakers: List<Speaker>,
  crews: List<CrewView>,
  turns: List<TurnView>,
}

pub fn of(state: State, people: [Participant], booking: Booking) -> PlanView {
  (plan, start) = (booking.plan, booking.span.start)
  var view = PlanView {
    start: calendar.timestamp(start),
    end: calendar.timestamp(booking.span.end),
    team: plan.team().map(id => Member { id, name: state.profiles.get(id)?.name }),
    speakers: [],
    crews: [],
    turns: [],
  }

  for i, person in people {
    if plan.spoken[i] is some(language) {
      view.speakers.push(Speaker { name: person.name, language })
    }
  }

  if view.team.is_empty() { return view }
  view.crews = plan.crews.map(crew => crew_view(crew, people))
  view.turns = plan.turns().map(turn => TurnView {
    start: calendar.timestamp(start + turn.start),
    end: calendar.timestamp(start + turn.end),
    crew: turn.crew,
  })

  view
}

fn crew_view(crew: [Channel], people: [Participant]) -> CrewView {
  channels = crew.map(channel => ChannelView {
    floor: channel.floor,
    from: channel.direction.from,
    to: channel.direction.to,
    interpreter: channel.interpreter,
    listeners: people
      .filter(person => listens_to(person, channel, crew))
      .map(person => person.name),
  })

  CrewView { channels }
}

fn listens_to(person: Participant, channel: Channel, crew: [Channel]) -> Bool {
  not person.follows(channel.floor) and plans.channel_for(person, channel.floor, crew) == channel
}

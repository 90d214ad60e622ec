// A plain diary of two organizers who compete for four interpreters, from 22:00 until after
// midnight. It decides who is free, and the planner, which has a model of its own, whether they
// make a team. diary_draws.tests draws its steps, and diary_runs.tests has the tests.
import json
import time { Timestamp }
import server/scenarios { TestClient, move_clock }
import ./clients {
  book_at, end_at, give_roles, meeting_json, new_interpreter, new_meeting, new_organizer,
  profile_json,
}
import ./examples { pool_of, room }
import ./languages { Direction, Participant }
import ./model
import ./planner
import ./plans { Interpreter }
import ./readback { SentAgenda, SentPlan, minute }

// 22:00 on the day that a scene starts, in minutes since 1970.
pub const evening = 20_878 * 1_440 + 22 * 60

fn time_of(at: Int) -> Text { "{Timestamp.of(Moment.from_seconds(at * 60))}" }

pub data Worker {
  name: Text,
  client: TestClient,
  offer: Interpreter,
  from: Int,
  until: Int,
  stopped: Int = 0,  // when they last interpreted, up to now
}

pub data Meeting {
  organizer: TestClient,
  path: Text,
  people: List<Participant>,
  minutes: Int,
  title: Text = "Claim",
  plan: SentPlan? = none,
}

pub data SentNotice is json.Json {
  number: Int = 0,
  at: Timestamp,
  kind: Text,
  title: Text,
  start: Timestamp,
  end: Timestamp,
  old_start: Timestamp? = none,
  meeting: Text? = none,
}

pub data Diary {
  now: Int,
  workers: List<Worker>,
  meetings: List<Meeting>,
  told: Map<Text, List<SentNotice>> = Map(),  // what each member has been sent so far
  outcomes: List<(Size, Text)> = [],          // each meeting that was dropped out of in this step
}

pub const offers: List<(Str, Int)> = [
  ("de>fr fr>de", 30),
  ("de>fr fr>de de>it", 60),
  ("de>it it>de fr>de", 90),
  ("de>fr fr>de it>de", 20),
]

pub const rooms: List<List<Str>> = [
  ["de", "fr"],
  ["de", "/fr"],
  ["fr", "/it"],
  ["de", "it"],
  ["de", "fr de"],
]

pub fn Diary.new() -> Diary {
  move_clock(13h)
  (pool, from, until) = (pool_of(offers), evening, evening + 400)
  workers = List.filled_by(offers.size, i => {
    client = new_interpreter("int{i}", offers[i].0, offers[i].1, [(time_of(from), time_of(until))])
    Worker { name: "int{i}", client, offer: pool[i], from, until }
  })

  organizers = [new_organizer("ann"), new_organizer("bo")]
  meetings = List.filled_by(5, i => {
    (organizer, people, minutes) = (organizers[i % 2], room(rooms[i % 4]), 20 + 10 * i)
    Meeting {
      organizer,
      path: new_meeting(organizer, minutes, json.encode(people)),
      people,
      minutes,
    }
  })

  Diary { now: evening, workers, meetings }
}

// The diary's own rules, which ask the server nothing.

fn is_in(plan: SentPlan, worker: Worker) -> Bool {
  plan.team.any(member => member.name == worker.name)
}

fn Diary.is_free(self, worker: Worker, meeting: Meeting, from: Int) -> Bool {
  until = from + meeting.minutes
  worker.from <= from
    and until <= worker.until
    and worker.stopped + 15 <= from
    and @meetings.all(other => {
      held = other.plan else return true
      other.path == meeting.path
        or not is_in(held, worker)
        or minute(held.end) + 15 <= from
        or until + 15 <= minute(held.start)
    })
}

fn Diary.can_staff(self, meeting: Meeting, from: Int, workers: [Worker]) -> Bool {
  free = workers.filter(worker => @is_free(worker, meeting, from)).map(worker => worker.offer)
  planner.plan(meeting.people, meeting.minutes, free) is not none
}

fn Diary.can_book(self, meeting: Meeting, from: Int) -> Bool {
  from >= @now and @can_staff(meeting, from, @workers)
}

fn Diary.can_stay_on(self, meeting: Meeting, plan: SentPlan) -> Bool {
  @workers.all(worker => {
    part = readback.part_of(plan, worker.name) else return true

    // They need no break from the meeting that they're in, and what has passed doesn't count.
    from = if worker.from <= @now { 0 } else { worker.from }
    @is_free(Worker { ..worker, from, stopped: 0 }, meeting, minute(plan.start))
      and readback.can_work(part, worker.offer)
  })
}

// The meetings whose bookings this interpreter is still to work in, and couldn't.
fn Diary.misfits(self, worker: Worker) -> List<Size> {
  var found = List<Size>()
  for which, meeting in @meetings {
    part = readback.part_of(meeting.plan else continue, worker.name) else continue
    fits = worker.from <= max(minute(part.start), @now)
      and minute(part.end) <= worker.until
      and readback.can_work(part, worker.offer)
    if part.turns.any(turn => minute(turn.end) > @now) and not fits { found.push(which) }
  }

  found
}

pub fn Diary.under_way(self) -> Size? {
  @meetings.find_where(
    meeting => meeting.plan is some(held) and minute(held.start) < @now < minute(held.end)
  )
}

fn crews_of(plan: SentPlan) -> List<plans.Crew> {
  if plan.crews.is_empty() { return [[]] }
  plan.crews.map(crew => crew.channels.map(one => plans.Channel {
    floor: one.floor,
    direction: Direction { from: one.from, to: one.to },
    interpreter: one.interpreter,
  }))
}

// The plan, with each of these people under the name that's at their place in `renamed`.
fn with_names(take plan: SentPlan, people: [Participant], renamed: [Participant]) -> SentPlan {
  names = Map.of_pairs(List.filled_by(people.size, i => (people[i].name, renamed[i].name)))
  for edit speaker in plan.speakers { speaker.name = names[speaker.name] }
  for edit crew in plan.crews {
    for edit channel in crew.channels {
      channel.listeners = channel.listeners.map(name => names[name])
    }
  }

  plan
}

fn nameless(people: [Participant]) -> List<Participant> {
  people.map(person => Participant { ..person, name: "Someone" })
}

// The plan with its turns carried on, a minute at a time.
fn carried_on(take plan: SentPlan, end: Int) -> SentPlan {
  while minute(plan.end) < end {
    plan.end = Timestamp.of(Moment.from_seconds((minute(plan.end) + 1) * 60))
    last = plan.turns.last() else continue
    is_full =
      minute(last.end) - minute(last.start) == minute(plan.turns[0].end) - minute(plan.start)
    if plan.crews.size == 2 and is_full {
      plan.turns.push(readback.Turn { start: last.end, end: plan.end, crew: 1 - last.crew })
    } else {
      plan.turns[plan.turns.size - 1].end = plan.end
    }
  }

  plan
}

fn Diary.notice(self, kind: Str, title: Str, start: Timestamp, end: Timestamp) -> SentNotice {
  SentNotice { at: Timestamp.of(Moment.from_seconds(@now * 60)), kind, title, start, end }
}

// The title and the entry of each meeting in the interpreter's agenda, by its path.
fn agenda_of(name: Str, meetings: [Meeting], now: Int) -> Map<Text, (Text, readback.Entry)> {
  var found = Map<Text, (Text, readback.Entry)>()
  for meeting in meetings {
    entry = readback.part_of(meeting.plan else continue, name) else continue
    if minute(entry.end) > now { found[meeting.path] = (meeting.title, entry) }
  }

  found
}

fn Diary.due_to_worker(self, name: Str, earlier: [Meeting]) -> List<SentNotice> {
  (before, after) = (agenda_of(name, earlier, @now), agenda_of(name, @meetings, @now))
  var due = List<SentNotice>()
  for path, (title, entry) in before {
    if not after.has(path) { due.push(@notice("released", title, entry.start, entry.end)) }
  }

  for path, (title, entry) in after {
    booked = @notice("booked", title, entry.start, entry.end)
    if before.get(path) is some((_, held)) {
      if held != entry {
        due.push(SentNotice { ..booked, kind: "changed", old_start: held.start })
      }
    } else {
      due.push(booked)
    }
  }

  due
}

// The steps. Each sends its requests, checks the replies, and writes down what has changed.

// Checks a plan that has just been confirmed against rules 1 to 5, and writes it down.
fn Diary.enter(edit self, which: Size, take meeting: Meeting, from: Int, sent: Str) {
  plan = json.decode<SentPlan>(sent)
  expect minute(plan.start) == from
  readback.check_listeners(plan, meeting.people, meeting.minutes)
  expect model.are_just_enough(crews_of(plan), meeting.people)
  for worker in @workers {
    part = readback.part_of(plan, worker.name) else continue
    expect @is_free(worker, meeting, from) and readback.can_work(part, worker.offer)
  }

  @meetings[which] = Meeting { ..meeting, plan }
}

pub fn Diary.book(edit self, which: Size, from: Int) {
  meeting = copy @meetings[which]
  fits = @can_book(meeting, from)
  window = "from={time_of(from)}&until={time_of(from + meeting.minutes)}"
  expect meeting.organizer.get("{meeting.path}/times?{window}").int_at("times.size")
    == if fits { 1 } else { 0 }

  preview = meeting.organizer.get("{meeting.path}/plan?start={time_of(from)}")
  booked = book_at(meeting.organizer, meeting.path, time_of(from))
  if meeting.plan is some(held) and minute(held.start) == from {
    expect json.decode<SentPlan>(booked.body) == held
    return
  }

  expect booked.status() == (if fits { 200 } else { 409 }) and booked.body == preview.body
  if fits { @enter(which, meeting, from, booked.body) }
}

pub fn Diary.book_all(edit self, minutes_apart: Int) {
  earlier = copy @meetings
  for which in 0..@meetings.size { @book(which, evening + 60 + minutes_apart * which) }
  @compare(earlier)
}

pub fn Diary.cancel(edit self, which: Size) {
  meeting = copy @meetings[which]
  expect meeting.organizer.delete("{meeting.path}/booking").status() == 204
  @meetings[which].plan = none
}

// A new meeting of the same people takes its place.
pub fn Diary.delete(edit self, which: Size) {
  meeting = copy @meetings[which]
  expect meeting.organizer.delete(meeting.path).status() == 204
  path = new_meeting(meeting.organizer, meeting.minutes, json.encode(meeting.people))
  @meetings[which] = Meeting { ..meeting, path, title: "Claim", plan: none }
}

pub fn Diary.edit_meeting(edit self, which: Size, people: [Participant], minutes: Int) {
  earlier = copy @meetings[which]
  meeting = Meeting { ..earlier, people, minutes, title: "At {@now}" }
  saved =
    meeting.organizer.put(meeting.path, meeting_json(minutes, json.encode(people), meeting.title))
  if meeting.plan is some(held)
      and (minutes != earlier.minutes or nameless(people) != nameless(earlier.people)) {
    from = minute(held.start)
    fits = @can_book(meeting, from)
    expect saved.status() == if fits { 200 } else { 409 }
    if not fits { return }

    // Channels that are just enough stay as they are. While its team can serve it, nobody else is
    // booked. Otherwise it's planned like any other.
    plan = json.decode<SentPlan>(saved.json_at("booking"))
    team = @workers.filter(worker => is_in(held, worker))
    if minutes == earlier.minutes and model.are_just_enough(crews_of(held), people) {
      expect crews_of(plan) == crews_of(held) and plan.turns == held.turns
    } else if @can_staff(meeting, from, team) {
      expect plan.team.all(member => held.team.has(member))
    } else {
      expect saved.json_at("booking")
        == meeting.organizer.get("{meeting.path}/plan?start={time_of(from)}").body
    }

    @enter(which, meeting, from, saved.json_at("booking"))
  } else {
    expect saved.status() == 200
    @meetings[which] = Meeting {
      ..meeting,
      plan: meeting.plan.map(held => with_names(held, earlier.people, people)),
    }
  }
}

// Asks for this many more minutes, which may be none or fewer.
pub fn Diary.run_over(edit self, which: Size, more: Int) {
  meeting = Meeting { ..@meetings[which], minutes: @meetings[which].minutes + more }
  end = (meeting.plan.map(held => minute(held.end)) else @now) + more
  reply = end_at(meeting.organizer, meeting.path, time_of(end))
  held = meeting.plan else {
    expect reply.status() == 409 and reply.text_at("error") == "not_booked"
    return
  }

  plan = carried_on(held, end)
  if minute(held.end) <= @now {
    expect reply.status() == 409 and reply.text_at("error") == "in_the_past"
  } else if more < 0 or meeting.minutes > 1_440 {
    expect reply.status() == 400
  } else if more > 0 and not @can_stay_on(meeting, plan) {
    expect reply.status() == 409 and reply.text_at("error") == "no_team"
  } else {
    expect reply.status() == 200 and json.decode<SentPlan>(reply.body) == plan
    readback.check_listeners(plan, meeting.people, meeting.minutes)
    @meetings[which] = Meeting { ..meeting, plan }
  }
}

// Checks what has become of a booking that this interpreter has just dropped out of, and returns
// what its organizer should be told.
fn Diary.repair(edit self, which: Size, leaver: Str) -> Text {
  meeting = copy @meetings[which]
  held = meeting.plan else panic("it was booked")
  from = minute(held.start)
  @meetings[which].plan = none
  if from < @now { return "called_off" }

  part = readback.part_of(held, leaver) else panic("they were in it")
  able = @workers.filter(worker => {
    not is_in(held, worker)
      and @is_free(worker, meeting, from)
      and readback.can_work(part, worker.offer)
  })

  if able.max_by(worker => worker.offer.max_turn_minutes) is some(stand_in) {
    sent = meeting.organizer.get(meeting.path).json_at("booking")
    plan = json.decode<SentPlan>(sent)
    expect plan.team.size == held.team.size and readback.part_of(plan, stand_in.name) == part
    for member in held.team.filter(member => member.name != leaver) {
      expect readback.part_of(plan, member.name) == readback.part_of(held, member.name)
    }

    @enter(which, meeting, from, sent)
    return "stand_in"
  }

  others = @workers.filter(worker => worker.name != leaver)
  rest = others.filter(worker => is_in(held, worker))
  team = @workers.filter(worker => is_in(held, worker))
  choices = [rest, others, team, copy @workers]
  allowed =
    choices.first_where(workers => @can_staff(meeting, from, workers)) else return "called_off"
  sent = meeting.organizer.get(meeting.path).json_at("booking")
  for member in json.decode<SentPlan>(sent).team {
    expect allowed.any(worker => worker.name == member.name)
  }

  @enter(which, meeting, from, sent)
  "replanned"
}

fn Diary.drop_out(edit self, which: Size, leaver: Str) {
  meeting = copy @meetings[which]
  from = minute((meeting.plan else panic("it was booked")).start)

  // Rule 10, by the server's own answers.
  if from >= @now and meeting.organizer.get(meeting.path).text_at("status") == "called_off" {
    expect book_at(meeting.organizer, meeting.path, time_of(from)).text_at("error") == "no_team"
  }

  outcome = @repair(which, leaver)
  @outcomes.push((which, outcome))
}

pub fn Diary.save_profile(edit self, who: Size, withdraw: Bool, worker: Worker) {
  directions = worker.offer.directions.map(one => "{one.from.name}>{one.to.name}").join(" ")
  window = (time_of(worker.from), time_of(worker.until))
  profile = profile_json(worker.name, directions, worker.offer.max_turn_minutes, [window])
  misfits = @misfits(worker)
  is_taken = withdraw or misfits.is_empty()
  expect worker.client.put("/interpreter?withdraw={withdraw}", profile).status()
    == if is_taken { 200 } else { 409 }
  if not is_taken { return }
  @workers[who] = worker
  for which in misfits { @drop_out(which, worker.name) }
}

// They get the role back at once, but have no profile until they save one.
pub fn Diary.lose_role(edit self, who: Size) {
  worker = copy @workers[who]
  give_roles(worker.name)
  @workers[who].until = 0
  for which in @misfits(@workers[who]) { @drop_out(which, worker.name) }

  give_roles(worker.name, interpreter: true)
}

// Whoever is booked while the time passes has worked, whatever becomes of the booking later.
pub fn Diary.pass(edit self, minutes: Int) {
  move_clock(1m * minutes)
  @now += minutes
  for meeting in @meetings {
    held = meeting.plan else continue
    for edit worker in @workers {
      if is_in(held, worker) and minute(held.start) < @now {
        worker.stopped = max(worker.stopped, min(minute(held.end), @now))
      }
    }
  }
}

// What's compared after each step.

// The member has their old notices as they were, and then just those that are due, in any order.
fn Diary.check_notices(edit self, name: Str, client: TestClient, due: [SentNotice]) {
  sent = json.decode<List<SentNotice>>(client.get("/notices?limit=200").json_at("notices"))
  known = @told.get(name) else []
  expect sent.size == due.size + known.size and sent[due.size..] == known
  for i, notice in sent { expect notice.number == sent.size - i }
  expect sent[..due.size].map(notice => json.encode(SentNotice { ..notice, number: 0 })).sorted()
    == due.map(notice => json.encode(notice)).sorted()
  @told[name] = sent
}

// `earlier` is the meetings as they were before the last step.
pub fn Diary.compare(edit self, earlier: [Meeting]) {
  for worker in copy @workers {
    @check_notices(worker.name, worker.client, @due_to_worker(worker.name, earlier))
  }

  // The two organizers have every other meeting.
  for first in 0..2 {
    due = @outcomes.filter(((which, _)) => which % 2 == first).map(((which, kind)) => {
      (meeting, held) = (earlier[which], earlier[which].plan else panic("it was booked"))
      id = meeting.path.trim_prefix("/meetings/")
      SentNotice { ..@notice(kind, meeting.title, held.start, held.end), meeting: id }
    })

    @check_notices("organizer {first}", earlier[first].organizer, due)
  }

  @outcomes.clear()
  for meeting in @meetings {
    shown = meeting.organizer.get(meeting.path)
    expect shown.int_at("minutes") == meeting.minutes
    expect (shown.text_at("status") == "booked") == (meeting.plan is not none)
    if meeting.plan is some(held) {
      expect json.decode<SentPlan>(shown.json_at("booking")) == held
    }
  }

  for worker in @workers {
    parts = @meetings.filter_map(meeting => readback.part_of(try meeting.plan, worker.name))
    expect json.decode<SentAgenda>(worker.client.get("/interpreter/bookings").body).bookings
      == parts.filter(part => minute(part.end) > @now).sorted_by(part => minute(part.start))
  }
}

// Compares the server with a plain diary, for two organizers who compete for four interpreters from
// 22:00 until after midnight. The diary decides who is free, and the planner, which has a model of
// its own, whether they make a team.
import json
import random
import time { Timestamp }
import server/scenarios { Reply, TestClient, kill, move_clock, start }
import ./clients {
  book_at, end_at, give_roles, meeting_json, new_interpreter, new_meeting, new_organizer,
  profile_json, with_server,
}
import ./examples { pool_of, room }
import ./languages { Direction, Participant }
import ./model
import ./planner
import ./plans { Interpreter }
import ./readback { SentAgenda, SentPlan, minute }

// 22:00 on the day that a scene starts, in minutes since 1970.
const evening = 20_878 * 1_440 + 22 * 60

fn time_of(at: Int) -> Text { "{Timestamp.of(Moment.from_seconds(at * 60))}" }

data Worker {
  name: Text,
  client: TestClient,
  offer: Interpreter,
  from: Int,
  until: Int,
  stopped: Int = 0,  // when they last interpreted, up to now
}

data Meeting {
  organizer: TestClient,
  path: Text,
  people: List<Participant>,
  minutes: Int,
  title: Text = "Claim",
  plan: SentPlan? = none,
}

data SentNotice is json.Json {
  number: Int = 0,
  at: Timestamp,
  kind: Text,
  title: Text,
  start: Timestamp,
  end: Timestamp,
  old_start: Timestamp? = none,
  meeting: Text? = none,
}

data Diary {
  now: Int,
  workers: List<Worker>,
  meetings: List<Meeting>,
  told: Map<Text, List<SentNotice>> = Map(),  // what each member has been sent so far
  outcomes: List<(Size, Text)> = [],          // each meeting that was dropped out of in this step
}

fn is_in(plan: SentPlan, worker: Worker) -> Bool {
  plan.team.any(member => member.name == worker.name)
}

fn Diary.is_free(self, worker: Worker, meeting: Meeting, from: Int) -> Bool {
  until = from + meeting.minutes
  worker.from <= from
    and until <= worker.until
    and worker.stopped + 15 <= from
    and @meetings.all(other => {
      held = other.plan else return true
      other.path == meeting.path
        or not is_in(held, worker)
        or minute(held.end) + 15 <= from
        or until + 15 <= minute(held.start)
    })
}

fn Diary.can_staff(self, meeting: Meeting, from: Int, workers: [Worker]) -> Bool {
  free = workers.filter(worker => @is_free(worker, meeting, from)).map(worker => worker.offer)
  planner.plan(meeting.people, meeting.minutes, free) is not none
}

fn Diary.can_book(self, meeting: Meeting, from: Int) -> Bool {
  from >= @now and @can_staff(meeting, from, @workers)
}

fn crews_of(plan: SentPlan) -> List<plans.Crew> {
  if plan.crews.is_empty() { return [[]] }
  plan.crews.map(crew => crew.channels.map(one => plans.Channel {
    floor: one.floor,
    direction: Direction { from: one.from, to: one.to },
    interpreter: one.interpreter,
  }))
}

// Checks a plan that has just been confirmed against rules 1 to 5, and writes it down.
fn Diary.enter(edit self, which: Size, take meeting: Meeting, from: Int, sent: Str) {
  plan = json.decode<SentPlan>(sent)
  expect minute(plan.start) == from
  readback.check_listeners(plan, meeting.people, meeting.minutes)
  expect model.are_just_enough(crews_of(plan), meeting.people)
  for worker in @workers {
    part = readback.part_of(plan, worker.name) else continue
    expect @is_free(worker, meeting, from) and readback.can_work(part, worker.offer)
  }

  @meetings[which] = Meeting { ..meeting, plan }
}

fn Diary.book(edit self, which: Size, from: Int) {
  meeting = copy @meetings[which]
  fits = @can_book(meeting, from)
  window = "from={time_of(from)}&until={time_of(from + meeting.minutes)}"
  expect meeting.organizer.get("{meeting.path}/times?{window}").int_at("times.size")
    == if fits { 1 } else { 0 }

  preview = meeting.organizer.get("{meeting.path}/plan?start={time_of(from)}")
  booked = book_at(meeting.organizer, meeting.path, time_of(from))
  if meeting.plan is some(held) and minute(held.start) == from {
    expect json.decode<SentPlan>(booked.body) == held
    return
  }

  expect booked.status() == (if fits { 200 } else { 409 }) and booked.body == preview.body
  if fits { @enter(which, meeting, from, booked.body) }
}

// The plan, with each of these people under the name that's at their place in `renamed`.
fn with_names(take plan: SentPlan, people: [Participant], renamed: [Participant]) -> SentPlan {
  names = Map.of_pairs(List.filled_by(people.size, i => (people[i].name, renamed[i].name)))
  for edit speaker in plan.speakers { speaker.name = names[speaker.name] }
  for edit crew in plan.crews {
    for edit channel in crew.channels {
      channel.listeners = channel.listeners.map(name => names[name])
    }
  }

  plan
}

fn nameless(people: [Participant]) -> List<Participant> {
  people.map(person => Participant { ..person, name: "Someone" })
}

fn Diary.edit_meeting(edit self, which: Size, people: [Participant], minutes: Int) {
  earlier = copy @meetings[which]
  meeting = Meeting { ..earlier, people, minutes, title: "At {@now}" }
  saved =
    meeting.organizer.put(meeting.path, meeting_json(minutes, json.encode(people), meeting.title))
  if meeting.plan is some(held)
      and (minutes != earlier.minutes or nameless(people) != nameless(earlier.people)) {
    from = minute(held.start)
    fits = @can_book(meeting, from)
    expect saved.status() == if fits { 200 } else { 409 }
    if not fits { return }

    // Channels that are just enough stay as they are. While its team can serve it, nobody else is
    // booked. Otherwise it's planned like any other.
    plan = json.decode<SentPlan>(saved.json_at("booking"))
    team = @workers.filter(worker => is_in(held, worker))
    if minutes == earlier.minutes and model.are_just_enough(crews_of(held), people) {
      expect crews_of(plan) == crews_of(held) and plan.turns == held.turns
    } else if @can_staff(meeting, from, team) {
      expect plan.team.all(member => held.team.has(member))
    } else {
      expect saved.json_at("booking")
        == meeting.organizer.get("{meeting.path}/plan?start={time_of(from)}").body
    }

    @enter(which, meeting, from, saved.json_at("booking"))
  } else {
    expect saved.status() == 200
    @meetings[which] = Meeting {
      ..meeting,
      plan: meeting.plan.map(held => with_names(held, earlier.people, people)),
    }
  }
}

// Changes just the names, just the length or just the people, or both of the last two.
fn Diary.draw_edit(edit self, which: Size, edit rng: random.Rng) {
  meeting = copy @meetings[which]
  (people, minutes) = (room(rooms[rng.below(rooms.size)]), 5 + 5 * rng.below(18))
  match rng.below(4) {
    0 => {
      var names = ["P0", "P1", "Zoé"]
      rng.shuffle(edit names)
      renamed = List.filled_by(meeting.people.size, i => Participant {
        ..meeting.people[i],
        name: names[i],
      })

      @edit_meeting(which, renamed, meeting.minutes)
    }
    1 => @edit_meeting(which, meeting.people, minutes)
    2 => @edit_meeting(which, people, meeting.minutes)
    else => @edit_meeting(which, people, minutes)
  }
}

// Keeps the length, swaps the first two people, and may add a third.
fn Diary.draw_guest(edit self, which: Size, edit rng: random.Rng) {
  meeting = copy @meetings[which]
  guests = room(["de", "fr", "/fr", "de/fr", "fr de", "/it", "/it fr", "it de"])
  var people = meeting.people[..2].reversed()
  if rng.below(3) > 0 { people.push(guests[rng.below(guests.size)]) }
  for i in 0..people.size { people[i].name = "P{i}" }

  @edit_meeting(which, people, meeting.minutes)
}

// The plan with its turns carried on, a minute at a time.
fn carried_on(take plan: SentPlan, end: Int) -> SentPlan {
  while minute(plan.end) < end {
    plan.end = Timestamp.of(Moment.from_seconds((minute(plan.end) + 1) * 60))
    last = plan.turns.last() else continue
    is_full =
      minute(last.end) - minute(last.start) == minute(plan.turns[0].end) - minute(plan.start)
    if plan.crews.size == 2 and is_full {
      plan.turns.push(readback.Turn { start: last.end, end: plan.end, crew: 1 - last.crew })
    } else {
      plan.turns[plan.turns.size - 1].end = plan.end
    }
  }

  plan
}

fn Diary.can_stay_on(self, meeting: Meeting, plan: SentPlan) -> Bool {
  @workers.all(worker => {
    part = readback.part_of(plan, worker.name) else return true

    // They need no break from the meeting that they're in, and what has passed doesn't count.
    from = if worker.from <= @now { 0 } else { worker.from }
    @is_free(Worker { ..worker, from, stopped: 0 }, meeting, minute(plan.start))
      and readback.can_work(part, worker.offer)
  })
}

// Asks for this many more minutes, which may be none or fewer.
fn Diary.run_over(edit self, which: Size, more: Int) {
  meeting = Meeting { ..@meetings[which], minutes: @meetings[which].minutes + more }
  end = (meeting.plan.map(held => minute(held.end)) else @now) + more
  reply = end_at(meeting.organizer, meeting.path, time_of(end))
  held = meeting.plan else {
    expect reply.status() == 409 and reply.text_at("error") == "not_booked"
    return
  }

  plan = carried_on(held, end)
  if minute(held.end) <= @now {
    expect reply.status() == 409 and reply.text_at("error") == "in_the_past"
  } else if more < 0 or meeting.minutes > 1_440 {
    expect reply.status() == 400
  } else if more > 0 and not @can_stay_on(meeting, plan) {
    expect reply.status() == 409 and reply.text_at("error") == "no_team"
  } else {
    expect reply.status() == 200 and json.decode<SentPlan>(reply.body) == plan
    readback.check_listeners(plan, meeting.people, meeting.minutes)
    @meetings[which] = Meeting { ..meeting, plan }
  }
}

fn draw_more_minutes(edit rng: random.Rng) -> Int {
  match rng.below(4) {
    0 => [-1, 0, 1_440][rng.below(3)]
    1 => 1 + rng.below(60)
    else => 5 + 5 * rng.below(4)
  }
}

// The meetings whose bookings this interpreter is still to work in, and couldn't.
fn Diary.misfits(self, worker: Worker) -> List<Size> {
  var found = List<Size>()
  for which, meeting in @meetings {
    part = readback.part_of(meeting.plan else continue, worker.name) else continue
    fits = worker.from <= max(minute(part.start), @now)
      and minute(part.end) <= worker.until
      and readback.can_work(part, worker.offer)
    if part.turns.any(turn => minute(turn.end) > @now) and not fits { found.push(which) }
  }

  found
}

// Checks what has become of a booking that this interpreter has just dropped out of, and returns
// what its organizer should be told.
fn Diary.repair(edit self, which: Size, leaver: Str) -> Text {
  meeting = copy @meetings[which]
  held = meeting.plan else panic("it was booked")
  from = minute(held.start)
  @meetings[which].plan = none
  if from < @now { return "called_off" }

  part = readback.part_of(held, leaver) else panic("they were in it")
  able = @workers.filter(worker => {
    not is_in(held, worker)
      and @is_free(worker, meeting, from)
      and readback.can_work(part, worker.offer)
  })

  if able.max_by(worker => worker.offer.max_turn_minutes) is some(stand_in) {
    sent = meeting.organizer.get(meeting.path).json_at("booking")
    plan = json.decode<SentPlan>(sent)
    expect plan.team.size == held.team.size and readback.part_of(plan, stand_in.name) == part
    for member in held.team.filter(member => member.name != leaver) {
      expect readback.part_of(plan, member.name) == readback.part_of(held, member.name)
    }

    @enter(which, meeting, from, sent)
    return "stand_in"
  }

  others = @workers.filter(worker => worker.name != leaver)
  rest = others.filter(worker => is_in(held, worker))
  team = @workers.filter(worker => is_in(held, worker))
  choices = [rest, others, team, copy @workers]
  allowed =
    choices.first_where(workers => @can_staff(meeting, from, workers)) else return "called_off"
  sent = meeting.organizer.get(meeting.path).json_at("booking")
  for member in json.decode<SentPlan>(sent).team {
    expect allowed.any(worker => worker.name == member.name)
  }

  @enter(which, meeting, from, sent)
  "replanned"
}

fn Diary.drop_out(edit self, which: Size, leaver: Str) {
  meeting = copy @meetings[which]
  from = minute((meeting.plan else panic("it was booked")).start)

  // Rule 10, by the server's own answers.
  if from >= @now and meeting.organizer.get(meeting.path).text_at("status") == "called_off" {
    expect book_at(meeting.organizer, meeting.path, time_of(from)).text_at("error") == "no_team"
  }

  outcome = @repair(which, leaver)
  @outcomes.push((which, outcome))
}

fn Diary.edit_profile(edit self, who: Size, edit rng: random.Rng, withdraw: Bool) {
  offer = offers[rng.below(offers.size)]
  (from, until) = (evening + 5 * rng.below(12), evening + 120 + 5 * rng.below(60))
  @save_profile(who, withdraw, Worker {
    ..@workers[who],
    offer: Interpreter { ..pool_of([offer])[0], id: "{who}" },
    from,
    until,
  })
}

fn Diary.save_profile(edit self, who: Size, withdraw: Bool, worker: Worker) {
  directions = worker.offer.directions.map(one => "{one.from.name}>{one.to.name}").join(" ")
  window = (time_of(worker.from), time_of(worker.until))
  profile = profile_json(worker.name, directions, worker.offer.max_turn_minutes, [window])
  misfits = @misfits(worker)
  is_taken = withdraw or misfits.is_empty()
  expect worker.client.put("/interpreter?withdraw={withdraw}", profile).status()
    == if is_taken { 200 } else { 409 }
  if not is_taken { return }
  @workers[who] = worker
  for which in misfits { @drop_out(which, worker.name) }
}

// They get the role back and enter a profile, since a past plan has no name for them until then.
fn Diary.lose_role(edit self, who: Size, edit rng: random.Rng) {
  worker = copy @workers[who]
  give_roles(worker.name)
  @workers[who].until = 0
  for which in @misfits(@workers[who]) { @drop_out(which, worker.name) }

  give_roles(worker.name, interpreter: true)
  @edit_profile(who, edit rng, withdraw: false)
}

// Whoever is booked while the time passes has worked, whatever becomes of the booking later.
fn Diary.pass(edit self, minutes: Int) {
  move_clock(1m * minutes)
  @now += minutes
  for meeting in @meetings {
    held = meeting.plan else continue
    for edit worker in @workers {
      if is_in(held, worker) and minute(held.start) < @now {
        worker.stopped = max(worker.stopped, min(minute(held.end), @now))
      }
    }
  }
}

fn Diary.notice(self, kind: Str, title: Str, start: Timestamp, end: Timestamp) -> SentNotice {
  SentNotice { at: Timestamp.of(Moment.from_seconds(@now * 60)), kind, title, start, end }
}

// The title and the entry of each meeting in the interpreter's agenda, by its path.
fn agenda_of(name: Str, meetings: [Meeting], now: Int) -> Map<Text, (Text, readback.Entry)> {
  var found = Map<Text, (Text, readback.Entry)>()
  for meeting in meetings {
    entry = readback.part_of(meeting.plan else continue, name) else continue
    if minute(entry.end) > now { found[meeting.path] = (meeting.title, entry) }
  }

  found
}

fn Diary.due_to_worker(self, name: Str, earlier: [Meeting]) -> List<SentNotice> {
  (before, after) = (agenda_of(name, earlier, @now), agenda_of(name, @meetings, @now))
  var due = List<SentNotice>()
  for path, (title, entry) in before {
    if not after.has(path) { due.push(@notice("released", title, entry.start, entry.end)) }
  }

  for path, (title, entry) in after {
    booked = @notice("booked", title, entry.start, entry.end)
    if before.get(path) is some((_, held)) {
      if held != entry {
        due.push(SentNotice { ..booked, kind: "changed", old_start: held.start })
      }
    } else {
      due.push(booked)
    }
  }

  due
}

// The member has their old notices as they were, and then just those that are due, in any order.
fn Diary.check_notices(edit self, name: Str, client: TestClient, due: [SentNotice]) {
  sent = json.decode<List<SentNotice>>(client.get("/notices?limit=200").json_at("notices"))
  known = @told.get(name) else []
  expect sent.size == due.size + known.size and sent[due.size..] == known
  for i, notice in sent { expect notice.number == sent.size - i }
  expect sent[..due.size].map(notice => json.encode(SentNotice { ..notice, number: 0 })).sorted()
    == due.map(notice => json.encode(notice)).sorted()
  @told[name] = sent
}

// `earlier` is the meetings as they were before the last step.
fn Diary.compare(edit self, earlier: [Meeting]) {
  for worker in copy @workers {
    @check_notices(worker.name, worker.client, @due_to_worker(worker.name, earlier))
  }

  // The two organizers have every other meeting.
  for first in 0..2 {
    due = @outcomes.filter(((which, _)) => which % 2 == first).map(((which, kind)) => {
      (meeting, held) = (earlier[which], earlier[which].plan else panic("it was booked"))
      id = meeting.path.trim_prefix("/meetings/")
      SentNotice { ..@notice(kind, meeting.title, held.start, held.end), meeting: id }
    })

    @check_notices("organizer {first}", earlier[first].organizer, due)
  }

  @outcomes.clear()
  for meeting in @meetings {
    shown = meeting.organizer.get(meeting.path)
    expect shown.int_at("minutes") == meeting.minutes
    expect (shown.text_at("status") == "booked") == (meeting.plan is not none)
    if meeting.plan is some(held) {
      expect json.decode<SentPlan>(shown.json_at("booking")) == held
    }
  }

  for worker in @workers {
    parts = @meetings.filter_map(meeting => readback.part_of(try meeting.plan, worker.name))
    expect json.decode<SentAgenda>(worker.client.get("/interpreter/bookings").body).bookings
      == parts.filter(part => minute(part.end) > @now).sorted_by(part => minute(part.start))
  }
}

const offers: List<(Str, Int)> = [
  ("de>fr fr>de", 30),
  ("de>fr fr>de de>it", 60),
  ("de>it it>de fr>de", 90),
  ("de>fr fr>de it>de", 20),
]

const rooms: List<List<Str>> = [
  ["de", "fr"],
  ["de", "/fr"],
  ["fr", "/it"],
  ["de", "it"],
  ["de", "fr de"],
]

fn Diary.new() -> Diary {
  move_clock(13h)
  (pool, from, until) = (pool_of(offers), evening, evening + 400)
  workers = List.filled_by(offers.size, i => {
    client = new_interpreter("int{i}", offers[i].0, offers[i].1, [(time_of(from), time_of(until))])
    Worker { name: "int{i}", client, offer: pool[i], from, until }
  })

  organizers = [new_organizer("ann"), new_organizer("bo")]
  meetings = List.filled_by(5, i => {
    (organizer, people, minutes) = (organizers[i % 2], room(rooms[i % 4]), 20 + 10 * i)
    Meeting {
      organizer,
      path: new_meeting(organizer, minutes, json.encode(people)),
      people,
      minutes,
    }
  })

  Diary { now: evening, workers, meetings }
}

fn Diary.take_step(edit self, edit rng: random.Rng) {
  (which, who) = (rng.below(@meetings.size), rng.below(@workers.size))
  meeting = copy @meetings[which]
  match rng.below(18) {
    0..=6 => @book(which, @now - 5 + 5 * rng.below([5, 24][rng.below(2)]))
    7 => @draw_edit(which, edit rng)
    8 => {
      expect meeting.organizer.delete("{meeting.path}/booking").status() == 204
      @meetings[which].plan = none
    }
    9 => {
      expect meeting.organizer.delete(meeting.path).status() == 204
      path = new_meeting(meeting.organizer, meeting.minutes, json.encode(meeting.people))
      @meetings[which] = Meeting { ..meeting, path, title: "Claim", plan: none }
    }
    10 => @edit_profile(who, edit rng, withdraw: rng.below(2) == 0)
    11 => @lose_role(who, edit rng)
    12 => {
      kill()
      start([])
    }
    13..=14 => @run_over(which, draw_more_minutes(edit rng))
    else => @pass(5 + 5 * rng.below(8))
  }
}

// Compares the server with the diary after each step.
fn run(
  seed: Int,
  set_up: fn(edit Diary, edit random.Rng),
  steps: Int,
  step: fn(edit Diary, edit random.Rng),
) {
  with_server(() => {
    var rng = random.new(seed), diary = Diary()
    set_up(edit diary, edit rng)
    for _ in 0..steps {
      earlier = copy diary.meetings
      step(edit diary, edit rng)
      diary.compare(earlier)
    }
  })
}

test "the server agrees with a diary of several interpreters and organizers" (seed: Int)
    with scenarios {
  set_time_limit(5m)
  run(seed, set_up: (_, _) => {}, steps: 30, step: (diary, rng) => { diary.take_step(edit rng) })
}

fn Diary.book_all(edit self, minutes_apart: Int) {
  earlier = copy @meetings
  for which in 0..@meetings.size { @book(which, evening + 60 + minutes_apart * which) }
  @compare(earlier)
}

// The meetings lie close together and their interpreters' profiles change, so an edit often finds
// someone free who'd have been chosen, or one of its own team in another meeting.
test "the server agrees with the diary through many edits of booked meetings" (seed: Int)
    with scenarios {
  set_time_limit(5m)
  run(
    seed,
    set_up: (diary, _) => diary.book_all(minutes_apart: 30),
    steps: 80,
    step: (diary, rng) => {
      match rng.below(8) {
        0..=4 => diary.draw_edit(rng.below(diary.meetings.size), edit rng)
        5..=6 => diary.edit_profile(rng.below(diary.workers.size), edit rng, withdraw: false)
        else => diary.pass(5 + 5 * rng.below(4))
      }
    },
  )
}

test "the server agrees with the diary as interpreters keep dropping out" (seed: Int)
    with scenarios {
  set_time_limit(5m)
  run(
    seed,
    set_up: (diary, _) => diary.book_all(minutes_apart: 45),
    steps: 30,
    step: (diary, rng) => {
      who = rng.below(diary.workers.size)
      match rng.below(8) {
        0..=2 => diary.edit_profile(who, edit rng, withdraw: true)
        3 => diary.lose_role(who, edit rng)
        4..=6 => diary.book(rng.below(diary.meetings.size), diary.now + 5 * rng.below(24))
        else => diary.pass(5 + 5 * rng.below(4))
      }
    },
  )
}

// They keep their availability, and withdraw with a shorter limit or one direction fewer.
fn Diary.offer_less(edit self, who: Size, edit rng: random.Rng) {
  var worker = copy @workers[who]
  if rng.below(3) == 0 and worker.offer.directions.size > 1 {
    _ = worker.offer.directions.remove(rng.below(worker.offer.directions.size))
  } else {
    worker.offer.max_turn_minutes = 1 + rng.below(worker.offer.max_turn_minutes)
  }

  @save_profile(who, true, worker)
}

test "the server agrees with the diary as interpreters offer less and less" (seed: Int)
    with scenarios {
  set_time_limit(5m)
  run(
    seed,
    set_up: (diary, _) => diary.book_all(minutes_apart: 45),
    steps: 20,
    step: (diary, rng) => {
      who = rng.below(diary.workers.size)
      match rng.below(8) {
        0..=4 => diary.offer_less(who, edit rng)
        5 => diary.edit_profile(who, edit rng, withdraw: true)
        else => diary.book(rng.below(diary.meetings.size), diary.now + 5 * rng.below(24))
      }
    },
  )
}

// Stand-ins, new ends and new profiles leave plans that wouldn't be drawn that way again.
test "the server agrees with the diary as guests come and go" (seed: Int) with scenarios {
  set_time_limit(5m)
  run(
    seed,
    set_up: (diary, rng) => {
      diary.edit_meeting(0, room(rooms[0]), 61 + rng.below(40))
      diary.book_all(minutes_apart: 60)
    },
    steps: 40,
    step: (diary, rng) => {
      (which, who) = (rng.below(diary.meetings.size), rng.below(diary.workers.size))
      match rng.below(10) {
        0..=5 => diary.draw_guest(which, edit rng)
        6 => diary.run_over(which, draw_more_minutes(edit rng))
        7..=8 => diary.edit_profile(who, edit rng, rng.below(2) == 0)
        else => diary.book(which, diary.now + 5 * rng.below(24))
      }
    },
  )
}

fn Diary.under_way(self) -> Size? {
  @meetings.find_where(
    meeting => meeting.plan is some(held) and minute(held.start) < @now < minute(held.end)
  )
}

// The first meeting needs two crews, and whichever is under way gets more of the requests.
test "the server agrees with the diary as meetings keep running over" (seed: Int) with scenarios {
  set_time_limit(5m)
  run(
    seed,
    set_up: (diary, rng) => {
      diary.edit_meeting(0, room(rooms[0]), 61 + rng.below(40))
      diary.book_all(minutes_apart: 60)
      diary.pass(55)
    },
    steps: 60,
    step: (diary, rng) => {
      which = rng.below(diary.meetings.size)
      match rng.below(12) {
        0..=2 => diary.run_over(which, draw_more_minutes(edit rng))
        3..=5 => diary.run_over(diary.under_way() else which, draw_more_minutes(edit rng))
        6 => diary.draw_edit(which, edit rng)
        7 => diary.book(which, diary.now + 5 * rng.below(12))
        8..=9 => diary.edit_profile(rng.below(diary.workers.size), edit rng, rng.below(2) == 0)
        else => diary.pass(5 + 5 * rng.below(4))
      }
    },
  )
}

// Their availability starts at about the current minute, and may end in the middle of a meeting.
fn Diary.move_window(edit self, who: Size, edit rng: random.Rng) {
  from = @now + [-1, 0, 0, 0, 1][rng.below(5)]
  until = from + if rng.below(3) == 0 { 1 + rng.below(60) } else { 400 }
  @save_profile(who, rng.below(3) == 0, Worker { ..@workers[who], from, until })
}

// The first meeting has two crews. The clock often stops just before a turn ends, or as it does.
test "the server agrees with the diary as interpreters change their plans during meetings" (
  seed: Int,
) with scenarios {
  set_time_limit(5m)
  run(
    seed,
    set_up: (diary, rng) => {
      diary.edit_meeting(0, room(rooms[0]), 70 + 10 * rng.below(4))
      diary.book_all(minutes_apart: 90)
      diary.pass(60)
    },
    steps: 40,
    step: (diary, rng) => {
      (which, who) = (diary.under_way() else 0, rng.below(diary.workers.size))
      match rng.below(12) {
        0..=4 => diary.move_window(who, edit rng)
        5 => diary.edit_profile(who, edit rng, rng.below(2) == 0)
        6 => diary.lose_role(who, edit rng)
        7 => diary.run_over(which, draw_more_minutes(edit rng))
        else => {
          turns = diary.meetings.flat_map(meeting => meeting.plan?.turns else [])
          waits = turns.map(turn => minute(turn.end) - diary.now).filter(wait => wait > 0)
          diary.pass(max((waits.min() else 5) - rng.below(2), 1))
        }
      }
    },
  )
}

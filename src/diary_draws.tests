// Draws steps at random, for the diary to take and check.
import random
import server/scenarios { kill, start }
import ./diary { Diary, Worker, evening, offers, rooms }
import ./examples { pool_of, room }
import ./languages { Participant }
import ./plans { Interpreter }
import ./readback { minute }

// Changes just the names, just the length or just the people, or both of the last two.
pub fn meeting_edit(edit diary: Diary, which: Size, edit rng: random.Rng) {
  meeting = copy diary.meetings[which]
  (people, minutes) = (room(rooms[rng.below(rooms.size)]), 5 + 5 * rng.below(18))
  match rng.below(4) {
    0 => {
      var names = ["P0", "P1", "Zoé"]
      rng.shuffle(edit names)
      renamed = List.filled_by(meeting.people.size, i => Participant {
        ..meeting.people[i],
        name: names[i],
      })

      diary.edit_meeting(which, renamed, meeting.minutes)
    }
    1 => diary.edit_meeting(which, meeting.people, minutes)
    2 => diary.edit_meeting(which, people, meeting.minutes)
    else => diary.edit_meeting(which, people, minutes)
  }
}

// Keeps the length, swaps the first two people, and may add a third.
pub fn guest(edit diary: Diary, which: Size, edit rng: random.Rng) {
  meeting = copy diary.meetings[which]
  guests = room(["de", "fr", "/fr", "de/fr", "fr de", "/it", "/it fr", "it de"])
  var people = meeting.people[..2].reversed()
  if rng.below(3) > 0 { people.push(guests[rng.below(guests.size)]) }
  for i in 0..people.size { people[i].name = "P{i}" }

  diary.edit_meeting(which, people, meeting.minutes)
}

pub fn more_minutes(edit rng: random.Rng) -> Int {
  match rng.below(4) {
    0 => [-1, 0, 1_440][rng.below(3)]
    1 => 1 + rng.below(60)
    else => 5 + 5 * rng.below(4)
  }
}

pub fn profile(edit diary: Diary, who: Size, edit rng: random.Rng, withdraw: Bool) {
  offer = offers[rng.below(offers.size)]
  (from, until) = (evening + 5 * rng.below(12), evening + 120 + 5 * rng.below(60))
  diary.save_profile(who, withdraw, Worker {
    ..diary.workers[who],
    offer: Interpreter { ..pool_of([offer])[0], id: "{who}" },
    from,
    until,
  })
}

// They keep their availability, and withdraw with a shorter limit or one direction fewer.
pub fn smaller_offer(edit diary: Diary, who: Size, edit rng: random.Rng) {
  var worker = copy diary.workers[who]
  if rng.below(3) == 0 and worker.offer.directions.size > 1 {
    _ = worker.offer.directions.remove(rng.below(worker.offer.directions.size))
  } else {
    worker.offer.max_turn_minutes = 1 + rng.below(worker.offer.max_turn_minutes)
  }

  diary.save_profile(who, true, worker)
}

// Their availability starts at about the current minute, and may end in the middle of a meeting.
pub fn window(edit diary: Diary, who: Size, edit rng: random.Rng) {
  from = diary.now + [-1, 0, 0, 0, 1][rng.below(5)]
  until = from + if rng.below(3) == 0 { 1 + rng.below(60) } else { 400 }
  diary.save_profile(who, rng.below(3) == 0, Worker { ..diary.workers[who], from, until })
}

// They then enter a profile, since a past plan has no name for them until they do.
pub fn lost_role(edit diary: Diary, who: Size, edit rng: random.Rng) {
  diary.lose_role(who)
  profile(edit diary, who, edit rng, withdraw: false)
}

// The clock stops just before the next turn ends, or as it does.
pub fn end_of_turn(edit diary: Diary, edit rng: random.Rng) {
  turns = diary.meetings.flat_map(meeting => meeting.plan?.turns else [])
  waits = turns.map(turn => minute(turn.end) - diary.now).filter(wait => wait > 0)
  diary.pass(max((waits.min() else 5) - rng.below(2), 1))
}

pub fn any_step(edit diary: Diary, edit rng: random.Rng) {
  (which, who) = (rng.below(diary.meetings.size), rng.below(diary.workers.size))
  match rng.below(18) {
    0..=6 => diary.book(which, diary.now - 5 + 5 * rng.below([5, 24][rng.below(2)]))
    7 => meeting_edit(edit diary, which, edit rng)
    8 => diary.cancel(which)
    9 => diary.delete(which)
    10 => profile(edit diary, who, edit rng, withdraw: rng.below(2) == 0)
    11 => lost_role(edit diary, who, edit rng)
    12 => {
      kill()
      start([])
    }
    13..=14 => diary.run_over(which, more_minutes(edit rng))
    else => diary.pass(5 + 5 * rng.below(8))
  }
}

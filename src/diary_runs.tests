// Compares the server with the diary in diary.tests, through several mixes of random steps.
import random
import server/scenarios
import ./clients { with_server }
import ./diary { Diary, rooms }
import ./diary_draws as draw
import ./examples { room }

with scenarios

// Compares the server with the diary after each step.
fn run(
  seed: Int,
  set_up: fn(edit Diary, edit random.Rng),
  steps: Int,
  step: fn(edit Diary, edit random.Rng),
) {
  with_server(() => {
    var rng = random.new(seed), diary = Diary()
    set_up(edit diary, edit rng)
    for _ in 0..steps {
      earlier = copy diary.meetings
      step(edit diary, edit rng)
      diary.compare(earlier)
    }
  })
}

test "the server agrees with a diary of several interpreters and organizers" (seed: Int) {
  set_time_limit(5m)
  run(
    seed,
    set_up: (_, _) => {},
    steps: 30,
    step: (diary, rng) => draw.any_step(edit diary, edit rng),
  )
}

// The meetings lie close together and their interpreters' profiles change, so an edit often finds
// someone free who'd have been chosen, or one of its own team in another meeting.
test "the server agrees with the diary through many edits of booked meetings" (seed: Int) {
  set_time_limit(5m)
  run(
    seed,
    set_up: (diary, _) => diary.book_all(minutes_apart: 30),
    steps: 80,
    step: (diary, rng) => {
      match rng.below(8) {
        0..=4 => draw.meeting_edit(edit diary, rng.below(diary.meetings.size), edit rng)
        5..=6 => draw.profile(edit diary, rng.below(diary.workers.size), edit rng, withdraw: false)
        else => diary.pass(5 + 5 * rng.below(4))
      }
    },
  )
}

test "the server agrees with the diary as interpreters keep dropping out" (seed: Int) {
  set_time_limit(5m)
  run(
    seed,
    set_up: (diary, _) => diary.book_all(minutes_apart: 45),
    steps: 30,
    step: (diary, rng) => {
      who = rng.below(diary.workers.size)
      match rng.below(8) {
        0..=2 => draw.profile(edit diary, who, edit rng, withdraw: true)
        3 => draw.lost_role(edit diary, who, edit rng)
        4..=6 => diary.book(rng.below(diary.meetings.size), diary.now + 5 * rng.below(24))
        else => diary.pass(5 + 5 * rng.below(4))
      }
    },
  )
}

test "the server agrees with the diary as interpreters offer less and less" (seed: Int) {
  set_time_limit(5m)
  run(
    seed,
    set_up: (diary, _) => diary.book_all(minutes_apart: 45),
    steps: 20,
    step: (diary, rng) => {
      who = rng.below(diary.workers.size)
      match rng.below(8) {
        0..=4 => draw.smaller_offer(edit diary, who, edit rng)
        5 => draw.profile(edit diary, who, edit rng, withdraw: true)
        else => diary.book(rng.below(diary.meetings.size), diary.now + 5 * rng.below(24))
      }
    },
  )
}

// Stand-ins, new ends and new profiles leave plans that wouldn't be drawn that way again.
test "the server agrees with the diary as guests come and go" (seed: Int) {
  set_time_limit(5m)
  run(
    seed,
    set_up: (diary, rng) => {
      diary.edit_meeting(0, room(rooms[0]), 61 + rng.below(40))
      diary.book_all(minutes_apart: 60)
    },
    steps: 40,
    step: (diary, rng) => {
      (which, who) = (rng.below(diary.meetings.size), rng.below(diary.workers.size))
      match rng.below(10) {
        0..=5 => draw.guest(edit diary, which, edit rng)
        6 => diary.run_over(which, draw.more_minutes(edit rng))
        7..=8 => draw.profile(edit diary, who, edit rng, rng.below(2) == 0)
        else => diary.book(which, diary.now + 5 * rng.below(24))
      }
    },
  )
}

// The first meeting needs two crews, and whichever is under way gets more of the requests.
test "the server agrees with the diary as meetings keep running over" (seed: Int) {
  set_time_limit(5m)
  run(
    seed,
    set_up: (diary, rng) => {
      diary.edit_meeting(0, room(rooms[0]), 61 + rng.below(40))
      diary.book_all(minutes_apart: 60)
      diary.pass(55)
    },
    steps: 60,
    step: (diary, rng) => {
      which = rng.below(diary.meetings.size)
      match rng.below(12) {
        0..=2 => diary.run_over(which, draw.more_minutes(edit rng))
        3..=5 => diary.run_over(diary.under_way() else which, draw.more_minutes(edit rng))
        6 => draw.meeting_edit(edit diary, which, edit rng)
        7 => diary.book(which, diary.now + 5 * rng.below(12))
        8..=9 =>
          draw.profile(edit diary, rng.below(diary.workers.size), edit rng, rng.below(2) == 0)
        else => diary.pass(5 + 5 * rng.below(4))
      }
    },
  )
}

// The first meeting has two crews.
test "the server agrees with the diary as interpreters change their plans during meetings" (
  seed: Int,
) {
  set_time_limit(5m)
  run(
    seed,
    set_up: (diary, rng) => {
      diary.edit_meeting(0, room(rooms[0]), 70 + 10 * rng.below(4))
      diary.book_all(minutes_apart: 90)
      diary.pass(60)
    },
    steps: 40,
    step: (diary, rng) => {
      (which, who) = (diary.under_way() else 0, rng.below(diary.workers.size))
      match rng.below(12) {
        0..=4 => draw.window(edit diary, who, edit rng)
        5 => draw.profile(edit diary, who, edit rng, rng.below(2) == 0)
        6 => draw.lost_role(edit diary, who, edit rng)
        7 => diary.run_over(which, draw.more_minutes(edit rng))
        else => draw.end_of_turn(edit diary, edit rng)
      }
    },
  )
}

// Bookings under races, faults and generated sequences of requests.
import tasks
import server/scenarios { kill, start }
import ./clients {
  at, book_at, both_ways, new_interpreter, new_meeting, new_organizer, profile_json, with_server,
}

with scenarios

test "three organizers who book at once share out two interpreters" {
  with_server(() => {
    for name in ["ida", "eva"] { _ = new_interpreter(name, both_ways) }

    organizers = ["ann", "bo", "cy"].map(name => new_organizer(name))
    meetings = organizers.map(organizer => new_meeting(organizer, 60))
    replies = simulate(only: [], () => {
      tasks.map_index(3, i => book_at(organizers[i], meetings[i], at("10:00")))
    })

    expect replies.map(reply => reply.status()).sorted() == [200, 200, 409]
    booked = replies.filter(reply => reply.status() == 200)
    expect booked.map(reply => reply.text_at("team.0.name")).sorted() == ["eva", "ida"]
  })
}

test "of a booking and a change of availability that clash, just one succeeds" {
  with_server(() => {
    (ida, ann) = (new_interpreter("ida", both_ways), new_organizer("ann"))
    meeting = new_meeting(ann, 60)
    afternoons = profile_json("ida", both_ways, 60, [(at("13:00"), at("18:00"))])
    statuses = simulate(only: [], () => tasks.map_index(2, i => {
      reply = if i == 0 {
        book_at(ann, meeting, at("10:00"))
      } else {
        ida.put("/interpreter", afternoons)
      }

      reply.status()
    }))

    expect statuses.sorted() == [200, 409]
  })
}

// This runs with a crash, a power loss, a full disk or a failed sync at each write in turn.
test "whatever fails, a confirmed booking is kept, and a retry doesn't book twice" {
  set_time_limit(5m)
  with_server(() => {
    (ida, ann) = (new_interpreter("ida", both_ways), new_organizer("ann"))
    meetings = List.filled_by(3, _ => new_meeting(ann, 60))
    starts = [at("10:00"), at("10:30"), at("14:00")]
    replies = simulate(() => tasks.map_index(3, i => book_at(ann, meetings[i], starts[i])))
    for i, reply in replies {
      if reply.end is :status(200) { expect ann.get(meetings[i]).json_at("booking") == reply.body }
    }

    retries = tasks.map_index(3, i => book_at(ann, meetings[i], starts[i]).status())
    expect retries.sorted() == [200, 200, 409] and retries[2] == 200
    expect ida.get("/interpreter/bookings").int_at("bookings.size") == 2
  })
}

// The model counts in quarter hours from 08:00, and has one interpreter with a limit of an hour.
type Slot = Int where 0 <= it <= 15
type Which = Int where 0 <= it <= 2
type Action = book(Which, Slot) | cancel(Which) | leave_at(Slot, Bool) | crash
type Actions = List<Action> where it.size <= 14

fn time_of(slot: Int) -> Text {
  at("{(8 + slot / 4).zero_pad(2)}:{(slot % 4 * 15).zero_pad(2)}")
}

test "the server agrees with a plain diary" (actions: Actions) {
  set_time_limit(5m)
  with_server(() => {
    (ida, ann) = (new_interpreter("ida", both_ways), new_organizer("ann"))
    lengths = [1, 2, 4]
    meetings = lengths.map(length => new_meeting(ann, length * 15))
    var booked: List<Int?> = [none, none, none], leaves = 40
    for action in actions {
      match action {
        :book(which, slot) => {
          // Each meeting also takes up the quarter hour after it.
          fits = slot + lengths[which] <= leaves and [0, 1, 2].all(other => {
            held = booked[other] else return true
            other == which or held + lengths[other] < slot or slot + lengths[which] < held
          })

          window = "from={time_of(slot)}&until={time_of(slot + lengths[which])}"
          expect ann.get("{meetings[which]}/times?{window}").int_at("times.size")
            == if fits { 1 } else { 0 }
          expect book_at(ann, meetings[which], time_of(slot)).status()
            == if fits { 200 } else { 409 }
          if fits { booked[which] = slot }
        }
        :cancel(which) => {
          expect ann.delete("{meetings[which]}/booking").status() == 204
          booked[which] = none
        }
        :leave_at(slot, withdraw) => {
          cut = [0, 1, 2].filter(i => booked[i] is some(held) and held + lengths[i] > slot + 1)
          profile = profile_json("ida", both_ways, 60, [(time_of(0), time_of(slot + 1))])
          status = ida.put("/interpreter?withdraw={withdraw}", profile).status()
          expect status == if withdraw or cut.is_empty() { 200 } else { 409 }
          if status == 200 {
            leaves = slot + 1
            for i in cut { booked[i] = none }
          }
        }
        :crash => {
          kill()
          start([])
        }
      }

      agenda = ida.get("/interpreter/bookings")
      shown =
        List.filled_by(agenda.int_at("bookings.size"), i => agenda.text_at("bookings.{i}.start"))
      expect shown == booked.filter_map(held => held).sorted().map(slot => time_of(slot))
    }
  })
}

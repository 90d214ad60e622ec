import server/scenarios { move_clock }
import ./clients { at, booked_at, both_ways, new_interpreter, new_organizer, with_server }

with scenarios

test "an interpreter sees their own turns, and no participant" {
  with_server(() => {
    team = [new_interpreter("ida", both_ways, 30), new_interpreter("eva", both_ways, 30)]
    (other, ann) = (new_interpreter("leo", "it>rm"), new_organizer("ann"))
    _ = booked_at(ann, "10:00", 90)

    var starts = List<List<Text>>()
    for member in team {
      shown = member.get("/interpreter/bookings")
      expect shown.text_at("bookings.0.title") == "Claim" and not shown.contains("Urs")
      expect shown.json_at("bookings.0.turns.0.channels")
        == `[{"floor":"de","from":"de","to":"fr"},{"floor":"fr","from":"fr","to":"de"}]`

      count = shown.int_at("bookings.0.turns.size")
      starts.push(List.filled_by(count, i => shown.text_at("bookings.0.turns.{i}.start")))
    }

    expect starts.sorted() == [[at("10:00"), at("11:00")], [at("10:30")]]
    expect other.get("/interpreter/bookings").int_at("bookings.size") == 0
    expect ann.get("/interpreter/bookings").status() == 403
  })
}

test "bookings are listed soonest first, in pages, until they end" {
  with_server(() => {
    (ida, ann) = (new_interpreter("ida", both_ways), new_organizer("ann"))
    for start in ["14:00", "08:00", "11:00"] { _ = booked_at(ann, start) }

    first = ida.get("/interpreter/bookings?limit=2")
    expect first.text_at("bookings.0.start") == at("08:00")
    second = ida.get("/interpreter/bookings?limit=2&from={first.text_at("next")}")
    expect second.text_at("bookings.0.start") == at("14:00")

    move_clock(26h + 30m)  // It's now 11:30.
    expect ida.get("/interpreter/bookings").text_at("bookings.0.start") == at("11:00")
  })
}

// Every plan of four minutes in which Ida has a turn, with one of two jobs.
fn small_bookings() -> List<Booking> {
  job = Channel {
    floor: :de,
    direction: languages.Direction { from: :de, to: :fr },
    interpreter: "ida",
  }

  crews: List<plans.Crew> = [
    [job],
    [Channel { ..job, floor: :rm }],
    [Channel { ..job, interpreter: "eva" }],
  ]
  var choices = List<plans.Crews>()
  for first in crews {
    choices.push([first])
    for second in crews { choices.push([first, second]) }
  }

  var found = List<Booking>()
  for chosen in choices {
    for turn_minutes in 1..=5 {
      plan = plans.Plan { minutes: 4, spoken: [], crews: chosen, turn_minutes }
      found.push(Booking { span: calendar.Span { start: 0, end: 4 }, plan })
    }
  }

  found.filter(booking => not own_turns(booking, "ida").is_empty())
}

test "two parts are equal exactly when the agenda shows the same turns for them" {
  bookings = small_bookings()
  for a in bookings {
    for b in bookings {
      expect a.plan.has_same_part(b.plan, "ida") == (own_turns(a, "ida") == own_turns(b, "ida"))
    }
  }
}

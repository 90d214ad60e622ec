// Finds an interpreter's bookings without reading everyone's.
import server/store
import ./calendar { Minute, Span }
import ./state { Booking, MeetingKey, State }

// Each key starts with an interpreter whom the booking holds. A proof can't follow a range of these
// keys, so the rules rest on the two that are looked up one key at a time.
pub data BookingIndexes {
  interpreter: store.Index<(Text, Int)>,  // by its end, for the agenda
  day: store.Index<(Text, Int)>,          // by the days of its first and last minutes
  year: store.Index<(Text, Int)>,         // by the year of its end
}

fn day_of(minute: Int) -> Int { minute / (24 * 60) }

// A rough count from 1970. The years from 2100 on count as one, so that there are few to look up.
fn year_of(minute: Minute) -> Int { min(day_of(minute) / 365, last_year) }

const last_year = 130

spec fn is_on_day(span: Span, day: Int) -> Bool {
  day == span.start / 1_440 or day == (span.end - 1) / 1_440
}

pub BookingIndexes is store.Indexes<MeetingKey, Booking> {
  fn add_keys(edit self, _key: MeetingKey, booking: Booking) {
    claim every key: (Text, Int) {
      @day.has(key)
        == ((old @day).has(key) or (booking.holds(key.0) and is_on_day(booking.span, key.1)))
    }

    claim every key: (Text, Int) {
      @year.has(key)
        == ((old @year).has(key) or (booking.holds(key.0) and key.1 == year_of(booking.span.end)))
    }

    if booking.is_called_off { return }
    (team, span) = (booking.plan.team(), booking.span)
    for done, id in team {
      invariant every key: (Text, Int) {
        @day.has(key)
          == ((old @day).has(key) or (team[..done].has(key.0) and is_on_day(span, key.1)))
      }

      invariant every key: (Text, Int) {
        @year.has(key)
          == ((old @year).has(key) or (team[..done].has(key.0) and key.1 == year_of(span.end)))
      }

      @interpreter.add((id, span.end))
      @day.add((id, day_of(span.start)))
      @day.add((id, day_of(span.end - 1)))
      @year.add((id, year_of(span.end)))
    }
  }
}

// The keys of the interpreter's bookings that haven't ended.
pub fn upcoming(state: State, interpreter: Str, now: Minute) -> List<MeetingKey> {
  claim every key: MeetingKey {
    result.has(key) == (state.held(interpreter, key) is some(span) and span.end > now)
  }

  claim result.all_distinct(key => key)

  var keys = List<MeetingKey>()
  for year in year_of(now)..last_year + 1 {
    invariant every key: MeetingKey {
      keys.has(key)
        == (state.held(interpreter, key) is some(span) and year_of(now) <= year_of(span.end) < year)
    }

    invariant keys.all_distinct(key => key)

    keys += ending_in(state, interpreter, year)
  }

  keys.filter(key => true == state.bookings.read(key, booking => booking.span.end > now))
}

fn ending_in(state: State, interpreter: Str, year: Int) -> List<MeetingKey> {
  claim every key: MeetingKey {
    result.has(key) == (state.held(interpreter, key) is some(span) and year_of(span.end) == year)
  }

  claim result.all_distinct(key => key)

  state.bookings.all_with_key(it => it.year, (interpreter, year)).keys()
}

fn on_day(state: State, interpreter: Str, day: Int) -> List<MeetingKey> {
  claim every key: MeetingKey {
    result.has(key) == (state.held(interpreter, key) is some(span) and is_on_day(span, day))
  }

  state.bookings.all_with_key(it => it.day, (interpreter, day)).keys()
}

fn span_of(state: State, key: MeetingKey) -> Span {
  state.bookings.read(key, booking => booking.span) else panic("it's in the index")
}

// The interpreter's bookings on the days that are within a break of `span`, apart from one
// meeting's. They're in no order, and one that runs past midnight may come twice.
pub fn booked_near(state: State, interpreter: Str, span: Span, except: MeetingKey) -> List<Span> {
  // None is missed, and none is made up.
  claim every key: MeetingKey {
    if key != except and state.held(interpreter, key) is some(other) {
      calendar.are_apart(other, span) or result.has(other)
    }
  }

  claim every other in result {
    any key: MeetingKey { key != except and state.held(interpreter, key) == other }
  }

  (from, until) = (span.start - calendar.break_minutes, span.end + calendar.break_minutes)
  var keys = List<MeetingKey>()
  for day in day_of(from)..day_of(until) + 1 {
    invariant every key in keys { state.held(interpreter, key) is not none }
    invariant every key: MeetingKey {
      if state.held(interpreter, key) is some(other)
          and other.end > from
          and day > day_of(from)
          and day_of(other.start) < day {
        keys.has(key)
      }
    }

    keys += on_day(state, interpreter, day)
  }

  keys.filter(key => key != except).map(key => span_of(state, key))
}

// Times in whole minutes, and when an interpreter is free.
import json { Json }
import time

// Minutes since 1970, in UTC.
pub type Minute = Int where 0 <= it <= 5_000_000_000

// A time that a client sends. The last year is left out, so that a meeting's end can be written.
pub type Time = time.Timestamp
  where is_whole_minute(it), "must be a whole minute in the years 1970 to 9998"

const start_of_9999 = 253_370_764_800

fn is_whole_minute(at: time.Timestamp) -> Bool {
  (seconds, nanos) = at.to_parts()
  0 <= seconds < start_of_9999 and seconds % 60 == 0 and nanos == 0
}

pub fn minute_of(at: Time) -> Minute { at.to_parts().0 / 60 }

// The minute that's under way. Whatever reads the clock passes it through this, so every `now` in
// the program is this minute.
pub fn minute_at(clock: Moment) -> Minute {
  claim result * 60 <= max(clock.seconds(), 0) < (result + 1) * 60

  clock.seconds() / 60
}

pub fn timestamp(minute: Minute) -> time.Timestamp {
  // It's exact up to the end of the longest meeting that starts at the latest `Time`.
  claim if minute * 60 <= start_of_9999 + 86_400 { result.to_parts() == (minute * 60, 0) }

  time.Timestamp.of(Moment.from_seconds(minute * 60))
}

// It includes its start, but not its end.
pub data Span { start: Minute, end: Minute } where start < end

pub data SpanView is Json { start: time.Timestamp, end: time.Timestamp }

pub fn Span.view(self) -> SpanView { SpanView { start: timestamp(@start), end: timestamp(@end) } }

pub spec fn covers(spans: [Span], minute: Int) -> Bool {
  any span in spans { span.start <= minute < span.end }
}

// Sorts the spans, and joins those that touch or overlap, so that a meeting can run across two.
pub fn merge(spans: [Span]) -> List<Span> {
  claim every span in result {
    every minute in span.start..span.end { covers(spans, minute) }
  }

  var merged = List<Span>()
  for span in spans.sorted_by(span => span.start) {
    if merged.last() is some(last) and span.start <= last.end {
      merged[merged.size - 1] = Span { start: last.start, end: max(last.end, span.end) }
    } else {
      merged.push(span)
    }
  }

  merged
}

// Without a break between meetings, turns that are each within a limit could add up to hours.
pub const break_minutes = 15

// Spec functions write out their numbers, such as this 15 or the 1,440 minutes of a day, so that a
// slip in one of the code's constants can't change the claims along with it.
pub spec fn leaves_a_break(end: Int, start: Int) -> Bool { end + 15 <= start }

pub spec fn are_apart(a: Span, b: Span) -> Bool {
  leaves_a_break(a.end, b.start) or leaves_a_break(b.end, a.start)
}

// Whether someone can take the span, given their merged availability and their other meetings.
// They needn't be available for any of it that's before `now`.
pub fn is_free(available: [Span], booked: [Span], wanted: Span, now: Minute) -> Bool {
  claim if result {
    every minute in max(wanted.start, now)..wanted.end { covers(available, minute) }
  }

  claim if result {
    every other in booked { are_apart(other, wanted) }
  }

  available.any(span => span.start <= max(wanted.start, now) and wanted.end <= span.end)
    and booked.all(other => {
      other.end + break_minutes <= wanted.start or wanted.end + break_minutes <= other.start
    })
}

// The starts at which `is_free` holds for a meeting of this length inside a window that's still to
// come. Both lists have to be in order, and so is the result.
pub fn free_starts(available: [Span], booked: [Span], window: Span, minutes: Int) -> List<Span> {
  var starts = List<Span>(), next = 0
  for span in available {
    var from: Int = max(span.start, window.start)
    until = min(span.end, window.end)
    while from + minutes <= until {
      while next < booked.size and booked[next].end + break_minutes <= from { next += 1 }

      stop = if next < booked.size { min(until, booked[next].start - break_minutes) } else { until }
      if from + minutes <= stop { starts.push(Span { start: from, end: stop - minutes + 1 }) }
      from = (booked.get(next) else break).end + break_minutes
    }
  }

  starts
}

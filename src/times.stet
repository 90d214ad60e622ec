// Finds the times at which a meeting could be staffed.
import ./calendar { Span }
import ./crews { Candidate }
import ./languages { Participant }
import ./planner
import ./plans { Interpreter, MeetingMinutes }

// `starts` is when they could begin the meeting, in order.
pub data Offer { who: Interpreter, starts: List<Span> }

// The minutes among `wanted` at which the meeting could start. Once it has found a team it skips to
// where one of them drops out, and while it has none, to where someone new becomes free.
pub fn possible_starts(
  people: [Participant],
  minutes: MeetingMinutes,
  offers: [Offer],
  wanted: Span,
) -> List<Span> {
  demands = planner.demands(people)
  candidates = List.filled_by(offers.size, i => Candidate(i, offers[i].who, minutes))
  var found = List<Span>(), cursors = List.filled(offers.size, Size(0)), at = wanted.start
  while at < wanted.end {
    var free = List<Candidate>(), next_arrival = wanted.end
    for i, offer in offers {
      while cursors[i] < offer.starts.size and offer.starts[cursors[i]].end <= at {
        cursors[i] += 1
      }

      span = offer.starts.get(cursors[i]) else continue
      if span.start <= at {
        free.push(candidates[i])
      } else {
        next_arrival = min(next_arrival, span.start)
      }
    }

    pair = any_pair(demands, free) else {
      at = next_arrival
      continue
    }

    var end = wanted.end
    for seat in pair.first + pair.second {
      end = min(end, offers[seat.holder.index].starts[cursors[seat.holder.index]].end)
    }

    found.push(Span { start: at, end })
    at = end
  }

  calendar.merge(found)
}

fn any_pair(demands: [crews.Demand], free: [Candidate]) -> crews.Pair? {
  for demand in demands {
    if crews.find_pair(demand, free) is some(pair) { return pair }
  }

  none
}

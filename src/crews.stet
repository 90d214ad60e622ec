// Finds interpreters for a meeting's routings, as one crew or as two that alternate.
import ./languages { Direction, Language }
import ./plans { Interpreter }
import ./routings { Routing }

// For each floor language, the routings that would do, with the best first.
pub type Demand = List<List<Routing>>

// An interpreter who is free for the meeting. `offers` has a bit for each of their directions, and
// `lasts` says that their limit lets them work through all of it.
pub data Candidate { index: Size, offers: u16, lasts: Bool }

// The candidate for `pool[index]`.
pub fn Candidate.new(index: Size, who: Interpreter, minutes: Int) -> Candidate {
  var offers: u16 = 0
  for direction in who.directions { offers |= u16(1) << bit_of(direction) }

  Candidate { index, offers, lasts: who.max_turn_minutes >= minutes }
}

fn bit_of(direction: Direction) -> Int { Int(direction.from) * 4 + Int(direction.to) }

pub data Seat { floor: Language, direction: Direction, holder: Candidate }

// For each direction, the positions of the first three candidates who offer it. A routing has at
// most two other seats to take them away, so a fourth is never needed.
type Shortlists { positions: [[Size; 3]; 16] = [[0; 3]; 16], sizes: [Size; 16] = [0; 16] }

fn Shortlists.new(candidates: [Candidate]) -> Shortlists {
  var lists = Shortlists {}, wanted = u16.max_value()
  for position, candidate in candidates {
    var bits = candidate.offers & wanted
    while bits != 0 {
      bit = bits.trailing_zeros()
      bits &= bits - 1
      lists.positions[bit][lists.sizes[bit]] = position
      lists.sizes[bit] += 1
      if lists.sizes[bit] == 3 { wanted &= ~(u16(1) << bit) }
    }
  }

  lists
}

// Gives each direction from `next` on a different candidate, whose position goes in `chosen`.
fn Shortlists.fill(self, directions: [Direction], next: Size, edit chosen: [Size; 3]) -> Bool {
  if next == directions.size { return true }
  bit = bit_of(directions[next])
  for position in @positions[bit][..@sizes[bit]] {
    if chosen[..next].has(position) { continue }
    chosen[next] = position

    // allow(may-not-terminate): `next` rises to the number of directions, which is three at most.
    if @fill(directions, next + 1, edit chosen) { return true }
  }

  false
}

// One crew, whatever its members' limits, with earlier candidates ahead of later ones. Only one
// participant speaks at a time, so the same candidate may have a seat for each floor.
fn one_crew(demand: [List<Routing>], candidates: [Candidate]) -> List<Seat>? {
  lists = Shortlists(candidates)
  var seats = List<Seat>(), chosen: [Size; 3] = [0; 3]
  for options in demand {
    routing = try options.first_where(option => lists.fill(option.directions, 0, edit chosen))
    for i, direction in routing.directions {
      seats.push(Seat { floor: routing.floor, direction, holder: candidates[chosen[i]] })
    }
  }

  seats
}

// Two crews that share only those who last.
pub data Pair { first: List<Seat>, second: List<Seat> }

pub fn Pair.has(self, candidate: Candidate) -> Bool {
  @first.any(seat => seat.holder == candidate) or @second.any(seat => seat.holder == candidate)
}

// Returns none only if there's no such pair.
pub fn find_pair(demand: [List<Routing>], candidates: [Candidate]) -> Pair? {
  // A shortage is usually one floor's. Finding it there spares trying it again under every way of
  // dividing the interpreters of the other floors.
  for i in 0..demand.size { _ = try divide(demand[i..i + 1], candidates, candidates) }

  divide(demand, candidates, candidates)
}

// Staffs the first crew, and then the second from those who are left. If both want the same person,
// it tries without them in the first crew, and then without them in the second.
fn divide(demand: [List<Routing>], for_first: [Candidate], for_second: [Candidate]) -> Pair? {
  first = try one_crew(demand, for_first)
  var left = List<Candidate>(), taken = List<Candidate>()
  for candidate in for_second {
    is_taken = not candidate.lasts and first.any(seat => seat.holder.index == candidate.index)
    if is_taken { taken.push(candidate) } else { left.push(candidate) }
  }

  if one_crew(demand, left) is some(second) { return Pair { first, second } }
  for contested in taken {
    left.push(contested)
    if one_crew(demand, left) is none { continue }

    // allow(may-not-terminate): each call has one candidate fewer in one of the two lists.
    return divide(demand, without(for_first, contested), for_second)
      else divide(demand, for_first, without(for_second, contested))
  }

  none
}

pub fn without(candidates: [Candidate], gone: Candidate) -> List<Candidate> {
  candidates.filter(candidate => candidate.index != gone.index)
}

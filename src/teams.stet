// Chooses among the teams that could staff a meeting: relays only where they're needed, and then
// few people.
import ./crews { Candidate, Demand, Pair, find_pair, without }
import ./routings { Routing }

// `relayed` counts a listener once for each floor that reaches them by a relay.
pub data Team { members: List<Candidate>, crews: Pair, relayed: Int }

// Returns none only if no team can meet the demand with fewer than `limit` relayed listeners.
pub fn choose(demand: Demand, candidates: [Candidate], limit: Int = Int.max_value()) -> Team? {
  ranked = candidates.sorted_by(candidate => -worth(candidate))
  _ = try find_pair(demand, ranked)
  levels = demand.map(options => relay_levels(options, ranked))
  (narrowed, relayed) = try avoid_relays(demand, levels, 0, ranked, limit)
  members = shrink(narrowed, ranked)
  Team { members, crews: find_pair(narrowed, members) else panic("the team was complete"), relayed }
}

// Roughly how many seats they could fill, since one who lasts sits in both crews.
fn worth(candidate: Candidate) -> Int {
  Int(candidate.offers.count_ones()) * if candidate.lasts { 2 } else { 1 }
}

fn relaying_at_most(count: Int, options: [Routing]) -> List<Routing> {
  options.filter(option => option.relayed <= count)
}

// The numbers of relayed listeners with which a floor could be staffed by itself, smallest first.
fn relay_levels(options: [Routing], candidates: [Candidate]) -> List<Int> {
  var counts: List<Int> = options.map(option => Int(option.relayed))
  counts.dedup()
  least = counts.find_where(
    count => find_pair([relaying_at_most(count, options)], candidates) is not none
  )
  copy counts[least else panic("the whole demand can be met")..]
}

// Narrows each floor from `floor` on to one of its levels, with the smallest total that can be
// staffed, if that's less than `limit`. Floors compete for interpreters when two crews are divided,
// so the best level for one can cost the next more.
fn avoid_relays(
  demand: Demand,
  levels: [List<Int>],
  floor: Size,
  candidates: [Candidate],
  limit: Int,
) -> (Demand, Int)? {
  if floor == demand.size { return (demand, 0) }
  least_left = levels[floor + 1..].sum(counts => counts[0])
  var best: (Demand, Int)? = none, to_beat = limit, narrowed = copy demand
  for count in levels[floor] {
    if count + least_left >= to_beat { break }
    narrowed[floor] = relaying_at_most(count, demand[floor])
    if find_pair(narrowed, candidates) is none { continue }

    // allow(may-not-terminate): `floor` rises to the number of floors, which is four at most.
    (found, rest) =
      avoid_relays(narrowed, levels, floor + 1, candidates, to_beat - count) else continue
    to_beat = count + rest
    best = (found, to_beat)
  }

  best
}

// Finding the very smallest team is a set cover problem. This finds one in which nobody is spare,
// and then brings in one outsider at a time for as long as that lets two or more go.
fn shrink(demand: Demand, ranked: [Candidate]) -> List<Candidate> {
  pair = find_pair(demand, ranked) else panic("the demand was only narrowed while it could be met")
  var team = drop_spares(demand, ranked.filter(candidate => pair.has(candidate)))
  loop {
    size = team.size
    for outsider in strongest(ranked.filter(candidate => not team.has(candidate))) {
      tried = drop_spares(demand, [outsider] + copy team)
      if tried.size < team.size { team = tried }
    }

    if team.size == size { return team }
  }
}

// Lets go of everyone whom the rest can do without, starting with the last.
fn drop_spares(demand: Demand, team: [Candidate]) -> List<Candidate> {
  var kept = copy team
  for member in reverse team {
    rest = without(kept, member)
    if find_pair(demand, rest) is not none { kept = rest }
  }

  kept
}

// Leaves out each candidate whose work an earlier one could always do.
fn strongest(ranked: [Candidate]) -> List<Candidate> {
  var found = List<Candidate>()
  for candidate in ranked {
    is_outdone = found.any(other => {
      (candidate.offers & ~other.offers) == 0 and (other.lasts or not candidate.lasts)
    })

    if not is_outdone { found.push(candidate) }
  }

  found
}

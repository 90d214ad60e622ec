// Chooses among the teams that could staff a meeting: relays only where they're needed, and then
// few people.
import ./crews { Candidate, Demand, Pair, find_pair, without }

// `relayed` counts a listener once for each floor that reaches them by a relay.
pub data Team { members: List<Candidate>, crews: Pair, relayed: Int }

// Returns none only if no team can meet the demand.
pub fn choose(take demand: Demand, candidates: [Candidate]) -> Team? {
  ranked = candidates.sorted_by(candidate => -worth(candidate))
  _ = try find_pair(demand, ranked)
  relayed = avoid_relays(edit demand, ranked)
  members = shrink(demand, ranked)
  Team { members, crews: find_pair(demand, members) else panic("the team was complete"), relayed }
}

// Roughly how many seats they could fill, since one who lasts sits in both crews.
fn worth(candidate: Candidate) -> Int {
  Int(candidate.offers.count_ones()) * if candidate.lasts { 2 } else { 1 }
}

// Narrows each floor in turn to the fewest relayed listeners that can still be staffed, and returns
// their total.
fn avoid_relays(edit demand: Demand, candidates: [Candidate]) -> Int {
  var total = 0
  for floor in 0..demand.size {
    options = copy demand[floor]
    var counts = options.map(option => option.relayed)
    counts.dedup()
    for count in counts {
      demand[floor] = options.filter(option => option.relayed <= count)
      if find_pair(demand, candidates) is not none {
        total += count
        break
      }
    }
  }

  total
}

// Finding the very smallest team is a set cover problem. This finds one in which nobody is spare,
// and then brings in one outsider at a time for as long as that lets two or more go.
fn shrink(demand: Demand, ranked: [Candidate]) -> List<Candidate> {
  pair = find_pair(demand, ranked) else panic("the demand was only narrowed while it could be met")
  var team = drop_spares(demand, ranked.filter(candidate => pair.has(candidate)))
  loop {
    size = team.size
    for outsider in strongest(ranked.filter(candidate => not team.has(candidate))) {
      tried = drop_spares(demand, [outsider] + copy team)
      if tried.size < team.size { team = tried }
    }

    if team.size == size { return team }
  }
}

// Lets go of everyone whom the rest can do without, starting with the last.
fn drop_spares(demand: Demand, team: [Candidate]) -> List<Candidate> {
  var kept = copy team
  for member in reverse team {
    rest = without(kept, member)
    if find_pair(demand, rest) is not none { kept = rest }
  }

  kept
}

// Leaves out each candidate whose work an earlier one could always do.
fn strongest(ranked: [Candidate]) -> List<Candidate> {
  var found = List<Candidate>()
  for candidate in ranked {
    is_outdone = found.any(other => {
      (candidate.offers & ~other.offers) == 0 and (other.lasts or not candidate.lasts)
    })

    if not is_outdone { found.push(candidate) }
  }

  found
}

import ./examples { pool_of, room }
import ./routings

// The team for an hour's meeting, in which each speaker uses their first language.
fn team_for(people: [Str], offers: [(Str, Int)]) -> List<Size> {
  (participants, pool) = (room(people), pool_of(offers))
  floors = participants.filter_map(person => person.speaks.first())
  demand = floors.map(floor => routings.routings(floor, participants))
  team = choose(demand, List.filled_by(pool.size, i => Candidate(i, pool[i], 60)))
  (team else panic("no team")).members.map(member => member.index).sorted()
}

test "one who works both ways is booked ahead of two who don't" {
  offers = [("de>fr de>it de>rm", 60), ("fr>de fr>it fr>rm", 60), ("de>fr fr>de", 60)]
  expect team_for(["de", "fr"], offers) == [2]
}

test "one who lasts is booked ahead of two who alternate" {
  offers = [("de>fr de>it de>rm", 30), ("de>fr fr>it fr>rm", 30), ("de>fr", 60)]
  expect team_for(["de", "/fr"], offers) == [2]
}

test "a relay is only used if nobody can interpret directly" {
  through_german = [("de>fr fr>de", 60), ("de>it it>de", 60)]
  expect team_for(["de", "fr", "it"], through_german) == [0, 1]
  expect team_for(["de", "fr", "it"], through_german + [("fr>it it>fr", 60)]) == [0, 1, 2]
}

test "a direct interpreter who can't cover the whole meeting isn't added to a relay that can" {
  expect team_for(["rm", "/it"], [("rm>it", 30), ("rm>de", 60), ("de>it", 60)]).size == 2
}

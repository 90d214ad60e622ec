import ./examples { pool_of, room }

// Who sits in each crew of an hour's meeting, in which each speaker uses their first language.
fn crews_for(people: [Str], offers: [(Str, Int)]) -> (List<Size>, List<Size>)? {
  (participants, pool) = (room(people), pool_of(offers))
  floors = participants.filter_map(person => person.speaks.first())
  demand = floors.map(floor => routings.routings(floor, participants))
  pair = try find_pair(demand, List.filled_by(pool.size, i => Candidate(i, pool[i], 60)))
  (pair.first.map(seat => seat.holder.index), pair.second.map(seat => seat.holder.index))
}

test "one interpreter takes both directions of a conversation, but only if both are offered" {
  expect crews_for(["de", "fr"], [("de>fr fr>de", 60)]) == some(([0, 0], [0, 0]))
  expect crews_for(["de", "fr"], [("de>fr", 60)]) is none
}

test "two languages at once take two interpreters" {
  expect crews_for(["de", "/fr", "/it"], [("de>fr de>it fr>it", 60)]) is none
  expect crews_for(["de", "/fr", "/it"], [("de>fr de>it", 60), ("de>fr", 60)])
    == some(([1, 0], [1, 0]))
}

test "someone who doesn't last needs a partner" {
  expect crews_for(["de", "/fr"], [("de>fr", 59)]) is none
  expect crews_for(["de", "/fr"], [("de>fr", 59), ("de>fr", 5)]) == some(([0], [1]))
}

test "a relay can take turns with a direct interpreter" {
  expect crews_for(["rm", "/it"], [("rm>it", 30), ("rm>de", 30), ("de>it", 30)])
    == some(([0], [1, 2]))
}

const three_into_romansh: List<Str> = ["de/fr it", "fr/de it", "it/de fr", "/rm"]

test "the first crew gives up someone whom the second can't do without" {
  // The first try seats both 0 and 1, who are the only two for it>rm.
  offers = [("de>rm it>rm", 30), ("fr>rm it>rm", 30), ("de>rm", 30), ("fr>rm", 30)]
  expect crews_for(three_into_romansh, offers) == some(([2, 1, 1], [0, 3, 0]))
}

test "three who each overlap with both others can't be divided" {
  offers = [("de>rm fr>rm", 30), ("fr>rm it>rm", 30), ("it>rm de>rm", 30)]
  expect crews_for(three_into_romansh, offers) is none
}

import random
import ./examples { pool_of, room }

test "a start is listed exactly when the planner has a team for it" (seed: Int) {
  var rng = random.new(seed)
  pool = pool_of([
    ("rm>it it>rm", 30),
    ("rm>it it>rm", 30),
    ("rm>de de>rm", 60),
    ("de>it it>de", 30),
    ("de>it it>rm", 60),
    ("fr>it", 60),
  ])

  var offers = List<Offer>()
  for who in pool {
    var spans = List<Span>()
    for _ in 0..rng.below(4) {
      start = rng.below(40)
      spans.push(Span { start, end: start + 1 + rng.below(20) })
    }

    offers.push(Offer { who, starts: calendar.merge(spans) })
  }

  people = room(if rng.below(2) == 0 { ["rm", "it"] } else { ["rm fr", "it"] })
  found = possible_starts(people, 60, offers, Span { start: 5, end: 45 })
  for start in 0..50 {
    free = offers.filter(offer => offer.starts.any(span => span.start <= start < span.end))
    has_team = planner.plan(people, 60, free.map(offer => offer.who)) is not none
    expect found.any(span => span.start <= start < span.end) == (has_team and 5 <= start < 45)
  }
}

test "people who understand each other can meet at any time" {
  wanted = Span { start: 5, end: 45 }
  expect possible_starts(room(["de/fr", "fr/de"]), 60, [], wanted) == [wanted]
}

import ./examples { pool_of, room }

fn planned(people: [Str], minutes: MeetingMinutes, offers: [(Str, Int)]) -> Plan {
  plan(room(people), minutes, pool_of(offers)) else panic("no plan")
}

test "nobody is booked for people who understand each other, however long they meet" {
  made = planned(["de/fr", "rm fr/de", "/de fr"], 600, [("de>fr fr>de rm>de", 30)])
  expect made.team().is_empty() and made.spoken == [:de, :fr, none]
}

test "a speaker keeps their favorite language if everyone understands it" {
  expect planned(["fr de", "de/fr"], 60, []).spoken == [:fr, :de]
}

test "a speaker changes to a language that someone can interpret" {
  made = planned(["rm de", "/it"], 60, [("de>it", 60), ("it>rm", 60)])
  expect made.spoken == [:de, none] and made.team() == ["0"]
}

test "a speaker changes language to avoid a relay" {
  made = planned(["de fr", "/it"], 60, [("de>rm", 60), ("rm>it", 60), ("fr>it", 60)])
  expect made.spoken == [:fr, none] and made.team() == ["2"]
}

test "a chain of three interpreters is never used" {
  chain = pool_of([("rm>de", 60), ("de>fr", 60), ("fr>it", 60)])
  expect plan(room(["rm", "/fr"]), 60, chain) is not none
  expect plan(room(["rm", "/it"]), 60, chain) is none
}

fn turn_lengths(minutes: MeetingMinutes, one_limit: Int, other_limit: Int) -> List<Int> {
  made = planned(["de", "/fr"], minutes, [("de>fr", one_limit), ("de>fr", other_limit)])
  made.turns().map(turn => turn.end - turn.start)
}

test turn_lengths {
  30, 30, 30                => [30]
  31, 30, 30                => [16, 15]
  90, 30, 30                => [30, 30, 30]
  70, 45, 20                => [18, 18, 18, 16]
  3, 1, 2                   => [1, 1, 1]
  1440, 20, Int.max_value() => [1440]
}

test "four languages with one-way interpreters take every one of them" {
  var offers = List<(Text, Int)>()
  for from in Language.all {
    for to in Language.all.filter(other => other != from) {
      offers += List.filled(2, ("{from.name}>{to.name}", 30))
    }
  }

  made = planned(["de", "fr", "it", "rm"], 120, offers.map(offer => (offer.0[..], offer.1)))
  expect made.team().size == 24 and made.turns().size == 4
}

test "nobody is booked who would be spare if the relay went to another listener" {
  made = planned(["de", "fr", "it"], 120, [
    ("rm>de", 30),
    ("de>rm", 20),
    ("de>fr it>de rm>fr", 30),
    ("it>fr fr>de", 30),
    ("it>fr rm>de rm>fr", 20),
    ("it>rm rm>fr fr>rm", 20),
    ("rm>it rm>fr", 120),
    ("it>fr", 120),
    ("fr>rm de>it fr>it", 20),
  ])

  expect made.team().size == 7
}

test "of interpreters with the same directions, those with the longer limits take the turns" {
  limits = each(
    [5, 5, 30, 30],
    [5, 30, 5, 30],
    [5, 30, 30, 5],
    [30, 5, 5, 30],
    [30, 5, 30, 5],
    [30, 30, 5, 5],
  )
  made = planned(["de", "fr"], 60, limits[..].map(limit => ("de>fr fr>de", limit)))
  expect made.team().size == 2 and made.turns().map(turn => turn.end) == [30, 60]
}

test "of two equal interpreters, the same one stays when the other gives way to a longer limit" {
  equals = [("de>fr de>it", 5), ("de>it de>fr", 5)]
  made = planned(
    ["de", "/fr", "/it"],
    60,
    equals + [("de>fr", 30), ("de>it", 30), (each("de>fr", "de>it"), 30)],
  )
  expect made.team().sorted() == ["0", "2", "3", "4"]
}

test "a direct channel is kept, though its listener could follow a relay that another needs" {
  offers = pool_of([("de>fr", 60), ("de>it", 60), ("fr>rm", 60)])
  made = plan(room(["de", "/fr", "/rm", "/it rm"]), 60, offers) else panic("no plan")
  expect made.team().size == 3
  expect reuse_channels(made, room(["/it rm", "/rm", "/fr", "de"]), offers)?.crews == made.crews
  expect reuse_channels(made, room(["/rm", "/fr", "de"]), offers) is none
}

test "a floor's channels aren't kept once its speakers could use another that's interpreted" {
  offers = pool_of([("de>fr fr>de", 60)])
  made = plan(room(["de", "fr"]), 60, offers) else panic("no plan")
  expect reuse_channels(made, room(["de", "fr", "fr de"]), offers)?.spoken == some([:de, :fr, :fr])
  expect reuse_channels(made, room(["de", "/fr", "fr de"]), offers) is none
}

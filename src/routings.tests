// Each listener understands the languages in one of the lists.
fn ways_from_romansh(listeners: [languages.Languages]) -> List<Text> {
  people = listeners.map(understands => Participant { name: "Ada", speaks: [], understands })
  routings(:rm, people).map(routing => {
    steps = routing.directions.map(step => "{step.from.name}>{step.to.name}")
    "{steps.sorted().join(" ")} ({routing.relayed})"
  })
}

test "one listener is reached directly, or else through either other language" {
  expect ways_from_romansh([[:it]]) == ["rm>it (0)", "de>it rm>de (1)", "fr>it rm>fr (1)"]
}

test "nothing is interpreted for those who understand the floor" {
  expect ways_from_romansh([[:rm], [:de, :rm]]) == [" (0)"]
}

test "one direction serves two listeners who share a language" {
  expect ways_from_romansh([[:de, :fr], [:fr, :it]])[0] == "rm>fr (0)"
}

test "three languages are reached in ten ways, none of them a chain of three" {
  ways = ways_from_romansh([[:de], [:fr], [:it]])
  expect ways.size == 10 and not ways.has("de>fr fr>it rm>de (2)")
}

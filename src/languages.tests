const urs = Participant { name: "Urs", speaks: [:de] }
const zoe = Participant { name: "Zoé", speaks: [:fr], understands: [:de] }
const gian = Participant { name: "Gian", speaks: [:rm, :de], understands: [:fr] }

test "a link is missing in one direction only, if the other is understood" {
  expect missing_links([urs, zoe, gian])
    == [MissingLink { from: :fr, into: [:de], listeners: ["Urs"] }]
}

test "no link is missing when each speaks their own language and understands the other's" {
  expect missing_links([zoe, Participant { ..urs, understands: [:fr] }]).is_empty()
}

test "no link is missing when a speaker can change to a second language" {
  expect missing_links([urs, gian]).is_empty()
}

test "those who only listen share a link, and need none from their own language" {
  ada = Participant { name: "Ada", speaks: [], understands: [:it, :fr] }
  expect missing_links([urs, ada, Participant { ..ada, name: "Leo" }])
    == [MissingLink { from: :de, into: [:fr, :it], listeners: ["Ada", "Leo"] }]
}

test "links are missing exactly when a speaker is in need" (people: List<Participant>) {
  expect missing_links(people).is_empty() == speakers_in_need(people).is_empty()
}

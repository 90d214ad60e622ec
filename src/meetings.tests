import server/scenarios { anonymous }
import ./clients { at, meeting_json, new_organizer, with_server }
import ./examples { room }

with scenarios

test "a meeting is saved with its participants" {
  with_server(() => {
    made = new_organizer("ann").post("/meetings", meeting_json(60))
    expect made.status() == 201 and made.text_at("participants.1.name") == "Zoé"
    expect anonymous().post("/meetings", meeting_json(60)).status() == 401
  })
}

test "a meeting that makes no sense is refused" {
  with_server(() => {
    ann = new_organizer("ann")
    for body in [
      meeting_json(0),
      meeting_json(1441),
      meeting_json(60, title: " "),
      meeting_json(60, "[]"),
      meeting_json(60, `[{"name":"Amy","speaks":["en"]}]`),
      meeting_json(60, `[{"name":"Urs","speaks":[]}]`),
      meeting_json(60, `[{"name":"Urs","understands":["de"]}]`),
    ] {
      expect ann.post("/meetings", body).status() == 400
    }
  })
}

test "a meeting has at most 500 participants, and its title 200 bytes" {
  with_server(() => {
    ann = new_organizer("ann")
    for (count, status) in [(500, 201), (501, 400)] {
      people = json.encode(room(List.filled(count, "de"[..])))
      expect ann.post("/meetings", meeting_json(60, people)).status() == status
    }

    for (title, status) in [("é".repeat(100), 201), ("é".repeat(100) + "e", 400)] {
      expect ann.post("/meetings", meeting_json(60, title: title)).status() == status
    }
  })
}

test "only its organizer sees a meeting" {
  with_server(() => {
    ann = new_organizer("ann")
    id = ann.post("/meetings", meeting_json(60)).text_at("id")
    expect ann.get("/meetings/{id}").int_at("minutes") == 60

    // To anyone else, it looks just like one that doesn't exist.
    bo = new_organizer("bo")
    for (method, rest, body) in [
      ("GET", "", ""),
      ("PUT", "", meeting_json(30)),
      ("DELETE", "", ""),
      ("GET", "/times?from={at("08:00")}&until={at("18:00")}", ""),
      ("GET", "/plan?start={at("08:00")}", ""),
      ("PUT", "/booking", `{"start":"2027-03-02T08:00:00Z"}`),
      ("DELETE", "/booking", ""),
    ] {
      refused = bo.call(method, "/meetings/{id}{rest}", body)
      expect refused.status() == 404
      expect refused.body == bo.call(method, "/meetings/unknown{rest}", body).body
    }
  })
}

test "a meeting shows its missing links" {
  with_server(() => {
    made = new_organizer("ann").post("/meetings", meeting_json(60))
    expect made.int_at("missing_links.size") == 2
    expect made.json_at("missing_links.0") == `{"from":"de","into":["fr"],"listeners":["Zoé"]}`
  })
}

test "meetings are listed in pages, oldest first" {
  with_server(() => {
    ann = new_organizer("ann")
    for minutes in [10, 20, 30] { _ = ann.post("/meetings", meeting_json(minutes)) }

    first = ann.get("/meetings?limit=2")
    expect first.int_at("meetings.size") == 2 and first.int_at("meetings.0.minutes") == 10
    second = ann.get("/meetings?limit=2&from={first.text_at("next")}")
    expect second.int_at("meetings.0.minutes") == 30 and second.json_at("next") == "null"
  })
}

test "a meeting can be edited and deleted" {
  with_server(() => {
    ann = new_organizer("ann")
    path = "/meetings/{ann.post("/meetings", meeting_json(60)).text_at("id")}"
    expect ann.put(path, meeting_json(90)).status() == 200
    expect ann.get(path).int_at("minutes") == 90
    expect ann.delete(path).status() == 204
    expect ann.get(path).status() == 404 and ann.put(path, meeting_json(90)).status() == 404
  })
}

test "two participants can't have the same name" {
  with_server(() => {
    ann = new_organizer("ann")
    twins = `[{"name":"Müller","speaks":["de"]},{"name":"Müller","speaks":["fr"]}]`
    refused = ann.post("/meetings", meeting_json(60, twins))
    expect refused.status() == 400 and refused.text_at("error") == "bad_request"
    expect refused.text_at("field") == "participants"
    expect ann.get("/meetings").int_at("meetings.size") == 0

    told_apart = `[{"name":"Müller","speaks":["de"]},{"name":"A. Müller","speaks":["fr"]}]`
    made = ann.post("/meetings", meeting_json(60, told_apart))
    expect made.status() == 201
    path = "/meetings/{made.text_at("id")}"
    edited = ann.put(path, meeting_json(60, twins))
    expect edited.status() == 400 and edited.body == refused.body
    expect ann.get(path).body == made.body
  })
}

test "names are compared byte for byte, wherever they are in the list" {
  with_server(() => {
    ann = new_organizer("ann")
    (last, status) =
      each(("Müller", 400), ("müller", 201), ("Müller ", 201), ("Mu\u{308}ller", 201))
    people = ["Müller", "Urs", last].map(name => "\{\"name\":\"{name}\",\"speaks\":[\"de\"]}")
    expect ann.post("/meetings", meeting_json(60, "[{people.join(",")}]")).status() == status
  })
}

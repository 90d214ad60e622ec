import server/scenarios { anonymous }
import ./clients { meeting_json, sign_up, with_server }

with scenarios

test "a meeting is saved with its participants" {
  with_server(() => {
    made = sign_up("ann").post("/meetings", meeting_json(60))
    expect made.status() == 201 and made.text_at("participants.1.name") == "Zoé"
    expect anonymous().post("/meetings", meeting_json(60)).status() == 401
  })
}

test "a meeting that makes no sense is refused" {
  with_server(() => {
    ann = sign_up("ann")
    for body in [
      meeting_json(0),
      meeting_json(1441),
      meeting_json(60, title: " "),
      meeting_json(60, "[]"),
      meeting_json(60, `[{"name":"Amy","speaks":["en"]}]`),
      meeting_json(60, `[{"name":"Urs","speaks":[]}]`),
      meeting_json(60, `[{"name":"Urs","understands":["de"]}]`),
    ] {
      expect ann.post("/meetings", body).status() == 400
    }
  })
}

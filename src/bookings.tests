import server/scenarios
import ./clients { at, new_interpreter, new_meeting, new_organizer, with_server }

with scenarios

test "a plan names the speakers' languages, the relay, its listeners and the turns" {
  with_server(() => {
    _ = (new_interpreter("rita", "rm>de", 90), new_interpreter("ida", "de>it", 30))
    _ = new_interpreter("eva", "de>it", 45)
    ann = new_organizer("ann")
    people = `[{"name":"Gian","speaks":["rm"]},{"name":"Ada","speaks":[],"understands":["it"]}]`
    meeting = new_meeting(ann, 90, people)

    plan = ann.get("{meeting}/plan?start={at("09:00")}")
    expect plan.text_at("end") == at("10:30") and plan.int_at("team.size") == 3
    expect plan.json_at("speakers") == `[{"name":"Gian","language":"rm"}]`
    expect plan.text_at("team.0.name") == "rita"
    for crew in 0..2 {
      (first, second) = ("crews.{crew}.channels.0", "crews.{crew}.channels.1")
      expect plan.text_at("{first}.interpreter") == plan.text_at("team.0.id")
      expect plan.text_at("{first}.from") == "rm" and plan.text_at("{first}.to") == "de"
      expect plan.text_at("{second}.interpreter") == plan.text_at("team.{crew + 1}.id")
      expect plan.text_at("{second}.from") == "de" and plan.text_at("{second}.to") == "it"
      expect plan.text_at("{second}.floor") == "rm"
      expect plan.json_at("{first}.listeners") == "[]"
      expect plan.json_at("{second}.listeners") == `["Ada"]`
    }

    expect plan.int_at("turns.size") == 3
    expect plan.json_at("turns.1")
      == `{"start":"2027-03-02T09:30:00Z","end":"2027-03-02T10:00:00Z","crew":1}`
  })
}

test "there's no plan for the past, or when the interpreter isn't available" {
  with_server(() => {
    _ = new_interpreter("ida", "de>fr fr>de")
    ann = new_organizer("ann")
    meeting = new_meeting(ann, 60)
    expect ann.get("{meeting}/plan?start={at("17:00")}").status() == 200
    expect ann.get("{meeting}/plan?start={at("17:01")}").text_at("error") == "no_team"
    expect ann.get("{meeting}/plan?start=2027-03-01T08:59:00Z").text_at("error") == "in_the_past"
    expect ann.get("{meeting}/plan?start=soon").status() == 400
  })
}

// The ways in which one spoken language can reach everyone in the room.
import ./languages { Direction, Language, Participant }

// Directions that are all interpreted at once while `floor` is spoken, so each takes an interpreter
// of its own. There are at most three, and `relayed` listeners depend on a relay.
pub data Routing { floor: Language, directions: List<Direction>, relayed: Size }

// Every routing that reaches all the listeners and has no idle direction. Those that relay to the
// fewest listeners come first, and then the shorter ones.
pub fn routings(floor: Language, people: [Participant]) -> List<Routing> {
  found = trees(floor).filter_map(directions => rate(floor, directions, people))
  var useful = List<Routing>()
  for routing in found.sorted_by(routing => (routing.relayed, routing.directions.size)) {
    if not useful.any(better => better.directions.all(one => routing.directions.has(one))) {
      useful.push(routing)
    }
  }

  useful
}

// Each way to give some of the other languages one source, within two steps of the floor.
fn trees(floor: Language) -> List<List<Direction>> {
  var choices: List<List<Direction>> = [[]]
  for to in Language.all.filter(language => language != floor) {
    for chosen in copy choices {
      for from in Language.all {
        if from != to { choices.push(chosen + [Direction { from, to }]) }
      }
    }
  }

  choices.filter(chosen => chosen.all(step => {
    step.from == floor or chosen.any(first => first.from == floor and first.to == step.from)
  }))
}

// Returns none if the directions leave someone out.
fn rate(floor: Language, directions: [Direction], people: [Participant]) -> Routing? {
  var relayed = 0
  for listener in people {
    if listener.follows(floor) { continue }
    if directions.any(step => step.from == floor and listener.follows(step.to)) { continue }
    if not directions.any(step => listener.follows(step.to)) { return none }
    relayed += 1
  }

  Routing { floor, directions, relayed }
}

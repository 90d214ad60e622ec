// Short ways to write people in tests.
import ./languages { Direction, Language, Participant }
import ./plans { Interpreter }

fn language(code: Str) -> Language { Language.from_name(code) else panic("not a language") }

// Each text is what one person speaks, and then what else they understand, as in "rm de/fr".
pub fn room(people: [Str]) -> List<Participant> {
  List.filled_by(people.size, i => {
    (speaks, understands) = people[i].cut('/')
    Participant {
      name: "P{i}",
      speaks: speaks.words().map(code => language(code)),
      understands: (understands else "").words().map(code => language(code)),
    }
  })
}

// Each has their directions, as in "de>fr fr>de", and their limit. Their ids are "0", "1" and so
// on.
pub fn pool_of(offers: [(Str, Int)]) -> List<Interpreter> {
  List.filled_by(offers.size, i => Interpreter {
    id: "{i}",
    directions: offers[i].0.words().map(word => {
      Direction { from: language(word[..2]), to: language(word[3..]) }
    }),
    max_turn_minutes: offers[i].1,
  })
}

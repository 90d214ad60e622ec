// The four languages, and the people who use them.
import json { Json }

// German, French, Italian and Romansh, by their ISO 639-1 codes.
pub type Language = de | fr | it | rm
pub Language is Json

pub type Languages = List<Language> where it.size <= 4

// An interpreter who offers a direction says nothing about its reverse.
pub data Direction { from: Language, to: Language } where from != to, "must have two languages"
pub Direction is Json
pub type Directions = List<Direction> where it.size <= 12

pub type Name = Text where not it.is_blank() and it.size <= 200, "must have 1 to 200 bytes"

// `speaks` starts with the language that they like best, and is empty for someone who only listens.
pub data Participant { name: Name, speaks: Languages, understands: Languages = [] }
  where speaks.size + understands.size > 0, "must speak or understand a language"

pub Participant is Json

// Whoever speaks a language understands it too.
pub fn Participant.follows(self, language: Language) -> Bool {
  claim result == (@speaks.has(language) or @understands.has(language))

  @speaks.has(language) or @understands.has(language)
}

// A plan lists its speakers and listeners by name, so only then can it tell them apart.
pub fn have_distinct_names(people: [Participant]) -> Bool {
  claim result == every i, person in people {
    every earlier in people[..i] { earlier.name != person.name }
  }

  var seen = Set<Text>()
  for done, person in people {
    invariant every name: Text {
      seen.has(name) == people[..done].any(one => one.name == name)
    }

    if seen.has(person.name) { return false }
    seen.add(person.name)
  }

  true
}

// Each speaker has a language that the whole room understands.
pub spec fn understand_each_other(people: [Participant]) -> Bool {
  every speaker in people {
    speaker.speaks.is_empty() or any language in speaker.speaks {
      every listener in people { listener.follows(language) }
    }
  }
}

// The languages that everyone understands.
pub fn common_languages(people: [Participant]) -> List<Language> {
  claim every language: Language {
    result.has(language) == every listener in people { listener.follows(language) }
  }

  Language.all.filter(language => people.all(listener => listener.follows(language)))
}

// The speakers who can't make themselves understood without an interpreter.
pub fn speakers_in_need(people: [Participant]) -> List<Participant> {
  claim result.is_empty() == understand_each_other(people)

  common = common_languages(people)
  people.filter(person => {
    not person.speaks.is_empty() and not person.speaks.any(language => common.has(language))
  })
}

// While `from` is spoken, these listeners need it in any one of the languages `into`.
pub data MissingLink is Json { from: Language, into: List<Language>, listeners: List<Text> }

// The gaps for each language that a speaker in need could choose. A plan closes those of one
// language for each such speaker.
pub fn missing_links(people: [Participant]) -> List<MissingLink> {
  speakers = speakers_in_need(people)
  var links = List<MissingLink>()
  for from in Language.all {
    if not speakers.any(speaker => speaker.speaks.has(from)) { continue }
    for listener in people {
      if listener.follows(from) { continue }
      into = Language.all.filter(language => listener.follows(language))
      if edit links.first_where(link => link.from == from and link.into == into) is some(link) {
        link.listeners.push(listener.name)
      } else {
        links.push(MissingLink { from, into, listeners: [listener.name] })
      }
    }
  }

  links
}

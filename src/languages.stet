// The four languages, and the people who use them.
import json { Json }

// German, French, Italian and Romansh, by their ISO 639-1 codes.
pub type Language = de | fr | it | rm
pub Language is Json

pub type Languages = List<Language> where it.size <= 4
pub type Name = Text where not it.is_blank() and it.size <= 200, "must have 1 to 200 bytes"

// `speaks` starts with the language that they like best, and is empty for someone who only listens.
pub data Participant { name: Name, speaks: Languages, understands: Languages = [] }
  where speaks.size + understands.size > 0, "must speak or understand a language"

pub Participant is Json

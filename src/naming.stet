// How names and skills are compared and shown.
import unicode

// Each run of white space becomes one space, and any at the ends goes.
pub fn single_spaced(name: Str) -> Text { unicode.words(name).join(" ") }

// Two spellings are the same name just when they have the same key.
pub fn key(name: Str) -> Text { unicode.name_key(single_spaced(name)) }

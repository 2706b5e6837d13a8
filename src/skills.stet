// Finds the skills that are in one file and not the other, since they may be misspelled.

// A place where a file names a skill. Spellings of the same skill have the same key.
pub data Mention { key: Text, spelling: Text, line: Int }

spec fn times_named(mentions: [Mention], key: Text) -> Int {
  mentions.count(mention => mention.key == key)
}

// The first mention of each skill that's here and not there, in the order written.
pub fn unmatched(here: [Mention], there: [Mention]) -> List<Mention> {
  // A skill that's only here is reported once, and no other is reported at all.
  claim every key: Text {
    times_named(result, key)
      == if times_named(here, key) > 0 and times_named(there, key) == 0 { 1 } else { 0 }
  }

  var seen = Set<Text>(), found = List<Mention>()
  for at, mention in there {
    invariant every key: Text { seen.has(key) == (times_named(there[..at], key) > 0) }

    seen.add(mention.key)
  }

  for at, mention in here {
    invariant every key: Text {
      seen.has(key) == (times_named(here[..at], key) > 0 or times_named(there, key) > 0)
        and times_named(found, key)
          == if seen.has(key) and times_named(there, key) == 0 { 1 } else { 0 }
    }

    if seen.add(mention.key) { found.push(mention) }
  }

  found
}

// Who can talk to whom, and when two kinds are alike.
part of bridging

spec fn are_linked(links: Links, a: Size, b: Size) -> Bool {
  opaque
  a == b or (a < links.by_cohort.size and links.by_cohort[a].has(b))
}

proof fn links_are_mutual(links: Links) {
  claim every a: Size {
    every b: Size { are_linked(links, a, b) == are_linked(links, b, a) }
  }
}

spec fn is_listed(speakers: Map<Language, BitSet>, language: Language, at: Size) -> Bool {
  speakers.get(language) is some(listed) and listed.has(at)
}

spec fn lists_speakers(speakers: Map<Language, BitSet>, population: [Cohort]) -> Bool {
  every language: Language {
    every at: Size {
      is_listed(speakers, language, at)
        == (at < population.size and population[at].languages.has(language))
    }
  }
}

// Two cohorts are linked just if they share a language.
spec fn describes(links: Links, population: [Cohort]) -> Bool {
  links.by_cohort.size == population.size and every a in 0..population.size {
    every b in 0..population.size {
      are_linked(links, a, b) == can_talk(population[a].languages, population[b].languages)
    }
  }
}

// The two cohorts can talk to just the same listeners.
spec fn are_alike(links: Links, listeners: BitSet, a: Size, b: Size) -> Bool {
  opaque
  every listener: Size {
    if listeners.has(listener) {
      are_linked(links, a, listener) == are_linked(links, b, listener)
    }
  }
}

spec fn people_like(links: Links, listeners: BitSet, kinds: [Kind], cohort: Size) -> Int {
  kinds.sum(kind => if are_alike(links, listeners, kind.cohort, cohort) { kind.people } else { 0 })
}

// These listeners can't tell the two lists' people apart.
spec fn same_people(links: Links, listeners: BitSet, a: [Kind], b: [Kind]) -> Bool {
  every cohort: Size {
    people_like(links, listeners, a, cohort) == people_like(links, listeners, b, cohort)
  }
}

// A kind either goes at the end, or has its people added to one that's alike.
proof fn adding_keeps_people(
  links: Links,
  listeners: BitSet,
  done: [Kind],
  kind: Kind,
  before: [Kind],
  found_at: Size?,
  after: [Kind],
) {
  require same_people(links, listeners, before, done)
  require if found_at is some(at) {
    at < before.size
      and after.size == before.size
      and are_alike(links, listeners, before[at].cohort, kind.cohort)
      and after == before.with_item_at(at, after[at])
      and after[at].cohort == before[at].cohort
      and after[at].people == before[at].people + kind.people
  } else {
    after == before + [kind]
  }

  claim same_people(links, listeners, after, done + [kind])
}

spec fn has_bit(key: [u64], bit: Size) -> Bool {
  opaque
  bit / 64 < key.size and ((key[bit / 64] >> (bit % 64)) & 1) == 1
}

proof fn key_holds_the_bits(set: BitSet) {
  claim every bit: Size { has_bit(set.key(), bit) == set.has(bit) }
}

// The key has a bit for each listener that the cohort can talk to.
spec fn is_key_of(links: Links, listeners: BitSet, key: [u64], cohort: Size) -> Bool {
  every bit: Size {
    has_bit(key, bit) == (listeners.has(bit) and are_linked(links, cohort, bit))
  }
}

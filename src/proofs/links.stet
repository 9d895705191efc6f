// Who can talk to whom, and when two kinds are alike.
part of bridging

spec fn are_linked(links: Links, a: Size, b: Size) -> Bool {
  opaque
  a < links.size and links[a].has(b)
}

spec fn is_listed(speakers: Map<Language, BitSet>, language: Language, at: Size) -> Bool {
  speakers.get(language) is some(listed) and listed.has(at)
}

// Two cohorts are linked just if they share a language.
spec fn describes(links: Links, population: [Cohort]) -> Bool {
  links.size == population.size and every a in 0..links.size {
    every b in 0..links.size {
      are_linked(links, a, b) == can_talk(population[a].languages, population[b].languages)
    }
  }
}

// The two cohorts can talk to just the same listeners.
spec fn are_alike(links: Links, listeners: BitSet, a: Size, b: Size) -> Bool {
  opaque
  every listener: Size {
    if listeners.has(listener) {
      are_linked(links, a, listener) == are_linked(links, b, listener)
    }
  }
}

spec fn people_like(links: Links, listeners: BitSet, kinds: [Kind], cohort: Size) -> Int {
  kinds.sum(kind => if are_alike(links, listeners, kind.cohort, cohort) { kind.people } else { 0 })
}

// These listeners can't tell the two lists' people apart.
spec fn same_people(links: Links, listeners: BitSet, a: [Kind], b: [Kind]) -> Bool {
  every cohort: Size {
    people_like(links, listeners, a, cohort) == people_like(links, listeners, b, cohort)
  }
}

spec fn has_bit(key: [u64], bit: Size) -> Bool {
  opaque
  bit / 64 < key.size and ((key[bit / 64] >> (bit % 64)) & 1) == 1
}

proof fn key_holds_the_bits(set: BitSet) {
  claim every bit: Size { has_bit(set.key(), bit) == set.has(bit) }
}

// The key has a bit for each listener that the cohort can talk to.
spec fn is_key_of(links: Links, listeners: BitSet, key: [u64], cohort: Size) -> Bool {
  every bit: Size {
    has_bit(key, bit) == (listeners.has(bit) and are_linked(links, cohort, bit))
  }
}

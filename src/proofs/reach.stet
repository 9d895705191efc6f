// Why no set beats the one that `best_set` returns.
part of reach

spec fn unreached_by(population: [Cohort], language: Language) -> [Cohort] {
  population.filter(cohort => not cohort.languages.has(language))
}

// No set of this size that has the language reaches more than `most`.
spec fn is_tried(population: [Cohort], size: Int, most: Int, language: Language) -> Bool {
  every rival: List<Language> {
    if rival.size <= size and rival.has(language) { reach_of(population, rival) <= most }
  }
}

// A set reaches the speakers of one of its languages, and those whom the others reach of the rest.
proof fn reach_splits(population: [Cohort], languages: [Language], at: Int) {
  require 0 <= at < languages.size
  claim reach_of(population, languages)
    == reach_of(population, [languages[at]])
      + reach_of(unreached_by(population, languages[at]), languages.without(at))
}

proof fn best_extension(population: [Cohort], size: Int, language: Language, rest: [Language]) {
  require every rival: List<Language> {
    if rival.size <= size - 1 {
      reach_of(unreached_by(population, language), rival)
        <= reach_of(unreached_by(population, language), rest)
    }
  }

  claim is_tried(population, size, reach_of(population, [language] + rest), language)

  reach_splits(population, [language] + rest, 0)
  prove every rival: List<Language> {
    if rival.size <= size and rival.has(language) {
      reach_of(population, rival) <= reach_of(population, [language] + rest)
    }
  } by {
    if rival.find(language) is some(at) { reach_splits(population, rival, at) }
  }
}

// A set reaches no more people than its languages do one by one.
proof fn reach_is_bounded(population: [Cohort], languages: [Language], most_each: Int) {
  require every language in languages { reach_of(population, [language]) <= most_each }
  claim reach_of(population, languages) <= most_each * languages.size

  if languages.size > 0 {
    reach_is_bounded(population, languages[1..], most_each)
    prove reach_of(population, languages)
      <= reach_of(population, [languages[0]]) + reach_of(population, languages[1..])
  }
}

// Each language was either tried, or has too few speakers to be the largest of a better set.
spec fn is_settled(population: [Cohort], size: Int, most: Int, language: Language) -> Bool {
  reach_of(population, [language]) <= most / max(size, 1)
    or is_tried(population, size, most, language)
}

proof fn nothing_is_better(
  population: [Cohort],
  size: Int,
  most: Int,
  ranked: [(Language, Headcount)],
  rival: List<Language>,
) {
  require size > 0, most >= 0, rival.size <= size
  require every entry in ranked { is_settled(population, size, most, entry.0) }
  require every cohort in population {
    every language in cohort.languages { ranked.any(entry => entry.0 == language) }
  }

  claim reach_of(population, rival) <= most

  if rival.first_where(language => reach_of(population, [language]) > most / size) is some(large) {
    prove population.any(cohort => cohort.languages.has(large))
  } else {
    reach_is_bounded(population, rival, most / size)
  }
}

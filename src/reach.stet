// Picks the languages that reach the most people.
part proofs/reach

import ./population { Cohort, Headcount, Language, headcount, languages_of, speakers_of }

// The spec asks for "up to three languages".
pub const max_set_size = 3

pub type SetSize = Int where 0 <= it <= max_set_size

// The number of people who speak at least one of the languages.
pub spec fn reach_of(population: [Cohort], languages: [Language]) -> Int {
  population.sum(cohort => if languages.any(language => cohort.languages.has(language)) {
    cohort.people
  } else {
    0
  })
}

pub fn people_reached(population: [Cohort], languages: [Language]) -> Headcount {
  claim result == reach_of(population, languages)
  claim result <= population.sum(cohort => cohort.people)

  headcount(population.filter(cohort => languages.any(language => cohort.languages.has(language))))
}

// Returns at most `size` languages that together reach the most people. Of the sets that tie, it
// prefers the most widely spoken language, then whichever adds the most people to those before it,
// and between equals the first by name.
pub fn best_set(population: [Cohort], size: SetSize) -> List<Language> {
  claim result.size <= size
  claim every rival: List<Language> {
    if rival.size <= size { reach_of(population, rival) <= reach_of(population, result) }
  }

  var best = List<Language>(), best_reach = 0
  if size == 0 { return best }

  ranked = by_speakers(population)
  for at, (language, speakers) in ranked {
    invariant best.size <= size and best_reach == reach_of(population, best)
    invariant every done in ranked[..at] { is_settled(population, size, best_reach, done.0) }

    // A set that beats the best so far has a language with more than this share of its people. It's
    // found when that language is tried.
    if speakers <= best_reach / size { continue }

    unreached = population.filter(cohort => not cohort.languages.has(language))
    rest = best_set(unreached, size - 1)
    proof best_extension(population, size, language, rest)
    candidate = [language] + rest
    reach = people_reached(population, candidate)
    if reach > best_reach {
      best = candidate
      best_reach = reach
    }
  }

  prove every rival: List<Language> {
    if rival.size <= size { reach_of(population, rival) <= best_reach }
  } by {
    nothing_is_better(population, size, best_reach, ranked, rival)
  }

  best
}

// Returns each language and its number of speakers, with the most widely spoken first.
fn by_speakers(population: [Cohort]) -> List<(Language, Headcount)> {
  claim every entry in result { entry.1 == reach_of(population, [entry.0]) }
  claim every cohort in population {
    every language in cohort.languages { result.any(entry => entry.0 == language) }
  }

  languages_of(population)
    .map(language => (language, headcount(speakers_of(population, language))))
    .sorted_by(((_, speakers)) => -speakers)
}

// Picks the languages that reach the most people.
import ./population { Cohort, Headcount, Language, headcount, languages_of, speakers_of }

// The spec asks for "up to three languages".
pub const max_set_size = 3

pub type SetSize = Int where 0 <= it <= max_set_size

// Returns how many people speak at least one of the languages.
pub fn people_reached(population: [Cohort], languages: [Language]) -> Headcount {
  headcount(population.filter(cohort => languages.any(language => cohort.languages.has(language))))
}

// Returns at most `size` languages that together reach the most people. Of the sets that tie, it
// takes the one with the most widely spoken language, and then the one that's first by name.
pub fn best_set(population: [Cohort], size: SetSize) -> List<Language> {
  var best = List<Language>(), best_reach = 0
  if size == 0 { return best }

  for (language, speakers) in by_speakers(population) {
    // A set that beats the best so far has a language with more than this share of its people. It's
    // found when that language is tried.
    if speakers <= best_reach / size { continue }

    unreached = population.filter(cohort => not cohort.languages.has(language))
    candidate = [language] + best_set(unreached, size - 1)
    reach = people_reached(population, candidate)
    if reach > best_reach {
      best = candidate
      best_reach = reach
    }
  }

  best
}

// Returns each language and its number of speakers, with the most widely spoken first.
fn by_speakers(population: [Cohort]) -> List<(Language, Headcount)> {
  languages_of(population)
    .map(language => (language, headcount(speakers_of(population, language))))
    .sorted_by(((_, speakers)) => -speakers)
}

// The people of a district, or of several, counted by the languages that they speak.

// A language's position in the census's list of languages.
pub type Language = Int

pub type Headcount = Int where it >= 0

// The people who speak exactly these languages, and no others. A population is a list of cohorts.
pub data Cohort { languages: List<Language>, people: Headcount }

// Lists every person by the languages that they speak.
pub spec fn residents(population: [Cohort]) -> [List<Language>] {
  claim result.size == population.sum(cohort => cohort.people)
  claim every person in result {
    any cohort in population { cohort.languages == person }
  }

  last = population.last() else return []
  residents(population[..population.size - 1]) + range_list(0, last.people).map(_ => last.languages)
}

pub fn headcount(population: [Cohort]) -> Headcount { population.sum(cohort => cohort.people) }

// Returns the part of the population that speaks the language.
pub fn speakers_of(population: [Cohort], language: Language) -> List<Cohort> {
  population.filter(cohort => cohort.languages.has(language))
}

// Returns each language that some cohort lists, in ascending order.
pub fn languages_of(population: [Cohort]) -> List<Language> {
  claim every cohort in population {
    every language in cohort.languages { result.has(language) }
  }

  var found = Set<Language>()
  for cohort in population { found.extend(cohort.languages) }
  found.keys().sorted()
}

// The number of people who speak exactly this combination of languages.
pub spec fn people_with(population: [Cohort], languages: [Language]) -> Int {
  population.sum(cohort => if cohort.languages == languages { cohort.people } else { 0 })
}

// The time that counting takes can double with each cohort, even one that has nobody in it.
pub spec fn has_no_empty_cohort(population: [Cohort]) -> Bool {
  every cohort in population { cohort.people > 0 }
}

// Returns the same people, with one cohort for each combination of languages that somebody has.
pub fn merged(population: [Cohort]) -> List<Cohort> {
  claim every languages: List<Language> {
    people_with(result, languages) == people_with(population, languages)
  }

  claim result.sum(cohort => cohort.people) == population.sum(cohort => cohort.people)
  claim has_no_empty_cohort(result)

  var people_by_languages = Map<List<Language>, Headcount>()
  for cohort in population {
    if cohort.people == 0 { continue }
    people_by_languages.get_or_insert(cohort.languages, 0) += cohort.people
  }

  people_by_languages.entry_list()
    .map(entry => Cohort { languages: entry.key, people: entry.value })
}

// Returns the people of all these populations as one.
pub fn pooled(populations: [List<Cohort>]) -> List<Cohort> {
  claim every languages: List<Language> {
    people_with(result, languages) == populations.sum(part => people_with(part, languages))
  }

  claim result.sum(cohort => cohort.people)
    == populations.sum(part => part.sum(cohort => cohort.people))
  claim has_no_empty_cohort(result)

  var everyone = List<Cohort>()
  for part in populations { everyone.extend(part) }
  merged(everyone)
}

// A district or a region, and the people of several of them together.
import ./naming { same_name }
import ./population { Cohort, Language, people_with }

// A region's population is that of all its districts.
pub data Place { name: Text, population: List<Cohort> }

// No place is listed twice, however it's spelled.
pub spec fn are_different(places: [Place]) -> Bool {
  every later in 0..places.size {
    every earlier in 0..later { not same_name(places[earlier].name, places[later].name) }
  }
}

// The number of these places' people who speak exactly this combination of languages.
pub spec fn people_in(places: [Place], languages: [Language]) -> Int {
  places.sum(place => people_with(place.population, languages))
}

// Returns the people of all these places as one population.
pub fn combined(places: [Place]) -> List<Cohort> {
  // A place that was pooled with itself would have its people paired with themselves.
  proved require are_different(places)
  claim every languages: List<Language> {
    people_with(result, languages) == people_in(places, languages)
  }

  claim result.sum(cohort => cohort.people)
    == places.sum(place => place.population.sum(cohort => cohort.people))

  if places is [place] { return place.population }
  population.pooled(places.map(place => place.population))
}

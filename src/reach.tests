import ./model { Resident, Town }

test "the best pair needn't include the most widely spoken language" {
  town: List<Cohort> = [
    Cohort { languages: [0, 1], people: 3 },
    Cohort { languages: [0, 2], people: 3 },
    Cohort { languages: [1], people: 2 },
    Cohort { languages: [2], people: 2 },
  ]
  expect best_set(town, 1) == [0]
  expect best_set(town, 2) == [1, 2]
}

test "a tie goes to the language that's first by name" {
  town = [3, 1, 2, 0].map(language => Cohort { languages: [language], people: 5 })
  expect best_set(town, 2) == [0, 1]
}

test "a tie goes to the most widely spoken language, even if it's last by name" {
  // Both 0 and 1, and 2 and 3, reach all ten people.
  town: List<Cohort> = [
    Cohort { languages: [0, 3], people: 3 },
    Cohort { languages: [1, 3], people: 3 },
    Cohort { languages: [0, 2], people: 2 },
    Cohort { languages: [1, 2], people: 2 },
  ]
  expect best_set(town, 2) == [3, 2]
}

test "a tie then goes to the language that adds the most people" {
  // Language 4 is in every best set. Both 0 and 1, and 2 and 3, reach the rest. Language 0 has more
  // speakers than 3, but adds fewer.
  town: List<Cohort> = [
    Cohort { languages: [4], people: 20 },
    Cohort { languages: [0, 4], people: 5 },
    Cohort { languages: [0, 3], people: 3 },
    Cohort { languages: [1, 3], people: 3 },
    Cohort { languages: [0, 2], people: 2 },
    Cohort { languages: [1, 2], people: 2 },
  ]
  expect best_set(town, 3) == [4, 3, 2]
}

test "a language that nobody speaks isn't chosen" {
  town: List<Cohort> = [Cohort { languages: [0], people: 0 }, Cohort { languages: [], people: 4 }]
  expect best_set(town, 3).is_empty()
}

test "no set of the same size reaches more residents" (town: Town) {
  size = each(1, 2, 3)
  residents = model.residents(town)
  chosen = best_set(model.cohorts(town), size)
  reached = residents.count(resident => chosen.any(language => model.speaks(resident, language)))
  expect chosen.size <= size
  expect people_reached(model.cohorts(town), chosen) == reached
  for rival in 0..32 {
    if model.languages(Resident(rival)).size <= size {
      expect residents.count(resident => (resident & rival) != 0) <= reached
    }
  }
}

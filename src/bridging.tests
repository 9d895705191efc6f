import random
import ./model { Town }

// Counts the talking groups among residents who each speak the languages given.
fn count(residents: [List<Int>], size: GroupSize) -> Text {
  "{talking_groups(residents.map(languages => Cohort { languages, people: 1 }), size)}"
}

test "a bilingual member bridges two people who share nothing" {
  expect count([[0], [0, 1], [1]], 3) == "1"
}

test "an interpreter has to be in the group" { expect count([[0], [0, 1], [1]], 2) == "2" }

test "a group with several interpreters is counted once" {
  expect count([[0, 1], [1, 2], [0, 2]], 3) == "1"
  expect count([[0], [0, 1], [0, 1], [1]], 4) == "1"
}

test "a chain of two interpreters isn't enough" {
  expect count([[0], [0, 1], [1, 2], [2]], 4) == "0"
}

test "people who speak no language can't talk, even to each other" {
  expect count([[], [], [], [0], [0]], 3) == "0"
}

test "the count matches a list of every group" (town: Town) {
  size = each(2, 3, 4, 5)
  expected = model.groups(model.residents(town), size)
    .count(group => model.shares_a_language(group) or model.has_an_interpreter(group))
  expect talking_groups(model.cohorts(town), size).to_int() == expected
}

// Generated towns are small. These have enough cohorts to merge at several depths, or to need more
// than one word of a BitSet.
test "the count matches a list of every group in larger towns" {
  (resident_count, size) = each((70, 3), (24, 4), (16, 6), (13, 9))
  var rng = random.new(each(0..5))
  residents = List.filled_by(resident_count, _ => model.Resident(rng.below(32)))
  population = residents.map(resident => Cohort { languages: model.languages(resident), people: 1 })
  expected = model.groups(residents, size).count(group => model.has_an_interpreter(group))
  expect talking_groups(population, size).to_int() == expected
}

test "a billion people are counted exactly" {
  population: List<Cohort> = [
    Cohort { languages: [0], people: 600_000_000 },
    Cohort { languages: [1], people: 399_999_999 },
    Cohort { languages: [0, 1], people: 1 },
  ]

  // Either the one bilingual is in the group, or all five are from one side.
  expected = counting.all_groups(999_999_999, 4)
    .add(counting.all_groups(600_000_000, 5))
    .add(counting.all_groups(399_999_999, 5))
  expect talking_groups(population, 5) == expected
}

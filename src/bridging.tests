import random
import ./model { Town }

// Counts the talking groups among residents who each speak the languages given.
fn count(residents: [List<Int>], size: GroupSize) -> Text {
  "{talking_groups(residents.map(languages => Cohort { languages, people: 1 }), size)}"
}

test "a bilingual member bridges two people who share nothing" {
  expect count([[0], [0, 1], [1]], 3) == "1"
}

test "an interpreter has to be in the group" { expect count([[0], [0, 1], [1]], 2) == "2" }

test "a group with several interpreters is counted once" {
  expect count([[0, 1], [1, 2], [0, 2]], 3) == "1"
  expect count([[0], [0, 1], [0, 1], [1]], 4) == "1"
}

test "a chain of two interpreters isn't enough" {
  expect count([[0], [0, 1], [1, 2], [2]], 4) == "0"
}

test "people who speak no language can't talk, even to each other" {
  expect count([[], [], [], [0], [0]], 3) == "0"
}

test "the count matches a list of every group" (town: Town) {
  size = each(2, 3, 4, 5)
  expected = model.groups(model.residents(town), size)
    .count(group => model.shares_a_language(group) or model.has_an_interpreter(group))
  expect talking_groups(model.cohorts(town), size).to_int() == expected
}

// Generated towns are small. These have enough cohorts to merge at several depths, or to need more
// than one word of a BitSet.
test "the count matches a list of every group in larger towns" {
  (resident_count, size) = each((70, 3), (24, 4), (16, 6), (13, 9))
  var rng = random.new(each(0..5))
  residents = List.filled_by(resident_count, _ => model.Resident(rng.below(32)))
  population = residents.map(resident => Cohort { languages: model.languages(resident), people: 1 })
  expected = model.groups(residents, size).count(group => model.has_an_interpreter(group))
  expect talking_groups(population, size).to_int() == expected
}

// A resident who speaks one to three of this many languages.
fn draw_resident(edit rng: random.Rng, language_count: Int) -> model.Resident {
  var languages = 0
  for _ in 0..3 { languages |= 1 << rng.below(language_count) }
  model.Resident(languages)
}

test "the count matches a list of every group, when no two residents are alike" {
  set_time_limit(120s)
  (resident_count, size, language_count) = each((90, 3, 16), (36, 4, 9), (20, 6, 7))
  var rng = random.new(each(0..2)), different = Set<model.Resident>()
  while different.size < resident_count { different.add(draw_resident(edit rng, language_count)) }

  residents = different.keys()
  population = residents.map(resident => Cohort { languages: model.languages(resident), people: 1 })
  expected = model.groups(residents, size).count(group => model.has_an_interpreter(group))
  expect talking_groups(population, size).to_int() == expected
}

test "the count matches the model for large groups and large cohorts" (seed: u32) {
  var rng = random.new(seed)
  size = each(10, 37, 100)
  headcounts: List<Size> = [0, 1, 2, 9, 40, 101, 1_000_000_000, 1 << 56]
  town = List.filled_by(8, _ => (draw_resident(edit rng, 7), headcounts[rng.below(8)]))
  population =
    town.map(((resident, people)) => Cohort { languages: model.languages(resident), people })
  expect talking_groups(population, size) == model.groups_with_an_interpreter(town, size)
}

test "a billion people are counted exactly" {
  population: List<Cohort> = [
    Cohort { languages: [0], people: 600_000_000 },
    Cohort { languages: [1], people: 399_999_999 },
    Cohort { languages: [0, 1], people: 1 },
  ]

  // Either the one bilingual is in the group, or all five are from one side.
  expected = counting.all_groups(999_999_999, 4)
    .add(counting.all_groups(600_000_000, 5))
    .add(counting.all_groups(399_999_999, 5))
  expect talking_groups(population, 5) == expected
}

import ./model { Town }

// Counts the talking groups among residents who each speak the languages given.
fn count(residents: [List<Int>], size: GroupSize) -> Text {
  "{talking_groups(residents.map(languages => Cohort { languages, people: 1 }), size)}"
}

test "a bilingual member bridges two people who share nothing" {
  expect count([[0], [0, 1], [1]], 3) == "1"
}

test "an interpreter has to be in the group" { expect count([[0], [0, 1], [1]], 2) == "2" }

test "a group with several interpreters is counted once" {
  expect count([[0, 1], [1, 2], [0, 2]], 3) == "1"
  expect count([[0], [0, 1], [0, 1], [1]], 4) == "1"
}

test "a chain of two interpreters isn't enough" {
  expect count([[0], [0, 1], [1, 2], [2]], 4) == "0"
}

test "people who speak no language can't talk, even to each other" {
  expect count([[], [], [], [0], [0]], 3) == "0"
}

test "the count matches a list of every group" (town: Town) {
  size = each(2, 3, 4, 5)
  expected = model.groups(model.residents(town), size)
    .count(group => model.shares_a_language(group) or model.has_an_interpreter(group))
  expect talking_groups(model.cohorts(town), size).to_int() == expected
}

import ./model { Town }

test "a pair who share two languages is counted once" {
  expect "{sharing_groups([Cohort { languages: [0, 1], people: 2 }], 2)}" == "1"
}

test "people who speak no language share none" {
  expect sharing_groups([Cohort { languages: [], people: 9 }], 2).is_zero()
}

test "a speaker of many languages doesn't take long" {
  var town: List<Cohort> = [Cohort { languages: List.filled_by(60, id => id), people: 2 }]
  for language in 0..60 { town.push(Cohort { languages: [language], people: 1 }) }
  expect "{sharing_groups(town, 2)}" == "121"
}

test "the count matches a list of every group" (town: Town) {
  size = each(2, 3, 4)
  expected =
    model.groups(model.residents(town), size).count(group => model.shares_a_language(group))
  expect sharing_groups(model.cohorts(town), size).to_int() == expected
}

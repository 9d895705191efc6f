const north: List<Cohort> = [
  Cohort { languages: [2], people: 5 },
  Cohort { languages: [0, 2], people: 1 },
]

const south: List<Cohort> = [
  Cohort { languages: [], people: 4 },
  Cohort { languages: [2], people: 3 },
]

expect headcount(north) == 6
expect headcount(speakers_of(north, 0)) == 1
expect languages_of(north) == [0, 2]

test "pooling adds up the people of each combination" {
  expect pooled([north, south]) == [
    Cohort { languages: [2], people: 8 },
    Cohort { languages: [0, 2], people: 1 },
    Cohort { languages: [], people: 4 },
  ]
}

// Why counting language by language gives the same answer as choosing person by person.
part of sharing

proof fn nothing_in_common(people: [List<Language>], seats: Int, common: [Language]) {
  require common.size == 0
  claim sharing_choices(people, seats, common) == 0

  if people.last() is some(last) {
    others = people[..people.size - 1]
    nothing_in_common(others, seats, common)
    nothing_in_common(others, seats - 1, common.filter(language => last.has(language)))
  }
}

proof fn all_groups_share(
  people: [List<Language>],
  seats: Int,
  common: [Language],
  shared: Language,
) {
  require common.has(shared), every person in people { person.has(shared) }
  claim sharing_choices(people, seats, common) == choices(people.size, seats)

  if people.last() is some(last) {
    others = people[..people.size - 1]
    all_groups_share(others, seats, common, shared)
    all_groups_share(others, seats - 1, common.filter(language => last.has(language)), shared)
  }
}

spec fn speaking(people: [List<Language>], language: Language) -> [List<Language>] {
  people.filter(person => person.has(language))
}

proof fn resident_speakers(population: [Cohort], language: Language) {
  claim residents(population.filter(cohort => cohort.languages.has(language)))
    == speaking(residents(population), language)

  if population.last() is some(last) {
    others = population[..population.size - 1]
    members = range_list(0, last.people).map(_ => last.languages)
    resident_speakers(others, language)
    if last.languages.has(language) {
      filter_all(members, person => person.has(language))
    } else {
      filter_none(members, person => person.has(language))
    }
  }
}

proof fn one_language_for_all(population: [Cohort], seats: Int, common: [Language]) {
  require common.any(language => population.all(cohort => cohort.languages.has(language)))
  claim sharing_choices(residents(population), seats, common)
    == choices(residents(population).size, seats)

  if common.first_where(language => population.all(cohort => cohort.languages.has(language)))
      is some(shared) {
    all_groups_share(residents(population), seats, common, shared)
  }
}

// One more language adds the groups of its speakers, less those that shared a language already.
proof fn one_more_language(
  people: [List<Language>],
  seats: Int,
  common: [Language],
  added: Language,
) {
  claim sharing_choices(people, seats, common + [added])
    == sharing_choices(people, seats, common)
      + choices(speaking(people, added).size, seats)
      - sharing_choices(speaking(people, added), seats, common)

  if people.last() is some(last) {
    others = people[..people.size - 1]
    narrowed = common.filter(language => last.has(language))
    one_more_language(others, seats, common, added)
    one_more_language(others, seats - 1, narrowed, added)
  }
}

// Narrowing what's common, seat by seat, finds just the listed groups that share a language.
proof fn narrowing_is_listing(
  people: [List<Language>],
  seats: Int,
  common: [Language],
  seated: [List<Language>],
) {
  require seated.size + seats > 0
  require every language in common {
    every member in seated { member.has(language) }
  }

  require every person in people + seated {
    every language in person {
      if every member in seated { member.has(language) } { common.has(language) }
    }
  }

  claim sharing_choices(people, seats, common)
    == groups_of(people, seats, seated).count(group => shares_a_language(group))

  if seats != 0 and people.last() is some(last) {
    others = people[..people.size - 1]
    narrowed = common.filter(language => last.has(language))
    narrowing_is_listing(others, seats, common, seated)
    narrowing_is_listing(others, seats - 1, narrowed, seated + [last])
  }
}

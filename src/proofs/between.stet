// Why taking each place's own groups from the pooled people's leaves just those that span two or
// more places.
part of between

// The three sorts of group that a Tally counts.
type Sort = all | direct | interpreted

spec fn is_of(sort: Sort, group: Group) -> Bool {
  match sort {
    :all => true
    :direct => shares_a_language(group)
    :interpreted => has_an_interpreter(group) and not shares_a_language(group)
  }
}

spec fn number(groups: [Group], sort: Sort) -> Int { groups.count(group => is_of(sort, group)) }

spec fn seatings(people: [List<Language>], seats: Int, seated: Group, sort: Sort) -> Int {
  number(groups_of(people, seats, seated), sort)
}

proof fn same_members_same_sort(a: Group, b: Group, sort: Sort) {
  require a.size >= 2, b.size >= 2
  require every member in a { b.has(member) }, every member in b { a.has(member) }
  claim is_of(sort, a) == is_of(sort, b)

  // Having a hub depends only on who is in the group, and not on their order.
  bridging.hub_is_either_way(a)
  bridging.hub_is_either_way(b)
  prove shares_a_language(a) == shares_a_language(b)
  prove bridging.has_speaking_hub(a) == bridging.has_speaking_hub(b)
}

// The last person is either left out, or takes a seat.
proof fn seat_last(
  people: [List<Language>],
  last: List<Language>,
  seats: Int,
  seated: Group,
  sort: Sort,
) {
  claim seatings(people + [last], seats, seated, sort)
    == seatings(people, seats, seated, sort) + seatings(people, seats - 1, seated + [last], sort)
}

// The order of those who are seated doesn't matter.
proof fn reseat(people: [List<Language>], seats: Int, a: Group, b: Group, sort: Sort) {
  require a.size + seats >= 2, a.size == b.size
  require every member in a { b.has(member) }, every member in b { a.has(member) }
  claim seatings(people, seats, a, sort) == seatings(people, seats, b, sort)

  if seats == 0 {
    same_members_same_sort(a, b, sort)
  } else if people.last() is some(last) {
    others = people[..people.size - 1]
    reseat(others, seats, a, b, sort)
    reseat(others, seats - 1, a + [last], b + [last], sort)
  }
}

// Anyone, and not just the last person, is either left out or takes a seat.
proof fn single_out(
  before: [List<Language>],
  person: List<Language>,
  after: [List<Language>],
  seats: Int,
  seated: Group,
  sort: Sort,
) {
  require seated.size + seats >= 2
  claim seatings(before + [person] + after, seats, seated, sort)
    == seatings(before + after, seats, seated, sort)
      + seatings(before + after, seats - 1, seated + [person], sort)
  decreases after.size

  if after.last() is some(last) {
    others = after[..after.size - 1]
    single_out(before, person, others, seats, seated, sort)
    single_out(before, person, others, seats - 1, seated + [last], sort)
    reseat(before + others, seats - 2, seated + [last] + [person], seated + [person] + [last], sort)
    seat_last(before + [person] + others, last, seats, seated, sort)
    seat_last(before + others, last, seats, seated, sort)
    seat_last(before + others, last, seats - 1, seated + [person], sort)
  }
}

// Pooling puts people in another order, which changes no count.
proof fn reorder(a: [List<Language>], b: [List<Language>], seats: Int, seated: Group, sort: Sort) {
  require seated.size + seats >= 2
  require is_permutation(a, b)
  claim seatings(a, seats, seated, sort) == seatings(b, seats, seated, sort)
  decreases a.size

  if a.last() is some(last) {
    prove b.has(last)
    if b.find(last) is some(at) {
      others = a[..a.size - 1]
      rest = b[..at] + b[at + 1..]

      single_out(b[..at], last, b[at + 1..], seats, seated, sort)
      reorder(others, rest, seats, seated, sort)
      reorder(others, rest, seats - 1, seated + [last], sort)
    }
  } else if b.last() is some(last) {
    // This can't happen, since that person isn't in `a`.
    permutation_count_of(a, b, last)
  }
}

proof fn count_residents(population: [Cohort], person: List<Language>) {
  claim residents(population).count_of(person) == people_with(population, person)

  if population.last() is some(last) { count_residents(population[..population.size - 1], person) }
}

proof fn count_people(places: [Place], person: List<Language>) {
  claim spoken_by(people_of(places)).count_of(person)
    == places.sum(place => people_with(place.population, person))

  if places.last() is some(last) {
    others = places[..places.size - 1]
    count_people(others, person)
    count_residents(last.population, person)
  }
}

// Counts the ways to fill the seats that span places, or else those that don't.
spec fn seatings_by_span(
  people: [Person],
  seats: Int,
  seated: [Person],
  spanning: Bool,
  sort: Sort,
) -> Int {
  groups_of(people, seats, seated)
    .count(group => spans_places(group) == spanning and is_of(sort, spoken_by(group)))
}

proof fn spanning_or_inside(people: [Person], seats: Int, seated: [Person], sort: Sort) {
  claim seatings(spoken_by(people), seats, spoken_by(seated), sort)
    == seatings_by_span(people, seats, seated, true, sort)
      + seatings_by_span(people, seats, seated, false, sort)

  if seats != 0 and people.last() is some(last) {
    others = people[..people.size - 1]
    spanning_or_inside(others, seats, seated, sort)
    spanning_or_inside(others, seats - 1, seated + [last], sort)
    prove spoken_by(people) == spoken_by(others) + [last.languages]
    prove spoken_by(seated + [last]) == spoken_by(seated) + [last.languages]
  }
}

// Someone who's seated can't make a group of one place with people from elsewhere.
proof fn strangers_span(
  people: [Person],
  seats: Int,
  seated: [Person],
  member: Person,
  sort: Sort,
) {
  require seated.has(member), every person in people { person.home != member.home }
  require seats != 0 or spans_places(seated)
  claim seatings_by_span(people, seats, seated, false, sort) == 0

  if seats != 0 and people.last() is some(last) {
    others = people[..people.size - 1]
    strangers_span(others, seats, seated, member, sort)
    strangers_span(others, seats - 1, seated + [last], member, sort)
  }
}

// A place's people add their own groups to those inside one place, and no others.
proof fn one_more_place(
  earlier: [Person],
  added: [Person],
  home: Int,
  seats: Int,
  seated: [Person],
  sort: Sort,
) {
  require every person in earlier { person.home != home }
  require every person in added { person.home == home },
    every person in seated { person.home == home }
  require seated.size + seats > 0
  claim seatings_by_span(earlier + added, seats, seated, false, sort)
    == seatings(spoken_by(added), seats, spoken_by(seated), sort)
      + if seated.is_empty() { seatings_by_span(earlier, seats, seated, false, sort) } else { 0 }
  decreases added.size

  if seats == 0 {
    // The group is full, and all of it is from `home`.
    prove not spans_places(seated)
  } else if added.last() is some(last) {
    others = added[..added.size - 1]
    one_more_place(earlier, others, home, seats, seated, sort)
    one_more_place(earlier, others, home, seats - 1, seated + [last], sort)
    prove spoken_by(added) == spoken_by(others) + [last.languages]
    prove spoken_by(seated + [last]) == spoken_by(seated) + [last.languages]
  } else if seated.last() is some(member) {
    strangers_span(earlier, seats, seated, member, sort)
  }
}

proof fn inside_each(places: [Place], size: Int, sort: Sort) {
  require size > 0
  claim seatings_by_span(people_of(places), size, [], false, sort)
    == places.sum(place => seatings(residents(place.population), size, [], sort))

  if places.last() is some(last) {
    others = places[..places.size - 1]
    added = residents(last.population).map(languages => Person { home: others.size, languages })
    inside_each(others, size, sort)
    one_more_place(people_of(others), added, others.size, size, [], sort)
  }
}

proof fn listed_by_span(groups: [List<Person>], sort: Sort) {
  claim number(groups.filter(group => spans_places(group)).map(group => spoken_by(group)), sort)
    == groups.count(group => spans_places(group) == true and is_of(sort, spoken_by(group)))
  claim number(groups.filter(group => not spans_places(group)).map(group => spoken_by(group)), sort)
    == groups.count(group => spans_places(group) == false and is_of(sort, spoken_by(group)))

  if groups.size > 0 { listed_by_span(groups[..groups.size - 1], sort) }
}

spec fn is_pool_of(pool: [Cohort], places: [Place]) -> Bool {
  every languages: List<Language> {
    people_with(pool, languages) == places.sum(place => people_with(place.population, languages))
  }
}

proof fn same_people(pool: [Cohort], places: [Place]) {
  spec pooled = residents(pool)
  spec listed = spoken_by(people_of(places))

  require is_pool_of(pool, places)

  claim is_permutation(pooled, listed)

  prove every cohort: Cohort {
    pooled.count_of(cohort.languages) == listed.count_of(cohort.languages)
  } by {
    count_residents(pool, cohort.languages)
    count_people(places, cohort.languages)
  }

  prove every person in people_of(places) {
    pooled.count_of(person.languages) == listed.count_of(person.languages)
  }
}

proof fn pool_splits(pool: [Cohort], places: [Place], size: Int, sort: Sort) {
  require size >= 2, is_pool_of(pool, places)
  claim seatings(residents(pool), size, [], sort)
    == number(spanning_groups(places, size), sort) + number(inside_groups(places, size), sort)

  same_people(pool, places)
  reorder(residents(pool), spoken_by(people_of(places)), size, [], sort)
  spanning_or_inside(people_of(places), size, [], sort)
  listed_by_span(groups_of(people_of(places), size, []), sort)
}

// Says that the tally has this many groups of each sort.
spec fn has_numbers(
  tally: Tally,
  question: Question,
  all: Int,
  direct: Int,
  interpreted: Int,
) -> Bool {
  tally.groups.value() == all
    and tally.direct.value() == direct
    and tally.interpreted.value() == if question.direct_only { 0 } else { interpreted }
}

proof fn by_sort(tally: Tally, groups: [Group], question: Question) {
  claim tally.counts(groups, question) == has_numbers(
    tally,
    question,
    number(groups, :all),
    number(groups, :direct),
    number(groups, :interpreted),
  )
}

// If the groups inside one place are counted rightly, then either of the other counts gives the
// third.
proof fn tallies_split(
  pool: [Cohort],
  places: [Place],
  question: Question,
  all: Tally,
  spanning: Tally,
  inside: Tally,
) {
  require is_pool_of(pool, places), is_sum(all, spanning, inside)
  require inside.counts(inside_groups(places, question.size), question)
  claim all.counts(pooled_groups(pool, question.size), question)
    == spanning.counts(spanning_groups(places, question.size), question)

  by_sort(all, pooled_groups(pool, question.size), question)
  by_sort(spanning, spanning_groups(places, question.size), question)
  by_sort(inside, inside_groups(places, question.size), question)
  pool_splits(pool, places, question.size, :all)
  pool_splits(pool, places, question.size, :direct)
  pool_splits(pool, places, question.size, :interpreted)
}

proof fn inside_grows(places: [Place], added: Place, size: Int, sort: Sort) {
  require size > 0
  claim number(inside_groups(places + [added], size), sort)
    == number(inside_groups(places, size), sort)
      + number(pooled_groups(added.population, size), sort)

  inside_each(places, size, sort)
  inside_each(places + [added], size, sort)
  listed_by_span(groups_of(people_of(places), size, []), sort)
  listed_by_span(groups_of(people_of(places + [added]), size, []), sort)
}

proof fn tallies_grow(
  places: [Place],
  added: Place,
  question: Question,
  before: Tally,
  own: Tally,
  after: Tally,
) {
  require before.counts(inside_groups(places, question.size), question)
  require own.counts(pooled_groups(added.population, question.size), question)
  require is_sum(after, before, own)
  claim after.counts(inside_groups(places + [added], question.size), question)

  by_sort(before, inside_groups(places, question.size), question)
  by_sort(own, pooled_groups(added.population, question.size), question)
  by_sort(after, inside_groups(places + [added], question.size), question)
  inside_grows(places, added, question.size, :all)
  inside_grows(places, added, question.size, :direct)
  inside_grows(places, added, question.size, :interpreted)
}

// The same as `tallies_split`, for two places whose own groups are counted rightly.
proof fn two_tallies_split(
  pool: [Cohort],
  a: Place,
  b: Place,
  question: Question,
  in_a: Tally,
  in_b: Tally,
  inside: Tally,
  all: Tally,
  spanning: Tally,
) {
  require is_pool_of(pool, [a, b]), is_sum(inside, in_a, in_b), is_sum(all, spanning, inside)
  require in_a.counts(pooled_groups(a.population, question.size), question)
  require in_b.counts(pooled_groups(b.population, question.size), question)
  claim all.counts(pooled_groups(pool, question.size), question)
    == spanning.counts(spanning_groups([a, b], question.size), question)

  tallies_grow([], a, question, Tally.empty(), in_a, in_a)
  tallies_grow([a], b, question, in_a, in_b, inside)
  tallies_split(pool, [a, b], question, all, spanning, inside)
}

// If one of two places has nobody, the other is their pool, and has all its groups.
proof fn nothing_spans(
  a: Place,
  b: Place,
  question: Question,
  in_a: Tally,
  in_b: Tally,
  zero: Tally,
) {
  require a.population.is_empty() or b.population.is_empty(), has_numbers(zero, question, 0, 0, 0)
  require in_a.counts(pooled_groups(a.population, question.size), question)
  require in_b.counts(pooled_groups(b.population, question.size), question)
  claim zero.counts(spanning_groups([a, b], question.size), question)

  if a.population.is_empty() {
    two_tallies_split(b.population, a, b, question, in_a, in_b, in_b, in_b, zero)
  } else {
    two_tallies_split(a.population, a, b, question, in_a, in_b, in_a, in_a, zero)
  }
}

spec fn people_without(population: [Cohort], languages: [Language]) -> Int {
  population.sum(cohort => cohort.people) - people_with(population, languages)
}

// Places have at least the people of any two of them, both with a combination and without it.
proof fn at_least_two(places: [Place], first: Int, second: Int, languages: List<Language>) {
  require 0 <= first < second
  claim places.sum(place => people_with(place.population, languages))
    >= (if places.get(first) is some(a) { people_with(a.population, languages) } else { 0 })
      + (if places.get(second) is some(b) { people_with(b.population, languages) } else { 0 })
  claim places.sum(place => place.population.sum(cohort => cohort.people))
      - places.sum(place => people_with(place.population, languages))
    >= (if places.get(first) is some(a) { people_without(a.population, languages) } else { 0 })
      + (if places.get(second) is some(b) { people_without(b.population, languages) } else { 0 })

  if places.last() is some(last) {
    at_least_two(places[..places.size - 1], first, second, languages)
  }
}

// The pair's two places have as many people as all the places do.
spec fn has_everyone(pair: Pair, places: [Place]) -> Bool {
  places.get(pair.first) is some(a)
    and places.get(pair.second) is some(b)
    and places.sum(place => place.population.sum(cohort => cohort.people))
      == a.population.sum(cohort => cohort.people) + b.population.sum(cohort => cohort.people)
}

// Such a pair has the same people as the pool, and so the same groups.
proof fn pair_has_every_group(
  pool: [Cohort],
  places: [Place],
  own: [Tally],
  pair: Pair,
  question: Question,
  inside: Tally,
  all: Tally,
) {
  require is_pool_of(pool, places), are_own(own, places, question)
  require is_right(pair, places, question), has_everyone(pair, places)
  require is_sum(inside, own[pair.first], own[pair.second]), is_sum(all, pair.tally, inside)
  claim all.counts(pooled_groups(pool, question.size), question)

  a = places[pair.first]
  b = places[pair.second]
  prove every languages: List<Language> {
    people_with(pool, languages)
      == people_with(a.population, languages) + people_with(b.population, languages)
  } by {
    at_least_two(places, pair.first, pair.second, languages)
  }

  two_tallies_split(
    pool,
    a,
    b,
    question,
    own[pair.first],
    own[pair.second],
    inside,
    all,
    pair.tally,
  )
}

// Taking groups away never leaves a chance below 0 or above 1.
pub proof fn all_are_possible(found: Breakdown, places: [Place], question: Question) {
  require every pair in found.pairs { is_right(pair, places, question) }
  require found.spanning.counts(spanning_groups(places, question.size), question)
  require found.inside.counts(inside_groups(places, question.size), question)
  require is_sum(found.all, found.spanning, found.inside)
  claim every pair in found.pairs { pair.tally.is_possible() }
  claim found.spanning.is_possible() and found.inside.is_possible() and found.all.is_possible()

  // Each is the right tally of some list of groups. The prover finds the other cases by itself.
  talk.right_is_possible(found.spanning, spanning_groups(places, question.size), question)
}

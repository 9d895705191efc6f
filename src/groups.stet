// What the counts mean: every group is listed, and those that can talk are counted. Only claims use
// this. A person is the list of languages that they speak.
import ./counting { choices }
import ./place { Place }
import ./population { Cohort, Language, residents }

// Lists each way to fill the seats with different people, beside any who are seated already. The
// last person is either left out, or takes one seat.
pub spec fn groups_of<T: Exact>(people: [T], seats: Int, seated: [T]) -> [List<T>] {
  claim result.size == choices(people.size, seats)
  claim every group in result { group.size == seated.size + seats }

  // Nobody is in a group more often than they're among the people.
  claim every group in result {
    every member in group { group.count_of(member) <= (people + seated).count_of(member) }
  }

  if seats == 0 { return [seated] }
  last = people.last() else return []
  others = people[..people.size - 1]
  groups_of(others, seats, seated) + groups_of(others, seats - 1, seated + [last])
}

pub spec fn can_talk(a: [Language], b: [Language]) -> Bool {
  any language in a { b.has(language) }
}

pub spec fn shares_a_language(group: [List<Language>]) -> Bool {
  group.size > 0 and any language in group[0] {
    every member in group { member.has(language) }
  }
}

// True if some member can talk to each of the others.
pub spec fn has_an_interpreter(group: [List<Language>]) -> Bool {
  any interpreter in 0..group.size {
    every other in 0..group.size {
      other == interpreter or can_talk(group[interpreter], group[other])
    }
  }
}

// The number of groups of this size whose members all share a language.
pub spec fn direct_count(people: [List<Language>], size: Int) -> Int {
  groups_of(people, size, []).count(group => shares_a_language(group))
}

// The number that share none, but have an interpreter.
pub spec fn interpreted_count(people: [List<Language>], size: Int) -> Int {
  groups_of(people, size, [])
    .count(group => has_an_interpreter(group) and not shares_a_language(group))
}

pub type Group = List<List<Language>>

// Every group of this size that can be chosen from the population.
pub spec fn pooled_groups(population: [Cohort], size: Int) -> [Group] {
  groups_of(residents(population), size, [])
}

// A person, with the position of the place that they live in.
pub spec data Person { home: Int, languages: List<Language> }

pub spec fn people_of(places: [Place]) -> [Person] {
  claim every person in result { 0 <= person.home < places.size }
  claim every person in result {
    any place in places {
      any cohort in place.population { cohort.languages == person.languages }
    }
  }

  last = places.last() else return []
  others = places[..places.size - 1]
  people_of(others)
    + residents(last.population).map(languages => Person { home: others.size, languages })
}

pub spec fn spoken_by(group: [Person]) -> Group { group.map(member => member.languages) }

pub spec fn spans_places(group: [Person]) -> Bool {
  any a in group {
    any b in group { a.home != b.home }
  }
}

// The groups of these places' people that have members from two or more of them.
pub spec fn spanning_groups(places: [Place], size: Int) -> [Group] {
  groups_of(people_of(places), size, [])
    .filter(group => spans_places(group))
    .map(group => spoken_by(group))
}

// All their other groups, each of which is wholly inside one place.
pub spec fn inside_groups(places: [Place], size: Int) -> [Group] {
  groups_of(people_of(places), size, [])
    .filter(group => not spans_places(group))
    .map(group => spoken_by(group))
}

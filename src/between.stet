// Counts the groups that cross the lines between places, and those that don't. Those that cross
// are what's left of the pooled people's groups, once each place's own are taken away.
part proofs/between

import ./bridging
import ./groups {
  Group, Person, groups_of, has_an_interpreter, inside_groups, people_of, pooled_groups,
  shares_a_language, spanning_groups, spans_places, spoken_by,
}
import ./place { Place, are_different, combined }
import ./population { Cohort, Language, headcount, people_with, pooled, residents }
import ./talk { Question, Tally, tally }

// The groups that are drawn from the places at these two positions, with a member from each.
pub data Pair { first: Size, second: Size, tally: Tally }

// `pairs` is in the places' order, by the first and then the second. Of `all` the groups, the
// `spanning` ones have members from two or more places, and the rest are `inside` one.
pub data Breakdown { pairs: List<Pair>, spanning: Tally, inside: Tally, all: Tally }

pub fn breakdown(places: [Place], question: Question) -> Breakdown {
  spec size = question.size
  proved require are_different(places)
  claim every pair in result.pairs { is_right(pair, places, question) }
  claim lists_every_two(result.pairs, places.size)
  claim result.spanning.counts(spanning_groups(places, size), question)
  claim result.inside.counts(inside_groups(places, size), question)

  // No group is lost or is under both, and the whole is what `chance` counts.
  claim is_sum(result.all, result.spanning, result.inside)
  claim result.all.counts(pooled_groups(combined(places), size), question)

  own = own_tallies(places, question)
  pairs = every_pair(places, own, question)
  inside = total_inside(places, own, question)
  everyone = combined(places)
  all = whole_tally(everyone, places, own, pairs, question)
  spanning = all.minus(inside)
  proof tallies_split(everyone, places, question, all, spanning, inside)
  Breakdown { pairs, spanning, inside, all }
}

pub spec fn is_right(pair: Pair, places: [Place], question: Question) -> Bool {
  pair.first < pair.second < places.size
    and pair.tally.counts(
      spanning_groups([places[pair.first], places[pair.second]], question.size),
      question,
    )
}

pub spec fn is_sum(whole: Tally, a: Tally, b: Tally) -> Bool {
  whole.groups.value() == a.groups.value() + b.groups.value()
    and whole.direct.value() == a.direct.value() + b.direct.value()
    and whole.interpreted.value() == a.interpreted.value() + b.interpreted.value()
}

pub spec fn lists_every_two(pairs: [Pair], count: Int) -> Bool {
  every second in 0..count {
    every first in 0..second {
      any pair in pairs { pair.first == first and pair.second == second }
    }
  }
}

// Each place has the tally of its own groups.
spec fn are_own(own: [Tally], places: [Place], question: Question) -> Bool {
  own.size == places.size and every at, place in places {
    own[at].counts(pooled_groups(place.population, question.size), question)
  }
}

fn own_tallies(places: [Place], question: Question) -> List<Tally> {
  claim are_own(result, places, question)

  var own = List.filled(places.size, Tally.empty())
  own.parallel_each((at, edit found) => { found = tally(places[at].population, question) })
  own
}

fn total_inside(places: [Place], own: [Tally], question: Question) -> Tally {
  claim if are_own(own, places, question) {
    result.counts(inside_groups(places, question.size), question)
  }

  var total = Tally.empty()
  for at, added in own {
    spec before = total
    total = total.plus(added)
    prove if are_own(own, places, question) {
      total.counts(inside_groups(places[..at + 1], question.size), question)
    } by {
      tallies_grow(places[..at], places[at], question, before, added, total)
    }
  }

  total
}

// Counts all the groups of `everyone`, who are the places' pooled people.
fn whole_tally(
  everyone: [Cohort],
  places: [Place],
  own: [Tally],
  pairs: [Pair],
  question: Question,
) -> Tally {
  proved require is_pool_of(everyone, places), are_own(own, places, question)
  proved require every pair in pairs { is_right(pair, places, question) }
  claim result.counts(pooled_groups(everyone, question.size), question)

  pair = pair_with_everyone(places, pairs) else return tally(everyone, question)

  // These people have been counted, and doing it again could take minutes.
  inside = own[pair.first].plus(own[pair.second])
  all = pair.tally.plus(inside)
  proof pair_has_every_group(everyone, places, own, pair, question, inside, all)
  all
}

// Two of the places that have as many people as all of them do leave nobody for the others.
fn pair_with_everyone(places: [Place], pairs: [Pair]) -> read Pair? {
  claim if result is some(pair) { pairs.has(pair) and has_everyone(pair, places) }

  people = places.map(place => headcount(place.population))
  total = people.sum()
  pairs.first_where(pair => people[pair.first] + people[pair.second] == total)
}

fn every_pair(places: [Place], own: [Tally], question: Question) -> List<Pair> {
  proved require are_own(own, places, question)
  claim every pair in result { is_right(pair, places, question) }
  claim lists_every_two(result, places.size)

  positions = every_two(places.size)
  var pairs = positions.map(((first, second)) => Pair { first, second, tally: Tally.empty() })
  pairs.parallel_each((at, edit pair) => {
    invariant pairs.size == positions.size
    invariant every k, each_pair in pairs {
      each_pair.first == positions[k].0 and each_pair.second == positions[k].1
    }

    invariant every done in 0..at { is_right(pairs[done], places, question) }

    (first, second) = positions[at]
    pair.tally = across(places[first], places[second], own[first], own[second], question)
  })

  pairs
}

// Counts the groups that have a member from each of two places, given each one's own groups.
fn across(a: Place, b: Place, in_a: Tally, in_b: Tally, question: Question) -> Tally {
  spec is_given = in_a.counts(pooled_groups(a.population, question.size), question)
    and in_b.counts(pooled_groups(b.population, question.size), question)
  claim if is_given {
    result.counts(spanning_groups([a, b], question.size), question)
  }

  if a.population.is_empty() or b.population.is_empty() {
    prove if is_given {
      Tally.empty().counts(spanning_groups([a, b], question.size), question)
    } by {
      nothing_spans(a, b, question, in_a, in_b, Tally.empty())
    }

    return Tally.empty()
  }

  both = pooled([a.population, b.population])
  all = tally(both, question)
  inside = in_a.plus(in_b)
  spanning = all.minus(inside)
  prove if is_given {
    spanning.counts(spanning_groups([a, b], question.size), question)
  } by {
    two_tallies_split(both, a, b, question, in_a, in_b, inside, all, spanning)
  }

  spanning
}

fn every_two(count: Size) -> List<(Size, Size)> {
  claim every two in result { two.0 < two.1 < count }
  claim every second in 0..count {
    every first in 0..second {
      any two in result { two.0 == first and two.1 == second }
    }
  }

  var found = List<(Size, Size)>()
  for first in 0..count {
    invariant every a in 0..first {
      every b in a + 1..count {
        any two in found { two.0 == a and two.1 == b }
      }
    }

    for second in first + 1..count { found.push((first, second)) }
  }

  found
}

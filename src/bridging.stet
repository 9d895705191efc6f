// Counts the groups that can all talk, because some member shares a language with each of the
// others. Such a member is called a hub here. In a group that shares a language, everyone is one.
part proofs/links, proofs/merging, proofs/hubs, proofs/speakers

import big { Integer }
import bitset { BitSet }
import parallel
import ./counting { GroupSize, choices, groups_by_size }
import ./groups {
  can_talk, direct_count, groups_of, has_an_interpreter, interpreted_count, shares_a_language,
}
import ./population { Cohort, Headcount, Language, residents }

// For each cohort's position, the positions of the cohorts that it shares a language with.
type Links { by_cohort: List<BitSet> }
  // Each cohort can talk among itself, and talking goes both ways.
  claim every at, linked in @by_cohort {
    linked.has(at) and every other: Size {
      if linked.has(other) { other < @by_cohort.size and @by_cohort[other].has(at) }
    }
  }

// People who are alike for the question at hand. `cohort` is the position of one that stands for
// them all.
data Kind { cohort: Size, people: Headcount }

pub fn talking_groups(population: [Cohort], size: GroupSize) -> Integer {
  spec everyone = residents(population)
  claim result.value() == direct_count(everyone, size) + interpreted_count(everyone, size)

  speakers = population.filter(cohort => cohort.people > 0 and not cohort.languages.is_empty())
  kinds = List.filled_by(speakers.size, at => Kind { cohort: at, people: speakers[at].people })
  links = links_between(speakers)
  proof hubs_are_talking_groups(population, speakers, kinds, links, size)
  groups_with_hub(links, kinds, [], size)[size]
}

fn links_between(population: [Cohort]) -> Links {
  proved require every cohort in population { cohort.languages.size > 0 }
  claim describes(result, population)

  speakers = speakers_by_language(population)
  by_cohort = population.map(cohort => speakers_of_any(speakers, cohort.languages))
  prove every at, linked in by_cohort {
    every other: Size {
      linked.has(other)
        == (other < population.size
          and can_talk(population[at].languages, population[other].languages))
    }
  }

  Links { by_cohort }
}

// Returns the positions of the cohorts that speak each language.
fn speakers_by_language(population: [Cohort]) -> Map<Language, BitSet> {
  claim lists_speakers(result, population)

  var speakers = Map<Language, BitSet>()
  for at, cohort in population {
    invariant lists_speakers(speakers, population[..at])

    spec before = speakers
    for done, spoken in cohort.languages {
      invariant every language: Language {
        every other: Size {
          is_listed(speakers, language, other)
            == (is_listed(before, language, other)
              or (other == at and cohort.languages[..done].has(language)))
        }
      }

      speakers.get_or_insert(spoken, BitSet.new()).add(at)
    }
  }

  speakers
}

fn speakers_of_any(speakers: Map<Language, BitSet>, languages: [Language]) -> BitSet {
  claim every at: Size {
    result.has(at) == any language in languages { is_listed(speakers, language, at) }
  }

  var linked = BitSet.new()
  for language in languages { linked.add_all(speakers[language]) }
  linked
}

// Counts the groups of each size up to `largest` that are drawn from `candidates` and `others`, and
// have a hub who is one of the candidates.
//
// A group is counted under the first kind that gives it a hub, so one with several counts once.
fn groups_with_hub(
  links: Links,
  candidates: [Kind],
  others: [Kind],
  largest: Size,
) -> List<Integer> {
  claim result.size == largest + 1
  claim every size, count in result { count.value() == hub_count(links, candidates, others, size) }

  var totals = List.filled(largest + 1, Integer.from_int(0))
  if candidates.is_empty() {
    prove every size in 0..=largest { hub_count(links, candidates, others, size) == 0 } by {
      nobody_leads(links, members(candidates, true) + members(others, false), size, [])
    }

    return totals
  }

  if largest == 1 {
    proof alone_is_a_hub(links, members(candidates, true) + members(others, false))
    prove members(candidates, true).count(member => member.is_candidate)
      == members(candidates, true).size
    prove members(others, false).count(member => member.is_candidate) == 0
    totals[1] = Integer.from_int(headcount(candidates))
    return totals
  }

  (hub_kinds, other_kinds) = simplified(links, candidates, others)
  kinds = hub_kinds + other_kinds
  by_first_hub =
    parallel.filled_by(hub_kinds.size, at => groups_first_led_by(links, kinds, at, largest))

  prove every at, counts in by_first_hub { lists_gains(counts, links, kinds, at, largest) }
  for at, counts in by_first_hub {
    // So far, only the kinds before `at` count as hubs.
    invariant every size, total in totals {
      total.value() == hub_count(links, kinds[..at], kinds[at..], size)
    }

    add_each(edit totals, counts)
  }

  totals
}

fn add_each(edit totals: List<Integer>, counts: [Integer]) {
  require totals.size == counts.size
  claim totals.size == counts.size
  claim every size, total in totals {
    total.value() == (old totals)[size].value() + counts[size].value()
  }

  for size, count in counts { totals[size] = totals[size].add(count) }
}

// Counts the groups of each size that have a hub of the kind at `at`, and none of an earlier kind.
// Such a group has one or more people of that kind, and the rest are people that they can talk to.
// To find the rests that bring an earlier hub, we ask the first question again of a smaller group.
fn groups_first_led_by(links: Links, kinds: [Kind], at: Size, largest: Size) -> List<Integer> {
  claim lists_gains(result, links, kinds, at, largest)

  hubs = kinds[at]
  linked = links.by_cohort[hubs.cohort]
  earlier = kinds[..at].filter(kind => linked.has(kind.cohort))
  later = kinds[at + 1..].filter(kind => linked.has(kind.cohort))
  hub_choices = groups_by_size(hubs.people, largest)
  rests = groups_by_size(headcount(earlier) + headcount(later), largest - 1)
  rests_with_hub = groups_with_hub(links, earlier, later, largest - 1)

  spec listeners = listeners_of(links, kinds, at)
  prove earlier == kinds[..at].filter(kind => are_linked(links, hubs.cohort, kind.cohort))
  prove later == kinds[at + 1..].filter(kind => are_linked(links, hubs.cohort, kind.cohort))
  prove listeners == members(earlier, true) + members(later, false)

  var counts = List.filled(largest + 1, Integer.from_int(0))
  for rest_size in 0..largest {
    invariant counts.size == largest + 1
    invariant every size, count in counts {
      count.value() == led_groups(links, hubs.people, listeners, size, min(rest_size, size))
    }

    new_rests = rests[rest_size].sub(rests_with_hub[rest_size])
    prove new_rests.value() == hubless(links, listeners, rest_size, [])
    for hub_seats in 1..=largest - rest_size {
      invariant counts.size == largest + 1
      invariant every size, count in counts {
        count.value() == led_groups(
          links,
          hubs.people,
          listeners,
          size,
          min(if size < hub_seats + rest_size { rest_size + 1 } else { rest_size }, size),
        )
      }

      edit count = counts[hub_seats + rest_size]
      count = count.add(hub_choices[hub_seats].mul(new_rests))
    }
  }

  prove every size in 0..=largest {
    gained_by(links, kinds, at, size) == led_groups(links, hubs.people, listeners, size, size)
  } by {
    promote_kind(links, kinds, at, size)
  }

  counts
}

// Returns the candidates and the others as fewer kinds. With the best linked kinds first, a lingua
// franca's speakers soon become one kind, which is what makes a large census practical.
fn simplified(links: Links, candidates: [Kind], others: [Kind]) -> (List<Kind>, List<Kind>) {
  claim every size: Size {
    hub_count(links, result.0, result.1, size) == hub_count(links, candidates, others, size)
  }

  everyone = cohorts_of(candidates + others)
  hub_kinds = merge_alike(links, candidates, everyone)
    .sorted_by(kind => -links.by_cohort[kind.cohort].count_shared(everyone))
  hubs = cohorts_of(hub_kinds)
  other_kinds = merge_alike(links, others, hubs)
  proof merging_keeps_count(links, everyone, everyone, candidates, others, hub_kinds, others)
  proof merging_keeps_count(links, hubs, everyone, hub_kinds, others, hub_kinds, other_kinds)
  (hub_kinds, other_kinds)
}

// Merges the kinds that can talk to just the same ones of these listeners.
fn merge_alike(links: Links, kinds: [Kind], listeners: BitSet) -> List<Kind> {
  claim same_people(links, listeners, result, kinds)
  claim every kind in result {
    any given in kinds { given.cohort == kind.cohort }
  }

  var merged = Map<List<u64>, Kind>(), heard_by = BitSet.new()
  for at, kind in kinds {
    invariant every key, found in merged { is_key_of(links, listeners, key, found.cohort) }
    invariant every _, found in merged {
      any given in kinds { given.cohort == found.cohort }
    }

    invariant same_people(links, listeners, merged.values(), kinds[..at])

    heard_by.clear()
    heard_by.add_all(listeners)
    heard_by.retain_all(links.by_cohort[kind.cohort])
    prove is_key_of(links, listeners, heard_by.key(), kind.cohort) by {
      key_holds_the_bits(heard_by)
    }

    spec before = merged.values()
    spec found_at = merged.keys().find(heard_by.key())
    merged.get_or_insert(heard_by.key(), Kind { ..kind, people: 0 }).people += kind.people
    proof adding_keeps_people(
      links,
      listeners,
      kinds[..at],
      kind,
      before,
      found_at,
      merged.values(),
    )
  }

  merged.values()
}

fn cohorts_of(kinds: [Kind]) -> BitSet { BitSet.of(kinds.map(kind => kind.cohort)) }

fn headcount(kinds: [Kind]) -> Headcount { kinds.sum(kind => kind.people) }

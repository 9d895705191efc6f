// Counts the groups that can all talk, because some member shares a language with each of the
// others. Such a member is called a hub here. In a group that shares a language, everyone is one.
part proofs/links, proofs/merging

import big { Integer }
import bitset { BitSet }
import parallel
import ./counting { GroupSize, groups_by_size }
import ./groups { can_talk }
import ./population { Cohort, Headcount, Language }
import ./sharing

// For each cohort's position, the positions of the cohorts that it shares a language with.
type Links = List<BitSet>

// People who are alike for the question at hand. `cohort` is the position of one that stands for
// them all.
data Kind { cohort: Size, people: Headcount }

pub fn talking_groups(population: [Cohort], size: GroupSize) -> Integer {
  // A pair has nobody else to interpret.
  if size == 2 { return sharing.sharing_groups(population, size) }

  speakers = population.filter(cohort => cohort.people > 0 and not cohort.languages.is_empty())
  kinds = List.filled_by(speakers.size, at => Kind { cohort: at, people: speakers[at].people })
  groups_with_hub(links_between(speakers), kinds, [], size)[size]
}

fn links_between(population: [Cohort]) -> Links {
  claim describes(result, population)

  speakers = speakers_by_language(population)
  population.map(cohort => speakers_of_any(speakers, cohort.languages))
}

// Returns the positions of the cohorts that speak each language.
fn speakers_by_language(population: [Cohort]) -> Map<Language, BitSet> {
  claim every language: Language {
    every at in 0..population.size {
      is_listed(result, language, at) == population[at].languages.has(language)
    }
  }

  var speakers = Map<Language, BitSet>()
  for at, cohort in population {
    invariant every language: Language {
      every other in 0..population.size {
        is_listed(speakers, language, other)
          == (other < at and population[other].languages.has(language))
      }
    }

    for done, spoken in cohort.languages {
      invariant every language: Language {
        every other in 0..population.size {
          is_listed(speakers, language, other)
            == ((other < at and population[other].languages.has(language))
              or (other == at and cohort.languages[..done].has(language)))
        }
      }

      speakers.get_or_insert(spoken, BitSet.new()).add(at)
    }
  }

  speakers
}

fn speakers_of_any(speakers: Map<Language, BitSet>, languages: [Language]) -> BitSet {
  claim every at: Size {
    result.has(at) == any language in languages { is_listed(speakers, language, at) }
  }

  var linked = BitSet.new()
  for done, spoken in languages {
    invariant every at: Size {
      linked.has(at) == any language in languages[..done] { is_listed(speakers, language, at) }
    }

    linked.add_all(speakers[spoken])
  }

  linked
}

// Counts the groups of each size up to `largest` that are drawn from `candidates` and `others`, and
// have a hub who is one of the candidates.
//
// A group is counted under the first kind that gives it a hub, so one with several counts once.
fn groups_with_hub(
  links: Links,
  candidates: [Kind],
  others: [Kind],
  largest: Size,
) -> List<Integer> {
  var totals = List.filled(largest + 1, Integer.from_int(0))
  if candidates.is_empty() { return totals }
  if largest == 1 {
    totals[1] = Integer.from_int(headcount(candidates))
    return totals
  }

  (hub_kinds, other_kinds) = simplified(links, candidates, others)
  kinds = hub_kinds + other_kinds
  by_first_hub =
    parallel.filled_by(hub_kinds.size, at => groups_first_led_by(links, kinds, at, largest))
  for counts in by_first_hub {
    for size, count in counts { totals[size] = totals[size].add(count) }
  }

  totals
}

// Counts the groups of each size that have a hub of the kind at `at`, and none of an earlier kind.
// Such a group has one or more people of that kind, and the rest are people that they can talk to.
// To find the rests that bring an earlier hub, we ask the first question again of a smaller group.
fn groups_first_led_by(links: Links, kinds: [Kind], at: Size, largest: Size) -> List<Integer> {
  hubs = kinds[at]
  linked = links[hubs.cohort]
  earlier = kinds[..at].filter(kind => linked.has(kind.cohort))
  later = kinds[at + 1..].filter(kind => linked.has(kind.cohort))
  hub_choices = groups_by_size(hubs.people, largest)
  rests = groups_by_size(headcount(earlier) + headcount(later), largest - 1)
  rests_with_hub = groups_with_hub(links, earlier, later, largest - 1)

  var counts = List.filled(largest + 1, Integer.from_int(0))
  for rest_size in 0..largest {
    new_rests = rests[rest_size].sub(rests_with_hub[rest_size])
    for hub_count in 1..=largest - rest_size {
      edit count = counts[hub_count + rest_size]
      count = count.add(hub_choices[hub_count].mul(new_rests))
    }
  }

  counts
}

// Returns the candidates and the others as fewer kinds. With the best linked kinds first, a lingua
// franca's speakers soon become one kind, which is what makes a large census practical.
fn simplified(links: Links, candidates: [Kind], others: [Kind]) -> (List<Kind>, List<Kind>) {
  spec is_valid = is_mutual(links) and are_known(links, candidates + others)
  claim if is_valid { are_known(links, result.0 + result.1) }
  claim if is_valid {
    every size: Size {
      hub_count(links, result.0, result.1, size) == hub_count(links, candidates, others, size)
    }
  }

  everyone = cohorts_of(candidates + others)
  hub_kinds = merge_alike(links, candidates, everyone)
    .sorted_by(kind => -links[kind.cohort].count_shared(everyone))
  hubs = cohorts_of(hub_kinds)
  other_kinds = merge_alike(links, others, hubs)
  proof if is_valid {
    merging_keeps_count(links, everyone, everyone, candidates, others, hub_kinds, others)
    merging_keeps_count(links, hubs, everyone, hub_kinds, others, hub_kinds, other_kinds)
  }

  (hub_kinds, other_kinds)
}

// Merges the kinds that can talk to just the same ones of these listeners.
fn merge_alike(links: Links, kinds: [Kind], listeners: BitSet) -> List<Kind> {
  claim same_people(links, listeners, result, kinds)
  claim every kind in result {
    any given in kinds { given.cohort == kind.cohort }
  }

  var merged = Map<List<u64>, Kind>(), heard_by = BitSet.new()
  for at, kind in kinds {
    invariant every key, found in merged { is_key_of(links, listeners, key, found.cohort) }
    invariant every _, found in merged {
      any given in kinds { given.cohort == found.cohort }
    }

    invariant every cohort: Size {
      people_like(links, listeners, merged.values(), cohort)
        == people_like(links, listeners, kinds[..at], cohort)
    }

    heard_by.clear()
    heard_by.add_all(listeners)
    heard_by.retain_all(links[kind.cohort])
    prove is_key_of(links, listeners, heard_by.key(), kind.cohort) by {
      key_holds_the_bits(heard_by)
    }

    prove if merged.get(heard_by.key()) is some(found) {
      are_alike(links, listeners, found.cohort, kind.cohort)
    }

    merged.get_or_insert(heard_by.key(), Kind { ..kind, people: 0 }).people += kind.people
  }

  merged.values()
}

fn cohorts_of(kinds: [Kind]) -> BitSet { BitSet.of(kinds.map(kind => kind.cohort)) }

fn headcount(kinds: [Kind]) -> Headcount { kinds.sum(kind => kind.people) }

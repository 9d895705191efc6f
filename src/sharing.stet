// Counts the groups whose members all share a language.
part proofs/sharing

import big { Integer }
import ./counting { GroupSize, all_groups, choices }
import ./groups { direct_count, groups_of, shares_a_language }
import ./population { Cohort, Language, headcount, languages_of, residents, speakers_of }

// The ways to fill the seats with different people, who all speak some one of the `common`
// languages. The last person is either left out, or takes a seat and narrows what's common.
pub spec fn sharing_choices(people: [List<Language>], seats: Int, common: [Language]) -> Int {
  if seats == 0 {
    return if common.size > 0 { 1 } else { 0 }
  }

  last = people.last() else return 0
  others = people[..people.size - 1]
  sharing_choices(others, seats, common)
    + sharing_choices(others, seats - 1, common.filter(language => last.has(language)))
}

pub fn sharing_groups(population: [Cohort], size: GroupSize) -> Integer {
  claim result.value() == sharing_choices(residents(population), size, languages_of(population))
  claim result.value() == direct_count(residents(population), size)

  proof narrowing_is_listing(residents(population), size, languages_of(population), [])
  groups_sharing_one_of(population, size, languages_of(population))
}

// A group is counted under the first language that it shares, so one that shares two counts once.
fn groups_sharing_one_of(population: [Cohort], size: GroupSize, languages: [Language]) -> Integer {
  claim result.value() == sharing_choices(residents(population), size, languages)

  // Without this shortcut, one speaker of 30 languages would take 2^30 calls.
  if languages.any(language => population.all(cohort => cohort.languages.has(language))) {
    proof one_language_for_all(population, size, languages)
    return all_groups(headcount(population), size)
  }

  proof nothing_in_common(residents(population), size, languages[..0])
  var total = Integer.from_int(0)
  for at, language in languages {
    invariant total.value() == sharing_choices(residents(population), size, languages[..at])

    speakers = speakers_of(population, language)
    proof resident_speakers(population, language)
    proof one_more_language(residents(population), size, languages[..at], language)
    prove languages[..at + 1] == languages[..at] + [language]

    // Few languages are spoken together, so this saves most of the arithmetic.
    if speakers.is_empty() { continue }

    counted_already = groups_sharing_one_of(speakers, size, languages[..at])
    total = total.add(all_groups(headcount(speakers), size)).sub(counted_already)
  }

  total
}

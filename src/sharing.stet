// Counts the groups whose members all share a language.
import big { Integer }
import ./counting { GroupSize, all_groups }
import ./population { Cohort, Language, headcount, languages_of, speakers_of }

pub fn sharing_groups(population: [Cohort], size: GroupSize) -> Integer {
  groups_sharing_one_of(population, size, languages_of(population))
}

// A group is counted under the first language that it shares, so one that shares two counts once.
fn groups_sharing_one_of(population: [Cohort], size: GroupSize, languages: [Language]) -> Integer {
  // Without this shortcut, one speaker of 30 languages would take 2^30 calls.
  if languages.any(language => population.all(cohort => cohort.languages.has(language))) {
    return all_groups(headcount(population), size)
  }

  var total = Integer.from_int(0)
  for at, language in languages {
    speakers = speakers_of(population, language)
    counted_already = groups_sharing_one_of(speakers, size, languages[..at])
    total = total.add(all_groups(headcount(speakers), size)).sub(counted_already)
  }

  total
}

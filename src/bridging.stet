// Counts the groups that can all talk, because some member shares a language with each of the
// others. Such a member is called a hub here. In a group that shares a language, everyone is one.
import big { Integer }
import ./counting { GroupSize, groups_by_size }
import ./population { Cohort, headcount }
import ./sharing

pub fn talking_groups(population: [Cohort], size: GroupSize) -> Integer {
  // A pair has nobody else to interpret.
  if size == 2 { return sharing.sharing_groups(population, size) }

  speakers = population.filter(cohort => not cohort.languages.is_empty())
  groups_with_hub(speakers, [], size)[size]
}

fn can_talk(a: Cohort, b: Cohort) -> Bool { a.languages.any(language => b.languages.has(language)) }

// Counts the groups of each size up to `largest` that are drawn from `candidates` and `others`, and
// have a hub who is one of the candidates.
//
// A group is counted under the first cohort that gives it a hub. So it has one or more people from
// that cohort, and the rest are people they can talk to, with no hub from an earlier cohort. The
// ways to choose that rest come from asking the same question of a smaller group.
fn groups_with_hub(candidates: [Cohort], others: [Cohort], largest: Size) -> List<Integer> {
  var totals = List.filled(largest + 1, Integer.from_int(0))
  if largest == 0 { return totals }

  for at, hubs in candidates {
    earlier = candidates[..at].filter(cohort => can_talk(hubs, cohort))
    later = (candidates[at + 1..] + others).filter(cohort => can_talk(hubs, cohort))
    hub_choices = groups_by_size(hubs.people, largest)
    rest_choices = groups_by_size(headcount(earlier) + headcount(later), largest - 1)
    counted_already = groups_with_hub(earlier, later, largest - 1)
    for rest_size in 0..largest {
      new_rests = rest_choices[rest_size].sub(counted_already[rest_size])
      for hub_count in 1..=largest - rest_size {
        edit total = totals[hub_count + rest_size]
        total = total.add(hub_choices[hub_count].mul(new_rests))
      }
    }
  }

  totals
}

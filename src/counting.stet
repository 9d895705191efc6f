// Counts the ways to choose a group of different people.
import big { Integer }
import ./population { Headcount }

// The spec asks about "two residents, or a small group".
const max_group_size = 100

pub type GroupSize = Int where 2 <= it <= max_group_size

// Returns the number of groups of each size from 0 to `largest`.
pub fn groups_by_size(people: Headcount, largest: Size) -> List<Integer> {
  var counts: List<Integer> = [Integer.from_int(1)]
  for size in 0..largest {
    step = counts[size].mul_int(people - size).div_rem_floor(Integer.from_int(size + 1))
      else panic("the divisor is at least 1")
    counts.push(step.quotient)
  }

  counts
}

pub fn all_groups(people: Headcount, size: GroupSize) -> Integer {
  groups_by_size(people, size)[size]
}

// Counts the ways to choose a group of different people.
import big { Integer }
import ./population { Headcount }

// The spec asks about "two residents, or a small group".
const max_group_size = 100

pub type GroupSize = Int where 2 <= it <= max_group_size

// The ways to choose `size` different people. The last person is either left out, or takes one
// seat.
pub spec fn choices(people: Int, size: Int) -> Int {
  claim result >= 0
  claim (result > 0) == (size == 0 or 0 < size <= people)

  if size == 0 { return 1 }
  if people <= 0 { return 0 }
  choices(people - 1, size) + choices(people - 1, size - 1)
}

proof fn one_more_seat(people: Int, size: Int) {
  require people >= 0, size >= 0
  claim choices(people, size + 1) * (size + 1) == choices(people, size) * (people - size)

  if people > 0 {
    one_more_seat(people - 1, size)
    if size > 0 { one_more_seat(people - 1, size - 1) }
  }
}

// Returns the number of groups of each size from 0 to `largest`.
pub fn groups_by_size(people: Headcount, largest: Size) -> List<Integer> {
  claim result.size == largest + 1
  claim every size, count in result { count.value() == choices(people, size) }

  var counts: List<Integer> = [Integer.from_int(1)]
  for size in 0..largest {
    invariant counts.size == size + 1
    invariant every done, count in counts { count.value() == choices(people, done) }

    proof one_more_seat(people, size)
    step = counts[size].mul_int(people - size).div_rem_floor(Integer.from_int(size + 1))
      else panic("the divisor is at least 1")
    counts.push(step.quotient)
  }

  counts
}

pub fn all_groups(people: Headcount, size: GroupSize) -> Integer {
  claim result.value() == choices(people, size)

  // Nobody is paired with themselves, and no pair is counted in both orders.
  claim if size == 2 { 2 * result.value() == people * (people - 1) }

  proof one_more_seat(people, 1)
  groups_by_size(people, size)[size]
}

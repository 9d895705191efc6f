// Counts the groups that cross the lines between districts, and those that don't. Those that cross
// are what's left of the pooled people's groups, once each district's own are taken away.
import parallel
import ./census { District }
import ./population { pooled }
import ./talk { Question, Tally, tally }

// The groups that are drawn from the districts at these two positions, with a member from each.
pub data Pair { first: Size, second: Size, tally: Tally }

// `pairs` is in the districts' order, by the first and then the second. Of `all` the groups, the
// `spanning` ones have members from two or more districts, and the rest are `inside` one.
pub data Breakdown { pairs: List<Pair>, spanning: Tally, inside: Tally, all: Tally }

pub fn breakdown(districts: [District], question: Question) -> Breakdown {
  proved require census.are_different(districts)

  own = parallel.map(districts, district => tally(district.population, question))
  pairs = parallel.map(every_two(districts.size), ((first, second)) => {
    both = tally(pooled([districts[first].population, districts[second].population]), question)
    Pair { first, second, tally: both.minus(own[first]).minus(own[second]) }
  })

  var inside = Tally.empty()
  for district_tally in own { inside = inside.plus(district_tally) }

  // Two districts' people have been pooled already, and counting them again could take minutes.
  all = if pairs is [only] {
    only.tally.plus(inside)
  } else {
    tally(census.combined(districts).population, question)
  }

  Breakdown { pairs, spanning: all.minus(inside), inside, all }
}

fn every_two(count: Size) -> List<(Size, Size)> {
  var found = List<(Size, Size)>()
  for first in 0..count {
    for second in first + 1..count { found.push((first, second)) }
  }

  found
}

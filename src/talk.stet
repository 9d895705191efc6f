// The chances that a group, chosen at random from a population, can all talk together.
import ./bridging { talking_groups }
import ./chance { Chance }
import ./counting { GroupSize, all_groups }
import ./population { Cohort, headcount }
import ./sharing { sharing_groups }

pub data Chances { direct: Chance, either_way: Chance }

// Returns none if there are too few people to make a group.
pub fn chances(population: [Cohort], size: GroupSize) -> Chances? {
  people = headcount(population)
  if people < size { return none }

  out_of = all_groups(people, size)
  Chances {
    direct: Chance { cases: sharing_groups(population, size), out_of },
    either_way: Chance { cases: talking_groups(population, size), out_of },
  }
}

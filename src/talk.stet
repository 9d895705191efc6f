// The chances that a group, chosen at random from a population, can all talk together.
import cli
import ./bridging { talking_groups }
import ./chance { Chance }
import ./counting { GroupSize, all_groups, choices }
import ./groups { direct_count }
import ./population { Cohort, headcount, residents }
import ./sharing { sharing_groups }

pub data Question {
  size: GroupSize = 2,  // how many people are chosen
  direct_only: Bool,    // leave out interpreters, which take long for large groups
}

pub Question is cli.Cli { size as "-g --group N", direct_only as "--direct" }

// `either_way` is directly or through one interpreter, and is none if that wasn't asked.
pub data Chances { direct: Chance, either_way: Chance? }

// Returns none if there are too few people to make a group.
pub fn chances(population: [Cohort], question: Question) -> Chances? {
  spec everyone = residents(population)
  claim (result is none) == (everyone.size < question.size)
  claim if result is some(found) {
    found.direct.cases.value() == direct_count(everyone, question.size)
      and found.direct.out_of.value() == choices(everyone.size, question.size)
  }

  Question { size, direct_only } = question
  people = headcount(population)
  if people < size { return none }

  out_of = all_groups(people, size)
  direct = Chance { cases: sharing_groups(population, size), out_of }
  if direct_only { return Chances { direct, either_way: none } }
  Chances { direct, either_way: Chance { cases: talking_groups(population, size), out_of } }
}

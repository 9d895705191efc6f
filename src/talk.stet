// The chances that a group, chosen at random from a population, can all talk together.
import cli
import ./bridging { talking_groups }
import ./chance { Chance }
import ./counting { GroupSize, all_groups, choices }
import ./groups { direct_count, interpreted_count }
import ./population { Cohort, headcount, residents }
import ./sharing { sharing_groups }

pub data Question {
  size: GroupSize = 2,  // how many people are chosen
  direct_only: Bool,    // leave out interpreters, which take long for large groups
}

pub Question is cli.Cli { size as "-g --group N", direct_only as "--direct" }

// `interpreted` is for the groups that can talk only through an interpreter, and `either_way` for
// those and the direct ones together. Both are none if that wasn't asked.
pub data Chances { direct: Chance, interpreted: Chance? = none, either_way: Chance? = none }

// Returns none if there are too few people to make a group.
pub fn chances(population: [Cohort], question: Question) -> Chances? {
  spec everyone = residents(population)
  spec possible = choices(everyone.size, question.size)
  spec directly = direct_count(everyone, question.size)
  spec through_one = interpreted_count(everyone, question.size)
  claim (result is none) == (everyone.size < question.size)
  claim if result is some(found) { found.direct.is_exactly(directly, possible) }
  claim if result is some(found) {
    if question.direct_only {
      found.interpreted is none and found.either_way is none
    } else {
      found.interpreted is some(interpreted)
        and interpreted.is_exactly(through_one, possible)
        and found.either_way is some(either_way)
        and either_way.is_exactly(directly + through_one, possible)
    }
  }

  Question { size, direct_only } = question
  people = headcount(population)
  if people < size { return none }

  out_of = all_groups(people, size)
  direct = Chance(sharing_groups(population, size), out_of)
  if direct_only { return Chances { direct } }

  talking = talking_groups(population, size)
  Chances {
    direct,
    interpreted: Chance(talking.sub(direct.cases), out_of),
    either_way: Chance(talking, out_of),
  }
}

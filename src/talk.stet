// The chances that a group, chosen at random from a population, can all talk together.
import big { Integer }
import cli
import ./bridging { talking_groups }
import ./chance { Chance }
import ./counting { GroupSize, all_groups, choices }
import ./groups {
  Group, can_talk, direct_count, groups_of, has_an_interpreter, interpreted_count, pooled_groups,
  shares_a_language,
}
import ./population { Cohort, Language, headcount, residents }
import ./sharing { sharing_groups }

pub data Question {
  size: GroupSize = 2,  // how many people are chosen
  direct_only: Bool,    // leave out interpreters, which take long for large groups
}

pub Question is cli.Cli { size as "-g --group N", direct_only as "--direct" }

// `interpreted` is for the groups that can talk only through an interpreter, and `either_way` for
// those and the direct ones together. Both are none if that wasn't asked.
pub data Chances { direct: Chance, interpreted: Chance? = none, either_way: Chance? = none }

// Returns none if there are too few people to make a group.
pub fn chances(population: [Cohort], question: Question) -> Chances? {
  spec everyone = residents(population)
  spec possible = choices(everyone.size, question.size)
  spec directly = direct_count(everyone, question.size)
  spec through_one = interpreted_count(everyone, question.size)
  claim (result is none) == (everyone.size < question.size)
  claim if result is some(found) { found.direct.is_exactly(directly, possible) }
  claim if result is some(found) {
    if question.direct_only {
      found.interpreted is none and found.either_way is none
    } else {
      found.interpreted is some(interpreted)
        and interpreted.is_exactly(through_one, possible)
        and found.either_way is some(either_way)
        and either_way.is_exactly(directly + through_one, possible)
    }
  }

  tally(population, question).chances(question)
}

// How many groups there are of some sort, how many of them share a language, and how many can talk
// only through an interpreter. The last is 0 if that wasn't asked.
pub data Tally { groups: Integer, direct: Integer, interpreted: Integer }

// Says that this is the right tally of these groups.
pub spec fn Tally.counts(self, groups: [Group], question: Question) -> Bool {
  through_one = groups.count(group => has_an_interpreter(group) and not shares_a_language(group))
  @groups.value() == groups.size
    and @direct.value() == groups.count(group => shares_a_language(group))
    and @interpreted.value() == if question.direct_only { 0 } else { through_one }
}

// No more groups can talk than there are.
pub spec fn Tally.is_possible(self) -> Bool {
  0 <= @direct.value()
    and 0 <= @interpreted.value()
    and @direct.value() + @interpreted.value() <= @groups.value()
}

pub proof fn right_is_possible(tally: Tally, groups: [Group], question: Question) {
  require tally.counts(groups, question)
  claim tally.is_possible()
}

pub fn Tally.empty() -> Tally {
  zero = Integer.from_int(0)
  Tally { groups: zero, direct: zero, interpreted: zero }
}

// Counts all the groups that can be chosen from the population.
pub fn tally(population: [Cohort], question: Question) -> Tally {
  claim result.counts(pooled_groups(population, question.size), question)
  claim result.is_possible()

  Question { size, direct_only } = question
  people = headcount(population)
  if people < size { return Tally.empty() }

  direct = sharing_groups(population, size)

  // A pair has nobody else to interpret, and `talking_groups` would only count the same again.
  proof pairs_talk_directly(residents(population))
  interpreted = if direct_only or size == 2 {
    Integer.from_int(0)
  } else {
    talking_groups(population, size).sub(direct)
  }

  Tally { groups: all_groups(people, size), direct, interpreted }
}

proof fn pairs_talk_directly(people: [List<Language>]) {
  claim interpreted_count(people, 2) == 0

  prove every pair in groups_of(people, 2, []) {
    if has_an_interpreter(pair) { shares_a_language(pair) }
  } by {
    prove can_talk(pair[0], pair[1])
  }
}

// Returns none if there are no groups.
pub fn Tally.chances(self, question: Question) -> Chances? {
  spec possible = @groups.value()
  proved require @is_possible()
  claim (result is none) == (possible == 0)
  claim if result is some(found) { found.direct.is_exactly(@direct.value(), possible) }
  claim if result is some(found) {
    if question.direct_only {
      found.interpreted is none and found.either_way is none
    } else {
      found.interpreted is some(interpreted)
        and interpreted.is_exactly(@interpreted.value(), possible)
        and found.either_way is some(either_way)
        and either_way.is_exactly(@direct.value() + @interpreted.value(), possible)
    }
  }

  if @groups.is_zero() { return none }

  direct = Chance(@direct, @groups)
  if question.direct_only { return Chances { direct } }
  Chances {
    direct,
    interpreted: Chance(@interpreted, @groups),
    either_way: Chance(@direct.add(@interpreted), @groups),
  }
}

pub fn Tally.plus(self, other: Tally) -> Tally {
  Tally {
    groups: @groups.add(other.groups),
    direct: @direct.add(other.direct),
    interpreted: @interpreted.add(other.interpreted),
  }
}

pub fn Tally.minus(self, other: Tally) -> Tally {
  Tally {
    groups: @groups.sub(other.groups),
    direct: @direct.sub(other.direct),
    interpreted: @interpreted.sub(other.interpreted),
  }
}

// Why the groups with a hub are the listed groups that can talk, directly or through an
// interpreter.
part of bridging

// A hub can talk to every member, and that includes themselves if they speak any language.
pub spec fn has_speaking_hub(group: [List<Language>]) -> Bool {
  opaque
  any hub in group {
    every member in group { can_talk(hub, member) }
  }
}

spec fn speaking_hub_count(people: [List<Language>], seats: Int, seated: [List<Language>]) -> Int {
  groups_of(people, seats, seated).count(group => has_speaking_hub(group))
}

pub proof fn hub_is_either_way(group: [List<Language>]) {
  require group.size >= 2
  claim has_speaking_hub(group) == (shares_a_language(group) or has_an_interpreter(group))
}

proof fn hubs_are_either_way(people: [List<Language>], size: Int) {
  require size >= 2
  claim speaking_hub_count(people, size, [])
    == direct_count(people, size) + interpreted_count(people, size)

  prove every group in groups_of(people, size, []) {
    has_speaking_hub(group) == (shares_a_language(group) or has_an_interpreter(group))
  } by {
    hub_is_either_way(group)
  }
}

// No group that has someone who speaks no language can talk.
proof fn leave_out_the_silent(people: [List<Language>], seats: Int, seated: [List<Language>]) {
  claim speaking_hub_count(people, seats, seated)
    == if any member in seated { member.size == 0 } {
      0
    } else {
      speaking_hub_count(people.filter(person => person.size > 0), seats, seated)
    }

  if seats != 0 and people.last() is some(last) {
    others = people[..people.size - 1]
    leave_out_the_silent(others, seats, seated)
    leave_out_the_silent(others, seats - 1, seated + [last])
  }
}

proof fn residents_who_speak(population: [Cohort]) {
  claim residents(population.filter(cohort => cohort.people > 0 and cohort.languages.size > 0))
    == residents(population).filter(person => person.size > 0)

  if population.last() is some(last) {
    added = range_list(0, last.people).map(_ => last.languages)
    residents_who_speak(population[..population.size - 1])
    if last.languages.size > 0 {
      filter_all(added, person => person.size > 0)
    } else {
      filter_none(added, person => person.size > 0)
    }
  }
}

// The members are these people, in the same order, and all of them are candidates.
spec fn stand_for(speakers: [Cohort], listed: [Member], people: [List<Language>]) -> Bool {
  listed.size == people.size and every at, member in listed {
    member.is_candidate
      and member.cohort < speakers.size
      and speakers[member.cohort].languages == people[at]
  }
}

// Each cohort is a kind of its own.
spec fn is_one_each(speakers: [Cohort], kinds: [Kind]) -> Bool {
  kinds.size == speakers.size
    and every at, kind in kinds { kind.cohort == at and kind.people == speakers[at].people }
}

proof fn members_are_residents(speakers: [Cohort], kinds: [Kind], count: Int) {
  require is_one_each(speakers, kinds), 0 <= count <= kinds.size
  claim stand_for(speakers, members(kinds[..count], true), residents(speakers[..count]))

  if count > 0 { members_are_residents(speakers, kinds, count - 1) }
}

proof fn links_are_languages(
  links: Links,
  speakers: [Cohort],
  listed: [Member],
  people: [List<Language>],
  seats: Int,
  listed_seated: [Member],
  seated: [List<Language>],
) {
  require describes(links, speakers)
  require stand_for(speakers, listed, people), stand_for(speakers, listed_seated, seated)
  claim hub_seatings(links, listed, seats, listed_seated)
    == speaking_hub_count(people, seats, seated)

  if seats == 0 {
    prove has_hub(links, listed_seated) == has_speaking_hub(seated)
  } else if people.size > 0 {
    last = people.size - 1
    links_are_languages(
      links,
      speakers,
      listed[..last],
      people[..last],
      seats,
      listed_seated,
      seated,
    )
    links_are_languages(
      links,
      speakers,
      listed[..last],
      people[..last],
      seats - 1,
      listed_seated + [listed[last]],
      seated + [people[last]],
    )
  }
}

proof fn hubs_are_talking_groups(
  population: [Cohort],
  speakers: [Cohort],
  kinds: [Kind],
  links: Links,
  size: Int,
) {
  require speakers == population.filter(cohort => cohort.people > 0 and cohort.languages.size > 0)
  require is_one_each(speakers, kinds), describes(links, speakers), size >= 2

  spec everyone = residents(population)
  claim hub_count(links, kinds, [], size)
    == direct_count(everyone, size) + interpreted_count(everyone, size)

  members_are_residents(speakers, kinds, kinds.size)
  links_are_languages(links, speakers, members(kinds, true), residents(speakers), size, [], [])
  residents_who_speak(population)
  leave_out_the_silent(everyone, size, [])
  hubs_are_either_way(everyone, size)
}

// What `groups_with_hub` counts, person by person, and why merging and sorting don't change it.
part of bridging

// One person. Only a candidate counts as a hub.
data Member { cohort: Size, is_candidate: Bool }

spec fn copies(member: Member, count: Int) -> [Member] {
  claim result.size == max(count, 0)
  claim every each_one in result { each_one == member }

  if count <= 0 { [] } else { copies(member, count - 1) + [member] }
}

spec fn members(kinds: [Kind], is_candidate: Bool) -> [Member] {
  claim result.size == kinds.sum(kind => kind.people)
  claim every member in result {
    member.is_candidate == is_candidate and any kind in kinds { kind.cohort == member.cohort }
  }

  last = kinds.last() else return []
  members(kinds[..kinds.size - 1], is_candidate)
    + copies(Member { cohort: last.cohort, is_candidate }, last.people)
}

spec fn has_hub(links: Links, group: [Member]) -> Bool {
  opaque
  any hub in group {
    hub.is_candidate and every member in group { are_linked(links, hub.cohort, member.cohort) }
  }
}

// The ways to fill the seats so that the group, with those who are seated already, has a hub.
spec fn hub_seatings(links: Links, people: [Member], seats: Int, seated: [Member]) -> Int {
  claim seats >= 0 or result == 0

  if seats == 0 {
    return if has_hub(links, seated) { 1 } else { 0 }
  }

  last = people.last() else return 0
  others = people[..people.size - 1]
  hub_seatings(links, others, seats, seated)
    + hub_seatings(links, others, seats - 1, seated + [last])
}

spec fn hub_count(links: Links, candidates: [Kind], others: [Kind], size: Int) -> Int {
  hub_seatings(links, members(candidates, true) + members(others, false), size, [])
}

// Neither the order of those who are seated matters, nor how many there are of each.
proof fn reseat(links: Links, people: [Member], seats: Int, a: [Member], b: [Member]) {
  require every member in a { b.has(member) }, every member in b { a.has(member) }
  claim hub_seatings(links, people, seats, a) == hub_seatings(links, people, seats, b)

  if seats == 0 {
    prove has_hub(links, a) == has_hub(links, b)
  } else if people.last() is some(last) {
    others = people[..people.size - 1]
    reseat(links, others, seats, a, b)
    reseat(links, others, seats - 1, a + [last], b + [last])
  }
}

// Anyone, and not just the last person, is either left out or takes a seat.
proof fn single_out(
  links: Links,
  before: [Member],
  person: Member,
  after: [Member],
  seats: Int,
  seated: [Member],
) {
  claim hub_seatings(links, before + [person] + after, seats, seated)
    == hub_seatings(links, before + after, seats, seated)
      + hub_seatings(links, before + after, seats - 1, seated + [person])
  decreases after.size

  if after.last() is some(last) {
    others = after[..after.size - 1]
    single_out(links, before, person, others, seats, seated)
    single_out(links, before, person, others, seats - 1, seated + [last])
    reseat(
      links,
      before + others,
      seats - 2,
      seated + [last] + [person],
      seated + [person] + [last],
    )
  }
}

// Every member's cohort is in `everyone`, and every candidate's is in `hubs` too.
spec fn is_within(hubs: BitSet, everyone: BitSet, member: Member) -> Bool {
  everyone.has(member.cohort) and (hubs.has(member.cohort) or not member.is_candidate)
}

// For a candidate it matters whom they can talk to, and for anyone else, only which hubs.
spec fn can_stand_in(links: Links, hubs: BitSet, everyone: BitSet, a: Member, b: Member) -> Bool {
  a.is_candidate == b.is_candidate
    and are_alike(links, if a.is_candidate { everyone } else { hubs }, a.cohort, b.cohort)
}

proof fn stand_in(
  links: Links,
  hubs: BitSet,
  everyone: BitSet,
  people: [Member],
  seats: Int,
  seated: [Member],
  a: Member,
  b: Member,
) {
  require can_stand_in(links, hubs, everyone, a, b)
  require every member in people + seated + [a, b] { is_within(hubs, everyone, member) }
  claim hub_seatings(links, people, seats, seated + [a])
    == hub_seatings(links, people, seats, seated + [b])

  if seats == 0 {
    keeps_hub(links, hubs, everyone, seated, a, b)
    keeps_hub(links, hubs, everyone, seated, b, a)
  } else if people.last() is some(last) {
    others = people[..people.size - 1]
    stand_in(links, hubs, everyone, others, seats, seated, a, b)
    stand_in(links, hubs, everyone, others, seats - 1, seated + [last], a, b)
    reseat(links, others, seats - 1, seated + [last] + [a], seated + [a] + [last])
    reseat(links, others, seats - 1, seated + [last] + [b], seated + [b] + [last])
  }
}

proof fn keeps_hub(
  links: Links,
  hubs: BitSet,
  everyone: BitSet,
  rest: [Member],
  a: Member,
  b: Member,
) {
  require can_stand_in(links, hubs, everyone, a, b)
  require every member in rest + [a, b] { is_within(hubs, everyone, member) }
  claim if has_hub(links, rest + [a]) { has_hub(links, rest + [b]) }

  links_are_mutual(links)
}

// Two crowds have the same count if their people can stand in for each other, one for one.
proof fn replace_crowd(
  links: Links,
  hubs: BitSet,
  everyone: BitSet,
  a: [Member],
  b: [Member],
  seats: Int,
  seated: [Member],
) {
  require every member in a + b + seated { is_within(hubs, everyone, member) }
  require every role: Member {
    a.count(member => can_stand_in(links, hubs, everyone, member, role))
      == b.count(member => can_stand_in(links, hubs, everyone, member, role))
  }

  claim hub_seatings(links, a, seats, seated) == hub_seatings(links, b, seats, seated)
  decreases a.size

  if a.last() is some(last) {
    if b.find_where(member => can_stand_in(links, hubs, everyone, member, last)) is some(at) {
      others = a[..a.size - 1]
      rest = b[..at] + b[at + 1..]
      prove every role: Member {
        can_stand_in(links, hubs, everyone, b[at], role)
          == can_stand_in(links, hubs, everyone, last, role)
      }

      single_out(links, b[..at], b[at], b[at + 1..], seats, seated)
      stand_in(links, hubs, everyone, rest, seats - 1, seated, b[at], last)
      replace_crowd(links, hubs, everyone, others, rest, seats, seated)
      replace_crowd(links, hubs, everyone, others, rest, seats - 1, seated + [last])
    }
  } else if b.last() is some(last) {
    // This can't happen, since nobody in `a` could stand in for that person.
    prove b.count(member => can_stand_in(links, hubs, everyone, member, last)) > 0
  }
}

proof fn count_stand_ins(
  links: Links,
  hubs: BitSet,
  everyone: BitSet,
  kinds: [Kind],
  is_candidate: Bool,
  role: Member,
) {
  claim members(kinds, is_candidate)
      .count(member => can_stand_in(links, hubs, everyone, member, role))
    == if role.is_candidate == is_candidate {
      people_like(links, if is_candidate { everyone } else { hubs }, kinds, role.cohort)
    } else {
      0
    }

  if kinds.size > 0 {
    count_stand_ins(links, hubs, everyone, kinds[..kinds.size - 1], is_candidate, role)
  }
}

spec fn are_within(cohorts: BitSet, kinds: [Kind]) -> Bool {
  every kind in kinds { cohorts.has(kind.cohort) }
}

proof fn merging_keeps_count(
  links: Links,
  hubs: BitSet,
  everyone: BitSet,
  candidates: [Kind],
  others: [Kind],
  new_candidates: [Kind],
  new_others: [Kind],
) {
  require are_within(hubs, candidates), are_within(hubs, new_candidates)
  require are_within(everyone, candidates), are_within(everyone, new_candidates)
  require are_within(everyone, others), are_within(everyone, new_others)
  require same_people(links, everyone, new_candidates, candidates)
  require same_people(links, hubs, new_others, others)
  claim every size: Size {
    hub_count(links, new_candidates, new_others, size) == hub_count(links, candidates, others, size)
  }

  a = members(candidates, true) + members(others, false)
  b = members(new_candidates, true) + members(new_others, false)
  prove every role: Member {
    a.count(member => can_stand_in(links, hubs, everyone, member, role))
      == b.count(member => can_stand_in(links, hubs, everyone, member, role))
  } by {
    count_stand_ins(links, hubs, everyone, candidates, true, role)
    count_stand_ins(links, hubs, everyone, others, false, role)
    count_stand_ins(links, hubs, everyone, new_candidates, true, role)
    count_stand_ins(links, hubs, everyone, new_others, false, role)
  }

  prove every size: Size {
    hub_seatings(links, a, size, []) == hub_seatings(links, b, size, [])
  } by {
    replace_crowd(links, hubs, everyone, a, b, size, [])
  }
}

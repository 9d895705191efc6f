// Why counting each group under its first hub gives the same answer as choosing person by person.
part of bridging

proof fn nobody_leads(links: Links, people: [Member], seats: Int, seated: [Member]) {
  require every member in people + seated { not member.is_candidate }
  claim hub_seatings(links, people, seats, seated) == 0

  if seats != 0 and people.last() is some(last) {
    others = people[..people.size - 1]
    nobody_leads(links, others, seats, seated)
    nobody_leads(links, others, seats - 1, seated + [last])
  }
}

proof fn alone_is_a_hub(links: Links, people: [Member]) {
  claim hub_seatings(links, people, 1, []) == people.count(member => member.is_candidate)

  if people.last() is some(last) { alone_is_a_hub(links, people[..people.size - 1]) }
}

spec fn within_earshot(links: Links, hub: Size, people: [Member]) -> [Member] {
  people.filter(member => are_linked(links, hub, member.cohort))
}

proof fn members_within_earshot(links: Links, hub: Size, kinds: [Kind], is_candidate: Bool) {
  claim members(kinds.filter(kind => are_linked(links, hub, kind.cohort)), is_candidate)
    == within_earshot(links, hub, members(kinds, is_candidate))

  if kinds.last() is some(last) {
    added = copies(Member { cohort: last.cohort, is_candidate }, last.people)
    members_within_earshot(links, hub, kinds[..kinds.size - 1], is_candidate)
    if are_linked(links, hub, last.cohort) {
      filter_all(added, member => are_linked(links, hub, member.cohort))
    } else {
      filter_none(added, member => are_linked(links, hub, member.cohort))
    }
  }
}

proof fn members_join(a: [Kind], b: [Kind], is_candidate: Bool) {
  claim members(a + b, is_candidate) == members(a, is_candidate) + members(b, is_candidate)

  if b.size > 0 { members_join(a, b[..b.size - 1], is_candidate) }
}

// The ways to fill the seats so that the group has no hub.
spec fn hubless(links: Links, people: [Member], seats: Int, seated: [Member]) -> Int {
  choices(people.size, seats) - hub_seatings(links, people, seats, seated)
}

// When a seated person becomes a candidate, the groups that gain a hub are those whose other
// members can all talk to that person, and have no hub among themselves.
proof fn promote_seated(links: Links, hub: Size, people: [Member], seats: Int, seated: [Member]) {
  claim hub_seatings(links, people, seats, [Member { cohort: hub, is_candidate: true }] + seated)
      - hub_seatings(links, people, seats, [Member { cohort: hub, is_candidate: false }] + seated)
    == if every member in seated { are_linked(links, hub, member.cohort) } {
      hubless(links, within_earshot(links, hub, people), seats, seated)
    } else {
      0
    }

  if seats != 0 and people.last() is some(last) {
    others = people[..people.size - 1]
    promote_seated(links, hub, others, seats, seated)
    promote_seated(links, hub, others, seats - 1, seated + [last])
  }
}

// The groups of this size that are made of some of the `hubs` people, and a rest that has no hub
// and is smaller than `limit`.
spec fn led_groups(links: Links, hubs: Int, listeners: [Member], size: Int, limit: Int) -> Int {
  if limit <= 0 { return 0 }
  led_groups(links, hubs, listeners, size, limit - 1)
    + choices(hubs, size - (limit - 1)) * hubless(links, listeners, limit - 1, [])
}

// The last of the hubs is either left out, or takes one seat.
proof fn one_more_hub(links: Links, hubs: Int, listeners: [Member], size: Int, limit: Int) {
  require hubs >= 0, limit <= size
  claim led_groups(links, hubs, listeners, size, limit)
    == if hubs == 0 {
      0
    } else {
      led_groups(links, hubs - 1, listeners, size, limit)
        + led_groups(links, hubs - 1, listeners, size - 1, limit)
    }

  if limit > 0 { one_more_hub(links, hubs, listeners, size, limit - 1) }
}

// When `count` people of one cohort become candidates, the groups that gain a hub are `led_groups`.
proof fn promote_cohort(
  links: Links,
  hub: Size,
  count: Int,
  before: [Member],
  after: [Member],
  seats: Int,
) {
  require count >= 0

  spec promoted = Member { cohort: hub, is_candidate: true }
  spec plain = Member { cohort: hub, is_candidate: false }
  spec listeners = within_earshot(links, hub, before + after)
  claim hub_seatings(links, before + copies(promoted, count) + after, seats, [])
      - hub_seatings(links, before + copies(plain, count) + after, seats, [])
    == led_groups(links, count, listeners, seats, seats)

  // If one of them is seated already, the rest may fill all the other seats.
  claim hub_seatings(links, before + copies(promoted, count) + after, seats, [promoted])
      - hub_seatings(links, before + copies(plain, count) + after, seats, [plain])
    == led_groups(links, count, listeners, seats, seats) + hubless(links, listeners, seats, [])

  decreases count

  one_more_hub(links, count, listeners, seats, seats)
  if count == 0 {
    promote_seated(links, hub, before + after, seats, [])
  } else {
    promote_cohort(links, hub, count - 1, before, after, seats)
    promote_cohort(links, hub, count - 1, before, after, seats - 1)
    single_out_copy(links, before, promoted, count, after, seats)
    single_out_copy(links, before, plain, count, after, seats)
  }
}

proof fn single_out_copy(
  links: Links,
  before: [Member],
  person: Member,
  count: Int,
  after: [Member],
  seats: Int,
) {
  require count > 0

  spec everyone = before + copies(person, count) + after
  spec others = before + copies(person, count - 1) + after
  claim hub_seatings(links, everyone, seats, [])
    == hub_seatings(links, others, seats, []) + hub_seatings(links, others, seats - 1, [person])
  claim hub_seatings(links, everyone, seats, [person])
    == hub_seatings(links, others, seats, [person])
      + hub_seatings(links, others, seats - 1, [person])

  single_out(links, before + copies(person, count - 1), person, after, seats, [])
  single_out(links, before + copies(person, count - 1), person, after, seats, [person])
  reseat(links, others, seats - 1, [person] + [person], [person])
}

// The people of the other kinds whom the kind at `at` can talk to. The earlier ones are candidates.
spec fn listeners_of(links: Links, kinds: [Kind], at: Int) -> [Member] {
  hub = kinds.get(at) else return []
  members(kinds[..at].filter(kind => are_linked(links, hub.cohort, kind.cohort)), true)
    + members(kinds[at + 1..].filter(kind => are_linked(links, hub.cohort, kind.cohort)), false)
}

// The groups that gain a hub when the kind at `at` joins the earlier ones as a candidate.
spec fn gained_by(links: Links, kinds: [Kind], at: Int, size: Int) -> Int {
  if at < 0 or at >= kinds.size { return 0 }
  hub_count(links, kinds[..at + 1], kinds[at + 1..], size)
    - hub_count(links, kinds[..at], kinds[at..], size)
}

spec fn lists_gains(counts: [Integer], links: Links, kinds: [Kind], at: Int, largest: Int) -> Bool {
  opaque
  counts.size == largest + 1
    and every size, count in counts { count.value() == gained_by(links, kinds, at, size) }
}

proof fn promote_kind(links: Links, kinds: [Kind], at: Int, size: Int) {
  require 0 <= at < kinds.size
  claim gained_by(links, kinds, at, size)
    == led_groups(links, kinds[at].people, listeners_of(links, kinds, at), size, size)

  hub = kinds[at]
  before = members(kinds[..at], true)
  after = members(kinds[at + 1..], false)
  members_join([hub], kinds[at + 1..], false)
  prove members(kinds[..at], true) + members(kinds[at..], false)
    == before + copies(Member { cohort: hub.cohort, is_candidate: false }, hub.people) + after
  members_within_earshot(links, hub.cohort, kinds[..at], true)

  // The later kinds are narrowed to the hub's listeners just as the earlier ones are.
  members_within_earshot(links, hub.cohort, kinds[at + 1..], false)
  promote_cohort(links, hub.cohort, hub.people, before, after, size)
}

// Why each district's people end up once, in the region that the file gives it.
part of regions

// Each member has its district's people, and the position of its region.
spec fn are_members(regions: Regions, members: [Member], districts: [District]) -> Bool {
  members.size == districts.size and every at, member in members {
    member.population == districts[at].population
      and member.region < regions.names.size
      and regions.by_district.get(name_key(districts[at].name)) == member.region
  }
}

spec fn people_among(members: [Member], languages: [Language]) -> Int {
  members.sum(member => people_with(member.population, languages))
}

// The region has the name at this position, and the people of these members.
spec fn is_made_of(regions: Regions, region: District, at: Size, members: [Member]) -> Bool {
  at < regions.names.size and region.name == regions.names[at] and every languages: List<Language> {
    people_with(region.population, languages) == people_among(members, languages)
  }
}

// No two regions have the same name, so picking by position is the same as picking by name.
proof fn members_are_districts(
  regions: Regions,
  members: [Member],
  districts: [District],
  at: Size,
  languages: List<Language>,
) {
  require are_members(regions, members, districts), at < regions.names.size
  claim people_among(members.filter(member => member.region == at), languages) == people_in(
    districts.filter(district => regions.puts(district.name, regions.names[at])),
    languages,
  )

  if members.size > 0 {
    last = members.size - 1
    members_are_districts(regions, members[..last], districts[..last], at, languages)
  }
}

proof fn nobody_is_lost(
  regions: Regions,
  districts: [District],
  members: [Member],
  by_region: Map<Size, List<Member>>,
  entries: [MapEntry<Size, List<Member>>],
  pooled: [District],
  languages: List<Language>,
) {
  require are_members(regions, members, districts)
  require every member in members { by_region.has(member.region) }
  require every at, group in by_region { group == members.filter(member => member.region == at) }
  require is_permutation(entries, by_region.entry_list()), pooled.size == entries.size
  require every at, region in pooled {
    is_made_of(regions, region, entries[at].key, entries[at].value)
  }

  claim people_in(pooled, languages) == people_in(districts, languages)

  sum_by_groups(
    members,
    member => member.region,
    by_region,
    member => people_with(member.population, languages),
  )
  prove people_in(pooled, languages) == entries.sum(entry => people_among(entry.value, languages))
  prove people_among(members, languages) == people_in(districts, languages)
}

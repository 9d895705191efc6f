// Why each region has just its districts' people, and regions that are apart have each person once.
part of pooling

spec fn has_its_people(regions: Regions, region: Place, districts: [Place]) -> Bool {
  every languages: List<Language> {
    people_with(region.population, languages) == people_in(
      districts.filter(district => regions.puts(district.name, region.name)),
      languages,
    )
  }
}

// The district is in one of the first `count` regions, and that one is listed.
spec fn is_in_first(regions: Regions, count: Int, listed: [Bool], district: Place) -> Bool {
  any at in 0..count { listed.get(at) == true and regions.is_in(district.name, at) }
}

spec fn people_before(
  regions: Regions,
  count: Int,
  listed: [Bool],
  districts: [Place],
  languages: [Language],
) -> Int {
  people_in(districts.filter(district => is_in_first(regions, count, listed, district)), languages)
}

// The people of the region at this position.
spec fn people_at(regions: Regions, at: Int, districts: [Place], languages: [Language]) -> Int {
  people_in(districts.filter(district => regions.is_in(district.name, at)), languages)
}

// The people of the districts at these positions.
spec fn people_among(members: [Int], districts: [Place], languages: [Language]) -> Int {
  members.sum(member => if districts.get(member) is some(district) {
    people_with(district.population, languages)
  } else {
    0
  })
}

proof fn members_are_districts(
  regions: Regions,
  at: Int,
  districts: [Place],
  count: Int,
  languages: List<Language>,
) {
  require 0 <= count <= districts.size
  claim people_among(positions_in(regions, at, districts, count), districts, languages)
    == people_at(regions, at, districts[..count], languages)

  if count > 0 {
    members_are_districts(regions, at, districts, count - 1, languages)
  }
}

// A region that's apart from the earlier ones adds all its people to theirs.
proof fn one_more_region(
  regions: Regions,
  at: Int,
  wanted: [Text],
  listed: [Bool],
  districts: [Place],
  languages: List<Language>,
) {
  require 0 <= at < listed.size, listed.size == regions.names.size
  require every position, name in regions.names { listed[position] == mentions(wanted, name) }
  require are_apart(regions, wanted, districts)
  claim people_before(regions, at + 1, listed, districts, languages)
    == people_before(regions, at, listed, districts, languages)
      + if listed[at] { people_at(regions, at, districts, languages) } else { 0 }

  if districts.last() is some(last) {
    one_more_region(regions, at, wanted, listed, districts[..districts.size - 1], languages)
    prove every position, name in regions.names {
      if regions.is_in(last.name, position) { regions.puts(last.name, name) }
    }

    prove if listed[at]
        and regions.is_in(last.name, at)
        and is_in_first(regions, at, listed, last) {
      last.population.sum(cohort => cohort.people) == 0
    }

    prove if last.population.sum(cohort => cohort.people) == 0 {
      people_with(last.population, languages) == 0
    }

    prove is_in_first(regions, at + 1, listed, last)
      == (is_in_first(regions, at, listed, last) or (listed[at] and regions.is_in(last.name, at)))
  }
}

// Pooling the districts at a region's positions gives it just its own people.
proof fn pooled_members(
  regions: Regions,
  at: Size,
  districts: [Place],
  members: [Size],
  populations: [List<Cohort>],
  region: Place,
) {
  require at < regions.names.size, region.name == regions.names[at]
  require every district in districts {
    regions.puts(district.name, region.name) == regions.is_in(district.name, at)
  }

  require members == positions_in(regions, at, districts, districts.size)
  require populations.size == members.size
  require every k, member in members { populations[k] == districts[member].population }
  require every languages: List<Language> {
    people_with(region.population, languages)
      == populations.sum(part => people_with(part, languages))
  }

  claim has_its_people(regions, region, districts)
  claim every languages: List<Language> {
    people_with(region.population, languages) == people_at(regions, at, districts, languages)
  }

  filter_same(
    districts,
    district => regions.puts(district.name, region.name),
    district => regions.is_in(district.name, at),
  )
  prove every languages: List<Language> {
    people_with(region.population, languages) == people_at(regions, at, districts, languages)
  } by {
    members_are_districts(regions, at, districts, districts.size, languages)
    populations_are_members(members, populations, districts, languages)
  }
}

proof fn populations_are_members(
  members: [Size],
  populations: [List<Cohort>],
  districts: [Place],
  languages: List<Language>,
) {
  require populations.size == members.size
  require every k, member in members {
    member < districts.size and populations[k] == districts[member].population
  }

  claim populations.sum(part => people_with(part, languages))
    == people_among(members, districts, languages)

  if members.size > 0 {
    last = members.size - 1
    populations_are_members(members[..last], populations[..last], districts, languages)
  }
}

// Picking the listed regions by position is the same as picking them by name.
proof fn all_listed_cover(regions: Regions, wanted: [Text], listed: [Bool], districts: [Place]) {
  require listed.size == regions.names.size
  require every at, name in regions.names { listed[at] == mentions(wanted, name) }
  claim every languages: List<Language> {
    people_before(regions, regions.names.size, listed, districts, languages)
      == people_in(districts.filter(district => regions.covers(district.name, wanted)), languages)
  }

  filter_same(
    districts,
    district => regions.covers(district.name, wanted),
    district => is_in_first(regions, regions.names.size, listed, district),
  )
}

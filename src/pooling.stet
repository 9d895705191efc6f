// Pools each region's districts, and checks whether regions have people in common.
part proofs/pooling

import ./naming { mentions, name_key, same_name }
import ./place { Place, are_different, people_in }
import ./population { Cohort, Language, headcount, people_with }
import ./regions { Regions, positions_in }

// Returns the wanted regions, in the order of the file. Each has the people of all its districts
// pooled, and one with no districts is left out.
pub fn pool(known: Regions, wanted: [Text], districts: [Place]) -> List<Place> {
  // A district that was pooled with itself would have its people paired with themselves.
  proved require are_different(districts)
  claim are_different(result)
  claim every region in known.names {
    if mentions(wanted, region)
        and any district in districts { known.puts(district.name, region) } {
      any listed in result { listed.name == region }
    }
  }

  claim every region in result {
    mentions(wanted, region.name)
      and any district in districts { known.puts(district.name, region.name) }
  }

  claim every region in result {
    every languages: List<Language> {
      people_with(region.population, languages) == people_in(
        districts.filter(district => known.puts(district.name, region.name)),
        languages,
      )
    }
  }

  // Between them, regions that are apart lose nobody and count nobody twice.
  claim if are_apart(known, wanted, districts) {
    every languages: List<Language> {
      people_in(result, languages)
        == people_in(districts.filter(district => known.covers(district.name, wanted)), languages)
    }
  }

  listed = which_wanted(known, wanted)
  members = known.members(districts)
  var pooled = List<Place>()
  for at, name in known.names {
    invariant are_different(pooled)
    invariant every region in pooled {
      any earlier in known.names[..at] { region.name == earlier }
    }

    invariant every region in known.names[..at] {
      if mentions(wanted, region)
          and any district in districts { known.puts(district.name, region) } {
        any found in pooled { found.name == region }
      }
    }

    invariant every region in pooled {
      mentions(wanted, region.name)
        and any district in districts { known.puts(district.name, region.name) }
    }

    invariant every region in pooled { has_its_people(known, region, districts) }
    invariant if are_apart(known, wanted, districts) {
      every languages: List<Language> {
        people_in(pooled, languages) == people_before(known, at, listed, districts, languages)
      }
    }

    prove every district in districts {
      known.puts(district.name, name) == known.is_in(district.name, at)
    }

    prove every languages: List<Language> {
      if are_apart(known, wanted, districts) {
        people_before(known, at + 1, listed, districts, languages)
          == people_before(known, at, listed, districts, languages)
            + if listed[at] { people_at(known, at, districts, languages) } else { 0 }
      }
    } by {
      one_more_region(known, at, wanted, listed, districts, languages)
    }

    prove every languages: List<Language> {
      people_at(known, at, districts, languages) == people_among(members[at], districts, languages)
    } by {
      members_are_districts(known, at, districts, districts.size, languages)
    }

    if not listed[at] or members[at].is_empty() { continue }

    populations = members[at].map(member => districts[member].population)
    region = Place { name, population: population.pooled(populations) }
    prove known.puts(districts[members[at][0]].name, name)
    proof pooled_members(known, at, districts, members[at], populations, region)
    pooled.push(region)
  }

  proof all_listed_cover(known, wanted, listed, districts)
  pooled
}

// Says that nobody is in two of the wanted regions.
pub spec fn are_apart(known: Regions, wanted: [Text], districts: [Place]) -> Bool {
  every district in districts {
    every a in known.names {
      every b in known.names {
        if mentions(wanted, a)
            and known.puts(district.name, a)
            and mentions(wanted, b)
            and known.puts(district.name, b) {
          same_name(a, b) or district.population.sum(cohort => cohort.people) == 0
        }
      }
    }
  }
}

pub data SharedDistrict { district: Text, first: Text, second: Text }

SharedDistrict is Shown {
  fn text(self) -> Text {
    "between needs regions with no people in common, but \"{@district}\" is in both \"{@first}\""
      + " and \"{@second}\", so use -r to pick regions that don't overlap"
  }
}

// Fails if anybody is in two of the wanted regions.
pub fn check_apart(known: Regions, wanted: [Text], districts: [Place]) {
  claim succeeds == are_apart(known, wanted, districts)

  listed = which_wanted(known, wanted)
  for done, district in districts {
    invariant are_apart(known, wanted, districts[..done])

    homes = known.homes(district.name).filter(at => listed[at]).sorted()
    if homes is [first, second, ..] and headcount(district.population) > 0 {
      fail SharedDistrict {
        district: district.name,
        first: known.names[first],
        second: known.names[second],
      }
    }
  }
}

// Returns whether each region is wanted, by its position.
fn which_wanted(known: Regions, wanted: [Text]) -> List<Bool> {
  claim result.size == known.names.size
  claim every at, name in known.names { result[at] == mentions(wanted, name) }

  keys = Set.of(wanted.map(name => name_key(name)))
  known.names.map(name => keys.has(name_key(name)))
}

// Picks the districts that a command is about, and the places that its table lists.
import ./census { Census }
import ./naming { mentions, name_key, same_name }
import ./place { Place, are_different, people_in }
import ./pooling
import ./population { Language }
import ./regions { Regions }

// If there are `regions`, a table lists them, and `districts` has each of their districts once.
pub type Selection { pub readonly districts: List<Place>, pub readonly regions: List<Place>? }
  claim are_different(@districts)
  claim if @regions is some(listed) { are_different(listed) }

// The places that a table lists.
pub fn Selection.places(self) -> [Place] {
  if @regions is some(listed) { listed } else { @districts }
}

// Selects the districts that are named, or all of them if none is.
pub fn by_district(whole: Census, named: [Text]) -> Selection {
  Selection { districts: whole.select(named), regions: none }
}

// Selects the regions that are named, or if none is, all that have a district in the census.
pub fn by_region(whole: Census, known: Regions, named: [Text], must_be_apart: Bool) -> Selection {
  proved require known.covers_all(whole.districts)
  claim succeeds
    == (are_known(named, known, whole.districts)
      and (not must_be_apart
        or pooling.are_apart(known, named_or_all(known, named), whole.districts)))

  claim if succeeds {
    result.regions is some(listed) and lists_just(listed, named, known, whole.districts)
  }

  // Regions that are apart have each of the selected people just once.
  claim if succeeds and must_be_apart {
    every languages: List<Language> {
      people_in(result.places(), languages) == people_in(result.districts, languages)
    }
  }

  districts = districts_of(whole, known, named)
  wanted = named_or_all(known, named)
  if must_be_apart { pooling.check_apart(known, wanted, whole.districts) }
  Selection { districts, regions: pooling.pool(known, wanted, whole.districts) }
}

// Says that a region is listed if and only if it has one of the districts, and either it's named or
// none is.
spec fn lists_just(listed: [Place], named: [Text], known: Regions, districts: [Place]) -> Bool {
  every name in known.names {
    (any region in listed { same_name(region.name, name) })
      == ((named.is_empty() or mentions(named, name))
        and any district in districts { known.puts(district.name, name) })
  }
}

// Naming no region asks for them all. To pooling.stet and missing.stet, an empty list means none.
fn named_or_all(known: Regions, named: [Text]) -> [Text] {
  if named.is_empty() { known.names } else { named }
}

// Returns the districts of the regions that are named, or of all of them if none is.
fn districts_of(whole: Census, known: Regions, named: [Text]) -> List<Place> {
  spec wanted = named_or_all(known, named)
  proved require known.covers_all(whole.districts)
  claim if succeeds {
    result == whole.districts.filter(district => known.covers(district.name, wanted))
  }

  names = district_names(known, named, whole.districts)
  prove names.is_empty() == named.is_empty()
  proof filter_same(
    whole.districts,
    district => names.is_empty() or mentions(names, district.name),
    district => known.covers(district.name, wanted),
  )
  whole.select(names)
}

pub data UnknownRegion { name: Text }

UnknownRegion is Shown {
  fn text(self) -> Text {
    "there's no region called \"{@name}\" among the census's districts"
  }
}

// Says that each of the wanted regions has one of the districts.
spec fn are_known(wanted: [Text], known: Regions, districts: [Place]) -> Bool {
  every region in wanted {
    any district in districts { known.puts(district.name, region) }
  }
}

// Returns the names of the districts that are in these regions. A region that has none of them is
// unknown, since naming no districts would select them all.
pub fn district_names(known: Regions, wanted: [Text], districts: [Place]) -> List<Text> {
  claim succeeds == are_known(wanted, known, districts)

  claim if succeeds {
    every district in districts {
      result.has(district.name) == any region in wanted { known.puts(district.name, region) }
    }
  }

  claim if succeeds {
    every name in result {
      any district in districts { district.name == name }
    }
  }

  if wanted.is_empty() { return [] }

  keys = known.names.map(name => name_key(name))
  members = known.members(districts)
  var found = List<Text>()
  for given, name in wanted {
    invariant every region in wanted[..given] {
      any district in districts { known.puts(district.name, region) }
    }

    invariant every district in districts {
      found.has(district.name)
        == any region in wanted[..given] { known.puts(district.name, region) }
    }

    invariant every seen in found {
      any district in districts { district.name == seen }
    }

    at = keys.find(name_key(name)) else fail UnknownRegion { name }
    prove every district in districts {
      known.puts(district.name, name) == known.is_in(district.name, at)
    }

    if members[at].is_empty() { fail UnknownRegion { name } }
    found.append(members[at].map(member => districts[member].name))
  }

  found
}

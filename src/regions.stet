// Reads which regions each district is in, from CSV with the columns district and region.
part proofs/regions

import unicode
import ./naming { has_no_repeats, is_blank, mentions, name_key, same_name }
import ./place { Place, are_different, people_in }
import ./population { Cohort, Language, headcount, people_with }
import ./sheet

// `rows` is the file as it was written, since a warning needs a row's line, order and spelling. The
// rest is an index of those rows. `names` has each region's first spelling, in the order of the
// file, and `by_district` takes a district's `name_key` to its regions' positions there.
pub type Regions {
  pub readonly rows: List<Row>,
  pub readonly names: List<Text>,
  by_district: Map<Text, Set<Size>>,
}
  claim has_no_repeats(@names)
  claim every _, homes in @by_district {
    every at in homes { at < @names.size }
  }

// Says that the district is in the region, however either is spelled.
pub spec fn Regions.puts(self, district: Text, region: Text) -> Bool {
  any at, name in @names { same_name(name, region) and @is_in(district, at) }
}

// Says that the district is in the region at this position.
spec fn Regions.is_in(self, district: Text, at: Int) -> Bool {
  @by_district.get(name_key(district)) is some(homes) and homes.has(at)
}

pub type InvalidRegions =
  | not_a_sheet(sheet.InvalidSheet)
  | blank(line: Int, column: Text)
  | two_regions(line: Int, district: Text, first: Text, second: Text)
  | no_region(district: Text)

InvalidRegions is Shown {
  fn text(self) -> Text {
    match self {
      :not_a_sheet(invalid) => "regions file, {invalid}"
      :blank(line, column) => "regions file, line {line}: the {column} is blank"
      :two_regions(line, district, first, second) =>
        "regions file, line {line}: \"{district}\" can't be in both \"{first}\" and \"{second}\""
          + " without --overlap"
      :no_region(district) => "the regions file gives no region for the district \"{district}\""
    }
  }
}

// One row of the file, with its names as they were written.
pub data Row { line: Int, district: Text, region: Text }

// The file has to give a region for each of the census's districts, and may list others too.
// A district can have several only if regions may overlap.
pub fn parse(bytes: [u8], districts: [Place], may_overlap: Bool) -> Regions {
  claim if succeeds {
    every district in districts { result.covers(district.name, []) }
  }

  rows = parse_rows(bytes) catch sheet.InvalidSheet(invalid) {
    fail InvalidRegions.not_a_sheet(invalid)
  }

  regions = tabulate(rows, may_overlap)
  if districts.first_where(district => regions.homes(district.name).is_empty()) is some(district) {
    fail InvalidRegions.no_region(district.name)
  }

  regions
}

fn parse_rows(bytes: [u8]) -> List<Row> {
  var file = sheet.open(bytes), rows = List<Row>()
  district_column = file.column("district")
  region_column = file.column("region")
  while file.next() {
    line = file.line()
    district = unicode.trim(file.cells()[district_column])
    region = unicode.trim(file.cells()[region_column])
    if is_blank(district) { fail InvalidRegions.blank(line, "district") }
    if is_blank(region) { fail InvalidRegions.blank(line, "region") }
    rows.push(Row { line, district, region })
  }

  rows
}

fn tabulate(rows: [Row], may_overlap: Bool) -> Regions {
  claim if succeeds { result.rows == rows }
  claim succeeds
    == (may_overlap or every a in rows {
      every b in rows {
        if same_name(a.district, b.district) { same_name(a.region, b.region) }
      }
    })

  // A district is in every region that a row puts it in, and in no other.
  claim if succeeds {
    every row in rows { result.puts(row.district, row.region) }
  }

  claim if succeeds {
    every key, homes in result.by_district {
      every at in homes {
        any row in rows {
          name_key(row.district) == key and same_name(row.region, result.names[at])
        }
      }
    }
  }

  var names = List<Text>(), by_region = Map<Text, Size>(), by_district = Map<Text, Set<Size>>()
  for done, row in rows {
    invariant every key, at in by_region { at < names.size and name_key(names[at]) == key }
    invariant every at, name in names { by_region.get(name_key(name)) == at }
    invariant every _, homes in by_district {
      every at in homes { at < names.size }
    }

    invariant every seen in rows[..done] {
      by_district.get(name_key(seen.district)) is some(homes)
        and by_region.get(name_key(seen.region)) is some(at)
        and homes.has(at)
    }

    invariant every key, homes in by_district {
      every at in homes {
        any seen in rows[..done] {
          name_key(seen.district) == key and same_name(seen.region, names[at])
        }
      }
    }

    invariant may_overlap or every _, homes in by_district {
      every a in homes {
        every b in homes { a == b }
      }
    }

    position = by_region.get_or_insert(name_key(row.region), names.size)
    if position == names.size { names.push(row.region) }

    edit homes = by_district.get_or_insert(name_key(row.district), Set())
    if not may_overlap and homes.keys().first_where(at => at != position) is some(first) {
      fail InvalidRegions.two_regions(row.line, row.district, names[first], row.region)
    }

    homes.add(position)
  }

  Regions { rows, names, by_district }
}

// Returns the positions of the district's regions.
fn Regions.homes(self, district: Text) -> List<Size> {
  claim name_key(district) returns _
  claim result.all_distinct(at => at)
  claim every at in result { at < @names.size and @is_in(district, at) }
  claim every at in 0..@names.size { result.has(at) == @is_in(district, at) }

  homes = @by_district.get(name_key(district)) else return []
  homes.keys()
}

pub data UnknownRegion { name: Text }

UnknownRegion is Shown {
  fn text(self) -> Text {
    "there's no region called \"{@name}\" among the census's districts"
  }
}

// Returns the names of the districts that are in these regions. A region that has none of them is
// unknown, since naming no districts would select them all.
pub fn Regions.district_names(self, wanted: [Text], districts: [Place]) -> List<Text> {
  claim succeeds == every region in wanted {
    any district in districts { @puts(district.name, region) }
  }

  claim if succeeds {
    every district in districts {
      result.has(district.name) == any region in wanted { @puts(district.name, region) }
    }
  }

  claim if succeeds {
    every name in result {
      any district in districts { district.name == name }
    }
  }

  if wanted.is_empty() { return [] }

  keys = @names.map(name => name_key(name))
  members = @members(districts)
  var found = List<Text>()
  for given, name in wanted {
    invariant every region in wanted[..given] {
      any district in districts { @puts(district.name, region) }
    }

    invariant every district in districts {
      found.has(district.name) == any region in wanted[..given] { @puts(district.name, region) }
    }

    invariant every seen in found {
      any district in districts { district.name == seen }
    }

    at = keys.find(name_key(name)) else fail UnknownRegion { name }
    prove every district in districts { @puts(district.name, name) == @is_in(district.name, at) }
    if members[at].is_empty() { fail UnknownRegion { name } }
    found.append(members[at].map(member => districts[member].name))
  }

  found
}

// Says that a table lists the region, which it does if it's wanted or if none is named.
pub spec fn is_listed(region: Text, wanted: [Text]) -> Bool {
  wanted.is_empty() or any name in wanted { same_name(name, region) }
}

// Says that the district is in a region that's listed.
pub spec fn Regions.covers(self, district: Text, wanted: [Text]) -> Bool {
  any region in @names { is_listed(region, wanted) and @puts(district, region) }
}

// Returns the wanted regions, or all of them if none is, in the order of the file. Each has the
// people of all its districts pooled, and one with no districts is left out.
pub fn Regions.pool(self, wanted: [Text], districts: [Place]) -> List<Place> {
  // A district that was pooled with itself would have its people paired with themselves.
  proved require are_different(districts)
  claim are_different(result)
  claim every region in @names {
    if is_listed(region, wanted) and any district in districts { @puts(district.name, region) } {
      any listed in result { listed.name == region }
    }
  }

  claim every region in result {
    is_listed(region.name, wanted)
      and any district in districts { @puts(district.name, region.name) }
  }

  claim every region in result {
    every languages: List<Language> {
      people_with(region.population, languages)
        == people_in(districts.filter(district => @puts(district.name, region.name)), languages)
    }
  }

  // Between them, regions that are apart lose nobody and count nobody twice.
  claim if @are_apart(wanted, districts) {
    every languages: List<Language> {
      people_in(result, languages)
        == people_in(districts.filter(district => @covers(district.name, wanted)), languages)
    }
  }

  listed = @listed(wanted)
  members = @members(districts)
  var pooled = List<Place>()
  for at, name in @names {
    invariant are_different(pooled)
    invariant every region in pooled {
      any earlier in @names[..at] { region.name == earlier }
    }

    invariant every region in @names[..at] {
      if is_listed(region, wanted) and any district in districts { @puts(district.name, region) } {
        any found in pooled { found.name == region }
      }
    }

    invariant every region in pooled {
      is_listed(region.name, wanted)
        and any district in districts { @puts(district.name, region.name) }
    }

    invariant every region in pooled { has_its_people(self, region, districts) }
    invariant if @are_apart(wanted, districts) {
      every languages: List<Language> {
        people_in(pooled, languages) == people_before(self, at, listed, districts, languages)
      }
    }

    prove every district in districts { @puts(district.name, name) == @is_in(district.name, at) }
    prove every languages: List<Language> {
      if @are_apart(wanted, districts) {
        people_before(self, at + 1, listed, districts, languages)
          == people_before(self, at, listed, districts, languages)
            + if listed[at] { people_at(self, at, districts, languages) } else { 0 }
      }
    } by {
      one_more_region(self, at, wanted, listed, districts, languages)
    }

    prove every languages: List<Language> {
      people_at(self, at, districts, languages) == people_among(members[at], districts, languages)
    } by {
      members_are_districts(self, at, districts, districts.size, languages)
    }

    if not listed[at] or members[at].is_empty() { continue }

    populations = members[at].map(member => districts[member].population)
    region = Place { name, population: population.pooled(populations) }
    prove @puts(districts[members[at][0]].name, name)
    proof pooled_members(self, at, districts, members[at], populations, region)
    pooled.push(region)
  }

  proof all_listed_cover(self, wanted, listed, districts)
  pooled
}

// Says that nobody is in two of the regions that are listed.
pub spec fn Regions.are_apart(self, wanted: [Text], districts: [Place]) -> Bool {
  every district in districts {
    every a in @names {
      every b in @names {
        if is_listed(a, wanted)
            and @puts(district.name, a)
            and is_listed(b, wanted)
            and @puts(district.name, b) {
          same_name(a, b) or district.population.sum(cohort => cohort.people) == 0
        }
      }
    }
  }
}

pub data SharedDistrict { district: Text, first: Text, second: Text }

SharedDistrict is Shown {
  fn text(self) -> Text {
    "between needs regions with no people in common, but \"{@district}\" is in both \"{@first}\""
      + " and \"{@second}\", so use -r to pick regions that don't overlap"
  }
}

// Fails if anybody is in two of the regions that `pool` returns.
pub fn Regions.check_apart(self, wanted: [Text], districts: [Place]) {
  claim succeeds == @are_apart(wanted, districts)

  listed = @listed(wanted)
  for done, district in districts {
    invariant @are_apart(wanted, districts[..done])

    homes = @homes(district.name).filter(at => listed[at]).sorted()
    if homes is [first, second, ..] and headcount(district.population) > 0 {
      fail SharedDistrict { district: district.name, first: @names[first], second: @names[second] }
    }
  }
}

// Returns whether each region is listed, by its position.
fn Regions.listed(self, wanted: [Text]) -> List<Bool> {
  claim result.size == @names.size
  claim every at, name in @names { result[at] == is_listed(name, wanted) }

  keys = Set.of(wanted.map(name => name_key(name)))
  @names.map(name => wanted.is_empty() or keys.has(name_key(name)))
}

// Returns the positions of each region's districts, by the region's position.
fn Regions.members(self, districts: [Place]) -> List<List<Size>> {
  claim result.size == @names.size
  claim every at, found in result { found == positions_in(self, at, districts, districts.size) }

  var members = List.filled(@names.size, List<Size>())
  for member, district in districts {
    invariant every at, found in members { found == positions_in(self, at, districts, member) }

    homes = @homes(district.name)
    for done, home in homes {
      invariant every at, found in members {
        found == positions_in(
          self,
          at,
          districts,
          if homes[..done].has(at) { member + 1 } else { member },
        )
      }

      members[home].push(member)
    }
  }

  members
}

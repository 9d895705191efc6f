// Reads which regions each district is in, from CSV with the columns district and region.
import unicode
import ./naming { has_no_repeats, is_blank, mentions, name_key, same_name }
import ./place { Place }
import ./sheet

// `rows` is the file as it was written, since a warning needs a row's line, order and spelling. The
// rest is an index of those rows. `names` has each region's first spelling, in the order of the
// file, and `by_district` takes a district's `name_key` to its regions' positions there.
pub type Regions {
  pub readonly rows: List<Row>,
  pub readonly names: List<Text>,
  by_district: Map<Text, Set<Size>>,
}
  claim has_no_repeats(@names)
  claim every _, homes in @by_district {
    every at in homes { at < @names.size }
  }

// Says that the district is in the region, however either is spelled.
pub spec fn Regions.puts(self, district: Text, region: Text) -> Bool {
  any at, name in @names { same_name(name, region) and @is_in(district, at) }
}

// Says that the district is in one of these regions.
pub spec fn Regions.covers(self, district: Text, wanted: [Text]) -> Bool {
  any region in @names { mentions(wanted, region) and @puts(district, region) }
}

// Says that each of these districts is in some region.
pub spec fn Regions.covers_all(self, districts: [Place]) -> Bool {
  every district in districts { @covers(district.name, @names) }
}

// Says that the district is in the region at this position.
pub spec fn Regions.is_in(self, district: Text, at: Int) -> Bool {
  @by_district.get(name_key(district)) is some(homes) and homes.has(at)
}

pub type InvalidRegions =
  | not_a_sheet(sheet.InvalidSheet)
  | blank(line: Int, column: Text)
  | two_regions(line: Int, district: Text, first: Text, second: Text)
  | no_region(district: Text)

InvalidRegions is Shown {
  fn text(self) -> Text {
    match self {
      :not_a_sheet(invalid) => "regions file, {invalid}"
      :blank(line, column) => "regions file, line {line}: the {column} is blank"
      :two_regions(line, district, first, second) =>
        "regions file, line {line}: \"{district}\" can't be in both \"{first}\" and \"{second}\""
          + " without --overlap"
      :no_region(district) => "the regions file gives no region for the district \"{district}\""
    }
  }
}

// One row of the file, with its names as they were written.
pub data Row { line: Int, district: Text, region: Text }

// The file has to give a region for each of the census's districts, and may list others too.
// A district can have several only if regions may overlap.
pub fn parse(bytes: [u8], districts: [Place], may_overlap: Bool) -> Regions {
  claim if succeeds { result.covers_all(districts) }

  rows = parse_rows(bytes) catch sheet.InvalidSheet(invalid) {
    fail InvalidRegions.not_a_sheet(invalid)
  }

  regions = tabulate(rows, may_overlap)
  if districts.first_where(district => regions.homes(district.name).is_empty()) is some(district) {
    fail InvalidRegions.no_region(district.name)
  }

  regions
}

fn parse_rows(bytes: [u8]) -> List<Row> {
  var file = sheet.open(bytes), rows = List<Row>()
  district_column = file.column("district")
  region_column = file.column("region")
  while file.next() {
    line = file.line()
    district = unicode.trim(file.cells()[district_column])
    region = unicode.trim(file.cells()[region_column])
    if is_blank(district) { fail InvalidRegions.blank(line, "district") }
    if is_blank(region) { fail InvalidRegions.blank(line, "region") }
    rows.push(Row { line, district, region })
  }

  rows
}

fn tabulate(rows: [Row], may_overlap: Bool) -> Regions {
  claim if succeeds { result.rows == rows }
  claim succeeds
    == (may_overlap or every a in rows {
      every b in rows {
        if same_name(a.district, b.district) { same_name(a.region, b.region) }
      }
    })

  // A district is in every region that a row puts it in, and in no other.
  claim if succeeds {
    every row in rows { result.puts(row.district, row.region) }
  }

  claim if succeeds {
    every key, homes in result.by_district {
      every at in homes {
        any row in rows {
          name_key(row.district) == key and same_name(row.region, result.names[at])
        }
      }
    }
  }

  var names = List<Text>(), by_region = Map<Text, Size>(), by_district = Map<Text, Set<Size>>()
  for done, row in rows {
    invariant every key, at in by_region { at < names.size and name_key(names[at]) == key }
    invariant every at, name in names { by_region.get(name_key(name)) == at }
    invariant every _, homes in by_district {
      every at in homes { at < names.size }
    }

    invariant every seen in rows[..done] {
      by_district.get(name_key(seen.district)) is some(homes)
        and by_region.get(name_key(seen.region)) is some(at)
        and homes.has(at)
    }

    invariant every key, homes in by_district {
      every at in homes {
        any seen in rows[..done] {
          name_key(seen.district) == key and same_name(seen.region, names[at])
        }
      }
    }

    invariant may_overlap or every _, homes in by_district {
      every a in homes {
        every b in homes { a == b }
      }
    }

    position = by_region.get_or_insert(name_key(row.region), names.size)
    if position == names.size { names.push(row.region) }

    edit homes = by_district.get_or_insert(name_key(row.district), Set())
    if not may_overlap and homes.keys().first_where(at => at != position) is some(first) {
      fail InvalidRegions.two_regions(row.line, row.district, names[first], row.region)
    }

    homes.add(position)
  }

  Regions { rows, names, by_district }
}

// Returns the positions of the district's regions.
pub fn Regions.homes(self, district: Text) -> List<Size> {
  claim name_key(district) returns _
  claim result.all_distinct(at => at)
  claim every at in result { at < @names.size and @is_in(district, at) }
  claim every at in 0..@names.size { result.has(at) == @is_in(district, at) }

  homes = @by_district.get(name_key(district)) else return []
  homes.keys()
}

// The positions of those of the first `count` districts that are in the region at `at`.
pub spec fn positions_in(regions: Regions, at: Int, districts: [Place], count: Int) -> [Int] {
  claim every member in result {
    0 <= member < count and member < districts.size and regions.is_in(districts[member].name, at)
  }

  claim every member, district in districts {
    if member < count <= districts.size and regions.is_in(district.name, at) { result.has(member) }
  }

  last = districts.get(count - 1) else return []
  positions_in(regions, at, districts, count - 1)
    + if regions.is_in(last.name, at) { [count - 1] } else { [] }
}

// Returns the positions of each region's districts, by the region's position.
pub fn Regions.members(self, districts: [Place]) -> List<List<Size>> {
  claim result.size == @names.size
  claim every at, found in result { found == positions_in(self, at, districts, districts.size) }

  var members = List.filled(@names.size, List<Size>())
  for member, district in districts {
    invariant every at, found in members { found == positions_in(self, at, districts, member) }

    homes = @homes(district.name)
    for done, home in homes {
      invariant every at, found in members {
        found == positions_in(
          self,
          at,
          districts,
          if homes[..done].has(at) { member + 1 } else { member },
        )
      }

      members[home].push(member)
    }
  }

  members
}

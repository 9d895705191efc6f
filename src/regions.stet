// Reads which region each district is in, from CSV with the columns district and region.
import unicode
import ./census { District }
import ./naming { is_blank, name_key }
import ./population
import ./sheet

// `names` has each region's first spelling, in the order of the file. `by_district` takes a
// district's `name_key` to its region's position there.
pub type Regions { names: List<Text>, by_district: Map<Text, Size> }

pub type InvalidRegions =
  | not_a_sheet(sheet.InvalidSheet)
  | blank(line: Int, column: Text)
  | two_regions(line: Int, district: Text, first: Text, second: Text)
  | no_region(district: Text)

InvalidRegions is Shown {
  fn text(self) -> Text {
    match self {
      :not_a_sheet(invalid) => "regions file, {invalid}"
      :blank(line, column) => "regions file, line {line}: the {column} is blank"
      :two_regions(line, district, first, second) =>
        "regions file, line {line}: \"{district}\" can't be in both \"{first}\" and \"{second}\""
      :no_region(district) => "the regions file gives no region for the district \"{district}\""
    }
  }
}

// One row of the file, with its names as they were written.
data Row { line: Int, district: Text, region: Text }

// The file has to give a region for each of the census's districts, and may list others too.
pub fn parse(bytes: [u8], districts: [District]) -> Regions {
  rows = parse_rows(bytes) catch sheet.InvalidSheet(invalid) {
    fail InvalidRegions.not_a_sheet(invalid)
  }

  regions = tabulate(rows)
  if districts.first_where(district => regions.position(district.name) is none) is some(district) {
    fail InvalidRegions.no_region(district.name)
  }

  regions
}

fn parse_rows(bytes: [u8]) -> List<Row> {
  var file = sheet.open(bytes), rows = List<Row>()
  district_column = file.column("district")
  region_column = file.column("region")
  while file.next() {
    line = file.line()
    district = unicode.trim(file.cells()[district_column])
    region = unicode.trim(file.cells()[region_column])
    if is_blank(district) { fail InvalidRegions.blank(line, "district") }
    if is_blank(region) { fail InvalidRegions.blank(line, "region") }
    rows.push(Row { line, district, region })
  }

  rows
}

fn tabulate(rows: [Row]) -> Regions {
  var names = List<Text>(), by_region = Map<Text, Size>(), by_district = Map<Text, Size>()
  for row in rows {
    position = by_region.get_or_insert(name_key(row.region), names.size)
    if position == names.size { names.push(row.region) }

    first = by_district.get_or_insert(name_key(row.district), position)
    if first != position {
      fail InvalidRegions.two_regions(row.line, row.district, names[first], row.region)
    }
  }

  Regions { names, by_district }
}

// Returns the position of the district's region.
fn Regions.position(self, district: Text) -> Size? { @by_district.get(name_key(district)) }

pub data UnknownRegion { name: Text }

UnknownRegion is Shown {
  fn text(self) -> Text {
    "there's no region called \"{@name}\" among the census's districts"
  }
}

// Returns the names of the districts that are in these regions. A region that has none of them is
// unknown, since naming no districts would select them all.
pub fn Regions.district_names(self, wanted: [Text], districts: [District]) -> List<Text> {
  keys = @names.map(name => name_key(name))
  positions = districts.map(district => @position(district.name))
  var found = List<Text>()
  for name in wanted {
    region = keys.find(name_key(name))
    if region is none or not positions.has(region) { fail UnknownRegion { name } }
    for at, district in districts {
      if positions[at] == region { found.push(district.name) }
    }
  }

  found
}

// Returns the regions that these districts are in, in the order of the file, each with the people
// of its districts pooled.
pub fn Regions.pool(self, districts: [District]) -> List<District> {
  by_region = districts.group_by(district => {
    @position(district.name) else panic("`parse` found a region for each district")
  })

  by_region.entry_list().sorted_by(entry => entry.key).map(entry => District {
    name: @names[entry.key],
    population: population.pooled(entry.value.map(district => district.population)),
  })
}

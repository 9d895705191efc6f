// Draws a census, writes it as a person might, and works out from the model what each command has
// to print for it. Nothing here calls the program's own code.
import random
import ./model { Resident }

// The ways to write each name. Languages are in order of name, and districts aren't.
const language_spellings: List<List<Text>> = [
  ["Arabic", "arabic"],
  ["Français", "FRANC\u{327}AIS"],
  ["German", "german", "GERMAN"],
  ["Min, Eastern", "min, eastern"],
  ["Zulu", "zulu"],
]

const district_spellings: List<List<Text>> = [
  ["North", "north"],
  ["Genève", "GENE\u{300}VE"],
  ["South", "SOUTH"],
  ["East", "east"],
]

// One region has a district's name.
const region_spellings: List<List<Text>> = [
  ["Upper Rhône", "UPPER\u{a0}RHO\u{302}NE"],
  ["North", "NORTH"],
  ["Coast", "coast"],
  ["Alps", "ALPS"],
]

// A name's position in its list, and how it was written.
data Written { id: Int, spelling: Text }

data Row { district: Written, languages: List<Written>, people: Int }

data RegionRow { district: Written, region: Written }

// `named` and `named_regions` are those on the command line, which may repeat.
pub type Drawn {
  rows: List<Row>,
  named: List<Written>,
  pub readonly csv: Text,
  region_rows: List<RegionRow> = [],
  named_regions: List<Written> = [],
  by_region: Bool = false,
  pub readonly overlap: Bool = false,
}

// The cells of each line of output.
pub type Table = List<List<Text>>

pub fn draw(seed: u32) -> Drawn {
  var rng = random.new(seed)
  rows = List.filled_by(rng.between(1, 12), _ => draw_row(edit rng))
  named = List.filled_by(rng.below(2) * rng.between(1, 4), _ => {
    spell(edit rng, district_spellings, rows[rng.below(rows.size)].district.id)
  })

  var columns = [0, 1, 2, 3]
  rng.shuffle(edit columns)
  var lines: Table = [["District", "languages", " PEOPLE", "age"]]
  for row in rows {
    separator = ["+", ";", " + "][rng.below(3)]
    languages = row.languages.map(language => language.spelling).join(separator)
    lines.push([" {row.district.spelling}", languages, "{row.people} ", "{rng.below(99)}"])
  }

  csv = lines.map(cells => columns.map(column => "\"{cells[column]}\"").join(",")).join("\n")
  Drawn { rows, named, csv }
}

// The regions file lists every district, though the census may lack some, and may repeat rows.
pub fn draw_with_regions(seed: u32, by_region: Bool) -> Drawn {
  var sample = draw(seed), rng = random.new(~seed)
  homes = district_spellings.map(_ => rng.below(region_spellings.size))
  var listed = [0, 1, 2, 3] + List.filled_by(rng.below(4), _ => rng.below(homes.size))
  rng.shuffle(edit listed)
  sample.region_rows = listed.map(id => RegionRow {
    district: spell(edit rng, district_spellings, id),
    region: spell(edit rng, region_spellings, homes[id]),
  })

  sample.named_regions = List.filled_by(rng.below(2) * rng.between(1, 4), _ => {
    spell(edit rng, region_spellings, homes[sample.rows[rng.below(sample.rows.size)].district.id])
  })

  sample.by_region = by_region
  if by_region { sample.named = [] }
  sample
}

// Adds rows anywhere in the regions file, each of which puts any district in any region.
pub fn draw_with_overlap(seed: u32, by_region: Bool) -> Drawn {
  var sample = draw_with_regions(seed, by_region), rng = random.new(seed +% 1)
  for _ in 0..rng.between(1, 6) {
    row = RegionRow {
      district: spell(edit rng, district_spellings, rng.below(district_spellings.size)),
      region: spell(edit rng, region_spellings, rng.below(region_spellings.size)),
    }

    sample.region_rows.insert(rng.below(sample.region_rows.size + 1), row)
    is_known = sample.rows.any(counted => counted.district.id == row.district.id)
    if is_known and rng.below(4) == 0 { sample.named_regions.push(row.region) }
  }

  sample.overlap = true
  sample
}

pub fn Drawn.regions_csv(self) -> Text {
  "Region,district\n"
    + @region_rows.map(row => "{row.region.spelling},{row.district.spelling}").join("\n")
}

fn draw_row(edit rng: random.Rng) -> Row {
  ids = rng.sample([0, 1, 2, 3, 4], [0, 1, 1, 1, 2, 2, 2, 3][rng.below(8)])
  Row {
    district: spell(edit rng, district_spellings, rng.below(district_spellings.size)),
    languages: ids.map(id => spell(edit rng, language_spellings, id)),
    people: rng.below(4),
  }
}

fn spell(edit rng: random.Rng, spellings: [List<Text>], id: Int) -> Written {
  Written { id, spelling: spellings[id][rng.below(spellings[id].size)] }
}

// The regions file has to be saved as regions.csv.
pub fn Drawn.options(self) -> Text {
  var options = @named.map(district => "-d {district.spelling}")
  for region in @named_regions { options.push("-r '{region.spelling}'") }
  if not @region_rows.is_empty() { options.push("--regions regions.csv") }
  if @by_region { options.push("--by-region") }
  if @overlap { options.push("--overlap") }
  options.join(" ")
}

// Splits output into lines, and those into cells, which are two or more spaces apart.
pub fn cells(output: Str) -> Table {
  output.lines().filter(line => not line.is_empty()).map(line => {
    line.split_text("  ").filter(cell => not cell.is_blank()).map(cell => "{cell.trim()}")
  })
}

// The districts that are asked about, in the file's order and as they were first written.
fn Drawn.districts(self) -> List<Written> {
  var found = List<Written>()
  for row in @rows {
    is_wanted = (@named.is_empty() and @named_regions.is_empty())
      or @named.any(district => district.id == row.district.id)
      or @named_regions.any(region => @is_in(row.district, region))
    if is_wanted and found.all(district => district.id != row.district.id) {
      found.push(row.district)
    }
  }

  found
}

fn Drawn.is_in(self, district: Written, region: Written) -> Bool {
  @region_rows.any(row => row.district.id == district.id and row.region.id == region.id)
}

// A district or a region that a table lists.
data Place { name: Text, residents: List<Resident> }

fn Drawn.places(self) -> List<Place> {
  if not @by_region {
    return @districts()
      .map(district => Place { name: district.spelling, residents: @residents([district]) })
  }

  @regions().map(region => {
    districts = @rows.map(row => row.district).filter(district => @is_in(district, region))
    Place { name: region.spelling, residents: @residents(districts) }
  })
}

// The regions that are asked about, in their file's order and as they were first written.
fn Drawn.regions(self) -> List<Written> {
  var found = List<Written>()
  for region in @region_rows.map(row => row.region) {
    is_wanted = @named_regions.is_empty() or @named_regions.any(named => named.id == region.id)
    is_known = @rows.any(row => @is_in(row.district, region))
    if is_wanted and is_known and found.all(earlier => earlier.id != region.id) {
      found.push(region)
    }
  }

  found
}

// Returns the line, district and region of the first row that puts a district which the census
// lacks in a region that's named or listed, for each such district and region.
pub fn Drawn.missing_districts(self) -> List<(Int, Text, Text)> {
  if @named_regions.is_empty() and not @by_region { return [] }

  var found = List<(Int, Text, Text)>()
  for at, row in @region_rows {
    region = @regions().first_where(used => used.id == row.region.id) else continue
    is_known = @rows.any(counted => counted.district.id == row.district.id)
    is_repeat = @region_rows[..at].any(
      earlier => earlier.district.id == row.district.id and earlier.region.id == region.id
    )
    if not is_known and not is_repeat {
      found.push((at + 2, row.district.spelling, region.spelling))
    }
  }

  found
}

// True if a table would list somebody under two places.
pub fn Drawn.lists_anybody_twice(self) -> Bool {
  @places().sum(place => place.residents.size) > @residents(@districts()).size
}

fn Drawn.noun(self) -> Text {
  if @by_region { "region" } else { "district" }
}

fn Drawn.residents(self, districts: [Written]) -> List<Resident> {
  @rows.filter(row => districts.any(district => district.id == row.district.id)).flat_map(row => {
    List.filled(row.people, Resident(row.languages.sum(language => 1 << language.id)))
  })
}

fn Drawn.name(self) -> Text {
  districts = @districts()
  if districts is [district] { district.spelling } else { "{districts.size} districts combined" }
}

fn Drawn.heading(self) -> Text {
  people = @residents(@districts()).size
  "{@name()}: {people} {if people == 1 { "person" } else { "people" }}"
}

data Groups { all: Int, direct: Int, interpreted: Int }

fn count_groups(groups: [List<Resident>]) -> Groups {
  Groups {
    all: groups.size,
    direct: groups.count(group => model.shares_a_language(group)),
    interpreted: groups.count(group => {
      model.has_an_interpreter(group) and not model.shares_a_language(group)
    }),
  }
}

// A drawn census has too few groups for a chance to round to 0% or 100%.
fn percent(cases: Int, out_of: Int) -> Text {
  millionths = (2_000_000 * cases + out_of) / (2 * out_of)
  "{millionths / 10_000}.{(millionths % 10_000).zero_pad(4)}%"
}

// Returns none if there are too few people for a group.
pub fn Drawn.chance(self, size: Int) -> Table? {
  Groups { all, direct, interpreted } = count_groups(model.groups(@residents(@districts()), size))
  if all == 0 { return none }

  groups = if all == 1 { "group" } else { "groups" }
  [
    ["{@heading()}, {all.with_commas()} possible {groups} of {size}"],
    ["Can all talk", "Chance", "Groups", "Exactly"],
    chance_row("directly", direct, all),
    chance_row("only through an interpreter", interpreted, all),
    chance_row("either way", direct + interpreted, all),
  ]
}

fn chance_row(label: Str, cases: Int, out_of: Int) -> List<Text> {
  divisor = cases.gcd(out_of)
  [label, percent(cases, out_of), cases.with_commas(), "{cases / divisor}/{out_of / divisor}"]
}

// A row of `compare` or `between`, whose `count` is of people or of groups.
data Line { name: Text, count: Int, groups: Groups }

fn Line.rank(self) -> (F64, F64) {
  Groups { all, direct, interpreted } = @groups

  // These fractions are small enough that floats rank them exactly.
  if all == 0 { return (1.0, 1.0) }
  (-F64(direct + interpreted) / F64(all), -F64(direct) / F64(all))
}

fn Line.cells(self) -> List<Text> {
  Groups { all, direct, interpreted } = @groups
  if all == 0 { return [@name, @count.with_commas(), "n/a", "n/a"] }
  [@name, @count.with_commas(), percent(direct, all), percent(direct + interpreted, all)]
}

fn title(size: Int) -> List<Text> {
  ["Chance that {size} residents can all talk directly or through an interpreter"]
}

pub fn Drawn.compare(self, size: Int) -> Table {
  places = @places()
  var lines = places.map(place => compare_line(place.name, place.residents, size))
  lines.sort_by(line => line.rank())
  if places.size > 1 {
    lines.push(compare_line("{places.size} {@noun()}s combined", @residents(@districts()), size))
  }

  top: Table = [
    title(size),
    [if @by_region { "Region" } else { "District" }, "People", "Directly", "Either way"],
  ]
  top + lines.map(line => line.cells())
}

fn compare_line(name: Str, residents: [Resident], size: Int) -> Line {
  Line { name, count: residents.size, groups: count_groups(model.groups(residents, size)) }
}

// Returns none if there aren't two places, or if they have people in common.
pub fn Drawn.between(self, size: Int) -> Table? {
  places = @places()
  if places.size < 2 or @lists_anybody_twice() { return none }

  groups = model.groups_with_homes(places.map(place => place.residents), size)
  var lines = List<Line>()
  for first in 0..places.size {
    for second in first + 1..places.size {
      name = "{places[first].name} and {places[second].name}"
      lines.push(
        between_line(
          name,
          groups,
          homes => homes.size == 2 and homes.has(first) and homes.has(second),
        )
      )
    }
  }

  lines.sort_by(line => line.rank())
  lines.push(between_line("More than one {@noun()}", groups, homes => homes.size > 1))
  lines.push(between_line("Just one {@noun()}", groups, homes => homes.size == 1))
  lines.push(between_line("{places.size} {@noun()}s combined", groups, _ => true))

  top: Table = [title(size), ["Chosen from", "Groups", "Directly", "Either way"]]
  top + lines.map(line => line.cells())
}

fn between_line(
  name: Str,
  groups: [(Set<Int>, List<Resident>)],
  belongs: fn(Set<Int>) -> Bool,
) -> Line {
  chosen = groups.filter(group => belongs(group.0)).map(group => group.1)
  Line { name, count: chosen.size, groups: count_groups(chosen) }
}

pub fn Drawn.reach(self) -> Table {
  residents = @residents(@districts())
  var lines: Table = [[@heading()], ["Languages", "Reached", "Share", "Best set"]], most = 0
  for size in 1..=3 {
    chosen = best_set(residents, size)
    reached = reach_of(residents, chosen)
    if reached == most { continue }

    most = reached
    names = chosen.sorted().map(id => @language_name(id)).join(" + ")
    lines.push(["{size}", "{reached}", percent(reached, residents.size), names])
  }

  if most == 0 { [[@heading()], ["No language reaches anyone."]] } else { lines }
}

fn Drawn.language_name(self, id: Int) -> Text {
  written = @rows.flat_map(row => row.languages)
  (written.first_where(language => language.id == id) else panic("somebody speaks it")).spelling
}

fn reach_of(residents: [Resident], languages: [Int]) -> Int {
  residents.count(resident => languages.any(language => model.speaks(resident, language)))
}

// Tries every list of languages. Of those that reach the most, it takes the one whose first
// language reaches the most, or is first by name, and so on for the next.
fn best_set(residents: [Resident], size: Int) -> List<Int> {
  var lists: List<List<Int>> = [[]]
  for _ in 0..size {
    lists = lists.flat_map(list => [0, 1, 2, 3, 4].map(next => list + [next]))
  }

  lists.max_by(list => {
    var merits: List<Int> = [reach_of(residents, list)]
    for at, language in list { merits += [reach_of(residents, list[..at + 1]), -language] }
    merits
  }) else panic("there are lists of every size")
}

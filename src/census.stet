// Reads a census from CSV, with a row for each district and combination of languages.
part proofs/census

import unicode
import ./naming { has_no_repeats, is_blank, mentions, name_key, same_name }
import ./place { Place, are_different }
import ./population { Cohort, Headcount, Language, has_no_empty_cohort, people_with }
import ./sheet
import ./slips

// Languages are in the order of their names, so that no answer depends on the order of the rows.
// Districts are in the order of the file. The people of all of them add up to an Int.
pub type Census { pub readonly languages: List<Text>, pub readonly districts: List<Place> }
  claim are_different(@districts)
  claim every district in @districts { has_no_empty_cohort(district.population) }

pub type Problem =
  | no_rows
  | blank_district
  | blank_language
  | repeated_language(Text)
  | looks_like_total(Text)
  | not_a_language(Text)
  | joined_languages(Text)
  | unequal_brackets(Text)
  | bad_count(Text)
  | too_many_people

pub data InvalidCensus { line: Int, problem: Problem }

InvalidCensus is Shown {
  fn text(self) -> Text {
    reason = match @problem {
      :no_rows => "there are no rows after the header"
      :blank_district => "the district is blank"
      :blank_language => "a language's name is blank"
      :repeated_language(name) => "\"{name}\" is listed twice"
      :looks_like_total(name) => "\"{name}\" looks like a total, so leave the row out"
      :not_a_language(name) =>
        "\"{name}\" isn't a language, and an empty cell is for people who speak none"
      :joined_languages(name) => "\"{name}\" looks like several languages, so join them with +"
      :unequal_brackets(name) =>
        "\"{name}\" has different numbers of ( and ), so if a ; has cut the name, write a comma in"
          + " its place"
      :bad_count(cell) => "\"{cell}\" isn't a number of people, written in digits alone"
      :too_many_people => "the census has more than {Int.max_value().with_commas()} people"
    }

    "line {@line}: {reason}"
  }
}

// One row of the file, with its names as they were written. Rows are grouped by `district_key`.
type Row { line: Int, district: Text, district_key: Text, languages: List<Text>, people: Headcount }
  claim name_key(@district) returns _ and @district_key == name_key(@district)
  claim has_no_repeats(@languages)

  // Only a Row's people are counted, and a total, a placeholder or a cut name never becomes one.
  claim not slips.looks_like_total(@district_key)
  claim every name in @languages { may_be_a_language(name) }

spec fn may_be_a_language(name: Text) -> Bool {
  not slips.looks_like_total(name_key(name))
    and not slips.is_placeholder(name_key(name))
    and name.count("(") == name.count(")")
}

// The positions among `names` of the languages that the row lists, in ascending order.
spec fn combination(row: Row, names: [Text]) -> [Language] {
  range_list(0, names.size)
    .filter(id => names.get(id) is some(name) and mentions(row.languages, name))
}

// The people of the rows that list exactly this combination.
spec fn people_listed(rows: [Row], names: [Text], languages: [Language]) -> Int {
  rows.sum(row => if combination(row, names) == languages { row.people } else { 0 })
}

spec fn rows_of(district: Place, rows: [Row]) -> [Row] {
  key = name_key(district.name)
  rows.filter(row => row.district_key == key)
}

const language_separators = ascii_set("+;")

pub fn parse(bytes: [u8]) -> Census {
  claim if succeeds {
    every name in result.languages { not slips.joins_languages(name, result.languages) }
  }

  rows = parse_rows(bytes)
  census = tabulate(rows)
  if slips.joined_name(census.languages) is some(name) {
    row = rows.first_where(row => row.languages.has(name))
      else panic("a language is spelled as in its first row")
    fail InvalidCensus { line: row.line, problem: :joined_languages(name) }
  }

  census
}

// Adds up the rows by district and combination of languages.
fn tabulate(rows: [Row]) -> Census {
  // Every name in the rows is in the census, once.
  claim has_no_repeats(result.languages)
  claim every row in rows {
    (any district in result.districts { same_name(district.name, row.district) })
      and every name in row.languages { mentions(result.languages, name) }
  }

  // A district has, for each combination, just the people of the rows that name both.
  claim every district in result.districts {
    every languages: List<Language> {
      people_with(district.population, languages)
        == people_listed(rows_of(district, rows), result.languages, languages)
    }
  }

  // Nobody is lost or counted twice.
  claim result.districts.sum(district => district.population.sum(cohort => cohort.people))
    == rows.sum(row => row.people)

  languages = language_names(rows)
  ids = language_ids(languages)
  by_district = rows.group_by(row => row.district_key)
  proof sum_by_groups(rows, row => row.district_key, by_district, row => row.people)

  groups = by_district.values()
  var districts = List<Place>()
  for at, district_rows in groups {
    invariant districts.size == at

    // Each district so far has just the people of its own rows.
    invariant every done, district in districts { is_made_of(district, groups[done], languages) }

    cohorts = district_rows.map(row => row.cohort(ids))
    proof cohorts_are_rows(district_rows, languages, ids, cohorts)
    districts.push(Place {
      name: district_rows[0].district,
      population: population.merged(cohorts),
    })
  }

  proof groups_are_districts(rows, by_district, languages, districts)
  Census { languages, districts }
}

fn parse_rows(bytes: [u8]) -> List<Row> {
  var file = sheet.open(bytes)
  header = Header {
    district: file.column("district"),
    languages: file.column("languages"),
    people: file.column("people"),
  }

  var rows = List<Row>(), total = 0
  while file.next() {
    line = file.line()
    row = parse_row(file.cells(), header, line) catch problem {
      fail InvalidCensus { line, problem }
    }

    total = total.checked_add(row.people)
      else fail InvalidCensus { line, problem: :too_many_people }
    rows.push(row)
  }

  if rows.is_empty() { fail InvalidCensus { line: file.line(), problem: :no_rows } }
  rows
}

// The positions of the three columns that are read.
data Header { district: Size, languages: Size, people: Size }

fn parse_row(cells: [Text], header: Header, line: Int) -> Row {
  district = unicode.trim(cells[header.district])
  district_key = name_key(district)
  if district_key.is_empty() { fail Problem.blank_district }
  if slips.looks_like_total(district_key) { fail Problem.looks_like_total(district) }
  Row {
    line,
    district_key,
    district,
    languages: parse_languages(cells[header.languages]),
    people: parse_people(unicode.trim(cells[header.people])),
  }
}

// An empty cell is for people who speak no language, such as infants.
fn parse_languages(text: Str) -> List<Text> {
  claim if succeeds { has_no_repeats(result) }
  claim if succeeds {
    every name in result { may_be_a_language(name) }
  }

  if is_blank(text) { return [] }

  var names = List<Text>(), seen = Set<Text>()
  for part in text.split_in(language_separators) {
    invariant has_no_repeats(names), every name in names { seen.has(name_key(name)) }

    name = unicode.trim(part)
    key = name_key(name)
    if key.is_empty() { fail Problem.blank_language }
    if slips.looks_like_total(key) { fail Problem.looks_like_total(name) }
    if slips.is_placeholder(key) { fail Problem.not_a_language(name) }
    if slips.has_unequal_brackets(name) { fail Problem.unequal_brackets(name) }
    if not seen.add(key) { fail Problem.repeated_language(name) }
    names.push(name)
  }

  names
}

fn parse_people(text: Str) -> Headcount {
  if text.is_empty() or not text.bytes.all(byte => byte.is_digit()) { fail Problem.bad_count(text) }
  text.to_int() else fail Problem.too_many_people
}

// Returns the first spelling of each language, in order of name.
fn language_names(rows: [Row]) -> List<Text> {
  claim has_no_repeats(result)
  claim every row in rows {
    every name in row.languages { mentions(result, name) }
  }

  var spellings = Map<Text, Text>()
  for at, row in rows {
    invariant every key, spelling in spellings { key == name_key(spelling) }
    invariant every done in rows[..at] {
      every name in done.languages { spellings.has(name_key(name)) }
    }

    for position, name in row.languages {
      invariant every key, spelling in spellings { key == name_key(spelling) }
      invariant every done in rows[..at] {
        every seen in done.languages { spellings.has(name_key(seen)) }
      }

      invariant every seen in row.languages[..position] { spellings.has(name_key(seen)) }

      _ = spellings.get_or_insert(name_key(name), name)
    }
  }

  spellings.entry_list().sorted_by(entry => entry.key[..]).map(entry => entry.value)
}

fn language_ids(names: [Text]) -> Map<Text, Language> {
  claim are_ids_of(result, names)

  var ids = Map<Text, Language>()
  for id, name in names { ids[name_key(name)] = id }
  ids
}

// The languages are sorted, so that a combination is the same however it was written.
fn Row.cohort(self, ids: Map<Text, Language>) -> Cohort {
  claim result.people == @people
  claim lists_ids(result.languages, @languages, ids)

  languages = @languages.map(name => ids[name_key(name)])
  Cohort { languages: languages.sorted(), people: @people }
}

pub data UnknownDistrict { name: Text }

UnknownDistrict is Shown {
  fn text(self) -> Text { "there's no district called \"{@name}\"" }
}

// Returns the districts with these names, or all of them if there are no names. One that's named
// twice is returned once, or pooling would pair its people with themselves.
pub fn Census.select(self, names: [Text]) -> List<Place> {
  claim succeeds == every name in names {
    any district in @districts { same_name(district.name, name) }
  }

  claim if succeeds {
    result == @districts.filter(district => names.is_empty() or mentions(names, district.name))
  }

  claim if succeeds { are_different(result) }

  if names.is_empty() { return @districts }

  known = Set.of(@districts.map(district => name_key(district.name)))
  if names.first_where(name => not known.has(name_key(name))) is some(name) {
    fail UnknownDistrict { name }
  }

  wanted = Set.of(names.map(name => name_key(name)))

  // Looking up a key is the same as comparing with each name. Without this, the proof is slow.
  prove every district in @districts {
    wanted.has(name_key(district.name)) == mentions(names, district.name)
  }

  @districts.filter(district => wanted.has(name_key(district.name)))
}

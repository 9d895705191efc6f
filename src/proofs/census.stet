// Why each row's people end up once, in the right district and combination.
part of census

// Each id is the position of a language with that key.
spec fn are_ids_of(ids: Map<Text, Language>, names: [Text]) -> Bool {
  every key, id in ids { 0 <= id < names.size and name_key(names[id]) == key }
}

// The list is the ids of these names, sorted.
spec fn lists_ids(list: [Language], names: [Text], ids: Map<Text, Language>) -> Bool {
  opaque
  (every name in names { ids.has(name_key(name)) })
    and is_permutation(list, names.map(name => ids.get(name_key(name)) else 0))
    and list.is_sorted()
}

proof fn in_combination(row: Row, names: [Text], id: Language) {
  require 0 <= id < names.size, mentions(row.languages, names[id])
  claim combination(row, names).has(id)

  prove range_list(0, names.size)[id] == id
}

proof fn ids_are_combination(row: Row, names: [Text], ids: Map<Text, Language>, list: [Language]) {
  require has_no_repeats(names), are_ids_of(ids, names), lists_ids(list, row.languages, ids)
  claim list == combination(row, names)

  unsorted = row.languages.map(name => ids.get(name_key(name)) else 0)
  wanted = combination(row, names)
  prove every at, id in unsorted {
    0 <= id < names.size and same_name(names[id], row.languages[at])
  }

  prove unsorted.all_distinct(id => id)
  prove list.all_distinct(id => id)
  prove every id in unsorted { wanted.has(id) } by { in_combination(row, names, id) }

  prove every id in wanted { unsorted.has(id) }
  prove every later in 0..wanted.size {
    every earlier in 0..later { wanted[earlier] < wanted[later] }
  }

  prove every later in 0..list.size {
    every earlier in 0..later { list[earlier] < list[later] }
  }

  same_members_sorted(list, wanted, (a, b) => a < b)
}

proof fn cohorts_are_rows(rows: [Row], names: [Text], ids: Map<Text, Language>, cohorts: [Cohort]) {
  require has_no_repeats(names), are_ids_of(ids, names), cohorts.size == rows.size
  require every at, row in rows {
    cohorts[at].people == row.people and lists_ids(cohorts[at].languages, row.languages, ids)
  }

  claim cohorts.sum(cohort => cohort.people) == rows.sum(row => row.people)
  claim every languages: List<Language> {
    people_with(cohorts, languages) == people_listed(rows, names, languages)
  }

  if rows.size > 0 {
    last = rows.size - 1
    ids_are_combination(rows[last], names, ids, cohorts[last].languages)
    cohorts_are_rows(rows[..last], names, ids, cohorts[..last])
  }
}

// The district has the first row's name, and the people of all these rows.
spec fn is_made_of(district: Place, rows: [Row], names: [Text]) -> Bool {
  rows.size > 0
    and district.name == rows[0].district
    and district.population.sum(cohort => cohort.people) == rows.sum(row => row.people)
    and every languages: List<Language> {
      people_with(district.population, languages) == people_listed(rows, names, languages)
    }
}

proof fn groups_are_districts(
  rows: [Row],
  groups: Map<Text, List<Row>>,
  names: [Text],
  districts: [Place],
) {
  spec entries = groups.entry_list()

  require every row in rows { groups.has(row.district_key) }

  require every key, group in groups { group == rows.filter(row => row.district_key == key) }

  require districts.size == entries.size
  require every at, district in districts { is_made_of(district, entries[at].value, names) }

  claim are_different(districts)
  claim every row in rows {
    any district in districts { same_name(district.name, row.district) }
  }

  claim districts.sum(district => district.population.sum(cohort => cohort.people))
    == entries.sum(entry => entry.value.sum(row => row.people))
  claim every district in districts {
    every languages: List<Language> {
      people_with(district.population, languages)
        == people_listed(rows_of(district, rows), names, languages)
    }
  }
}

// Finds the districts that a regions file lists and the census lacks, which may be typos.
import ./naming { mentions, name_key, same_name }
import ./place { Place }
import ./regions { Regions, Row }

// A row that puts a district in a region, though the census lacks that district.
pub data MissingDistrict { line: Int, district: Text, region: Text }

MissingDistrict is Shown {
  fn text(self) -> Text {
    "regions file, line {@line}: the census has no district called \"{@district}\", so"
      + " \"{@region}\" is counted without it"
  }
}

spec fn MissingDistrict.is_about(self, row: Row) -> Bool {
  same_name(@district, row.district) and same_name(@region, row.region)
}

// Says that the row puts a district that isn't among these in a region that's used.
spec fn is_missing(row: Row, used: [Text], districts: [Place]) -> Bool {
  mentions(used, row.region)
    and every district in districts { not same_name(district.name, row.district) }
}

// Returns the first row for each district that one of these regions lacks, in the file's order.
pub fn missing_districts(
  known: Regions,
  used: [Text],
  districts: [Place],
) -> List<MissingDistrict> {
  // No region that's used lacks a district in silence.
  claim every row in known.rows {
    if is_missing(row, used, districts) {
      any found in result { found.is_about(row) }
    }
  }

  // There are no false alarms, and no two for the same district and region.
  claim every found in result {
    any row in known.rows {
      row.line == found.line and found.is_about(row) and is_missing(row, used, districts)
    }
  }

  claim result.all_distinct(found => (name_key(found.district), name_key(found.region)))

  if used.is_empty() { return [] }

  in_census = Set.of(districts.map(district => name_key(district.name)))
  spellings = Map.of(known.names, name => (name_key(name), name))
  wanted = Set.of(used.map(name => name_key(name)))
  var missing = List<MissingDistrict>(), seen = Set<(Text, Text)>()
  for done, row in known.rows {
    invariant every earlier in known.rows[..done] {
      if is_missing(earlier, used, districts) {
        seen.has((name_key(earlier.district), name_key(earlier.region)))
      }
    }

    invariant every key in seen {
      any found in missing { key == (name_key(found.district), name_key(found.region)) }
    }

    invariant every found in missing {
      seen.has((name_key(found.district), name_key(found.region)))
    }

    invariant every found in missing {
      any earlier in known.rows {
        earlier.line == found.line
          and found.is_about(earlier)
          and is_missing(earlier, used, districts)
      }
    }

    invariant missing.all_distinct(found => (name_key(found.district), name_key(found.region)))

    region = name_key(row.region)
    if not wanted.has(region) { continue }

    district = name_key(row.district)
    if not in_census.has(district) and seen.add((district, region)) {
      missing.push(MissingDistrict {
        line: row.line,
        district: row.district,
        region: spellings[region],
      })
    }
  }

  missing
}

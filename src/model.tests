// A slow model, written from the spec's words, that lists every resident and tries every group.
import ./population { Cohort }

// A resident's languages, with one bit for each.
pub type Resident = Int where 0 <= it < 32

pub type Few = Int where 0 <= it <= 3

// Kinds of resident, and how many there are of each.
pub type Town = List<(Resident, Few)> where it.size <= 7

pub fn residents(town: Town) -> List<Resident> {
  town.flat_map(((resident, count)) => List.filled(count, resident))
}

pub fn cohorts(town: Town) -> List<Cohort> {
  town.map(((resident, people)) => Cohort { languages: languages(resident), people })
}

pub fn languages(resident: Resident) -> List<Int> {
  [0, 1, 2, 3, 4].filter(language => speaks(resident, language))
}

pub fn speaks(resident: Resident, language: Int) -> Bool { ((resident >> language) & 1) == 1 }

// Returns every way to choose `size` different residents.
pub fn groups(residents: [Resident], size: Int) -> List<List<Resident>> {
  if size == 0 { return [[]] }

  var found = List<List<Resident>>()
  for at, resident in residents {
    for others in groups(residents[..at], size - 1) { found.push(others + [resident]) }
  }

  found
}

pub fn shares_a_language(group: [Resident]) -> Bool {
  [0, 1, 2, 3, 4].any(language => group.all(member => speaks(member, language)))
}

// True if one member could talk to each of the others, and so interpret for them all.
pub fn has_an_interpreter(group: [Resident]) -> Bool {
  for interpreter in 0..group.size {
    var reaches_all = true
    for other in 0..group.size {
      if other != interpreter and (group[interpreter] & group[other]) == 0 { reaches_all = false }
    }

    if reaches_all { return true }
  }

  false
}

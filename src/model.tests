// A slow model, written from the spec's words, that lists every resident and tries every group.
import big { Integer }
import ./population { Cohort }

const max_languages = 16

// A resident's languages, with one bit for each.
pub type Resident = Int where 0 <= it < 1 << max_languages

// A generated town has five languages, so that they often overlap.
pub type Local = Int where 0 <= it < 32

pub type Few = Int where 0 <= it <= 3

// Kinds of resident, and how many there are of each.
pub type Town = List<(Local, Few)> where it.size <= 7

pub fn residents(town: Town) -> List<Resident> {
  town.flat_map(((resident, count)) => List.filled(count, Resident(resident)))
}

pub fn cohorts(town: Town) -> List<Cohort> {
  town.map(((resident, people)) => Cohort { languages: languages(resident), people })
}

pub fn languages(resident: Resident) -> List<Int> {
  List.filled_by(max_languages, language => language).filter(language => speaks(resident, language))
}

pub fn speaks(resident: Resident, language: Int) -> Bool { ((resident >> language) & 1) == 1 }

// Returns every way to choose `size` different residents.
pub fn groups<T: Copy>(residents: [T], size: Int) -> List<List<T>> {
  if size == 0 { return [[]] }

  var found = List<List<T>>()
  for at, resident in residents {
    for others in groups(residents[..at], size - 1) { found.push(others + [resident]) }
  }

  found
}

// Returns every way to choose `size` different residents of these places, as the positions of the
// places that the members are from, and the members.
pub fn groups_with_homes(places: [List<Resident>], size: Int) -> List<(Set<Int>, List<Resident>)> {
  var homes = List<Int>(), everyone = List<Resident>()
  for home, place in places {
    homes.grow_by(place.size, home)
    everyone.extend(place)
  }

  groups(List.filled_by(everyone.size, at => at), size)
    .map(chosen => (Set.of(chosen.map(at => homes[at])), chosen.map(at => everyone[at])))
}

pub fn shares_a_language(group: [Resident]) -> Bool {
  languages(group[0]).any(language => group.all(member => speaks(member, language)))
}

// True if one member could talk to each of the others, and so interpret for them all.
pub fn has_an_interpreter(group: [Resident]) -> Bool {
  for interpreter in 0..group.size {
    var reaches_all = true
    for other in 0..group.size {
      if other != interpreter and (group[interpreter] & group[other]) == 0 { reaches_all = false }
    }

    if reaches_all { return true }
  }

  false
}

// Counts the groups that have an interpreter, where there are too many to list. `town` has how many
// residents there are of each kind. Whether a group has one depends only on which kinds are in it,
// so this tries every set of kinds.
pub fn groups_with_an_interpreter(town: [(Resident, Size)], size: Int) -> Integer {
  // For each set, with a bit for each kind, the groups that have all of those kinds and no other.
  var exactly = List<Integer>(), total = Integer.from_int(0)
  for set in 0..(1 << town.size) {
    var kinds = List<Resident>(), people = 0
    for at, (resident, count) in town {
      if ((set >> at) & 1) == 0 { continue }
      kinds.push(resident)
      people += count
    }

    var count = binomial(people, size)
    for subset in 0..set {
      if (subset & set) == subset { count = count.sub(exactly[subset]) }
    }

    // Those of one kind need a language to talk to each other.
    if not kinds.has(0) and has_an_interpreter(kinds) { total = total.add(count) }
    exactly.push(count)
  }

  total
}

fn binomial(people: Int, size: Int) -> Integer {
  var lineups = Integer.from_int(1), orders = Integer.from_int(1)
  for seat in 0..size {
    lineups = lineups.mul_int(people - seat)
    orders = orders.mul_int(seat + 1)
  }

  (lineups.div_rem_floor(orders) else panic("a factorial is positive")).quotient
}

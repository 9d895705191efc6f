// The text that each command prints.
import big { Integer }
import printf
import unicode
import ./between
import ./chance { Chance }
import ./place { combined }
import ./population { Cohort, headcount }
import ./reach { best_set, max_set_size, people_reached }
import ./selection { Selection }
import ./talk { Chances, Question, Tally }

pub data TooFewPeople { people: Int, needed: Int }

TooFewPeople is Shown {
  fn text(self) -> Text { "can't choose {@needed} from {people_text(@people)}" }
}

pub fn chances(selected: Selection, question: Question) -> Text {
  everyone = combined(selected.districts)
  people = headcount(everyone)
  Chances { direct, interpreted, either_way } = talk.chances(everyone, question)
    else fail TooFewPeople { people, needed: question.size }

  var rows: List<List<Text>> = [["Can all talk", "Chance", "Groups", "Exactly"]]
  rows.push(chance_row("directly", direct))
  if interpreted is some(odds) { rows.push(chance_row("only through an interpreter", odds)) }
  if either_way is some(odds) { rows.push(chance_row("either way", odds)) }

  groups = if people == question.size { "group" } else { "groups" }
  title =
    "{heading(selected, people)}, {count_text(direct.out_of)} possible {groups} of {question.size}"
  "{title}\n\n{unicode.format_table(rows, [:left, :right, :right, :left])}"
}

fn chance_row(label: Str, odds: Chance) -> List<Text> {
  [label, odds.percent(), count_text(odds.cases), odds.fraction()]
}

// What the rows of a table are about.
pub table Level | heading: Str | noun: Str {
  district      | "District"   | "district"
  region        | "Region"     | "region"
}

fn level_of(selected: Selection) -> Level {
  if selected.regions is none { :district } else { :region }
}

// What all the selected people are called.
fn combined_label(selected: Selection) -> Text {
  places = selected.places()
  if places is [place] { return place.name }
  "{places.size} {level_of(selected).noun}s combined"
}

// A row of `compare` or `between`. `count` is the number in its People or Groups column.
data Standing { name: Text, count: Integer, chances: Chances? }

// Lists the places from the likeliest to talk, and then all their people.
pub fn comparison(selected: Selection, question: Question) -> Text {
  var standings = selected.places().map(place => standing(place.name, place.population, question))
  last = if standings.size > 1 { combined_standing(selected, standings, question) } else { none }
  standings.sort_with((a, b) => ranks_above(a, b))
  if last is some(everyone) { standings.push(everyone) }
  standings_table([level_of(selected).heading, "People"], standings, question)
}

// Returns the standing of all the selected people, given each place's own, in the places' order.
fn combined_standing(selected: Selection, own: [Standing], question: Question) -> Standing {
  name = combined_label(selected)
  everyone = combined(selected.districts)  // Regions could have somebody twice.
  people = headcount(everyone)

  // A place is made of selected districts, each taken once, so if it has as many people as they do,
  // it has the same people. They've been counted, and doing it again could take minutes.
  if selected.places().find_where(place => headcount(place.population) == people) is some(at) {
    return Standing { ..own[at], name }
  }

  standing(name, everyone, question)
}

// Lists every two places from the likeliest to talk across their line, and then the groups of
// all the places.
pub fn crossings(selected: Selection, question: Question) -> Text {
  places = selected.places()
  level = level_of(selected)
  if places.size < 2 { fail NothingBetween { level } }

  found = between.breakdown(places, question)
  proof between.all_are_possible(found, places, question)
  var standings = found.pairs.map(pair => {
    name = "{places[pair.first].name} and {places[pair.second].name}"
    tally_standing(name, pair.tally, question)
  })

  standings.sort_with((a, b) => ranks_above(a, b))
  standings.push(tally_standing("More than one {level.noun}", found.spanning, question))
  standings.push(tally_standing("Just one {level.noun}", found.inside, question))
  standings.push(tally_standing(combined_label(selected), found.all, question))
  standings_table(["Chosen from", "Groups"], standings, question)
}

pub data NothingBetween { level: Level }

NothingBetween is Shown {
  fn text(self) -> Text {
    "between needs two or more {@level.noun}s, and only one is selected"
  }
}

// `header` has the headings of the columns that come before the chances.
fn standings_table(take header: List<Text>, standings: [Standing], question: Question) -> Text {
  header.push("Directly")
  var title = "Chance that {question.size} residents can all talk directly"
  if not question.direct_only {
    header.push("Either way")
    title += " or through an interpreter"
  }

  rows = [header] + standings.map(each => each.row(header.size))
  "{title}\n\n{unicode.format_table(rows, [:left, :right, :right, :right])}"
}

fn standing(name: Str, population: [Cohort], question: Question) -> Standing {
  Standing {
    name,
    count: Integer.from_int(headcount(population)),
    chances: talk.chances(population, question),
  }
}

fn tally_standing(name: Str, tally: Tally, question: Question) -> Standing {
  proved require tally.is_possible()

  Standing { name, count: tally.groups, chances: tally.chances(question) }
}

// A line with no groups goes below all the others.
fn ranks_above(a: Standing, b: Standing) -> Bool {
  first = a.chances else return false
  second = b.chances else return true
  overall = (first.either_way else first.direct).compare(second.either_way else second.direct)
  overall > 0 or (overall == 0 and first.direct.compare(second.direct) > 0)
}

fn Standing.row(self, column_count: Size) -> List<Text> {
  var cells: List<Text> = [@name, count_text(@count)]
  if @chances is some(found) {
    cells.push(found.direct.percent())
    if found.either_way is some(talking) { cells.push(talking.percent()) }
  }

  cells.grow_to(column_count, "n/a")
  cells
}

// Lists the best set of each size, up to three. A size that reaches nobody new is left out, so the
// last row is the smallest set that reaches the most.
pub fn best_languages(selected: Selection, names: [Text]) -> Text {
  everyone = combined(selected.districts)
  people = headcount(everyone)
  var rows: List<List<Text>> = [["Languages", "Reached", "Share", "Best set"]], most_reached = 0
  for size in 1..=max_set_size {
    chosen = best_set(everyone, size)
    reached = people_reached(everyone, chosen)
    if reached <= most_reached { continue }

    most_reached = reached
    share = Chance(Integer.from_int(reached), Integer.from_int(people))
    listed = chosen.sorted().map(language => names[language]).join(" + ")
    rows.push(["{chosen.size}", reached.with_commas(), share.percent(), listed])
  }

  if most_reached == 0 {
    return "{heading(selected, people)}\n\nNo language reaches anyone.\n"
  }

  "{heading(selected, people)}\n\n{unicode.format_table(rows, [:right, :right, :right, :left])}"
}

fn heading(selected: Selection, people: Int) -> Text {
  "{printf.replace_control_chars(combined_label(selected))}: {people_text(people)}"
}

fn people_text(people: Int) -> Text { people.with_noun("person", "people") }

fn count_text(count: Integer) -> Text { count.decimal().with_commas() }

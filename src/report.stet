// The text that each command prints.
import big { Integer }
import printf
import unicode
import ./bridging { talking_groups }
import ./census { District }
import ./chance { Chance }
import ./counting { GroupSize, all_groups }
import ./population { headcount }
import ./sharing { sharing_groups }

pub data TooFewPeople { people: Int, needed: Int }

TooFewPeople is Shown {
  fn text(self) -> Text { "can't choose {@needed} from {people_text(@people)}" }
}

pub fn chances(district: District, size: GroupSize) -> Text {
  people = headcount(district.population)
  if people < size { fail TooFewPeople { people, needed: size } }

  all = all_groups(people, size)
  direct = sharing_groups(district.population, size)
  talking = talking_groups(district.population, size)
  rows: List<List<Text>> = [
    ["Can all talk", "Chance", "Groups", "Exactly"],
    chance_row("directly", direct, all),
    chance_row("only through an interpreter", talking.sub(direct), all),
    chance_row("either way", talking, all),
  ]

  groups = if people == size { "group" } else { "groups" }
  title = "{heading(district)}, {count_text(all)} possible {groups} of {size}"
  "{title}\n\n{unicode.format_table(rows, [:left, :right, :right, :left])}"
}

fn chance_row(label: Str, groups: Integer, all: Integer) -> List<Text> {
  odds = Chance { cases: groups, out_of: all }
  [label, odds.percent(), count_text(groups), odds.fraction()]
}

fn heading(district: District) -> Text {
  "{printf.replace_control_chars(district.name)}: {people_text(headcount(district.population))}"
}

fn people_text(people: Int) -> Text { people.with_noun("person", "people") }

fn count_text(count: Integer) -> Text { count.decimal().with_commas() }

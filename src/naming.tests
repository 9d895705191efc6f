import random
import server/scenarios { run_command }
import ./census { header, parse, refusal }
import ./commands { printed, with_files }
import ./place { Place }
import ./population { Cohort }

// Each list has the ways to write one piece of a name. I is the capital of i in most languages, but
// in Turkish it's the capital of ı, and that of i is İ.
const pieces: List<List<Text>> = [
  ["i", "I", "ı", "İ", "I\u{307}", "i\u{307}"],
  ["í", "Í", "i\u{301}", "ı\u{301}"],
  ["e", "E"],
  ["é", "É", "e\u{301}", "E\u{301}"],
  ["z", "Z"],
  ["ż", "Ż", "z\u{307}"],
  ["ß", "ss", "SS"],
  ["σ", "ς", "Σ"],
  ["a b", "A  B", "a\u{a0}b", "a\tb", "a\u{3000}b", "a \u{200b} b"],
  ["ab", "AB"],
]

const unseen: List<Text> = [
  "",
  "",
  "\u{200b}",
  "\u{200c}",
  "\u{200e}",
  "\u{200f}",
  "\u{ad}",
  "\u{feff}",
  "\u{0}",
  "\u{1f}",
  "\u{7f}",
  "\u{9f}",
]

fn spell(edit rng: random.Rng, name: [Int]) -> Text {
  var text = " ".repeat(rng.below(2))
  for piece in name {
    text += unseen[rng.below(unseen.size)] + pieces[piece][rng.below(pieces[piece].size)]
  }

  text + " ".repeat(rng.below(2)) + unseen[rng.below(unseen.size)]
}

// Writes the same name with any case, spacing, invisible characters and way of typing an accent.
pub fn retype(edit rng: random.Rng, name: Str) -> Text {
  spaces = [" ", "  ", "\u{a0}", "\t"]
  var text = " ".repeat(rng.below(2))
  for char in name.chars {
    ways: List<Text> = [unicode.lower("{char}"), unicode.upper("{char}"), unicode.nfd("{char}")]
    text += if char == ' ' { spaces[rng.below(spaces.size)] } else { ways[rng.below(ways.size)] }
    text += unseen[rng.below(unseen.size)]
  }

  text + " ".repeat(rng.below(2))
}

// Says whether the two are taken for one name, and checks that every use of a name agrees.
fn are_one_name(a: Str, b: Str) -> Bool {
  census = parse(header + "{a},{a},1\n{b},{b},1\n")
  is_one = census.languages.size == 1
  expect (census.districts.size == 1) == is_one
  expect (census.select(["{b}"]) == census.districts) == is_one
  expect (refusal(header + "North,{a}+{b},1\n") != "accepted") == is_one
  is_one
}

test "two names are one if they read the same, and two if they don't" (seed: u32) {
  var rng = random.new(seed)
  name = List.filled_by(rng.between(1, 4), _ => rng.below(pieces.size))
  first = spell(edit rng, name)
  expect are_one_name(first, spell(edit rng, name))

  var other = copy name
  other[rng.below(name.size)] = rng.below(pieces.size)
  expect are_one_name(first, spell(edit rng, other)) == (other == name)
}

test "a name is the same in either case, in every alphabet" {
  set_time_limit(120s)
  for code in u32(0)..0x20000 {
    letter = Char.of(code) else continue
    if not unicode.is_upper(letter) and not unicode.is_lower(letter) { continue }

    name = "a{letter}a"
    for spelling in [unicode.upper(name), unicode.lower(name), unicode.nfd(name)] {
      expect are_one_name(name, spelling)
    }
  }
}

test "a language is the same in Turkish capitals, or with a mark that can't be seen"
    with scenarios {
  (first, second) = each(
    ("Kırmançça", "KIRMANÇÇA"),
    ("Zazaki", "ZAZAKİ"),
    ("Swiss German", "Swiss\u{a0}German"),
    ("Swiss German", "Swiss  German"),
    ("Hebrew", "Hebrew\u{200f}"),
  )
  input = "district,languages,people\nNorth,{first},2\nNorth,{second},2\n"
  with_files([], () => {
    expect run_command("chance - --direct", input: input) == printed("""
      North: 4 people, 6 possible groups of 2

      Can all talk     Chance  Groups  Exactly
      directly      100.0000%       6  1/1
      """)
  })
}

test "a district that's named isn't missing the rows that have it in capitals" with scenarios {
  input = "district,languages,people\nİzmir,Turkish,2\nİZMİR,Kurdish,2\n"
  with_files([], () => {
    expect run_command("chance - --direct -d İzmir", input: input) == printed("""
      İzmir: 4 people, 6 possible groups of 2

      Can all talk    Chance  Groups  Exactly
      directly      33.3333%       2  1/3
      """)
  })
}

test "each control character is white space or can't be seen, and the first spelling is kept" {
  code = each(0..0xa0)
  if 0x20 <= code < 0x7f { return }

  control = Char(u8(code))
  name = "Fre{control}nch"
  plain = if code is 9..=13 | 0x85 { "Fre nch" } else { "French" }
  census = parse(header + "\"{name}\",\"{name}\",1\n{plain},{plain},2\n")
  expect census.languages == [name]
  expect census.select([plain])
    == [Place { name, population: [Cohort { languages: [0], people: 3 }] }]
}

test "a control character doesn't make another name" with scenarios {
  input = "district,languages,people\nA,French,3\nA\u{7f},French\u{7f},2\nA,Fre\u{0}nch,1\n"
  with_files([], () => {
    expect run_command("compare -", input: input) == printed("""
      Chance that 2 residents can all talk directly or through an interpreter

      District  People   Directly  Either way
      A              6  100.0000%   100.0000%
      """)
  })
}

test "a name with nothing to see is blank" {
  blank = each(unseen) + each("", " ", "\u{a0}") + each(unseen)
  expect parse(header + "North,{blank},1\n").languages.is_empty()
  expect refusal(header + "North,French+{blank},1\n") == "line 2: a language's name is blank"
  expect refusal(header + "{blank},French,1\n") == "line 2: the district is blank"
}

test "a heading is found whatever can't be seen in it" {
  mark = each(unseen)
  expect parse("dis{mark}trict,languages{mark},{mark}people\nNorth,French,2")
    == parse(header + "North,French,2")
}

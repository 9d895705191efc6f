import random
import server/scenarios { run_command }
import ./census { header, refusal }
import ./commands { expect_refused, printed, with_files }
import ./naming { retype }

// The message for each slip.
fn total_message(line: Int, name: Str) -> Text {
  "line {line}: \"{unicode.trim(name)}\" looks like a total, so leave the row out"
}

fn placeholder_message(line: Int, name: Str) -> Text {
  "line {line}: \"{unicode.trim(name)}\" isn't a language, and an empty cell is for people who"
    + " speak none"
}

fn joined_message(line: Int, name: Str) -> Text {
  "line {line}: \"{unicode.trim(name)}\" looks like several languages, so join them with +"
}

fn brackets_message(line: Int, name: Str) -> Text {
  "line {line}: \"{unicode.trim(name)}\" has different numbers of ( and ), so if a ; has cut the"
    + " name, write a comma in its place"
}

const header_with_note = "district,languages,people,total\n"

// The row may have no people, and may list the language beside others. Its note is never read.
fn draw_row(edit rng: random.Rng, district: Str, language: Str) -> Text {
  var languages = List.filled_by(rng.below(3), at => "Tongue {at}")
  languages.insert(rng.below(languages.size + 1), language)
  cell = languages.join(["+", ";"][rng.below(2)])
  note = ["", "Total", "None", "Tongue 0/Tongue 1"][rng.below(4)]
  "\"{district}\",\"{cell}\",{rng.below(2)},{note}"
}

// Returns a census that has such a row somewhere among ordinary ones, and the row's line.
fn draw_census(edit rng: random.Rng, district: Str, language: Str) -> (Text, Int) {
  var rows = List.filled_by(rng.below(4), _ => draw_row(edit rng, "North", "French"))
  at = rng.below(rows.size + 1)
  rows.insert(at, draw_row(edit rng, district, language))
  (header_with_note + rows.join("\n"), at + 2)
}

// Totals

test "a row of totals isn't counted as more people" with scenarios {
  expect_refused(
    "North,French,6\nSouth,German,4\nGrand Total,,10\n",
    "North",
    total_message(4, "Grand Total"),
  )
  expect_refused(
    "North,French,6\nSouth,TOTAL:,4\nSouth,German,4\n",
    "North",
    total_message(3, "TOTAL:"),
  )
}

const words_for_totals: List<Text> = ["total", "totals", "subtotal"]

// An accent or a vowel sign is part of its letter.
const words_like_totals: List<Text> = [
  "Lakeside",
  "Totonac",
  "Totalán",
  "Sototal",
  "subtotals",
  "totaltotal",
  "tötal",
  "totaĺ",
  "totalś",
  "étotal",
  "ệtotal",
  "语total",
  "totalя",
  "काtotal",
]

// None of these is a letter, even with an accent on it.
const gaps: List<Text> = [" ", "-", ":", "_", "(", ", ", "/", "2", "’", "—", "≠", "-\u{301}"]

test "each word for a total is refused by itself, and no word that's only like one" {
  row = each("North,NAME,1", "NAME,French,1")
  for word in words_for_totals + words_like_totals {
    expect (refusal(header + row.replace("NAME", word)) != "accepted") == words_for_totals.has(word)
  }
}

test "a name is refused just if one of its words is a word for a total" (seed: u32) {
  var rng = random.new(seed), words = rng.sample(words_like_totals, rng.between(1, 3))
  is_total = rng.chance(0.5)
  if is_total {
    words[rng.below(words.size)] = words_for_totals[rng.below(words_for_totals.size)]
  }

  var plain = ""
  for at, word in words {
    if at > 0 or rng.chance(0.3) { plain += gaps[rng.below(gaps.size)] }
    plain += word
  }

  if rng.chance(0.3) { plain += gaps[rng.below(gaps.size)] }

  name = retype(edit rng, plain)
  for is_language in [false, true] {
    (text, line) = if is_language {
      draw_census(edit rng, "South", name)
    } else {
      draw_census(edit rng, name, "Zulu")
    }

    expect refusal(text)
      == if is_total {
        total_message(line, name)
      } else if is_language and plain.has('(') {
        brackets_message(line, name)
      } else {
        "accepted"
      }
  }
}

// Names that aren't languages

test "people listed under None don't share a language" with scenarios {
  expect_refused("A,French,6\nA,None,4\n", "A", placeholder_message(3, "None"))
  expect_refused(
    "A,French,6\nA,German,4\nA,French+not  STATED,0\n",
    "A",
    placeholder_message(4, "not  STATED"),
  )
}

test "a control character doesn't make None a language" with scenarios {
  expect_refused("A,French,3\nA,None\u{7f},3\n", "A", placeholder_message(3, "None\\x7f"))
}

const non_languages: List<Text> = ["None", "Not stated", "Unknown", "Other", "N/A", "NA"]

test "a language is refused just if its whole name says that it isn't one" (seed: u32) {
  var rng = random.new(seed)
  for word in non_languages {
    name = retype(edit rng, word)
    (text, line) = draw_census(edit rng, "South", name)
    expect refusal(text) == placeholder_message(line, name)

    // A district may have the name, and a language may have one that's like it.
    for other in ["{word} (Mosuo)", "Lower {word}", "{word}s", "{word}\u{301}", "Zulu/{word}"] {
      expect refusal(draw_census(edit rng, name, retype(edit rng, other)).0) == "accepted"
    }
  }
}

// Two languages written as one

test "two languages with a comma or a slash between them aren't read as a third" with scenarios {
  expect_refused(
    "A,\"French, German\",4\nA,French,3\nA,German,3\n",
    "A",
    joined_message(2, "French, German"),
  )
  expect_refused(
    "A,French,5\nB,Italian+german/FRENCH,2\nC,German,0\n",
    "A",
    joined_message(3, "german/FRENCH"),
  )
}

test "a name with , or / is refused just if each piece is a language in the file" (seed: u32) {
  var rng = random.new(seed)
  names: List<Text> = ["Français", "Swiss German", "Zazaki", "Zulu"]
  listed = rng.sample(names, rng.between(1, 4))

  // A piece may be repeated or blank, or be in the file only as a district or in a longer name.
  parts = List.filled_by(rng.between(2, 3), _ => rng.choice(names + [""]) else panic("has names"))
  var joined = copy parts[0]
  for part in parts[1..] { joined += [",", "/", ", ", " / "][rng.below(4)] + part }

  // Each row has its language, and whether that's the joined name.
  var rows = listed.map(name => (name, false)) + names.map(name => ("Old {name}", false))
  for _ in 0..rng.between(1, 3) { rows.push((joined, true)) }
  rng.shuffle(edit rows)

  var text: Text = header_with_note, message: Text? = none
  for at, (plain, is_joined) in rows {
    name = retype(edit rng, plain)
    text += draw_row(edit rng, names[rng.below(names.size)], name) + "\n"
    if is_joined and message is none { message = joined_message(at + 2, name) }
  }

  expect refusal(text) == if parts.all(part => listed.has(part)) { message } else { "accepted" }
}

test "a name is cut at every comma and slash, and its line is where its row begins" {
  expect refusal(header + "A,\"Min, Eastern/Zulu\",1\nA,\"Min, Eastern+Zulu\",1\n") == "accepted"
  expect refusal(header + "\"Upper\nNorth\",Fon+Zulu,1\n\n\"Upper\nNorth\",Fon/Zulu,1\n")
    == "line 5: \"Fon/Zulu\" looks like several languages, so join them with +"
}

// Names that are cut

test "a name that's cut at its ; doesn't give people a language to share" with scenarios {
  expect_refused(
    "A,Chinese (Mandarin; other dialects),3\nA,Arabic (Egyptian; other dialects),3\n",
    "A",
    brackets_message(2, "Chinese (Mandarin"),
  )
}

test "a comma doesn't cut a name, and a district's brackets aren't checked" with scenarios {
  input = """
    district,languages,people
    A (north,"Chinese (Mandarin, other dialects)",3
    A (north,"Arabic (Egyptian, other dialects)",2
    A (north,"Arabic (Egyptian, other dialects); Na (Mosuo)",1
    """
  with_files([], () => {
    expect run_command("compare -", input: input) == printed("""
      Chance that 2 residents can all talk directly or through an interpreter

      District  People  Directly  Either way
      A (north       6  40.0000%    40.0000%
      """)
  })
}

test "a language is refused just if it has more of one round bracket than the other" (seed: u32) {
  var rng = random.new(seed), names = List<Text>(), first_unequal: Text? = none
  for word in rng.sample(["Min", "Fon", "Zulu"], rng.between(1, 3)) {
    opening = rng.below(3)
    closing = if rng.chance(0.6) { opening } else { rng.below(3) }
    var parts: List<Text> = ["{word}", ", other", ["", "[", "]", "（"][rng.below(4)]]
    parts.grow_by(opening, "(")
    parts.grow_by(closing, ")")
    rng.shuffle(edit parts)
    name = retype(edit rng, parts.join(""))
    if opening != closing and first_unequal is none { first_unequal = name }
    names.push(name)
  }

  (text, line) = draw_census(edit rng, "South (", names.join(["+", ";"][rng.below(2)]))
  expect refusal(text) == (first_unequal.map(name => brackets_message(line, name)) else "accepted")
}

// Names that are only like a slip

test "names that are only like a slip are accepted, and other columns are ignored" with scenarios {
  like_totals = """
    district,languages,people,total
    Totalán,Spanish,3,Total
    Totalán,Totonac,1,None
    Other,Spanish,2,
    Other,Na (Mosuo)+Spanish,1,
    """
  like_lists = """
    district,languages,people
    A,"Arabic, Moroccan",5
    A,Arabic,3
    A,Filipino/Tagalog,2
    """
  with_files([], () => {
    expect run_command("compare -", input: like_totals) == printed("""
      Chance that 2 residents can all talk directly or through an interpreter

      District              People   Directly  Either way
      Other                      3  100.0000%   100.0000%
      Totalán                    4   50.0000%    50.0000%
      2 districts combined       7   71.4286%    71.4286%
      """)
    expect run_command("reach -", input: like_lists) == printed("""
      A: 10 people

      Languages  Reached      Share  Best set
              1        5   50.0000%  Arabic, Moroccan
              2        8   80.0000%  Arabic + Arabic, Moroccan
              3       10  100.0000%  Arabic + Arabic, Moroccan + Filipino/Tagalog
      """)
  })
}

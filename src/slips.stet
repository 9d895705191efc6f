// Recognizes names that would give a believable, wrong answer if they were counted. A `key` is a
// name's `name_key`.
import unicode
import ./naming { name_key }

const total_words: List<Text> = ["total", "totals", "subtotal"]

pub fn looks_like_total(key: Str) -> Bool { words(key).any(word => total_words.has(word)) }

// Returns the runs of letters, some of which may be empty. A key has its accents apart, so a mark
// goes with the character before it, and "étotal" is one word.
fn words(key: Str) -> List<Str> {
  runs = unicode.split_where(key, char => not unicode.is_letter(char) and not is_mark(char))
  runs.map(run => unicode.split_prefix_where(run, is_mark).1)
}

fn is_mark(char: Char) -> Bool {
  unicode.category(char) is :nonspacing_mark | :spacing_mark | :enclosing_mark
}

const placeholders: List<Text> = ["none", "not stated", "unknown", "other", "n/a", "na"]

// Says whether the name stands where a language would, but isn't one.
pub fn is_placeholder(key: Str) -> Bool { placeholders.has(key) }

// Each half of "Chinese (Mandarin; other dialects)" does, once it's been cut at the ;.
pub fn has_unequal_brackets(name: Str) -> Bool { name.count("(") != name.count(")") }

const list_separators = ascii_set(",/")

pub spec fn joins_languages(name: Text, languages: [Text]) -> Bool {
  pieces = name.split_in(list_separators)
  pieces.size >= 2 and every piece in pieces {
    any language in languages { name_key(language) == name_key(piece) }
  }
}

// Returns one of a census's languages whose name is only a list of others. Real names have commas
// and slashes too, as "Arabic, Moroccan" does, so every piece has to be among the languages.
pub fn joined_name(languages: [Text]) -> Text? {
  claim (result is not none) == any name in languages { joins_languages(name, languages) }
  claim if result is some(name) { languages.has(name) and joins_languages(name, languages) }

  known = Set.of(languages.map(name => name_key(name)))
  languages.first_where(name => {
    pieces = name.split_in(list_separators)
    pieces.size >= 2 and pieces.all(piece => known.has(name_key(piece)))
  })
}

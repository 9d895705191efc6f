// Recognizes names that would give a believable, wrong answer if they were counted. A `key` is a
// name's `name_key`.
import unicode

const total_words: List<Text> = ["total", "totals", "subtotal"]

pub fn looks_like_total(key: Str) -> Bool { words(key).any(word => total_words.has(word)) }

// Returns the runs of letters, some of which may be empty. A key has its accents apart, so a mark
// goes with the character before it, and "étotal" is one word.
fn words(key: Str) -> List<Str> {
  runs = unicode.split_where(key, char => not unicode.is_letter(char) and not is_mark(char))
  runs.map(run => unicode.split_prefix_where(run, is_mark).1)
}

fn is_mark(char: Char) -> Bool {
  unicode.category(char) is :nonspacing_mark | :spacing_mark | :enclosing_mark
}

const placeholders: List<Text> = ["none", "not stated", "unknown", "other", "n/a", "na"]

// Says whether the name stands where a language would, but isn't one.
pub fn is_placeholder(key: Str) -> Bool { placeholders.has(key) }

// Decides when two names of a district, a region, a language or a column are the same.
import unicode

// Two names are the same if they have the same key. That leaves out their case, their spacing, how
// an accent was typed, and characters that can't be seen. A blank name's key is empty.
pub fn name_key(name: Str) -> Text {
  var visible = ""
  for char in name.chars {
    if not is_unseen(char) { visible.push_char(char) }
  }

  folded = unicode.nfd(unicode.name_key(unicode.words(visible).join(" ")))

  // I is the capital of i, but in Turkish it's that of ı, and İ is that of i. A name doesn't say
  // which rule it follows, so all four are one letter.
  folded.replace("ı", "i").replace("i\u{307}", "i")
}

// A control character that's white space, such as a tab, makes a gap that can be seen.
fn is_unseen(char: Char) -> Bool {
  unicode.is_default_ignorable(char) or (unicode.category(char) == :control and not char.is_space())
}

pub fn is_blank(name: Str) -> Bool { name_key(name).is_empty() }

pub spec fn same_name(a: Text, b: Text) -> Bool { name_key(a) == name_key(b) }

pub spec fn mentions(names: [Text], wanted: Text) -> Bool {
  any name in names { same_name(name, wanted) }
}

pub spec fn has_no_repeats(names: [Text]) -> Bool {
  every later in 0..names.size {
    every earlier in 0..later { not same_name(names[earlier], names[later]) }
  }
}

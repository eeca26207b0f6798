// Which names are accepted, and which count as the same.
import calls
import text_search
import unicode

pub fn check_legible(name: Str) {
  if not is_legible(name) {
    fail calls.invalid(
      "Enter a name with a letter or digit, and no line breaks or hidden controls.",
      field: "name",
    )
  }
}

// This isn't a `where` on UserName, since names that were saved without it still have to open.
pub fn is_legible(name: Str) -> Bool {
  var has_visible = false
  for c in name.chars {
    if is_control(c) { return false }
    if (unicode.is_letter(c) or unicode.is_digit(c)) and not is_invisible(c) { has_visible = true }
  }

  has_visible
}

// The first range has Unicode's two line breaks, and then its direction embeddings and overrides.
// The second has its isolates.
fn is_control(c: Char) -> Bool {
  unicode.category(c) is :control or c is '\u{2028}'..='\u{202e}' | '\u{2066}'..='\u{2069}'
}

// Unicode doesn't call the two blank hieroglyphs ignorable, but they're letters that show nothing.
fn is_invisible(c: Char) -> Bool {
  unicode.is_default_ignorable(c) or c is '\u{13441}' | '\u{13442}'
}

// A card from the desk has no account, so only its name says whose it is. Names have the same key
// if they differ only in case, spacing, punctuation, what can't be seen, or the accents on Latin
// and Greek letters.
pub fn key_of(name: Str) -> Text {
  var letters = ""
  for c in name.chars {
    if unicode.is_word_char(c) and not unicode.is_default_ignorable(c) { letters.push_char(c) }
  }

  folded = unicode.name_key(letters)
  if folded.is_ascii() { return folded }

  // Armenian's և is ԵՒ in capitals by Unicode's rules, and ԵՎ by Armenia's.
  plain_letters(folded).replace("եւ", "եվ")
}

// A mark belongs to the letter before it, and in other scripts it may be a vowel.
fn plain_letters(folded: Str) -> Text {
  var plain = "", script = unicode.Script.common
  for c in unicode.nfd(folded).chars {
    if c is 'ʼ' | 'ʻ' { continue }  // Unicode calls these two apostrophes letters.
    if unicode.mark_category(c) is none {
      script = unicode.script(c)
    } else if script is :latin | :greek {
      continue
    }

    // No normal form takes apart a letter such as ł or ø, or gives ı its dot.
    if script is :latin { plain.add(text_search.fold("{c}")) } else { plain.push_char(c) }
  }

  plain
}

test "a name has one key, however it's typed" {
  typed =
    each(" ZOË  O’NEIL ", "Zoe\u{308}\u{a0}O'Neil", "Zoë O-Neil.", "Zoë O'Neil\u{200b}\u{3164}")
  expect key_of(typed) == key_of("Zoë O'Neil")
}

test "an initial, a number or another letter tells two names apart" {
  (one, other) =
    each(("Ann Lee", "Ann J. Lee"), ("Ann Lee", "Ann Lee 2"), ("李安", "李明"), ("राम", "रमा"))
  expect key_of(one) != key_of(other)
}

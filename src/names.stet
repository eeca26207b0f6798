// A card from the desk has no account, so only its name says whose it is.
import unicode

// Names have the same key if they differ only in case, spacing, punctuation or what can't be seen.
pub fn key_of(name: Str) -> Text {
  var letters = ""
  for c in name.chars {
    if unicode.is_word_char(c) and not unicode.is_default_ignorable(c) { letters.push_char(c) }
  }

  unicode.name_key(letters)
}

test "a name has one key, however it's typed" {
  typed =
    each(" ZOË  O’NEIL ", "Zoe\u{308}\u{a0}O'Neil", "Zoë O-Neil.", "Zoë O'Neil\u{200b}\u{3164}")
  expect key_of(typed) == key_of("Zoë O'Neil")
}

test "an initial, a number or another letter tells two names apart" {
  (one, other) =
    each(("Ann Lee", "Ann J. Lee"), ("Ann Lee", "Ann Lee 2"), ("李安", "李明"), ("राम", "रमा"))
  expect key_of(one) != key_of(other)
}

import server/scenarios { anonymous }
import ./account { joined_as }
import ./chamber { Chamber, refusal }
import ./main { play }
import ./people
import ./registration
import ./rows { UserName }

// Returns what's said to someone who gives this name on joining, in an invitation and at the desk.
fn answers(name: UserName) -> List<Text> {
  chamber = Chamber()
  [
    refusal(anonymous(), Server.account.join(name, "ann@example.com", "a-password", none)),
    refusal(chamber.clerk, Server.people.invite(name, "bo@example.com", :resident)),
    refusal(
      chamber.clerk,
      Server.registration.register_at_desk(chamber.id, name, :oppose, "2 Desk Row"),
    ),
  ]
}

test "a blank or disguised name is refused on joining, in an invitation and at the desk"
    with scenarios {
  play(() => {
    name: UserName = each("\u{3164}", "...", "\u{202e}eeL nnA", "Ann\nLee")
    told = "Enter a name with a letter or digit, and no line breaks or hidden controls."
    expect answers(name) == [told, told, told]
  })
}

test "a name in any script is accepted" with scenarios {
  play(() => {
    name: UserName = each("Zoë O’Neil", "李安", "علی\u{200c}رضا")
    expect answers(name) == ["", "", ""]
  })
}

test "no control character or change of direction can hide anywhere in a name" {
  ranges = [(0, 0x1f), (0x7f, 0x9f), (0x2028, 0x2029), (0x202a, 0x202e), (0x2066, 0x2069)]
  for (first, last) in ranges {
    for code in first..=last {
      c = Char.of(code) else panic("that's a character")
      expect not is_legible("{c}Ann") and not is_legible("A{c}nn") and not is_legible("Ann{c}")
    }
  }
}

test "fillers, marks and signs aren't a name alone, but don't spoil one" {
  filler = each(
    "\u{115f}\u{1160}",
    "\u{ffa0}",
    "\u{13441}",
    "\u{13442}",
    "\u{2800}",
    "\u{200b}",
    "\u{200d}",
    "\u{200f}",
    "\u{301}",
    "\u{202f}",
    "- _",
    "🙂",
  )

  expect not is_legible(filler)
  for letter in ["A", "7", "٧", "र", "한", "ש", "𠮷"] { expect is_legible("{filler}{letter}") }
}

// ## Which names are the same

fn desk_refusal(chamber: Chamber, name: UserName) -> Text {
  refusal(
    chamber.clerk,
    Server.registration.register_at_desk(chamber.id, name, :oppose, "2 Desk Row"),
  )
}

test "someone who was heard on a card in Turkish capitals can't register again" with scenarios {
  play(() => {
    (chamber, other) = (Chamber(), Chamber())
    _ = chamber.at_desk("AYŞE YILMAZ", :support)
    chamber.open()
    chamber.hear_next()
    ayse = joined_as("Ayşe Yılmaz", mailbox: "ayse")
    expect refusal(ayse, Server.registration.register(chamber.id, :support, "1 Elm Street"))
      == "Someone with your name has registered at the desk. If that wasn't you, see a clerk."
    expect refusal(ayse, Server.registration.register(other.id, :support, "1 Elm Street")) == ""
    expect other.order() == ["Ayşe Yılmaz"] and chamber.rows()[0].name == "AYŞE YILMAZ"
  })
}

test "the desk knows a name in other capitals, or with other accents or apostrophes"
    with scenarios {
  play(() => {
    pairs: [(UserName, UserName)] = [
      ("Ali Demir", "ALİ DEMİR"),
      ("İpek Kaya", "ipek kaya"),
      ("José Núñez", "JOSE NUNEZ"),
      ("Νίκος", "ΝΙΚΟΣ"),
      ("O'Neil", "OʼNeil"),
      ("Kaʻiulani", "Ka'iulani"),
      ("Łukasz Sørensen", "LUKASZ SORENSEN"),
      ("Đặng Strauß", "DANG STRAUSS"),
      ("Արևիկ", "ԱՐԵՎԻԿ"),
    ]

    (chamber, is_reversed) = (Chamber(), each(false, true))
    for (one, other) in pairs {
      expect desk_refusal(chamber, if is_reversed { other } else { one }) == ""
      expect desk_refusal(chamber, if is_reversed { one } else { other })
        .starts_with("That name is on the list.")
    }
  })
}

test "the desk tells names apart by an initial, a letter or a vowel sign" with scenarios {
  play(() => {
    chamber = Chamber()
    typed: [UserName] = ["Ann Lee", "Ann J. Lee", "李安", "李明", "राम", "रम", "Андрей", "Андреи"]
    for name in typed { expect desk_refusal(chamber, name) == "" }
  })
}

// The proved rule on cards from the desk is only as good as `key_of`, so these try that on every
// letter and mark that Unicode has.
fn characters(is_wanted: fn(Char) -> Bool) -> List<Char> {
  var found = List<Char>()
  for code in 0..=0x10ffff {
    if Char.of(code) is some(c) and is_wanted(c) { found.push(c) }
  }

  found
}

fn has_accents(c: Char) -> Bool {
  unicode.is_letter(c) and unicode.script(c) is :latin | :greek
}

test "no letter's case counts, by Unicode's rules or by Turkish ones" {
  for c in characters(it => unicode.is_upper(it) or unicode.is_lower(it)) {
    name: Text = "{c}i{c}ı{c}"
    in_turkish = unicode.upper(name.replace("i", "İ"))
    for typed in [unicode.upper(name), unicode.lower(name), in_turkish] {
      expect key_of(typed) == key_of(name)
    }
  }
}

test "no accent on a Latin or Greek letter counts, whether it's typed with it or after it" {
  // A Greek iota under a letter is no accent, since in capitals it's a letter of its own.
  accents = characters(it => it is '\u{300}'..='\u{36f}' and it != '\u{345}')
  for c in characters(has_accents) {
    var bare = ""
    for part in unicode.nfd("{c}").chars {
      if not accents.has(part) { bare.push_char(part) }
    }

    expect key_of("{c}") == key_of(bare)
  }

  for accent in accents {
    expect key_of("A{accent}nn{accent} Ν{accent}ικο{accent}ς") == key_of("Ann Νικος")
  }
}

test "which apostrophe is typed never counts" (before: Text, after: Text) {
  for apostrophe in ['’', 'ʼ', 'ʻ'] {
    expect key_of("{before}{apostrophe}{after}") == key_of("{before}'{after}")
  }
}

test "every other script's marks still count, even after a Latin name" {
  for mark in characters(it => unicode.mark_category(it) is not none) {
    if unicode.is_default_ignorable(mark) { continue }
    for letter in ["र", "ก", "ب", "ש", "и", "か"] {
      expect key_of("Ann {letter}{mark}") != key_of("Ann {letter}")
    }
  }
}

test "the plain letters of the Latin and Greek alphabets all stay apart" {
  var keys = Set<Text>()
  for c in "abcdefghijklmnopqrstuvwxyzαβγδεζηθικλμνξοπρστυφχψω".chars {
    expect keys.add(key_of("{c}"))
  }
}

import unicode
import ./excerpt { excerpt_of }

test "case makes no difference, but an accent does" {
  for (typed, text) in [("éCOLE", "École"), ("ΟΔΟΣ", "οδος"), ("οσ", "ΟΔΟΣ"), ("ВОДА", "вода")] {
    expect excerpt_of(typed, text) == text
  }

  for (typed, text) in [("ecole", "École"), ("école", "Ecole"), ("ss", "ß"), ("i", "İı")] {
    expect excerpt_of(typed, text) is none
  }
}

test "an accent counts the same, whether it's part of its letter or a mark after it" {
  (typed, text) = (each("CAFÉ", "CAFE\u{301}"), each("café", "cafe\u{301}"))
  expect excerpt_of(typed, text) == text
  expect excerpt_of("cafe", text) is none
  expect excerpt_of("cafe", "{text}, and twenty more, a cafe") == " and twenty more, a cafe"

  // Yoruba's ẹ́ has no character of its own.
  expect excerpt_of("ilẹ", "ilẹ\u{301}") is none
  expect excerpt_of("ILẸ\u{301}", "ilẹ\u{301}") == "ilẹ\u{301}"
}

test "white space is dropped only at a phrase's ends" {
  expect excerpt_of("\t a b\u{a0}", "a b") == "a b"
  expect excerpt_of("a  b", "a b") is none
}

test "no word finds a part of what Unicode can store as one character" {
  for (typed, text) in [
    ("하", "한"),
    ("ᅡ", "하"),
    ("কে", "কো"),
    ("α", "ᾳ"),
    ("\u{301}", "é"),
    ("=", "≠"),
  ] {
    for stored in [unicode.nfc(text), unicode.nfd(text)] {
      expect excerpt_of(typed, stored) is none and excerpt_of(text, stored) == stored
    }
  }
}

test "a vowel sign or a virama may follow a word, but not with an accent behind it" {
  for (typed, text) in [("क", "क्ष"), ("ज़", "ज़्यादा"), ("ক", "কো"), ("ก", "กุ"), ("ب", "بَ")] {
    expect excerpt_of(typed, text) == text
  }

  expect excerpt_of("\u{627}", "\u{627}\u{64e}\u{654}") is none
}

test "each character is found by its other cases" {
  for pair in unicode.case_pairs().chunks(2) {
    if pair.has(0x345) { continue }  // The iota subscript is an accent.

    [typed, text] = pair.map(code => "{Char.of(u32(code)) else panic("it's a letter")}") else {
      panic("it's a pair")
    }

    expect excerpt_of(typed, text) == text
  }
}

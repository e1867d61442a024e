import unicode

test "an excerpt is the first match, with up to 20 characters on each side" {
  words = "Before the well came I walked four hours. Now the pump is beside our school, and the pump never fails."
  expect Phrase("pump").excerpt(words) == "four hours. Now the pump is beside our schoo"
  expect Phrase("BEFORE").excerpt(words) == "Before the well came I wal"
  expect Phrase("fails").excerpt(words) == " and the pump never fails."
  expect Phrase("hours four").excerpt(words) is none
  expect Phrase("pump").excerpt("pum") is none and Phrase("pump").excerpt("") is none
}

test "an excerpt counts characters, even those whose other case has another size" {
  side = each("é", "🌍", "İ", "ẞ", "Ⱥ", "\u{212a}")
  expect Phrase("pump").excerpt("{side.repeat(25)}PUMP{side.repeat(25)}")
    == "{side.repeat(20)}PUMP{side.repeat(20)}"
}

test "case makes no difference, but an accent does" {
  for (typed, text) in [("éCOLE", "École"), ("ΟΔΟΣ", "οδος"), ("οσ", "ΟΔΟΣ"), ("ВОДА", "вода")] {
    expect Phrase(typed).excerpt(text) == text
  }

  for (typed, text) in [("ecole", "École"), ("école", "Ecole"), ("ss", "ß"), ("i", "İı")] {
    expect Phrase(typed).excerpt(text) is none
  }
}

test "an accent counts the same, whether it's part of its letter or a mark after it" {
  (typed, text) = (each("CAFÉ", "CAFE\u{301}"), each("café", "cafe\u{301}"))
  expect Phrase(typed).excerpt(text) == text
  expect Phrase("cafe").excerpt(text) is none
  expect Phrase("cafe").excerpt("{text}, and twenty more, a cafe") == " and twenty more, a cafe"

  // Yoruba's ẹ́ has no character of its own.
  expect Phrase("ilẹ").excerpt("ilẹ\u{301}") is none
  expect Phrase("ILẸ\u{301}").excerpt("ilẹ\u{301}") == "ilẹ\u{301}"
}

test "white space is dropped only at a phrase's ends" {
  expect Phrase("\t a b\u{a0}").excerpt("a b") == "a b"
  expect Phrase("a  b").excerpt("a b") is none
}

test "no word finds a part of what Unicode can store as one character" {
  for (typed, text) in [
    ("하", "한"),
    ("ᅡ", "하"),
    ("কে", "কো"),
    ("α", "ᾳ"),
    ("\u{301}", "é"),
    ("=", "≠"),
  ] {
    for stored in [unicode.nfc(text), unicode.nfd(text)] {
      expect Phrase(typed).excerpt(stored) is none and Phrase(text).excerpt(stored) == stored
    }
  }
}

test "a vowel sign or a virama may follow a word, but not with an accent behind it" {
  for (typed, text) in [("क", "क्ष"), ("ज़", "ज़्यादा"), ("ক", "কো"), ("ก", "กุ"), ("ب", "بَ")] {
    expect Phrase(typed).excerpt(text) == text
  }

  expect Phrase("\u{627}").excerpt("\u{627}\u{64e}\u{654}") is none
}

test "an excerpt's sides are counted as they were entered, and it has all of its word" {
  side = each("ệ", "e\u{323}\u{302}", "한").repeat(25).char_list()
  expect Phrase("viê\u{323}t").excerpt("{Text.from_chars(side)}Việt{Text.from_chars(side)}")
    == "{Text.from_chars(side.last_items(20))}Việt{Text.from_chars(side.first_items(20))}"

  // The fatha comes first in Unicode's order, though it was entered last.
  far_apart = "\u{628}{"\u{651}".repeat(30)}\u{64e}"
  expect Phrase("\u{628}\u{64e}").excerpt(far_apart) == far_apart
}

test "each character is found by its other cases" {
  for pair in unicode.case_pairs().chunks(2) {
    if pair.has(0x345) { continue }  // The iota subscript is an accent.

    [typed, text] = pair.map(code => "{Char.of(u32(code)) else panic("it's a letter")}") else {
      panic("it's a pair")
    }

    expect Phrase(typed).excerpt(text) == text
  }
}

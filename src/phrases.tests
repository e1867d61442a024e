test "an excerpt is the first match, with up to 20 characters on each side" {
  words = "Before the well came I walked four hours. Now the pump is beside our school, and the pump never fails."
  expect Phrase("pump").excerpt(words) == "four hours. Now the pump is beside our schoo"
  expect Phrase("BEFORE").excerpt(words) == "Before the well came I wal"
  expect Phrase("fails").excerpt(words) == " and the pump never fails."
  expect Phrase("hours four").excerpt(words) is none
  expect Phrase("pump").excerpt("pum") is none and Phrase("pump").excerpt("") is none
}

test "an excerpt counts characters, even those whose other case has another size" {
  side = each("é", "🌍", "İ", "ẞ", "Ⱥ", "\u{212a}")
  expect Phrase("pump").excerpt("{side.repeat(25)}PUMP{side.repeat(25)}")
    == "{side.repeat(20)}PUMP{side.repeat(20)}"
}

test "case makes no difference, but an accent does" {
  for (typed, text) in [("éCOLE", "École"), ("ΟΔΟΣ", "οδος"), ("οσ", "ΟΔΟΣ"), ("ВОДА", "вода")] {
    expect Phrase(typed).excerpt(text) == text
  }

  for (typed, text) in [("ecole", "École"), ("école", "Ecole"), ("ss", "ß"), ("i", "İı")] {
    expect Phrase(typed).excerpt(text) is none
  }
}

test "an accent counts the same, whether it's part of its letter or a mark after it" {
  (typed, text) = (each("CAFÉ", "CAFE\u{301}"), each("café", "cafe\u{301}"))
  expect Phrase(typed).excerpt(text) == text
  expect Phrase("cafe").excerpt(text) is none
  expect Phrase("cafe").excerpt("{text}, and twenty more, a cafe") == " and twenty more, a cafe"

  // Yoruba's ẹ́ has no character of its own.
  expect Phrase("ilẹ").excerpt("ilẹ\u{301}") is none
  expect Phrase("ILẸ\u{301}").excerpt("ilẹ\u{301}") == "ilẹ\u{301}"
}

test "white space is dropped only at a phrase's ends" {
  expect Phrase("\t a b\u{a0}").excerpt("a b") == "a b"
  expect Phrase("a  b").excerpt("a b") is none
}

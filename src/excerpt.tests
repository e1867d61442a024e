pub fn excerpt_of(typed: Str, text: Str) -> Text? { cut(text, Phrase(typed)) }

test "an excerpt is the first match, with up to 20 characters on each side" {
  words = "Before the well came I walked four hours. Now the pump is beside our school, and the pump never fails."
  expect excerpt_of("pump", words) == "four hours. Now the pump is beside our schoo"
  expect excerpt_of("BEFORE", words) == "Before the well came I wal"
  expect excerpt_of("fails", words) == " and the pump never fails."
  expect excerpt_of("hours four", words) is none
  expect excerpt_of("pump", "pum") is none and excerpt_of("pump", "") is none
}

test "an excerpt counts characters, even those whose other case has another size" {
  side = each("é", "🌍", "İ", "ẞ", "Ⱥ", "\u{212a}")
  expect excerpt_of("pump", "{side.repeat(25)}PUMP{side.repeat(25)}")
    == "{side.repeat(20)}PUMP{side.repeat(20)}"
}

test "an excerpt's sides are counted as they were entered, and it has all of its word" {
  side = each("ệ", "e\u{323}\u{302}", "한").repeat(25).char_list()
  expect excerpt_of("viê\u{323}t", "{Text.from_chars(side)}Việt{Text.from_chars(side)}")
    == "{Text.from_chars(side.last_items(20))}Việt{Text.from_chars(side.first_items(20))}"

  // The fatha comes first in Unicode's order, though it was entered last.
  far_apart = "\u{628}{"\u{651}".repeat(30)}\u{64e}"
  expect excerpt_of("\u{628}\u{64e}", far_apart) == far_apart
}

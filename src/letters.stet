// What a letter is. This spells a text in one way, whatever its case and however its accents are
// stored, and knows where one letter ends and the next begins.
import unicode

// Each accent is apart from its letter, in Unicode's order, and each letter is in one case.
pub fn spelled(text: Str) -> List<Char> { unicode.nfd(text).char_list().map(folded) }

// Greek's iota subscript is an accent, which Unicode's folding would turn into a letter.
const iota_subscript: Char = '\u{345}'

fn folded(c: Char) -> Char {
  if c == iota_subscript { c } else { unicode.fold_char(c) }
}

// A match can't begin or end at this place in a spelled text, since it would take part of a letter.
pub fn splits_letter(text: [Char], at: Size) -> Bool {
  claim if 0 < at < text.size and 0x300 <= Int(text[at]) <= 0x36f { result }

  if at == 0 or at >= text.size { return false }
  for mark in text[at..] {
    if is_accent(mark) { return true }
    if not signs.has(mark) { break }
  }

  joined_pairs.has((text[at - 1], text[at]))
}

// These marks make a different letter of the one before them.
pub const accents: List<(Char, Char)> = [
  ('\u{300}', '\u{36f}'),  // The first four are for any script.
  ('\u{1ab0}', '\u{1aff}'),
  ('\u{1dc0}', '\u{1dff}'),
  ('\u{fe20}', '\u{fe2f}'),
  ('\u{5bc}', '\u{5bc}'),  // Hebrew's dagesh, rafe, and shin and sin dots
  ('\u{5bf}', '\u{5bf}'),
  ('\u{5c1}', '\u{5c2}'),
  ('\u{653}', '\u{655}'),  // Arabic's madda and hamza
  ('\u{93c}', '\u{93c}'),  // India's nuktas
  ('\u{9bc}', '\u{9bc}'),
  ('\u{a3c}', '\u{a3c}'),
  ('\u{abc}', '\u{abc}'),
  ('\u{b3c}', '\u{b3c}'),
  ('\u{c3c}', '\u{c3c}'),
  ('\u{cbc}', '\u{cbc}'),
  ('\u{110ba}', '\u{110ba}'),
  ('\u{3099}', '\u{309a}'),  // Japanese voicing marks
]

pub fn is_accent(c: Char) -> Bool { accents.any(((first, last)) => first <= c <= last) }

// ## Tables, which are worked out from Unicode's as the program is built

fn chars_in(categories: [Str]) -> List<Char> {
  ranges = categories.flat_map(name => unicode.category_ranges(name) else panic("it's a category"))
  var found = List<Char>()
  for range in ranges.chunks(2) {
    for code in range[0]..=range[1] { found.push(Char.of(u32(code)) else panic("it's assigned")) }
  }

  found
}

// The other marks that may be stored before or after an accent, such as a virama or an Arabic vowel
// sign. NFD moves each of those ahead of an iota subscript.
pub const signs: Set<Char> = Set.of(chars_in(["M"]).filter(c => {
  not is_accent(c) and spelled("{iota_subscript}{c}") == [c, iota_subscript]
}))

// The characters that `spelled` changes.
pub const respelled: List<Char> = find_respelled()

// This is quicker than making a text of each.
fn find_respelled() -> List<Char> {
  var parts = List<Int>()
  chars_in(["L", "M", "N", "P", "S", "Z"]).filter(c => {
    parts.clear()
    unicode.push_nfd_codes(edit parts, c)
    parts[0] != Int(c) or folded(c) != c
  })
}

// Neighbors that Unicode can store in one character, such as the parts of a Korean syllable.
pub const joined_pairs: Set<(Char, Char)> = Set.of(respelled.flat_map(c => {
  parts = spelled("{c}")
  List.filled_by(parts.size - 1, at => (parts[at], parts[at + 1]))
}))

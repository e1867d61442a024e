// Spells a text in one way, whatever its case and however its accents are stored, and knows the
// ways that it may be stored.
import unicode

// Each accent is apart from its letter, in Unicode's order, and each letter is in one case.
pub fn spelled(text: Str) -> List<Char> { unicode.nfd(text).char_list().map(folded) }

// Greek's iota subscript is an accent, which Unicode's folding would turn into a letter.
const iota_subscript: Char = '\u{345}'

fn folded(c: Char) -> Char {
  if c == iota_subscript { c } else { unicode.fold_char(c) }
}

// A match can't begin or end at this place in a spelled text, since it would take part of a letter.
pub fn splits_letter(text: [Char], at: Size) -> Bool {
  claim if 0 < at < text.size and 0x300 <= Int(text[at]) <= 0x36f { result }

  if at == 0 or at >= text.size { return false }
  for mark in text[at..] {
    if is_accent(mark) { return true }
    if not signs.has(mark) { break }
  }

  joined_pairs.has((text[at - 1], text[at]))
}

// These marks make a different letter of the one before them.
const accents: List<(Char, Char)> = [
  ('\u{300}', '\u{36f}'),  // The first four are for any script.
  ('\u{1ab0}', '\u{1aff}'),
  ('\u{1dc0}', '\u{1dff}'),
  ('\u{fe20}', '\u{fe2f}'),
  ('\u{5bc}', '\u{5bc}'),  // Hebrew's dagesh, rafe, and shin and sin dots
  ('\u{5bf}', '\u{5bf}'),
  ('\u{5c1}', '\u{5c2}'),
  ('\u{653}', '\u{655}'),  // Arabic's madda and hamza
  ('\u{93c}', '\u{93c}'),  // India's nuktas
  ('\u{9bc}', '\u{9bc}'),
  ('\u{a3c}', '\u{a3c}'),
  ('\u{abc}', '\u{abc}'),
  ('\u{b3c}', '\u{b3c}'),
  ('\u{c3c}', '\u{c3c}'),
  ('\u{cbc}', '\u{cbc}'),
  ('\u{110ba}', '\u{110ba}'),
  ('\u{3099}', '\u{309a}'),  // Japanese voicing marks
]

fn is_accent(c: Char) -> Bool { accents.any(((first, last)) => first <= c <= last) }

// ## Tables, which are worked out from Unicode's as the program is built

fn chars_in(categories: [Str]) -> List<Char> {
  ranges = categories.flat_map(name => unicode.category_ranges(name) else panic("it's a category"))
  var found = List<Char>()
  for range in ranges.chunks(2) {
    for code in range[0]..=range[1] { found.push(Char.of(u32(code)) else panic("it's assigned")) }
  }

  found
}

// The other marks that may be stored before or after an accent, such as a virama or an Arabic vowel
// sign. NFD moves each of those ahead of an iota subscript.
const signs: Set<Char> = Set.of(chars_in(["M"]).filter(c => {
  not is_accent(c) and spelled("{iota_subscript}{c}") == [c, iota_subscript]
}))

const respelled: List<Char> = find_respelled()

// Returns the characters that `spelled` changes, without making a text of each.
fn find_respelled() -> List<Char> {
  var parts = List<Int>()
  chars_in(["L", "M", "N", "P", "S", "Z"]).filter(c => {
    parts.clear()
    unicode.push_nfd_codes(edit parts, c)
    parts[0] != Int(c) or folded(c) != c
  })
}

// Neighbors that Unicode can store in one character, such as the parts of a Korean syllable.
const joined_pairs: Set<(Char, Char)> = Set.of(respelled.flat_map(c => {
  parts = spelled("{c}")
  List.filled_by(parts.size - 1, at => (parts[at], parts[at + 1]))
}))

// For a character of a spelled text, the others that it may be stored in.
const holders: Map<Char, List<Char>> = find_holders()

fn find_holders() -> Map<Char, List<Char>> {
  var found = Map<Char, List<Char>>()
  for c in respelled {
    for part in spelled("{c}") { found.get_or_insert(part, []).push(c) }
  }

  found
}

// ## Patterns

// Returns a regular expression for Postgres that matches every text, as it's stored, that has this
// spelled word, and few others. It lists each way to store each letter, since what `ilike` and
// `normalize` know depends on the database's locale and version.
pub fn pattern(word: [Char]) -> Text {
  var found = "", start = 0
  for end in 1..word.size {
    if not is_mark(word[end]) and not joined_pairs.has((word[end - 1], word[end])) {
      found.add(letter_pattern(word[start..end], between: ""))
      start = end
    }
  }

  // The last letter may have more signs in the text, even among its own marks, but no more accents.
  ranges = accents.map(((first, last)) => "{escaped(first)}-{escaped(last)}").join("")
  "{found}{letter_pattern(word[start..], between: "{any_sign}*")}(?:[^{ranges}]|$)"
}

const any_sign: Text = any_of(signs.keys())

fn is_mark(c: Char) -> Bool { is_accent(c) or signs.has(c) }

// A letter is stored as a character that has its first part, and then as any that have the others.
fn letter_pattern(letter: [Char], between: Str) -> Text {
  // A word may begin with marks, which could be on any letter.
  if is_mark(letter[0]) { return "{any_of(holding(letter[0]))}.*" }

  heads = holding(letter[0]).filter(c => is_part_of(c, letter))
  ways = heads.group_by(c => without(letter, spelled("{c}"))).map((rest, alike) => {
    if rest.is_empty() { return any_of(alike) }

    tails = Set.of(Set.of(rest).keys().flat_map(holding)).keys().filter(c => is_part_of(c, rest))
    widest = tails.map(c => spelled("{c}").size).max() else panic("each part holds itself")
    "{any_of(alike)}(?:{between}{any_of(tails)})\{{rest.size.ceil_div(widest)},}"
  })

  "(?:{ways.join("|")})"
}

fn holding(part: Char) -> List<Char> { [part] + (holders.get(part) else []) }

// Apart from signs, the character has nothing that these parts don't.
fn is_part_of(c: Char, parts: [Char]) -> Bool {
  without(spelled("{c}"), parts).all(extra => signs.has(extra))
}

// Leaves out one of `parts` for each of `taken`.
fn without(parts: [Char], taken: [Char]) -> List<Char> {
  var rest = copy parts
  for c in taken {
    if rest.find(c) is some(at) { _ = rest.remove(at) }
  }

  rest
}

fn any_of(chars: [Char]) -> Text { "[{chars.map(escaped).join("")}]" }

fn escaped(c: Char) -> Text { "\\U{Int(c).hex(8)}" }

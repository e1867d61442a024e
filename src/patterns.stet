// Builds the regular expression by which Postgres narrows a search for a word or a name.
//
// It has to match every text, as it's stored, in which phrases.stet would find the word. It may
// match a few others, since each text is looked at again. It lists each way to store each letter,
// because what `ilike` and `normalize` know depends on the database's locale and version.
import ./letters { accents, is_accent, joined_pairs, respelled, signs, spelled }

// `word` is as `spelled` gives it.
pub fn for_word(word: [Char]) -> Text {
  var found = "", start = 0
  for end in 1..word.size {
    if not is_mark(word[end]) and not joined_pairs.has((word[end - 1], word[end])) {
      found.add(letter_pattern(word[start..end], between: ""))
      start = end
    }
  }

  // The last letter may have more signs in the text, even among its own marks, but no more accents.
  ranges = accents.map(((first, last)) => "{escaped(first)}-{escaped(last)}").join("")
  "{found}{letter_pattern(word[start..], between: "{any_sign}*")}(?:[^{ranges}]|$)"
}

const any_sign: Text = any_of(signs.keys())

fn is_mark(c: Char) -> Bool { is_accent(c) or signs.has(c) }

// Matches each way to store one letter, which is given as its spelled parts. `between` is a pattern
// for what may come ahead of each tail.
//
// A stored letter is a head, which holds its first part and maybe more, and then tails, which hold
// the parts that are left. Heads that leave the same parts share a branch. For "ê", which is
// spelled as e and U+0302, that's:
//
//     (?:[eE](?:[U+0302]){1,}|[Êê])
//
// A plain e leaves the circumflex to a tail, and ê leaves nothing. Where several parts are left, as
// in "ệ", a branch only counts its tails, so that they may be in any order.
fn letter_pattern(letter: [Char], between: Str) -> Text {
  // A word may begin with marks, which could be on any letter.
  if is_mark(letter[0]) { return "{any_of(holding(letter[0]))}.*" }

  heads = holding(letter[0]).filter(c => is_part_of(c, letter))
  by_parts_left = heads.group_by(head => without(letter, spelled("{head}")))
  branches = by_parts_left.map((left, alike) => any_of(alike) + tails_pattern(left, between))
  "(?:{branches.join("|")})"
}

// Matches at least as many tails as it would take to hold these parts.
fn tails_pattern(parts: [Char], between: Str) -> Text {
  if parts.is_empty() { return "" }

  tails = Set.of(Set.of(parts).keys().flat_map(holding)).keys().filter(c => is_part_of(c, parts))
  widest = tails.map(c => spelled("{c}").size).max() else panic("each part holds itself")
  "(?:{between}{any_of(tails)})\{{parts.size.ceil_div(widest)},}"
}

// Returns the characters that this part may be stored in, beginning with itself.
fn holding(part: Char) -> List<Char> { [part] + (holders.get(part) else []) }

// For a character of a spelled text, the others that it may be stored in.
const holders: Map<Char, List<Char>> = find_holders()

fn find_holders() -> Map<Char, List<Char>> {
  var found = Map<Char, List<Char>>()
  for c in respelled {
    for part in spelled("{c}") { found.get_or_insert(part, []).push(c) }
  }

  found
}

// Apart from signs, the character has nothing that these parts don't.
fn is_part_of(c: Char, parts: [Char]) -> Bool {
  without(spelled("{c}"), parts).all(extra => signs.has(extra))
}

// Leaves out one of `parts` for each of `taken`.
fn without(parts: [Char], taken: [Char]) -> List<Char> {
  var rest = copy parts
  for c in taken {
    if rest.find(c) is some(at) { _ = rest.remove(at) }
  }

  rest
}

fn any_of(chars: [Char]) -> Text { "[{chars.map(escaped).join("")}]" }

fn escaped(c: Char) -> Text { "\\U{Int(c).hex(8)}" }

// Cuts a phrase's first match out of a text, as that was entered.
//
// A match is found in the spelled text, but spelling splits some characters and reorders others. So
// a position there isn't one among the characters that were entered. The match's end is found again
// as the fewest of those that spell all up to it, and its start by going back from there.
import ./letters { spelled }
import ./phrases { Phrase }

// ## The rules

// The excerpt is an unaltered piece of the text: its first match, and up to 20 characters each
// side.
pub spec fn is_excerpt(excerpt: Str, text: Str, phrase: Phrase) -> Bool {
  opaque
  any start in 0..spelled(text).size {
    phrase.is_first_at(spelled(text), start)
      and is_cut_from(
        excerpt,
        text.char_list(),
        spelled(text)[..start + phrase.word.size],
        phrase.word,
      )
  }
}

// `opening` is the spelled text, up to the end of the match.
spec fn is_cut_from(excerpt: Str, chars: [Char], opening: [Char], word: [Char]) -> Bool {
  opaque
  any to in 0..=chars.size {
    is_end_of(opening, chars, to) and any from in 0..=to {
      is_start_of(word, chars[..to], from)
        and excerpt.char_list() == chars[max(from - 20, 0)..min(to + 20, chars.size)]
    }
  }
}

// The characters before `to` spell all of `opening`, as the whole text does, and one fewer
// wouldn't.
spec fn is_end_of(opening: [Char], chars: [Char], to: Int) -> Bool {
  opaque

  claim if result { 0 <= to <= chars.size }

  0 <= to <= chars.size
    and (to == chars.size or spells_all_of(chars[..to], opening))
    and (to == 0 or not spells_all_of(chars[..to - 1], opening))
}

// The characters from `from` on have the word's letters, as all of them do, and one fewer wouldn't.
spec fn is_start_of(word: [Char], chars: [Char], from: Int) -> Bool {
  opaque

  claim if result { 0 <= from <= chars.size }

  0 <= from <= chars.size
    and (from == 0 or spells_somewhere(chars[from..], word))
    and (from == chars.size or not spells_somewhere(chars[from + 1..], word))
}

// ## What a piece of the entered text spells
// The rules and the code both ask these two, so only the tests would catch a slip in them.

fn spells_all_of(chars: [Char], opening: [Char]) -> Bool {
  spelled(Text.from_chars(chars)).first_items(opening.size) == opening
}

// This doesn't look for a match, so unlike `Phrase.first_match` it takes no notice of whole
// letters. That was settled on the whole text, and a piece has lost the neighbors that decide it.
// Also, `fewest` needs an answer that stays true as the piece grows.
fn spells_somewhere(chars: [Char], word: [Char]) -> Bool {
  text = spelled(Text.from_chars(chars))
  for start in 0..text.size - word.size + 1 {
    if text[start..start + word.size] == word { return true }
  }

  false
}

// ## The code

const chars_on_each_side = 20

// Returns the first match as it was entered, with the characters around it.
pub fn cut(text: Str, phrase: Phrase) -> Text? {
  claim (result is not none) == phrase.is_in(text)
  claim if result is some(excerpt) { is_excerpt(excerpt, text, phrase) }

  spelling = spelled(text)
  start = try phrase.first_match(spelling)
  cut_from(text.char_list(), spelling[..start + phrase.word.size], phrase.word)
}

fn cut_from(chars: [Char], opening: [Char], word: [Char]) -> Text {
  claim is_cut_from(result, chars, opening, word)

  to = end_of(opening, chars)
  from = start_of(word, chars[..to])
  Text.from_chars(
    chars[max(from - chars_on_each_side, 0)..min(to + chars_on_each_side, chars.size)]
  )
}

fn end_of(opening: [Char], chars: [Char]) -> Size {
  claim is_end_of(opening, chars, result)

  fewest(chars.size, count => spells_all_of(chars[..count], opening))
}

fn start_of(word: [Char], chars: [Char]) -> Size {
  claim is_start_of(word, chars, result)

  chars.size - fewest(chars.size, count => spells_somewhere(chars[chars.size - count..], word))
}

// Returns the least count that's enough, given that `most` is.
inline fn fewest(most: Size, is_enough: fn(Size) -> Bool) -> Size {
  var too_few = -1, enough = most
  while too_few + 1 < enough {
    middle = (too_few + enough) / 2
    if is_enough(middle) { enough = middle } else { too_few = middle }
  }

  enough
}

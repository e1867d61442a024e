// Finds a word or a phrase in a text, whatever its case and however its accents are stored. Nothing
// here reads the database.
import unicode
import ./letters { spelled, splits_letter }

pub type Typed = Text
  where 1 <= unicode.trim(it).char_count() <= 100, "must have 1 to 100 characters"

pub type Phrase { word: List<Char> }

pub fn Phrase.new(typed: Str) -> Phrase {
  claim result.word == spelled(unicode.trim(typed))

  Phrase { word: spelled(unicode.trim(typed)) }
}

// Returns a regular expression for Postgres, which matches every text that has the phrase.
pub fn Phrase.pattern(self) -> Text { letters.pattern(@word) }

// The spelled text has the phrase at `start`, in whole letters.
spec fn Phrase.is_at(self, text: [Char], start: Int) -> Bool {
  end = start + @word.size
  0 <= start < text.size
    and end <= text.size
    and text[start..end] == @word
    and not splits_letter(text, start)
    and not splits_letter(text, end)
}

spec fn Phrase.is_first_at(self, text: [Char], start: Int) -> Bool {
  @is_at(text, start) and every earlier in 0..start { not @is_at(text, earlier) }
}

pub spec fn Phrase.is_in(self, text: Str) -> Bool {
  opaque

  claim if text.is_empty() { not result }

  any start in 0..spelled(text).size { @is_at(spelled(text), start) }
}

// The excerpt is an unaltered piece of the text: its first match, and up to 20 characters each
// side.
pub spec fn Phrase.is_excerpt(self, excerpt: Str, text: Str) -> Bool {
  opaque
  any start in 0..spelled(text).size {
    @is_first_at(spelled(text), start)
      and @is_cut_from(excerpt, text.char_list(), spelled(text)[..start + @word.size])
  }
}

// `opening` is the spelled text, up to the end of the match.
spec fn Phrase.is_cut_from(self, excerpt: Str, chars: [Char], opening: [Char]) -> Bool {
  opaque
  any to in 0..=chars.size {
    is_end_of(opening, chars, to) and any from in 0..=to {
      @is_start_in(chars[..to], from)
        and excerpt.char_list() == chars[max(from - 20, 0)..min(to + 20, chars.size)]
    }
  }
}

// The characters before `to` spell all of `opening`, as the whole text does, and one fewer
// wouldn't.
spec fn is_end_of(opening: [Char], chars: [Char], to: Int) -> Bool {
  opaque

  claim if result { 0 <= to <= chars.size }

  0 <= to <= chars.size
    and (to == chars.size or spells_all_of(chars[..to], opening))
    and (to == 0 or not spells_all_of(chars[..to - 1], opening))
}

// The characters from `from` on have the phrase's letters, as all of them do, and one fewer
// wouldn't.
spec fn Phrase.is_start_in(self, chars: [Char], from: Int) -> Bool {
  opaque

  claim if result { 0 <= from <= chars.size }

  0 <= from <= chars.size
    and (from == 0 or @is_spelled_in(chars[from..]))
    and (from == chars.size or not @is_spelled_in(chars[from + 1..]))
}

const chars_on_each_side = 20

// Returns the first match as it was entered, with the characters around it.
pub fn Phrase.excerpt(self, text: Str) -> Text? {
  claim (result is not none) == @is_in(text)
  claim if result is some(excerpt) { @is_excerpt(excerpt, text) }

  spelling = spelled(text)
  start = try @first_match(spelling)
  @cut_from(text.char_list(), spelling[..start + @word.size])
}

// Spelling splits some characters and reorders others, so the match has to be found among those
// that were entered.
fn Phrase.cut_from(self, chars: [Char], opening: [Char]) -> Text {
  claim @is_cut_from(result, chars, opening)

  to = end_of(opening, chars)
  from = @start_in(chars[..to])
  Text.from_chars(
    chars[max(from - chars_on_each_side, 0)..min(to + chars_on_each_side, chars.size)]
  )
}

fn Phrase.first_match(self, text: [Char]) -> Int? {
  claim if result is some(start) { @is_first_at(text, start) }
  claim if result is none {
    every start in 0..text.size { not @is_at(text, start) }
  }

  for start in 0..text.size {
    end = start + @word.size
    if end <= text.size
        and text[start..end] == @word
        and not splits_letter(text, start)
        and not splits_letter(text, end) {
      return start
    }
  }

  none
}

fn end_of(opening: [Char], chars: [Char]) -> Size {
  claim is_end_of(opening, chars, result)

  fewest(chars.size, count => spells_all_of(chars[..count], opening))
}

fn Phrase.start_in(self, chars: [Char]) -> Size {
  claim @is_start_in(chars, result)

  chars.size - fewest(chars.size, count => @is_spelled_in(chars[chars.size - count..]))
}

fn spells_all_of(chars: [Char], opening: [Char]) -> Bool {
  spelled(Text.from_chars(chars)).first_items(opening.size) == opening
}

fn Phrase.is_spelled_in(self, chars: [Char]) -> Bool {
  text = spelled(Text.from_chars(chars))
  for start in 0..text.size - @word.size + 1 {
    if text[start..start + @word.size] == @word { return true }
  }

  false
}

// Returns the least count that's enough, given that `most` is.
inline fn fewest(most: Size, is_enough: fn(Size) -> Bool) -> Size {
  var too_few = -1, enough = most
  while too_few + 1 < enough {
    middle = (too_few + enough) / 2
    if is_enough(middle) { enough = middle } else { too_few = middle }
  }

  enough
}

// Two texts have the same NFD exactly when Unicode calls them canonically equivalent.
pub proof fn spelling_makes_no_difference(typed: Str, retyped: Str, text: Str, respelled: Str) {
  require unicode.nfd(unicode.trim(typed)) == unicode.nfd(unicode.trim(retyped))
  require unicode.nfd(text) == unicode.nfd(respelled)
  claim Phrase(typed).is_in(text) == Phrase(retyped).is_in(respelled)
}

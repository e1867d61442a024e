// Finds a word or a phrase in a text, whatever its case. Nothing here reads the database.
import unicode

pub type Typed = Text
  where 1 <= unicode.trim(it).char_count() <= 100, "must have 1 to 100 characters"

pub type Phrase { letters: List<Char> }

pub fn Phrase.new(typed: Str) -> Phrase {
  Phrase { letters: folded(unicode.trim(typed).char_list()) }
}

// Each character stays in its place, which `unicode.lower` doesn't promise.
fn folded(chars: [Char]) -> List<Char> { chars.map(c => unicode.fold_char(c)) }

// Returns a regular expression for Postgres, which matches every text that has the phrase. It lists
// each letter's cases, since what `ilike` and `lower` know of them depends on the database's
// locale.
pub fn Phrase.pattern(self) -> Text {
  @letters.map(letter => "(?:{cases_of(letter).map(escaped).join("|")})").join("")
}

const case_pairs: List<Int> = unicode.case_pairs()

// Returns the code points of a letter in each of its cases.
fn cases_of(letter: Char) -> List<Int> {
  [Int(letter)]
    + case_pairs.chunks(2).filter_map(pair => if pair[0] == Int(letter) { pair[1] } else { none })
}

fn escaped(code: Int) -> Text { "\\U{code.hex(8)}" }

const chars_on_each_side = 20

// Returns the first match as it was entered, with the characters around it.
pub fn Phrase.excerpt(self, text: Str) -> Text? {
  chars = text.char_list()
  (start, end) = try @first_match(folded(chars))
  Text.from_chars(
    chars[max(start - chars_on_each_side, 0)..min(end + chars_on_each_side, chars.size)]
  )
}

fn Phrase.first_match(self, text: [Char]) -> (Int, Int)? {
  for start in 0..text.size {
    end = start + @letters.size
    if end <= text.size and text[start..end] == @letters { return (start, end) }
  }

  none
}

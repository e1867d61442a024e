// Finds a word or a phrase in a text, whatever its case. Nothing here reads the database.
import unicode

pub type Typed = Text
  where 1 <= unicode.trim(it).char_count() <= 100, "must have 1 to 100 characters"

// An accent may be stored as part of its letter or as a mark after it, so there's a spelling for
// each.
pub type Phrase { spellings: List<List<Char>> }

pub fn Phrase.new(typed: Str) -> Phrase {
  word = unicode.trim(typed)
  forms: List<Text> = [word, unicode.nfc(word), unicode.nfd(word)]
  var spellings = List<List<Char>>()
  for form in forms { spellings.push_unique(folded(form.char_list())) }
  Phrase { spellings }
}

// Each character stays in its place, which `unicode.lower` doesn't promise.
fn folded(chars: [Char]) -> List<Char> { chars.map(c => unicode.fold_char(c)) }

// Returns a regular expression for Postgres, which matches every text that has the phrase. It lists
// each letter's cases, since what `ilike` and `lower` know of them depends on the database's
// locale.
pub fn Phrase.pattern(self) -> Text {
  @spellings.map(letters => letters.map(in_any_case).join("")).join("|")
}

const case_pairs: List<Int> = unicode.case_pairs()

fn in_any_case(letter: Char) -> Text {
  others =
    case_pairs.chunks(2).filter_map(pair => if pair[0] == Int(letter) { pair[1] } else { none })
  "[{([Int(letter)] + others).map(code => "\\U{code.hex(8)}").join("")}]"
}

const chars_on_each_side = 20

// Returns the first match as it was entered, with the characters around it.
pub fn Phrase.excerpt(self, text: Str) -> Text? {
  chars = text.char_list()
  (start, end) = try @first_match(folded(chars))
  Text.from_chars(
    chars[max(start - chars_on_each_side, 0)..min(end + chars_on_each_side, chars.size)]
  )
}

fn Phrase.first_match(self, text: [Char]) -> (Int, Int)? {
  for start in 0..text.size {
    for letters in @spellings {
      end = start + letters.size
      if end <= text.size and text[start..end] == letters and not has_accent_at(text, end) {
        return (start, end)
      }
    }
  }

  none
}

// These marks make a different letter of the one before them.
fn has_accent_at(text: [Char], at: Int) -> Bool { text.get(at) is some('\u{300}'..='\u{36f}') }

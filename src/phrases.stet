// Finds a word or a phrase in a text, whatever its case. Nothing here reads the database.
import unicode

pub type Typed = Text
  where 1 <= unicode.trim(it).char_count() <= 100, "must have 1 to 100 characters"

// An accent may be stored as part of its letter or as a mark after it, so there's a spelling for
// each.
pub type Phrase { spellings: List<List<Char>> }

pub fn Phrase.new(typed: Str) -> Phrase {
  spec sought = unicode.trim(typed)
  claim result.spellings.has(folded(sought.char_list()))
  claim every letters in result.spellings {
    letters == folded(sought.char_list())
      or letters == folded(unicode.nfc(sought).char_list())
      or letters == folded(unicode.nfd(sought).char_list())
  }

  word = unicode.trim(typed)
  forms: List<Text> = [word, unicode.nfc(word), unicode.nfd(word)]
  var spellings = List<List<Char>>()
  for form in forms { spellings.push_unique(folded(form.char_list())) }
  Phrase { spellings }
}

// Each character stays in its place, which `unicode.lower` doesn't promise.
fn folded(chars: [Char]) -> List<Char> { chars.map(c => unicode.fold_char(c)) }

// Returns a regular expression for Postgres, which matches every text that has the phrase. It lists
// each letter's cases, since what `ilike` and `lower` know of them depends on the database's
// locale.
pub fn Phrase.pattern(self) -> Text {
  @spellings.map(letters => letters.map(in_any_case).join("")).join("|")
}

const case_pairs: List<Int> = unicode.case_pairs()

fn in_any_case(letter: Char) -> Text {
  others =
    case_pairs.chunks(2).filter_map(pair => if pair[0] == Int(letter) { pair[1] } else { none })
  "[{([Int(letter)] + others).map(code => "\\U{code.hex(8)}").join("")}]"
}

// The text has the phrase from `start` to `end`, in some case, and with no further accent.
spec fn Phrase.is_at(self, text: [Char], start: Int, end: Int) -> Bool {
  0 <= start < text.size
    and start <= end <= text.size
    and @spellings.has(text[start..end].map(c => unicode.fold_char(c)))
    and not (end < text.size and 0x300 <= Int(unicode.fold_char(text[end])) <= 0x36f)
}

pub spec fn Phrase.is_in(self, text: Str) -> Bool {
  chars = text.char_list()
  any start in 0..chars.size {
    any end in start..=chars.size { @is_at(chars, start, end) }
  }
}

// The excerpt is an unaltered piece of the text: its first match, and up to 20 characters each
// side.
pub spec fn Phrase.is_excerpt(self, excerpt: Str, text: Str) -> Bool {
  chars = text.char_list()
  any start in 0..chars.size {
    any end in start..=chars.size {
      @is_at(chars, start, end)
        and excerpt.char_list() == chars[max(start - 20, 0)..min(end + 20, chars.size)]
        and every earlier in 0..start {
          every stop in earlier..=chars.size { not @is_at(chars, earlier, stop) }
        }
    }
  }
}

const chars_on_each_side = 20

// Returns the first match as it was entered, with the characters around it.
pub fn Phrase.excerpt(self, text: Str) -> Text? {
  claim (result is not none) == @is_in(text)
  claim if result is some(excerpt) { @is_excerpt(excerpt, text) }

  chars = text.char_list()
  (start, end) = try @first_match(chars)
  Text.from_chars(
    chars[max(start - chars_on_each_side, 0)..min(end + chars_on_each_side, chars.size)]
  )
}

fn Phrase.first_match(self, chars: [Char]) -> (Int, Int)? {
  claim if result is some((start, end)) { @is_at(chars, start, end) }
  claim every start in 0..(if result is some((first, _)) { first } else { chars.size }) {
    every end in start..=chars.size { not @is_at(chars, start, end) }
  }

  text = folded(chars)
  for start in 0..text.size {
    for letters in @spellings {
      end = start + letters.size
      if end <= text.size and text[start..end] == letters and not has_accent_at(text, end) {
        return (start, end)
      }
    }
  }

  none
}

// These marks make a different letter of the one before them.
fn has_accent_at(text: [Char], at: Int) -> Bool { text.get(at) is some('\u{300}'..='\u{36f}') }

// Two texts have the same NFD exactly when Unicode calls them canonically equivalent.
pub proof fn spelling_makes_no_difference(typed: Str, retyped: Str, text: Str, respelled: Str) {
  require unicode.nfd(unicode.trim(typed)) == unicode.nfd(unicode.trim(retyped))
  require unicode.nfd(text) == unicode.nfd(respelled)
  claim (Phrase(typed).excerpt(text) is none) == (Phrase(retyped).excerpt(respelled) is none)
}

// Finds a word or a phrase in a text, whatever its case and however its accents are stored. Nothing
// here reads the database. excerpt.stet cuts out what's found.
import unicode
import ./letters { spelled, splits_letter }
import ./patterns

pub type Typed = Text
  where 1 <= unicode.trim(it).char_count() <= 100, "must have 1 to 100 characters"

// `word` is as `letters.spelled` gives it.
pub type Phrase { pub readonly word: List<Char> }

pub fn Phrase.new(typed: Str) -> Phrase {
  claim result.word == spelled(unicode.trim(typed))

  Phrase { word: spelled(unicode.trim(typed)) }
}

// Returns a regular expression for Postgres, which matches every text that has the phrase.
pub fn Phrase.pattern(self) -> Text { patterns.for_word(@word) }

// ## The rules

// The spelled text has the phrase at `start`, in whole letters.
spec fn Phrase.is_at(self, text: [Char], start: Int) -> Bool {
  end = start + @word.size
  0 <= start < text.size
    and end <= text.size
    and text[start..end] == @word
    and not splits_letter(text, start)
    and not splits_letter(text, end)
}

pub spec fn Phrase.is_first_at(self, text: [Char], start: Int) -> Bool {
  @is_at(text, start) and every earlier in 0..start { not @is_at(text, earlier) }
}

pub spec fn Phrase.is_in(self, text: Str) -> Bool {
  opaque

  claim if text.is_empty() { not result }

  any start in 0..spelled(text).size { @is_at(spelled(text), start) }
}

// Two texts have the same NFD exactly when Unicode calls them canonically equivalent.
pub proof fn spelling_makes_no_difference(typed: Str, retyped: Str, text: Str, respelled: Str) {
  require unicode.nfd(unicode.trim(typed)) == unicode.nfd(unicode.trim(retyped))
  require unicode.nfd(text) == unicode.nfd(respelled)
  claim Phrase(typed).is_in(text) == Phrase(retyped).is_in(respelled)
}

// ## The code

pub fn Phrase.matches(self, text: Str) -> Bool {
  claim result == @is_in(text)

  @first_match(spelled(text)) is not none
}

// Returns where the phrase first starts in a spelled text.
pub fn Phrase.first_match(self, text: [Char]) -> Int? {
  claim if result is some(start) { @is_first_at(text, start) }
  claim if result is none {
    every start in 0..text.size { not @is_at(text, start) }
  }

  for start in 0..text.size {
    end = start + @word.size
    if end <= text.size
        and text[start..end] == @word
        and not splits_letter(text, start)
        and not splits_letter(text, end) {
      return start
    }
  }

  none
}

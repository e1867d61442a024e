// Random histories and texts. The plain model that they're compared with is in model.tests.
import random
import unicode
import ../charity { Charity, cleared, excerpts }
import ../main { with_server }
import ../excerpt
import ../model
import ../phrases { Phrase }

with main

test "the server agrees with a plain model, over a random history" (seed: u64) {
  set_time_limit(5m)
  with_server(() => model.play_history(seed))
}

test "a search for a word agrees with a plain model, over random texts" (seed: u64) {
  set_time_limit(2m)
  with_server(() => model.search_random_texts(seed))
}

// Letters and marks that may be stored together, or in another order.
const awkward_scripts: List<Text> = [
  "eÊệ\u{323}\u{302}\u{344}\u{34f}\u{591}",
  "\u{5d0}\u{fb2e}\u{fb30}\u{5b0}\u{5b7}\u{5bc}",
  "\u{fb2}\u{f76}\u{f71}\u{f72}\u{f73}\u{f80}",
  "\u{cc6}\u{cc2}\u{cca}\u{ccb}\u{cd5}\u{ccd}\u{cbc}",
  "\u{1112}\u{1161}\u{11ab}하한",
]

test "a word finds every title that has it, and the same text as anyone's name" (seed: u64) {
  set_time_limit(2m)
  with_server(() => {
    var rng = random.new(seed)
    team = Charity()
    var titles = List<Text>()
    for script in awkward_scripts {
      chars = script.char_list()
      texts = List.filled_by(8, _ => List.filled_by(4, _ => chars[rng.below(chars.size)]))
      for text in texts {
        titles.push(Text.from_chars(text))
        expect team.add_titled(Text.from_chars(text)) == team.add_person(Text.from_chars(text))
      }

      for text in texts {
        parts = unicode.nfd(Text.from_chars(text)).char_list()
        q = Text.from_chars(parts[rng.below(3)..].first_items(1 + rng.below(3)))
        found = team.search_for(q)
        expect excerpts(found)
          == titles.reversed().filter_map(title => excerpt.cut(title, Phrase(q)))
        for name in [q, " {unicode.nfc(unicode.upper(q))}\t"] {
          expect team.people_called(name) == cleared(found).reversed()
        }
      }
    }
  })
}

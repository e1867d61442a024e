// That a pattern misses no text is tested on Postgres, in scenes/random.tests and
// test/spellings.py.

test "a letter's pattern has a branch for each set of parts that a head leaves" {
  (plain, circumflex, whole) = (any_of(['e', 'E']), any_of(['\u{302}']), any_of(['Ê', 'ê']))
  expect letter_pattern(spelled("ê"), between: "") == "(?:{plain}(?:{circumflex})\{1,}|{whole})"
}

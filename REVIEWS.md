# Reviews

## 2027-01-07, at accad42
I ran the built server on Postgres 15. I tried most routes as a stranger, an editor and a field worker, repeats under one key, and restarts. I raced a withdrawal against placements, replacements, a renewal and a correction 60 times. I tried an 18th birthday on 29 February, pages that end today and yesterday, odd bodies and dates, words in many scripts, and archives of several shapes, up to 50,000 of the longest quotations. Nothing was cleared or placed without consent, and no saved list was wrong.

### Bugs, worst first
**1. In an archive of group photos, a withdrawal's list, the flags and a search time out, even with `limit=1`.** On a new database, add one project, and load 10,000 photos of 40 people each. Their forms end by 2029, and 200 of them have withdrawn the web.

    insert into person (name, born_on) select 'P', '1990-01-01' from generate_series(1, 10000);
    insert into consent (person_id, given_by, given_on, last_day, uses, evidence, recorded_by)
      select id, id, date '2020-01-01' + k, date '2029-12-31' - id::int % 700, '{print,web,fundraising}', 'form', 1
      from person, generate_series(1, 2) k;
    insert into item (project_id, kind, title, content) select 1, 'photo', 'Group', 'x.jpg' from generate_series(1, 10000);
    insert into appearance select n, 1 + (n * 40 + k) % 10000 from generate_series(1, 10000) n, generate_series(1, 40) k;
    insert into withdrawal (person_id, uses, withdrawn_on, recorded_by)
      select id, '{web}', '2024-01-01', 1 from person where id % 50 = 0;
    vacuum analyze;

Through the API, add an adult who agrees to print, web and fundraising through 2035-12-31, and a photo of her in that project. Place it in a publication for those three uses that ends on 2030-12-31. Then `POST /people/10001/withdrawals` with `{}`.
- Right answer: 201, with that one placement and no replacements, in about a second. SPEC.md says that a withdrawal lists every affected placement. README.md gives half a second to look for replacements in 50,000 photos, and says that a slow list can be read in pages. Without the 200 earlier withdrawals, the same request takes 0.05 s.
- What it did: 500 after 30 s. The withdrawal and its list are saved, but nobody can read the list. `GET /withdrawals/201?limit=1`, `/flags`, `/flags?limit=1` and `/placements/1` each get 504 after 30 s. So does `/projects/1/search?use=print&use=web&use=fundraising&through=2030-12-31`, which should have both lists empty. A restart doesn't help.
- It depends on the archive's shape. Photos of 60, with a publication for just print and web, fail too. Photos of 30 from 5,000 people were fast. In a similar archive of 5,000 photos of 40, a renewal's check of one placement took 27 s.

**2. A search misses a word that's there, depending on how its accents are stored.** NOTES.md says that an accent may be part of its letter or a mark after it, and that "`q` finds a word that's written either way". The ticket says that case makes no difference "in accented letters too". So each of these titles, on a photo of nobody, should be found. Each search got 200 with both lists empty.

| Title | `q` | What's special |
|-|-|-|
| `Vi` U+00EA U+0323 `t Nam` | `Vi` U+1EC7 `t` | Both read "Việt". The title is as Windows' Vietnamese keyboard types it |
| U+09AC U+09BE U+09DC U+09BF | U+09AC U+09BE U+09A1 U+09BC U+09BF | Both are Bengali for "house". With the two swapped, it's found. Hindi's U+095B is missed in the same way |
| `Café de l'E` U+0301 `cole` | `café de l'école` | The title has one accent of each kind, as after pasting |
| `Τα` U+0390 `ζω` | `ΤΑ` U+03AA U+0301 `ΖΩ` | The same Greek word in capitals |

**3. A letter matches without the accent that follows it, in some scripts.** NOTES.md says that `q` "never matches a letter without the accent that follows it". So none of these should be found, and none is when the title has the letter as one character. Each was in `cleared`.

| Title | `q` |
|-|-|
| U+30CF U+309A U+30F3 (パン) | U+30CF (ハ) |
| U+091C U+093C U+092E U+0940 U+0928 (ज़मीन) | U+091C (ज) |
| U+0642 U+0631 U+0627 U+0654 (قرأ) | U+0642 U+0631 U+0627 (قرا) |

### For the owner to decide
I saw each of these. None breaks a written rule, but each could hurt someone.
- **Withdrawn words can be read by searching for another use.** Amina agrees only to print, and withdraws it. A search for print hides her quotation. A search for web gives its whole text, finds it by `q`, and shows her as someone to ask (`never_given`).
- **A name in a title outlasts its withdrawal.** After Ben withdraws `name`, "Ben at the pump" is still cleared for print, and `q=ben` finds it. NOTES.md tells field workers to keep names out, but no route corrects a title or removes an item.
- **A misspelled query parameter is ignored.** `use=print&uses=web` gives a print-only photo as `cleared`. A renewal's check with `add_use=web` has nothing `blocked`. A misspelled field in a body is refused.
- **A form that can't count is accepted without a warning.** One that's dated the day of a withdrawal gets 201, and the item stays `withdrawn`. The field worker isn't told that another is needed.
- **A guardian's word can outweigh the person's.** A form signed for a five-year-old, through 9999-12-31, still clears her photo at 22. After a 14-year-old's withdrawal, any recorded guardian's form, dated two days later, clears the photo again.
- **A renewal's check has no pages.** With 2,000 blocked quotations of 10,000 Hindi characters, each with three such replacements, it gets 507, and `limit` is ignored. In English it takes 0.4 s.
- **A search with `q` leaves out withdrawn items**, though the ticket has it narrow `lacking_one` only by the word. NOTES.md has this as its open question.

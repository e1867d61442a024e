# Reviews

## 2027-01-07, at accad42
I ran the built server on Postgres 15. I tried most routes as a stranger, an editor and a field worker, repeats under one key, and restarts. I raced a withdrawal against placements, replacements, a renewal and a correction 60 times. I tried an 18th birthday on 29 February, pages that end today and yesterday, odd bodies and dates, words in many scripts, and archives of several shapes, up to 50,000 of the longest quotations. Nothing was cleared or placed without consent, and no saved list was wrong.

### Bugs, worst first
**1. In an archive of group photos, a withdrawal's list, the flags and a search time out, even with `limit=1`.** On a new database, add one project, and load 10,000 photos of 40 people each. Their forms end by 2029, and 200 of them have withdrawn the web.

    insert into person (name, born_on) select 'P', '1990-01-01' from generate_series(1, 10000);
    insert into consent (person_id, given_by, given_on, last_day, uses, evidence, recorded_by)
      select id, id, date '2020-01-01' + k, date '2029-12-31' - id::int % 700, '{print,web,fundraising}', 'form', 1
      from person, generate_series(1, 2) k;
    insert into item (project_id, kind, title, content) select 1, 'photo', 'Group', 'x.jpg' from generate_series(1, 10000);
    insert into appearance select n, 1 + (n * 40 + k) % 10000 from generate_series(1, 10000) n, generate_series(1, 40) k;
    insert into withdrawal (person_id, uses, withdrawn_on, recorded_by)
      select id, '{web}', '2024-01-01', 1 from person where id % 50 = 0;
    vacuum analyze;

Through the API, add an adult who agrees to print, web and fundraising through 2035-12-31, and a photo of her in that project. Place it in a publication for those three uses that ends on 2030-12-31. Then `POST /people/10001/withdrawals` with `{}`.
- Right answer: 201, with that one placement and no replacements, in about a second. SPEC.md says that a withdrawal lists every affected placement. README.md gives half a second to look for replacements in 50,000 photos, and says that a slow list can be read in pages. Without the 200 earlier withdrawals, the same request takes 0.05 s.
- What it did: 500 after 30 s. The withdrawal and its list are saved, but nobody can read the list. `GET /withdrawals/201?limit=1`, `/flags`, `/flags?limit=1` and `/placements/1` each get 504 after 30 s. So does `/projects/1/search?use=print&use=web&use=fundraising&through=2030-12-31`, which should have both lists empty. A restart doesn't help.
- It depends on the archive's shape. Photos of 60, with a publication for just print and web, fail too. Photos of 30 from 5,000 people were fast. In a similar archive of 5,000 photos of 40, a renewal's check of one placement took 27 s.

**2. A search misses a word that's there, depending on how its accents are stored.** NOTES.md says that an accent may be part of its letter or a mark after it, and that "`q` finds a word that's written either way". The ticket says that case makes no difference "in accented letters too". So each of these titles, on a photo of nobody, should be found. Each search got 200 with both lists empty.

| Title | `q` | What's special |
|-|-|-|
| `Vi` U+00EA U+0323 `t Nam` | `Vi` U+1EC7 `t` | Both read "Việt". The title is as Windows' Vietnamese keyboard types it |
| U+09AC U+09BE U+09DC U+09BF | U+09AC U+09BE U+09A1 U+09BC U+09BF | Both are Bengali for "house". With the two swapped, it's found. Hindi's U+095B is missed in the same way |
| `Café de l'E` U+0301 `cole` | `café de l'école` | The title has one accent of each kind, as after pasting |
| `Τα` U+0390 `ζω` | `ΤΑ` U+03AA U+0301 `ΖΩ` | The same Greek word in capitals |

**3. A letter matches without the accent that follows it, in some scripts.** NOTES.md says that `q` "never matches a letter without the accent that follows it". So none of these should be found, and none is when the title has the letter as one character. Each was in `cleared`.

| Title | `q` |
|-|-|
| U+30CF U+309A U+30F3 (パン) | U+30CF (ハ) |
| U+091C U+093C U+092E U+0940 U+0928 (ज़मीन) | U+091C (ज) |
| U+0642 U+0631 U+0627 U+0654 (قرأ) | U+0642 U+0631 U+0627 (قرا) |

### For the owner to decide
I saw each of these. None breaks a written rule, but each could hurt someone.
- **Withdrawn words can be read by searching for another use.** Amina agrees only to print, and withdraws it. A search for print hides her quotation. A search for web gives its whole text, finds it by `q`, and shows her as someone to ask (`never_given`).
- **A name in a title outlasts its withdrawal.** After Ben withdraws `name`, "Ben at the pump" is still cleared for print, and `q=ben` finds it. NOTES.md tells field workers to keep names out, but no route corrects a title or removes an item.
- **A misspelled query parameter is ignored.** `use=print&uses=web` gives a print-only photo as `cleared`. A renewal's check with `add_use=web` has nothing `blocked`. A misspelled field in a body is refused.
- **A form that can't count is accepted without a warning.** One that's dated the day of a withdrawal gets 201, and the item stays `withdrawn`. The field worker isn't told that another is needed.
- **A guardian's word can outweigh the person's.** A form signed for a five-year-old, through 9999-12-31, still clears her photo at 22. After a 14-year-old's withdrawal, any recorded guardian's form, dated two days later, clears the photo again.
- **A renewal's check has no pages.** With 2,000 blocked quotations of 10,000 Hindi characters, each with three such replacements, it gets 507, and `limit` is ignored. In English it takes 0.4 s.
- **A search with `q` leaves out withdrawn items**, though the ticket has it narrow `lacking_one` only by the word. NOTES.md has this as its open question.

## 2027-01-07, at 6068401
The code is the same as above, so I looked where that review didn't, and haven't repeated its findings. I ran the server on Postgres 15. I sent 15,000 mixed requests from 24 callers at once, some while the database's connections were being cut, and some with another time zone and date style. I upgraded databases that 4eb8d19 and abed2e3 had filled. After each run, the flags agreed with a model of my own, every replacement was cleared, and no withdrawal's list lacked a placement or had one twice. Withdrawals that were retried through the cuts were each saved once. Renewals of up to 2,000 placements got through a steady stream of other writes. I also tried odd ids, cursors, bodies and query strings, `q` on 2,878 letters that have another case, and a publication of 50,000 placements. Nothing was cleared or placed without consent.

### Bugs, worst first
**1. Once a project's forms turn out to be from the wrong giver, five placements are enough to time out the flags, a withdrawal and a renewal's check.** A head teacher signed for a school's 1,000 children, and turns out not to be their guardian. On a new database, add one project, and load its 20,000 class photos.

    insert into person (name, born_on) select 'Child', '2016-01-01' from generate_series(1, 1000);
    insert into person (name, born_on) values ('Head', '1970-01-01');
    insert into guardianship select n, 1001 from generate_series(1, 1000) n;
    insert into consent (person_id, given_by, given_on, last_day, uses, evidence, recorded_by)
      select n, 1001, date '2024-01-01' + 365 * k, '2035-12-31', '{print,web,fundraising,name}', 'form', 1
      from generate_series(1, 1000) n, generate_series(0, 2) k;
    insert into item (project_id, kind, title, content) select 1, 'photo', 'Class', 'x.jpg' from generate_series(1, 20000);
    insert into appearance select n, 1 + (n * 30 + k) % 1000 from generate_series(1, 20000) n, generate_series(1, 30) k;
    vacuum analyze;

Through the API, add a publication for print that ends on 2030-12-31. Place item 1 on five of its pages, with the `extra_uses` `[]`, `["web"]`, `["name"]`, `["fundraising"]` and `["web", "name"]`. Send `DELETE /people/N/guardians/1001` for each N from 1 to 1,000, and then `GET /flags`.
- Right answer: 200, with five flagged placements and no replacements, in a few seconds. README.md gives about half a second for each set of uses to look for replacements in 50,000 photos. Before the guardian is removed, a renewal's check through 2036-12-31, for which no photo is cleared either, takes 0.2 s.
- What it did: 504 after 30 s. `GET /publications/1/renewal?ends_on=2031-12-31` gets the same, and has no pages to fall back on. `POST /people/32/withdrawals` with `{}` is saved but gets 500 after 30 s, and `GET /withdrawals/1` gets 504. The placements can be read one at a time, in 5 to 12 s each. A restart doesn't help.
- Unlike the first review's bug 1, it needs no earlier withdrawals. With six placements for different uses, `/flags?limit=100` gets 504 on 10,000 such photos, and takes 20 s on 50,000 photos of three children each.
- It's also slow with no correction, if the publication already has every photo of the project, as a web gallery might. With 50,000 photos of ten people each, one flagged placement takes 7 s to show.

**2. A request for a token is done again when it's repeated under the same key.** Add an editor's account, and send `POST /accounts/2/token` twice with `Idempotency-Key: k1`.
- Right answer: the first token still works. README.md says, with no exception, that a write that's repeated under the same key is done once.
- What it did: both got 201, with different tokens, and the first then got 401. So a late duplicate locks out whoever was handed the first. A comment in the code shows that this is deliberate, but neither README.md nor NOTES.md says so.

### For the owner to decide
I saw each of these. None breaks a written rule, but each could hurt someone.
- **Someone who was entered twice is only half withdrawn.** A second Amina with the same date of birth is accepted without a warning. Withdrawing the first gives an empty list, and the page with the second's photo stays `cleared`.
- **Looking someone up by name is stricter than `q`.** `GET /people?name=` doesn't find "José" if the accent is stored the other way, or "Amina" if a space is typed after it. So a field worker may not find whoever wants to withdraw, or may enter them again.
- **Taking a person out of a photo clears it, and nothing records who did.** After its only person withdraws, `PUT /items/:id/people` with `[]` turns a placement to `cleared`. Forms and withdrawals have a `recorded_by`, but corrections don't.
- **Slow lists hold up withdrawals.** While 16 of bug 1's requests for `/flags` were running, a withdrawal by someone who is on no page took 29 s.
- **A search can give hundreds of empty pages.** After bug 1's correction on 50,000 photos, it takes 500 requests to learn that nothing is cleared. README.md does say to follow `next` even if a page is short.
- **Lists can time out just after an import.** I loaded 50,000 photos and their placements by SQL, without `analyze`. A withdrawal got 500 and its list 504, and a minute later the flags worked. With `vacuum analyze` first, each took 3 s. README.md doesn't mention it.
- **East of UTC, a form can't be entered on the morning that it's signed.** Its date is local, so it gets 400, "given_on is in the future", until UTC's day catches up. In Fiji that's at noon.
- **No route lists the accounts.** Access is ended by replacing an account's token, so an admin who didn't note its id can't tell which is a leaver's.

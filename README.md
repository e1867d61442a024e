# Photos Cleared for Publication

An HTTP service, on Postgres, that finds a charity's photos and quotations for which everyone involved has consented to the intended use, and flags the pages that a withdrawal affects.

Field workers record people, what they agreed to, and who is in each item. Editors search, and place items on pages. The uses are `print`, `web`, `fundraising` and `name`. Photo files are kept elsewhere, and an item says where. NOTES.md has the rules.

## Running it
Postgres 14 or later has to be installed. `stet build` writes the program to tmp/main.

    export ADMIN_TOKEN=$(openssl rand -hex 16)
    kit/bin/with-database tmp/main &

That serves http://127.0.0.1:8080 on a development database. In production, run the program itself with `DATABASE_URL` set, and `HOST`, `PORT` and `HOSTS` (the names that it answers to) as needed.

Before it serves, each start adds to the withdrawals' lists any current or overdue placements that they lack, so an upgrade needs no step by hand. If a copy of an older version went on serving after that, restart a new one once the last old one has stopped.

This places a child's photo in a report, and then withdraws it. The last reply lists page 12, and proposes the photo of the well.

    api() { curl -s "127.0.0.1:8080$1" -H "Authorization: Bearer $ADMIN_TOKEN" "${@:2}"; echo; }
    api /projects --json '{"name": "Wells"}'
    api /people --json '{"name": "Amina", "born_on": "1990-05-05"}'
    api /people --json '{"name": "Zawadi", "born_on": "2018-01-01"}'
    api /people/2/guardians/1 -X PUT
    api /people/2/consents --json '{"given_by": 1, "given_on": "2026-11-02", "last_day": "2035-12-31",
      "uses": ["print", "web"], "evidence": "form 17"}'
    api /projects/1/items --json '{"kind": "photo", "title": "First water", "content": "wells/1.jpg", "people": [2]}'
    api /projects/1/items --json '{"kind": "photo", "title": "The well", "content": "wells/2.jpg", "people": []}'
    api '/projects/1/search?use=print&use=fundraising&through=2030-12-31'
    api /publications --json '{"title": "Impact report", "uses": ["print"], "ends_on": "2030-12-31"}'
    api /publications/1/placements --json '{"item_id": 1, "page": "12"}'
    api /people/2/withdrawals --json '{}'

### Searching for a word
This goes on from there, and keeps only the items that have "well" in them.

    api '/projects/1/search?use=print&through=2030-12-31&q=WELL'

The photo of the well is alone in `cleared`, and has `"excerpt": "The well"` beside its `item`. `q=water` finds nothing, since "First water" has been withdrawn.

### Renewing a publication
This goes on from there too. Amina agrees to print, and her photo goes on page 3. The editor then wants the report online, for two more years.

    api /people/1/consents --json '{"given_by": 1, "given_on": "2026-11-02", "last_day": "2035-12-31",
      "uses": ["print"], "evidence": "form 18"}'
    api /projects/1/items --json '{"kind": "photo", "title": "The pump", "content": "wells/3.jpg", "people": [1]}'
    api /publications/1/placements --json '{"item_id": 3, "page": "3"}'
    api '/publications/1/renewal?ends_on=2032-12-31&add_uses=web'

The check has both pages in `blocked`. Page 12 was withdrawn, so it has to be replaced, and `ask` has only Amina: `[{"person_id": 1, "uses": ["web"], "placements": 1}]`. She signs, and the editor swaps in the well. The check then has both lists empty, and the renewal returns the report on its new terms.

    api /people/1/consents --json '{"given_by": 1, "given_on": "2026-12-01", "last_day": "2035-12-31",
      "uses": ["web"], "evidence": "form 19"}'
    api /placements/1/replacement --json '{"item_id": 2}'
    api '/publications/1/renewal?ends_on=2032-12-31&add_uses=web'
    api /publications/1/renewal --json '{"ends_on": "2032-12-31", "add_uses": ["web"]}'

From 1 January 2033, `/flags` has both pages as `overdue`, until the report is renewed again or taken down.

    api /publications/1/placements -X DELETE

## Routes
Each request has a bearer token. An admin may call every route.

| Route | Who | What it does |
|-|-|-|
| `POST /accounts` | admin | Takes a `name`, and a `role` of `field_worker`, `editor` or `admin` |
| `POST /accounts/:id/token` | admin | Returns a new token, and ends the last one. It's 409 for account 1, whose token is replaced by changing `ADMIN_TOKEN` |
| `POST /projects` | field worker | Takes a `name` |
| `GET /projects` | any | |
| `POST /people`, `PUT /people/:id` | field worker | Adds or corrects a `name` and `born_on` |
| `GET /people?name=`, `GET /people/:id` | field worker | Finds people, or shows one with their guardians. `name` matches as a search's `q` does, and has up to 200 characters. Without it, or if it's empty, everyone is listed |
| `PUT`, `DELETE /people/:id/guardians/:guardian_id` | field worker | |
| `POST`, `GET /people/:id/consents` | field worker | Takes `given_by`, `given_on`, `last_day`, `uses` and `evidence` |
| `POST`, `GET /projects/:id/items` | field worker | Takes a `kind` of `photo` or `quotation`, `title`, `content` and `people` |
| `PUT /items/:id/people` | field worker | Corrects an item's `people` |
| `GET /projects/:id/search?use=&through=&kind=&q=` | any | Returns `cleared` and `lacking_one`, newest first. Repeat `use` for several. If one is `name`, cleared items come with their `names`. `kind` and `q` are optional |
| `POST /publications` | editor | Takes a `title`, `uses` and `ends_on` |
| `POST /publications/:id/placements` | editor | Takes an `item_id`, a `page`, and any `extra_uses` of that page. It's 409 unless the item is cleared |
| `GET /publications`, `GET /publications/:id/placements` | any | |
| `POST /publications/:id/renewal` | editor | Takes a new `ends_on`, and any `add_uses`, and returns the publication. It's 409 unless every placement that's up is cleared on those terms, and 400 for a date before today or the present end date |
| `GET /publications/:id/renewal?ends_on=&add_uses=` | any | Checks that renewal, and changes nothing. Returns all that's `blocked`, and whom to `ask`. Repeat `add_uses` for several, or leave it out for none |
| `DELETE /placements/:id` | editor | Records that it was taken down |
| `DELETE /publications/:id/placements` | editor | Takes down every placement that's up. It's 204 even if there are none |
| `POST /placements/:id/replacement` | editor | Swaps in another `item_id`, if that's cleared |
| `POST /people/:id/withdrawals` | any | Withdraws the given `uses`, or all of them for `{}`. Returns the `affected` placements |
| `GET /withdrawals?person_id=`, `GET /withdrawals/:id` | any | Lists withdrawals, or shows one with its `affected` placements |
| `GET /flags`, `GET /placements/:id` | any | Lists every placement that's `flagged` or `overdue`, or shows how one stands |

- A placement's `status` is `flagged`, `cleared`, `overdue`, `ended` or `removed`. A flagged one says what it `lacks`, and has up to three `replacements`: the newest cleared items of the same project and kind that the publication doesn't already have.
- After its end date, a placement that's still up is `overdue` if `web` is among its uses, and otherwise `ended`. An overdue one `lacks` what its uses other than print lack through today, which may be nothing, and has no `replacements`. Nothing can be placed or swapped in a publication that has ended.
- A renewal's `blocked` has each placement that would stop it, by id, as the flags would show it on the new terms. `ask` has each person who lacks a consent in one of those, with the `uses` that they lack and the number of `placements` that they hold up, most first and then by id. A placement that lacks anything as `withdrawn` adds nothing to `ask`. If the publication has ended, take such a placement down, renew, and then place its replacement.
- A renewal gives its terms to the placements that are up, which keep their ids, pages and extra uses. Those that were taken down keep the uses and end date that they had.
- A lacking consent's `reason` is `never_given`, `ends_too_soon`, `wrong_giver` or `withdrawn`.
- For a withdrawn use, a form counts only if it's dated at least two days after the withdrawal's day, whenever it was entered. That's because a withdrawal's day is UTC's and a form's date is local: in Fiji, a form signed at 8 in the morning on 7 January comes before a withdrawal at 10, whose day is the 6th. The dates can't tell that from a real change of heart, so someone who agrees again sooner has to sign a later form. An earlier form is still recorded, and counts for its other uses.
- If an item lacks a consent that's `withdrawn`, a search gives its `title` and `content` as empty text, whoever searches. Any other item keeps them, so that an editor can judge whether it's worth asking for. So do flags, placements and withdrawals' lists, so that an editor can find it on the page, and a field worker's list of items.
- A search's `q` is one word or phrase, in plain text, of 1 to 100 characters once the spaces at its ends are dropped. It keeps the items that have it in their title or a quotation's words, even inside a longer word. Case makes no difference, but an accent does. How an accent is stored doesn't: spellings that Unicode calls canonically equivalent find, and are found by, the same things. Each entry then has an `excerpt`: the first match as it was entered, with up to 20 characters on each side, from the title if that matches.
- A search with `q` leaves out any item whose text it would withhold, since finding it would tell what it says. Search without `q` to see those.
- Lists and searches come in pages of up to 100 (`limit`). Pass a reply's `next` as `after` until there's none, even if a page is short. `/flags` and a withdrawal's placements come whole, unless a GET passes `limit`.
- If one of those two is too large or too slow for one reply, it gets a 5xx, so ask for it in pages. A new withdrawal is saved even then, and `GET /withdrawals?person_id=` finds it.
- A query parameter that a route doesn't take is 400, with the `code` `unknown_name` and its name as `field`, and nothing is changed. No route that writes takes any. A caller without the right to the route gets 401 or 403 first.
- A write that's repeated under the same `Idempotency-Key` header is done once.

## What's proved, and what's tested
### Proved of the functions that decide, for any records that they're given
- An item is judged cleared exactly when everyone in it has, for every intended use, a consent that comes from the right person, lasts through the end date, and is dated at least two days after each withdrawal of that use.
- A form that may have been signed before a withdrawal never counts for the withdrawn use, in any time zone up to UTC+14.
- Each consent that's judged lacking really is, and none is left out. None is given twice, as long as the item has each person once, which the database ensures.
- A consent that was given under the age of 18 counts only if it's from a recorded guardian, who was adult. Any other counts only if it's the person's own. None counts if it's dated before the person's birth.
- The reason for a lacking consent is `withdrawn` exactly when the person withdrew that use, and nobody with the right to has agreed to it since.
- A withdrawal leaves none of the person's consents standing for its uses.
- A withdrawal affects exactly the placements that still put the person to a withdrawn use, unless they've agreed to it again through the end date. That means any use of a current placement, and any but print of an overdue one.
- So if they haven't agreed again, no web page that goes against their withdrawal is left out, however long ago it ended. A placement that their consents allow through its end date is never included.
- Of the items that it loads, a search without `q` puts in `cleared` exactly those that are cleared, and in `lacking_one` exactly those that lack one consent, each with that consent. It empties an item's title and content if someone in it has withdrawn an intended use and hasn't agreed to it again. It changes nothing else in an item.
- An item has an excerpt exactly when the word matches in its title or a quotation's words. The excerpt is the first match, unaltered, with up to 20 characters on each side, from the title if that matches.
- Whether a word matches a text is the same for all canonically equivalent spellings of either.
- A word matches exactly where the text has its characters, once both are decomposed and put in one case, unless that would take part of a letter. It never matches just before one of the marks U+0300 to U+036F. What else counts as part of a letter, and which characters are cases of each other, is only tested.
- A placement is judged `flagged` exactly when it's current and not cleared, and `cleared` exactly when it's current and cleared. It's `overdue` exactly when it's up after its end date and has `web` among its uses, and then it lacks nothing exactly when its uses other than print are covered that day.
- A renewal's `ask` has everyone who lacks a consent in a blocked placement, apart from placements that someone has withdrawn from. Each entry has exactly the uses that its person lacks there, and how many of those placements they hold up.
- The last day that's worked out for a person and a use, when replacements are looked for, is exactly the last through which they've consented to it.
- An item that's picked as a replacement is cleared for the page's uses and end date, and isn't one that the publication was found to have.

### Proved of what the server saves and reads
Each of these goes by the rows that the server read. For a placement or a renewal, those are read in the transaction that saves it.

- No placement is saved unless it's cleared through its publication's end date, for the publication's uses and its own. Once the records show that it's cleared, the server goes on to save it.
- No renewal is saved unless every placement that's up is cleared through the new date, for the publication's new uses and its own. It's saved as it was asked for, and never drops a use or brings the date forward.
- A renewal's check never asks anyone for a use that they've withdrawn and haven't agreed to again.
- A withdrawal is saved for the person and the uses that were asked for, it isn't backdated, and none of the consents on record is dated after it. The request doesn't succeed unless its list is saved too.
- What's added to a withdrawal's list is exactly the placements that it affects that day. When someone's lists are updated, none of their withdrawals is skipped.
- Correcting a person, or removing their guardian, updates that person's lists. Correcting who is in an item updates lists too, but whose is only tested.
- The server doesn't serve until it has updated the lists of everyone who was found on a current or overdue page that their withdrawal doesn't list. Finding them is only tested.
- The database is opened with serializable transactions, so requests behave as if they ran one at a time.
- A search never gives out an item's title or content if someone in it has withdrawn a use that was asked for, and hasn't agreed to it again. With `q`, it has no entry at all for such an item.
- A word only narrows the lists that the loaded items were sorted into. Each keeps just its entries that have the word, in the same order and with the same `names` or `lacks`, and gives each its own item's excerpt. Without `q`, no entry has an excerpt.
- A search looks up the names only of people whose consent to be named stands on the day of the search. That it also lasts through the end date is only tested.

### What the proofs leave out
- They stop at the SQL. They know what each statement's function is given and what it returns, but not which rows it reads or writes. So finding the right items, people, placements and withdrawals is only tested.
- That a search's items are judged by exactly the uses and end date that were asked for is only tested. So is whether a proposed replacement is shown beside the right placement.
- They don't say that a reply comes in time. The times that were measured are below.
- They don't cover another program that writes to the database.

### Checked by Postgres at each commit
- A withdrawal lists a placement at most once, and neither a withdrawal nor an entry in its list is changed or deleted.
- A consent form, and a placement's item and publication, are never changed. A placement that was taken down isn't put back, and keeps its uses and end date.
- A publication never loses a use, and its end date never comes forward. When it gains a use, so does each placement that's up, and a placement's uses change in no other way.

All but "at most once" are triggers, so the role that runs the migrations has to be able to create those.

### Only tested
- The SQL, the sieve that chooses which items a search loads, how the rows are put together for the functions that decide, and how their answers get into a reply. Also that each correction updates the right people's lists, and that replacements are the newest that suit. These are compared with a plain model, over random histories of consents, withdrawals, placements, replacements, renewals, corrections, and restarts on rows that were saved with no check and no update of a list. After each step, the test compares a search with its names and text, the same search for a word, the flags, and every withdrawal's list.
- That the SQL finds every item that has a word, and that following `next` gives each once. Those are compared with a plain model on random texts. Also that `next` doesn't tell whether a withdrawn item has the word, and the limits on `q`.
- That the SQL finds a word in every spelling, and that `name` finds just what `q` would. Both are tried on random texts. test/spellings.py also tries a search for each letter that Python's Unicode tables give two spellings (of Korean's syllables, one in a hundred), and random texts in a dozen scripts.
- That no route ignores a name in its query. Every route is sent each name that any route takes, and some that none does.
- That a renewal isn't refused when all is cleared, which placements its check gives as `blocked`, and that `ask` has each person once, in order, and nobody else. The random histories compare those too.
- The other reasons for a lacking consent, refusing a form or a placement for its dates, and each role's rights.
- That no other reply gives a name away. An editor's replies are compared in two worlds that differ only in two people's names.
- That a placement which races a withdrawal or a change to who is in its item is either refused or listed, that a withdrawal which races such a change lists the placement, and that a retried withdrawal is recorded once. Also that a renewal which races a withdrawal is either refused or listed, and that it can't cross with a placement that its terms rule out.
- Size: test/largest_inputs_and_races.py runs the built server on 50,000 photos, 120,000 people, a withdrawal of 2,000 placements, and a correction that touches 1,000 withdrawals. It then adds 800 crowds that aren't cleared, 8,000 withdrawals by one person, two more copies that start at once on 1,050 people's lists while the first takes withdrawals, and a list that's too large for one reply. Its slowest request takes a few seconds. A start takes up to about 3 ms for each withdrawal of someone who is on a page that it doesn't list, which includes those who have agreed again.
- test/words.py searches for a word in 50,000 photos, in 50,000 whose people have withdrawn, in 800 crowds, and in 2,000 of the longest quotations. No index serves `q`, so a rare word reads the whole project. That takes up to a quarter of a second for 50,000 photos, up to 2 seconds if all their people have withdrawn, and 3 to 4 seconds for 50,000 of the longest quotations, which was measured by hand. A page of 100 excerpts from the longest quotations takes about a second.
- test/renewal.py checks, renews and takes down a report of 2,000 placements, and one of 100 crowds of 1,000 people. Each request takes about a second at most. It also races renewals of 2,000 placements with withdrawals.
- Projects in which next to nothing is cleared. A search, or a look for replacements, then reads the whole project once, however many placements and sets of uses there are. So its time grows with the number of items and of people in them. These were measured on four cores with Postgres 15, and the scripts fail if a request takes ten seconds.

| Project | Requests | Time | Measured by |
|-|-|-|-|
| 10,000 photos of 40 people, whose forms end too soon or were withdrawn | A withdrawal, its list, the flags, a search | 0.1 s each | test/flags_among_group_photos.py |
| 20,000 photos of 30 children, whose guardian was removed | The flags with five placements, a renewal's check, a withdrawal, a search | 0.15 s each | test/flags_among_group_photos.py |
| The same | 16 requests for the flags at once, and a withdrawal among them | Under 1 s each | test/flags_among_group_photos.py |
| 15,000 photos of 30 people, of whom only the last lacks a consent, or which the publication has already | A withdrawal with up to 15 sets of uses, a search | 0.6 to 1.1 s | test/replacements_far_back.py |
| 50,000 photos of three people each, no two the same | A flagged placement, a search | 1 to 1.5 s | Hand |
| 200,000 photos of ten, from 200,000 people | A flagged placement, a search | 1.3 to 2.1 s | Hand |
| 50,000 photos of ten, all in one publication, and one of them flagged in 2,000 publications | The withdrawal, and the flags, which judge all 52,000 placements | 1.5 s and 5 s | Hand |

# Photos Cleared for Publication

A charity's reports are full of people who trusted it with their pictures and their words. This service finds the photos and quotations that everyone in them has agreed to have published. When someone withdraws, it lists the pages that have to change, and proposes replacements.

Field workers record people, their consent forms, and who is in each photo or quotation, which is called an *item*. A form covers some of four *uses*: `print`, `web`, `fundraising` and `name`. Editors search a project for items, and put them on a publication's pages. One item on one page is a *placement*.

An item is *cleared* if everyone in it has agreed to every intended use through the publication's end date. A child's consent has to come from a recorded guardian. Only a cleared item can be placed, and a placement that stops being cleared is *flagged*.

It's an HTTP service that keeps its records in Postgres. The photos' files are kept elsewhere, and each item says where.

## Running it
You need Stet, Postgres 14 or later, and for the example, bash and curl 7.82 or later. This builds the server and starts it at http://127.0.0.1:8080, on a development database that's kept in data/.

    stet build
    export ADMIN_TOKEN=$(openssl rand -hex 16)
    kit/bin/with-database tmp/main &
    until curl -sf -o /dev/null 127.0.0.1:8080/healthz; do sleep 1; done
    api() { curl -s "127.0.0.1:8080$1" -H "Authorization: Bearer $ADMIN_TOKEN" "${@:2}"; echo; }

The example needs that database to be new, since it counts on ids that begin at 1. First, Amina signs for her daughter Zawadi, and a field worker adds a photo of Zawadi and one of a well.

    api /projects --json '{"name": "Wells"}'
    api /people --json '{"name": "Amina", "born_on": "1990-05-05"}'
    api /people --json '{"name": "Zawadi", "born_on": "2018-01-01"}'
    api /people/2/guardians/1 -X PUT
    api /people/2/consents --json '{"given_by": 1, "given_on": "2026-11-02", "last_day": "2035-12-31",
      "uses": ["print", "web"], "evidence": "form 17"}'
    api /projects/1/items --json '{"kind": "photo", "title": "First water", "content": "wells/1.jpg", "people": [2]}'
    api /projects/1/items --json '{"kind": "photo", "title": "The well", "content": "wells/2.jpg", "people": []}'

An editor looks for photos for a printed appeal. The well is in `cleared`. Zawadi's photo is in `lacking_one`, which says that her consent to `fundraising` was `never_given`.

    api '/projects/1/search?use=print&use=fundraising&through=2030-12-31'

Her photo is cleared for print alone, so it goes on page 12 of the impact report. Then her consent is withdrawn. The last reply has page 12 in `affected`, as `flagged`, with the well in its `replacements`.

    api /publications --json '{"title": "Impact report", "uses": ["print"], "ends_on": "2030-12-31"}'
    api /publications/1/placements --json '{"item_id": 1, "page": "12"}'
    api /people/2/withdrawals --json '{}'

[docs/ROUTES.md](docs/ROUTES.md) has every route, and carries this example on to searching for a word and renewing a publication. [docs/TIMES.md](docs/TIMES.md) has the times that were measured on large archives. [NOTES.md](NOTES.md) has the rules, and [AGENTS.md](AGENTS.md) is a guide to the code.

In production, run the program itself with `ADMIN_TOKEN` and `DATABASE_URL` set, and `HOST`, `PORT` and `HOSTS` (the names that it answers to) as needed. Its role in the database has to be able to create triggers. An upgrade needs no step by hand, since each start migrates the database and completes the withdrawals' lists. If an older copy went on serving after that, restart a new one once the last old one has stopped.

## Limits to know of
- Someone who was entered twice has to withdraw under each entry.
- A withdrawn item's text is withheld only from searches for a withdrawn use. A search for another use still shows it.
- No route corrects a title, or lists the accounts.
- East of UTC, a form can't be entered until its date has begun in UTC.
- A renewal's check has no pages, and gets 507 if its reply is too large.
- A write that's repeated under the same `Idempotency-Key` header is done once, except a request for a token. Each repeat of that makes a new token, and ends the last one.

## What's proved
`stet prove` proves these for any records. Where one is about what the server saves or gives out, it goes by the rows that the server read.

- **Clearance.** An item is judged cleared exactly when everyone in it has a form for each use that's from the right person, lasts through the end date, and is dated at least two days after any withdrawal of that use. So a form that may have been signed before a withdrawal never counts for that use, in any time zone.
- **Placements.** No placement or renewal is saved unless it's cleared, by records that are read in the same serializable transaction. A placement is judged `flagged` exactly when it's current and isn't cleared, and `overdue` exactly when it's still on the web after its end date.
- **Withdrawals.** A withdrawal isn't backdated, and ends all of the person's forms for its uses. Of the placements that were found to show the person, it lists exactly those that it affects. Correcting a person, or removing their guardian, updates that person's lists.
- **Searches.** The items that a search loads are sorted correctly into `cleared` and `lacking_one`. A search never gives out an item's text for a use that stands withdrawn, and looks up names only for people who have agreed to be named.
- **Words.** A word only narrows the loaded items, and whether it matches a text doesn't depend on how the accents are stored. An excerpt is the first match, unaltered, with up to 20 characters on each side.
- **Replacements.** The last check on proposals keeps exactly the items that are cleared for the page, and that its publication wasn't found to have.
- **Whom to ask.** A renewal's check names everyone whose signature a blocked page needs, unless someone has withdrawn from that page. It never asks anyone for a use that stands withdrawn.

Postgres also checks, at each commit, that a withdrawal lists a placement at most once, that no form, withdrawal or entry in a list is changed, and that a publication never loses a use or ends sooner.

## What's only tested
The proofs stop at the SQL, so finding the right items, people, placements and withdrawals is only tested. So is how an answer gets into a reply. The tests compare those with a plain model, over random histories of forms, placements, withdrawals, corrections, renewals and restarts.

These are only tested too:
- A search judges by exactly the uses and the date that were asked for, and gives a name only if its consent lasts through that date.
- Replacements are the newest that suit, and each goes through the last check and is shown beside the right placement.
- A correction updates the lists of everyone else whom it touches, and a start finds every list that's short.
- A word is found in every item that has it, and a name is found just as a word is. What counts as one letter, and where a match lies among the characters that were entered, rest on helpers that the proofs share with the code.
- Each role keeps to its routes, no other reply gives a name away, and no route ignores part of its query.
- A form or a placement is refused for its dates when it should be. A renewal isn't refused when all is cleared, and its check gives every placement that blocks it.
- A withdrawal misses no page when it races a placement, a correction or a renewal, and one that's sent again is recorded once.
- Replies come in time on large archives.

`stet test --scripts` runs the tests. Neither they nor the proofs cover another program that writes to the database while the server runs.

# Photos Cleared for Publication

An HTTP service, on Postgres, that finds a charity's photos and quotations for which everyone involved has consented to the intended use, and flags the pages that a withdrawal affects.

Field workers record people, what they agreed to, and who is in each item. Editors search, and place items on pages. The uses are `print`, `web`, `fundraising` and `name`. Photo files are kept elsewhere, and an item says where. NOTES.md has the rules, and the questions that the brief left open.

## Running it
Postgres 14 or later has to be installed. `stet build` writes the program to tmp/main.

    export ADMIN_TOKEN=$(openssl rand -hex 16)
    kit/bin/with-database tmp/main &

That serves http://127.0.0.1:8080 on a development database. In production, run the program itself with `DATABASE_URL` set, and `HOST`, `PORT` and `HOSTS` (the names that it answers to) as needed.

This places a child's photo in a report, and then withdraws it. The last reply lists page 12, and proposes the photo of the well.

    api() { curl -s "127.0.0.1:8080$1" -H "Authorization: Bearer $ADMIN_TOKEN" "${@:2}"; echo; }
    api /projects --json '{"name": "Wells"}'
    api /people --json '{"name": "Amina", "born_on": "1990-05-05"}'
    api /people --json '{"name": "Zawadi", "born_on": "2018-01-01"}'
    api /people/2/guardians/1 -X PUT
    api /people/2/consents --json '{"given_by": 1, "given_on": "2026-11-02", "last_day": "2035-12-31",
      "uses": ["print", "web"], "evidence": "form 17"}'
    api /projects/1/items --json '{"kind": "photo", "title": "First water", "content": "wells/1.jpg", "people": [2]}'
    api /projects/1/items --json '{"kind": "photo", "title": "The well", "content": "wells/2.jpg", "people": []}'
    api '/projects/1/search?use=print&use=fundraising&through=2030-12-31'
    api /publications --json '{"title": "Impact report", "uses": ["print"], "ends_on": "2030-12-31"}'
    api /publications/1/placements --json '{"item_id": 1, "page": "12"}'
    api /people/2/withdrawals --json '{}'

## Routes
Each request has a bearer token. An admin may call every route.

| Route | Who | What it does |
|-|-|-|
| `POST /accounts` | admin | Takes a `name`, and a `role` of `field_worker`, `editor` or `admin` |
| `POST /accounts/:id/token` | admin | Returns a new token, and ends the last one |
| `POST /projects` | field worker | Takes a `name` |
| `GET /projects` | any | |
| `POST /people`, `PUT /people/:id` | field worker | Adds or corrects a `name` and `born_on` |
| `GET /people?name=`, `GET /people/:id` | field worker | Finds people, or shows one with their guardians |
| `PUT`, `DELETE /people/:id/guardians/:guardian_id` | field worker | |
| `POST`, `GET /people/:id/consents` | field worker | Takes `given_by`, `given_on`, `last_day`, `uses` and `evidence` |
| `POST`, `GET /projects/:id/items` | field worker | Takes a `kind` of `photo` or `quotation`, `title`, `content` and `people` |
| `PUT /items/:id/people` | field worker | Corrects an item's `people` |
| `GET /projects/:id/search?use=&through=&kind=` | any | Returns `cleared` and `lacking_one`, newest first. Repeat `use` for several. If one is `name`, cleared items come with their `names` |
| `POST /publications` | editor | Takes a `title`, `uses` and `ends_on` |
| `POST /publications/:id/placements` | editor | Takes an `item_id`, a `page`, and any `extra_uses` of that page. It's 409 unless the item is cleared |
| `GET /publications`, `GET /publications/:id/placements` | any | |
| `DELETE /placements/:id` | editor | Records that it was taken down |
| `POST /placements/:id/replacement` | editor | Swaps in another `item_id`, if that's cleared |
| `POST /people/:id/withdrawals` | any | Withdraws the given `uses`, or all of them for `{}`. Returns the `affected` placements |
| `GET /withdrawals?person_id=`, `GET /withdrawals/:id` | any | Lists withdrawals, or shows one with its `affected` placements |
| `GET /flags`, `GET /placements/:id` | any | Lists every current placement that isn't cleared, or shows how one stands |

- A placement's `status` is `flagged`, `cleared`, `ended` or `removed`. A flagged one says what it `lacks`, and has up to three `replacements`: the newest cleared items of the same project and kind that the publication doesn't already have.
- A lacking consent's `reason` is `never_given`, `ends_too_soon`, `wrong_giver` or `withdrawn`.
- Lists and searches come in pages of up to 100 (`limit`). Pass a reply's `next` as `after` until there's none, even if a page is short. `/flags` and a withdrawal's placements come whole.
- A write that's repeated under the same `Idempotency-Key` header is done once.

## What's proved, and what's tested
These are proved of the functions that decide, for any records that they're given:
- An item is judged cleared exactly when everyone in it has, for every intended use, a consent that comes from the right person, lasts through the end date, and is later than each withdrawal of that use. Each consent that's judged lacking really is, and none is left out.
- A consent that was given under the age of 18 counts only if it's from a recorded guardian, who was adult. Any other counts only if it's the person's own.
- A withdrawal leaves none of the person's consents standing for its uses.
- The set of placements that a withdrawal affects has exactly those that are current and put the person to a withdrawn use that they haven't agreed to again.

The database's keys stop a withdrawal from listing a placement twice.

The rest is only tested:
- Loading the records, the SQL that narrows a search, sorting its results into the two lists, refusing a placement, flagging and proposing replacements. These are compared with a plain model, over random histories.
- The reason that's given for a lacking consent, each role's rights, and keeping names from editors.
- That a placement which races a withdrawal is either refused or listed, and that a retried withdrawal is recorded once.
- Size: test/large.py runs the built server on 50,000 photos, 120,000 people and a withdrawal of 2,000 placements. Its slowest request takes about a second.

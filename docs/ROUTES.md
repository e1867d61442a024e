# Routes
Each request has a bearer token. An admin may call every route.

| Route | Who | What it does |
|-|-|-|
| `POST /accounts` | admin | Takes a `name`, and a `role` of `field_worker`, `editor` or `admin` |
| `POST /accounts/:id/token` | admin | Returns a new token, and ends the last one. It's 409 for account 1, whose token is replaced by changing `ADMIN_TOKEN` |
| `POST /projects` | field worker | Takes a `name` |
| `GET /projects` | any | |
| `POST /people`, `PUT /people/:id` | field worker | Adds or corrects a `name` and `born_on` |
| `GET /people?name=`, `GET /people/:id` | field worker | Finds people, or shows one with their guardians. `name` matches as a search's `q` does, and has up to 200 characters. Without it, or if it's empty, everyone is listed |
| `PUT`, `DELETE /people/:id/guardians/:guardian_id` | field worker | |
| `POST`, `GET /people/:id/consents` | field worker | Takes `given_by`, `given_on`, `last_day`, `uses` and `evidence` |
| `POST`, `GET /projects/:id/items` | field worker | Takes a `kind` of `photo` or `quotation`, `title`, `content` and `people` |
| `PUT /items/:id/people` | field worker | Corrects an item's `people` |
| `GET /projects/:id/search?use=&through=&kind=&q=` | any | Returns `cleared` and `lacking_one`, newest first. Repeat `use` for several. If one is `name`, cleared items come with their `names`. `kind` and `q` are optional |
| `POST /publications` | editor | Takes a `title`, `uses` and `ends_on` |
| `POST /publications/:id/placements` | editor | Takes an `item_id`, a `page`, and any `extra_uses` of that page. It's 409 unless the item is cleared |
| `GET /publications`, `GET /publications/:id/placements` | any | |
| `POST /publications/:id/renewal` | editor | Takes a new `ends_on`, and any `add_uses`, and returns the publication. It's 409 unless every placement that's up is cleared on those terms, and 400 for a date before today or the present end date |
| `GET /publications/:id/renewal?ends_on=&add_uses=` | any | Checks that renewal, and changes nothing. Returns all that's `blocked`, and whom to `ask`. Repeat `add_uses` for several, or leave it out for none |
| `DELETE /placements/:id` | editor | Records that it was taken down |
| `DELETE /publications/:id/placements` | editor | Takes down every placement that's up. It's 204 even if there are none |
| `POST /placements/:id/replacement` | editor | Swaps in another `item_id`, if that's cleared |
| `POST /people/:id/withdrawals` | any | Withdraws the given `uses`, or all of them for `{}`. Returns the `affected` placements |
| `GET /withdrawals?person_id=`, `GET /withdrawals/:id` | any | Lists withdrawals, or shows one with its `affected` placements |
| `GET /flags`, `GET /placements/:id` | any | Lists every placement that's `flagged` or `overdue`, or shows how one stands |

## Every route
- Lists and searches come in pages of up to 100 (`limit`). Pass a reply's `next` as `after` until there's none, even if a page is short. `/flags` and a withdrawal's placements come whole, unless a GET passes `limit`.
- If one of those two is too large or too slow for one reply, it gets a 5xx, so ask for it in pages. A new withdrawal is saved even then, and `GET /withdrawals?person_id=` finds it.
- A query parameter that a route doesn't take is 400, with the `code` `unknown_name` and its name as `field`, and nothing is changed. No route that writes takes any. A caller without the right to the route gets 401 or 403 first.
- A write that's repeated under the same `Idempotency-Key` header is done once, except a request for a token. That's done again, since a token is never stored and so can't be sent twice.

## Consents and withdrawals
- A lacking consent's `reason` is `never_given`, `ends_too_soon`, `wrong_giver` or `withdrawn`.
- For a withdrawn use, a form counts only if it's dated at least two days after the withdrawal's day, whenever it was entered. That's because a withdrawal's day is UTC's and a form's date is local: in Fiji, a form signed at 8 in the morning on 7 January comes before a withdrawal at 10, whose day is the 6th. The dates can't tell that from a real change of heart, so someone who agrees again sooner has to sign a later form. An earlier form is still recorded, and counts for its other uses.

## Searches
- If an item lacks a consent that's `withdrawn`, a search gives its `title` and `content` as empty text, whoever searches. Any other item keeps them, so that an editor can judge whether it's worth asking for. So do flags, placements and withdrawals' lists, so that an editor can find it on the page, and a field worker's list of items.
- A search's `q` is one word or phrase, in plain text, of 1 to 100 characters once the spaces at its ends are dropped. It keeps the items that have it in their title or a quotation's words, even inside a longer word. Case makes no difference, but an accent does. How an accent is stored doesn't: spellings that Unicode calls canonically equivalent find, and are found by, the same things. Each entry then has an `excerpt`: the first match as it was entered, with up to 20 characters on each side, from the title if that matches.
- A search with `q` leaves out any item whose text it would withhold, since finding it would tell what it says. Search without `q` to see those.

## Placements
- A placement's `status` is `flagged`, `cleared`, `overdue`, `ended` or `removed`. A flagged one says what it `lacks`, and has up to three `replacements`: the newest cleared items of the same project and kind that the publication doesn't already have.
- After its end date, a placement that's still up is `overdue` if `web` is among its uses, and otherwise `ended`. An overdue one `lacks` what its uses other than print lack through today, which may be nothing, and has no `replacements`. Nothing can be placed or swapped in a publication that has ended.

## Renewals
- A renewal gives its terms to the placements that are up, which keep their ids, pages and extra uses. Those that were taken down keep the uses and end date that they had.
- A renewal's `blocked` has each placement that would stop it, by id, as the flags would show it on the new terms. `ask` has each person who lacks a consent in one of those, with the `uses` that they lack and the number of `placements` that they hold up, most first and then by id. A placement that lacks anything as `withdrawn` adds nothing to `ask`. If the publication has ended, take such a placement down, renew, and then place its replacement.

## More examples
### Searching for a word
This goes on from the example in README.md, and keeps only the items that have "well" in them.

    api '/projects/1/search?use=print&through=2030-12-31&q=WELL'

The photo of the well is alone in `cleared`, and has `"excerpt": "The well"` beside its `item`. `q=water` finds nothing, since "First water" has been withdrawn.

### Renewing a publication
This goes on from there too. Amina agrees to print, and her photo goes on page 3. The editor then wants the report online, for two more years.

    api /people/1/consents --json '{"given_by": 1, "given_on": "2026-11-02", "last_day": "2035-12-31",
      "uses": ["print"], "evidence": "form 18"}'
    api /projects/1/items --json '{"kind": "photo", "title": "The pump", "content": "wells/3.jpg", "people": [1]}'
    api /publications/1/placements --json '{"item_id": 3, "page": "3"}'
    api '/publications/1/renewal?ends_on=2032-12-31&add_uses=web'

The check has both pages in `blocked`. Page 12 was withdrawn, so it has to be replaced, and `ask` has only Amina: `[{"person_id": 1, "uses": ["web"], "placements": 1}]`. She signs, and the editor swaps in the well. The check then has both lists empty, and the renewal returns the report on its new terms.

    api /people/1/consents --json '{"given_by": 1, "given_on": "2026-12-01", "last_day": "2035-12-31",
      "uses": ["web"], "evidence": "form 19"}'
    api /placements/1/replacement --json '{"item_id": 2}'
    api '/publications/1/renewal?ends_on=2032-12-31&add_uses=web'
    api /publications/1/renewal --json '{"ends_on": "2032-12-31", "add_uses": ["web"]}'

From 1 January 2033, `/flags` has both pages as `overdue`, until the report is renewed again or taken down.

    api /publications/1/placements -X DELETE

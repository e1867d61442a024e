#!/usr/bin/env python3
"""Runs the built server on two archives of group photos, of which none is cleared."""
import time
from concurrent.futures import ThreadPoolExecutor
from contextlib import contextmanager

from serving import PORT, call, promptly, run_sql, running, send, wait_for_server

END = "2030-12-31"

# 10,000 photos of 40 people each. Their forms end by 2029, and 200 of them have withdrawn the web.
GROUPS = """
insert into person (name, born_on) select 'P', '1990-01-01' from generate_series(1, 10000);
insert into consent (person_id, given_by, given_on, last_day, uses, evidence, recorded_by)
  select id, id, date '2020-01-01' + k, date '2029-12-31' - id::int % 700, '{print,web,fundraising}', 'form', 1
  from person, generate_series(1, 2) k;
insert into item (project_id, kind, title, content) select 1, 'photo', 'Group', 'x.jpg' from generate_series(1, 10000);
insert into appearance
  select id, 1 + (id * 40 + k) % 10000 from item, generate_series(1, 40) k where title = 'Group';
insert into withdrawal (person_id, uses, withdrawn_on, recorded_by)
  select id, '{web}', '2024-01-01', 1 from person where id % 50 = 0;
vacuum analyze person, guardianship, consent, withdrawal, item, appearance;
"""

# A head teacher has signed for 1,000 children, who are in 20,000 class photos.
CLASSES = """
insert into person (name, born_on) select 'Child', '2016-01-01' from generate_series(1, 1000);
insert into person (name, born_on) values ('Head', '1970-01-01');
insert into guardianship select n, 1001 from generate_series(1, 1000) n;
insert into consent (person_id, given_by, given_on, last_day, uses, evidence, recorded_by)
  select n, 1001, date '2024-01-01' + 365 * k, '2035-12-31', '{print,web,fundraising,name}', 'form', 1
  from generate_series(1, 1000) n, generate_series(0, 2) k;
insert into item (project_id, kind, title, content) select 1, 'photo', 'Class', 'x.jpg' from generate_series(1, 20000);
insert into appearance select n, 1 + (n * 30 + k) % 1000 from generate_series(1, 20000) n, generate_series(1, 30) k;
vacuum analyze person, guardianship, consent, withdrawal, item, appearance;
"""


@contextmanager
def afresh():
    """Serves an empty database, with one project."""
    run_sql("set client_min_messages = warning; drop schema public cascade; create schema public")
    with running(PORT):
        wait_for_server(PORT)
        call("POST", "/projects", {"name": "Schools"})
        yield


def add_photo(people):
    return call("POST", "/projects/1/items", {"kind": "photo", "title": "Photo", "content": "x.jpg", "people": people})["id"]


def search(query):
    """Follows `next` to the end, and returns the ids in `cleared` and in `lacking_one`."""
    cleared, lacking_one, after = [], [], ""
    while after is not None:
        page = promptly("GET", f"/projects/1/search?{query}&through={END}&after={after}")
        cleared += [entry["item"]["id"] for entry in page["cleared"]]
        lacking_one += [entry["item"]["id"] for entry in page["lacking_one"]]
        after = page.get("next")
    return cleared, lacking_one


def check_group_photos(has_photo_of_nobody):
    spare = [add_photo([])] if has_photo_of_nobody else []
    run_sql(GROUPS)
    uses = ["print", "web", "fundraising"]
    woman = call("POST", "/people", {"name": "Amina", "born_on": "1990-01-01"})["id"]
    form = {"given_by": woman, "given_on": "2020-01-01", "last_day": "2035-12-31", "uses": uses, "evidence": "form"}
    call("POST", f"/people/{woman}/consents", form)
    call("POST", "/publications", {"title": "Report", "uses": uses, "ends_on": END})
    call("POST", "/publications/1/placements", {"item_id": add_photo([woman]), "page": "1"})

    [entry] = promptly("POST", f"/people/{woman}/withdrawals", {})["affected"]
    assert (entry["placement"]["id"], entry["status"]) == (1, "flagged")
    assert [item["id"] for item in entry["replacements"]] == spare
    assert promptly("GET", "/withdrawals/201")["affected"] == [entry]
    assert promptly("GET", "/flags")["items"] == [entry]
    assert promptly("GET", "/flags?limit=1")["items"] == [entry]
    assert promptly("GET", "/placements/1") == entry
    assert search("use=print&use=web&use=fundraising") == (spare, [])


def check_class_photos():
    run_sql(CLASSES)
    call("POST", "/publications", {"title": "Yearbook", "uses": ["print"], "ends_on": END})
    for page, extra_uses in enumerate([[], ["web"], ["name"], ["fundraising"], ["web", "name"]]):
        call("POST", "/publications/1/placements", {"item_id": 1, "page": str(page), "extra_uses": extra_uses})
    for child in range(1, 1001):
        assert send("DELETE", f"/people/{child}/guardians/1001")[0] == 204

    flags = promptly("GET", "/flags")["items"]
    assert [(entry["placement"]["id"], len(entry["lacks"]), entry["replacements"]) for entry in flags] == [
        (1, 30, []), (2, 60, []), (3, 60, []), (4, 60, []), (5, 90, [])]
    assert {gap["reason"] for entry in flags for gap in entry["lacks"]} == {"wrong_giver"}

    checked = promptly("GET", "/publications/1/renewal?ends_on=2031-12-31")
    assert [entry["placement"]["id"] for entry in checked["blocked"]] == [1, 2, 3, 4, 5]
    assert checked["ask"] == [
        {"person_id": child, "uses": ["print", "web", "fundraising", "name"], "placements": 5} for child in range(32, 62)]

    # These take every connection that the server has to the database.
    with ThreadPoolExecutor(16) as pool:
        readers = [pool.submit(promptly, "GET", "/flags") for _ in range(16)]
        time.sleep(0.05)
        assert promptly("POST", "/people/1001/withdrawals", {})["affected"] == []
        assert all(reader.result()["items"] == flags for reader in readers)

    affected = promptly("POST", "/people/32/withdrawals", {})["affected"]
    assert [entry["placement"]["id"] for entry in affected] == [1, 2, 3, 4, 5]
    assert search("use=print") == ([], [])


with afresh():
    check_group_photos(has_photo_of_nobody=False)
with afresh():
    check_group_photos(has_photo_of_nobody=True)
with afresh():
    check_class_photos()

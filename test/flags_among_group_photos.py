#!/usr/bin/env python3
"""Times the flags, a withdrawal's list and a search, in two archives of group photos of which none is cleared."""
import time
from concurrent.futures import ThreadPoolExecutor
from contextlib import contextmanager

from charity import add_consenting, add_item, add_project, add_publication, place, placement_ids, replacement_ids, search
from serving import PORT, promptly, run_sql, running, send, wait_for_server

END = "2030-12-31"

# 10,000 photos of 40 people each. Their forms end by 2029, and 200 of them have withdrawn the web.
GROUPS = """
insert into person (name, born_on) select 'P', '1990-01-01' from generate_series(1, 10000);
insert into consent (person_id, given_by, given_on, last_day, uses, evidence, recorded_by)
  select id, id, date '2020-01-01' + k, date '2029-12-31' - id::int % 700, '{print,web,fundraising}', 'form', 1
  from person, generate_series(1, 2) k;
insert into item (project_id, kind, title, content) select 1, 'photo', 'Group', 'x.jpg' from generate_series(1, 10000);
insert into appearance
  select id, 1 + (id * 40 + k) % 10000 from item, generate_series(1, 40) k where title = 'Group';
insert into withdrawal (person_id, uses, withdrawn_on, recorded_by)
  select id, '{web}', '2024-01-01', 1 from person where id % 50 = 0;
vacuum analyze person, guardianship, consent, withdrawal, item, appearance;
"""

# A head teacher has signed for 1,000 children, who are in 20,000 class photos.
CLASSES = """
insert into person (name, born_on) select 'Child', '2016-01-01' from generate_series(1, 1000);
insert into person (name, born_on) values ('Head', '1970-01-01');
insert into guardianship select n, 1001 from generate_series(1, 1000) n;
insert into consent (person_id, given_by, given_on, last_day, uses, evidence, recorded_by)
  select n, 1001, date '2024-01-01' + 365 * k, '2035-12-31', '{print,web,fundraising,name}', 'form', 1
  from generate_series(1, 1000) n, generate_series(0, 2) k;
insert into item (project_id, kind, title, content) select 1, 'photo', 'Class', 'x.jpg' from generate_series(1, 20000);
insert into appearance select n, 1 + (n * 30 + k) % 1000 from generate_series(1, 20000) n, generate_series(1, 30) k;
vacuum analyze person, guardianship, consent, withdrawal, item, appearance;
"""


@contextmanager
def afresh():
    """Serves an empty database, with one project."""
    run_sql("set client_min_messages = warning; drop schema public cascade; create schema public")
    with running(PORT):
        wait_for_server(PORT)
        add_project("Schools")
        yield


def check_group_photos(has_photo_of_nobody):
    spare = [add_item(1, [])] if has_photo_of_nobody else []
    run_sql(GROUPS)
    uses = ["print", "web", "fundraising"]
    woman = add_consenting(uses, "2035-12-31")
    place(add_publication(uses, END), add_item(1, [woman]))

    [entry] = promptly("POST", f"/people/{woman}/withdrawals", {})["affected"]
    assert (entry["placement"]["id"], entry["status"]) == (1, "flagged")
    assert replacement_ids(entry) == spare
    assert promptly("GET", "/withdrawals/201")["affected"] == [entry]
    assert promptly("GET", "/flags")["items"] == [entry]
    assert promptly("GET", "/flags?limit=1")["items"] == [entry]
    assert promptly("GET", "/placements/1") == entry
    assert search(1, uses, END) == (spare, [])


def check_class_photos():
    run_sql(CLASSES)
    yearbook = add_publication(["print"], END)
    for page, extra_uses in enumerate([[], ["web"], ["name"], ["fundraising"], ["web", "name"]]):
        place(yearbook, 1, page, extra_uses)
    for child in range(1, 1001):
        assert send("DELETE", f"/people/{child}/guardians/1001")[0] == 204

    flags = promptly("GET", "/flags")["items"]
    assert [(entry["placement"]["id"], len(entry["lacks"]), entry["replacements"]) for entry in flags] == [
        (1, 30, []), (2, 60, []), (3, 60, []), (4, 60, []), (5, 90, [])]
    assert {gap["reason"] for entry in flags for gap in entry["lacks"]} == {"wrong_giver"}

    checked = promptly("GET", "/publications/1/renewal?ends_on=2031-12-31")
    assert placement_ids(checked["blocked"]) == [1, 2, 3, 4, 5]
    assert checked["ask"] == [
        {"person_id": child, "uses": ["print", "web", "fundraising", "name"], "placements": 5} for child in range(32, 62)]

    # These take every connection that the server has to the database.
    with ThreadPoolExecutor(16) as pool:
        readers = [pool.submit(promptly, "GET", "/flags") for _ in range(16)]
        time.sleep(0.05)
        assert promptly("POST", "/people/1001/withdrawals", {})["affected"] == []
        assert all(reader.result()["items"] == flags for reader in readers)

    affected = promptly("POST", "/people/32/withdrawals", {})["affected"]
    assert placement_ids(affected) == [1, 2, 3, 4, 5]
    assert search(1, ["print"], END) == ([], [])


with afresh():
    check_group_photos(has_photo_of_nobody=False)
with afresh():
    check_group_photos(has_photo_of_nobody=True)
with afresh():
    check_class_photos()

#!/usr/bin/env python3
"""Sends the built server the largest items, withdrawals and corrections, in an archive of 50,000 photos.

It also races withdrawals with placements, with a correction, and with copies that are starting."""
import time
from concurrent.futures import ThreadPoolExecutor
from urllib.parse import quote

from charity import (
    END, USES, add_consenting, add_item, add_project, add_publication, entries, item_ids, pages, place, placement_ids,
    replacement_ids, sets_of)
from serving import PORT, call, run_sql, running, send, wait_for_server

# Project 1 has 50,000 photos, of three people each, and only its oldest is cleared for print.
# Person 1 is in 2,000 of them, which are placed in 200 publications. Project 2 has 100 crowds, each
# of 1,000 other people.
ARCHIVE = f"""
insert into project (name) values ('Wells'), ('Crowds');
insert into person (name, born_on) select 'Person ' || n, '1990-01-01' from generate_series(1, 120000) n;
insert into consent (person_id, given_by, given_on, last_day, uses, evidence, recorded_by)
  select id, id, '2020-01-01', '{END}',
    case when id = 1 or id > 20000 then '{{print,web,name}}' else '{{web}}' end::text[], 'form', 1
  from person;
insert into item (project_id, kind, title, content)
  select case when n <= 50000 then 1 else 2 end, 'photo', 'Photo', n || '.jpg'
  from generate_series(1, 50100) n;
insert into appearance select n, 1 from generate_series(2, 2001) n;
insert into appearance
  select n, 2 + (n * 3 + k) % 19999 from generate_series(2002, 50000) n, generate_series(0, 2) k;
insert into appearance select 50001 + n / 1000, 20001 + n from generate_series(0, 99999) n;
insert into publication (title, uses, ends_on)
  select 'Report', '{{print}}', date '{END}' - n from generate_series(1, 200) n;
insert into placement (publication_id, page, item_id, uses)
  select 1 + n % 200, n::text, n, '{{print}}' from generate_series(2, 2001) n;
analyze person, consent, item, appearance, publication, placement;
"""


def check_searches():
    found = call("GET", f"/projects/1/search?use=web&through={END}")
    assert len(found["cleared"]) == 100 and found["next"]

    found = call("GET", f"/projects/1/search?use=fundraising&use=name&through={END}&limit=1")
    assert item_ids(found["lacking_one"]) == [2001]

    found = call("GET", f"/projects/2/search?use=web&use=print&use=name&through={END}")
    assert [len(entry["names"]) for entry in found["cleared"]] == [1000] * 100


def check_names():
    assert [person["id"] for person in call("GET", "/people?name=PERSON+120000+")["items"]] == [120000]
    assert call("GET", "/people?name=" + quote("ệ" * 200))["items"] == []


def check_withdrawal():
    affected = call("POST", "/people/1/withdrawals", {})["affected"]
    assert placement_ids(affected) == list(range(1, 2001))
    assert all(replacement_ids(entry) == [1] for entry in affected)
    assert call("GET", "/flags")["items"] == affected


def check_largest_item():
    crowd = list(range(20001, 21001))
    body = {"kind": "quotation", "title": "🌍" * 200, "content": "🌍" * 10_000, "people": crowd}
    item = call("POST", "/projects/2/items", body)["id"]
    call("PUT", f"/items/{item}/people", {"people": [person + 1000 for person in crowd]})
    call("POST", "/publications/1/placements", {"item_id": item, "page": "🌍" * 200})
    assert len(call("GET", "/projects/2/items")["items"]) == 100


def withdraw(person):
    status, report = send("POST", f"/people/{person}/withdrawals", {})
    assert status == 201, report
    return report["withdrawal"]["id"]


def check_corrections():
    """A correction works out again the lists of everyone whom it touches."""
    call("PUT", "/people/1", {"name": "Person 1", "born_on": "1991-01-01"})
    affected = call("GET", "/withdrawals/1")["affected"]
    assert placement_ids(affected) == list(range(1, 2001))

    crowd = list(range(30001, 31001))
    item = add_item(2, [])
    placement = place(1, item)
    earlier = [withdraw(person) for person in crowd[3:]]

    # This correction takes long enough for the last three withdrawals to arrive in the middle of it.
    with ThreadPoolExecutor(4) as pool:
        correction = pool.submit(call, "PUT", f"/items/{item}/people", {"people": crowd})
        time.sleep(0.1)
        meanwhile = list(pool.map(withdraw, crowd[:3]))
        correction.result()

    for withdrawal in [earlier[0], earlier[-1]] + meanwhile:
        affected = call("GET", f"/withdrawals/{withdrawal}")["affected"]
        assert placement_ids(affected) == [placement]


def check_races():
    for person in range(100, 110):
        item, site = add_item(1, [person]), add_publication(["web"])
        calls = [(f"/publications/{site}/placements", {"item_id": item, "page": str(n)}) for n in range(8)]
        calls.insert(4, (f"/people/{person}/withdrawals", {}))
        with ThreadPoolExecutor(len(calls)) as pool:
            replies = list(pool.map(lambda each: send("POST", *each), calls))

        status, report = replies.pop(4)
        assert status == 201, report
        assert all(status == 201 or reply.get("code") == "not_cleared" for status, reply in replies), replies
        placed = sorted(reply["id"] for status, reply in replies if status == 201)
        assert placement_ids(report["affected"]) == placed


def check_repeated_withdrawals():
    """Any role can add withdrawals, and none is ever deleted, so they mustn't block a correction."""
    run_sql("""insert into withdrawal (person_id, uses, withdrawn_on, recorded_by)
      select 50, '{web}', '2021-01-01', 1 from generate_series(1, 8000)""")
    call("PUT", "/people/50", {"name": "Person 50", "born_on": "2015-01-01"})


def check_every_set_of_uses():
    """A photo is on a page for each set of uses, and one pass over 800 crowds finds that none can replace it."""
    project, person = add_project("Rallies"), add_consenting()
    run_sql(f"""
      with crowd as (
        insert into person (name, born_on)
        select 'Unasked', '1990-01-01' from generate_series(1, 1000) returning id
      ), photo as (
        insert into item (project_id, kind, title, content)
        select {project}, 'photo', 'Rally', n || '.jpg' from generate_series(1, 800) n returning id
      )
      insert into appearance select photo.id, crowd.id from photo, crowd;
      analyze person, item, appearance""")
    item = add_item(project, [person])
    placed = [place(add_publication(uses), item) for uses in sets_of(USES)]

    affected = call("POST", f"/people/{person}/withdrawals", {})["affected"]
    assert [(entry["placement"]["id"], entry["replacements"]) for entry in affected] == [(id, []) for id in placed]


def check_upgrade():
    """Two copies start at once on the lists of 1,050 people, while the first one takes withdrawals.

    Each person withdrew, signed again, and was then placed. Only the odd ones waited two days."""
    project = add_project("Earlier")
    run_sql(f"""
      insert into withdrawal (person_id, uses, withdrawn_on, recorded_by)
        select n, '{{print}}', '2021-01-01', 1 from generate_series(40001, 41050) n;
      insert into consent (person_id, given_by, given_on, last_day, uses, evidence, recorded_by)
        select n, n, date '2021-01-02' + n % 2, '{END}', '{{print}}', 'form', 1 from generate_series(40001, 41050) n;
      insert into item (id, project_id, kind, title, content)
        select 100000 + n, {project}, 'photo', 'Photo', n || '.jpg' from generate_series(40001, 41050) n;
      insert into appearance select 100000 + n, n from generate_series(40001, 41050) n;
      insert into placement (publication_id, page, item_id, uses)
        select 1, n::text, 100000 + n, '{{print}}' from generate_series(40001, 41050) n;
      analyze withdrawal, placement, affected""")

    started = time.monotonic()
    with running(PORT + 1), running(PORT + 2):
        for person in range(50001, 50101):
            withdraw(person)
        wait_for_server(PORT + 1)
        wait_for_server(PORT + 2)
        print(f"{time.monotonic() - started:6.2f} s  two more copies started", flush=True)

    listed = run_sql("""
      select person_id, page
      from affected join withdrawal on withdrawal.id = withdrawal_id join placement on placement.id = placement_id
      where person_id between 40001 and 41050 order by person_id""")
    assert listed.split() == [f"{person}|{person}" for person in range(40002, 41051, 2)]


def check_longest_quotations():
    """Each entry has four of the longest quotations, so the list is too large for one reply."""
    project, person = add_project("Stories"), add_consenting()
    for people in [[20001], [20002], [20003], [person]]:
        item = add_item(project, people, "Story", "quotation", "🌍" * 10_000)
    run_sql("update placement set removed_at = now() where removed_at is null")
    run_sql(f"""insert into placement (id, publication_id, page, item_id, uses)
      select n, 1, n::text, {item}, '{{print}}' from generate_series(10001, 11500) n""")
    placed = list(range(10001, 11501))

    # It's saved even though its reply can't be made.
    send("POST", f"/people/{person}/withdrawals", {})
    [withdrawal] = call("GET", f"/withdrawals?person_id={person}")["items"]
    for path, field in [(f"/withdrawals/{withdrawal['id']}", "affected"), ("/flags", "items")]:
        assert placement_ids(entries(pages(path, limit=100), field)) == placed


with running(PORT):
    wait_for_server(PORT)
    run_sql(ARCHIVE)
    check_searches()
    check_names()
    check_withdrawal()
    check_largest_item()
    check_corrections()
    check_races()
    check_repeated_withdrawals()
    check_every_set_of_uses()
    check_upgrade()
    check_longest_quotations()

#!/usr/bin/env python3
"""Runs the built server on renewals of large publications, with real races."""
import time
from concurrent.futures import ThreadPoolExecutor

from charity import placement_ids
from serving import PORT, call, promptly, run_sql, running, send, wait_for_server

RENEWAL = {"ends_on": "2999-12-31", "add_uses": ["web"]}
CHECK = "renewal?ends_on=2999-12-31&add_uses=web"


def add_report(photos, people_in_each):
    """Adds a print report whose people have all agreed to print and web, and are in one photo each.

    Returns its path, and the ids of its first person and its first placement."""
    project = run_sql("insert into project (name) values (gen_random_uuid()) returning id")
    report, person, item, placement = map(int, run_sql("""
      select (select count(*) from publication) + 1, (select count(*) from person) + 1,
        (select count(*) from item) + 1, (select count(*) from placement) + 1""").split("|"))
    run_sql(f"""
      insert into person (name, born_on)
        select 'Person', '1990-01-01' from generate_series(1, {photos * people_in_each});
      insert into consent (person_id, given_by, given_on, last_day, uses, evidence, recorded_by)
        select id, id, '2020-01-01', '2999-12-31', '{{print,web}}', 'form', 1 from person where id >= {person};
      insert into item (project_id, kind, title, content)
        select {project}, 'photo', 'Photo', n || '.jpg' from generate_series(1, {photos}) n;
      insert into appearance select {item} + (id - {person}) / {people_in_each}, id from person where id >= {person};
      insert into publication (title, uses, ends_on) values ('Report', '{{print}}', '2998-12-31');
      insert into placement (publication_id, page, item_id, uses)
        select {report}, id::text, id, '{{print}}' from item where id >= {item} order by item.id;
      analyze person, consent, item, appearance, publication, placement""")
    return f"/publications/{report}", person, placement


def check_large_report(photos, people_in_each):
    report, person, placement = add_report(photos, people_in_each)
    assert promptly("GET", f"{report}/{CHECK}") == {"blocked": [], "ask": []}

    checked = promptly("GET", f"{report}/{CHECK}&add_uses=name")
    assert placement_ids(checked["blocked"]) == list(range(placement, placement + photos))
    assert checked["ask"] == [
        {"person_id": person + n, "uses": ["name"], "placements": 1} for n in range(photos * people_in_each)]

    assert promptly("POST", f"{report}/renewal", RENEWAL)["uses"] == ["print", "web"]
    last = call("GET", f"/placements/{placement + photos - 1}")
    assert last["status"] == "cleared" and last["placement"]["uses"] == ["print", "web"]

    promptly("DELETE", f"{report}/placements")
    assert call("GET", f"{report}/placements")["items"] == []
    promptly("POST", f"{report}/renewal", {"ends_on": "3000-01-01"})
    assert call("GET", f"/placements/{placement}")["placement"]["ends_on"] == "2999-12-31"


def check_race(delay, position):
    """Someone in the placement at this position withdraws, that long after the renewal is sent."""
    report, person, placement = add_report(2000, 1)
    with ThreadPoolExecutor(1) as pool:
        renewal = pool.submit(send, "POST", f"{report}/renewal", RENEWAL)
        time.sleep(delay)
        withdrawal = call("POST", f"/people/{person + position}/withdrawals", {"uses": ["web"]})["withdrawal"]
        status, reply = renewal.result()

    listed = placement_ids(call("GET", f"/withdrawals/{withdrawal['id']}")["affected"])
    print(f"          the renewal got {status}", flush=True)
    if status == 200:
        assert listed == [placement + position]
    else:
        assert (status, reply["code"], listed) == (409, "not_cleared", [])


with running(PORT):
    wait_for_server(PORT)
    check_large_report(2000, 3)
    for delay in [0, 0.05, 0.1, 0.2, 0.4]:
        for position in [0, 1999]:
            check_race(delay, position)
    check_large_report(100, 1000)

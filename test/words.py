#!/usr/bin/env python3
"""Runs the built server on searches for a word, in large projects and in the longest texts."""
import time

from charity import END, add_project, entries, search_pages
from serving import PORT, run_sql, running, wait_for_server


def fill_project(name, count, title, kind="photo", content="'wells/pump.jpg'"):
    """`title` and `content` are SQL, in which n is the item's number. Returns the project and its items."""
    project = add_project(name)
    ids = run_sql(f"""insert into item (project_id, kind, title, content)
      select {project}, '{kind}', {title}, {content} from generate_series(1, {count}) n returning id""")
    return project, [int(id) for id in ids.split()]


def excerpts(project, q, limit=100, seconds=20):
    """Returns the id and the excerpt of each cleared item, page by page."""
    started = time.monotonic()
    found = search_pages(project, ["print"], q=q, limit=limit)
    assert time.monotonic() - started < seconds and entries(found, "lacking_one") == []
    return [[(entry["item"]["id"], entry["excerpt"]) for entry in page["cleared"]] for page in found]


def check_rare_word():
    project, ids = fill_project("Wells", 50_000, "case when n <= 3 or n > 49998 then 'Pump' else 'Well' end")
    found = [(id, "Pump") for id in reversed(ids[:3] + ids[-2:])]
    assert excerpts(project, "pump", limit=2, seconds=5) == [found[:2], found[2:4], found[4:]]
    assert excerpts(project, "tractor") == [[]]


def check_many_withdrawn():
    """Each photo has its own person. All of them withdrew, and only the first and the last agreed again."""
    project, ids = fill_project("Clinics", 50_000, "'Pump'")
    run_sql(f"""
      insert into person (id, name, born_on) select id, 'Person', '1990-01-01' from item where project_id = {project};
      insert into appearance select id, id from person;
      insert into withdrawal (person_id, uses, withdrawn_on, recorded_by) select id, '{{print}}', '2021-01-01', 1 from person;
      insert into consent (person_id, given_by, given_on, last_day, uses, evidence, recorded_by)
        select id, id, case when id in ({ids[0]}, {ids[-1]}) then date '2022-01-01' else '2020-01-01' end,
          '{END}', '{{print}}', 'form', 1
        from person""")
    for _ in ["without statistics", "with them"]:
        assert excerpts(project, "pump", limit=1) == [[(ids[-1], "Pump")], [(ids[0], "Pump")]]
        run_sql("analyze person, consent, withdrawal, item, appearance")


def check_withdrawn_crowds():
    """All but the oldest photo are of the same 1,000 people, of whom the last has withdrawn."""
    project, ids = fill_project("Rallies", 800, "'Pump'")
    run_sql(f"""
      insert into person (id, name, born_on) select n, 'Person', '1990-01-01' from generate_series(1, 1000) n;
      insert into appearance select item, n from generate_series({ids[1]}, {ids[-1]}) item, generate_series(1, 1000) n;
      insert into withdrawal (person_id, uses, withdrawn_on, recorded_by) values (1000, '{{print}}', '2021-01-01', 1);
      insert into consent (person_id, given_by, given_on, last_day, uses, evidence, recorded_by)
        select n, n, '2020-01-01', '{END}', '{{print}}', 'form', 1 from generate_series(1, 1000) n""")
    assert excerpts(project, "pump") == [[(ids[0], "Pump")]]


def check_longest_texts():
    """The longest phrase nearly matches everywhere in the longest quotations, and ends the oldest 100."""
    content = "repeat('É', 9999) || case when n <= 100 then '🌍' else '.' end"
    project, ids = fill_project("Stories", 2000, "repeat('É', 200)", "quotation", content)
    assert excerpts(project, "é" * 99 + "🌍") == [[(id, "É" * 119 + "🌍") for id in reversed(ids[:100])]]


with running(PORT):
    wait_for_server(PORT)
    check_rare_word()
    check_many_withdrawn()
    check_withdrawn_crowds()
    check_longest_texts()

#!/usr/bin/env python3
"""Has the built server find replacements behind 15,000 newer photos, for each reason that those may not do.

Whatever the reason, and whichever uses are wanted, each list has to be whole and prompt."""
from charity import END, USES, add_consenting, add_item, add_publication, place, replacement_ids, search, sets_of
from serving import PORT, promptly, run_sql, running, wait_for_server

ALL = "{print,web,fundraising,name}"


def forms(people="name = 'Holdout'", giver="id", last_day=END):
    return f"""insert into consent (person_id, given_by, given_on, last_day, uses, evidence, recorded_by)
      select id, {giver}, date '2020-01-01' + k, '{last_day}', '{ALL}', 'form', 1
      from person, generate_series(1, 3) k where {people};"""


def born(day):
    return f"update person set born_on = '{day}' where name = 'Holdout';"


def guardian(person):
    return f"insert into guardianship select id, {person} from person where name = 'Holdout';"


# Photos 1 to 4 are of nobody. Each of the other 15,000 has 29 adults who have agreed to everything.
ARCHIVE = f"""
insert into project (name) values ('Schools');
insert into person (name, born_on) select 'Adult', '1990-01-01' from generate_series(1, 5000);
{forms("true")}
insert into person (name, born_on) values ('Child', '2010-01-01');
insert into item (project_id, kind, title, content) select 1, 'photo', 'Photo', 'x.jpg' from generate_series(1, 15004);
insert into appearance select n, 1 + (n * 29 + k) % 5000 from generate_series(5, 15004) n, generate_series(1, 29) k;
"""
ADULT, CHILD = 1, 5001

REASONS = {
    "they were never asked": "",
    "their forms end too soon": forms(last_day="2999-12-30"),
    "they withdrew": forms() + f"""insert into withdrawal (person_id, uses, withdrawn_on, recorded_by)
      select id, '{ALL}', '2021-01-01', 1 from person where name = 'Holdout';""",
    "they signed as children": forms() + born("2016-01-01"),
    "they signed before they were born": forms() + born("2021-01-01"),
    "their guardian was removed": forms(giver=ADULT) + born("2016-01-01"),
    "their guardian was a child": forms(giver=CHILD) + born("2016-01-01") + guardian(CHILD),
    "a guardian signed for adults": forms(giver=ADULT) + guardian(ADULT),
}


def set_holdouts(records):
    """Puts one of 1,000 new people in each of the 15,000 photos, in place of the last such person.

    Each has the highest id in their photo, so it's no help to stop at the first who lacks a consent."""
    run_sql(f"""
      delete from appearance where person_id in (select id from person where name = 'Holdout');
      update person set name = 'Former' where name = 'Holdout';
      insert into person (name, born_on) select 'Holdout', '1990-01-01' from generate_series(1, 1000);
      insert into appearance select n, (select max(id) from person) - n % 1000 from generate_series(5, 15004) n;
      {records}
      analyze person, guardianship, consent, withdrawal, item, appearance""")


def check_withdrawal(pages):
    """A new person is put on these pages, each a publication and its extra uses, and withdraws."""
    person = add_consenting()
    item = add_item(1, [person])
    placed = [place(publication, item, page, uses) for page, (publication, uses) in enumerate(pages)]

    affected = promptly("POST", f"/people/{person}/withdrawals", {})["affected"]
    proposed = [(entry["placement"]["id"], replacement_ids(entry)) for entry in affected]
    assert proposed == [(placement, [4, 3, 2]) for placement in placed]


def check_reason(records):
    set_holdouts(records)
    check_withdrawal([(add_publication(uses), []) for uses in sets_of(USES)])
    assert search(1, USES) == ([4, 3, 2, 1], [])
    assert search(1, USES, q="photo") == ([4, 3, 2, 1], [])


def check_gallery():
    """Everyone has agreed, but the publication has their photos already."""
    set_holdouts(forms())
    gallery = add_publication(["print"])
    run_sql(f"""insert into placement (publication_id, page, item_id, uses)
      select {gallery}, 'all', n, '{{print}}' from generate_series(5, 15004) n; analyze placement""")
    check_withdrawal([(gallery, uses) for uses in sets_of(USES[1:], smallest=0)])


with running(PORT):
    wait_for_server(PORT)
    run_sql(ARCHIVE)
    for reason, records in REASONS.items():
        print(f"          {reason}", flush=True)
        check_reason(records)
    check_gallery()

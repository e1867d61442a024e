"""Adds records through the routes, and reads lists, for the scripts in this folder."""
from itertools import combinations
from urllib.parse import urlencode

from serving import call, promptly, send

END = "2999-12-31"
USES = ["print", "web", "fundraising", "name"]


def sets_of(uses, smallest=1):
    return [chosen for size in range(smallest, len(uses) + 1) for chosen in combinations(uses, size)]


# These return the new row's id. They print nothing, since a script may add thousands.

def add(path, body):
    status, reply = send("POST", path, body)
    assert status == 201, reply
    return reply["id"]


def add_project(name):
    return add("/projects", {"name": name})


def add_consenting(uses=USES, last_day=END):
    """Adds an adult who has agreed to these uses through that day."""
    person = add("/people", {"name": "Amina", "born_on": "1990-01-01"})
    form = {"given_by": person, "given_on": "2020-01-01", "last_day": last_day, "uses": uses, "evidence": "form"}
    add(f"/people/{person}/consents", form)
    return person


def add_item(project, people, title="Photo", kind="photo", content="x.jpg"):
    return add(f"/projects/{project}/items", {"kind": kind, "title": title, "content": content, "people": people})


def add_publication(uses, ends_on=END):
    return add("/publications", {"title": "Report", "uses": uses, "ends_on": ends_on})


def place(publication, item, page=1, extra_uses=()):
    return add(f"/publications/{publication}/placements", {"item_id": item, "page": str(page), "extra_uses": extra_uses})


# These read lists.

def pages(path, request=call, **query):
    """Follows `next` to the end, and returns each page. A list in `query` repeats its name."""
    found, after = [], ""
    while after is not None:
        found.append(request("GET", f"{path}?{urlencode({**query, 'after': after}, doseq=True)}"))
        after = found[-1].get("next")
    return found


def entries(found, field):
    return [entry for page in found for entry in page[field]]


def search_pages(project, uses, through=END, **query):
    return pages(f"/projects/{project}/search", use=uses, through=through, **query)


def search(project, uses, through=END, **query):
    """Returns the ids in `cleared` and in `lacking_one`, from every page. Each page has to come promptly."""
    found = search_pages(project, uses, through, request=promptly, **query)
    return item_ids(entries(found, "cleared")), item_ids(entries(found, "lacking_one"))


def item_ids(listed):
    return [entry["item"]["id"] for entry in listed]


def placement_ids(listed):
    return [entry["placement"]["id"] for entry in listed]


def replacement_ids(entry):
    return [item["id"] for item in entry["replacements"]]

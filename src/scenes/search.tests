// An editor's search of a project, for what's cleared and what lacks one consent.
import ../charity {
  Charity, added, admin, cleared, lacking_one, report_end, story, withheld, wording_at,
  expect_lacking,
}
import ../main { with_server }

with main

test "a search returns what's cleared, and what lacks exactly one consent" {
  with_server(() => {
    team = Charity()
    amina = team.add_consenting("Amina", ["web", "print"])
    (ben, cy) = (team.add_consenting("Ben", ["web"]), team.add_consenting("Cy", ["web"]))
    (alone, pair) = (team.add_item([amina]), team.add_item([amina, ben]))
    group = team.add_item([amina, ben, cy])
    expect cleared(team.search(["web"])) == [group, pair, alone]

    found = team.search(["web", "print", "print"])
    expect cleared(found) == [alone] and lacking_one(found) == [pair]
    expect found.json_at("lacking_one.0.lacks")
      == `{"person_id":2,"use":"print","reason":"never_given"}`

    expect cleared(team.search(["web"], "2029-12-31")).size == 3
    too_late = team.search(["web"], "2030-01-01")
    expect cleared(too_late) == [] and lacking_one(too_late) == [alone]
    expect too_late.text_at("lacking_one.0.lacks.reason") == "ends_too_soon"
  })
}

test "a search keeps to its project and kind, a page at a time" {
  with_server(() => {
    team = Charity()
    (amina, ben) = (team.add_consenting("Amina", ["web", "print"]), team.add_person("Ben"))
    (photo, quotation) = (team.add_item([amina]), team.add_item([amina], "quotation"))
    _ = team.add_item([ben])
    schools = added(team.worker.post("/projects", `{"name":"Schools"}`))
    _ = Charity { ..team, project_id: schools }.add_item([amina])

    expect cleared(team.search(["web"], more: "&kind=photo")) == [photo]
    first = team.search(["web", "print"], more: "&limit=1")
    second = team.search(["web", "print"], more: "&limit=1&after={first.text_at("next")}")
    expect cleared(first) == [quotation] and cleared(second) == [photo]
    expect not second.contains(`"next"`)
  })
}

test "a search needs a use, and an end date that hasn't passed" {
  with_server(() => {
    team = Charity()
    expect team.search([]).status() == 400
    expect team.search(["web"], "2027-02-28").status() == 400
    expect team.search(["web"], "2027-03-01").status() == 200
    expect Charity { ..team, project_id: 9 }.search(["web"]).status() == 404
  })
}

test "an editor gets a name only by asking for one that may be used" {
  with_server(() => {
    team = Charity()
    _ = team.add_item([team.add_consenting("Amina", ["web", "name"])])
    _ = team.add_item([team.add_consenting("Benedict", ["web"])])
    expect not team.search(["web"]).contains("Amina")
    expect not team.search(["name"], "2030-01-01").contains("Amina")

    found = team.search(["web", "name"])
    expect found.json_at("cleared.0.names") == `[{"person_id":1,"name":"Amina"}]`
    expect lacking_one(found).size == 1 and not found.contains("Benedict")
  })
}

// ## What was withdrawn

test "a search withholds the text of what was withdrawn, whoever searches" {
  with_server(() => {
    team = Charity()
    (amina, _) = team.add_story()
    _ = team.withdraw_all(amina)

    for searcher in [team.editor, team.worker, admin()] {
      found = Charity { ..team, editor: searcher }.search(["print"], report_end)
      expect_lacking(found, "withdrawn", withheld)
      expect found.json_at("lacking_one.0.item")
        == `{"id":1,"project_id":1,"kind":"quotation","title":"","content":"","people":[1]}`
      expect found.json_at("lacking_one.0.lacks")
        == `{"person_id":1,"use":"print","reason":"withdrawn"}`
    }

    expect wording_at(team.worker.get("/projects/1/items"), "items.0") == story
  })
}

test "a search withholds an item's text only if it's for a withdrawn use" {
  with_server(() => {
    team = Charity()
    (amina, item) = team.add_story()
    _ = team.withdraw(amina, ["web"])

    found = team.search(["print"], report_end)
    expect cleared(found) == [item] and wording_at(found, "cleared.0.item") == story
    expect_lacking(team.search(["fundraising"], report_end), "never_given", story)
    expect_lacking(team.search(["print"], "2036-01-01"), "ends_too_soon", story)
    expect_lacking(team.search(["web"], report_end), "withdrawn", withheld)
    expect_lacking(team.search(["print", "web"], report_end), "withdrawn", withheld)
  })
}

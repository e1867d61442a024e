// What field workers record: projects, people and their guardians, consent forms and items.
import json
import ../charity { Charity, Wording, expect_bad_field, ints }
import ../main { with_server }

with main

// ## Projects

test "field workers add projects, each under its own name" {
  with_server(() => {
    team = Charity()
    expect team.worker.post("/projects", `{"name":"Wells"}`).text_at("code") == "name_taken"
    expect team.worker.post("/projects", `{"name":" "}`).status() == 400
    expect team.editor.post("/projects", `{"name":"Schools"}`).status() == 403
    expect team.editor.get("/projects").json_at("items") == `[{"id":1,"name":"Wells"}]`
  })
}

// ## People

test "field workers record people and find them by name, and editors can't" {
  with_server(() => {
    team = Charity()
    (amina, _) = (team.add_person("Amina Yusuf"), team.add_person("Ben"))
    expect team.worker.get("/people?name=yus").json_at("items")
      == `[{"id":1,"name":"Amina Yusuf","born_on":"1990-05-05"}]`
    expect team.editor.get("/people").status() == 403
    expect team.editor.get("/people/{amina}").status() == 403

    for born_on in ["2027-03-02", "0216-01-01", "2015-02-30"] {
      body = json.object().put("name", "Cy").put("born_on", born_on).finish()
      expect team.worker.post("/people", body).status() == 400
    }
  })
}

test "a name is found as a word is, whatever its case, its outer spaces and its accents' form" {
  with_server(() => {
    team = Charity()
    for name in ["Amina", "Jos\u{e9}", "Jose\u{301}", "Joseph"] { _ = team.add_person(name) }

    for name in ["amina", "amina ", " amina"] { expect team.people_called(name) == [1] }
    for name in ["JOS\u{c9}", "jose\u{301}"] { expect team.people_called(name) == [2, 3] }
    expect team.people_called("jose") == [4] and team.people_called("jos") == [2, 3, 4]
    expect team.people_called("%") == []
    expect ints(team.worker.get("/people?name=jose&limit=1"), "items", "id") == [4]

    expect team.people_called("") == [1, 2, 3, 4]
    expect ints(team.worker.get("/people"), "items", "id") == [1, 2, 3, 4]
    for name in [" ", "\u{a0}\u{85}\u{b}\u{2028}", "a".repeat(201)] {
      expect team.look_up(name).status() == 400
    }

    for name in ["ệ".repeat(200), "한".repeat(200), "e{"\u{344}".repeat(199)}"] {
      person = team.add_person(name)
      expect team.people_called(name) == [person]
    }
  })
}

test "the people who have a name come a page at a time" {
  with_server(() => {
    team = Charity()
    for name in ["Amina Yusuf", "Ben", "Yusuf Ali", "Chloe", "YUSUF"] { _ = team.add_person(name) }

    first = team.worker.get("/people?name=yusuf&limit=2")
    second = team.worker.get("/people?name=yusuf&limit=2&after={first.text_at("next")}")
    expect ints(first, "items", "id") == [1, 3] and ints(second, "items", "id") == [5]
    expect not second.contains(`"next"`)
  })
}

test "a guardian is another person, who is adult" {
  with_server(() => {
    team = Charity()
    (mother, child) = (team.add_person("Amina"), team.add_person("Zawadi", "2018-01-01"))
    expect team.add_guardian(mother, mother).text_at("code") == "unfit_guardian"
    expect team.add_guardian(mother, child).text_at("code") == "unfit_guardian"
    expect team.add_guardian(child, 99).status() == 404

    for _ in 0..2 { expect team.add_guardian(child, mother).status() == 204 }
    expect team.worker.get("/people/{child}").json_at("guardians")
      == `[{"id":1,"name":"Amina","born_on":"1990-05-05"}]`
  })
}

// ## Consent forms

test "a consent is recorded with who entered it, and only field workers reach it" {
  with_server(() => {
    team = Charity()
    amina = team.add_person("Amina")
    expect team.send_consent(amina, ["web", "print", "web"]).status() == 201

    listed = team.worker.get("/people/{amina}/consents")
    expect listed.json_at("items.0.uses") == `["print","web"]`
    expect listed.int_at("items.0.recorded_by") == 2
    expect team.editor.get("/people/{amina}/consents").status() == 403
    expect Charity { ..team, worker: team.editor }.send_consent(amina, ["web"]).status() == 403
  })
}

test "a consent that makes no sense is refused" {
  with_server(() => {
    team = Charity()
    amina = team.add_person("Amina")
    expect team.send_consent(amina, []).status() == 400
    expect team.send_consent(amina, ["radio"]).status() == 400
    expect team.send_consent(amina, ["web"], given_on: "2027-03-02").status() == 400
    expect team.send_consent(amina, ["web"], given_on: "1990-05-04").status() == 400
    expect team.send_consent(amina, ["web"], last_day: "2027-01-31").status() == 400
    expect team.send_consent(99, ["web"]).status() == 404
  })
}

test "a child's consent is refused unless it's from a recorded guardian" {
  with_server(() => {
    team = Charity()
    (mother, child) = (team.add_person("Amina"), team.add_person("Zawadi", "2018-01-01"))
    expect team.send_consent(child, ["web"]).text_at("code") == "wrong_giver"
    expect team.send_consent(child, ["web"], given_by: mother).text_at("code") == "wrong_giver"

    _ = team.add_guardian(child, mother)
    expect team.send_consent(child, ["web"], given_by: mother).status() == 201
    expect team.send_consent(mother, ["web"], given_by: child).text_at("code") == "wrong_giver"
  })
}

// ## Items

test "an item lists each person in it once" {
  with_server(() => {
    team = Charity()
    (amina, ben) = (team.add_person("Amina"), team.add_person("Ben"))
    _ = (team.add_item([ben, amina, ben]), team.add_item([]))

    listed = team.worker.get("/projects/1/items")
    expect listed.json_at("items.0.people") == "[1,2]" and listed.json_at("items.1.people") == "[]"
    expect team.editor.get("/projects/1/items").status() == 403
    expect team.worker.get("/projects/2/items").status() == 404
  })
}

test "an item is refused unless it says who is in it" {
  with_server(() => {
    team = Charity()
    expect team.send_item([team.add_person("Amina"), 99]).text_at("error") == "there's no person 99"
    expect team.send_item([], "quotation").status() == 400

    unsaid = `{"kind":"photo","title":"Well","content":"1.jpg"}`
    expect team.worker.post("/projects/1/items", unsaid).status() == 400
    expect team.worker.post("/projects/1/items", unsaid.replace("}", `,"people":null}`)).status()
      == 400
    expect team.worker.get("/projects/1/items").int_at("items.size") == 0
  })
}

test "an item is refused if its title, its words or its crowd is too large" {
  set_time_limit(2m)
  with_server(() => {
    team = Charity()
    crowd = List.filled_by(1001, _ => team.add_person("Amina"))
    expect_bad_field(team.send_item([], wording: Wording { title: "a".repeat(201) }), "title")
    expect_bad_field(
      team.send_item([1], "quotation", Wording { content: "a".repeat(10_001) }),
      "content",
    )
    expect_bad_field(team.send_item(crowd), "people")
    expect team.worker.get("/projects/1/items").int_at("items.size") == 0
  })
}

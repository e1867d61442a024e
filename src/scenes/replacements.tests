// What's proposed in place of a flagged item, and swapping it in.
import ../charity {
  Charity, added, affected, expect_not_cleared, form_end, ints, report_end, statuses,
}
import ../main { with_server }

with main

test "a withdrawal proposes cleared items of the same project and kind, that aren't in use" {
  with_server(() => {
    team = Charity()
    amina = team.add_consenting("Amina", ["web", "name"])
    (ben, cy) = (team.add_consenting("Ben", ["web", "name"]), team.add_consenting("Cy", ["web"]))
    (site, photo) = (team.add_publication(["web"]), team.add_item([amina]))
    _ = team.place(site, photo, "/")
    _ = team.place(site, photo, "/story", extra_uses: ["name"])

    of_ben = List.filled_by(3, _ => team.add_item([ben]))
    of_cy = team.add_item([cy])
    _ = (team.add_item([ben, amina]), team.add_item([ben], "quotation"))
    _ = team.place(site, team.add_item([ben]), "/team")
    schools = added(team.worker.post("/projects", `{"name":"Schools"}`))
    _ = Charity { ..team, project_id: schools }.add_item([ben])

    report = team.withdraw(amina, ["web"])
    expect ints(report, "affected.0.replacements", "id") == [of_cy, of_ben[2], of_ben[1]]
    expect ints(report, "affected.1.replacements", "id") == of_ben.reversed()
  })
}

test "each publication gets its own proposals, however far back they are" {
  with_server(() => {
    team = Charity()
    amina = team.add_consenting("Amina", ["web"])
    ben = team.add_consenting("Ben", ["web"], "2027-12-31")
    (oldest, photo) = (team.add_item([]), team.add_item([amina]))
    of_ben = List.filled_by(45, _ => team.add_item([ben]))
    (short, long) = (team.add_publication(["web"]), team.add_publication(["web"], "2028-01-01"))
    for item in of_ben[5..] + [photo] { _ = added(team.place(short, item)) }
    _ = added(team.place(long, photo))

    report = team.withdraw(amina, ["web"])
    expect ints(report, "affected.0.replacements", "id") == of_ben[2..5].reversed()
    expect ints(report, "affected.1.replacements", "id") == [oldest]
  })
}

test "a replacement takes the old item's place, only if it's still cleared" {
  with_server(() => {
    team = Charity()
    people = ["Amina", "Ben", "Cy"].map(name => team.add_consenting(name, ["web"]))
    photos = people.map(person => team.add_item([person]))
    site = team.add_publication(["web"])
    placement = added(team.place(site, photos[0]))
    for person in people[..2] { _ = team.withdraw(person, ["web"]) }

    expect_not_cleared(team.replace(placement, photos[1]))
    expect team.placed_items(site) == [photos[0]]

    expect team.replace(placement, photos[2]).status() == 201
    expect team.placed_items(site) == [photos[2]]
    expect statuses(team.editor.get("/withdrawals/1")) == ["removed"]
    expect team.replace(placement, photos[2]).status() == 404
  })
}

test "a replacement has to be cleared for its page's extra uses, and keeps them" {
  with_server(() => {
    team = Charity()
    amina = team.add_consenting("Amina", ["print", "fundraising"], form_end)
    of_amina = team.add_item([amina])
    of_ben = team.add_item([team.add_consenting("Ben", ["print"], form_end)])
    of_chloe = team.add_item([team.add_consenting("Chloe", ["print", "fundraising"], form_end)])
    publication = team.add_publication(["print"], report_end)
    placement = added(team.place(publication, of_amina, "12", ["fundraising"]))

    report = team.withdraw(amina, ["fundraising"])
    expect affected(report) == [placement]
    expect ints(report, "affected.0.replacements", "id") == [of_chloe]
    expect_not_cleared(team.replace(placement, of_ben))

    shown = team.show(added(team.replace(placement, of_chloe)))
    expect shown.text_at("status") == "cleared" and shown.text_at("placement.page") == "12"
    expect shown.json_at("placement.uses") == `["print","fundraising"]`
  })
}

// Putting items on a publication's pages, and taking them down.
import ../charity { Charity, added, expect_not_cleared, skip_days }
import ../main { with_server }

with main

test "an item is placed only if it's cleared for that page, through the end date" {
  with_server(() => {
    team = Charity()
    item = team.add_item([team.add_consenting("Amina", ["web"])])
    site = team.add_publication(["web"])
    expect team.place(site, item, extra_uses: ["name"]).text_at("error")
      == "person 1 has no consent for name: never_given"
    expect_not_cleared(team.place(team.add_publication(["web", "print"]), item))
    expect_not_cleared(team.place(team.add_publication(["web"], "2030-01-01"), item))
    expect team.place(site, 99).status() == 400 and team.place(99, item).status() == 404
    expect Charity { ..team, editor: team.worker }.place(site, item).status() == 403
    expect team.placed_items(site) == []

    expect team.place(site, item).status() == 201
    expect team.placed_items(site) == [item]
  })
}

test "an item is on a page once, until it's taken down" {
  with_server(() => {
    team = Charity()
    (site, item) = (team.add_publication(["web"]), team.add_item([]))
    placement = added(team.place(site, item))
    expect team.place(site, item).text_at("code") == "already_placed"

    expect team.editor.delete("/placements/{placement}").status() == 204
    expect team.editor.delete("/placements/{placement}").status() == 404
    expect team.placed_items(site) == []
    expect team.place(site, item).status() == 201
  })
}

test "an editor takes all of a publication down, and none of another" {
  with_server(() => {
    team = Charity()
    (site, other) = (team.add_publication(["web"]), team.add_publication(["web"]))
    item = team.add_item([])
    for page in ["/", "/about"] { _ = added(team.place(site, item, page)) }
    _ = added(team.place(other, item))
    expect Charity { ..team, editor: team.worker }.take_all_down(site).status() == 403
    expect team.take_all_down(99).status() == 404
    expect team.placed_items(site) == [item, item]

    for _ in 0..2 { expect team.take_all_down(site).status() == 204 }
    expect team.placed_items(site) == [] and team.placed_items(other) == [item]
    expect team.editor.get("/placements/1").text_at("status") == "removed"
  })
}

test "nothing is placed in a publication that has ended" {
  with_server(() => {
    team = Charity()
    (site, item) = (team.add_publication(["web"], "2027-03-01"), team.add_item([]))
    expect team.place(site, item).status() == 201
    skip_days(1)
    expect team.place(site, item, "2").text_at("code") == "ended"
  })
}

// Web pages that are still up after their end date.
import ../charity {
  Charity, added, affected, expect_not_cleared, gaps, report_end, skip_days, statuses,
}
import ../main { with_server }

with main

test "a web page is overdue from the day after its end date, until it's taken down" {
  with_server(() => {
    team = Charity()
    amina = team.add_consenting("Amina", ["print", "web"], "2027-03-03")
    (photo, spare) = (team.add_item([amina]), team.add_item([]))
    site = team.add_publication(["web"], "2027-03-01")
    leaflet = team.add_publication(["print"], "2027-03-01")
    (on_web, in_print) = (added(team.place(site, photo)), added(team.place(leaflet, photo)))
    expect team.status(on_web) == "cleared" and team.status(in_print) == "cleared"

    skip_days(1)
    expect team.status(on_web) == "overdue" and team.status(in_print) == "ended"
    expect gaps(team.show(on_web)) == [] and team.flagged() == [on_web]
    expect team.replace(on_web, spare).text_at("code") == "ended"

    skip_days(1)
    expect gaps(team.show(on_web)) == []
    skip_days(1)
    expect gaps(team.show(on_web)) == ["1 web ends_too_soon"]
    expect team.show(on_web).json_at("replacements") == "[]"

    report = team.withdraw_all(amina)
    expect affected(report) == [on_web] and statuses(report) == ["overdue"]
    expect gaps(report, "affected.0.lacks") == ["1 web withdrawn"]
    expect report.json_at("affected.0.replacements") == "[]"
    for publication in [site, leaflet] { expect_not_cleared(team.renew(publication, report_end)) }

    for _ in 0..2 { expect team.take_all_down(site).status() == 204 }
    expect team.flagged() == [] and statuses(team.editor.get("/withdrawals/1")) == ["removed"]
  })
}

test "a page whose extra use is web is overdue too, and is in the flags in order of id" {
  with_server(() => {
    team = Charity()
    amina = team.add_consenting("Amina", ["print"])
    ben = team.add_consenting("Ben", ["print", "web", "name"], "2027-03-01")
    (report, of_amina) = (team.add_publication(["print"]), team.add_item([amina]))
    (leaflet, of_ben) = (team.add_publication(["print"], "2027-03-01"), team.add_item([ben]))
    first = added(team.place(report, of_amina, "1"))
    online = added(team.place(leaflet, of_ben, "1", extra_uses: ["web", "name"]))
    _ = added(team.place(leaflet, of_ben, "2", extra_uses: ["name"]))
    last = added(team.place(report, of_amina, "2"))
    _ = team.withdraw_all(amina)
    skip_days(1)

    expect team.flagged() == [first, online, last]
    expect gaps(team.show(online)) == ["2 web ends_too_soon", "2 name ends_too_soon"]
  })
}

test "a withdrawal lists an overdue page for any use but print" {
  with_server(() => {
    team = Charity()
    team.add_named_photo(["print", "web"], "2027-03-01")
    skip_days(1)

    expect affected(team.withdraw(1, ["print"])) == []
    expect team.status(1) == "overdue" and gaps(team.show(1)) == []
    expect_not_cleared(team.renew(1, report_end))

    report = team.withdraw(1, ["name"])
    expect affected(report) == [1] and gaps(report, "affected.0.lacks") == ["1 name withdrawn"]

    skip_days(1)
    expect affected(team.editor.get("/withdrawals/1")) == []
  })
}

test "someone who was overlooked on an overdue page has it listed under their earlier withdrawal" {
  with_server(() => {
    team = Charity()
    (amina, photo) = (team.add_person("Amina"), team.add_item([]))
    on_web = added(team.place(team.add_publication(["web"], "2027-03-01"), photo))
    _ = added(team.place(team.add_publication(["print"], "2027-03-01"), photo))
    _ = team.withdraw_all(amina)
    skip_days(1)

    expect team.set_people(photo, [amina]).status() == 204
    expect affected(team.editor.get("/withdrawals/1")) == [on_web]
  })
}

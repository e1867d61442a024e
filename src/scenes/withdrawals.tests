// Withdrawals: which consents they end, and which placements they list.
import tasks
import ../charity {
  Charity, Wording, added, affected, cleared, expect_not_cleared, form_end, ints, report_end,
  skip_days, statuses, story, withheld, wording_at, expect_lacking,
}
import ../main { with_server }

with main

// ## What a withdrawal ends

test "a withdrawal ends consent for its own uses, or for all if it names none" {
  with_server(() => {
    team = Charity()
    amina = team.add_consenting("Amina", ["web", "print"])
    item = team.add_item([amina])
    expect team.withdraw(amina, []).status() == 400 and team.withdraw(99, ["web"]).status() == 404

    expect team.withdraw(amina, ["web"]).status() == 201
    expect team.search(["web"]).text_at("lacking_one.0.lacks.reason") == "withdrawn"
    expect_not_cleared(team.place(team.add_publication(["web"]), item))
    expect cleared(team.search(["print"])) == [item]

    expect team.editor.post("/people/{amina}/withdrawals", `{}`).status() == 201
    expect cleared(team.search(["print"])) == []
    expect team.editor.get("/withdrawals?person_id={amina}").json_at("items.0.uses")
      == `["print","web","fundraising","name"]`
  })
}

test "an old form that's entered late doesn't undo a withdrawal, but a new one does" {
  with_server(() => {
    team = Charity()
    amina = team.add_consenting("Amina", ["web"])
    item = team.add_item([amina])
    _ = team.withdraw(amina, ["web"])
    skip_days(2)

    _ = added(team.send_consent(amina, ["web"], given_on: "2027-03-01"))
    expect cleared(team.search(["web"])) == []
    _ = added(team.send_consent(amina, ["web"], given_on: "2027-03-03"))
    expect cleared(team.search(["web"])) == [item]
  })
}

// In Fiji, the morning of 2 March is still the 1st in UTC.
test "a form that's dated the day after a withdrawal doesn't undo it, but a later one does" {
  with_server(() => {
    team = Charity()
    sela = team.add_person("Sela")
    (photo, report) = (team.add_item([sela]), team.add_publication(["print"], report_end))
    expect team.withdraw_all(sela).text_at("withdrawal.withdrawn_on") == "2027-03-01"
    skip_days(2)

    _ = added(team.send_consent(sela, ["print"], given_on: "2027-03-02", last_day: form_end))
    expect_lacking(team.search(["print"], report_end), "withdrawn", withheld)
    expect_not_cleared(team.place(report, photo))

    _ = added(team.send_consent(sela, ["print"], given_on: "2027-03-03", last_day: form_end))
    found = team.search(["print"], report_end)
    expect cleared(found) == [photo] and wording_at(found, "cleared.0.item") == Wording {}
    expect team.place(report, photo).status() == 201
  })
}

test "a form that's dated the day after a withdrawal still counts for its other uses" {
  with_server(() => {
    team = Charity()
    sela = team.add_person("Sela")
    photo = team.add_item([sela])
    _ = team.withdraw(sela, ["web"])
    skip_days(1)

    _ = added(team.send_consent(sela, ["print", "web"], given_on: "2027-03-02", last_day: form_end))
    expect cleared(team.search(["print"], report_end)) == [photo]
    expect_lacking(team.search(["web"], report_end), "withdrawn", withheld)
  })
}

test "any recorded guardian may sign again, from the second day after a withdrawal" {
  with_server(() => {
    team = Charity()
    (mother, father) = (team.add_person("Amina"), team.add_person("Ben"))
    child = team.add_person("Zawadi", "2018-01-01")
    for guardian in [mother, father] { _ = team.add_guardian(child, guardian) }
    photo = team.add_item([child])
    _ = added(team.send_consent(child, ["print"], mother, last_day: form_end))
    _ = team.withdraw_all(child)
    skip_days(2)

    _ = added(team.send_consent(child, ["print"], father, "2027-03-02", form_end))
    expect_lacking(team.search(["print"], report_end), "withdrawn", withheld)
    _ = added(team.send_consent(child, ["print"], father, "2027-03-03", form_end))
    expect cleared(team.search(["print"], report_end)) == [photo]
  })
}

// ## Its list

test "a withdrawal lists each placement that it affects once, and no other" {
  with_server(() => {
    team = Charity()
    uses = ["web", "print", "name"]
    (amina, ben) = (team.add_consenting("Amina", uses), team.add_consenting("Ben", uses))
    (pair, ben_alone) = (team.add_item([amina, ben]), team.add_item([ben]))
    (site, leaflet) = (team.add_publication(["web"]), team.add_publication(["print"]))

    on_home = added(team.place(site, pair, "/", extra_uses: ["name"]))
    on_about = added(team.place(site, pair, "/about"))
    named_in_print = added(team.place(leaflet, pair, "1", extra_uses: ["name"]))
    _ = added(team.place(leaflet, pair, "2"))
    _ = added(team.place(site, ben_alone))
    _ = team.editor.delete("/placements/{added(team.place(site, pair, "/old"))}")
    overdue = added(team.place(team.add_publication(["web"], "2027-03-01"), pair))
    _ = added(team.place(team.add_publication(["print", "name"], "2027-03-01"), pair))
    skip_days(1)

    report = team.withdraw(amina, ["web", "name", "web"])
    expect affected(report) == [on_home, on_about, named_in_print, overdue]
    expect statuses(report) == ["flagged", "flagged", "flagged", "overdue"]
    expect report.json_at("affected.2.lacks")
      == `[{"person_id":1,"use":"name","reason":"withdrawn"}]`
    expect not report.contains("Amina") and team.editor.get("/withdrawals/1").body == report.body
  })
}

test "a withdrawal's list says what became of each placement" {
  with_server(() => {
    team = Charity()
    amina = team.add_consenting("Amina", ["web", "print"])
    item = team.add_item([amina])
    taken_down = added(team.place(team.add_publication(["web"]), item))
    for ends_on in ["2027-03-01", "2027-12-31"] {
      for use in ["web", "print"] { _ = team.place(team.add_publication([use], ends_on), item) }
    }

    _ = team.withdraw(amina, ["web", "print"])

    _ = team.editor.delete("/placements/{taken_down}")
    skip_days(2)
    _ = team.send_consent(amina, ["web"], given_on: "2027-03-03")
    expect statuses(team.editor.get("/withdrawals/1"))
      == ["removed", "overdue", "ended", "cleared", "flagged"]
  })
}

test "a withdrawal's list and the flags can be read in pages" {
  with_server(() => {
    team = Charity()
    amina = team.add_consenting("Amina", ["web"])
    (site, item) = (team.add_publication(["web"]), team.add_item([amina]))
    placements = List.filled_by(3, at => added(team.place(site, item, "{at}")))
    _ = team.withdraw(amina, ["web"])

    for (path, list) in [("/withdrawals/1", "affected"), ("/flags", "items")] {
      first = team.editor.get("{path}?limit=2")
      second = team.editor.get("{path}?limit=2&after={first.text_at("next")}")
      expect ints(first, list, "placement.id") == placements[..2]
      expect ints(second, list, "placement.id") == placements[2..]
      expect not second.contains(`"next"`)
    }
  })
}

test "a withdrawn item keeps its text where an editor has to find it on a page" {
  with_server(() => {
    team = Charity()
    (amina, item) = team.add_story()
    placement = added(team.place(team.add_publication(["print"], report_end), item, "12"))
    report = team.withdraw_all(amina)

    for (reply, entry) in [
      (report, "affected.0."),
      (team.editor.get("/withdrawals/1"), "affected.0."),
      (team.editor.get("/flags"), "items.0."),
      (team.editor.get("/placements/{placement}"), ""),
    ] {
      expect reply.text_at("{entry}status") == "flagged"
      expect wording_at(reply, "{entry}item") == story
    }
  })
}

test "a placement is flagged once, however many people in it withdraw" {
  with_server(() => {
    team = Charity()
    people = ["Amina", "Ben"].map(name => team.add_consenting(name, ["web"]))
    (site, spare) = (team.add_publication(["web"]), team.add_item([]))
    placement = added(team.place(site, team.add_item(people)))
    expect team.flagged() == []

    for person in people {
      expect affected(team.withdraw(person, ["web"])) == [placement]
    }

    expect team.flagged() == [placement]
    shown = team.editor.get("/placements/{placement}")
    expect ints(shown, "lacks", "person_id") == people
      and ints(shown, "replacements", "id") == [spare]

    _ = added(team.replace(placement, spare))
    expect team.flagged() == []
  })
}

// ## Races and retries

test "a placement that races a withdrawal is either refused or listed" {
  with_server(() => {
    team = Charity()
    amina = team.add_consenting("Amina", ["web"])
    (site, item) = (team.add_publication(["web"]), team.add_item([amina]))
    replies = simulate(only: [], () => tasks.map_index(4, at => {
      if at == 1 { team.withdraw(amina, ["web"]) } else { team.place(site, item, "{at}") }
    }))

    placed = [0, 2, 3].filter_map(at => {
      if replies[at].status() == 201 { return replies[at].int_at("id") }
      expect_not_cleared(replies[at])
      none
    })

    expect affected(replies[1]) == placed.sorted()
  })
}

test "a withdrawal that's sent again after a lost reply is recorded once" {
  with_server(() => {
    team = Charity()
    amina = team.add_consenting("Amina", ["web"])
    placement = added(team.place(team.add_publication(["web"]), team.add_item([amina])))
    retrying = Charity { ..team, worker: team.worker.with_header("idempotency-key", "k") }
    _ = simulate(only: [:lost_reply], () => retrying.withdraw(amina, ["web"]))

    expect affected(retrying.withdraw(amina, ["web"])) == [placement]
    expect team.editor.get("/withdrawals").int_at("items.size") == 1
  })
}

// Field workers' corrections, and what they do to the flags and to withdrawals' lists.
import ../charity {
  Charity, added, affected, cleared, expect_not_cleared, form_end, gaps, ints, race, report_end,
  skip_days,
}
import ../main { with_server }

with main

test "someone who was overlooked in a photo has it listed under their earlier withdrawal" {
  with_server(() => {
    team = Charity()
    (amina, photo) = (team.add_consenting("Amina", ["web"]), team.add_item([]))
    placement = added(team.place(team.add_publication(["web"]), photo))
    expect affected(team.withdraw(amina, ["web"])) == []

    casts: List<List<Int>> = [[amina], [], [amina]]
    for people in casts {
      expect team.set_people(photo, people).status() == 204
      expect affected(team.editor.get("/withdrawals/1")) == [placement]
    }

    expect team.set_people(photo, [99]).status() == 400
    expect team.flagged() == [placement]
  })
}

test "a consent stops counting if its giver turns out to be a child, or no guardian" {
  with_server(() => {
    team = Charity()
    (teenager, neighbor) = (team.add_consenting("Ben", ["web"]), team.add_person("Cy"))
    child = team.add_person("Zawadi", "2018-01-01")
    _ = team.add_guardian(child, neighbor)
    _ = added(team.send_consent(child, ["web"], given_by: neighbor))
    (site, oldest) = (team.add_publication(["web"]), team.add_item([]))
    placements = [teenager, child].map(person => added(team.place(site, team.add_item([person]))))
    for _ in 0..25 { _ = team.add_item([child]) }

    expect team.set_birth(teenager, "2010-01-01").status() == 204
    expect team.remove_guardian(child, neighbor).status() == 204
    expect team.flagged() == placements and cleared(team.search(["web"])) == [oldest]

    flags = team.editor.get("/flags")
    expect flags.text_at("items.0.lacks.0.reason") == "wrong_giver"
    expect ints(flags, "items.0.replacements", "id") == [oldest]
  })
}

test "a guardian's consent outlasts her own withdrawal, and counts while she's recorded" {
  with_server(() => {
    team = Charity()
    amina = team.add_consenting("Amina", ["print"], form_end)
    zawadi = team.add_person("Zawadi", "2018-01-01")
    _ = team.add_guardian(zawadi, amina)
    _ = added(team.send_consent(zawadi, ["print"], amina, last_day: form_end))
    report = team.add_publication(["print"], report_end)
    for person in [amina, zawadi] { _ = added(team.place(report, team.add_item([person]))) }

    expect affected(team.withdraw_all(amina)) == [1] and team.status(2) == "cleared"

    expect team.remove_guardian(zawadi, amina).status() == 204
    expect team.status(2) == "flagged" and gaps(team.show(2)) == ["{zawadi} print wrong_giver"]

    expect team.add_guardian(zawadi, amina).status() == 204
    expect team.status(2) == "cleared" and team.flagged() == [1]
  })
}

// Each correction here shows that the consent which followed the withdrawal wasn't the giver's to
// give.
test "a withdrawal lists a placement once the consent that followed it turns out not to count" {
  with_server(() => {
    team = Charity()
    (neighbor, child) = (team.add_person("Cy"), team.add_person("Zawadi", "2018-01-01"))
    (teenager, site) = (team.add_person("Ben"), team.add_publication(["web"]))
    _ = team.add_guardian(child, neighbor)
    correction = each("no guardian", "guardian's age", "own age")
    (person, giver) = if correction == "own age" { (teenager, teenager) } else { (child, neighbor) }

    _ = team.withdraw(person, ["web"])
    skip_days(2)
    _ = added(team.send_consent(person, ["web"], given_by: giver, given_on: "2027-03-03"))
    placement = added(team.place(site, team.add_item([person])))
    expect affected(team.editor.get("/withdrawals/1")) == []

    corrected = if correction == "no guardian" {
      team.remove_guardian(child, neighbor)
    } else {
      team.set_birth(giver, "2010-01-01")
    }

    expect corrected.status() == 204
    expect affected(team.editor.get("/withdrawals/1")) == [placement]

    // A correction to some other item makes no difference.
    expect team.set_people(team.add_item([]), [person]).status() == 204
    expect affected(team.editor.get("/withdrawals/1")) == [placement]
  })
}

// ## Races

test "a withdrawal lists a photo that the person is added to at the same moment" {
  with_server(() => {
    team = Charity()
    (amina, photo) = (team.add_person("Amina"), team.add_item([]))
    placement = added(team.place(team.add_publication(["web"]), photo))
    replies = race(() => team.set_people(photo, [amina]), () => team.withdraw(amina, ["web"]))
    expect replies.map(reply => reply.status()) == [204, 201]

    // A transaction that's run again uses up an id, so this needn't be 1.
    id = replies[1].int_at("withdrawal.id")
    expect affected(team.editor.get("/withdrawals/{id}")) == [placement]
  })
}

test "a placement that races a correction is either refused or listed" {
  with_server(() => {
    team = Charity()
    (amina, photo) = (team.add_person("Amina"), team.add_item([]))
    site = team.add_publication(["web"])
    _ = team.withdraw(amina, ["web"])
    replies = race(() => team.set_people(photo, [amina]), () => team.place(site, photo))
    expect replies[0].status() == 204

    listed = affected(team.editor.get("/withdrawals/1"))
    if replies[1].status() == 201 {
      expect listed == [replies[1].int_at("id")]
    } else {
      expect_not_cleared(replies[1])
      expect listed == []
    }
  })
}

// Renewing a publication, and checking first what blocks that.
import server/scenarios { Reply }
import ../charity {
  Charity, added, affected, blocked, expect_not_cleared, form_end, gaps, ints, race, report_end,
  skip_days,
}
import ../main { with_server }

with main

// Returns a publication's or a placement's uses and end date, as in `["web"] 2030-12-31`.
fn terms(reply: Reply, path: Str) -> Text {
  "{reply.json_at("{path}.uses")} {reply.text_at("{path}.ends_on")}"
}

// People 1 to 4 are in a print report, whose placements are 1 to 5. Only the last would be cleared
// for the web through 2032.
fn Charity.add_mixed_report(self) -> Int {
  amina = @add_consenting("Amina", ["print"], form_end)
  ben = @add_consenting("Ben", ["print", "web"], "2031-12-31")
  chloe = @add_consenting("Chloe", ["print", "web"], form_end)
  dan = @add_consenting("Dan", ["print"], "2031-12-31")
  _ = @withdraw(chloe, ["web"])

  report = @add_publication(["print"], report_end)
  casts: List<List<Int>> = [[amina], [ben], [ben, dan], [amina, chloe], []]
  for people in casts { _ = added(@place(report, @add_item(people))) }
  report
}

// ## Renewing

test "a renewal keeps the placements, and its terms govern them and any new one" {
  with_server(() => {
    team = Charity()
    team.add_named_photo(["print"], report_end)
    expect team.check_renewal(1, form_end, ["web"]).body == `{"blocked":[],"ask":[]}`
    expect terms(team.editor.get("/publications"), "items.0") == `["print"] 2030-12-31`

    renewed = team.renew(1, form_end, ["web"])
    expect renewed.status() == 200
    expect renewed.body
      == `{"id":1,"title":"Impact report","uses":["print","web"],"ends_on":"2035-12-31"}`
    expect team.editor.get("/publications").json_at("items.0") == renewed.body

    shown = team.show(1)
    expect shown.text_at("placement.page") == "12" and shown.text_at("status") == "cleared"
    expect terms(shown, "placement") == `["print","web","name"] 2035-12-31`
    expect_not_cleared(team.renew(1, "2036-01-01"))

    expect_not_cleared(team.place(1, team.add_item([
      team.add_consenting("Ben", ["print"], form_end),
    ])))
    expect affected(team.withdraw(1, ["web"])) == [1]
  })
}

test "a renewal brings back a publication that has ended" {
  with_server(() => {
    team = Charity()
    team.add_named_photo(["print", "web"], "2027-03-01")
    skip_days(1)
    expect team.status(1) == "overdue"

    expect team.editor.post("/publications/1/renewal", `{"ends_on":"2030-12-31"}`).status() == 200
    expect team.status(1) == "cleared" and team.flagged() == []
  })
}

test "a placement that was taken down blocks no renewal, and keeps the terms that it had" {
  with_server(() => {
    team = Charity()
    (report, spare) = (team.add_publication(["print"]), team.add_item([]))
    first = added(team.place(report, team.add_item([team.add_consenting("Amina", ["print"])])))
    second = added(team.replace(first, spare))
    expect team.renew(report, report_end, ["web"]).status() == 200
    expect team.take_all_down(report).status() == 204
    expect team.renew(report, form_end, ["name"]).status() == 200

    expect terms(team.show(first), "placement") == `["print"] 2027-12-31`
    expect terms(team.show(second), "placement") == `["print","web"] 2030-12-31`
  })
}

test "a renewal can't shorten a publication or end in the past, but may change nothing" {
  with_server(() => {
    team = Charity()
    (report, past) =
      (team.add_publication(["print"], report_end), team.add_publication(["print"], "2027-03-01"))
    skip_days(7)
    before = team.editor.get("/publications").body

    for (publication, ends_on, use, status) in [
      (report, "2030-12-30", "print", 400),
      (report, report_end, "radio", 400),
      (past, "2027-03-07", "print", 400),
      (99, report_end, "print", 404),
      (report, report_end, "print", 200),
    ] {
      expect team.check_renewal(publication, ends_on, [use]).status() == status
      expect team.renew(publication, ends_on, [use]).status() == status
    }

    expect team.editor.get("/publications/{report}/renewal").status() == 400
    expect team.editor.post("/publications/{report}/renewal", `{}`).status() == 400
    expect Charity { ..team, editor: team.worker }.renew(report, form_end).status() == 403
    expect team.editor.get("/publications").body == before
    expect team.renew(past, "2027-03-08").status() == 200
  })
}

// ## Checking first

test "a renewal's check gives all that blocks it, and whom to ask" {
  with_server(() => {
    team = Charity()
    report = team.add_mixed_report()
    paths: List<Text> = ["/publications", "/publications/{report}/placements"]
    before = paths.map(path => team.editor.get(path).body)

    checked = team.check_renewal(report, "2032-12-31", ["web"])
    expect blocked(checked) == [1, 2, 3, 4] and checked.text_at("blocked.0.status") == "flagged"
    expect terms(checked, "blocked.0.placement") == `["print","web"] 2032-12-31`
    expect gaps(checked, "blocked.2.lacks") == [
      "2 print ends_too_soon",
      "2 web ends_too_soon",
      "4 print ends_too_soon",
      "4 web never_given",
    ]
    expect gaps(checked, "blocked.3.lacks") == ["1 web never_given", "3 web withdrawn"]

    expect checked.int_at("ask.size") == 3
    expect checked.json_at("ask.0") == `{"person_id":2,"uses":["print","web"],"placements":2}`
    expect checked.json_at("ask.1") == `{"person_id":1,"uses":["web"],"placements":1}`
    expect checked.json_at("ask.2") == `{"person_id":4,"uses":["print","web"],"placements":1}`

    expect_not_cleared(team.renew(report, "2032-12-31", ["web"]))
    expect paths.map(path => team.editor.get(path).body) == before and team.flagged() == []
  })
}

test "a renewal goes through once people have signed, and what was withdrawn is swapped out" {
  with_server(() => {
    team = Charity()
    report = team.add_mixed_report()
    of_eve = team.add_item([team.add_consenting("Eve", ["print", "web"], form_end)])
    _ = team.add_item([team.add_consenting("Femi", ["print"], form_end)])
    first = team.check_renewal(report, "2032-12-31", ["web"])
    for at in 0..4 {
      expect ints(first, "blocked.{at}.replacements", "id") == [of_eve]
    }

    for person in [1, 2, 4] {
      _ = added(team.send_consent(person, ["print", "web"], last_day: form_end))
    }

    second = team.check_renewal(report, "2032-12-31", ["web"])
    expect blocked(second) == [4] and second.json_at("ask") == "[]"

    _ = added(team.replace(4, of_eve))
    expect team.renew(report, "2032-12-31", ["web"]).status() == 200
    expect team.status(4) == "removed"
      and terms(team.show(4), "placement") == `["print"] 2030-12-31`
  })
}

test "a renewal's check asks for a withdrawn use only once it has been agreed to again" {
  with_server(() => {
    team = Charity()
    team.add_named_photo(["print"], "2027-03-01")
    _ = team.withdraw(1, ["web"])
    skip_days(2)

    _ = added(team.send_consent(1, ["web"], given_on: "2027-03-02"))
    checked = team.check_renewal(1, report_end, ["fundraising", "web"])
    expect blocked(checked) == [1] and checked.json_at("ask") == "[]"

    _ = added(team.send_consent(1, ["web"], given_on: "2027-03-03"))
    expect team.check_renewal(1, report_end, ["fundraising", "web"]).json_at("ask")
      == `[{"person_id":1,"uses":["web","fundraising"],"placements":1}]`
  })
}

// ## Races

test "a renewal that races a withdrawal is either refused or listed" {
  with_server(() => {
    team = Charity()
    team.add_named_photo(["print"], report_end)
    replies = race(() => team.renew(1, form_end, ["web"]), () => team.withdraw(1, ["web"]))
    if replies[0].status() == 200 {
      expect affected(replies[1]) == [1]
    } else {
      expect_not_cleared(replies[0])
      expect affected(replies[1]) == []
    }
  })
}

test "of a renewal and a placement that its terms rule out, only one is saved" {
  with_server(() => {
    team = Charity()
    (report, photo) =
      (team.add_publication(["print"]), team.add_item([team.add_consenting("Amina", ["print"])]))
    replies = race(() => team.renew(report, report_end), () => team.place(report, photo))
    codes = replies.map(reply => reply.status())
    expect codes == [200, 409] or codes == [409, 201]
    expect team.flagged() == []
  })
}

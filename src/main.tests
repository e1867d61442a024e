// Scenes that run the real server. Their helpers are in charity.tests.
import json
import random
import sql
import tasks
import unicode
import server/access_test { Customer }
import server/db { Db, Schema }
import server/scenarios { Reply, anonymous, kill, start }
import server/test_db
import server/two_worlds
import ./charity {
  Charity, add_account, added, admin, affected, blocked, cleared, excerpts, expect_not_cleared,
  form_end, gaps, ints, lacking_one, report_end, skip_days, statuses,
}
import ./model
import ./phrases { Phrase }

with scenarios

with Keys, KeyChecks = charity.fake_keys()

pub fn with_server(scene: fn()) {
  with Keys, KeyChecks = charity.fake_keys() { test_db.run(main, database.Migrations.steps, scene) }
}

test "an upgrade ends a token that was stored for the first admin, and no other" {
  steps = database.Migrations.steps[..18]
  inserts: List<Sql> = [
    "update account set token_hash = 'first'",
    "insert into account (name, role, token_hash) values ('ann', 'admin', 'second')",
  ]

  test_db.run(main, steps, inserts: inserts, () => {
    expect test_db.rows("select id from account where token_hash is not null") == [["2"]]
  })
}

test "someone who was overlooked in a photo has it listed under their earlier withdrawal" {
  with_server(() => {
    team = Charity()
    (amina, photo) = (team.add_consenting("Amina", ["web"]), team.add_item([]))
    placement = added(team.place(team.add_publication(["web"]), photo))
    expect affected(team.withdraw(amina, ["web"])) == []

    casts: List<List<Int>> = [[amina], [], [amina]]
    for people in casts {
      expect team.set_people(photo, people).status() == 204
      expect affected(team.editor.get("/withdrawals/1")) == [placement]
    }

    expect team.set_people(photo, [99]).status() == 400
    expect team.flagged() == [placement]
  })
}

test "a consent stops counting if its giver turns out to be a child, or no guardian" {
  with_server(() => {
    team = Charity()
    (teenager, neighbor) = (team.add_consenting("Ben", ["web"]), team.add_person("Cy"))
    child = team.add_person("Zawadi", "2018-01-01")
    _ = team.add_guardian(child, neighbor)
    _ = added(team.send_consent(child, ["web"], given_by: neighbor))
    (site, oldest) = (team.add_publication(["web"]), team.add_item([]))
    placements = [teenager, child].map(person => added(team.place(site, team.add_item([person]))))
    for _ in 0..25 { _ = team.add_item([child]) }

    expect team.set_birth(teenager, "2010-01-01").status() == 204
    expect team.remove_guardian(child, neighbor).status() == 204
    expect team.flagged() == placements and cleared(team.search(["web"])) == [oldest]

    flags = team.editor.get("/flags")
    expect flags.text_at("items.0.lacks.0.reason") == "wrong_giver"
    expect ints(flags, "items.0.replacements", "id") == [oldest]
  })
}

// Each correction here shows that the consent which followed the withdrawal wasn't the giver's to
// give.
test "a withdrawal lists a placement once the consent that followed it turns out not to count" {
  with_server(() => {
    team = Charity()
    (neighbor, child) = (team.add_person("Cy"), team.add_person("Zawadi", "2018-01-01"))
    (teenager, site) = (team.add_person("Ben"), team.add_publication(["web"]))
    _ = team.add_guardian(child, neighbor)
    correction = each("no guardian", "guardian's age", "own age")
    (person, giver) = if correction == "own age" { (teenager, teenager) } else { (child, neighbor) }

    _ = team.withdraw(person, ["web"])
    skip_days(2)
    _ = added(team.send_consent(person, ["web"], given_by: giver, given_on: "2027-03-03"))
    placement = added(team.place(site, team.add_item([person])))
    expect affected(team.editor.get("/withdrawals/1")) == []

    corrected = if correction == "no guardian" {
      team.remove_guardian(child, neighbor)
    } else {
      team.set_birth(giver, "2010-01-01")
    }

    expect corrected.status() == 204
    expect affected(team.editor.get("/withdrawals/1")) == [placement]

    // A correction to some other item makes no difference.
    expect team.set_people(team.add_item([]), [person]).status() == 204
    expect affected(team.editor.get("/withdrawals/1")) == [placement]
  })
}

// Runs a scene on a database that an earlier version left, with Sela's withdrawal of everything and
// its empty list, her print form of the next day, and her photo in a print report.
fn after_upgrade(scene: fn()) {
  inserts: List<Sql> = [
    "insert into project (name) values ('Wells')",
    "insert into person (name, born_on) values ('Sela', '1990-05-05')",
    "insert into item (project_id, kind, title, content) values (1, 'photo', 'Sela', '1.jpg')",
    "insert into appearance values (1, 1)",
    """
      insert into withdrawal (person_id, uses, withdrawn_on, recorded_by)
      values (1, array['print', 'web', 'fundraising', 'name'], '2027-02-01', 1)
      """,
    """
      insert into consent (person_id, given_by, given_on, last_day, uses, evidence, recorded_by)
      values (1, 1, '2027-02-02', '2035-12-31', array['print'], 'form 17', 1)
      """,
    "insert into publication (title, uses, ends_on) values ('Report', array['print'], '2030-12-31')",
    "insert into placement (publication_id, page, item_id, uses) values (1, '12', 1, array['print'])",
  ]

  test_db.run(main, database.Migrations.steps[..19], inserts: inserts, scene)
}

test "an upgrade adds to a withdrawal's list what it now affects, once" {
  after_upgrade(() => {
    expect ints(admin().get("/flags"), "items", "placement.id") == [1]
    for _ in 0..2 {
      report = admin().get("/withdrawals/1")
      expect affected(report) == [1] and statuses(report) == ["flagged"]
      expect report.text_at("affected.0.lacks.0.reason") == "withdrawn"
      kill()
      start([])
    }
  })
}

// Sends both requests at once, and returns their replies.
fn race(first: concurrent fn() -> Reply, second: concurrent fn() -> Reply) -> List<Reply> {
  simulate(only: [], () => tasks.map_index(2, at => if at == 0 { first() } else { second() }))
}

test "a withdrawal lists a photo that the person is added to at the same moment" {
  with_server(() => {
    team = Charity()
    (amina, photo) = (team.add_person("Amina"), team.add_item([]))
    placement = added(team.place(team.add_publication(["web"]), photo))
    replies = race(() => team.set_people(photo, [amina]), () => team.withdraw(amina, ["web"]))
    expect replies.map(reply => reply.status()) == [204, 201]

    // A transaction that's run again uses up an id, so this needn't be 1.
    id = replies[1].int_at("withdrawal.id")
    expect affected(team.editor.get("/withdrawals/{id}")) == [placement]
  })
}

test "a placement that races a correction is either refused or listed" {
  with_server(() => {
    team = Charity()
    (amina, photo) = (team.add_person("Amina"), team.add_item([]))
    site = team.add_publication(["web"])
    _ = team.withdraw(amina, ["web"])
    replies = race(() => team.set_people(photo, [amina]), () => team.place(site, photo))
    expect replies[0].status() == 204

    listed = affected(team.editor.get("/withdrawals/1"))
    if replies[1].status() == 201 {
      expect listed == [replies[1].int_at("id")]
    } else {
      expect_not_cleared(replies[1])
      expect listed == []
    }
  })
}

test "a web page is overdue from the day after its end date, until it's taken down" {
  with_server(() => {
    team = Charity()
    amina = team.add_consenting("Amina", ["print", "web"], "2027-03-03")
    (photo, spare) = (team.add_item([amina]), team.add_item([]))
    site = team.add_publication(["web"], "2027-03-01")
    leaflet = team.add_publication(["print"], "2027-03-01")
    (on_web, in_print) = (added(team.place(site, photo)), added(team.place(leaflet, photo)))
    expect team.status(on_web) == "cleared" and team.status(in_print) == "cleared"

    skip_days(1)
    expect team.status(on_web) == "overdue" and team.status(in_print) == "ended"
    expect gaps(team.show(on_web)) == [] and team.flagged() == [on_web]
    expect team.replace(on_web, spare).text_at("code") == "ended"

    skip_days(1)
    expect gaps(team.show(on_web)) == []
    skip_days(1)
    expect gaps(team.show(on_web)) == ["1 web ends_too_soon"]
    expect team.show(on_web).json_at("replacements") == "[]"

    report = team.withdraw_all(amina)
    expect affected(report) == [on_web] and statuses(report) == ["overdue"]
    expect gaps(report, "affected.0.lacks") == ["1 web withdrawn"]
    expect report.json_at("affected.0.replacements") == "[]"
    for publication in [site, leaflet] { expect_not_cleared(team.renew(publication, report_end)) }

    for _ in 0..2 { expect team.take_all_down(site).status() == 204 }
    expect team.flagged() == [] and statuses(team.editor.get("/withdrawals/1")) == ["removed"]
  })
}

test "a page whose extra use is web is overdue too, and is in the flags in order of id" {
  with_server(() => {
    team = Charity()
    amina = team.add_consenting("Amina", ["print"])
    ben = team.add_consenting("Ben", ["print", "web", "name"], "2027-03-01")
    (report, of_amina) = (team.add_publication(["print"]), team.add_item([amina]))
    (leaflet, of_ben) = (team.add_publication(["print"], "2027-03-01"), team.add_item([ben]))
    first = added(team.place(report, of_amina, "1"))
    online = added(team.place(leaflet, of_ben, "1", extra_uses: ["web", "name"]))
    _ = added(team.place(leaflet, of_ben, "2", extra_uses: ["name"]))
    last = added(team.place(report, of_amina, "2"))
    _ = team.withdraw_all(amina)
    skip_days(1)

    expect team.flagged() == [first, online, last]
    expect gaps(team.show(online)) == ["2 web ends_too_soon", "2 name ends_too_soon"]
  })
}

// Amina agrees to print, web and name, and her photo is on page 12 of a report, with her name.
// Each has the id 1.
fn Charity.add_named_photo(self, uses: [Str], ends_on: Str) {
  amina = @add_consenting("Amina", ["print", "web", "name"], form_end)
  _ = added(@place(@add_publication(uses, ends_on), @add_item([amina]), "12", ["name"]))
}

test "a withdrawal lists an overdue page for any use but print" {
  with_server(() => {
    team = Charity()
    team.add_named_photo(["print", "web"], "2027-03-01")
    skip_days(1)

    expect affected(team.withdraw(1, ["print"])) == []
    expect team.status(1) == "overdue" and gaps(team.show(1)) == []
    expect_not_cleared(team.renew(1, report_end))

    report = team.withdraw(1, ["name"])
    expect affected(report) == [1] and gaps(report, "affected.0.lacks") == ["1 name withdrawn"]

    skip_days(1)
    expect affected(team.editor.get("/withdrawals/1")) == []
  })
}

test "someone who was overlooked on an overdue page has it listed under their earlier withdrawal" {
  with_server(() => {
    team = Charity()
    (amina, photo) = (team.add_person("Amina"), team.add_item([]))
    on_web = added(team.place(team.add_publication(["web"], "2027-03-01"), photo))
    _ = added(team.place(team.add_publication(["print"], "2027-03-01"), photo))
    _ = team.withdraw_all(amina)
    skip_days(1)

    expect team.set_people(photo, [amina]).status() == 204
    expect affected(team.editor.get("/withdrawals/1")) == [on_web]
  })
}

test "an upgrade adds an overdue page to the list of a withdrawal that came after its end, once" {
  inserts: List<Sql> = [
    "insert into project (name) values ('Wells')",
    "insert into person (name, born_on) values ('Amina', '1990-05-05')",
    "insert into item (project_id, kind, title, content) values (1, 'photo', 'Amina', '1.jpg')",
    "insert into appearance values (1, 1)",
    """
      insert into consent (person_id, given_by, given_on, last_day, uses, evidence, recorded_by)
      values (1, 1, '2027-01-01', '2035-12-31', array['web'], 'form 17', 1)
      """,
    "insert into publication (title, uses, ends_on) values ('Story', array['web'], '2027-01-31')",
    "insert into placement (publication_id, page, item_id, uses) values (1, '/', 1, array['web'])",
    """
      insert into withdrawal (person_id, uses, withdrawn_on, recorded_by)
      values (1, array['print', 'web', 'fundraising', 'name'], '2027-02-25', 1)
      """,
  ]

  test_db.run(main, database.Migrations.steps[..19], inserts: inserts, () => {
    for _ in 0..2 {
      report = admin().get("/withdrawals/1")
      expect affected(report) == [1] and statuses(report) == ["overdue"]
      kill()
      start([])
    }
  })
}

// Returns a publication's or a placement's uses and end date, as in `["web"] 2030-12-31`.
fn terms(reply: Reply, path: Str) -> Text {
  "{reply.json_at("{path}.uses")} {reply.text_at("{path}.ends_on")}"
}

test "a renewal keeps the placements, and its terms govern them and any new one" {
  with_server(() => {
    team = Charity()
    team.add_named_photo(["print"], report_end)
    expect team.check_renewal(1, form_end, ["web"]).body == `{"blocked":[],"ask":[]}`
    expect terms(team.editor.get("/publications"), "items.0") == `["print"] 2030-12-31`

    renewed = team.renew(1, form_end, ["web"])
    expect renewed.status() == 200
    expect renewed.body
      == `{"id":1,"title":"Impact report","uses":["print","web"],"ends_on":"2035-12-31"}`
    expect team.editor.get("/publications").json_at("items.0") == renewed.body

    shown = team.show(1)
    expect shown.text_at("placement.page") == "12" and shown.text_at("status") == "cleared"
    expect terms(shown, "placement") == `["print","web","name"] 2035-12-31`
    expect_not_cleared(team.renew(1, "2036-01-01"))

    expect_not_cleared(team.place(1, team.add_item([
      team.add_consenting("Ben", ["print"], form_end),
    ])))
    expect affected(team.withdraw(1, ["web"])) == [1]
  })
}

test "a renewal brings back a publication that has ended" {
  with_server(() => {
    team = Charity()
    team.add_named_photo(["print", "web"], "2027-03-01")
    skip_days(1)
    expect team.status(1) == "overdue"

    expect team.editor.post("/publications/1/renewal", `{"ends_on":"2030-12-31"}`).status() == 200
    expect team.status(1) == "cleared" and team.flagged() == []
  })
}

test "a placement that was taken down blocks no renewal, and keeps the terms that it had" {
  with_server(() => {
    team = Charity()
    (report, spare) = (team.add_publication(["print"]), team.add_item([]))
    first = added(team.place(report, team.add_item([team.add_consenting("Amina", ["print"])])))
    second = added(team.replace(first, spare))
    expect team.renew(report, report_end, ["web"]).status() == 200
    expect team.take_all_down(report).status() == 204
    expect team.renew(report, form_end, ["name"]).status() == 200

    expect terms(team.show(first), "placement") == `["print"] 2027-12-31`
    expect terms(team.show(second), "placement") == `["print","web"] 2030-12-31`
  })
}

test "a renewal can't shorten a publication or end in the past, but may change nothing" {
  with_server(() => {
    team = Charity()
    (report, past) =
      (team.add_publication(["print"], report_end), team.add_publication(["print"], "2027-03-01"))
    skip_days(7)
    before = team.editor.get("/publications").body

    for (publication, ends_on, use, status) in [
      (report, "2030-12-30", "print", 400),
      (report, report_end, "radio", 400),
      (past, "2027-03-07", "print", 400),
      (99, report_end, "print", 404),
      (report, report_end, "print", 200),
    ] {
      expect team.check_renewal(publication, ends_on, [use]).status() == status
      expect team.renew(publication, ends_on, [use]).status() == status
    }

    expect team.editor.get("/publications/{report}/renewal").status() == 400
    expect team.editor.post("/publications/{report}/renewal", `{}`).status() == 400
    expect Charity { ..team, editor: team.worker }.renew(report, form_end).status() == 403
    expect team.editor.get("/publications").body == before
    expect team.renew(past, "2027-03-08").status() == 200
  })
}

// People 1 to 4 are in a print report, whose placements are 1 to 5. Only the last would be cleared
// for the web through 2032.
fn Charity.add_mixed_report(self) -> Int {
  amina = @add_consenting("Amina", ["print"], form_end)
  ben = @add_consenting("Ben", ["print", "web"], "2031-12-31")
  chloe = @add_consenting("Chloe", ["print", "web"], form_end)
  dan = @add_consenting("Dan", ["print"], "2031-12-31")
  _ = @withdraw(chloe, ["web"])

  report = @add_publication(["print"], report_end)
  casts: List<List<Int>> = [[amina], [ben], [ben, dan], [amina, chloe], []]
  for people in casts { _ = added(@place(report, @add_item(people))) }
  report
}

test "a renewal's check gives all that blocks it, and whom to ask" {
  with_server(() => {
    team = Charity()
    report = team.add_mixed_report()
    paths: List<Text> = ["/publications", "/publications/{report}/placements"]
    before = paths.map(path => team.editor.get(path).body)

    checked = team.check_renewal(report, "2032-12-31", ["web"])
    expect blocked(checked) == [1, 2, 3, 4] and checked.text_at("blocked.0.status") == "flagged"
    expect terms(checked, "blocked.0.placement") == `["print","web"] 2032-12-31`
    expect gaps(checked, "blocked.2.lacks") == [
      "2 print ends_too_soon",
      "2 web ends_too_soon",
      "4 print ends_too_soon",
      "4 web never_given",
    ]
    expect gaps(checked, "blocked.3.lacks") == ["1 web never_given", "3 web withdrawn"]

    expect checked.int_at("ask.size") == 3
    expect checked.json_at("ask.0") == `{"person_id":2,"uses":["print","web"],"placements":2}`
    expect checked.json_at("ask.1") == `{"person_id":1,"uses":["web"],"placements":1}`
    expect checked.json_at("ask.2") == `{"person_id":4,"uses":["print","web"],"placements":1}`

    expect_not_cleared(team.renew(report, "2032-12-31", ["web"]))
    expect paths.map(path => team.editor.get(path).body) == before and team.flagged() == []
  })
}

test "a renewal goes through once people have signed, and what was withdrawn is swapped out" {
  with_server(() => {
    team = Charity()
    report = team.add_mixed_report()
    of_eve = team.add_item([team.add_consenting("Eve", ["print", "web"], form_end)])
    _ = team.add_item([team.add_consenting("Femi", ["print"], form_end)])
    first = team.check_renewal(report, "2032-12-31", ["web"])
    for at in 0..4 {
      expect ints(first, "blocked.{at}.replacements", "id") == [of_eve]
    }

    for person in [1, 2, 4] {
      _ = added(team.send_consent(person, ["print", "web"], last_day: form_end))
    }

    second = team.check_renewal(report, "2032-12-31", ["web"])
    expect blocked(second) == [4] and second.json_at("ask") == "[]"

    _ = added(team.replace(4, of_eve))
    expect team.renew(report, "2032-12-31", ["web"]).status() == 200
    expect team.status(4) == "removed"
      and terms(team.show(4), "placement") == `["print"] 2030-12-31`
  })
}

test "a renewal's check asks for a withdrawn use only once it has been agreed to again" {
  with_server(() => {
    team = Charity()
    team.add_named_photo(["print"], "2027-03-01")
    _ = team.withdraw(1, ["web"])
    skip_days(2)

    _ = added(team.send_consent(1, ["web"], given_on: "2027-03-02"))
    checked = team.check_renewal(1, report_end, ["fundraising", "web"])
    expect blocked(checked) == [1] and checked.json_at("ask") == "[]"

    _ = added(team.send_consent(1, ["web"], given_on: "2027-03-03"))
    expect team.check_renewal(1, report_end, ["fundraising", "web"]).json_at("ask")
      == `[{"person_id":1,"uses":["web","fundraising"],"placements":1}]`
  })
}

test "a renewal that races a withdrawal is either refused or listed" {
  with_server(() => {
    team = Charity()
    team.add_named_photo(["print"], report_end)
    replies = race(() => team.renew(1, form_end, ["web"]), () => team.withdraw(1, ["web"]))
    if replies[0].status() == 200 {
      expect affected(replies[1]) == [1]
    } else {
      expect_not_cleared(replies[0])
      expect affected(replies[1]) == []
    }
  })
}

test "of a renewal and a placement that its terms rule out, only one is saved" {
  with_server(() => {
    team = Charity()
    (report, photo) =
      (team.add_publication(["print"]), team.add_item([team.add_consenting("Amina", ["print"])]))
    replies = race(() => team.renew(report, report_end), () => team.place(report, photo))
    codes = replies.map(reply => reply.status())
    expect codes == [200, 409] or codes == [409, 201]
    expect team.flagged() == []
  })
}

fn expect_bad_field(reply: Reply, name: Str) {
  expect reply.status() == 400 and reply.text_at("field") == name
}

test "a misspelled query parameter is refused, and changes nothing" {
  with_server(() => {
    team = Charity()
    amina = team.add_consenting("Amina", ["print"], form_end)
    (report, photo) = (team.add_publication(["print"], report_end), team.add_item([amina]))
    placement = added(team.place(report, photo))

    searching = "/projects/1/search?through={report_end}&use=print"
    for (path, name) in [
      ("{searching}&uses=web", "uses"),
      ("{searching}&query=pump", "query"),
      ("/publications/{report}/renewal?ends_on=2031-12-31&add_use=web", "add_use"),
      ("/withdrawals?person=1", "person"),
      ("/flags?limt=1", "limt"),
    ] {
      expect_bad_field(team.editor.get(path), name)
      expect anonymous().get(path).status() == 401
    }

    withdrawing = "/people/{amina}/withdrawals?uses=web"
    expect_bad_field(team.worker.post(withdrawing, `{}`), "uses")
    expect anonymous().post(withdrawing, `{}`).status() == 401
    expect team.worker.get("/withdrawals?person_id={amina}").json_at("items") == "[]"

    expect lacking_one(team.search(["print", "web"], report_end)) == [photo]
    expect blocked(team.check_renewal(report, "2031-12-31", ["web"])) == [placement]
  })
}

// Each name that some route takes, some that only a body or a path has, and some slips.
const query_names: List<Text> = [
  "add_uses", "after", "ends_on", "kind", "limit", "name", "person_id", "q", "through", "use",
  "uses", "id", "Limit", "use[]", "é",
]

// The value isn't UTF-8, so a route that reads it has to refuse it, as does one that doesn't take
// it. This finds each route by itself, including any that's added later.
test "no route ignores anything in its query, and a caller's rights are checked first" {
  set_time_limit(2m)
  with_server(() => {
    team = Charity()
    for (method, route) in scenarios.served_routes() {
      if route == "/healthz" { continue }

      needed = match (method, route) {
        ("GET", "/projects/:id/search") => "use=print&through={report_end}&"
        ("GET", "/publications/:id/renewal") => "ends_on={report_end}&"
        else => ""
      }

      path = "{route.replace(":id", "99").replace(":guardian_id", "98")}?{needed}"
      for name in query_names {
        expect_bad_field(admin().call(method, "{path}{name.percent_encode()}=%ff", ""), name)
      }

      for client in [anonymous(), team.worker, team.editor] {
        usual = client.call(method, path, "").status()
        for stray in ["web", "=web", "%ff=1"] {
          reply = client.call(method, "{path}{stray}", "")
          if usual is 401 | 403 {
            expect reply.status() == usual
          } else {
            expect reply.status() == 400 and reply.text_at("code") == "unknown_name"
          }
        }
      }
    }
  })
}

test "a stray query parameter is refused in a repeat too, and doesn't use up the key" {
  with_server(() => {
    team = Charity()
    path = "/people/{team.add_person("Amina")}/withdrawals"
    retrying = team.worker.with_header("idempotency-key", "k")
    for _ in 0..2 {
      expect_bad_field(retrying.post("{path}?uses=web", `{}`), "uses")
      expect retrying.post(path, `{}`).int_at("withdrawal.id") == 1
    }
  })
}

// Sends a statement that no route does, and returns why the database refused it, if it did.
fn refusal_of(statement: sql.Statement) -> Text? {
  with Keys, KeyChecks = charity.fake_keys(), db.Pool = db.new_pool(), Db = test_db.of_scene() {
    db.transaction(tx => tx.must_change(statement)) catch e { return "{e}" }
  }

  none
}

fn expect_breaks(rule: Str, statement: sql.Statement) {
  expect refusal_of(statement) is some(refusal) and refusal.contains(rule)
}

test "the database refuses to change what a placement or a withdrawal's list rests on" {
  with_server(() => {
    team = Charity()
    amina = team.add_consenting("Amina", ["web"])
    (site, item) = (team.add_publication(["web"]), team.add_item([amina]))
    _ = (team.add_publication(["print"]), team.add_item([]))
    _ = team.editor.delete("/placements/{added(team.place(site, item))}")
    _ = added(team.place(site, item, "2"))
    _ = (team.withdraw(amina, ["web"]), team.withdraw(amina, ["print"]))

    expect refusal_of("update publication set title = 'Annual report'") is none
    expect refusal_of("update placement set page = '3' where id = 2") is none

    expect_breaks("consent_is_final", "update consent set given_on = '2027-03-02'")
    expect_breaks("withdrawal_is_final", "update withdrawal set withdrawn_on = '2027-01-01'")
    expect_breaks("withdrawal_is_kept", "delete from withdrawal where id = 2")
    expect_breaks("listing_is_final", "update affected set placement_id = 1")
    expect_breaks("listing_is_kept", "delete from affected")
    expect refusal_of("insert into affected select * from affected") == "it already exists"
    expect_breaks(
      "purpose_only_grows",
      "update publication set ends_on = '2027-12-30' where id = 2",
    )
    expect_breaks("purpose_only_grows", "update publication set uses = array['name'] where id = 2")
    expect_breaks("renewal_reaches_placements", "update publication set ends_on = '2035-01-01'")
    expect_breaks(
      "renewal_reaches_placements",
      "update publication set uses = array['print', 'web']",
    )
    expect_breaks("placement_stays_put", "update placement set publication_id = 2")
    expect_breaks("placement_stays_put", "update placement set item_id = 2")
    expect_breaks("placement_stays_put", "update placement set removed_at = null")

    // Placement 1 was taken down before this renewal, and 2 is up.
    expect team.set_people(item, []).status() == 204
    expect team.renew(site, report_end, ["print"]).status() == 200
    rule = "placement_gains_only_renewed_uses"
    expect_breaks(rule, "update placement set uses = array['web'] where id = 2")
    expect_breaks(rule, "update placement set uses = array['print', 'web', 'name'] where id = 2")
    expect_breaks(rule, "update placement set uses = array['print', 'web'] where id = 1")
    for id in [1, 2] {
      expect_breaks(
        "kept_end_is_final",
        "update placement set kept_ends_on = '2028-01-01' where id = {id}",
      )
    }
  })
}

test "the server agrees with a plain model, over a random history" (seed: u64) {
  set_time_limit(5m)
  with_server(() => model.play_history(seed))
}

test "a search for a word agrees with a plain model, over random texts" (seed: u64) {
  set_time_limit(2m)
  with_server(() => model.search_random_texts(seed))
}

// Letters and marks that may be stored together, or in another order.
const awkward_scripts: List<Text> = [
  "eÊệ\u{323}\u{302}\u{344}\u{34f}\u{591}",
  "\u{5d0}\u{fb2e}\u{fb30}\u{5b0}\u{5b7}\u{5bc}",
  "\u{fb2}\u{f76}\u{f71}\u{f72}\u{f73}\u{f80}",
  "\u{cc6}\u{cc2}\u{cca}\u{ccb}\u{cd5}\u{ccd}\u{cbc}",
  "\u{1112}\u{1161}\u{11ab}하한",
]

test "a word finds every title that has it, and the same text as anyone's name" (seed: u64) {
  set_time_limit(2m)
  with_server(() => {
    var rng = random.new(seed)
    team = Charity()
    var titles = List<Text>()
    for script in awkward_scripts {
      chars = script.char_list()
      texts = List.filled_by(8, _ => List.filled_by(4, _ => chars[rng.below(chars.size)]))
      for text in texts {
        titles.push(Text.from_chars(text))
        expect team.add_titled(Text.from_chars(text)) == team.add_person(Text.from_chars(text))
      }

      for text in texts {
        parts = unicode.nfd(Text.from_chars(text)).char_list()
        q = Text.from_chars(parts[rng.below(3)..].first_items(1 + rng.below(3)))
        found = team.search_for(q)
        expect excerpts(found) == titles.reversed().filter_map(title => Phrase(q).excerpt(title))
        for name in [q, " {unicode.nfc(unicode.upper(q))}\t"] {
          expect team.people_called(name) == cleared(found).reversed()
        }
      }
    }
  })
}

// The test has the field worker send forms of its own, which may agree to `name`. So both people
// withdraw that today, and then no form can make it right to show an editor their names.
fn set_up_team(name: Str) -> Customer {
  worker = add_account("{name} worker", "field_worker")
  project_id = added(worker.post("/projects", json.object().put("name", name).finish()))
  team = Charity { worker, editor: add_account("{name} editor", "editor"), project_id }
  (mother, child) =
    (team.add_consenting("Unnamed mother", ["web"]), team.add_person("Unnamed child", "2018-01-01"))
  _ = (team.add_guardian(child, mother), team.send_consent(child, ["web"], given_by: mother))

  (site, photo, spare) =
    (team.add_publication(["web"]), team.add_item([child]), team.add_item([mother]))
  _ = team.replace(added(team.place(site, photo, "/")), spare)
  _ = (team.place(site, photo, "/about"), team.withdraw(child, ["web"]))
  for person in [mother, child] { _ = team.withdraw(person, ["name"]) }
  _ = (team.search(["web"]), team.search(["web", "name"]))

  Customer {
    people: [team.worker, team.editor],
    never_sees: [([team.editor], "select name from person where name like 'Unnamed%'")],
    never_changes: [
      ([team.editor], "select * from person"),
      ([team.editor], "select * from guardianship"),
      ([team.editor], "select * from consent"),
      ([team.editor], "select * from item"),
      ([team.editor], "select * from appearance"),
      ([team.worker], "select * from publication"),
      ([team.worker], "select * from placement"),
    ],
    refused: [(team.editor, "/accounts/*"), (team.worker, "/accounts/*")],
  }
}

// This finds each route by itself, including any that's added later.
test "each route keeps to its roles" {
  set_time_limit(5m)
  access_test.run(with_server, set_up_team, [:shared("/*")], read_rows: test_db.rows)
}

// The two worlds differ only in two people's names, so a count, an order or a refusal that depends
// on those shows up as a difference. Each id and word here is tried in every input, so keep it
// small.
test "an editor can't tell what someone is called, unless they agree to be named" {
  set_time_limit(20m)
  two_worlds.run(with_server, worlds => {
    team = Charity()
    (never_asked, withdrew) =
      (team.add_consenting("A", ["web"]), team.add_consenting("A", ["web", "name"]))
    (site, pair) = (team.add_publication(["web"]), team.add_item([never_asked, withdrew]))
    alone = team.add_item([withdrew])
    placement = added(team.place(site, pair))
    _ = team.withdraw(withdrew, ["name"])

    _ = worlds.secretly_either(
      owner: team.worker,
      outsiders: [team.editor],
      () => team.rename([(never_asked, "Abeni"), (withdrew, "Zawadi")]),
      () => team.rename([(never_asked, "Yetunde"), (withdrew, "Bo")]),
    )

    for item in [pair, alone] {
      expect_not_cleared(team.place(site, item, extra_uses: ["name"]))
    }

    expect cleared(team.search(["web"])) == [alone, pair]
    expect lacking_one(team.search(["name"])) == [alone]
    checked = Charity { ..team, worker: team.editor }.check_renewal(site, report_end)
    expect ints(checked, "ask", "person_id") == [never_asked, withdrew]
    expect affected(team.withdraw(never_asked, ["web"])) == [placement]
    expect_not_cleared(team.replace(placement, pair))
  })
}

// Returns the last reply.
fn Charity.rename(self, names: [(Int, Str)]) -> Reply {
  replies = names.map(((person, name)) => @set_birth(person, "1990-05-05", name))
  replies[replies.size - 1]
}

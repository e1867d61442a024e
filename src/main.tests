// Scenes that run the real server. Their helpers are in charity.tests.
import json
import keys { FakeKeys }
import random
import sql
import tasks
import unicode
import server/access_test { Customer }
import server/db { Db, Schema }
import server/scenarios { Reply, anonymous }
import server/test_db
import server/two_worlds
import ./charity {
  Charity, add_account, added, admin, affected, blocked, cleared, excerpts, expect_not_cleared,
  form_end, ints, lacking_one, report_end,
}
import ./model
import ./phrases { Phrase }

with scenarios

with Keys, KeyChecks =
  FakeKeys.with_keys([("DATABASE_URL", "".bytes), ("ADMIN_TOKEN", admin_token.bytes)])

// Runs a scene on an empty database.
pub fn with_server(scene: fn()) { after_upgrade(database.Migrations.steps.size, [], scene) }

// Runs a scene on these rows, as left by a version that had only the first `migrations` steps.
pub fn after_upgrade(migrations: Size, rows: [Sql], scene: fn()) {
  test_db.run(main, database.Migrations.steps[..migrations], inserts: rows, scene)
}

fn expect_bad_field(reply: Reply, name: Str) {
  expect reply.status() == 400 and reply.text_at("field") == name
}

test "a misspelled query parameter is refused, and changes nothing" {
  with_server(() => {
    team = Charity()
    amina = team.add_consenting("Amina", ["print"], form_end)
    (report, photo) = (team.add_publication(["print"], report_end), team.add_item([amina]))
    placement = added(team.place(report, photo))

    searching = "/projects/1/search?through={report_end}&use=print"
    for (path, name) in [
      ("{searching}&uses=web", "uses"),
      ("{searching}&query=pump", "query"),
      ("/publications/{report}/renewal?ends_on=2031-12-31&add_use=web", "add_use"),
      ("/withdrawals?person=1", "person"),
      ("/flags?limt=1", "limt"),
    ] {
      expect_bad_field(team.editor.get(path), name)
      expect anonymous().get(path).status() == 401
    }

    withdrawing = "/people/{amina}/withdrawals?uses=web"
    expect_bad_field(team.worker.post(withdrawing, `{}`), "uses")
    expect anonymous().post(withdrawing, `{}`).status() == 401
    expect team.worker.get("/withdrawals?person_id={amina}").json_at("items") == "[]"

    expect lacking_one(team.search(["print", "web"], report_end)) == [photo]
    expect blocked(team.check_renewal(report, "2031-12-31", ["web"])) == [placement]
  })
}

// Each name that some route takes, some that only a body or a path has, and some slips.
const query_names: List<Text> = [
  "add_uses", "after", "ends_on", "kind", "limit", "name", "person_id", "q", "through", "use",
  "uses", "id", "Limit", "use[]", "é",
]

// The value isn't UTF-8, so a route that reads it has to refuse it, as does one that doesn't take
// it. This finds each route by itself, including any that's added later.
test "no route ignores anything in its query, and a caller's rights are checked first" {
  set_time_limit(2m)
  with_server(() => {
    team = Charity()
    for (method, route) in scenarios.served_routes() {
      if route == "/healthz" { continue }

      needed = match (method, route) {
        ("GET", "/projects/:id/search") => "use=print&through={report_end}&"
        ("GET", "/publications/:id/renewal") => "ends_on={report_end}&"
        else => ""
      }

      path = "{route.replace(":id", "99").replace(":guardian_id", "98")}?{needed}"
      for name in query_names {
        expect_bad_field(admin().call(method, "{path}{name.percent_encode()}=%ff", ""), name)
      }

      for client in [anonymous(), team.worker, team.editor] {
        usual = client.call(method, path, "").status()
        for stray in ["web", "=web", "%ff=1"] {
          reply = client.call(method, "{path}{stray}", "")
          if usual is 401 | 403 {
            expect reply.status() == usual
          } else {
            expect reply.status() == 400 and reply.text_at("code") == "unknown_name"
          }
        }
      }
    }
  })
}

test "a stray query parameter is refused in a repeat too, and doesn't use up the key" {
  with_server(() => {
    team = Charity()
    path = "/people/{team.add_person("Amina")}/withdrawals"
    retrying = team.worker.with_header("idempotency-key", "k")
    for _ in 0..2 {
      expect_bad_field(retrying.post("{path}?uses=web", `{}`), "uses")
      expect retrying.post(path, `{}`).int_at("withdrawal.id") == 1
    }
  })
}

// Sends a statement that no route does, and returns why the database refused it, if it did.
fn refusal_of(statement: sql.Statement) -> Text? {
  with db.Pool = db.new_pool(), Db = test_db.of_scene() {
    db.transaction(tx => tx.must_change(statement)) catch e { return "{e}" }
  }

  none
}

fn expect_breaks(rule: Str, statement: sql.Statement) {
  expect refusal_of(statement) is some(refusal) and refusal.contains(rule)
}

test "the database refuses to change what a placement or a withdrawal's list rests on" {
  with_server(() => {
    team = Charity()
    amina = team.add_consenting("Amina", ["web"])
    (site, item) = (team.add_publication(["web"]), team.add_item([amina]))
    _ = (team.add_publication(["print"]), team.add_item([]))
    _ = team.editor.delete("/placements/{added(team.place(site, item))}")
    _ = added(team.place(site, item, "2"))
    _ = (team.withdraw(amina, ["web"]), team.withdraw(amina, ["print"]))

    expect refusal_of("update publication set title = 'Annual report'") is none
    expect refusal_of("update placement set page = '3' where id = 2") is none

    expect_breaks("consent_is_final", "update consent set given_on = '2027-03-02'")
    expect_breaks("withdrawal_is_final", "update withdrawal set withdrawn_on = '2027-01-01'")
    expect_breaks("withdrawal_is_kept", "delete from withdrawal where id = 2")
    expect_breaks("listing_is_final", "update affected set placement_id = 1")
    expect_breaks("listing_is_kept", "delete from affected")
    expect refusal_of("insert into affected select * from affected") == "it already exists"
    expect_breaks(
      "purpose_only_grows",
      "update publication set ends_on = '2027-12-30' where id = 2",
    )
    expect_breaks("purpose_only_grows", "update publication set uses = array['name'] where id = 2")
    expect_breaks("renewal_reaches_placements", "update publication set ends_on = '2035-01-01'")
    expect_breaks(
      "renewal_reaches_placements",
      "update publication set uses = array['print', 'web']",
    )
    expect_breaks("placement_stays_put", "update placement set publication_id = 2")
    expect_breaks("placement_stays_put", "update placement set item_id = 2")
    expect_breaks("placement_stays_put", "update placement set removed_at = null")

    // Placement 1 was taken down before this renewal, and 2 is up.
    expect team.set_people(item, []).status() == 204
    expect team.renew(site, report_end, ["print"]).status() == 200
    rule = "placement_gains_only_renewed_uses"
    expect_breaks(rule, "update placement set uses = array['web'] where id = 2")
    expect_breaks(rule, "update placement set uses = array['print', 'web', 'name'] where id = 2")
    expect_breaks(rule, "update placement set uses = array['print', 'web'] where id = 1")
    for id in [1, 2] {
      expect_breaks(
        "kept_end_is_final",
        "update placement set kept_ends_on = '2028-01-01' where id = {id}",
      )
    }
  })
}

test "the server agrees with a plain model, over a random history" (seed: u64) {
  set_time_limit(5m)
  with_server(() => model.play_history(seed))
}

test "a search for a word agrees with a plain model, over random texts" (seed: u64) {
  set_time_limit(2m)
  with_server(() => model.search_random_texts(seed))
}

// Letters and marks that may be stored together, or in another order.
const awkward_scripts: List<Text> = [
  "eÊệ\u{323}\u{302}\u{344}\u{34f}\u{591}",
  "\u{5d0}\u{fb2e}\u{fb30}\u{5b0}\u{5b7}\u{5bc}",
  "\u{fb2}\u{f76}\u{f71}\u{f72}\u{f73}\u{f80}",
  "\u{cc6}\u{cc2}\u{cca}\u{ccb}\u{cd5}\u{ccd}\u{cbc}",
  "\u{1112}\u{1161}\u{11ab}하한",
]

test "a word finds every title that has it, and the same text as anyone's name" (seed: u64) {
  set_time_limit(2m)
  with_server(() => {
    var rng = random.new(seed)
    team = Charity()
    var titles = List<Text>()
    for script in awkward_scripts {
      chars = script.char_list()
      texts = List.filled_by(8, _ => List.filled_by(4, _ => chars[rng.below(chars.size)]))
      for text in texts {
        titles.push(Text.from_chars(text))
        expect team.add_titled(Text.from_chars(text)) == team.add_person(Text.from_chars(text))
      }

      for text in texts {
        parts = unicode.nfd(Text.from_chars(text)).char_list()
        q = Text.from_chars(parts[rng.below(3)..].first_items(1 + rng.below(3)))
        found = team.search_for(q)
        expect excerpts(found) == titles.reversed().filter_map(title => Phrase(q).excerpt(title))
        for name in [q, " {unicode.nfc(unicode.upper(q))}\t"] {
          expect team.people_called(name) == cleared(found).reversed()
        }
      }
    }
  })
}

// The test has the field worker send forms of its own, which may agree to `name`. So both people
// withdraw that today, and then no form can make it right to show an editor their names.
fn set_up_team(name: Str) -> Customer {
  worker = add_account("{name} worker", "field_worker")
  project_id = added(worker.post("/projects", json.object().put("name", name).finish()))
  team = Charity { worker, editor: add_account("{name} editor", "editor"), project_id }
  (mother, child) =
    (team.add_consenting("Unnamed mother", ["web"]), team.add_person("Unnamed child", "2018-01-01"))
  _ = (team.add_guardian(child, mother), team.send_consent(child, ["web"], given_by: mother))

  (site, photo, spare) =
    (team.add_publication(["web"]), team.add_item([child]), team.add_item([mother]))
  _ = team.replace(added(team.place(site, photo, "/")), spare)
  _ = (team.place(site, photo, "/about"), team.withdraw(child, ["web"]))
  for person in [mother, child] { _ = team.withdraw(person, ["name"]) }
  _ = (team.search(["web"]), team.search(["web", "name"]))

  Customer {
    people: [team.worker, team.editor],
    never_sees: [([team.editor], "select name from person where name like 'Unnamed%'")],
    never_changes: [
      ([team.editor], "select * from person"),
      ([team.editor], "select * from guardianship"),
      ([team.editor], "select * from consent"),
      ([team.editor], "select * from item"),
      ([team.editor], "select * from appearance"),
      ([team.worker], "select * from publication"),
      ([team.worker], "select * from placement"),
    ],
    refused: [(team.editor, "/accounts/*"), (team.worker, "/accounts/*")],
  }
}

// This finds each route by itself, including any that's added later.
test "each route keeps to its roles" {
  set_time_limit(5m)
  access_test.run(with_server, set_up_team, [:shared("/*")], read_rows: test_db.rows)
}

// The two worlds differ only in two people's names, so a count, an order or a refusal that depends
// on those shows up as a difference. Each id and word here is tried in every input, so keep it
// small.
test "an editor can't tell what someone is called, unless they agree to be named" {
  set_time_limit(20m)
  two_worlds.run(with_server, worlds => {
    team = Charity()
    (never_asked, withdrew) =
      (team.add_consenting("A", ["web"]), team.add_consenting("A", ["web", "name"]))
    (site, pair) = (team.add_publication(["web"]), team.add_item([never_asked, withdrew]))
    alone = team.add_item([withdrew])
    placement = added(team.place(site, pair))
    _ = team.withdraw(withdrew, ["name"])

    _ = worlds.secretly_either(
      owner: team.worker,
      outsiders: [team.editor],
      () => team.rename([(never_asked, "Abeni"), (withdrew, "Zawadi")]),
      () => team.rename([(never_asked, "Yetunde"), (withdrew, "Bo")]),
    )

    for item in [pair, alone] {
      expect_not_cleared(team.place(site, item, extra_uses: ["name"]))
    }

    expect cleared(team.search(["web"])) == [alone, pair]
    expect lacking_one(team.search(["name"])) == [alone]
    checked = Charity { ..team, worker: team.editor }.check_renewal(site, report_end)
    expect ints(checked, "ask", "person_id") == [never_asked, withdrew]
    expect affected(team.withdraw(never_asked, ["web"])) == [placement]
    expect_not_cleared(team.replace(placement, pair))
  })
}

// Returns the last reply.
fn Charity.rename(self, names: [(Int, Str)]) -> Reply {
  replies = names.map(((person, name)) => @set_birth(person, "1990-05-05", name))
  replies[replies.size - 1]
}

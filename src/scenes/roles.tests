// What each role can reach, and what an editor can learn, over every route.
import json
import server/access_test { Customer }
import server/scenarios { Reply }
import server/test_db
import server/two_worlds
import ../charity {
  Charity, add_account, added, affected, cleared, expect_not_cleared, ints, lacking_one, report_end,
}
import ../main { with_server }

with main

// The test has the field worker send forms of its own, which may agree to `name`. So both people
// withdraw that today, and then no form can make it right to show an editor their names.
fn set_up_team(name: Str) -> Customer {
  worker = add_account("{name} worker", "field_worker")
  project_id = added(worker.post("/projects", json.object().put("name", name).finish()))
  team = Charity { worker, editor: add_account("{name} editor", "editor"), project_id }
  (mother, child) =
    (team.add_consenting("Unnamed mother", ["web"]), team.add_person("Unnamed child", "2018-01-01"))
  _ = (team.add_guardian(child, mother), team.send_consent(child, ["web"], given_by: mother))

  (site, photo, spare) =
    (team.add_publication(["web"]), team.add_item([child]), team.add_item([mother]))
  _ = team.replace(added(team.place(site, photo, "/")), spare)
  _ = (team.place(site, photo, "/about"), team.withdraw(child, ["web"]))
  for person in [mother, child] { _ = team.withdraw(person, ["name"]) }
  _ = (team.search(["web"]), team.search(["web", "name"]))

  Customer {
    people: [team.worker, team.editor],
    never_sees: [([team.editor], "select name from person where name like 'Unnamed%'")],
    never_changes: [
      ([team.editor], "select * from person"),
      ([team.editor], "select * from guardianship"),
      ([team.editor], "select * from consent"),
      ([team.editor], "select * from item"),
      ([team.editor], "select * from appearance"),
      ([team.worker], "select * from publication"),
      ([team.worker], "select * from placement"),
    ],
    refused: [(team.editor, "/accounts/*"), (team.worker, "/accounts/*")],
  }
}

// This finds each route by itself, including any that's added later.
test "each route keeps to its roles" {
  set_time_limit(5m)
  access_test.run(with_server, set_up_team, [:shared("/*")], read_rows: test_db.rows)
}

// Returns the last reply.
fn Charity.rename(self, names: [(Int, Str)]) -> Reply {
  replies = names.map(((person, name)) => @set_birth(person, "1990-05-05", name))
  replies[replies.size - 1]
}

// The two worlds differ only in two people's names, so a count, an order or a refusal that depends
// on those shows up as a difference. Each id and word here is tried in every input, so keep it
// small.
test "an editor can't tell what someone is called, unless they agree to be named" {
  set_time_limit(20m)
  two_worlds.run(with_server, worlds => {
    team = Charity()
    (never_asked, withdrew) =
      (team.add_consenting("A", ["web"]), team.add_consenting("A", ["web", "name"]))
    (site, pair) = (team.add_publication(["web"]), team.add_item([never_asked, withdrew]))
    alone = team.add_item([withdrew])
    placement = added(team.place(site, pair))
    _ = team.withdraw(withdrew, ["name"])

    _ = worlds.secretly_either(
      owner: team.worker,
      outsiders: [team.editor],
      () => team.rename([(never_asked, "Abeni"), (withdrew, "Zawadi")]),
      () => team.rename([(never_asked, "Yetunde"), (withdrew, "Bo")]),
    )

    for item in [pair, alone] {
      expect_not_cleared(team.place(site, item, extra_uses: ["name"]))
    }

    expect cleared(team.search(["web"])) == [alone, pair]
    expect lacking_one(team.search(["name"])) == [alone]
    checked = Charity { ..team, worker: team.editor }.check_renewal(site, report_end)
    expect ints(checked, "ask", "person_id") == [never_asked, withdrew]
    expect affected(team.withdraw(never_asked, ["web"])) == [placement]
    expect_not_cleared(team.replace(placement, pair))
  })
}

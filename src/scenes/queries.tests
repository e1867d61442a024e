// What a route does with the names in its query.
import server/scenarios { anonymous }
import ../charity {
  Charity, added, admin, blocked, expect_bad_field, form_end, lacking_one, report_end,
}
import ../main { with_server }

with main

test "a misspelled query parameter is refused, and changes nothing" {
  with_server(() => {
    team = Charity()
    amina = team.add_consenting("Amina", ["print"], form_end)
    (report, photo) = (team.add_publication(["print"], report_end), team.add_item([amina]))
    placement = added(team.place(report, photo))

    searching = "/projects/1/search?through={report_end}&use=print"
    for (path, name) in [
      ("{searching}&uses=web", "uses"),
      ("{searching}&query=pump", "query"),
      ("/publications/{report}/renewal?ends_on=2031-12-31&add_use=web", "add_use"),
      ("/withdrawals?person=1", "person"),
      ("/flags?limt=1", "limt"),
    ] {
      expect_bad_field(team.editor.get(path), name)
      expect anonymous().get(path).status() == 401
    }

    withdrawing = "/people/{amina}/withdrawals?uses=web"
    expect_bad_field(team.worker.post(withdrawing, `{}`), "uses")
    expect anonymous().post(withdrawing, `{}`).status() == 401
    expect team.worker.get("/withdrawals?person_id={amina}").json_at("items") == "[]"

    expect lacking_one(team.search(["print", "web"], report_end)) == [photo]
    expect blocked(team.check_renewal(report, "2031-12-31", ["web"])) == [placement]
  })
}

test "a search takes one end date, and a page has 1 to 100 entries" {
  with_server(() => {
    team = Charity()
    expect_bad_field(team.search(["print"], report_end, "&through=2040-12-31"), "through")
    for path in ["/flags", "/projects"] {
      for limit in [0, 101] {
        expect_bad_field(team.editor.get("{path}?limit={limit}"), "limit")
      }

      expect team.editor.get("{path}?limit=100").status() == 200
    }
  })
}

// Each name that some route takes, some that only a body or a path has, and some slips.
const query_names: List<Text> = [
  "add_uses", "after", "ends_on", "kind", "limit", "name", "person_id", "q", "through", "use",
  "uses", "id", "Limit", "use[]", "é",
]

// The value isn't UTF-8, so a route that reads it has to refuse it, as does one that doesn't take
// it. This finds each route by itself, including any that's added later.
test "no route ignores anything in its query, and a caller's rights are checked first" {
  set_time_limit(2m)
  with_server(() => {
    team = Charity()
    for (method, route) in scenarios.served_routes() {
      if route == "/healthz" { continue }

      needed = match (method, route) {
        ("GET", "/projects/:id/search") => "use=print&through={report_end}&"
        ("GET", "/publications/:id/renewal") => "ends_on={report_end}&"
        else => ""
      }

      path = "{route.replace(":id", "99").replace(":guardian_id", "98")}?{needed}"
      for name in query_names {
        expect_bad_field(admin().call(method, "{path}{name.percent_encode()}=%ff", ""), name)
      }

      for client in [anonymous(), team.worker, team.editor] {
        usual = client.call(method, path, "").status()
        for stray in ["web", "=web", "%ff=1"] {
          reply = client.call(method, "{path}{stray}", "")
          if usual is 401 | 403 {
            expect reply.status() == usual
          } else {
            expect reply.status() == 400 and reply.text_at("code") == "unknown_name"
          }
        }
      }
    }
  })
}

test "a stray query parameter is refused in a repeat too, and doesn't use up the key" {
  with_server(() => {
    team = Charity()
    path = "/people/{team.add_person("Amina")}/withdrawals"
    retrying = team.worker.with_header("idempotency-key", "k")
    for _ in 0..2 {
      expect_bad_field(retrying.post("{path}?uses=web", `{}`), "uses")
      expect retrying.post(path, `{}`).int_at("withdrawal.id") == 1
    }
  })
}

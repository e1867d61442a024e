// Scenes that run the real server. Their helpers are in charity.tests.
import keys { FakeKeys }
import server/db { Schema }
import server/scenarios { anonymous }
import server/test_db
import ./charity { Charity, add_account, admin, admin_token }

with scenarios

// The test database accepts any client, so its password is empty.
with Keys, KeyChecks =
  FakeKeys.with_keys([("DATABASE_URL", "".bytes), ("ADMIN_TOKEN", admin_token.bytes)])

fn with_server(scene: fn()) { test_db.run(main, database.Migrations.steps, scene) }

test "only an admin hands out tokens, and a new token ends the last one" {
  with_server(() => {
    ann = add_account("ann", "field_worker")
    expect ann.get("/projects").status() == 200 and anonymous().get("/projects").status() == 401
    expect ann.post("/accounts/2/token", "").status() == 403
    expect admin().post("/accounts/2/token", "").status() == 201
    expect ann.get("/projects").status() == 401
  })
}

test "field workers add projects, each under its own name" {
  with_server(() => {
    team = Charity()
    expect team.worker.post("/projects", `{"name":"Wells"}`).text_at("code") == "name_taken"
    expect team.worker.post("/projects", `{"name":" "}`).status() == 400
    expect team.editor.post("/projects", `{"name":"Schools"}`).status() == 403
    expect team.editor.get("/projects").json_at("items") == `[{"id":1,"name":"Wells"}]`
  })
}

// Accounts and their tokens.
import server/scenarios { anonymous }
import ../charity { add_account, added, admin, with_token }
import ../main { with_server }

with main

test "only an admin hands out tokens, and a new token ends the last one" {
  with_server(() => {
    ann = add_account("ann", "field_worker")
    expect ann.get("/projects").status() == 200 and anonymous().get("/projects").status() == 401
    for client in [ann, add_account("ed", "editor")] {
      expect client.post("/accounts", `{"name":"me","role":"admin"}`).status() == 403
      expect client.post("/accounts/2/token", "").status() == 403
    }

    expect admin().post("/accounts/2/token", "").status() == 201
    expect ann.get("/projects").status() == 401
  })
}

test "a request for a token is done again, even under the same key" {
  with_server(() => {
    id = added(admin().post("/accounts", `{"name":"ed","role":"editor"}`))
    retrying = admin().with_header("idempotency-key", "k")
    replies = List.filled_by(2, _ => retrying.post("/accounts/{id}/token", ""))
    expect replies.map(reply => reply.status()) == [201, 201]

    tokens = replies.map(reply => reply.text_at("token"))
    expect tokens[0] != tokens[1]
    expect tokens.map(token => with_token("ed", token).get("/projects").status()) == [401, 200]
  })
}

test "the first admin can't be given a token beside the one in the settings" {
  with_server(() => {
    refused = admin().post("/accounts/1/token", "")
    expect refused.status() == 409 and refused.text_at("code") == "token_is_a_setting"
    expect admin().get("/projects").status() == 200
  })
}

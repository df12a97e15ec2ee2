// These tests run the real server beside an empty database, on a simulated network and clock.
import json
import keys { FakeKeys }
import server/db { Schema }
import server/scenarios { Reply, TestClient, anonymous, as_user }
import server/test_db

with scenarios

const admin_token: Str = "the admin's token for tests"

// The test database accepts any client, so its password is empty.
with Keys, KeyChecks =
  FakeKeys.with_keys([("DATABASE_URL", "".bytes), ("ADMIN_TOKEN", admin_token.bytes)])

fn with_server(scene: fn()) { test_db.run(main, database.Migrations.steps, scene) }

fn with_token(name: Str, token: Str) -> TestClient {
  as_user(name).with_header("authorization", "Bearer {token}")
}

fn admin() -> TestClient { with_token("admin", admin_token) }

fn add_person(name: Str, role: Role) -> TestClient {
  body = json.object().put("name", name).put("role", role).finish()
  id = admin().post("/accounts", body).int_at("id")
  with_token(name, admin().post("/accounts/{id}/token", "").text_at("token"))
}

fn is_conflict(reply: Reply, code: Str) -> Bool {
  reply.status() == 409 and reply.text_at("code") == code
}

// ## Accounts and cells

// The cell has `size` slots of each kind.
fn new_cell(name: Str, size: Int = 10) -> Text {
  capacity =
    json.object().put("positions", size).put("tools", size).put("inputs", size).put("outputs", size)
  json.object().put("name", name).object("capacity", capacity).finish()
}

test "only an admin hands out tokens, and a new token ends the last one" {
  with_server(() => {
    sato = add_person("sato", :supervisor)
    expect sato.post("/accounts", `{"name":"mori","role":"admin"}`).status() == 403
    expect sato.post("/accounts/2/token", "").status() == 403
    expect admin().post("/accounts/2/token", "").status() == 201
    expect sato.post("/cells", new_cell("A")).status() == 401
  })
}

test "a supervisor adds a cell, under a name of its own" {
  with_server(() => {
    (sato, ito) = (add_person("sato", :supervisor), add_person("ito", :programmer))
    expect anonymous().post("/cells", new_cell("溶接1")).status() == 401
    expect ito.post("/cells", new_cell("溶接1")).status() == 403

    added = sato.post("/cells", new_cell("溶接1"))
    expect added.status() == 201 and added.int_at("capacity.tools") == 10
    expect is_conflict(sato.post("/cells", new_cell("溶接１")), "name_taken")
    for bad in [new_cell(" "), new_cell("B", -1), new_cell("B", 10_000)] {
      expect sato.post("/cells", bad).status() == 400
    }
  })
}

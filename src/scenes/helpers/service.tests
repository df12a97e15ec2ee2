// Runs the real server beside a database of its own, on a simulated network and clock. A file of
// scenes says `with main` at its top, for the fakes in src/main.fakes.
import json
import sql
import server/db { Schema }
import server/scenarios { TestClient, as_user }
import server/test_db
import /src/access { Role }
import /src/database
import /src/main

// The server starts on an empty database.
pub fn with_server(scene: fn()) { test_db.run(main.main, database.Migrations.steps, scene) }

// The databases of earlier builds. Each is named for the first migration that it hasn't had.
pub table OldDatabase                    | migrations_run: Size {
  before_uses_match_steps                | 11
  before_first_admin_has_no_stored_token | 19
  before_confirm_any_slot                | 20  // Equipment didn't wait, and − wasn't -.
  before_create_stale_keys               | 28  // 1② was 12, and choices left no mark.
}

// The server starts on that database with these rows in it, and upgrades it.
pub fn with_upgrade(from: OldDatabase, rows: Sql, scene: fn()) {
  test_db.run(main.main, database.Migrations.steps[..from.migrations_run], inserts: [rows], scene)
}

pub fn with_token(name: Str, token: Str) -> TestClient {
  as_user(name).with_header("authorization", "Bearer {token}")
}

pub fn admin() -> TestClient { with_token("admin", main.admin_token) }

pub fn add_person(name: Str, role: Role) -> TestClient {
  body = json.object().put("name", name).put("role", role).finish()
  id = admin().post("/accounts", body).int_at("id")
  with_token(name, admin().post("/accounts/{id}/token", "").text_at("token"))
}

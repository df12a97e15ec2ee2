// What has to hold of every route: roles, tokens that end, and the database's rules.
import sql
import tasks
import server/access_test { Customer }
import server/request_search
import server/scenarios { Call, Reply, TestClient }
import server/test_db
import /src/main
import ./helpers/factories { open_factory }
import ./helpers/samples { input, into, move_to, reusing }
import ./helpers/service { add_person, admin, with_server }

with main

// Takes a routine through each of its states, in cells that are small enough to fill.
fn set_up_team(name: Str) -> Customer {
  factory = open_factory(size_of_a: 3, size_of_b: 3, team: "{name}-")
  original = factory.add_released_picking()
  factory.confirm_picking_equipment(factory.cell_a)

  // If the cell's name were free, the test would give it to every routine that it tries, and each
  // type of step after the first would get `name_taken`.
  _ = factory.add_routine(factory.cell_a, "{name}-A", [move_to(1)])
  for route in ["copy-preview", "copies"] {
    body = into(factory.cell_b).raw("separate", "[1,2]")
    _ = factory.programmer.post("/routines/{original}/{route}", body.finish())
  }

  for route in ["copy-preview", "copies"] {
    body = reusing(into(factory.cell_b).put("name", name), [(1, 1), (2, 2)])
    _ = factory.programmer.post("/routines/{original}/{route}", body.finish())
  }

  copied = factory.programmer.get("/cells/{factory.cell_b}/routines").int_at("items.0.id")
  _ = factory.review(copied)
  _ = factory.shift(copied, `{"x":1,"y":0,"z":0,"except":[1,2],"move_shared":false}`)
  _ = factory.shift(copied, `{"x":1,"y":0,"z":0,"except":[1],"move_shared":true}`)
  _ = factory.teach(factory.cell_b, 1, 5)
  factory.define(factory.cell_b, 3, input("予備"))
  _ = factory.programmer.delete("/cells/{factory.cell_b}/slots/input/3")
  others = [factory.programmer, admin()]
  Customer {
    people: [factory.supervisor, factory.programmer],
    staff: [admin()],
    staff_only: ["/accounts/*"],
    never_changes: [
      (others, "select * from routine where released_at is not null"),
      (others, slots_of_released),
      // They may end a confirmation, but the set-up has none that a released routine doesn't need.
      (others, "select * from slot where confirmed_at is not null"),
      ([factory.supervisor, factory.programmer], "select account::text from account"),
    ],
    refused: others.flat_map(other => [
      (other, "POST /cells"),
      (other, "POST DELETE /routines/:id/release"),
      (other, "POST /cells/:cell_id/slots/position/:number/confirmation"),
      (other, "POST /cells/:cell_id/slots/:kind/:number/confirmation"),
    ]),
  }
}

// The poses, tools and signals that released routines use. It goes by their steps, not slot_use.
const slots_of_released: Sql = """
  select routine.id, slot::text from routine join slot using (cell_id)
  where released_at is not null
    and steps @> jsonb_build_array(jsonb_build_object(slot.kind, slot.number))
  """

// These tests find each route by themselves, including any that are added later.
test "no route lets a programmer or an admin confirm a slot, or change what's released" {
  set_time_limit(5m)
  access_test.run(with_server, set_up_team, [:shared("/*")], read_rows: test_db.rows)
}

// A seed can take a minute against Postgres, so all 128 would take half an hour.
type FewSeeds = request_search.Seed where it < 12

test "no sequence of requests breaks a database rule or gets a 500" (seed: FewSeeds) {
  set_time_limit(5m)
  for_admins = ["POST /accounts", "POST /accounts/:id/token", "DELETE /accounts/:id/token"]
  request_search.run(with_server, seed, set_up_team, except: for_admins)
}

// Sends a request whose body takes a second to arrive, and has the admin act in the meantime.
fn send_during(by_admin: Call, client: TestClient, method: Str, path: Str) -> Reply {
  replies = tasks.map_index(2, i => {
    if i == 0 {
      return client.with_slow_body(1s).call(method, path, "\{        }")
    }

    _ = tasks.sleep(300ms)
    by_admin.send()
  })

  expect replies[1].status() < 300
  replies[0]
}

test "a supervisor whose token is revoked while their request arrives doesn't release" {
  with_server(() => {
    factory = open_factory()
    id = factory.add_moves(1)[0]
    expect factory.confirm(factory.cell_a, 1, 1).status() == 204
    revoking = admin().new_request("DELETE", "/accounts/2/token", "")
    expect send_during(revoking, factory.supervisor, "POST", "/routines/{id}/release").status()
      == 401
    expect not factory.programmer.get("/routines/{id}").contains("released_at")
  })
}

test "every route refuses a token that's revoked or replaced while the request arrives" {
  with_server(() => {
    ending = each("DELETE", "POST")
    var id = 1
    for (method, pattern) in scenarios.served_routes() {
      if pattern == "/healthz" { continue }

      // Their role lets them use the route, so only the token can be the reason.
      person =
        add_person("P{id}", if pattern.starts_with("/accounts") { :admin } else { :supervisor })
      id += 1
      by_admin = admin().new_request(ending, "/accounts/{id}/token", "")
      path = scenarios.fill_in_path(pattern, ["{id}"])[0]
      expect (method, pattern, send_during(by_admin, person, method, path).status())
        == (method, pattern, 401)
    }

    expect id > 20
  })
}

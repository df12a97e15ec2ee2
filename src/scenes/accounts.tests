// Accounts and their tokens.
import /src/access { Role }
import /src/main
import ./helpers/replies { is_conflict }
import ./helpers/samples { new_cell }
import ./helpers/service { add_person, admin, with_server }

with main

test "only an admin hands out tokens, and a new token ends the last one" {
  with_server(() => {
    sato = add_person("sato", :supervisor)
    expect sato.post("/accounts", `{"name":"mori","role":"admin"}`).status() == 403
    expect sato.post("/accounts/2/token", "").status() == 403
    expect admin().post("/accounts/2/token", "").status() == 201
    expect sato.post("/cells", new_cell("A")).status() == 401
  })
}

test "an admin lists the accounts, and revokes a token" {
  with_server(() => {
    sato = add_person("sato", :supervisor)
    expect admin().get("/accounts").json_at("items.1")
      == `{"id":2,"name":"sato","role":"supervisor"}`
    expect sato.get("/accounts").status() == 403
    expect sato.delete("/accounts/2/token").status() == 403
    expect admin().delete("/accounts/2/token").status() == 204
    expect sato.get("/cells").status() == 401
  })
}

test "revoking the first admin's token is refused, since ADMIN_TOKEN would go on working" {
  with_server(() => {
    expect is_conflict(admin().delete("/accounts/1/token"), "token_is_setting")
    expect is_conflict(admin().post("/accounts/1/token", ""), "token_is_setting")
    expect admin().get("/accounts").status() == 200
  })
}

test "any account's token has ended if, and only if, the admin is told so" {
  with_server(() => {
    // The first admin, and then one of each role, in the order of their ids.
    holders = [admin()] + Role.all.map(role => add_person(role.name, role))
    id = each(1..=holders.size)
    is_done = admin().call(each("POST", "DELETE"), "/accounts/{id}/token", "").status() < 300
    for index, holder in holders {
      expect holder.get("/cells").status() == if is_done and index + 1 == id { 401 } else { 200 }
    }
  })
}

// Who is calling, and the tables that they may reach. The whole factory shares its cells and
// routines, so only accounts have an owner.

import error
import json { Json }
import keys
import sql { Row }
import server/auth
import server/db { Tx }
import server/http { SignedIn, Staff }
import server/row_ids { Id }
import server/tables
import server/verbs

// ## Callers
// A handler's first parameter is a SignedIn for anyone with an account, a Supervisor, or a Staff
// for an admin.

// The library knows a role by its number, and takes the last one for staff.
pub type Role = programmer | supervisor | admin
pub Role is Json
pub Role is Row

// An admin outranks a supervisor, but doesn't answer for the robots, so isn't let in as one.
pub check Supervisor { pub readonly account_id: Int }

pub Supervisor is verbs.Caller<Text> {
  checks = ["supervisor"]

  fn admit(take by: SignedIn<Text>, _given: (), edit _tx: Tx) -> Supervisor {
    claim succeeds == (by.role == Int(Role.supervisor))

    if by.role != Int(Role.supervisor) { fail error.forbidden("only a supervisor may do that") }
    Supervisor { account_id: account_id(by) }
  }
}

pub fn account_id(caller: SignedIn<Text>) -> Int {
  caller.id.to_int() else panic("sign_in only gives out accounts' ids")
}

// The first migration adds this account. Its only token is ADMIN_TOKEN.
pub const first_admin_id = 1

data TokenOwner is Row { id: Int, role: Role }

// The admin's token is a setting. Every other is stored, as its hash.
pub fn sign_in(request: http.SignInRequest, admin_token: keys.Key) -> auth.SignIn<Text> {
  proof = auth.verify_key("ADMIN_TOKEN", request.bearer(), admin_token) catch e {
    return auth.key_unavailable(e)
  }

  if proof is not none {
    return auth.by_proof_lookup(proof, _ => :found("{first_admin_id}", Int(Role.admin)))
  }

  auth.by_hash(request.bearer(), hash => {
    owner = Accounts.whole().find_by_token<TokenOwner>("token_hash", hash) else return :unknown
    :found("{owner.id}", Int(owner.role))
  })
}

// ## Tables

pub type Accounts {}

Accounts is tables.OfMember {
  name = "account"
  member_column = "id"
}

pub fn accounts_for_staff(staff: Staff<Text>) -> sql.Writable<Accounts, sql.Everyone> {
  Accounts.whole().for_staff(staff)
}

pub type Cells {}
Cells is tables.Shared { name = "cell" }

pub Cells is row_ids.Table {
  Key = Int
  fn column() -> row_ids.Column { Cells.whole().ids_in("id") }
}

pub fn cells() -> sql.Writable<Cells, sql.Everyone> { Cells.rows() }

pub type Slots {}

Slots is tables.Shared {
  name = "slot"
  fixed = ["cell_id", "kind", "number"]
}

pub fn slots() -> sql.Writable<Slots, sql.Everyone> { Slots.rows() }

pub type Routines {}

Routines is tables.Shared {
  name = "routine"
  fixed = ["cell_id", "steps"]
}

pub Routines is row_ids.Table {
  Key = Int
  fn column() -> row_ids.Column { Routines.whole().ids_in("id") }
}

pub fn routines() -> sql.Writable<Routines, sql.Everyone> { Routines.rows() }

// Which routines use which slots.
pub type Uses {}
Uses is tables.Shared { name = "slot_use" }

pub fn uses() -> sql.Writable<Uses, sql.Everyone> { Uses.rows() }

// Where each copied routine came from.
pub type Origins {}
Origins is tables.Shared { name = "routine_origin" }

pub fn origins() -> sql.Writable<Origins, sql.Everyone> { Origins.rows() }

// Who is calling, and the tables that they may reach. The whole factory shares its cells and
// routines, so only accounts have an owner.

import error
import json { Json }
import keys
import sql { Row }
import server/auth
import server/db { Tx }
import server/http { SignedIn, Staff }
import server/row_ids { Id }
import server/tables
import server/verbs

// ## Callers
// A handler's first parameter is an Employee for anyone with an account, a Supervisor or an Admin.

// The library knows a role by its number, and takes the last one for staff.
pub type Role = programmer | supervisor | admin
pub Role is Json
pub Role is Row

// Whom `sign_in` found. ADMIN_TOKEN isn't stored, so it has no hash.
pub type Login { account_id: Int, token_hash: [u8; 32]? }

pub check Employee { pub readonly account_id: Int }

pub Employee is verbs.Caller<Login> {
  checks = ["token"]

  fn admit(take by: SignedIn<Login>, _given: (), edit tx: Tx) -> Employee {
    check_token(edit tx, by)
    Employee { account_id: by.id.account_id }
  }
}

// An admin outranks a supervisor, but doesn't answer for the robots, so isn't let in as one.
pub check Supervisor { pub readonly account_id: Int }

pub Supervisor is verbs.Caller<Login> {
  checks = ["token", "supervisor"]

  fn admit(take by: SignedIn<Login>, _given: (), edit tx: Tx) -> Supervisor {
    claim succeeds == (by.role == Int(Role.supervisor) and check_token returned _)

    check_token(edit tx, by)
    if by.role != Int(Role.supervisor) { fail error.forbidden("only a supervisor may do that") }
    Supervisor { account_id: by.id.account_id }
  }
}

pub check Admin { staff: Staff<Login> }

pub Admin is verbs.Caller<Login> {
  checks = ["token"]

  fn admit(take by: Staff<Login>, _given: (), edit tx: Tx) -> Admin {
    check_token(edit tx, http.caller_of_staff(by))
    Admin { staff: by }
  }
}

// `sign_in` runs before the body has arrived, and the token may have ended since. So it's looked up
// again, in the handler's own transaction.
fn check_token(edit tx: Tx, caller: SignedIn<Login>) {
  hash = caller.id.token_hash else return
  own = Accounts.readable(caller.owner())
  if tx.one<Int>("select id from {own} where token_hash = {hash}") is none {
    fail error.new(401, "sign in to do this")
  }
}

// The first migration adds this account. Its only token is ADMIN_TOKEN.
pub const first_admin_id = 1

data TokenOwner is Row { id: Int, role: Role }

// The admin's token is a setting. Every other is stored, as its hash.
pub fn sign_in(request: http.SignInRequest, admin_token: keys.Key) -> auth.SignIn<Login> {
  proof = auth.verify_key("ADMIN_TOKEN", request.bearer(), admin_token) catch e {
    return auth.key_unavailable(e)
  }

  if proof is not none {
    first_admin = Login { account_id: first_admin_id, token_hash: none }
    return auth.by_proof_lookup_with_id(proof, _ => :found(first_admin, Int(Role.admin)), id_of)
  }

  auth.by_hash_with_id(request.bearer(), look_up, id_of)
}

fn look_up(take hash: [u8; 32]) -> auth.LookupResult<Login> {
  owner = Accounts.whole().find_by_token<TokenOwner>("token_hash", hash) else return :unknown
  :found(Login { account_id: owner.id, token_hash: hash }, Int(owner.role))
}

fn id_of(login: Login) -> Text { "{login.account_id}" }

// ## Tables

pub type Accounts {}

Accounts is tables.OfMember {
  name = "account"
  member_column = "id"
}

pub fn accounts(admin: Admin) -> sql.Writable<Accounts, sql.Everyone> {
  Accounts.whole().for_staff(admin.staff)
}

pub type Cells {}
Cells is tables.Shared { name = "cell" }

pub Cells is row_ids.Table {
  Key = Int
  fn column() -> row_ids.Column { Cells.whole().ids_in("id") }
}

pub fn cells() -> sql.Writable<Cells, sql.Everyone> { Cells.rows() }

pub type Slots {}

Slots is tables.Shared {
  name = "slot"
  fixed = ["cell_id", "kind", "number", "is_from_copy", "is_separate"]
}

pub fn slots() -> sql.Writable<Slots, sql.Everyone> { Slots.rows() }

pub type Routines {}

Routines is tables.Shared {
  name = "routine"
  fixed = ["cell_id", "steps"]
}

pub Routines is row_ids.Table {
  Key = Int
  fn column() -> row_ids.Column { Routines.whole().ids_in("id") }
}

pub fn routines() -> sql.Writable<Routines, sql.Everyone> { Routines.rows() }

// Which routines use which slots.
pub type Uses {}
Uses is tables.Shared { name = "slot_use" }

pub fn uses() -> sql.Writable<Uses, sql.Everyone> { Uses.rows() }

// Where each copied routine came from.
pub type Origins {}
Origins is tables.Shared { name = "routine_origin" }

pub fn origins() -> sql.Writable<Origins, sql.Everyone> { Origins.rows() }

// Where copies have put each position, in each other cell.
pub type Links {}
Links is tables.Shared { name = "position_link" }

pub fn links() -> sql.Writable<Links, sql.Everyone> { Links.rows() }

// Has a row for each change to `names.key` that the stored keys haven't caught up with.
pub type StaleKeys {}
StaleKeys is tables.Shared { name = "stale_keys" }

pub fn stale_keys() -> sql.Writable<StaleKeys, sql.Everyone> { StaleKeys.rows() }

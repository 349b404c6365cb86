// Who is calling, and which rows they may reach. A statement takes each table from one of these
// functions, so a handler can't reach more than its caller may.

import error
import json { Json }
import keys
import sql { Everyone, Row, Rows, Writable }
import server/auth
import server/db { Tx }
import server/http { MaybeStaff, Staff }
import server/row
import server/row_ids
import server/tables
import server/verbs

// ## Callers

// In order of rank, since the library knows a role by its number. Planners and the admin are staff.
pub type Role = agent | planner | admin
pub Role is Json
pub Role is Row

// `token_hash` is that of the token which they sent. The admin's account has none.
pub type User { account_id: Int, pub readonly role: Role, token_hash: [u8; 32]? = none }
User is Row { account_id as "id" }

const admin_rank = 2
claim admin_rank == Int(Role.admin)

pub type Admin = verbs.HasRole<User, admin_rank>

// A planner who has the outfitter's lock until their transaction ends. Lodges, roads, masters and
// departures can only be written with one of these, so those writes take turns across all copies
// of the server, and what one has read is still true when it commits.
pub check Planner {}

type Outfitter {}
Outfitter is tables.Shared { name = "outfitter" }

pub Planner is verbs.Caller<User> {
  checks = ["staff"]

  fn admit(take by: Staff<User>, _given: (), edit tx: Tx) -> Planner {
    _ = row.required(tx.one<Int>("select id from {Outfitter.rows()} for update"))

    // That can take minutes, in which the admin may have ended their token.
    if tx.find<User>(Accounts.rows(), by.id.account_id) != by.id {
      fail error.new(401, "sign in to do this")
    }

    Planner {}
  }
}

// If a migration has asked for a push, this takes the lock for it. Once that has been committed, a
// copy that starts gets none, without waiting.
pub fn planner_for_due_push(edit tx: Tx) -> Planner? {
  _ = try tx.execute_one<Int>(
    "update {Outfitter.rows()} set is_push_due = false where is_push_due returning id"
  )

  Planner {}
}

// The first migration adds this account.
const admin = User { account_id: 1, role: :admin }

// The admin's token is a setting. Every other is stored, as its hash.
pub fn sign_in(request: http.SignInRequest, admin_token: keys.Key) -> auth.SignIn<User> {
  proof = auth.verify_key("ADMIN_TOKEN", request.bearer(), admin_token) catch e {
    return auth.key_unavailable(e)
  }

  if proof is not none {
    return auth.by_proof_lookup_with_id(proof, _ => admin.found(), User.name)
  }

  auth.by_hash_with_id(
    request.bearer(),
    hash => Accounts.whole().find_by_token<User>("token_hash", hash)?.found() else :unknown,
    User.name,
  )
}

fn User.found(self) -> auth.LookupResult<User> { :found(self, Int(@role)) }

// The library keeps their idempotency keys under this.
fn User.name(self) -> Text { "{@account_id}" }

// ## Accounts

pub type Accounts {}
Accounts is tables.Shared { name = "account" }

// The admin's own is left out, so that no stored token can outlast a change of ADMIN_TOKEN.
pub fn accounts_to_manage(_: Admin) -> Writable<Accounts, Everyone> {
  Accounts.rows().where("role <> 'admin'")
}

pub fn accounts(_: Staff<User>) -> Rows<Accounts> { Accounts.rows().read_only() }

pub fn agents(_: Planner) -> Rows<Accounts> { Accounts.rows().where("role = 'agent'").read_only() }

// ## Lodges and roads

pub type Lodges {}
Lodges is tables.Shared { name = "lodge" }

pub fn lodges() -> Rows<Lodges> { Lodges.rows().read_only() }
pub fn lodges_to_change(_: Planner) -> Writable<Lodges, Everyone> { Lodges.rows() }

pub type RoadRows {}
RoadRows is tables.Shared { name = "road" }

pub fn roads() -> Rows<RoadRows> { RoadRows.rows().read_only() }
pub fn roads_to_change(_: Planner) -> Writable<RoadRows, Everyone> { RoadRows.rows() }

// ## Masters

pub type Masters {}
Masters is tables.Shared { name = "master" }

pub fn masters() -> Rows<Masters> { Masters.rows().read_only() }
pub fn masters_to_change(_: Planner) -> Writable<Masters, Everyone> { Masters.rows() }

pub type MasterDays {}
MasterDays is tables.Shared { name = "master_day" }

pub fn master_days() -> Rows<MasterDays> { MasterDays.rows().read_only() }
pub fn master_days_to_change(_: Planner) -> Writable<MasterDays, Everyone> { MasterDays.rows() }

// ## Departures

pub type Departures {}

Departures is tables.Shared {
  name = "departure"
  fixed = ["master_id"]
}

pub Departures is row_ids.Table {
  Key = Int
  fn column() -> row_ids.Column { Departures.whole().ids_in("id") }
}

// Staff see every party, and an agent only their own.
pub fn visible_departures(user: MaybeStaff<User>) -> Rows<Departures> {
  if user.staff is not none { return Departures.rows().read_only() }
  Departures.rows().where("agent_id = {user.caller.id.account_id}").read_only()
}

pub fn staff_departures(_: Staff<User>) -> Rows<Departures> { Departures.rows().read_only() }
pub fn all_departures(_: Planner) -> Rows<Departures> { Departures.rows().read_only() }

pub fn departures_to_change(_: Planner) -> Writable<Departures, Everyone> { Departures.rows() }

// These have every party's rows, so package.stet lets only stored.stet use them. That finds the
// departure among the caller's first.

pub type DepartureDays {}
DepartureDays is tables.Shared { name = "departure_day" }

pub fn departure_days() -> Rows<DepartureDays> { DepartureDays.rows().read_only() }

pub fn departure_days_to_change(_: Planner) -> Writable<DepartureDays, Everyone> {
  DepartureDays.rows()
}

pub type Confirmations {}
Confirmations is tables.Shared { name = "confirmation" }

pub fn confirmations() -> Rows<Confirmations> { Confirmations.rows().read_only() }

pub fn confirmations_to_change(_: Planner) -> Writable<Confirmations, Everyone> {
  Confirmations.rows()
}

pub type Spares {}
Spares is tables.Shared { name = "spare" }

pub fn spares() -> Rows<Spares> { Spares.rows().read_only() }
pub fn spares_to_change(_: Planner) -> Writable<Spares, Everyone> { Spares.rows() }

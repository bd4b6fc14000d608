// Who is calling, and which rows they may reach. A statement takes each table from one of these
// functions.
part admission

import error
import json { Json }
import keys
import sql { Row }
import server/auth
import server/db { Tx }
import server/http { SignedIn, Staff }
import server/row
import server/tables
import server/verbs
import ./routes

// In order of rank, since the library knows a role by its number. Its `Staff` is an admin.
pub type Role = reviewer | engineer | admin
pub Role is Json
pub Role is Row

// Who sent a request, and with which stored token. ADMIN_TOKEN has no hash, since it isn't stored.
pub type Bearer { id: Text, token_hash: [u8; 32]? }

data TokenOwner is Row { id: Int, role: Role }

// The first admin's token is a setting. Every other is stored, as its hash.
pub fn sign_in(request: http.SignInRequest, admin_token: keys.Key) -> auth.SignIn<Bearer> {
  proof = auth.verify_key("ADMIN_TOKEN", request.bearer(), admin_token) catch e {
    return auth.key_unavailable(e)
  }

  if proof is not none {
    return auth.by_proof_lookup_with_id(
      proof,
      _ => :found(Bearer { id: "admin", token_hash: none }, Int(Role.admin)),
      bearer => bearer.id,
    )
  }

  auth.by_hash_with_id(request.bearer(), find_bearer, bearer => bearer.id)
}

fn find_bearer(take token_hash: [u8; 32]) -> auth.LookupResult<Bearer> {
  owner = Accounts.whole().find_by_token<TokenOwner>("token_hash", token_hash) else return :unknown
  :found(Bearer { id: "{owner.id}", token_hash }, Int(owner.role))
}

// ## Callers
// Only admission.stet makes these.

pub check Reader { by: SignedIn<Bearer> }

// An engineer or an admin.
pub check Engineer { pub reader: Reader }

pub check Admin { staff: Staff<Bearer>, pub engineer: Engineer }

// An engineer or an admin, on a route where an admin may do more.
pub check MaybeAdmin { pub engineer: Engineer, pub admin: Admin? }

// In a change, this also holds the account until the commit, so nothing is saved after its token's
// end is answered. A shared lock would let overlapping changes put off that end for good.
pub fn check_token(edit tx: Tx, reader: Reader) {
  hash = reader.by.id.token_hash else return
  account = Accounts.writable(reader.by.owner()).where("token_hash = {hash}")
  found = if is_snapshot(edit tx) {
    tx.one<Int>("select id from {account}")
  } else {
    tx.one<Int>("select id from {account} for update")
  }

  if found is none { fail error.new(401, "this token has ended") }
}

// A caller is admitted in a snapshot for a read, and also ahead of a change's body.
fn is_snapshot(edit tx: Tx) -> Bool {
  row.required(tx.one<Bool>("select current_setting('transaction_read_only') = 'on'"))
}

// ## Rows

pub type Accounts {}

Accounts is tables.OfMember {
  name = "account"
  member_column = "id"
}

pub fn accounts(admin: Admin) -> sql.Writable<Accounts, sql.Everyone> {
  Accounts.whole().for_staff(admin.staff)
}

// There's one catalog. Anyone who's signed in may read it, and engineers may change it.

pub type Operations {}
Operations is tables.Shared { name = "operation" }

pub type Calls {}
Calls is tables.Shared { name = "operation_call" }

pub type CatalogLock {}
CatalogLock is tables.Shared { name = "catalog_lock" }

pub fn operations(_: Reader) -> sql.Rows<Operations> { Operations.rows().read_only() }

pub fn calls(_: Reader) -> sql.Rows<Calls> { Calls.rows().read_only() }

pub fn writable_operations(_: Engineer) -> sql.Writable<Operations, sql.Everyone> {
  Operations.rows()
}

pub fn writable_calls(_: Engineer) -> sql.Writable<Calls, sql.Everyone> { Calls.rows() }

pub fn catalog_lock(_: Engineer) -> sql.Writable<CatalogLock, sql.Everyone> { CatalogLock.rows() }

// Anyone who's signed in may read limits too, but only admins may change them.

pub type Limits {}
Limits is tables.Shared { name = "operation_limit" }

pub fn limits(_: Reader) -> sql.Rows<Limits> { Limits.rows().read_only() }

pub fn writable_limits(_: Admin) -> sql.Writable<Limits, sql.Everyone> { Limits.rows() }

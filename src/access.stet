// Who is calling, and which rows they may reach. A statement takes each table from one of these
// functions.

import json { Json }
import keys
import sql { Row }
import server/auth
import server/http { SignedIn, Staff }
import server/tables
import server/verbs

// In order of rank, since the library knows a role by its number. Its `Staff` is an admin.
pub type Role = reviewer | engineer | admin
pub Role is Json
pub Role is Row

// An engineer or an admin.
pub type Engineer = verbs.HasRole<Text, 1>
expect Int(Role.engineer) == 1

data TokenOwner is Row { id: Int, role: Role }

// The first admin's token is a setting. Every other is stored, as its hash.
pub fn sign_in(request: http.SignInRequest, admin_token: keys.Key) -> auth.SignIn<Text> {
  proof = auth.verify_key("ADMIN_TOKEN", request.bearer(), admin_token) catch e {
    return auth.key_unavailable(e)
  }

  if proof is not none {
    return auth.by_proof_lookup(proof, _ => :found("admin", Int(Role.admin)))
  }

  auth.by_hash(request.bearer(), hash => {
    owner = Accounts.whole().find_by_token<TokenOwner>("token_hash", hash) else return :unknown
    :found("{owner.id}", Int(owner.role))
  })
}

pub type Accounts {}

Accounts is tables.OfMember {
  name = "account"
  member_column = "id"
}

pub fn accounts(admin: Staff<Text>) -> sql.Writable<Accounts, sql.Everyone> {
  Accounts.whole().for_staff(admin)
}

// There's one catalog. Anyone who's signed in may read it, and engineers may change it.

pub type Operations {}
Operations is tables.Shared { name = "operation" }

pub type Calls {}
Calls is tables.Shared { name = "operation_call" }

pub type CatalogLock {}
CatalogLock is tables.Shared { name = "catalog_lock" }

pub fn operations(_: SignedIn<Text>) -> sql.Rows<Operations> { Operations.rows().read_only() }

pub fn calls(_: SignedIn<Text>) -> sql.Rows<Calls> { Calls.rows().read_only() }

pub fn writable_operations(_: Engineer) -> sql.Writable<Operations, sql.Everyone> {
  Operations.rows()
}

pub fn writable_calls(_: Engineer) -> sql.Writable<Calls, sql.Everyone> { Calls.rows() }

pub fn catalog_lock(_: Engineer) -> sql.Writable<CatalogLock, sql.Everyone> { CatalogLock.rows() }

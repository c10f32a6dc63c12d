// Who is calling, and the tables that statements may reach. Every caller works for the shop and may
// read all of its exchanges. Their role decides what they may change.

import error
import json { Json }
import keys
import sql { Row }
import server/auth
import server/http { SignedIn, Staff }
import server/jobs_sql
import server/owned
import server/row_ids
import server/tables
import server/verbs { NoDatabase }

// ## Callers

// The library knows a role by its number, and its `Staff` is our admin, so that one comes last.
pub type Role = agent | warehouse | billing | admin
pub Role is Json
pub Role is Row

// The first migration adds this account, which is an admin.
pub const admin_id = 1

data TokenOwner is Row { id: Int, role: Role }

// The admin's token is a setting. Every other is stored, as its hash.
pub fn sign_in(request: http.SignInRequest, admin_token: keys.Key) -> auth.SignIn<Text> {
  proof = auth.verify_key("ADMIN_TOKEN", request.bearer(), admin_token) catch e {
    return auth.key_unavailable(e)
  }

  if proof is not none {
    return auth.by_proof_lookup(proof, _ => :found("{admin_id}", Int(Role.admin)))
  }

  auth.by_hash(request.bearer(), hash => {
    owner = Accounts.whole().find_by_token<TokenOwner>("token_hash", hash) else return :unknown
    :found("{owner.id}", Int(owner.role))
  })
}

pub check Agent { pub id: Int }

pub Agent is verbs.Caller<Text> {
  checks = ["agent"]
  fn admit(take by: SignedIn<Text>, _given: (), edit _tx: NoDatabase) -> Agent {
    claim succeeds == ((old by).role == Int(Role.agent) or (old by).role == Int(Role.admin))

    Agent { id: account_with_role(by, :agent) }
  }
}

pub check Warehouse { pub id: Int }

pub Warehouse is verbs.Caller<Text> {
  checks = ["warehouse"]
  fn admit(take by: SignedIn<Text>, _given: (), edit _tx: NoDatabase) -> Warehouse {
    claim succeeds == ((old by).role == Int(Role.warehouse) or (old by).role == Int(Role.admin))

    Warehouse { id: account_with_role(by, :warehouse) }
  }
}

pub check Billing { pub id: Int }

pub Billing is verbs.Caller<Text> {
  checks = ["billing"]
  fn admit(take by: SignedIn<Text>, _given: (), edit _tx: NoDatabase) -> Billing {
    claim succeeds == ((old by).role == Int(Role.billing) or (old by).role == Int(Role.admin))

    Billing { id: account_with_role(by, :billing) }
  }
}

fn account_with_role(caller: SignedIn<Text>, role: Role) -> Int {
  if caller.role != Int(role) and caller.role != Int(Role.admin) { fail error.forbidden() }
  caller.id.to_int() else panic("sign_in returns an account's id")
}

// ## Tables

// Reads a list's `after` and `limit` from the query string.
pub type Paging = owned.Wanted<100>

pub type Accounts {}

Accounts is tables.OfMember {
  name = "account"
  member_column = "id"
}

pub fn accounts_for_staff(staff: Staff<Text>) -> sql.Writable<Accounts, sql.Everyone> {
  Accounts.whole().for_staff(staff)
}

pub type Policies {}
Policies is tables.Shared { name = "policy" }

pub fn policy() -> sql.Rows<Policies> { Policies.rows().read_only() }

pub fn policy_for_staff(_: Staff<Text>) -> sql.Writable<Policies, sql.Everyone> { Policies.rows() }

pub type Chains {}
Chains is tables.Shared { name = "chain" }

pub Chains is row_ids.Table {
  Key = Int
  fn column() -> row_ids.Column { Chains.whole().ids_in("id") }
}

pub fn chains() -> sql.Writable<Chains, sql.Everyone> { Chains.rows() }

pub type Items {}
Items is tables.Shared { name = "item" }

pub Items is row_ids.Table {
  Key = Int
  fn column() -> row_ids.Column { Items.whole().ids_in("id") }
}

pub fn items() -> sql.Writable<Items, sql.Everyone> { Items.rows() }

pub fn deadlines() -> jobs_sql.Times<Items, tables.Nobody> {
  jobs_sql.times(Items.whole(), "charge_at", key: "id")
}

pub type Payments {}
Payments is tables.Shared { name = "payment" }

pub fn payments() -> sql.Writable<Payments, sql.Everyone> { Payments.rows() }

pub type HeldExchanges {}
HeldExchanges is tables.Shared { name = "held_exchange" }

pub fn held_exchanges() -> sql.Writable<HeldExchanges, sql.Everyone> { HeldExchanges.rows() }

pub type Rechecks {}
Rechecks is tables.Shared { name = "recheck" }

pub fn rechecks() -> sql.Writable<Rechecks, sql.Everyone> { Rechecks.rows() }

pub fn recheck_times() -> jobs_sql.Times<Rechecks, tables.Nobody> {
  jobs_sql.times(Rechecks.whole(), "due_at", key: "customer")
}

pub type Arrivals {}
Arrivals is tables.Shared { name = "arrival" }

pub Arrivals is row_ids.Table {
  Key = Int
  fn column() -> row_ids.Column { Arrivals.whole().ids_in("id") }
}

pub fn arrivals() -> sql.Writable<Arrivals, sql.Everyone> { Arrivals.rows() }

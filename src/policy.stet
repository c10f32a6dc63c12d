// The shop's terms for exchanges, which an admin sets.
import json { Json }
import sql { Row }
import server/db { Tx }
import server/http { SignedIn, Staff }
import server/row
import server/verbs { Verbs }
import ./access
import ./held
import ./money { Money }

pub fn add_routes(edit router: http.Router<Text>) {
  router.query("GET /policy", show)
  router.change("PUT /policy", set)
}

pub type Limit = Money where 0 <= it <= 1_000_000_000
pub type ReturnDays = Int where 1 <= it <= 3650

pub data Policy is Json, Row { unreturned_limit: Limit, return_days: ReturnDays }

pub fn current(edit tx: Tx) -> Policy {
  row.required(tx.one<Policy>("select * from {access.policy()}"))
}

fn show(_: SignedIn<Text>, edit tx: Tx) -> Policy { current(edit tx) }

fn set(admin: Staff<Text>, edit tx: Tx, new: Policy) -> Policy {
  if new.unreturned_limit > current(edit tx).unreturned_limit { held.recheck_everyone(edit tx) }
  tx.must_change("""
    update {access.policy_for_staff(admin)}
    set unreturned_limit = {new.unreturned_limit}, return_days = {new.return_days} where id = 1
    """)
  new
}

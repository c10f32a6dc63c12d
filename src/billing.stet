// Hands the charges and refunds that have been decided to the shop's billing system.
import json { Json }
import sql { Row }
import server/db { Page, Tx }
import server/http { SignedIn }
import server/verbs { Verbs }
import ./access { Billing, Paging, Payments }
import ./chain { Kind }
import ./money { Money }
import ./store
import ./lists

pub fn add_routes(edit router: http.Router<Text>) {
  router.query("GET /payments/due", list)
  router.change("POST /payments/:id/settle", settle)
  router.change("POST /payments/:id/drop", drop)
}

// Each chain's oldest pending payment. A refund may depend on any charge before it, so it isn't
// offered until those have really been collected, or dropped.
//
// The subquery always finds a payment of the same chain. It says `>=` so that only
// `pending_by_chain` has its order. With `=`, Postgres may go through all that's pending for each
// payment.
fn due() -> sql.Rows<Payments> {
  access.payments().read_only().where("""
    not is_settled and not is_dropped and payment.id <= (
      select oldest.id from {access.payments()} oldest
      where oldest.chain_id >= payment.chain_id and not oldest.is_settled and not oldest.is_dropped
      order by oldest.chain_id, oldest.id limit 1)
    """)
}

data Instruction is Json, Row {
  id: Int,
  chain_id: Int,
  customer: Text,
  payment_reference: Text,
  kind: Kind,
  amount: Money,
  decided_at: Moment,
  is_reversed: Bool,
}

fn list(_: SignedIn<Text>, edit tx: Tx, paging: Paging) -> Page<Instruction> {
  rows: sql.Rows<Instruction> = """
    select payment.*, chain.customer, chain.payment_reference, exists (
      select 1 from {access.payments()} reversal
      where reversal.chain_id = payment.chain_id and (
        (payment.kind, reversal.kind) = ('overdue_charge', 'overdue_reversal')
          and reversal.position = payment.position
        or (payment.kind, reversal.kind) = ('extra_charge', 'extra_reversal')
          and reversal.replacement = payment.replacement)) as is_reversed
    from {due()} join {access.chains()} on chain.id = payment.chain_id
    """
  lists.follow_indexes(edit tx)
  tx.page<Instruction>(rows, "id", paging.page())
}

fn settle(_: Billing, edit tx: Tx, id: Int) {
  payment = store.find_payment(edit tx, id)
  store.update(edit tx, payment.key, (edit chain) => chain.settle(payment.at))
}

fn drop(_: Billing, edit tx: Tx, id: Int) {
  payment = store.find_payment(edit tx, id)
  store.update(edit tx, payment.key, (edit chain) => chain.drop(payment.at))
}

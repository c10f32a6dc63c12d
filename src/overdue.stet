// The job that charges for each item whose deadline has passed.
import server/db { Tx }
import ./access
import ./owed
import ./store

pub fn run() { access.deadlines().when_due(charge) }

// The database derives `charge_at`, which is cleared when the item is charged or made to wait.
fn charge(_: Text, edit tx: Tx, id: Str) {
  item = store.find_item(edit tx, id.to_int() else panic("an item's id is a number"))
  if owed.unmatched_arrival_for(edit tx, item.id) is some(arrival_id) {
    tx.must_change("update {access.items()} set waits_for = {arrival_id} where id = {item.id}")
    return
  }

  now = Clock.now()
  store.update(edit tx, item.key, (edit chain) => chain.charge_if_overdue(item.position, now))
}

// Has the job look again at the items that it put off for an arrival that's no longer unmatched.
pub fn stop_waiting_for(edit tx: Tx, arrival_id: Int) {
  tx.execute("update {access.items()} set waits_for = null where waits_for = {arrival_id}")
}

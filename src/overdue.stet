// The job that charges for each item whose deadline has passed.
import server/db { Tx }
import ./access
import ./store

pub fn run() { access.deadlines().when_due(charge) }

// The database derives `charge_at` from the item's status, so charging the item clears it.
fn charge(_: Text, edit tx: Tx, id: Str) {
  item = store.find_item(edit tx, id.to_int() else panic("an item's id is a number"))
  now = Clock.now()
  store.update(edit tx, item.key, (edit chain) => chain.charge_if_overdue(item.position, now))
}

// Keeps the work lists quick behind a backlog.
import server/db { Tx }

// Has the transaction read rows in an index's order, and stop once it has enough. If a backlog is
// new since Postgres took its statistics, it would see no harm in sorting all of that for each
// page.
pub fn follow_indexes(edit tx: Tx) {
  _ = tx.one<Text>("select set_config('enable_sort', 'off', true)")
}

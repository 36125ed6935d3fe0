// Steers the database's choice of plans, for queries whose statistics may be out of date.
import server/db { Tx }

// Runs `queries` with nested loops and table scans turned off, and then restores the database's own
// settings. If it fails, they're restored when the transaction ends. A query with no index to use
// would be slower here, so leave those outside.
pub fn without_loops_or_scans<R, E>(edit tx: Tx, queries: fn(edit Tx) -> R fails E) -> R {
  set_loops_and_scans(edit tx, "off")
  found = queries(edit tx)
  set_loops_and_scans(edit tx, none)
  found
}

// With none, each goes back to the database's own setting.
fn set_loops_and_scans(edit tx: Tx, setting: Str?) {
  _ = tx.raw_rows("""
    select set_config('enable_nestloop', {setting}, true), set_config('enable_seqscan', {setting}, true)
    """)
}

// The two ways to read a row, one of which never takes a standby's word for the primary's.
import sql
import server/db
import ./problems { problem_of }

// The answer may be a standby's, whichever server the address was meant for.
internal fn read_on_any_server<R: sql.Row + Owned>(server: db.Database, query: Sql) -> R? {
  with db.Db = server { db.one<R>(db.unchecked(query)) }
}

// Any new connection may lead to a standby, which refuses this as it would a write. The library
// takes that for an outage, and closes the connection, so that a retry can reach the primary.
internal fn require_primary(edit tx: db.Tx) {
  tx.execute(db.unchecked("select pg_current_xact_id() where pg_is_in_recovery()"))
}

// A row from the primary takes one round trip. No row, or a refusal, may have come from a standby,
// so the question is then asked again in a transaction.
internal fn read_on_primary<R: sql.Row + Owned>(server: db.Database, query: Sql) -> R? {
  row = read_on_any_server<R>(
    server,
    "select * from ({query}) answer where (select not pg_is_in_recovery())",
  ) catch e {
    if problem_of(e) is :timed_out | :unavailable(_) { fail e }
    none
  }

  if row is not none { return row }
  with db.Db = server {
    db.transaction(tx => {
      require_primary(edit tx)
      tx.one<R>(db.unchecked(query))
    })
  }
}

# Notes

## Rules that must always hold
1. The checkpoint never passes a listed key or a range that isn't finished, however many later ranges
   are. So a job that has either is never complete.
2. The pieces of a split cover exactly the keys of the range that was split, including those with no
   row, whatever the database answers and however the rows change meanwhile.
3. No new work starts while any replica lags too far behind, and a replica that won't report its lag
   counts as lagging. So does one that's known to belong to another cluster, and one that has replayed
   more than the primary has written by the time that it answers.
4. A range is only finished once the database has confirmed that its update is on disk.
5. When told to stop, the run starts nothing new, lets what's running end, and saves its place.
6. However a run ends, even by a kill, restarting it skips no row: each row that the job has gone past
   is either updated or has its key on the saved list. A job is only complete, and a run only reports
   success, once every row is done on the primary, wherever DATABASE_URL leads. Neither a standby's
   answer nor its refusal is ever taken for the primary's.
7. A run that's refused changes no row and no checkpoint, and a `--resume-at` that exits with 2 has
   created and changed nothing.
8. A key is only set aside once it has failed on its own, and no run adds one beyond `--set-aside`.
9. `--resume-at` never skips a row, leaves the folder with the same job and the same table, and only
   exits with 0 once the place that it printed is safely on disk.
10. `--where` can only narrow the rows of a range.

## Other rules

### Starting a run
- If the database can't be reached at the start, the run exits with 1 at once, with no retries.
- If DATABASE_URL lists several servers, each has `--timeout` at the start to say whether it's a standby,
  and one that doesn't answer is let be. They aren't asked if `target_session_attrs` is `read-write` or
  `primary`. Such a URL never leads to a standby, so if it names only a standby, or finds no primary,
  that counts as a database that's down, and the run exits with 1.
- The limit on workers also applies to the default of 4, and to a job that's already complete. If the
  user may not see other users' sessions, their parallel workers and logical replication count as
  connections in use, so the limit may be a little lower.
- The table's and the key's names are case-sensitive, and the table's may be `schema.name`.
- A run covers the listed keys, and the keys from the one reached to the highest that the table had when
  that run began. While a job is at the end, its runs only cover the listed keys.

### Updating and splitting
- Splits go first, then listed keys, and then the lowest keys. The other workers don't wait for the
  listed keys to end. No more of the table is divided up while as many ranges are open as there are
  workers.
- `--set`, `--where` and the table's triggers run in the time zone that the server gives this user,
  as in psql. Dates, floats and bytes are always turned into text in Postgres's default formats.
- Each update waits for the database's disk, even if `synchronous_commit` is off. It only waits for a
  standby if the database is set to.
- Deferred checks are made once a range's whole update has been, within its `--timeout`. If one is refused
  with class 23 or P0, they're undone and made again by the commit, which decides.
- The server's own statement and lock timeouts split a range too. A deadlock or a refused connection
  doesn't, but a database that goes silent can't be told from a slow one.
- A split counts all of a range's rows, whether or not they match `--where`. Looking for its place has
  `--timeout` and `--attempts` tries of its own, and is retried even if the database refuses it.
- A range that can't be split is looked at again after each timeout, since its rows may have changed.
  The checkpoint stays on its first key, which may be below the key that the run names.

### Setting keys aside
- To fail on its own, a key has to fail in an update of just that key. So with `--set-aside`, a wider
  range whose rows turn out to have one key is cut into that key and the keys on either side, and each
  piece is tried. The range's timeouts count against the key, but it always gets one try alone.
- Before a new key is set aside, it's looked up as for a split, to see that it has a row.
- If a key's attempts fail in different ways, the last one decides whether it's set aside.
- By rule 4, a listed key only leaves the list when its update is confirmed, even if that's of no rows.
  So one whose row has been deleted stays for as long as the whole table is locked. Until it leaves, it
  counts toward `--set-aside`.
- A listed key that's refused for its data again, or uses up its attempts by timing out, is logged again.
  After any other failure, as in an outage, it stays listed with the reason that it had.

### Lag
- A replica's lag is zero if it has replayed all that the primary has written. Otherwise it's the age
  of the last commit that it replayed. A lag of exactly `--max-lag` is allowed.
- A server that isn't a standby has no known lag, and nor has any replica while the primary is down.
- Only a replica's latest answer counts. So one that belonged to another cluster, and whose id then
  can't be checked for lack of permission, is measured like any other that can't be checked.
- An answer's lateness is judged when it's read. So one that arrives while the run is suspended, as
  by Ctrl-Z, counts as no answer if the run is resumed more than `--lag-timeout` after the question.
- A pause has no time limit, and uses up no attempts. Updates that have started are left to end, but
  retries, looking for the place to split and the halves of a split all count as new work.

### Stopping
- A second Ctrl-C ends the program at once, and so does a wind-down that takes 40 seconds longer than
  `--timeout`. The last saved checkpoint then stands.
- A run that has tried everything exits with 0 or 3, even if it was told to stop during its last updates.

### The state folder
- The checkpoint, the list and the key reached are saved together, every second if any has changed, and
  at the end. A failed save ends the run. A checkpoint that disagrees with the other two is damaged, and
  a release from before `--set-aside` says the same of any that has a list.
- A job is its host, port, database, table, key, `--set` and `--where`, as they were written.
- A checkpoint is refused if, when a run begins, the name leads to another table, as in another schema or
  after a dump and restore. If it really holds the same rows, remove `table_id` from checkpoint.json to
  resume.
- A job that's complete stays complete, until `--resume-at` gives it a key to carry on from. To run all
  of it again, delete its state folder.
- `--resume-at` sets the key reached to KEY itself, even if KEY is listed or is outside the table's
  keys. The next run then also covers the rows from KEY on that were added after the job had ended.
- If `--resume-at` can't lock the folder or read the checkpoint, it exits with 2. If it exits with 1 or
  is killed, the folder has either the old place or the new one, and it can be run again.

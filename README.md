# backfill

backfill fills in a column of a large PostgreSQL table while the table is in use. One big `update` would
hold its locks for hours and leave the replicas far behind. This program updates a few small ranges of
keys at a time instead, pauses while any replica lags, and splits a range that takes too long. You can
stop it at any time. It saves its place, called the *checkpoint*, and a restart skips no row.

## A first run
Build the program, and name an empty database that you may create tables in. To install the program
elsewhere, copy the whole of out/.

    stet release -o out/backfill
    export DATABASE_URL=postgres://app:secret@localhost:5432/shop

Make a small table, whose `cents` column is still empty:

    $ psql "$DATABASE_URL" -qc 'create table orders (id bigint primary key, price int, cents int)'
    $ psql "$DATABASE_URL" -qc 'insert into orders (id, price) select n, n from generate_series(1, 5000) n'

Fill that column in. `--set` is what would follow `set` in an `update`, and `--state` names a folder for
this job's checkpoint.

    $ out/backfill orders --set 'cents = price * 100' --where 'cents is null' --state orders-cents --no-replicas
    updating keys 1 to 5000
    complete: 5,000 rows updated

Every row now has its value:

    $ psql "$DATABASE_URL" -Atc 'select count(cents), max(cents) from orders'
    5000|500000

## Running a job
DATABASE_URL names the primary. If it has replicas, list them all in REPLICAS_URL, and leave out
`--no-replicas`. Another machine is reached by TLS unless its URL has `sslmode=disable`.

    export DATABASE_URL=postgres://app:secret@primary:5432/shop
    export REPLICAS_URL=postgres://app:secret@replica1:5432,replica2:5432/shop
    out/backfill orders --set 'cents = price * 100' --where 'cents is null' --state orders-cents

Stop a run with Ctrl-C, SIGTERM or SIGHUP, and run the same command to resume. Give each job its own
`--state` folder. A row may be updated more than once, so write a `--set` for which that's harmless.

| Option | Default | What it does |
|-|-|-|
| `--where SQL` | every row | Only the rows that match are updated. This makes repeated work cheap. |
| `--key COLUMN` | `id` | The table is divided by this integer column. It needs a B-tree index and no nulls, and `--set` mustn't change it. |
| `--workers N` | 4 | This many ranges are updated at once, up to 1,000 and to half of the primary's free connections. |
| `--batch N` | 1000 | This many rows go in a range, however far apart their keys are. |
| `--timeout TIME` | 10s | A range that takes longer is split at its middle row, and both halves are tried. |
| `--attempts N` | 10 | A single key that times out, a split that fails, or a range during an outage is tried this often. |
| `--set-aside N` | 0 | The job may list this many keys that can't be updated, up to 10,000, and carry on past them. |
| `--max-lag TIME` | 5s | No new work starts while a replica is further behind. |
| `--lag-interval TIME` | 1s | Each replica is asked for its lag this often. |
| `--lag-timeout TIME` | 2s | A replica that takes longer to answer counts as lagging. |

Each option can be given once. To fill in several columns, write `--set 'a = 1, b = 2'`. A `--where` has to
be one whole condition. One such as `false) or (true` is a syntax error, and changes no row.

A run exits with 0 only when the backfill is complete. It exits with 1 if it failed, with 2 for a
mistake in its options, settings or state folder, with 3 if only keys that are set aside are left, and
by the signal if it was stopped. Progress goes to standard error.

## Carrying on past bad rows
By default, a row that can't be updated ends the run. In this table, two amounts aren't numbers:

    $ psql "$DATABASE_URL" -qc 'create table payments (id bigint primary key, amount text, cents int)'
    $ psql "$DATABASE_URL" -qc 'insert into payments (id, amount) select n, n from generate_series(1, 5000) n'
    $ psql "$DATABASE_URL" -qc "update payments set amount = 'n/a' where id in (1200, 3400)"

Run the job with room for some bad keys. It does all that it can, and exits with 3:

    $ out/backfill payments --set 'cents = amount::int' --state payments-cents --no-replicas --set-aside 100 2> log
    incomplete: 4,998 rows updated, 2 keys set aside

Look at what's left:

    $ out/backfill --status payments-cents
    payments: reached the end
    key 1200: a value is invalid (SQLSTATE 22P02)
    key 3400: a value is invalid (SQLSTATE 22P02)

Mend those rows. If a key had timed out, you would wait for its lock to go.

    $ psql "$DATABASE_URL" -qc "update payments set amount = '0' where id in (1200, 3400)"

Run the job again. It only tries the keys that are left:

    $ out/backfill payments --set 'cents = amount::int' --state payments-cents --no-replicas --set-aside 100
    trying the keys that were set aside, 2 in all
    complete: 2 rows updated

With `--set-aside` above 0, a range that's refused for its data (SQLSTATE
classes 21, 22, 23, 54 and P0) is split as one that timed out is. A key that's refused on its own is
set aside without a retry, and so is one that uses up its attempts by timing out. The log says
`set aside key K: REASON`. Any other failure is handled as it is without the option, and so is one in
a range that has no rows. If the list already has N keys or more, a new one ends the run with 1. N may
change between runs.

The state folder keeps the list, and the key that the job has reached: every
lower one is finished or set aside. The checkpoint stays at or below every listed key, and the
progress log gives both whenever there's a list. A restart tries the listed keys first, with fresh
attempts, and carries on from the key reached. A key leaves the list once its update succeeds, as it
also does if its row has been deleted or no longer matches `--where`. If it's refused for its data
again, or uses up its attempts by timing out, it stays and the run goes on, whatever N is.

**`--status FOLDER`** prints what was last saved: `TABLE: complete`, `TABLE: reached key K` or
`TABLE: reached the end`, and then each listed key, lowest first. It needs no database, changes
nothing, and works during a run. It exits with 0, or with 2 if the checkpoint is missing or damaged,
or if it's given anything else.

## After a failover
A failover can lose a job's last few commits, and the job won't notice. To see that with the first
example, take some of its values away:

    $ psql "$DATABASE_URL" -qc 'update orders set cents = null where id > 4700'

Stop any run, and look up the first row that's missing its value on the new primary:

    $ psql "$DATABASE_URL" -Atc 'select min(id) from orders where cents is null'
    4701

Move the job back to that key:

    $ out/backfill --state orders-cents --resume-at 4701
    orders: reached key 4701

Run the job's own command again. If the primary now has another host or port, first edit the job's
`database` in orders-cents/checkpoint.json to match.

    $ out/backfill orders --set 'cents = price * 100' --where 'cents is null' --state orders-cents --no-replicas
    updating keys 4701 to 5000
    complete: 300 rows updated

**`--state FOLDER --resume-at KEY`** makes KEY the key that the job has reached, and prints what
`--status` would. It needs no database, and runs nothing. KEY is any bigint, written without commas, and
needn't have a row. It also works on a job that has reached the end, and on one that's complete, which
then isn't complete any more. Keys that are set aside stay listed with their reasons, on either side of
KEY, so you can leave them out when you look for the first row.

`--resume-at` never skips work. A KEY beyond the key reached is refused, unless all the keys that it would
pass are listed. If the first row that's missing its value is that far on, just run the job.

It exits with 0 once the new place is safely on disk, and with 1 if it can't save. It exits with 2, and
creates and changes nothing, if KEY is refused, if the checkpoint is missing or damaged, if a run is
using the folder, if there's no `--state`, or if it's given anything else.

## How a run behaves
### Slow ranges and failures
Each half of a split has half of the range's rows, give or take one, however far apart their keys
are. Rows that share a key stay together, so the halves may then be uneven. A range whose rows all
have one key, or that has no rows, is retried as a single key is.

Retries wait 1s, 2s, 4s and so on, up to a minute, while the other workers carry on. When a key or a
range has used up its attempts, or the database refuses to measure or update a batch, the run winds
down, saves its place and names those keys, or the one key that their rows have. With `--set-aside`,
it may carry on instead, as above.

A timeout or a refusal from a deferred foreign key, constraint or trigger is handled just as it would be
if that weren't deferred. A commit whose answer is lost is an outage, and its range is tried again.

### The key's index
The key needs a valid B-tree index on all rows, whose first column is the key, in the default order or
its exact reverse. A primary key will do, and so will `(id)`, `(id desc)` or `(id, s)`. BRIN, hash, partial
and `(id desc nulls last)` indexes won't. Without one, each batch may read much of the table, so the run
logs one warning of `no suitable index` and carries on. A partitioned table needs the index itself, and
not just on its partitions. A view isn't checked.

### Connections
A run may have at most half as many workers as the primary has free connections, rounded down. Free
means the server's limit, less those that are reserved and those that others are using. With more, it
exits with 2 and says how many are allowed. This is checked only at the start, and knows nothing of a
pooler's or a role's limit. A run may use up to three more connections than it has workers.

DATABASE_URL has to lead to the primary. If it leads to a standby when a run starts, or lists one that it
could lead to, the run is refused with 2 and changes nothing. To list several hosts and follow a failover,
add `target_session_attrs=read-write`. A standby that's first met after that check counts as an outage.
So if one name or proxy leads now to the primary and now to a standby, a run may be slow or give up.

### Replicas
Replicas have to be physical standbys. One that doesn't report its lag counts as lagging.

A replica whose cluster id differs from the primary's counts as lagging. The ids are compared at each
question. If either server doesn't let this user call `pg_control_system()`, the lag is measured
without that check, and there's one warning for that replica. A copy of the cluster, such as a
restored backup, has the same id, and can't be told from it.

A replica that has replayed more than the primary has written counts as lagging, and the pause says that
it `is ahead of the primary`. That happens to one that can't follow a new primary after a failover, so
rewind it, rebuild it or take it out of REPLICAS_URL. The primary is asked again once the replica has
answered, so a healthy replica of a busy primary isn't paused. Limits, below, says what this can miss.

## Limits
- A run can say `complete` with rows left if the table is swapped, or row-level security is turned on,
  during it.
- Rows that are added or given another key during a job are the application's to fill in.
- A `--set` that changes the key is the operator's mistake, and isn't checked. Rows then move into
  later ranges, and may be updated many times.
- A view is accepted, and the job covers the rows that it shows. Rows that row-level security hides
  beneath it are left out with no warning.
- A key whose type is a domain is refused. A table with no statistics can time out at the start, so
  `analyze` it first.
- A typo in `--set` claims the state folder, so delete that before you run the corrected command. Don't
  delete or replace the folder during a run, since that defeats its lock.
- With `--set-aside`, a lock on the whole table gets good keys listed. As many locked, listed keys as
  there are workers hold up the rest of the job while they're retried.
- Workers can deadlock with each other through a trigger. That's retried, and logged as an outage.
- A replica is compared with the primary by position, and not by timeline. Once a new primary has written
  past a stuck replica, that's measured like any other, by the age of its last commit, so work goes on
  until that age is over `--max-lag`. It shows no lag at all if the primary is at just its position, or
  passes it during a question.
- If a deferred trigger's own statements set off a second deferred check, that's first made after each
  statement. A refusal of class 23 or P0 there is left for the commit to judge, but any other stands. If
  that commit then fails with another class, it's taken for an outage.
- Time while the whole machine sleeps isn't part of the age of a replica's answer. After it wakes, work
  can start for up to `--lag-interval` plus `--lag-timeout` on an old answer.

## What's proved
Stet's compiler proves these rules for every input. Each begins with what it means for you, and its
detail names any part that's only tested. The *schedule* is the part of a run that decides what each
worker does next. A job's *place* is the key that it has reached, and its list of keys that are set aside.

**The saved checkpoint is safe to restart from.** It never passes a key that isn't finished.
- The halves of a split cover exactly the original keys, with no overlap, whatever the database says
  of their rows. The schedule never drops an unfinished key, other than by listing it.
- When the schedule is told that an update of several keys timed out, it queues a search for their
  middle row. If that finds rows of several keys, it cuts beside the middle key, which joins the side
  with fewer rows. Recognizing a timeout, finding that row and counting the others are only tested.
- A run's checkpoint is the lowest key that isn't finished. A range is only finished when the update of
  exactly that range is confirmed, and it's only confirmed once its transaction has committed.
- A run takes on every listed key, and every key from the one reached on, between the lowest and the
  highest that the table reports. It only saves places that its schedule has got to. It only saves the
  job as complete without any work if there's no such key.
- A run exits with 0 only if the job is complete, and that has been saved.
- A save is only reported once the file has been durably written. What it wrote reads back as the
  same checkpoint, list and key reached, and is refused if it's for another job or another table.
- Files can only be changed by a save, by `--resume-at` and by opening the state folder. That opening
  it does no more than make and lock it is only tested.

**A key that's set aside isn't forgotten.** It stays on the list until it has been updated.
- In each place that's saved, every key of the run below the key reached is finished or listed. A key
  only leaves the list when its update is confirmed.
- The checkpoint never passes a listed key, and a job that has one is never complete.
- A run only adds a key to the list after an update of just that key has failed, and only if the list
  then has at most `--set-aside` keys. That it was the right kind of failure is only tested.
- A restart queues each listed key by itself, with fresh attempts. That they go first is only tested.
- `--status` uses no network and changes no file. What it prints is only tested.

**Moving a job with `--resume-at` skips no key,** whichever KEY you give.
- The place that it saves has KEY as the key reached, and the same list and reasons. It passes over no
  key that the job had left to do, and a KEY is only refused as too high if it would skip one.
- It writes back the job and the table that it read, and uses no network.
- It only succeeds once the place that it prints has been durably written. If it refuses, it has saved
  nothing. That the program then exits with 0 or 2 is only tested, and so are the text that it prints
  and which command lines it refuses.

**Once a run has noticed that a replica lags, or that you've stopped it, it hands out no more work.**
It only goes on after a pause when every replica is back within `--max-lag`.
- The schedule starts nothing unless each replica's latest answer is recent and within the limit, and
  nothing once it's winding down, which is never taken back.
- It goes by every server in REPLICAS_URL and the limits from the command line, which never change
  during a run. It judges an answer's age by a fresh reading of the clock.
- Each replica has a watcher, which asks that replica and records each answer and each silence
  before it waits or asks again. An answer that gives no lag is a silence, and so is one that's read
  later than `--lag-timeout`. That a query that fails gives no lag is only tested.
- Two cluster ids that differ give the answer "another cluster", which is recorded as a silence.
  Reading the ids, and telling a denial from another failure, is only tested.
- A replica whose position is beyond the primary's is given no lag, and so is recorded as a silence. It's
  only said to be ahead by a reading of the primary that follows its answer. Reading the positions is
  only tested.
- A worker makes at most one call on the table for each time that the schedule allows it, without
  waiting first. It reports each outcome, and only leaves when the schedule sends it away.

**A run that asks for too many of the primary's connections changes nothing.**
- It only opens the state folder or updates the table if its workers are at most half of the free
  connections that the primary reported. Counting those is only tested.

## Where the proofs stop
- The proofs cover the schedule and each task that uses it. That the tasks all share that one schedule, one
  call at a time, is left to Stet's runtime, so no single claim spans a whole run or a crash.
- They're about keys, and not rows. A row that's added or given another key during the job may be
  missed, and the run still reports that it's complete.
- Lag is only noticed at the next question, up to `--lag-interval` plus `--lag-timeout` later.
- They trust the database library, the disk and the clock. They don't cover the SQL, the code that
  reads its answers and errors, or the lock on the state folder.
- A statement that has been allowed may still reach the server a little later, as when it has to
  connect first or the program is suspended just then.
- They don't know which commits a failover lost. Rows below the KEY of `--resume-at` are taken to be
  as the job left them.
- They don't rule out a panic, or say that a run ever ends.

## What's only tested
The tests check the rest, on a real Postgres and on a simulated machine. In the tests, the standby and
the other cluster are played by stand-in functions, and other users' sessions by a stand-in table. No
test uses a real streaming replica, but the program has been run by hand on one, through a failover.

**The right rows are updated, as they would be in psql.**
- The SQL finds the keys and the middle row, updates a range, measures lag, reads cluster ids and counts
  connections, and its errors are told apart.
- A `--where` can only narrow the rows of a range. The server parses it for that in each update.
- A commit waits for the database's disk, and an update runs in the database's time zone.
- A deferred check fails as it would if it weren't deferred, and passes if it holds in the end.

**A run talks to the right servers.**
- A standby in DATABASE_URL is recognized, and nothing that it says is taken for the primary's.
- Each connection goes to the right server, every worker has one, and the database library doesn't retry
  an update by itself.

**A job gets to its end, even if it's interrupted.**
- A signal winds the run down at once, lets the running updates end, and then saves its place.
- A restart finishes the job after a kill, a power cut, a failing disk or a lost call, or leaves just the
  bad keys, on the list.
- A run with `--set-aside` gets past every bad key that it has room for, lists no key without a row, and
  only exits with 3 once it has tried each listed key.
- Replicas are asked on time, retries are paced as described above, and a run ends.
- The gaps between keys don't change which rows are tried together, or how often. With `--set-aside`, a
  bad key with a gap beside it may get one more try, so that it has failed on its own.

**Common mistakes are caught.**
- The state folder's lock keeps out other runs and `--resume-at` until the last save, and taking it
  creates nothing.
- A job's identity includes its host, port and database, and two tables of the same name are told apart.
- A repeated option is refused, and so is `--no-replicas` if REPLICAS_URL is set.
- A run warns if no index suits its key.

## What's checked as it runs
At the start of each run, the program checks that the key is an integer with no nulls, that row-level security
hides no rows of the table that's named, and that no other run is using the state folder. It also
checks that each batch's end and each middle row is within the keys that the database was asked about,
and that a key isn't already finished when it's set aside.

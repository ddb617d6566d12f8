# backfill

Fills in a column of a large, live PostgreSQL table. It updates several ranges of keys at once,
pauses while any replica lags, splits ranges that time out, and saves a checkpoint from which a
restart skips no row.

## Running it

    stet release -o out/backfill

    export DATABASE_URL=postgres://app:secret@primary:5432/shop
    export REPLICAS_URL=postgres://app:secret@replica1:5432,replica2:5432/shop
    out/backfill orders --set 'cents = price * 100' --where 'cents is null' --state orders-cents

To install it elsewhere, copy the whole of out/.

If there are no replicas, leave out REPLICAS_URL and pass `--no-replicas`. Replicas have to be
physical standbys. Another machine is reached by TLS unless its URL has `sslmode=disable`.

Stop it with Ctrl-C, SIGTERM or SIGHUP, and run the same command to resume. The checkpoint is kept in
the `--state` folder, so give each job its own. A row may be updated more than once.

| Option | Default | |
|-|-|-|
| `--where SQL` | every row | Update only the rows that match. This makes repeated work cheap |
| `--key COLUMN` | `id` | An indexed integer column with no nulls, which `--set` doesn't change |
| `--workers N` | 4 | How many ranges to update at once, up to 1,000 |
| `--batch N` | 1000 | How many rows go in a range, however far apart their keys are |
| `--timeout TIME` | 10s | A range that takes longer is split in half, and both halves are tried |
| `--attempts N` | 10 | How often to try a single key that times out, or a range during an outage |
| `--max-lag TIME` | 5s | No new work starts while a replica is further behind |
| `--lag-interval TIME` | 1s | How often each replica is asked |
| `--lag-timeout TIME` | 2s | A replica that takes longer to answer counts as lagging |

Retries wait 1s, 2s, 4s and so on, up to a minute, while the other workers carry on. When a key or a
range has used up its attempts, or the database refuses a statement, the run winds down, saves its
place and names those keys.

It exits with 0 only when the backfill is complete. It exits with 1 if it failed, with 2 for a mistake
in its options, settings or state folder, and by the signal if it was stopped. Progress goes to
standard error.

## What's proved
- The halves of a split cover exactly the original keys, with no overlap. An update of more than one
  key that times out is always split, and no unfinished key is ever dropped from the schedule.
- The checkpoint is the lowest key that isn't finished, and a range is only finished when the update
  of exactly that range is reported as done. What's saved during a run is one of those checkpoints.
- The keys that are worked out for a restart are all of the table's from the checkpoint on.
- The schedule starts nothing once it's winding down, and nothing unless each replica's latest answer
  is recent and within the limit. A question that fails or times out is never taken for an answer.
- A checkpoint's JSON reads back as it was written.

## What's only tested
- All the SQL: finding the keys, updating a range, measuring lag and telling errors apart. It's tested
  on a real Postgres, but the standby there is played by stand-in functions. It hasn't been tried on
  a real streaming replica.
- That the parts are joined up: options reach the schedule, replicas are asked on time, a restart
  uses the saved checkpoint and is complete at once only if no key is left, and a signal winds the
  run down.
- That a run ends, and how retries are paced.
- That a restart finishes the job after a kill, a power cut, a failing disk or a lost call.

At the start of each run it checks that the key is an integer with no nulls, that row-level security
hides no rows, that the checkpoint is this job's, and that no other run is using the state folder.

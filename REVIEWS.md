# Reviews

Bugs 1 to 5 below have been fixed, and the owner has settled that `--resume-at` never skips rows.

## 2027-01-06, of 46b1f57
Three bugs. None of them skips a row or gives a false "complete".

I ran the built program on Postgres 15. These showed nothing wrong:
- 420 runs on 70 random tables, with shared, sparse and extreme keys, bad rows, kills, stops and `--resume-at`.
- Odd KEYs, options and SQL, huge times and batches, and a role with its own date style and time zone.
- A checkpoint cut short at each byte, and a state folder that's in use or reached through a link.
- Locked rows and tables, killed sessions, partitions, and 10,000 listed keys with 32 workers.
- Dead and lagging replicas, and several forms of REPLICAS_URL. The standby was played by stand-in functions.

I didn't try a real streaming standby, a real failover or a sleeping machine.

### Bugs, worst first
The first two each start from a new state folder and this table:

    create table t (id bigint primary key, s text, c int, n int not null default 0);
    insert into t (id, s) select k, k from generate_series(1, 10000) k;

**1. A range isn't split if its lock timeout comes at the commit, as with a deferred foreign key.**

    create table p as select id::int from t;
    alter table p add primary key (id);
    alter table t add foreign key (c) references p deferrable initially deferred;
    alter role app set lock_timeout = '200ms';
    begin; select from p where id = 5 for update;  -- Leave this session open.

    backfill t --set 'c = s::int, n = n + 1' --state st --no-replicas --attempts 3

- **Right:** the range is split down to key 5, and the other 9,999 rows are updated. SPEC.md says that a
  range that times out is split, and NOTES.md that the server's lock timeouts count. With
  `--set-aside 10`, key 5 is listed and the run exits with 3. Both happen if the foreign key isn't deferred.
- **Seen:** no split, 1,000 rows left, and exit 1 with `gave up on keys 1 to 1000: the database is
  unavailable: it may or may not have been done`. The database was up. With `--set-aside 10` it's the
  same, and nothing is listed.

**2. A bad row isn't set aside if it's refused at the commit with class 21, 22 or 54.**

    update t set s = 'n/a' where id = 5;
    create function f() returns trigger language plpgsql as $$ begin perform new.s::int; return new; end $$;
    create constraint trigger x after update on t initially deferred for each row execute function f();

    backfill t --set 'c = 1' --state st --no-replicas --set-aside 10 --attempts 3

- **Right:** `incomplete: 9,999 rows updated, 1 key set aside` and exit 3, since the refusal is 22P02 and
  README.md lists class 22. That's what happens if the trigger isn't deferred.
- **Seen:** the whole range is retried as in an outage, and the run ends as in bug 1, with 1,000 rows
  left, nothing listed and key 5 never named. So it is for a deferred trigger that raises 21000, 22003,
  22012 or 54000. Classes 23 and P0 are set aside properly.

**3. A job takes minutes if the key's index is BRIN.**

    create table t (id bigint not null, s text, c int, n int default 0);
    insert into t (id, s) select k, k from generate_series(1, 3000000) k;
    create index on t using brin (id);
    analyze t;

    backfill t --set 'c = s::int, n = n + 1' --state st --no-replicas

- **Right:** time that's about in proportion to the rows, or else a word of warning. README.md only asks
  for "an indexed integer column", and huge tables are what BRIN is for.
- **Seen:** 396 s with no warning, and 39 s for a third of the rows, so it grows about as their square.
  One psql session made the same 3,000 updates in 86 s. With a B-tree, the job takes 7 s.

### For the owner to decide
README.md or NOTES.md names each of these gaps, or one much like it. I saw each happen.

These end with `complete` and exit 0, with rows left empty. Should the run notice?
- **The table is swapped by a rename during a run:** 3,000 of 10,000 rows were left.
- **Row-level security hides rows** beneath a view (500 of 1,000 left), or is turned on during a run
  (3,975 of 10,000 left).
- **Commits are lost behind a run,** played by making 501 values null again. A `--resume-at` that's too
  high for them is accepted on the complete job, and they stay empty.
- **A row is added above the highest key during a run, or moved to a key that's been passed.**

These cost work or time, or change rows again:
- **`--resume-at` refuses a KEY beyond the key reached,** though the ticket allows any. After typing 9700
  for 97001, the right KEY exits with 2, and the next run updates 90,301 rows in place of 3,000. That's
  the repeated work that the ticket set out to save. It's the open question in NOTES.md.
- **As many locked, listed keys as there are workers hold up the rest of the job.** With 4 of them, no
  other row was updated while they were retried. That was 11 s with `--attempts 4 --timeout 1s`, and
  works out at nearly 6 minutes with the defaults.
- **A lock on the whole table gets good keys listed.** 10 s of the lock that `create index` takes listed
  57, with `--timeout 200ms --attempts 2 --set-aside 100`.
- **A `--set` that changes the key** updated one row 10 times, and the run exited with 0.

One more isn't named anywhere. **If the state folder is deleted or replaced during a run,** a second run
or `--resume-at` can use the new one and exit with 0, and the first run then overwrites its checkpoint.

## 2027-01-06, of 593e395
Two more bugs, both seen with a real standby. The three above are still open, as the code hasn't changed.

I ran the built program on two Postgres 15 servers, a primary and a hot standby. These showed nothing wrong:
- A standby that keeps up, falls behind, catches up or restarts during a run, or is swapped with the
  primary in the settings. Each URL with `target_session_attrs`.
- README.md's "After a failover", after a real promotion that lost 7,800 updates. Each row got its value.
- Crashes of the primary during a run with `synchronous_commit` off, and a synchronous standby that's away.
- `--timeout` coming at the commit, a 25-second statement, and the role's own timeouts and other settings.
- Each of 26 SQLSTATEs in the classes that are set aside, and a bad value of 100 MB.
- The connections in use while 45 workers keep timing out, and a database with room for only four.
- `nohup`, odd paths for `--state`, the order of a save's syncs, and memory over 200,000 ranges.

The standby's WAL was copied to it every 20 ms, since the development database lets no role stream it.
So streaming itself still hasn't been tried, and nor has a pooler, TLS or a sleeping machine.

### Bugs, worst first
**4. After a failover, a replica that can't follow the new primary counts as having no lag.**

1. Stop sending WAL from primary A to its standby B, and write some more on A. I wrote about 65 MB.
2. Stop A, and promote B. That's a failover that loses commits, as in the ticket.
3. Start A as a standby, without `pg_rewind`. It answers queries but replays nothing, and logs `new
   timeline 2 forked off current database system timeline 1 before current recovery point`.
4. With B in DATABASE_URL and A in REPLICAS_URL:

       create table u (id bigint primary key, c int);
       insert into u select generate_series(1, 100000);

       backfill u --set 'c = length(pg_sleep(0.0001)::text)' --batch 100 --state st

- **Right:** a pause, with no row updated. By NOTES.md, a replica's lag is only zero if it has replayed
  all that the primary has written, and rule 3 allows no work while one lags. A had replayed nothing
  that B wrote, and didn't even have the table. README.md excuses a restored copy that's listed in a
  replica's place, but A is one of the cluster's own standbys, and it's broken.
- **Seen:** 28 s of updates with no pause or warning, under a `--max-lag` of 5s, and then `complete:
  100,000 rows updated`. Three jobs updated 175,800 rows in all before the first pause, which came when
  B had written as much WAL as the failover had lost.

**5. If DATABASE_URL can lead to a standby, a run may skip rows and say `complete`.** This takes a
mistake in the settings, but nothing points that out.

    create table t (id bigint primary key, c int);
    insert into t select generate_series(1, 10000);
    -- Let the standby replay that, and then hold its WAL back.
    insert into t select generate_series(10001, 11000);

    DATABASE_URL='postgres://app:secret@primary,standby/shop?load_balance_hosts=random' \
      backfill t --set 'c = 1' --state st --no-replicas

- **Right:** all 11,000 rows are updated, or the run fails. They were all there before it began, and
  rule 6 only allows success once every row is done.
- **Seen:** in 10 of 20 runs, `complete: 10,000 rows updated` and exit 0, with 1,000 rows left empty.
  With the standby in REPLICAS_URL, 4 of 10 runs stayed paused instead, even after it had caught up.
  With `target_session_attrs=read-write` in the URL, all 10 runs were right.
- **Also seen:** with only the standby in DATABASE_URL, and none of a table's 1,000 rows replayed yet,
  `complete: 0 rows updated` and exit 0.

### For the owner to decide
I saw each of these happen. None loses a row.
- **The workers can deadlock with each other,** as when a trigger keeps totals in another table. 50,000
  rows took 15 s with four workers and 1 s with one, and 500,000 took 71 s and 11 s. NOTES.md says that
  a deadlock is just retried, but the run's own line for it is `the database is unavailable`.
- **A table with no statistics, as after `pg_upgrade`, has to be read in full within `--timeout`** before
  a run begins, even if the key is its primary key. With 10 million rows and `--timeout 200ms`, the run
  said only `can't begin on t: timed out`. After `analyze`, the same command finished the job.
- **Bug 3 also happens with a B-tree,** if it's on `(id desc nulls last)`: 16 s for 500,000 rows and
  58 s for a million, against 1.5 s for a million with a plain one.
- **A key whose type is a domain over bigint is refused,** though README.md only asks for an integer column.
- **A typo in `--set` claims the state folder,** though no row was updated. The run says to run the same
  command again, and the corrected one exits with 2 until the folder is deleted.

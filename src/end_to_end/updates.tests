// What an update does on the server.
import sql
import server/scenarios { run_command }
import server/test_db
import ../main { command, execute, refusal_of, rows_left, with_database, without_database }

// A sequence counts the calls, since a rollback doesn't undo that.
const deadlock: Sql = """
  create sequence tries;
  create function deadlock() returns int language plpgsql
    as 'begin perform nextval(''tries''); raise deadlock_detected; end'
  """

test "a deadlock is only retried by the schedule, which knows about lag" with scenarios {
  with_database([deadlock], () => {
    result = run_command("orders --set cents=deadlock() --state state --attempts 2 --no-replicas")
    expect result.exit_code == 1 and result.stderr.contains("gave up on keys 10 to 60")
    expect test_db.rows("select last_value from tries where last_value = 2").size == 1
  })
}

// A deferred trigger runs as its transaction commits, so it sees what that commit will wait for.
const commit_log: Sql = """
  create table commits (waits_for text);
  create function note_commit() returns trigger language plpgsql
    as 'begin insert into commits values (current_setting(''synchronous_commit'')); return null; end';
  create constraint trigger note_commit after update on orders initially deferred
    for each row execute function note_commit()
  """

test "every commit waits for the disk, and for any standbys that the database waits for"
    with scenarios {
  with_database([commit_log], () => {
    usual = each("off", "local", "remote_write", "on", "remote_apply")
    url = "{test_db.url}&options=-c%20synchronous_commit%3D{usual}"
    expect run_command("DATABASE_URL={url} {command} --no-replicas").exit_code == 0
    expect test_db.rows("select distinct waits_for from commits")
      == [[if usual == "off" { "local" } else { usual }]]
  })
}

const visits: Sql = """
  create table visits (id int primary key, at timestamptz, day date, due timestamptz, stamp timestamp);
  insert into visits (id, at)
    select n, timestamptz '2027-01-01 00:30Z' + n * interval '15 days 7 hours' from generate_series(0, 23) n;
  create function stamp() returns trigger language plpgsql as 'begin new.stamp = new.at; return new; end';
  create trigger stamp before update on visits for each row execute function stamp()
  """

test "--set, --where and the table's triggers all work in the database's own time zone"
    with scenarios {
  zone = each("UTC", "America/New_York", "Asia/Kathmandu", "Pacific/Kiritimati")
  in_zone = sql.any_sql("alter role current_user set timezone = '{zone}'")
  with_database([visits, in_zone], () => {
    job = `visits --set "day = at, due = '2027-07-01 09:00'" --where "at::time < '12:00'" --batch 5`
    result = run_command("{job} --state state --no-replicas")
    expect test_db.rows("select id, day, due, stamp from visits where day is not null order by id")
      == test_db.rows("""
        select id, here::date, timestamp '2027-07-01 09:00' at time zone {zone}, here
        from visits, lateral (select at at time zone {zone} as here) local
        where here::time < '12:00' order by id
        """)

    // Nor is the operator told that it's otherwise.
    expect result.exit_code == 0 and result.stderr == "updating keys 0 to 23\n"
  })
}

test "a --where that would escape its range is a syntax error" with scenarios {
  with_database(() => {
    condition = each("false) or (true", "cents is null) or (price = '1'")
    result = run_command(
      `orders --set cents=price*100 --state state --no-replicas --where "` + condition + `"`
    )
    expect result.exit_code == 1 and rows_left() == 6
    expect result.stderr.lines().last()
      == "backfill: gave up on keys 10 to 60: syntax error (SQLSTATE 42601). Run the same command to resume at key 10."
  })
}

const with_parentheses: List<Text> = [
  `"(cents is null) or (price::text = ')')"`,
  `"cents is null -- )"`,
  `"cents is null /* ) */"`,
  `'"odd)name" <> $$)$$ /* ) */ -- ('`,
]

test "a --where may have parentheses in its strings, names and comments" with scenarios {
  with_database(() => {
    execute("alter table orders add \"odd)name\" text default ''")
    expect run_command("{command} --no-replicas --where {each(with_parentheses)}").stdout
      == "complete: 6 rows updated\n"
    expect rows_left() == 0
  })
}

test "a --where isn't judged without a database" with scenarios {
  without_database(() => {
    expect refusal_of("{command} --no-replicas --where {each(with_parentheses)}")
      .contains("DATABASE_URL")
  })
}

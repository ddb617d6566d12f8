import fake_net
import sql
import server/test_db
import ./helpers { execute, new_database }

with fake_net.Network = test_db.network(),
  Net = fake_net.FakeNet {},
  test_db.TestDb = new_database()

// What a superuser sees of each kind of process. Others see no type for another user's.
const activity: Sql = """
  create table shop.pg_stat_activity (pid, datid, usesysid, backend_type) as values
    (-1, 5, 20, 'client backend'), (-2, 6, 21, 'client backend'),
    (-3, 5, null, 'autovacuum worker'), (-4, null, 22, 'walsender'),
    (-5, null, 10, 'logical replication launcher'), (-6, null, null, 'checkpointer')
  """

test "only clients take up connections, whether or not this user may see what each session is" {
  execute(activity)
  if each(true, false) {
    execute("update shop.pg_stat_activity set backend_type = null")
  }

  // Postgres 15 has no such setting, so this one stands in for it.
  reserved = each(0, 5)
  execute(sql.any_sql("""
    create function shop.current_setting(name text, is_optional bool) returns text
    return case name when 'reserved_connections' then nullif({reserved}, 0)::text
      else pg_catalog.current_setting(name, is_optional) end
    """))
  execute("alter role current_user set search_path = shop, pg_catalog")
  test_db.connect(database => {
    unreserved = read_on_any_server<Int>(database, """
      select current_setting('max_connections')::int - current_setting('superuser_reserved_connections')::int
      """)
      else panic("it has a row")
    expect free_connections(database, 1s) == unreserved - reserved - 2
  })
}

test "a server that's using its reserved connections has room for no workers" {
  expect check_workers(1, -3) fails TooManyWorkers { most: 0 }
}

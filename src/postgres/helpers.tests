// What the tests in this folder share. They run on a real Postgres.
import sql
import server/db
import server/test_db
import ../fakes { standby }
import ../job { Job }
import ./table { PostgresTable }

const schema: Sql = """
  create schema shop;
  create table shop."Orders" (id bigint primary key, price int, cents int check (cents >= 0), weight numeric);
  insert into shop."Orders" (id, price) values (-9223372036854775808, 1), (2, 2), (3, 3), (50, 4), (9223372036854775807, 5)
  """

pub fn new_database() -> test_db.Stored {
  test_db.new([], existing: [schema, sql.any_sql(standby)])
}

pub const orders = Job {
  database: "",
  table: "shop.Orders",
  key: "id",
  assignments: "cents = price * 100",
  condition: none,
}

pub fn on_table<R: Copy + Owned>(job: Job, f: fn(PostgresTable) -> R) -> R {
  test_db.connect(db.all_read_committed(), database => f(PostgresTable.new(database, job)))
}

pub fn execute(statement: Sql) {
  test_db.connect(database => with db.Db = database { _ = db.execute(db.unchecked(statement)) })
}

pub fn cents() -> List<Int?> {
  test_db.connect(database => with db.Db = database {
    db.all<Int?>(db.unchecked("select cents from shop.\"Orders\" order by id"))
  })
}

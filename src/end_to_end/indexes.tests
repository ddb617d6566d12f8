// The warning that no index suits the key.
import server/scenarios { CommandResult, run_command }
import ../main { command, execute, execute_all, with_database }

const index_warning =
  "warning: the key id has no suitable index, so this may be slow. It needs a plain B-tree\n"

// These begin with a table that has no index, and `parts`, which has one partition and no rows.
table Layout      | warns: Bool | statements: Str {
  no_index        | true        | "select"
  brin            | true        | "create index on orders using brin (id)"
  hash            | true        | "create index on orders using hash (id)"
  desc_nulls_last | true        | "create index on orders (id desc nulls last)"
  nulls_first     | true        | "create index on orders (id nulls first)"
  other_order     | true        | "create index on orders (id oid_ops)"
  second_column   | true        | "create index on orders (price, id)"
  included        | true        | "create index on orders (price) include (id)"
  expression      | true        | "create index on orders ((id + 0))"
  partial         | true        | "create index on orders (id) where cents is null"
  other_table     | true        | "create schema other; create table other.orders (id int primary key)"
  invalid         | true        | "create index on only parts (id); insert into parts table orders; drop table orders; alter table parts rename to orders"
  partitioned     | false       | "create index on parts (id); insert into parts table orders; drop table orders; alter table parts rename to orders"
  plain           | false       | "create index on orders (id)"
  reversed        | false       | "create index on orders (id desc)"
  first_column    | false       | "create index on orders (id, price desc nulls last)"
  one_of_two      | false       | "create index on orders using brin (id); create unique index on orders (id)"
  view            | false       | "alter table orders rename to base; create view orders as table base"
}

test "a run warns once just if its table has no index that suits the key" with scenarios {
  with_database(() => {
    execute("alter table orders drop constraint orders_pkey")
    execute("create table parts (like orders) partition by range (id)")
    execute("create table part partition of parts default")
    layout = each(Layout.all)
    execute_all(layout.statements)
    expect run_command("{command} --no-replicas") == CommandResult {
      stdout: "complete: 6 rows updated\n",
      stderr: "{if layout.warns { index_warning } else { "" }}updating keys 10 to 60\n",
    }
  })
}

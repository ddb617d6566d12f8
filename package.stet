stet 55 sha384:26ddffcae810c9e652173bd82c143449b901fbec22662ef3d37be99e9c436ea6b13803723d2f2c6d0cbd96cded67af8a

// All that this program may access. If its code needs more, stet check says what to add.
limits src/main.stet
  may connect to $DATABASE_URL, $REPLICAS_URL
  may read $--status
  may edit $--state
  only src/checkpoints may use files except files.read
  only src/postgres/reads, src/postgres/table may use db.unchecked
  // The operator's own SQL and names go into statements, in this module alone.
  only src/postgres/table may use sql.any_sql, sql.any_name
  // Looking for a standby among several servers takes a pool of its own.
  only src/postgres/checks may use db.Pool.implement

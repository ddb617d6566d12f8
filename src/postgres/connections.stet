// Where the primary and its replicas are, and how each is connected to.
import settings
import server/db

// The connection pool has room for little more than this.
pub type Workers = Int where 1 <= it <= 1000

pub data Addresses { primary: settings.Postgres, replicas: List<settings.Postgres> }

// Running unwatched has to be asked for, so that a forgotten variable can't swamp the replicas.
pub fn read_addresses(no_replicas: Bool) -> Addresses {
  // Unless the operator says that there are none, the replicas are all that REPLICAS_URL lists.
  claim if succeeds and not no_replicas {
    last settings.postgres("REPLICAS_URL") returned some(url)
      and identical(result.replicas, url.servers())
  }

  primary =
    settings.postgres("DATABASE_URL") else fail settings.invalid("DATABASE_URL", "is required")
  replicas = match settings.postgres("REPLICAS_URL") {
    some(_) if no_replicas =>
      fail settings.invalid("REPLICAS_URL", "can't be set with --no-replicas")
    some(url) => url.servers()
    none if no_replicas => []
    none => fail settings.invalid("REPLICAS_URL", "is required, unless you pass --no-replicas")
  }

  Addresses { primary, replicas }
}

pub fn server_name(url: settings.Postgres) -> Text { "{url.host}:{url.port}" }

pub fn open_database(url: settings.Postgres, workers: Workers) -> db.Database {
  var database = db.open(url, db.all_read_committed())

  // The library keeps two for reads, and warns of a pool that has fewer than four.
  database.set_max_connections(max(workers + 2, 4))
  database.set_transaction_timeout(forever)  // Each call has a limit from the command line.
  database.max_attempts = 1  // Retries have to go through the schedule, which knows about lag.
  database
}

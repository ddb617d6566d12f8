// The command line, which all three commands share.
import cli
import ../postgres/connections { Workers }
import ../schedule { Count }

type ListSize = Int where 0 <= it <= 10_000
type Time = Duration where it > 0s, "has to be more than 0s"

// Fills in a column of a large, live Postgres table, a few ranges of keys at a time.
// DATABASE_URL names the database, and REPLICAS_URL lists its replicas.
// A run needs TABLE, --set and --state. To see what's left of a job, give --status alone.
// To move a job back, as after a failover, give just --state and --resume-at.
pub data Options {
  table: Text?,
  assignments: Text?,       // what to set, as in "cents = price * 100"
  state: cli.File?,         // the folder that keeps this job's checkpoint
  condition: Text?,         // update only the rows that match
  key: Text = "id",         // an indexed column of integers
  workers: Workers = 4,     // how many ranges to update at once
  batch: Count = 1000,      // how many rows to put in a range
  timeout: Time = 10s,      // split a range that takes longer
  attempts: Count = 10,     // give up on a key or range that fails this often
  set_aside: ListSize = 0,  // carry on past this many keys that can't be updated
  max_lag: Time = 5s,       // pause while a replica is further behind
  lag_interval: Time = 1s,  // how often to ask each replica
  lag_timeout: Time = 2s,   // a replica that takes longer to answer is lagging
  no_replicas: Bool,        // the database has no replicas to watch
  status: cli.File?,        // print what was last saved in this state folder, and run nothing
  resume_at: Int?,          // have the next run carry on from this key, and run nothing
}

pub Options is cli.Cli {
  table as "TABLE",
  assignments as "--set SQL",
  state as "--state FOLDER",
  condition as "--where SQL",
  key as "--key COLUMN",
  status as "--status FOLDER",
  resume_at as "--resume-at KEY"
}

// Whether the command line has nothing but these options, which it's known to have. The arguments
// are counted, since Options can't tell a default from the same value typed out. Each option is two
// arguments, or one if it's written as --name=value.
pub fn has_only(names: [Str]) -> Bool {
  arguments = Env.args()
  arguments.size == names.size + names.count(name => arguments.any(argument => argument == name))
}

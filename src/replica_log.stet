// What the operator is told about a replica. Nothing here decides whether work starts.
import ./database { Replicas }

// A lag that's too long and one that's unknown are one cause, so a replica that goes back and forth
// between them doesn't fill the log.
type Cause = lag | ahead | other_cluster

pub type ReplicaLog { name: Text, paused_for: Cause? = none, has_warned: Bool = false }

pub fn ReplicaLog.new(take name: Text) -> ReplicaLog { ReplicaLog { name } }

// Logs whatever is news in the replica's latest answer.
pub fn ReplicaLog.note(edit self, answer: Replicas.lag, is_lagging: Bool) {
  if answer is :unchecked(_) and not @has_warned {
    Log.line(
      "warning: replica {@name} couldn't be checked, as this user may not read its cluster id or the primary's"
    )
    @has_warned = true
  }

  (cause, why) = cause_of_pause(@name, answer)
  paused_for: Cause? = if is_lagging { cause } else { none }
  if paused_for == @paused_for { return }
  Log.line(if is_lagging { "pausing: {why}" } else { "replica {@name} has caught up" })
  @paused_for = paused_for
}

fn cause_of_pause(name: Str, answer: Replicas.lag) -> (Cause, LogLine) {
  match answer {
    :checked(:behind(lag)) | :unchecked(:behind(lag)) => (:lag, "replica {name} is {lag} behind")
    :checked(:ahead) | :unchecked(:ahead) => (:ahead, "replica {name} is ahead of the primary")
    :other_cluster => (:other_cluster, "replica {name} belongs to another cluster")
    :checked(:unknown) | :unchecked(:unknown) | :no_answer | :timed_out | :canceled | :malformed =>
      (:lag, "the lag of replica {name} is unknown")
  }
}

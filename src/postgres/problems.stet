// Tells the database's errors apart.
import error
import tasks
import ../attempts { Problem }

internal const permission_denied = "42501"
internal const recovery_in_progress = "55000"

// The database library doesn't pass on the server's own words, which may hold a row's data.
table meaning_of(sqlstate: Str) -> Str? {
  "22012" => "division by zero"
  "25006" => "the database is read-only"
  "42501" => "permission denied"
  "42601" => "syntax error"
  "42703" => "no such column"
  "42804" => "a value has the wrong type"
  "42883" => "no such function or operator"
  "42P01" => "no such table"
  else    => none
}

// The classes are cardinality violations, data exceptions, broken constraints, program limits and
// PL/pgSQL's errors.
fn is_about_data(sqlstate: Str) -> Bool {
  sqlstate.first_bytes(2) is "21" | "22" | "23" | "54" | "P0"
}

internal fn problem_of(e: error.Error) -> Problem {
  // The caller's own deadline is reported like an outage. The server's time limits are `:slow`.
  if tasks.is_canceled() or e.cause is :slow { return :timed_out }

  words = meaning_of(e.code) else e.operator_message()
  reason: Text = if e.code.is_empty() { words } else { "{words} (SQLSTATE {e.code})" }
  if e.retry_advice() is not :permanent { return :unavailable(reason) }
  if is_about_data(e.code) { :bad_data(reason) } else { :rejected(reason) }
}

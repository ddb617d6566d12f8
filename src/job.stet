// What the operator asked for, and which table that meant.
import json { Json }
import sql

// A checkpoint only means something for the job that it was saved by.
pub data Job is Json {
  database: Text,     // its host, port and name
  table: Text,        // a name, or schema.name
  key: Text,          // the name of a column
  assignments: Text,  // SQL, as after SET
  condition: Text?,   // SQL, as after WHERE
}

// The table that a job's names led to. The same names can lead to another, as by a search path or a
// table that's made again. A failover keeps both of these, and so does rewriting the table.
pub data TableId is Json { database: Text, oid: Int }
pub TableId is sql.Row

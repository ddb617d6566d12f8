// What the operator asked for.
import json { Json }

// A checkpoint only means something for the job that it was saved by.
pub data Job is Json {
  database: Text,     // its host, port and name
  table: Text,        // a name, or schema.name
  key: Text,          // the name of a column
  assignments: Text,  // SQL, as after SET
  condition: Text?,   // SQL, as after WHERE
}

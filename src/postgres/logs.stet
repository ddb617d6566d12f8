// Logs that leave out lines of the database library's that would mislead or never end.
import system
import ./problems { permission_denied }

// A log without the library's notice that statements run in UTC, which isn't true of the updates.
pub data WithoutUtcNotice {}

pub WithoutUtcNotice is Log {
  forward line, is_enabled
  fn record(self, record: system.LogRecord) {
    if not record.message.starts_with("the database's time zone isn't UTC") { Log.record(record) }
  }
}

// A log without the library's reports of a denial, which would come again with every question.
internal data WithoutDenials {}

pub WithoutDenials is Log {
  forward line, is_enabled
  fn record(self, record: system.LogRecord) {
    if not "{record}".contains(permission_denied) { Log.record(record) }
  }
}

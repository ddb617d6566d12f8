// The messages that more than one command can end with. Each function returns the exit code.
import cli
import io
import system
import ../checkpoints { Unusable }

internal fn report(exit_code: u8, message: Str) -> u8 {
  io.report(exit_code, "backfill: {system.unquoted_line(message)}")
}

internal fn report_misuse(message: LogLine) -> u8 { cli.report(cli.invalid("backfill", message)) }

internal fn report_unusable(folder: cli.File, why: Unusable) -> u8 {
  report(2, "can't use the state in {folder.text()}: {why}")
}

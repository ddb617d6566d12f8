// --status and --resume-at, the two commands that need only a state folder.
import cli
import io
import printf
import ../checkpoints { CantSave, Unusable }
import ../job { Job }
import ../progress { Place, WouldSkip }
import ./options { Options, has_only }
import ./reports { report, report_misuse, report_unusable }

pub fn show_status(folder: cli.File) -> u8 {
  claim never uses network
  claim never uses files except [files.read]

  if not has_only(["--status"]) {
    return report_misuse("--status takes no table and no other option")
  }

  print_or_report(folder, path => checkpoints.look_in(path))
}

pub fn move_job_back(options: Options, key: Int) -> u8 {
  claim never uses network
  claim never uses files except [checkpoints.resume_at]
  claim before checkpoints.resume_at(_, given) { given == key }

  // It succeeds just when it prints a place, and only prints one that has been saved.
  claim (result == 0) == (print_place called)
  claim before print_place(table, place) {
    last checkpoints.resume_at returned some((job, saved))
      and table == job.table
      and identical(place, saved)
  }

  claim if result == 2 { io.save never called }

  folder = options.state else return report_misuse("--resume-at needs --state")
  if not has_only(["--state", "--resume-at"]) {
    return report_misuse("--resume-at takes no table and no option but --state")
  }

  print_or_report(folder, path => checkpoints.resume_at(path, key)) catch failure {
    match failure {
      WouldSkip(e) => report(
        2,
        "--resume-at can't move the job past key {e.key}, which it hasn't finished. As it is, the next run covers key {key} too.",
      )
      CantSave(e) => report(1, "can't save the checkpoint: {e.reason}")
    }
  }
}

// Prints the place that `get_place` finds in the folder, or says why there's none.
fn print_or_report<E>(
  folder: cli.File,
  get_place: fn(Path) -> (Job, Place)? fails io.Error | Unusable | E,
) -> u8 {
  saved = get_place(folder.path()) catch failure {
    return match failure {
      io.Error(e) => report(2, "can't read the checkpoint: {e}")
      Unusable(why) => report_unusable(folder, why)
      else => fail failure
    }
  }

  (job, place) = saved else return report(2, "there's no checkpoint in {folder.text()}")
  print_place(job.table, place)
  0
}

fn print_place(table: Str, place: Place) {
  how_far = if place.checkpoint() is :complete { "complete" } else { place.reached.describe() }
  Console.print(printf.replace_control_chars("{table}: {how_far}"))
  for key in place.set_aside.keys().sorted() {
    Console.print(printf.replace_control_chars("key {key}: {place.set_aside[key]}"))
  }
}

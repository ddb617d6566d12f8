// Where a job's place is kept between runs.
import io
import json { Json }
import ./job { Job, TableId }
import ./progress { Checkpoint, Place }

pub port Checkpoints {
  save(place: Place) keeps within forever -> saved | failed(Text)
}

pub data CantSave { reason: Text }

// This is all one file, so that a kill can't leave the key reached without the list behind it.
data Saved {
  job: Job,
  checkpoint: Checkpoint,
  table_id: TableId? = none,  // Without this, the file is matched by its job alone.
  listed: Place? = none,      // With no key set aside, the checkpoint says it all.
}

Saved is Json { is_saved = true }

// A checkpoint reads back as it was written, whatever its key.
claim every saved: Saved { json.try_decode<Saved>(json.encode(saved)) == saved }

fn Saved.place(self) -> Place {
  @listed else Place { reached: if @checkpoint is :resume_at(key) { :key(key) } else { :end } }
}

fn Saved.is_consistent(self) -> Bool { @place().checkpoint() == @checkpoint }

fn Saved.of(job: Job, table_id: TableId?, place: Place) -> Saved {
  claim result.job == job and result.table_id == table_id
  claim result.is_consistent() and result.place() == place

  listed: Place? = if place.set_aside.is_empty() { none } else { place }
  Saved { job, checkpoint: place.checkpoint(), table_id, listed }
}

pub type Unusable = in_use | damaged(Text) | other_job(Job) | other_table

pub Unusable is Shown {
  fn text(self) -> Text {
    match self {
      :in_use => "another run is using it"
      :damaged(reason) => "its checkpoint is damaged: {reason}"
      :other_job(job) => "its checkpoint is for another job, {json.encode(job)}. Use another folder, or delete this one to start over."
      :other_table => "its checkpoint is for another job, on a different table of the same name. Use another folder, or delete this one to start over."
    }
  }
}

fn file_in(folder: Path) -> Path { "{folder}/checkpoint.json" }

// Returns none if the job has never run.
fn read_saved(file: Path) -> Saved? {
  contents = io.read(file) catch io.Error { reason: :missing, .. } { return none }
  saved = json.decode_strict<Saved>(contents) catch e { fail Unusable.damaged("{e}") }
  if not saved.is_consistent() {
    fail Unusable.damaged("it disagrees with the keys that are set aside")
  }

  saved
}

// What was last saved in a folder. It takes no lock, since a save replaces the whole file at once.
pub fn look_in(folder: Path) -> (Job, Place)? {
  saved = try read_saved(file_in(folder))
  (saved.job, saved.place())
}

// This creates nothing, so it fails if the folder is missing.
fn lock_folder(folder: Path) -> io.Lock {
  io.lock("{folder}/", wait: 0s) catch io.Error { reason: :busy, .. } { fail Unusable.in_use }
}

// Makes `key` the key reached of whichever job is in the folder, and returns what it saved. Returns
// none if the job has never run.
pub fn resume_at(folder: Path, key: Int) -> (Job, Place)? {
  // It takes the lock before it reads, so that it can't start from a place that a run has left.
  claim before read_saved(file) {
    lock_folder(folder) returned _ and identical(file, file_in(folder))
  }

  // It writes back the job and the table that it read, with a place that skips no key.
  claim before io.save(path, contents, is_durable) {
    is_durable
      and last read_saved(path) returned some(saved)
      and saved.place().resumed_at(key) returns place
      and json.spells(contents, Saved.of(saved.job, saved.table_id, place))
  }

  // It only returns that place, and only once it's safely on the disk.
  claim if succeeds and result is some((job, place)) {
    io.save returned _
      and last read_saved(_) returned some(saved)
      and saved.job == job
      and saved.place().resumed_at(key) returns resumed
      and identical(resumed, place)
  }

  // A refusal leaves the disk as it was.
  claim if io.save called { fails CantSave or (succeeds and result is not none) }
  claim never uses files except [files.read, lock_folder, io.save]

  _lock = lock_folder(folder) catch io.Error { reason: :missing, .. } { return none }
  file = file_in(folder)
  saved = try read_saved(file)
  place = saved.place().resumed_at(key)
  io.save(file, json.encode(Saved.of(saved.job, saved.table_id, place))) catch e {
    fail CantSave { reason: "{e}" }
  }

  (saved.job, place)
}

// A job's state folder, which no other run can open while this value lasts.
pub type StateFolder { file: Path, job: Job, table_id: TableId, lock: io.Lock }

pub fn StateFolder.open(folder: Path, take job: Job, take table_id: TableId) -> StateFolder {
  claim if succeeds { result.job == old job and result.table_id == old table_id }

  io.make_folders(folder)
  StateFolder { file: file_in(folder), job, table_id, lock: lock_folder(folder) }
}

spec fn Saved.belongs_in(self, folder: StateFolder) -> Bool {
  @job == folder.job and (@table_id is none or @table_id == folder.table_id)
}

// Returns none if the job has never run.
pub fn StateFolder.load(self) -> Place? {
  // It only returns what the file says, and only if that's about this job and this table.
  claim before io.read(path, _) { identical(path, @file) }
  claim if succeeds and result is some(place) {
    any io.read(_, _) returned contents {
      json.decode_strict<Saved>(contents) returns saved
        and saved.belongs_in(self)
        and saved.place() == place
    }
  }

  // What `save` wrote is always read back, or else refused as another job's.
  claim every io.read(_, _) returned contents {
    every saved: Saved {
      if json.spells(contents, saved) {
        if saved.belongs_in(self) and saved.is_consistent() {
          succeeds and result == saved.place()
        } else {
          fails Unusable
        }
      }
    }
  }

  saved = try read_saved(@file)
  if saved.job != @job { fail Unusable.other_job(saved.job) }
  if saved.table_id is some(id) and id != @table_id { fail Unusable.other_table }
  saved.place()
}

fn StateFolder.contents_for(self, place: Place) -> Saved {
  // It's one that `load` accepts, and it has this very place.
  claim result.job == @job and result.table_id == @table_id
  claim result.is_consistent() and result.place() == place

  Saved.of(@job, @table_id, place)
}

pub StateFolder is Checkpoints {
  fn save(self, place: Place) -> Checkpoints.save {
    // It writes this job, table and place, and only says so once they're safely on the disk.
    claim before io.save(path, contents, is_durable) {
      identical(path, @file) and is_durable and json.spells(contents, @contents_for(place))
    }

    claim if result is :saved { io.save returned _ }

    io.save(@file, json.encode(@contents_for(place))) catch e { return :failed("{e}") }
    :saved
  }
}

// The drop folder, and the places that a file moves through. A power failure can leave a file in
// two of them, but never in none.
import file_watch
import io
import tasks
import time
import ./formats { Kind, Malformed }

// A file is moved to `working` before it's read, so that the next one of its name can't replace it
// while it's being taken in.
pub type Stage = working | done | rejected

// Most disks allow a name 255 bytes, and the time takes some of them.
const max_name_bytes = 200

pub type DropFolder { top: Path }

pub fn DropFolder.create(top: Path) -> DropFolder {
  io.make_folders(top)
  DropFolder { top }
}

pub fn DropFolder.make_subfolders(self) {
  top = io.Folder.open_to_edit(@top)
  for kind in Kind.all {
    top.make_folders(kind.name)
    for stage in Stage.all { top.make_folders("{stage.name}/{kind.name}") }
  }
}

// Whether a folder in done/ or rejected/ has been taken away, though the drop folder hasn't.
pub fn DropFolder.has_been_cleared(self) -> Bool {
  io.exists(@top)
    and Kind.all.any(kind => not (io.exists(@of(:done, kind)) and io.exists(@of(:rejected, kind))))
}

pub fn DropFolder.watch(self) -> file_watch.TreeWatch {
  file_watch.watch_tree(@top, ["/done", "/working"])
}

pub fn DropFolder.ledger(self) -> Path { "{@top}/ledger" }
pub fn DropFolder.worklist(self) -> Path { "{@top}/worklist.csv" }
pub fn DropFolder.lock(self) -> Path { "{@top}/.lock" }
fn DropFolder.inbox(self, kind: Kind) -> Path { "{@top}/{kind.name}" }
fn DropFolder.of(self, stage: Stage, kind: Kind) -> Path { "{@top}/{stage.name}/{kind.name}" }

// Programs often give a file such a name until it's complete.
fn is_temporary(name: Str) -> Bool {
  name.starts_with(".") or ["~", ".tmp", ".part", ".filepart"].any(end => name.ends_with(end))
}

fn visible_entries(path: Path) -> List<io.Entry> {
  io.list(path).filter(entry => not is_temporary(entry.name))
}

// The names are in the order that the files were collected.
pub fn DropFolder.list(self, stage: Stage, kind: Kind) -> List<Text> {
  names = io.list_names(@of(stage, kind)) catch io.Error { reason: :missing, .. } {
    return []  // The clerk has cleared it away.
  }

  names.filter(name => not name.starts_with("."))
}

// This changes whenever a rejected file is edited or taken away.
pub fn DropFolder.rejected_entries(self) -> List<io.Entry> {
  Kind.all.flat_map(kind => io.list(@of(:rejected, kind)))
}

// Moves each file that's complete from the inbox to `working`, and returns the names of the rest. A
// file counts as complete if it hasn't changed for `settle`, and nobody has it open for writing.
pub fn DropFolder.collect(self, kind: Kind, settle: Duration) -> List<Text> {
  before = Map.of(visible_entries(@inbox(kind)), entry => (entry.name, entry.stat))
  if before.is_empty() { return [] }
  _ = tasks.sleep(settle)

  stamp = time.format(Clock.now()).first_bytes(19).replace(":", "").replace("-", "") + "Z"
  var waiting = List<Text>()
  for entry in visible_entries(@inbox(kind)) {
    is_settled = before.get(entry.name) == entry.stat
    if not (is_settled and @try_to_collect(kind, entry.name, stamp)) { waiting.push(entry.name) }
  }

  waiting
}

// Puts the time before the name, since a sender may use the same name every day.
fn DropFolder.try_to_collect(self, kind: Kind, name: Str, stamp: Str) -> Bool {
  inbox = io.Folder.open_to_edit(@inbox(kind))
  if inbox.is_open_for_writing(name) == true { return false }

  stamped = "{stamp}-{name.first_bytes(max_name_bytes)}"
  for stage in Stage.all {
    if io.Folder.open_to_read(@of(stage, kind)).exists(stamped) { return false }
  }

  working = io.Folder.open_to_edit(@of(:working, kind))
  inbox.rename_new(name, stamped, into: working) catch io.Error { reason: :missing, .. } {
    return false  // Its sender has taken it back.
  }

  true
}

// Fails with Malformed if the fault is the file's, and with io.Error if it's the disk's.
pub fn DropFolder.read(self, stage: Stage, kind: Kind, name: Str) -> List<u8> {
  folder = io.Folder.open_to_read(@of(stage, kind))
  stat = folder.stat(name) else fail folder.error(name, :missing)
  if stat.kind is not :file { fail Malformed { problem: "it isn't a plain file" } }
  folder.read(name) catch io.Error { reason: :denied, .. } {
    fail Malformed { problem: "the matcher has no permission to read it" }
  }
}

pub fn DropFolder.put_away(self, kind: Kind, name: Str, stage: Stage) {
  // A file only loses its old name once the new one is sure to last.
  claim before io.Folder.remove(_, _, _) { io.Folder.sync returned _ }

  target = io.Folder.open_to_edit(@of(stage, kind))
  working = io.Folder.open_to_edit(@of(:working, kind))
  working.rename_new(name, name, into: target) catch io.Error { reason: :exists, .. } {
    // No two files are collected under one name, so this is a move that a power failure left half
    // done.
    target.sync()
    working.remove(name)
  }
}

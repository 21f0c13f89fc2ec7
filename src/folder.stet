// The drop folder, and the places that a file moves through. A power failure can leave a file in
// two of them, but never in none.
import crc
import file_details
import file_watch
import io
import ./formats { Kind, Malformed }
import ./order { Collected }
import ./stamps { Stamp }

// A file is moved to `working` before it's read, so that the next one of its name can't replace it
// while it's being taken in.
pub type Stage = working | done | rejected

// The files that the matcher writes. The tally says how many files the ledger has taken in.
pub table OwnFile | path: Str {
  ledger          | "ledger"
  tally           | "tally"
  worklist        | "worklist.csv"
  decided         | "decided.csv"
}

// Everything is read and written through `top`, since `path` may come to lead to another folder.
pub type DropFolder { path: Path, top: io.Folder }

pub fn DropFolder.create(path: Path) -> DropFolder {
  DropFolder { path, top: io.Folder.open_or_create(path) }
}

// Whether its path still leads to it.
pub fn DropFolder.is_in_place(self) -> Bool {
  io.stat(@path) is some(there) and @top.stat() is some(here) and there.is_same_file(here)
}

pub fn DropFolder.make_subfolders(self) {
  for kind in Kind.all { @top.make_folders(place(:working, kind)) }
  for path in clerks_folders() { @top.make_folders(path) }
}

// Whether one of the clerk's folders has been taken away. If working/ has gone too, it may be the
// drop folder itself that was removed, and then nothing can be made in it.
pub fn DropFolder.has_been_cleared(self) -> Bool {
  @top.exists(Stage.working.name) and clerks_folders().any(path => not @top.exists(path))
}

pub fn DropFolder.watch(self) -> file_watch.TreeWatch {
  file_watch.watch_tree(@path, ["/done", "/working"])
}

// Keeps other matchers out until the result is dropped. Fails with :busy if one is here already.
// It takes two locks, since a file can be removed, and other machines may not see a folder's.
pub fn DropFolder.lock(self) -> (io.Lock, io.File) {
  on_folder = @top.lock(0s)
  file = @top.open_to_write(".lock", mode: 0o600, durable: false)
  file.lock(0s)
  (on_folder, file)
}

// The CRC-32 of the worklist's bytes, since a change may keep its size and its time. Returns none
// if there's no file there that the matcher can read.
pub fn DropFolder.worklist_checksum(self) -> u32? {
  file = @top.open(OwnFile.worklist.path) catch failure {
    if failure.reason is :missing | :denied | :link | :not_file | :is_folder { return none }
    fail failure
  }

  var sum: u32 = 0
  file.read_with(chunk => { sum = crc.crc32(sum, chunk) }) catch io.Error { reason: :busy, .. } {
    // It's being cut short, which the sum so far will show.
  }

  sum
}

// Whether something has its name that isn't a plain file which its owner may read and write.
pub fn DropFolder.is_unusable(self, file: OwnFile) -> Bool {
  found = file_details.metadata_in(@top, file.path) else return false
  found.kind is not :file or (found.mode & 0o600) != 0o600
}

// Whatever has been done to a sheet, it mustn't hold up the matching. A save keeps a file's
// permissions, so we only remove one that's unusable or that we can't save over.
pub fn DropFolder.save_sheet(self, sheet: OwnFile, contents: [u8]) {
  proved require sheet is :worklist | :decided

  if @is_unusable(sheet) { @top.remove(sheet.path) }
  @save(sheet, contents) catch failure {
    if failure.reason is not (:denied | :link | :not_file | :is_folder) { fail failure }
    @top.remove(sheet.path)
    @save(sheet, contents)
  }
}

// Returns none if it's missing.
pub fn DropFolder.load(self, file: OwnFile) -> List<u8>? {
  @top.read(file.path) catch io.Error { reason: :missing, .. } { return none }
}

pub fn DropFolder.save(self, file: OwnFile, contents: [u8]) {
  claim if succeeds { io.Folder.save returned _ }
  claim before io.Folder.save(_, path, saved, _, durable) {
    path == file.path and saved == contents and durable
  }

  @top.save(file.path, contents)
}

fn place(stage: Stage, kind: Kind) -> Text { "{stage.name}/{kind.name}" }

fn clerks_folders() -> List<Text> {
  Kind.all.flat_map(kind => [copy kind.name, place(:done, kind), place(:rejected, kind)])
}

// Programs often give a file such a name until it's complete.
fn is_temporary(name: Str) -> Bool {
  name.starts_with(".") or ["~", ".tmp", ".part", ".filepart"].any(end => name.ends_with(end))
}

pub fn DropFolder.arrivals(self, kind: Kind) -> List<io.Entry> {
  @top.list(kind.name).filter(entry => not is_temporary(entry.name))
}

// The names are sorted.
pub fn DropFolder.list(self, stage: Stage, kind: Kind) -> List<Text> {
  names = @top.list_names(place(stage, kind)) catch io.Error { reason: :missing, .. } {
    return []  // The clerk has cleared it away.
  }

  names.filter(name => not name.starts_with("."))
}

// The files in `working`, in the order that they go in.
pub fn DropFolder.collected(self) -> List<Collected> {
  files = Kind.all.flat_map(kind => @list(:working, kind).map(name => Collected { kind, name }))
  order.sorted(files)
}

// This changes whenever a rejected file is edited or taken away.
pub fn DropFolder.rejected_entries(self) -> List<io.Entry> {
  Kind.all.flat_map(kind => @top.list(place(:rejected, kind)))
}

// The names that are left in an inbox: files that are still being written, and folders that the
// matcher may not move.
pub data Leftovers { waiting: List<Text> = [], stuck: List<Text> = [] }

type Attempt = collected | waiting | stuck

// Moves each file that's complete from the inbox to `working`. A file counts as complete if it
// hasn't changed since `earlier` was listed, and nobody has it open for writing.
pub fn DropFolder.collect_unchanged(self, kind: Kind, earlier: [io.Entry]) -> Leftovers {
  var left = Leftovers {}
  if earlier.is_empty() { return left }
  before = Map.of(earlier, entry => (entry.name, entry.stat))

  var stamp = order.next_stamp(kind, Stamp.at(Clock.now()), @latest_stamps())
  for entry in @arrivals(kind) {
    is_settled = before.get(entry.name) == entry.stat
    attempt: Attempt = if is_settled { @try_to_collect(kind, entry, edit stamp) } else { :waiting }
    match attempt {
      :collected => {}
      :waiting => left.waiting.push(entry.name)
      :stuck => left.stuck.push(entry.name)
    }
  }

  left
}

fn DropFolder.try_to_collect(self, kind: Kind, entry: io.Entry, edit stamp: Stamp) -> Attempt {
  inbox = @top.subfolder(kind.name)
  if inbox.is_open_for_writing(entry.name) == true { return :waiting }

  while @is_name_used(kind, stamp.before(entry.name)) { stamp = stamp.next() }
  stamped = stamp.before(entry.name)
  working = @top.subfolder(place(:working, kind))
  inbox.rename_new(entry.name, stamped, into: working) catch failure {
    if failure.reason is :missing { return :waiting }  // Its sender has taken it back.

    // Unlike a file, a folder can only be moved by someone who may write in it.
    if failure.reason is :denied and entry.stat.kind is :folder { return :stuck }
    fail failure
  }

  :collected
}

fn DropFolder.is_name_used(self, kind: Kind, name: Str) -> Bool {
  Stage.all.any(stage => @top.subfolder(place(stage, kind)).exists(name))
}

// The highest stamp of each kind that has any files. Those that are done count too, since a lost
// ledger is recovered by taking them in again.
fn DropFolder.latest_stamps(self) -> List<(Kind, Stamp)> {
  Kind.all.filter_map(kind => {
    names = @list(:working, kind) + @list(:done, kind)
    (kind, try names.map(Stamp.on).max())
  })
}

// Fails with Malformed if the fault is the file's, and with io.Error if it's the disk's.
pub fn DropFolder.read(self, stage: Stage, kind: Kind, name: Str) -> List<u8> {
  folder = @top.subfolder(place(stage, kind))
  stat = folder.stat(name) else fail folder.error(name, :missing)
  if stat.kind is not :file { fail Malformed { problem: "it isn't a plain file" } }
  folder.read(name) catch io.Error { reason: :denied, .. } {
    fail Malformed { problem: "the matcher has no permission to read it" }
  }
}

pub fn DropFolder.put_away(self, kind: Kind, name: Str, stage: Stage) {
  // A file only loses its old name once the new one is sure to last.
  claim before io.Folder.remove(_, _, _) { io.Folder.sync returned _ }

  target = @top.subfolder(place(stage, kind))
  working = @top.subfolder(place(:working, kind))
  working.rename_new(name, name, into: target) catch io.Error { reason: :exists, .. } {
    // No two files are collected under one name, so this is a move that a power failure left half
    // done.
    target.sync()
    working.remove(name)
  }
}

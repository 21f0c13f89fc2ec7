// Runs the matcher in rounds. Each one collects files, takes them in, saves the books, puts the
// files away and writes the worklist. A round that's cut short is finished by the next.
import cores
import error
import io
import logging
import tasks
import ./folder { DropFolder, Stage }
import ./formats { Kind, Malformed }
import ./intake { Books, Desk }
import ./worklist { Row }

// A watch doesn't see what another machine writes to a shared disk, so we also look this often.
const poll_interval = 30s

pub type Matcher {
  folder: DropFolder,
  settle: Duration,
  // The files that the last round left, because they were still being written.
  waiting: Set<Text> = Set(),
  // What rejected/ had when the worklist was last written, or none before the first time.
  rejected: List<io.Entry>? = none,
}

// A file that has been read, and where it's to go.
data Handled { kind: Kind, name: Text, stage: Stage }

pub fn Matcher.new(folder: DropFolder, settle: Duration) -> Matcher { Matcher { folder, settle } }

pub fn load_books(folder: DropFolder) -> Books {
  saved = io.read(folder.ledger()) catch io.Error { reason: :missing, .. } {
    // Starting afresh would drop the held returns, and forget the retries that have been made.
    if Kind.all.any(kind => not folder.list(:done, kind).is_empty()) {
      fail error.other("the ledger is missing, but done/ has files that were taken into it")
    }

    return Books.new()
  }

  books = Books.decode(saved) else fail error.other("the ledger is damaged")
  if not intake.has_checksum(saved) {
    io.save(folder.ledger(), books.encode())
    logging.warn("added a checksum to a ledger that had none", [])
  }

  books
}

// Runs a round whenever the folder changes. There's nothing to do at a signal, since it's safe to
// stop at any point.
pub fn Matcher.watch(edit self) {
  // The watch begins before the first round, so that no file can arrive unseen between the two.
  var watcher = @folder.watch()
  while not tasks.is_canceled() {
    @run_round()
    if not @waiting.is_empty() { continue }  // The next round begins by waiting for them.

    changes = tasks.limit_waits(poll_interval, () => watcher.next()) else continue
    if changes.any(change => change.kind is :watch_ended) {
      fail error.other("the drop folder has been moved or removed")
    }
  }
}

pub fn Matcher.run_round(edit self) {
  @folder.make_subfolders()  // The clerk may have cleared one away.
  @collect()

  // Each stream takes its own files in order, so the outcome doesn't depend on which is faster.
  streams = cores.map(Kind.all, kind => {
    @folder.list(:working, kind).map(name => take_in(@folder, kind, name))
  })

  handled = streams.flat_map(files => files)
  if not handled.is_empty() { @commit(handled) }

  rejected = @folder.rejected_entries()
  if not handled.is_empty() or @rejected != rejected or not io.exists(@folder.worklist()) {
    @write_worklist()
    @rejected = rejected
  }
}

fn Matcher.collect(edit self) {
  left = tasks.map(Kind.all, kind => {
    @folder.collect(kind, @settle).map(name => "{kind.name}/{name}")
  })

  waiting = Set.of(left.flat_map(names => names))
  for name in waiting.difference(@waiting) {
    logging.info("left a file that's still being written", [("file", "{name}")])
  }

  @waiting = waiting
}

fn take_in(folder: DropFolder, kind: Kind, name: Str) -> Handled {
  delivery = formats.parse(kind, name, folder.read(:working, kind, name)) catch Malformed(e) {
    logging.warn("rejected a file", [("file", "{name}"), ("problem", "{e.problem}")])
    return Handled { kind, name, stage: :rejected }
  }

  _ = intake.ingest(delivery)
  Handled { kind, name, stage: :done }
}

// If this is cut short after the save, the next round knows the files by their fingerprints.
fn Matcher.commit(self, files: [Handled]) {
  claim before DropFolder.put_away(_, _, _, _) { io.save returned _ }

  io.save(@folder.ledger(), Desk.encode())
  for file in files { @folder.put_away(file.kind, file.name, file.stage) }
}

fn Matcher.write_worklist(self) {
  rejected = Kind.all.flat_map(kind => {
    @folder.list(:rejected, kind).filter_map(name => @rejected_row(kind, name))
  })

  io.save(@folder.worklist(), worklist.to_csv(rejected + Desk.rows()))
}

// A rejected file may have returns in it, so it's listed until the clerk takes it away. It's read
// again each time, which tells the clerk whether a correction has worked.
fn Matcher.rejected_row(self, kind: Kind, name: Str) -> Row? {
  note = {
    _ = formats.parse(kind, name, @folder.read(:rejected, kind, name))
    "it can be read now, so move it back to {kind.name}/"
  } catch e {
    match e {
      Malformed(malformed) => malformed.problem
      io.Error(failure) if failure.reason is :missing => return none
      io.Error(failure) => "{failure}"  // The clerk may be in the middle of saving it.
    }
  }

  Row { status: :rejected_file, note, file: "rejected/{kind.name}/{name}" }
}

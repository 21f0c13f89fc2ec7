// Runs the matcher in rounds. Each one collects files, takes them in, saves the books, puts the
// files away and writes the worklist. A round that's cut short is finished by the next.
import bytes
import cores
import error
import io
import logging
import tasks
import ./folder { DropFolder, Stage }
import ./formats { Kind, Malformed }
import ./intake { Books, Desk }
import ./worklist { Row }

pub type Matcher { folder: DropFolder, settle: Duration }

// A file that has been read, and where it's to go.
data Handled { kind: Kind, name: Text, stage: Stage }

pub fn Matcher.new(folder: DropFolder, settle: Duration) -> Matcher { Matcher { folder, settle } }

pub fn load_books(folder: DropFolder) -> Books {
  saved = io.read(folder.ledger()) catch io.Error { reason: :missing, .. } {
    // Starting afresh would drop the held returns, and forget the retries that have been made.
    if Kind.all.any(kind => not folder.list(:done, kind).is_empty()) {
      fail error.other("the ledger is missing, but done/ has files that were taken into it")
    }

    return Books.new()
  }

  bytes.try_decode<Books>(saved) else fail error.other("the ledger is damaged")
}

// Takes in the files that are complete, and returns the names of those that aren't.
pub fn Matcher.run_round(self) -> List<Text> {
  waiting = tasks.map(Kind.all, kind => @folder.collect(kind, @settle))

  // Each stream takes its own files in order, so the outcome doesn't depend on which is faster.
  handled = cores.map(Kind.all, kind => {
    @folder.list(:working, kind).map(name => take_in(@folder, kind, name))
  })

  @commit(handled.flat_map(files => files))
  @write_worklist()
  waiting.flat_map(names => names)
}

fn take_in(folder: DropFolder, kind: Kind, name: Str) -> Handled {
  delivery = formats.parse(kind, name, folder.read(:working, kind, name)) catch Malformed(e) {
    logging.warn("rejected a file", [("file", "{name}"), ("problem", "{e.problem}")])
    return Handled { kind, name, stage: :rejected }
  }

  _ = intake.ingest(delivery)
  Handled { kind, name, stage: :done }
}

// If this is cut short after the save, the next round knows the files by their fingerprints.
fn Matcher.commit(self, files: [Handled]) {
  claim before DropFolder.put_away(_, _, _, _) { io.save returned _ }

  if files.is_empty() { return }
  io.save(@folder.ledger(), Desk.encode())
  for file in files { @folder.put_away(file.kind, file.name, file.stage) }
}

fn Matcher.write_worklist(self) {
  rejected = Kind.all.flat_map(kind => {
    @folder.list(:rejected, kind).filter_map(name => @rejected_row(kind, name))
  })

  io.save(@folder.worklist(), worklist.to_csv(rejected + Desk.rows()))
}

// A rejected file may have returns in it, so it's listed until the clerk takes it away. It's read
// again each time, which tells the clerk whether a correction has worked.
fn Matcher.rejected_row(self, kind: Kind, name: Str) -> Row? {
  note = {
    _ = formats.parse(kind, name, @folder.read(:rejected, kind, name))
    "it can be read now, so move it back to {kind.name}/"
  } catch e {
    match e {
      Malformed(malformed) => malformed.problem
      io.Error(failure) if failure.reason is :missing => return none
      io.Error(failure) => "{failure}"  // The clerk may be in the middle of saving it.
    }
  }

  Row { status: :rejected_file, note, file: "rejected/{kind.name}/{name}" }
}

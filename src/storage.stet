// Loads the books from the drop folder's ledger, and saves them there. The tally counts the files
// that the ledger should have, so it shows when that's missing or out of date.
import error
import logging
import ./folder { DropFolder, Stage }
import ./formats { Kind }
import ./intake { Books, Desk }

// A file that has been read, and where it's to go.
pub data Handled { kind: Kind, name: Text, stage: Stage }

// Fails if the ledger lacks files that were taken in. Carrying on would drop their held returns,
// and forget the retries that have been made.
pub fn load_books(folder: DropFolder) -> Books {
  tally = load_tally(folder)
  saved = folder.load(:ledger) else {
    // A folder from before there were tallies has only done/ to go by.
    if tally > 0 or Kind.all.any(kind => not folder.list(:done, kind).is_empty()) {
      fail error.other("the ledger is missing, but files were taken into it")
    }

    return Books.new()
  }

  books = Books.decode(saved) else fail error.other("the ledger is damaged")
  count = books.file_count()
  if count < tally {
    fail error.other("the ledger is out of date: it has {count} of the {tally} files taken in")
  }

  if not intake.has_checksum(saved) {
    folder.save(:ledger, books.encode())
    logging.warn("added a checksum to a ledger that had none", [])
  }

  if count > tally { folder.save(:tally, "{count}\n") }
  books
}

fn load_tally(folder: DropFolder) -> Int {
  saved = folder.load(:tally) else return 0
  saved.trim().parse_digits(10) else fail error.other("the tally is damaged")
}

// Saves the books, and then puts away the files that went into them. If this is cut short after the
// save, the next round knows the files by their fingerprints.
pub fn commit(folder: DropFolder, files: [Handled]) {
  claim before DropFolder.put_away(_, _, _, _) {
    DropFolder.save(file: :ledger) returned _ and DropFolder.save(file: :tally) returned _
  }

  claim before DropFolder.save(_, file, contents) {
    if file is :ledger {
      last Desk.encode returned books and contents == books
    } else {
      DropFolder.save(file: :ledger) returned _  // So the tally is never ahead of the ledger.
    }
  }

  folder.save(:ledger, Desk.encode())
  folder.save(:tally, "{Desk.file_count()}\n")
  for file in files { folder.put_away(file.kind, file.name, file.stage) }
}

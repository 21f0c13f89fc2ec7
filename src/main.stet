// matcher FOLDER [--once] [--settle DURATION]
import cli
import error
import io
import ./folder { DropFolder }
import ./intake { Desk }
import ./matcher { Matcher }
import ./sheets { Sheets }
import ./storage
import ./watching

// The claims on these functions say what's saved and when a file is put away, so nothing else may
// do either.
claim never uses files except [
  files.read,
  DropFolder.create,
  DropFolder.lock,
  DropFolder.make_subfolders,
  DropFolder.collect_unchanged,
  storage.load_books,
  storage.commit,
  Sheets.write_both,
]

// Matches the files in FOLDER/returns to those in FOLDER/batches, and writes FOLDER/worklist.csv.
// Carries out the files in FOLDER/decisions, and lists their rows in FOLDER/decided.csv.
data Options {
  folder: cli.File,     // the drop folder, which is made if it's missing
  once: Bool,           // take in the files that are there now, and exit
  settle: Settle = 1s,  // how long a file has to stay unchanged before it's read
}

Options is cli.Cli { folder as "FOLDER", settle as "--settle DURATION" }

type Settle = Duration where it > 0s, "must be more than zero"

fn run(options: Options) {
  folder = DropFolder.create(options.folder.path())
  _lock = folder.lock() catch io.Error { reason: :busy, .. } {
    fail error.other("another matcher is using this folder")
  }

  with Desk = storage.load_books(folder) {
    var running = Matcher.new(folder, options.settle)
    if options.once { running.run_round() } else { watching.watch(edit running) }
  }
}

fn main() -> u8 {
  options = cli.read<Options>("matcher") catch e { return cli.report(e) }
  run(options) catch e { return io.report(1, "matcher: {e}") }
  0
}

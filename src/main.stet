// matcher FOLDER [--settle DURATION]
import cli
import error
import io
import logging
import ./folder { DropFolder }
import ./intake { Desk }
import ./matcher { Matcher }

// Matches the files in FOLDER/returns to those in FOLDER/batches, and writes FOLDER/worklist.csv.
data Options {
  folder: cli.File,     // the drop folder, which is made if it's missing
  settle: Settle = 1s,  // how long a file has to stay unchanged before it's read
}

Options is cli.Cli { folder as "FOLDER", settle as "--settle DURATION" }

type Settle = Duration where it > 0s, "must be more than zero"

fn run(options: Options) {
  folder = DropFolder.create(options.folder.path())
  _lock = io.lock(folder.lock(), 0s) catch io.Error { reason: :busy, .. } {
    fail error.other("another matcher is using this folder")
  }

  with Desk = matcher.load_books(folder) {
    for name in Matcher.new(folder, options.settle).run_round() {
      logging.warn("left a file that's still being written", [("file", "{name}")])
    }
  }
}

fn main() -> u8 {
  options = cli.read<Options>("matcher") catch e { return cli.report(e) }
  run(options) catch e { return io.report(1, "matcher: {e}") }
  0
}

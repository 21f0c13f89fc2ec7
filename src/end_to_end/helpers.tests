// What the tests in this folder share. They run the real main on a simulated machine.
import csv
import file_details
import io
import system
import server/scenarios { CommandResult, read_file, read_file_bytes, run_command, write_file }
import ../formats { Kind }
import ../main { with_empty_disk }

// The files that most scenes start with.

pub const monday = "trace,amount,payment\n1,10.00,rent\n2,20.00,gas\n3,30.00,power\n"
pub const bounces = "trace,amount,reason\n1,10.00,R01\n2,20.00,R02\n4,10.00,R01\n"
pub const retry = "trace,amount,payment\n4,10.00,rent\n"

// What the worklist has after `monday` and `bounces`, and then after `retry` too.
pub const before_retry: List<Text> = ["re_present rent 1 2", "unmatched 4", "final_failure gas 2 0"]
pub const after_retry: List<Text> = ["re_present rent 4 1", "final_failure gas 2 0"]

// Decisions on each of the lines in `before_retry`.
pub const rulings: List<Text> = [
  "re_present,rent,1,10.00,R01,2,retried",
  "unmatched,,4,10.00,R01,,close",
  "final_failure,gas,2,20.00,R02,0,close",
]

// Runs a scene on a machine that starts with `monday` and `bounces` in the drop folder.
pub fn with_files(scene: fn()) {
  with_empty_disk(() => {
    write_file("drop/batches/monday.csv", monday)
    write_file("drop/returns/bank.csv", bounces)
    scene()
  })
}

// Sending files.

// The headings of the cells that name a line of the worklist.
pub const named = "status,payment,trace,amount,reason,retries_left"

pub table Layout      | inbox: Kind | header: Text {
  batch               | :batches    | "trace,amount,payment"
  returns             | :returns    | "trace,amount,reason"
  decisions           | :decisions  | "{named},decision"
  commented_decisions | :decisions  | "{named},decision,comment"
}

// Puts a file with these rows in its inbox.
pub fn send(layout: Layout, name: Str, rows: List<Text>, folder: Str = "drop") {
  lines = [layout.header] + rows
  write_file("{folder}/{layout.inbox.name}/{name}", lines.join("\n") + "\n")
}

// A file that's sent to more than one drop folder, so that they can be compared.
pub data Sample { layout: Layout, name: Text, rows: List<Text> }

// Writes a file as another program would, so that the watch reports it.
pub fn deliver(path: Path, contents: Str) { on_host(() => io.save(path, contents)) }

// Writes a file as another machine would on a shared disk, so that the watch doesn't report it.
pub fn deliver_unreported(path: Str, contents: Str) {
  scenarios.main_host().edit_disk(disk => { disk.files[path] = copy contents.bytes })
}

// Running the matcher.

// Runs one round. With no `settle`, the matcher uses its own default.
pub fn run_once(folder: Str = "drop", settle: Duration? = none) -> CommandResult {
  option = if settle is some(time) { " --settle {time}" } else { "" }
  run_command("{folder} --once{option}")
}

// What a run logged. It has to have succeeded, and printed nothing else.
pub fn log_of(result: CommandResult) -> Text {
  expect result.exit_code == 0 and result.stdout == ""
  result.stderr
}

// Reading the two sheets.

pub fn cells_of(path: Str) -> List<List<Text>> {
  text = read_file(path) else return []
  rows = csv.rows(text, ',') catch e { panic("{path} isn't CSV: {e}") }
  copy rows[1..]
}

// The worklist's cells, without its header.
pub fn sheet() -> List<List<Text>> { cells_of("drop/worklist.csv") }

// The status, payment, trace number and allowance on each line of the worklist.
pub fn work() -> List<Text> {
  sheet().map(row => [row[0], row[1], row[2], row[5]].filter(cell => cell != "").join(" "))
}

// Each payment's line as `work` gives it, with the counts in its note.
pub fn counted_work() -> List<Text> {
  sheet().map(row => {
    counts = row[6].find('(') else panic("the note has counts")
    "{row[..3].join(" ")} {row[5]} {row[6][counts..]}"
  })
}

pub fn outcomes() -> List<Text> { cells_of("drop/decided.csv").map(cells => cells[8]) }

// The lines of the worklist and of decided.csv, without the times in their files' names.
pub fn shown(folder: Str) -> List<Text> {
  (cells_of("{folder}/worklist.csv") + cells_of("{folder}/decided.csv")).map(cells => {
    file = cells.size - 1
    "{cells[..file].join(",")},{cells[file].cut_last('-').1 else ""}"
  })
}

// Looking at the disk, and meddling with it.

// Runs `action` as another program on the matcher's machine would.
pub fn on_host<R>(action: fn() -> R) -> R { scenarios.main_host().run_function(action) }

pub fn names_in(folder: Path) -> List<Text> { on_host(() => io.list_names(folder)) }

// The name of everything in a folder, and each file's bytes.
pub fn snapshot(path: Path) -> List<(Text, List<u8>)> {
  on_host(() => {
    folder = io.Folder.open_to_read(path)
    folder.walk("", _ => true).map(entry => {
      (entry.name, if entry.stat.kind is :file { folder.read(entry.name) } else { [] })
    })
  })
}

pub fn saved_ledger() -> List<u8> {
  read_file_bytes("drop/ledger") else panic("it has been saved")
}

// Changes the closed account's code to one that allows retries, and expects that to be noticed.
pub fn expect_changed_code_is_refused() {
  damaged = saved_ledger().replace("R02", "R01")
  write_file("drop/ledger", damaged)
  listed = work()
  expect run_once() == CommandResult { exit_code: 1, stderr: "matcher: the ledger is damaged\n" }
  expect work() == listed and saved_ledger() == damaged
}

// What someone else may leave at a path that the matcher uses.
pub type Oddity =
  | nothing
  | text(Text, mode: Int)
  | same_size_and_time(Text)  // It's written in place, and the file's time is put back.
  | unreported(Text)
  | emptied
  | permissions(mode: Int)  // The bytes stay as they are.
  | folder(mode: Int)
  | pipe(mode: Int)
  | link(target: Text)

// One of each kind of thing that a disk can have.
pub fn each_kind_of_file(mode: Int) -> Oddity {
  each<Oddity>(:text("nonsense", mode), :folder(mode), :pipe(mode), :link("nowhere"))
}

pub fn spoil(name: Str, oddity: Oddity) {
  if oddity is :unreported(contents) { return deliver_unreported(name, contents) }
  path = system.any_path(name)
  on_host(() => {
    if oddity is :nothing | :folder(_) | :pipe(_) | :link(_) { io.remove(path) }
    match oddity {
      :nothing | :unreported(_) | :permissions(_) => {}
      :text(contents, _) => io.save(path, contents)
      :same_size_and_time(contents) => {
        written = (io.stat(path) else panic("it has been written")).modified
        io.open_to_write(path).write_at(0, contents)
        file_details.set_times(path, written, written)
      }
      :emptied => io.open_to_write(path).resize(0)
      :folder(_) => io.make_folders(path)
      :pipe(mode) => file_details.make_pipe(path, mode)
      :link(target) => file_details.make_symlink(system.any_path(target), path)
    }

    if oddity is :text(_, mode) | :permissions(mode) | :folder(mode) | :pipe(mode) {
      file_details.chmod(path, mode)
    }
  })
}

import file_details
import system { FakeDisk }
import tasks

with Fs, Disk, FileInfo, FileControl = FakeDisk.new()

fn new_folder() -> DropFolder {
  folder = DropFolder.create("drop")
  folder.make_subfolders()
  folder
}

// Gives the files time to settle, as the matcher does.
fn DropFolder.collect(self, kind: Kind, settle: Duration) -> Leftovers {
  earlier = @arrivals(kind)
  _ = tasks.sleep(settle)
  @collect_unchanged(kind, earlier)
}

fn names(folder: DropFolder, stage: Stage) -> List<Text> {
  folder.list(stage, :returns).map(name => copy (name.cut('-').1 else panic("it has a stamp")))
}

test "complete files are collected, and ones with temporary names are left alone" {
  folder = new_folder()
  temporary: List<Text> = [".c", "d~", "e.part", "f.tmp", "g.filepart"]
  complete: List<Text> = ["b", "a", "h.tmp.csv", "~counterpart"]
  for name in complete + temporary { io.save("drop/returns/{name}", "text") }
  expect folder.collect(:returns, 1s) == Leftovers {}
  expect names(folder, :working) == complete.sorted()
  expect io.list_names("drop/returns") == temporary
}

test "a file that's still growing waits" {
  folder = new_folder()
  io.save("drop/returns/a", "one\n")
  (waiting, _) = tasks.all(
    () => folder.collect(:returns, 2s).waiting,
    () => {
      _ = tasks.sleep(1s)
      io.append_lines("drop/returns/a", "two\n")
    },
  )
  expect waiting == ["a"]
  expect folder.collect(:returns, 2s) == Leftovers {}
}

test "a file waits if it's rewritten at the same size, or lands while others are settling" {
  folder = new_folder()
  for name in ["a", "b"] { io.save("drop/returns/{name}", "one\n") }
  (waiting, _) = tasks.all(
    () => folder.collect(:returns, 2s).waiting,
    () => {
      _ = tasks.sleep(1s)
      io.open_to_write("drop/returns/a").write_at(0, "two\n")
      io.save("drop/returns/c", "three\n")
    },
  )
  expect waiting == ["a", "c"] and names(folder, :working) == ["b"]
}

test "a file that's open for writing waits, however quiet it is" {
  folder = new_folder()
  file = io.open_to_write("drop/returns/a")
  expect folder.collect(:returns, 1s) == Leftovers { waiting: ["a"] }
  file.add("text")
  _ = take file
  expect folder.collect(:returns, 1s) == Leftovers {}
}

test "no file replaces another, even if their names are alike or very long" {
  folder = new_folder()
  long = "x".repeat(250)
  io.save("drop/returns/{long}1", "first")
  expect folder.collect(:returns, 1s) == Leftovers {}
  stage = each(Stage.done, :rejected)
  folder.put_away(:returns, folder.list(:working, :returns)[0], stage)
  io.save("drop/returns/{long}2", "second")
  expect folder.collect(:returns, 0s) == Leftovers {}
  folder.put_away(:returns, folder.list(:working, :returns)[0], stage)
  expect folder.list(stage, :returns).map(name => folder.read(stage, :returns, name).utf8_lossy())
    == ["first", "second"]
}

test "a folder or a link is collected, but isn't read" {
  folder = new_folder()
  io.save("secret", "text")
  io.make_folders("drop/returns/folder")
  file_details.make_symlink("../../secret", "drop/returns/link")
  expect folder.collect(:returns, 1s) == Leftovers {}
  expect names(folder, :working) == ["folder", "link"]
  for name in folder.list(:working, :returns) {
    expect folder.read(:working, :returns, name) fails Malformed { .. }
  }
}

test "a move that a power failure left half done is finished" {
  folder = new_folder()
  for stage in ["working", "done"] { io.save("drop/{stage}/returns/1-a", "text") }
  folder.put_away(:returns, "1-a", :done)
  expect names(folder, :working) == [] and names(folder, :done) == ["a"]
}

test "finishing such a move can't lose the file, even if its new name wasn't on the disk yet" {
  folder = new_folder()
  io.save("drop/working/returns/1-a", "text")
  io.save("drop/rejected/returns/1-a", "text", durable: false)
  folder.put_away(:returns, "1-a", :rejected)
  Disk.restart(each(0..10))
  reopened = DropFolder.create("drop")
  expect names(reopened, :working) == [] and names(reopened, :rejected) == ["a"]
}

test "files are listed in the order that they were collected, and by name within a round" {
  folder = new_folder()
  for round in [["z", "y"], ["b", "a"]] {
    for name in round { io.save("drop/returns/{name}", "text") }
    expect folder.collect(:returns, 1s) == Leftovers {}
  }

  expect names(folder, :working) == ["y", "z", "a", "b"]
}

// A round's files are a few of the same short and long names. They may then be put away.
data Round { short: Bool, long: List<Digit>, is_quick: Bool, then: Stage }
type Digit = Int where 0 <= it <= 9

test "whatever their names, complete files are collected at once, in order, and none is replaced" (
  rounds: List<Round>,
) {
  folder = new_folder()
  var sent = List<Text>(), taken = List<Text>()
  for number, round in rounds.first_items(5) {
    var files = Set.of(round.long.map(digit => "x".repeat(250) + "{digit}")).keys()
    if round.short { files.push("a") }
    for name in files.sorted() {
      io.save("drop/returns/{name}", "{number} {name}")
      sent.push("{number} {name}")
    }

    earlier = folder.list(:working, :returns)
    expect folder.collect(:returns, if round.is_quick { 1ms } else { 1s }) == Leftovers {}
    for name in folder.list(:working, :returns).filter(name => not earlier.has(name)) {
      taken.push(folder.read(:working, :returns, name).utf8_lossy())
      if round.then is not :working { folder.put_away(:returns, name, round.then) }
    }
  }

  expect taken == sent
  expect Stage.all.sum(stage => folder.list(stage, :returns).size) == sent.size
}

test "an editor's hidden file isn't listed" {
  folder = new_folder()
  for name in ["1-a", ".1-a.swp"] { io.save("drop/rejected/returns/{name}", "text") }
  expect folder.list(:rejected, :returns) == ["1-a"]
}

test "a change to a rejected file of either kind shows" {
  folder = new_folder()
  path: Path = "drop/rejected/{each(Kind.all).name}/1-a"
  io.save(path, "text")
  before = folder.rejected_entries()
  io.append_lines(path, "more\n")
  expect folder.rejected_entries() != before
}

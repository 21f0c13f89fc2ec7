// Runs the matcher in rounds. Each one collects files, takes them in, saves the books, puts the
// files away and writes the worklist. A round that's cut short is finished by the next.
import cores
import crc
import error
import io
import logging
import tasks
import ./folder { DropFolder }
import ./formats { Kind, Malformed }
import ./intake { Desk }
import ./order { Collected }
import ./storage { Handled }
import ./worklist { Row }

// A watch doesn't see what another machine writes to a shared disk, so we also look this often.
const poll_interval = 30s

// The worklist has to be put right within five seconds of a change, so it's checked this often.
const check_interval = 1s

const folder_is_gone = "the drop folder has been moved or removed"

pub type Matcher {
  folder: DropFolder,
  settle: Duration,
  // The files that the last round left, because they were still being written.
  waiting: Set<Text> = Set(),
  // The folders that it left in an inbox, because it may not move them.
  stuck: Set<Text> = Set(),
  // What rejected/ had when the worklist was last written, or none if that has to be written
  // anyway.
  rejected: List<io.Entry>? = none,
  is_watching: Bool = false,
  // The worklist's checksum when it was last written, or before that, when the watch began.
  worklist_checksum: u32? = none,
}

pub fn Matcher.new(take folder: DropFolder, settle: Duration) -> Matcher {
  Matcher { folder, settle }
}

// Runs a round whenever the folder changes. There's nothing to do at a signal, since it's safe to
// stop at any point.
pub fn Matcher.watch(edit self) {
  // The watch begins before the first round, so that no file can arrive unseen between the two.
  var watcher = @folder.watch() catch io.Error { reason: :missing, .. } {
    fail error.other(folder_is_gone)
  }

  @is_watching = true
  @worklist_checksum = @folder.worklist_checksum()
  while not tasks.is_canceled() {
    @run_round()
    if not @waiting.is_empty() { continue }  // The next round begins by waiting for them.

    @wait_up_to(poll_interval, time => {
      changes = tasks.limit_waits(time, () => watcher.next()) else return false
      if changes.any(change => change.kind is :watch_ended) { fail error.other(folder_is_gone) }
      true
    })
  }
}

// Every wait goes through here, so that the worklist is checked during it. `is_over` waits for the
// time that it's given, and returns true to end the wait early.
fn Matcher.wait_up_to<E>(edit self, time: Duration, is_over: fn(Duration) -> Bool fails E) {
  end = Clock.monotonic() + time
  while not is_over(min(end - Clock.monotonic(), check_interval)) and Clock.monotonic() < end {
    @check_worklist()
  }
}

// The round begins again if the clerk clears a folder away in the middle of it. If the drop folder
// itself is moved, the round is finished where it now is, and the next one fails.
pub fn Matcher.run_round(edit self) {
  loop {
    if not @folder.is_in_place() { fail error.other(folder_is_gone) }
    @try_round() catch io.Error(failure) {
      if not (failure.reason is :missing and @folder.has_been_cleared()) { fail failure }
      @rejected = none  // The worklist may be behind the ledger, so have it written.
      continue
    }

    return
  }
}

fn Matcher.try_round(edit self) {
  // No file is taken in between saving the books and putting the files away.
  claim before take_in(_, _, _) { not storage.commit called }

  // Whatever is taken in is saved, and then listed.
  claim if succeeds {
    after take_in(_, _, _) returned _ { storage.commit returned _ }
  }

  claim if succeeds {
    after storage.commit(_, _) returned _ { Matcher.write_worklist returned _ }
  }

  @folder.make_subfolders()  // They may be new, or the clerk may have cleared one away.
  @collect()

  handled = take_in_collected(@folder)
  if not handled.is_empty() { storage.commit(@folder, handled) }

  @check_worklist()
  rejected = @folder.rejected_entries()
  if not handled.is_empty() or @rejected != rejected {
    @write_worklist()
    @rejected = rejected
  }
}

fn Matcher.collect(edit self) {
  arrivals = Map.of(Kind.all, kind => (kind, @folder.arrivals(kind)))
  if arrivals.any((_, files) => not files.is_empty()) {
    @wait_up_to(@settle, time => tasks.sleep(time) is not :woke)
  }

  leftovers = order.kinds_by_turn().flat_map(together => {
    tasks.map(together, kind => (kind, @folder.collect_unchanged(kind, arrivals[kind])))
  })

  var waiting = Set<Text>(), stuck = Set<Text>()
  for (kind, left) in leftovers {
    for name in left.waiting { _ = waiting.add("{kind.name}/{name}") }
    for name in left.stuck { _ = stuck.add("{kind.name}/{name}") }
  }

  for name in waiting.difference(@waiting) {
    logging.info("left a file that's still being written", [("file", "{name}")])
  }

  for name in stuck.difference(@stuck) {
    logging.warn("left a folder that the matcher may not move", [("file", "{name}")])
  }

  if stuck != @stuck { @rejected = none }
  @waiting = waiting
  @stuck = stuck
}

// Takes in all that's in working/, which includes whatever an earlier round left there.
fn take_in_collected(folder: DropFolder) -> List<Handled> {
  claim if succeeds {
    last DropFolder.collected returned files and every file in files { has_handled(result, file) }
  }

  claim if succeeds and result.is_empty() { take_in never called }

  groups = order.groups(folder.collected())
  var handled = List<Handled>()
  for done, group in groups {
    invariant every file in groups[..done].flat_map(files => files) { has_handled(handled, file) }
    invariant if handled.is_empty() { take_in never called }

    handled.append(take_in_together(folder, group))
  }

  handled
}

// There's a stream for each kind that the group has. Each takes its own files in order, so the
// outcome doesn't depend on which is faster.
fn take_in_together(folder: DropFolder, files: [Collected]) -> List<Handled> {
  claim if succeeds {
    every file in files { has_handled(result, file) }
  }

  claim if succeeds and result.is_empty() { take_in never called }

  kinds = Kind.all.filter(kind => files.any(file => file.kind == kind))
  cores.map(kinds, kind => take_in_stream(folder, kind, files)).flat_map(handled => handled)
}

spec fn has_handled(all: [Handled], file: Collected) -> Bool {
  any each in all { each.kind == file.kind and each.name == file.name }
}

spec fn names_of(files: [Collected], kind: Kind) -> [Text] {
  files.filter(file => file.kind == kind).map(file => file.name)
}

fn take_in_stream(folder: DropFolder, kind: Kind, files: [Collected]) -> List<Handled> {
  claim if succeeds { result.map(file => file.name) == names_of(files, kind) }
  claim if succeeds {
    every file in files { file.kind != kind or has_handled(result, file) }
  }

  claim before take_in(_, _, name) { names_of(files, kind).get(take_in.calls.size) == name }
  claim if succeeds and result.is_empty() { take_in never called }

  files.filter(file => file.kind == kind).map(file => take_in(folder, kind, file.name))
}

fn take_in(folder: DropFolder, kind: Kind, name: Str) -> Handled {
  claim if succeeds { result.kind == kind and result.name == name }

  // A file is only done if its rows were taken in. Any other is set aside whole.
  claim if succeeds {
    result.stage == if intake.ingest called { :done } else { :rejected }
  }

  claim before intake.ingest(delivery) { last formats.parse returned parsed and delivery == parsed }

  delivery = formats.parse(kind, name, folder.read(:working, kind, name)) catch Malformed(e) {
    logging.warn("rejected a file", [("file", "{name}"), ("problem", "{e.problem}")])
    return Handled { kind, name, stage: :rejected }
  }

  _ = intake.ingest(delivery)
  Handled { kind, name, stage: :done }
}

// Writes the worklist afresh if someone else has changed it.
fn Matcher.check_worklist(edit self) {
  if not @is_watching { return }
  is_same = @folder.worklist_checksum() == @worklist_checksum
  if is_same and not @folder.is_unusable(:worklist) { return }

  @write_worklist()
  logging.warn("someone else changed the worklist, so it was written afresh", [])
}

fn Matcher.write_worklist(edit self) {
  claim if succeeds {
    DropFolder.save(file: :worklist) returned _ and DropFolder.save(file: :decided) returned _
  }

  // What's saved has all of the ledger's lines, after those for rejected files.
  claim before DropFolder.save(_, file, contents) {
    if file is :decided {
      last Desk.decided_sheet returned sheet and contents == sheet
    } else {
      any worklist.to_csv(listed) returned sheet {
        contents == sheet and last Desk.rows returned rows and listed.ends_with(rows)
      }
    }
  }

  rejected = Kind.all.flat_map(kind => {
    @folder.list(:rejected, kind).filter_map(name => @rejected_row(kind, name))
  })

  note = "it's a folder, and the matcher has no permission to move it"
  stuck = @stuck.map(file => Row { status: :rejected_file, note, file })
  text = worklist.to_csv(rejected + stuck + Desk.rows())
  @folder.save_sheet(:worklist, text)
  @worklist_checksum = crc.crc32(0, text)
  @folder.save_sheet(:decided, Desk.decided_sheet())
}

// A rejected file may have returns in it, so it's listed until the clerk takes it away. It's read
// again each time, which tells the clerk whether a correction has worked.
fn Matcher.rejected_row(self, kind: Kind, name: Str) -> Row? {
  note = {
    _ = formats.parse(kind, name, @folder.read(:rejected, kind, name))
    "it can be read now, so move it back to {kind.name}/"
  } catch e {
    match e {
      Malformed(malformed) => malformed.problem
      io.Error(failure) if failure.reason is :missing => return none
      io.Error(failure) => "{failure}"  // The clerk may be in the middle of saving it.
    }
  }

  Row { status: :rejected_file, note, file: "rejected/{kind.name}/{name}" }
}

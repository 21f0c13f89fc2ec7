// Runs the matcher in rounds. Each one collects files, takes them in, saves the books, puts the
// files away and writes the sheets. A round that's cut short is finished by the next.
import cores
import error
import io
import logging
import tasks
import ./folder { DropFolder }
import ./formats { Kind, Malformed }
import ./intake
import ./order { Collected }
import ./sheets { Sheets }
import ./storage { Handled }

pub const folder_is_gone = "the drop folder has been moved or removed"

pub type Matcher {
  pub readonly folder: DropFolder,
  settle: Duration,
  // The files that the last round left, because they were still being written.
  pub readonly waiting: Set<Text> = Set(),
  pub sheets: Sheets = Sheets.new(),
}

pub fn Matcher.new(take folder: DropFolder, settle: Duration) -> Matcher {
  Matcher { folder, settle }
}

// The round begins again if the clerk clears a folder away in the middle of it. If the drop folder
// itself is moved, the round is finished where it now is, and the next one fails.
pub fn Matcher.run_round(edit self) {
  loop {
    if not @folder.is_in_place() { fail error.other(folder_is_gone) }
    @try_round() catch io.Error(failure) {
      if not (failure.reason is :missing and @folder.has_been_cleared()) { fail failure }
      @sheets.set_stale()  // They may be behind the ledger.
      continue
    }

    return
  }
}

fn Matcher.try_round(edit self) {
  // No file is taken in between saving the books and putting the files away.
  claim before take_in(_, _, _) { not storage.commit called }

  // Whatever is taken in is saved, and then listed.
  claim if succeeds {
    after take_in(_, _, _) returned _ { storage.commit returned _ }
  }

  claim if succeeds {
    after storage.commit(_, _) returned _ { Sheets.write_both returned _ }
  }

  @folder.make_subfolders()  // They may be new, or the clerk may have cleared one away.
  @collect()

  handled = take_in_collected(@folder)
  if not handled.is_empty() {
    storage.commit(@folder, handled)
    @sheets.set_stale()
  }

  @sheets.check(@folder)
  @sheets.update(@folder)
}

fn Matcher.collect(edit self) {
  arrivals = Map.of(Kind.all, kind => (kind, @folder.arrivals(kind)))
  if arrivals.any((_, files) => not files.is_empty()) {
    @sheets.wait_and_check(@folder, @settle, time => tasks.sleep(time) is not :woke)
  }

  leftovers = order.kinds_by_turn().flat_map(together => {
    tasks.map(together, kind => (kind, @folder.collect_unchanged(kind, arrivals[kind])))
  })

  var waiting = Set<Text>(), stuck = Set<Text>()
  for (kind, left) in leftovers {
    for name in left.waiting { _ = waiting.add("{kind.name}/{name}") }
    for name in left.stuck { _ = stuck.add("{kind.name}/{name}") }
  }

  for name in waiting.difference(@waiting) {
    logging.info("left a file that's still being written", [("file", "{name}")])
  }

  for name in stuck.difference(@sheets.stuck) {
    logging.warn("left a folder that the matcher may not move", [("file", "{name}")])
  }

  @waiting = waiting
  @sheets.set_stuck(stuck)
}

// Takes in all that's in working/, which includes whatever an earlier round left there.
fn take_in_collected(folder: DropFolder) -> List<Handled> {
  claim if succeeds {
    last DropFolder.collected returned files and every file in files { has_handled(result, file) }
  }

  claim if succeeds and result.is_empty() { take_in never called }

  groups = order.groups(folder.collected())
  var handled = List<Handled>()
  for done, group in groups {
    invariant every file in groups[..done].flat_map(files => files) { has_handled(handled, file) }

    handled.append(take_in_together(folder, group))
  }

  handled
}

// There's a stream for each kind that the group has. Each takes its own files in order, so the
// outcome doesn't depend on which is faster.
fn take_in_together(folder: DropFolder, files: [Collected]) -> List<Handled> {
  claim if succeeds {
    every file in files { has_handled(result, file) }
  }

  claim if succeeds and result.is_empty() { take_in never called }

  kinds = Kind.all.filter(kind => files.any(file => file.kind == kind))
  cores.map(kinds, kind => take_in_stream(folder, kind, files)).flat_map(handled => handled)
}

spec fn has_handled(all: [Handled], file: Collected) -> Bool {
  any each in all { each.kind == file.kind and each.name == file.name }
}

spec fn names_of(files: [Collected], kind: Kind) -> [Text] {
  files.filter(file => file.kind == kind).map(file => file.name)
}

fn take_in_stream(folder: DropFolder, kind: Kind, files: [Collected]) -> List<Handled> {
  claim if succeeds { result.map(file => file.name) == names_of(files, kind) }
  claim if succeeds {
    every file in files { file.kind != kind or has_handled(result, file) }
  }

  claim before take_in(_, _, name) { names_of(files, kind).get(take_in.calls.size) == name }
  claim if succeeds and result.is_empty() { take_in never called }

  files.filter(file => file.kind == kind).map(file => take_in(folder, kind, file.name))
}

fn take_in(folder: DropFolder, kind: Kind, name: Str) -> Handled {
  claim if succeeds { result.kind == kind and result.name == name }

  // A file is only done if its rows were taken in. Any other is set aside whole.
  claim if succeeds {
    result.stage == if intake.ingest called { :done } else { :rejected }
  }

  claim before intake.ingest(delivery) { last formats.parse returned parsed and delivery == parsed }

  delivery = formats.parse(kind, name, folder.read(:working, kind, name)) catch Malformed(e) {
    logging.warn("rejected a file", [("file", "{name}"), ("problem", "{e.problem}")])
    return Handled { kind, name, stage: :rejected }
  }

  _ = intake.ingest(delivery)
  Handled { kind, name, stage: :done }
}

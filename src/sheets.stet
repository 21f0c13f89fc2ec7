// Looks after the two sheets that the clerk reads, worklist.csv and decided.csv. They're always
// written together.
import crc
import io
import logging
import ./folder { DropFolder }
import ./formats { Kind, Malformed }
import ./intake { Desk }
import ./worklist { Row }

// The worklist should be put right within five seconds of a change, so it's checked this often.
const check_interval = 1s

pub type Sheets {
  // Whether the next `update` has to write them, even if rejected/ hasn't changed.
  is_stale: Bool = true,
  // What rejected/ had when `update` last wrote them.
  rejected: List<io.Entry> = [],
  // The folders that are left in an inbox, because the matcher may not move them.
  pub readonly stuck: Set<Text> = Set(),
  // Whether a change that someone else makes to the worklist is undone.
  is_guarding: Bool = false,
  // The worklist's checksum when it was last written, or before that, when the guard began.
  worklist_checksum: u32? = none,
}

pub fn Sheets.new() -> Sheets { Sheets {} }

pub fn Sheets.set_stale(edit self) { @is_stale = true }

pub fn Sheets.set_stuck(edit self, take stuck: Set<Text>) {
  if stuck != @stuck { @is_stale = true }
  @stuck = stuck
}

// Writes the sheets if they're stale, or if a rejected file has come, gone or changed.
pub fn Sheets.update(edit self, folder: DropFolder) {
  rejected = folder.rejected_entries()
  if not @is_stale and rejected == @rejected { return }

  @write_both(folder)
  @rejected = rejected
  @is_stale = false
}

pub fn Sheets.start_guarding(edit self, folder: DropFolder) {
  @is_guarding = true
  @worklist_checksum = folder.worklist_checksum()
}

// Writes the sheets afresh if the worklist is being guarded, and someone else has changed it.
pub fn Sheets.check(edit self, folder: DropFolder) {
  if not @is_guarding { return }
  is_same = folder.worklist_checksum() == @worklist_checksum
  if is_same and not folder.is_unusable(:worklist) { return }

  @write_both(folder)
  logging.warn("someone else changed the worklist, so it was written afresh", [])
}

// Waits for up to `time`, and checks the worklist meanwhile. Every wait has to go through here.
// `is_over` waits for the time that it's given, and returns true to end the wait early.
pub fn Sheets.wait_and_check<E>(
  edit self,
  folder: DropFolder,
  time: Duration,
  is_over: fn(Duration) -> Bool fails E,
) {
  end = Clock.monotonic() + time
  while not is_over(min(end - Clock.monotonic(), check_interval)) and Clock.monotonic() < end {
    @check(folder)
  }
}

fn Sheets.write_both(edit self, folder: DropFolder) {
  claim if succeeds {
    DropFolder.save(file: :worklist) returned _ and DropFolder.save(file: :decided) returned _
  }

  // What's saved has all of the ledger's lines, after those for rejected files.
  claim before DropFolder.save(_, file, contents) {
    if file is :decided {
      last Desk.decided_sheet returned sheet and contents == sheet
    } else {
      any worklist.to_csv(listed) returned sheet {
        contents == sheet and last Desk.rows returned rows and listed.ends_with(rows)
      }
    }
  }

  rejected = Kind.all.flat_map(kind => {
    folder.list(:rejected, kind).filter_map(name => rejected_row(folder, kind, name))
  })

  note = "it's a folder, and the matcher has no permission to move it"
  stuck = @stuck.map(file => Row { status: :rejected_file, note, file })
  text = worklist.to_csv(rejected + stuck + Desk.rows())
  folder.save_sheet(:worklist, text)
  @worklist_checksum = crc.crc32(0, text)
  folder.save_sheet(:decided, Desk.decided_sheet())
}

// A rejected file may have returns in it, so it's listed until the clerk takes it away. It's read
// again each time, which tells the clerk whether a correction has worked.
fn rejected_row(folder: DropFolder, kind: Kind, name: Str) -> Row? {
  note = {
    _ = formats.parse(kind, name, folder.read(:rejected, kind, name))
    "it can be read now, so move it back to {kind.name}/"
  } catch e {
    match e {
      Malformed(malformed) => malformed.problem
      io.Error(failure) if failure.reason is :missing => return none
      io.Error(failure) => "{failure}"  // The clerk may be in the middle of saving it.
    }
  }

  Row { status: :rejected_file, note, file: "rejected/{kind.name}/{name}" }
}

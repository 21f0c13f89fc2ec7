// Takes files into the books. The two streams do that at the same time, on separate cores.
import bytes { Bytes }
import logging
import ./checksum
import ./decisions { Decided, Outcome, Request }
import ./entries { Original, Return, Standing, Trace }
import ./formats { Delivery }
import ./judging
import ./ledger { Admission, Ledger }
import ./worklist { Row }

// `files` has the fingerprint of each file whose rows are in the ledger. `decided` has every
// decision, oldest first, even those that were ignored.
pub type Books { ledger: Ledger, files: Set<Text>, decided: List<Decided> = [] }
  claim every method {
    @ledger.keeps((old self).ledger)
      and @files.has_all(old @files)
      and (old @decided).is_prefix_of(@decided)
  }

pub Books is Bytes { is_saved = true }

pub fn Books.new() -> Books { Books { ledger: Ledger.new(), files: Set() } }

// Saved books begin with this, and end with a checksum. The matcher's first version wrote neither.
const heading = "matcher ledger with CRC-32\n"

pub fn has_checksum(saved: [u8]) -> Bool { saved.starts_with(heading) }

pub fn Books.encode(self) -> List<u8> {
  claim has_checksum(result) and Books.decode(result) == self

  var contents = copy heading.bytes
  bytes.encode_to(self, edit contents)
  checksum.appended(contents)
}

// Returns none if the bytes are damaged.
pub fn Books.decode(saved: [u8]) -> Books? {
  claim if has_checksum(saved) and checksum.verified(saved) is none { result is none }

  if not has_checksum(saved) { return bytes.try_decode<Books>(saved) }
  contents = try checksum.verified(saved)
  bytes.try_decode<Books>(try contents.strip_prefix(heading))
}

pub locked port Desk = Books {
  add_decisions,
  add_file,
  add_original,
  add_return,
  decided_sheet,
  encode,
  file_count,
  rows,
}

pub fn Books.file_count(self) -> Size { @files.size }

// Returns false if it has been added before.
fn Books.add_file(edit self, fingerprint: Str) -> Bool {
  claim result == not (old @files).has(fingerprint) and @files.has(fingerprint)
  claim every other in @files { other == fingerprint or (old @files).has(other) }
  claim identical(@ledger, old @ledger)

  @files.add(fingerprint)
}

fn Books.add_original(edit self, original: Original) -> Admission {
  claim @ledger.adds_original(old @ledger, original) and @files == old @files

  @ledger.add_original(original)
}

fn Books.add_return(edit self, item: Return) -> Standing {
  claim @ledger.adds_return(old @ledger, item) and @files == old @files

  @ledger.add_return(item)
}

fn Books.add_decisions(edit self, requests: [Request]) -> List<Decided> {
  claim @decided == old @decided + result and @files == old @files
  claim @ledger.has_same_items(old @ledger)

  // A retry that the clerk has recorded stays so, unless a `not_sent` row that's new takes it back.
  claim every payment, _ in (old @ledger).retried {
    @ledger.retried.has(payment) or any decided in result {
      decided.choice is :not_sent
        and decided.name.payment == payment
        and not decided.is_old_not_sent(old @decided)
    }
  }

  judged = judging.carry_out(edit @ledger, @decided, requests)
  @decided.extend(judged)
  judged
}

fn Books.decided_sheet(self) -> Text { decisions.to_csv(@decided) }

fn Books.rows(self) -> List<Row> {
  claim result == worklist.rows(@ledger)

  worklist.rows(@ledger)
}

// What happened to each row of a file.
pub type Receipt =
  | repeat
  | originals(List<Admission>)
  | returns(List<Standing>)
  | decisions(List<Outcome>)

// A file's rows, and the matches that they make, go in as one step. So the other stream sees all of
// a file or none of it, and the log has each return's hold before its match.
pub fn ingest(delivery: Delivery) -> Receipt {
  claim Desk.add_file.calls.map(call => call.args.fingerprint) == [delivery.fingerprint]
  claim (result is :repeat) == (Desk.add_file returned false)

  // Each row of a new file goes in once, in order, and no row of a repeated file does.
  claim Desk.add_original.calls.map(call => call.args.original)
    == if result is not :repeat and delivery.items is :originals(all) { all } else { [] }
  claim Desk.add_return.calls.map(call => call.args.item)
    == if result is not :repeat and delivery.items is :returns(all) { all } else { [] }
  claim Desk.add_decisions.calls.map(call => call.args.requests)
    == if result is not :repeat and delivery.items is :decisions(all) { [all] } else { [] }

  atomic Desk {
    if not Desk.add_file(delivery.fingerprint) {
      logging.warn("skipped a file that was already taken in", [("file", "{delivery.file}")])
      return :repeat
    }

    match delivery.items {
      :originals(originals) => :originals(originals.map(ingest_original))
      :returns(returns) => :returns(returns.map(ingest_return))
      :decisions(requests) => :decisions(ingest_decisions(requests))
    }
  }
}

fn ingest_original(original: Original) -> Admission {
  admission = Desk.add_original(original)
  match admission {
    :accepted(held) => for standing in held { log_return(original.trace, standing, original.file) }
    :trace_taken => logging.warn("refused an original whose trace number is taken", [
      ("trace", "{original.trace}"),
      ("file", "{original.file}"),
    ])
  }

  admission
}

fn ingest_return(item: Return) -> Standing {
  standing = Desk.add_return(item)
  log_return(item.trace, standing, item.file)
  standing
}

fn ingest_decisions(requests: [Request]) -> List<Outcome> {
  judged = Desk.add_decisions(requests)
  for decided in judged {
    fields: List<(LogLine, LogLine)> = [
      ("trace", "{decided.name.trace}"),
      ("payment", "{decided.name.payment}"),
      ("decision", "{decided.choice}"),
      ("file", "{decided.file}"),
    ]

    match decided.outcome {
      :applied => logging.info("applied a decision", fields)
      :ignored => logging.warn("ignored a decision", fields)
    }
  }

  judged.map(decided => decided.outcome)
}

// `file` is the one being taken in, which is a batch if the return was being held.
fn log_return(trace: Trace, standing: Standing, file: Str) {
  fields: List<(LogLine, LogLine)> = [("trace", "{trace}"), ("file", "{file}")]
  match standing {
    :matched => logging.info("matched a return", fields)
    :held => logging.info("holding a return until its original arrives", fields)
    :wrong_amount => logging.warn("refused a return whose amount isn't its original's", fields)
    :already_returned =>
      logging.warn("refused a return whose original was already returned", fields)
  }
}

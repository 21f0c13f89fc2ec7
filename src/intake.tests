import concurrency_check { Call, Timing }
import cores
import system { FakeLog }
import ./samples { requested, returned, sent }

with Log = FakeLog.new(), Desk = Books.new()

fn batch(name: Str, originals: List<Original>) -> Delivery {
  Delivery { file: name, fingerprint: name, items: :originals(originals) }
}

fn bank_file(name: Str, returns: List<Return>) -> Delivery {
  Delivery { file: name, fingerprint: name, items: :returns(returns) }
}

test "each match, hold and refusal is logged with its trace number" {
  _ = ingest(bank_file("early", [returned("1", 5)]))
  _ = ingest(batch("monday", [sent("1", 5), sent("2", 5), sent("2", 6)]))
  _ = ingest(bank_file("late", [returned("1", 5), returned("2", 6), returned("2", 5)]))
  expect ingest(bank_file("early", [returned("1", 5)])) == :repeat
  expect Log.lines == [
    `info: holding a return until its original arrives trace="1" file="bank"`,
    `info: matched a return trace="1" file="batch"`,
    `warn: refused an original whose trace number is taken trace="2" file="batch"`,
    `warn: refused a return whose original was already returned trace="1" file="bank"`,
    `warn: refused a return whose amount isn't its original's trace="2" file="bank"`,
    `info: matched a return trace="2" file="bank"`,
    `warn: skipped a file that was already taken in file="early"`,
  ]
}

test "each decision is logged with its trace number and its outcome" {
  _ = ingest(batch("monday", [sent("1", 5)]))
  items: formats.Items = :decisions(requested([",rent,1,,,,no_retry", ",gas,2,,,,no_retry"]))
  delivery = Delivery { file: "clerk", fingerprint: "clerk", items }
  expect ingest(delivery) == :decisions([:applied, :ignored])
  expect ingest(delivery) == :repeat
  expect Log.lines == [
    `info: applied a decision trace="1" payment="rent" decision=no_retry file="clerk"`,
    `warn: ignored a decision trace="2" payment="gas" decision=no_retry file="clerk"`,
    `warn: skipped a file that was already taken in file="clerk"`,
  ]
}

// Files that compete for two trace numbers.
fn rival_files() -> List<Delivery> {
  [
    batch("a", [sent("1", 5), sent("2", 5)]),
    batch("b", [sent("2", 6), sent("1", 5)]),
    bank_file("c", [returned("1", 5), returned("2", 5)]),
    bank_file("d", [returned("2", 5), returned("2", 6), returned("1", 5)]),
  ]
}

// A matcher that takes one file at a time, and searches plain lists.
data Model { files: List<Text> = [], originals: List<Original> = [], returns: List<Return> = [] }

fn Model.standing(self, at: Int) -> Standing {
  item = @returns[at]
  original = @originals.first_where(each => each.trace == item.trace) else return :held
  if original.amount != item.amount { return :wrong_amount }
  is_second = @returns[..at].any(each => each.trace == item.trace and each.amount == item.amount)
  if is_second { :already_returned } else { :matched }
}

fn Model.admit(edit self, original: Original) -> Admission {
  if @originals.any(each => each.trace == original.trace) { return :trace_taken }
  @originals.push(original)
  var held = List<Standing>()
  for at, item in @returns {
    if item.trace == original.trace { held.push(@standing(at)) }
  }

  :accepted(held)
}

fn Model.ingest(edit self, delivery: Delivery) -> Receipt {
  if @files.has(delivery.file) { return :repeat }
  @files.push(delivery.file)
  match delivery.items {
    :originals(originals) => :originals(originals.map(original => @admit(original)))
    :returns(returns) => :returns(returns.map(item => {
      @returns.push(item)
      @standing(@returns.size - 1)
    }))
    :decisions(_) => panic("decisions wait for the two streams")
  }
}

test "files that are taken in at once act as if they came one after another" {
  files = rival_files()
  callers: List<List<Int>> = [[0, 2], [2, 1], [3, 0]]
  calls = concurrency_check.merge(simulate(only: [], () => {
    cores.map(callers, turns => {
      turns.map(at => concurrency_check.call(files[at], Timing {}, file => ingest(file)))
    })
  }))

  expect calls.all(call => call.result is not none)
  violation = concurrency_check.find_violation(Model {}, calls, (edit model, call) => {
    call.result == model.ingest(call.request)
  })

  expect violation is none
}

fn saved_books() -> List<u8> {
  for file in rival_files() { _ = ingest(file) }
  Desk.encode()
}

test "saved books are refused if a bit has changed, or if they've been cut short or added to" {
  saved = saved_books()
  expect Books.decode(saved)?.encode() == saved
  for at in 0..saved.size {
    expect Books.decode(saved[..at]) is none
    for bit in 0..8 {
      var damaged = copy saved
      damaged[at] ^= u8(1) << bit
      expect Books.decode(damaged) is none
    }
  }

  expect Books.decode(saved + [0]) is none
}

test "books with a damaged heading don't pass for ones that have no checksum" {
  saved = saved_books()
  for at in 0..heading.size {
    for byte in 0..=255 {
      var damaged = copy saved
      damaged[at] = u8(byte)
      expect (Books.decode(damaged) is none) == (damaged != saved)
    }
  }
}

// Compares the worklist with a slow model of the rules for decisions. The model keeps the time of
// everything that has happened, and works each line out from that.
import csv
import random
import ./decisions { Decided, Request }
import ./entries { Original, Return }
import ./judging
import ./ledger { Ledger }
import ./samples { requested, returned, sent }
import ./worklist

// A refused original is taken for a retry that's recorded later, so it counts from `put_off_to`.
data Sent {
  original: Original,
  time: Int,
  put_off_to: Int? = none,
  is_closed: Bool = false,
  is_void: Bool = false,
}

data Back { item: Return, time: Int, closed_at: Int? = none, is_void: Bool = false }

data Model {
  now: Int = 0,
  originals: List<Sent> = [],
  returns: List<Back> = [],
  retries: List<(Text, Int)> = [],
  closed_at: Map<Text, Int> = Map(),
  given_up: List<Text> = [],
  taken_back: List<Text> = [],
  not_sent_rows: List<(List<Text>, Text, Int)> = [],  // The cells, the comment and the time.
}

type About = payment | original(Int) | returned(Int)

data Line {
  cells: List<Text>,
  file: Text,
  about: About,
  is_open: Bool,
  may_be_void: Bool = false,
  is_awaited: Bool = false,
  counts: Text = "",  // What its note has in parentheses.
  but_for_doubt: List<Text>? = none,
}

fn Model.standing(self, trace: Str) -> Sent? {
  @originals.first_where(each => each.original.trace == trace)
}

fn Model.is_right_amount(self, item: Return) -> Bool {
  @standing(item.trace)?.original.amount == item.amount
}

fn Model.is_matched(self, at: Int) -> Bool {
  item = @returns[at].item
  @is_right_amount(item)
    and not @returns[..at].any(
      back => (back.item.trace, back.item.amount) == (item.trace, item.amount)
    )
}

fn Model.is_doubtful(self, trace: Str) -> Bool {
  @originals.count(each => each.original.trace == trace and not each.is_void) > 1
    or @returns.any(back => {
      back.item.trace == trace
        and not back.is_void
        and back.item.code == "R02"
        and not @is_right_amount(back.item)
    })
}

fn Model.is_presentation(self, each: Sent) -> Bool {
  first = @standing(each.original.trace) else panic("it has an original")
  is_repeat = first.time != each.time
    and (first.original.payment, first.original.amount)
      == (each.original.payment, each.original.amount)
  not each.is_void and not is_repeat
}

// How many there are, and whether the last is a recorded retry that no batch has yet.
fn Model.presentations(self, payment: Str) -> (Int, Bool) {
  var count = 0, is_awaited = false
  for time in 0..=@now {
    if @retries.has((payment, time)) {
      count += 1
      is_awaited = true
    }

    for each in @originals {
      is_now = (each.put_off_to else each.time) == time
      if is_now and each.original.payment == payment and @is_presentation(each) {
        if not is_awaited { count += 1 }
        is_awaited = false
      }
    }
  }

  (count, is_awaited)
}

fn Model.payment_line(self, payment: Str) -> Line? {
  var matches = List<Return>(), reason = "R01"
  for at, back in @returns {
    if @standing(back.item.trace)?.original.payment != payment { continue }
    if @is_matched(at) { matches.push(back.item) }
    if @is_right_amount(back.item) and back.item.code == "R02" { reason = "R02" }
  }

  latest = try matches.max_by(item => item.trace[..])
  own = @originals.filter(each => each.original.payment == payment)
  (tries, is_awaited) = @presentations(payment)
  status = if reason == "R02" or @given_up.has(payment) or (tries >= 3 and tries == matches.size) {
    "final_failure"
  } else if own.any(each => not each.is_void and @is_doubtful(each.original.trace)) {
    "needs_review"
  } else if tries > matches.size {
    "presented_again"
  } else {
    "re_present"
  }

  closed_at = @closed_at.get(payment) else -1
  is_open = own.any(mine => {
    @originals.any(each => each.original.trace == mine.original.trace and each.time > closed_at)
      or @returns.any(back => back.item.trace == mine.original.trace and back.time > closed_at)
  })

  left = if status == "re_present" { 3 - tries } else { 0 }
  cells: List<Text> = [status, payment, latest.trace, "{latest.amount}", reason, "{left}"]
  var counts = ""
  if status != "needs_review" {
    counts.add("{matches.size} of {tries} came back")
    if @taken_back.has(payment) {
      counts.add(", {@taken_back.count(id => id == payment)} not sent")
    }
  }

  Line { cells, file: latest.file, about: :payment, is_open, is_awaited, counts }
}

const ids: List<Text> = ["rent", "gas", "water"]

fn Model.is_refused(self, each: Sent) -> Bool { @standing(each.original.trace)?.time != each.time }

// The same history, if nothing that can cause a doubt had counted.
fn Model.without_doubts(self) -> Model {
  Model {
    ..self,
    originals: @originals.map(each => Sent { ..each, is_void: @is_refused(each) }),
    returns: @returns.map(back => Back { ..back, is_void: not @is_right_amount(back.item) }),
  }
}

// The open lines and the closed ones. Like lines are in the order that they came.
fn Model.lines(self) -> List<Line> {
  var all = ids.filter_map(payment => @payment_line(payment))
  for edit line in all {
    if line.cells[0] == "needs_review" {
      line.but_for_doubt = @without_doubts().payment_line(line.cells[1])?.cells
    }
  }

  for at, each in @originals {
    Original { trace, amount, payment, file } = each.original
    if each.is_void or not @is_refused(each) { continue }
    cells: List<Text> = ["refused", payment, trace, "{amount}", "", ""]
    all.push(Line {
      cells,
      file,
      about: :original(at),
      is_open: not each.is_closed,
      may_be_void: true,
    })
  }

  for at, back in @returns {
    if back.is_void or @is_matched(at) { continue }
    Return { trace, amount, code, file } = back.item
    first = @standing(trace)
    all.push(Line {
      cells: ["unmatched", first?.original.payment else "", trace, "{amount}", code, ""],
      file,
      about: :returned(at),
      is_open: (back.closed_at else -1) < (first?.time else 0),
      may_be_void: first is not none and not @is_right_amount(back.item),
    })
  }

  all
}

// Takes the row's line out of `left`, and returns whether the row was applied.
fn Model.decide(
  edit self,
  edit left: List<Line>,
  cells: [Text],
  decision: Str,
  comment: Str,
) -> Bool {
  if decision == "not_sent" {
    @not_sent_rows.push((cells, comment, @now))
    if @not_sent_rows.any(row => row.0 == cells and row.1 == comment and row.2 < @now) {
      return false
    }
  }

  payment = cells[1]
  gives_up = decision == "no_retry" and @originals.any(each => each.original.payment == payment)
  if gives_up { @given_up.push(payment) }

  found = left.find_where(line => line.cells == cells and line.is_open)
    else left.find_where(line => line.cells == cells and decision is "void" | "not_sent")
    else left.find_where(line => line.but_for_doubt == copy cells and decision == "retried")
  at = found else return gives_up
  is_suited = match decision {
    "retried" => cells[0] == "re_present"
    "close" => cells[0] is "final_failure" | "presented_again" | "unmatched" | "refused"
    "void" => left[at].may_be_void
    "not_sent" => cells[0] == "presented_again" and left[at].is_awaited
    else => left[at].about is :payment
  }

  if not is_suited { return gives_up }
  match left.remove(at).about {
    :payment if decision == "retried" => @record_retry(payment)
    :payment if decision == "not_sent" => @take_back(payment)
    :payment => @closed_at[payment] = @now
    :original(which) if decision == "void" => @originals[which].is_void = true
    :original(which) => @originals[which].is_closed = true
    :returned(which) if decision == "void" => @returns[which].is_void = true
    :returned(which) => @returns[which].closed_at = @now
  }

  true
}

fn Model.record_retry(edit self, payment: Str) {
  @retries.push((payment, @now))
  for at in 0..@originals.size {
    if @originals[at].original.payment == payment and @is_refused(@originals[at]) {
      @originals[at].put_off_to = @now
    }
  }
}

// It's as if the retry had never been recorded, and the line never closed.
fn Model.take_back(edit self, payment: Str) {
  latest = @retries.find_last_where(retry => retry.0 == payment) else panic("it has a retry")
  _ = @retries.remove(latest)
  _ = @closed_at.swap_remove(payment)
  @taken_back.push(payment)
}

fn counts_in(note: Str) -> Text { note.cut('(').1?.trim_suffix(")") else "" }

// Each item has a file of its own, which tells like lines apart. Rows name lines that are there
// now, open or closed, or that were there earlier, or would be but for a doubt. The last of the
// words has to be no_retry.
fn compare_with_model(seed: u64, words: [Str], max_rows: Size) {
  var rng = random.new(seed), ledger = Ledger.new(), model = Model {}, seen = List<Line>()
  var earlier = List<Decided>()
  numbers = 2 + rng.below(8)
  for time in 1..=40 {
    model.now = time
    trace = "{1 + rng.below(numbers)}"
    amount: entries.Amount = if rng.below(5) == 0 { 9 } else { 5 }
    var left = model.lines()
    seen.extend(left)
    kind = rng.below(5)
    if kind == 0 {
      original = Original { ..sent(trace, amount, ids[rng.below(3)]), file: "{time}" }
      _ = ledger.add_original(original)
      model.originals.push(Sent { original, time })
    } else if kind == 1 {
      code = if rng.below(6) == 0 { "R02" } else { "R01" }
      item = Return { ..returned(trace, amount, code), file: "{time}" }
      _ = ledger.add_return(item)
      model.returns.push(Back { item, time })
    } else {
      current = copy left
      var requests = List<Request>(), expected = List<Bool>()
      for _ in 0..=rng.below(max_rows) {
        line = rng.choice(if rng.below(4) == 0 { seen } else { current }) else continue

        // no_retry ends a payment's story.
        decision = words[rng.below(words.size - Int(time < 25))]
        cells = if rng.below(2) == 0 { line.but_for_doubt else line.cells } else { line.cells }
        comment = ["", "oops", "Oops", "{time}"][rng.below(4)]
        requests.push(Request { ..requested(["{cells.join(",")},{decision}"])[0], comment })
        expected.push(model.decide(edit left, cells, decision, comment))
      }

      judged = judging.carry_out(edit ledger, earlier, requests)
      earlier.extend(judged)
      expect judged.map(decided => decided.outcome is :applied) == expected
    }

    sheet = csv.rows(worklist.to_csv(worklist.rows(ledger)), ',')
    open = model.lines().filter(line => line.is_open)
    expect sheet[1..].map(cells => "{cells[..6]} {counts_in(cells[6])} {cells[7]}").sorted()
      == open.map(line => "{line.cells} {line.counts} {line.file}").sorted()
  }
}

test "whatever comes and whatever is decided, the worklist is the model's" (seed: u64) {
  words = ["retried", "retried", "close", "close", "void", "void", "no_retry"]
  compare_with_model(seed, words, max_rows: 3)
}

// It takes two or three decisions on one line to get to a retry that's taken back, so these files
// are longer.
test "it's still the model's when retries are taken back" (seed: u64) {
  words = ["retried", "retried", "not_sent", "not_sent", "close", "void", "no_retry"]
  compare_with_model(seed, words, max_rows: 12)
}

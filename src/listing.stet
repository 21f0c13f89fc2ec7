// The worklist as it stood before a decisions file. The file's rows take lines from it, so that no
// line is decided twice. Which lines a decision may take is up to rules.stet.
import ./apostrophes { Fit }
import ./decisions { Name, Request }
import ./doubts { doubtful_payments }
import ./entries { Entry, Mark, PaymentId, Standing }
import ./ledger { Ledger }
import ./payments { Returned, is_awaited, returned_payments }
import ./worklist { Row, Status }

// What a line of the worklist is about. Its name has the payment's id and the trace number.
pub type Line = payment(Status) | unmatched(at: Size, Standing) | refused(at: Size)

// The lines with one name that no row has taken, earliest first.
data LikeLines { open: Deque<Line> = Deque(), closed: Deque<Line> = Deque() }

// It only has the lines and the payments that the file may mean.
pub type Listing {
  lines: Map<Name, LikeLines> = Map(),
  // The ids that an original has.
  pub readonly payments: Set<PaymentId>,
  // The payments with a recorded retry that no batch has yet.
  pub readonly awaited: Set<PaymentId> = Set(),
  // For each `re_present` line that a doubt has replaced, the line that's shown instead.
  pub readonly replaced: Map<Name, Name> = Map(),
}

// A payment's closed line is left out, unless its trace number is in `closed_traces`.
pub fn Listing.of(ledger: Ledger, requests: [Request], closed_traces: Set<Text>) -> Listing {
  claim every payment in result.awaited { is_awaited(ledger, payment) }

  var listing = Listing { payments: known_payments(ledger, requests) }
  traces = Set.of(requests.map(request => copy request.name.trace))
  doubtful = doubtful_payments(ledger)
  for payment, returned in returned_payments(ledger) {
    trace = returned.latest.trace
    if not (closed_traces.has(trace) or (returned.is_open and traces.has(trace))) { continue }
    row = worklist.payment_row(ledger, payment, returned, doubtful.get(payment))
    listing.add(row, :payment(row.status), if returned.is_open { :open } else { :closed })
    if returned.awaits_retry(ledger, payment) { _ = listing.awaited.add(payment) }

    if row.status is :needs_review {
      usual = row_but_for_doubt(ledger, payment, returned)
      if usual.status is :re_present { listing.replaced[name_of(usual)] = name_of(row) }
    }
  }

  for trace in traces {
    if ledger.entries.get(trace) is some(entry) { listing.add_entry(entry) }
  }

  listing
}

// Of the ids that these rows may mean, those that an original has.
fn known_payments(ledger: Ledger, requests: [Request]) -> Set<PaymentId> {
  named = apostrophes.possible_ids(requests)
  var known = Set<PaymentId>()
  for _, entry in ledger.entries {
    entry.each_original(original => {
      if named.has(original.payment) { _ = known.add(original.payment) }
    })
  }

  known
}

// A refused original is part of the doubt, which lasts until it's void. So it isn't a try here.
fn row_but_for_doubt(ledger: Ledger, payment: PaymentId, returned: Returned) -> Row {
  undoubted = Returned { ..returned, presentations: returned.accepted }
  worklist.payment_row(ledger, payment, undoubted, doubt: none)
}

fn Listing.add_entry(edit self, entry: Entry) {
  for at in 0..entry.returns.size {
    if worklist.unmatched_row(entry, at) is some(row) {
      @add(row, :unmatched(at, entry.standing(at)), entry.return_mark(at))
    }
  }

  for at, original in entry.refused {
    @add(worklist.refused_row(original), :refused(at), entry.refusal_mark(at))
  }
}

fn Listing.add(edit self, row: Row, line: Line, mark: Mark) {
  if mark is :void { return }
  edit like = @lines.get_or_insert(name_of(row), LikeLines {})
  if mark is :open { like.open.push_back(line) } else { like.closed.push_back(line) }
}

fn name_of(row: Row) -> Name {
  Name {
    status: row.status.name,
    payment: row.payment,
    trace: row.trace,
    amount: if row.amount is some(amount) { "{amount}" } else { "" },
    reason: row.reason,
    retries_left: if row.retries_left is some(left) { "{left}" } else { "" },
  }
}

// The name that a row means, with or without its apostrophes.
pub fn Listing.reading(self, written: Name) -> Name {
  claim result.trace == written.trace

  apostrophes.best_reading(written, name => @fit(name))
}

fn Listing.fit(self, name: Name) -> Fit {
  if @lines.has(name) or @replaced.has(name) {
    :line
  } else if @payments.has(name.payment) {
    :payment
  } else {
    :nothing
  }
}

// Takes the earliest open line with this name. Returns none, and takes nothing, if there's no such
// line left or it doesn't suit.
pub fn Listing.take_open(edit self, name: Name, suits: fn(Line) -> Bool) -> Line? {
  edit like = @lines.get(name) else return none
  take_first(edit like.open, suits)
}

// The same, but once the open lines have been taken, it goes on to the closed ones.
pub fn Listing.take_open_or_closed(edit self, name: Name, suits: fn(Line) -> Bool) -> Line? {
  edit like = @lines.get(name) else return none
  edit lines = if like.open.is_empty() { like.closed } else { like.open }
  take_first(edit lines, suits)
}

fn take_first(edit lines: Deque<Line>, suits: fn(Line) -> Bool) -> Line? {
  claim if result is some(line) { suits(line) }

  if suits(try lines.first()) { lines.pop_front() } else { none }
}

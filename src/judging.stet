// Judges a file of decisions against the worklist as it stood before the file, and carries out
// those that apply.
import ./apostrophes { Fit }
import ./decisions { Choice, Decided, Name, Outcome, Request }
import ./doubts { doubtful_payments }
import ./entries { Entry, Mark, PaymentId, Standing }
import ./ledger { Ledger }
import ./payments { Returned, returned_payments, times_accepted, times_presented }
import ./worklist { Row, Status }

// What a line of the worklist is about. Its name has the payment's id and the trace number.
type Line = payment(Status) | unmatched(at: Size, Standing) | refused(at: Size)

table suits(choice: Choice, line: Line) -> Bool {
  :retried  | :payment(:re_present)           => true
  :close    | :payment(:final_failure)        => true
  :close    | :payment(:presented_again)      => true
  :close    | :unmatched(_, _) or :refused(_) => true
  :void     | :unmatched(_, :wrong_amount)    => true
  :void     | :refused(_)                     => true
  :no_retry | :payment(_)                     => true
  :not_sent | :payment(:presented_again)      => true
  _         | _                               => false
}

// The lines with one name that no row has taken, earliest first.
data LikeLines { open: Deque<Line> = Deque(), closed: Deque<Line> = Deque() }

// What a file is judged against. It only has the lines and the payments that the file may mean.
data Listing {
  lines: Map<Name, LikeLines> = Map(),
  payments: Set<PaymentId>,
  // The payments with a recorded retry that no batch has yet.
  awaited: Set<PaymentId> = Set(),
  // For each `re_present` line that a doubt has replaced, the line that's shown instead.
  replaced: Map<Name, Name> = Map(),
}

// `earlier` has the rows of all the files before this one.
pub fn carry_out(edit ledger: Ledger, earlier: [Decided], requests: [Request]) -> List<Decided> {
  // No decision changes a match, or adds or removes an original or a return.
  claim ledger.has_same_items(old ledger) and ledger.keeps(old ledger)
  claim result.map(decided => decided.choice) == requests.map(request => request.choice)

  // A retry that's recorded is one more presentation than the batches have, so it counts once,
  // until it's taken back. A refused original is left out, so it's taken for that retry, just as
  // if it had come afterward.
  claim every payment: PaymentId {
    ledger.retried.get(payment)
      == if has_applied(result, :retried, payment) {
        times_accepted(ledger.entries.values(), payment) + 1
      } else if has_applied(result, :not_sent, payment) {
        none
      } else {
        (old ledger).retried.get(payment)
      }
  }

  // Only a recorded retry that's in no batch is taken back, and each one that is gets counted.
  claim every payment: PaymentId {
    if has_applied(result, :not_sent, payment) { is_awaited(old ledger, payment) }
  }

  claim counts_not_sent(ledger, old ledger, result)
  claim ignores_old_not_sent(result, earlier)

  // Taking back retries closes, voids and brings back no line but those payments' own.
  claim if requests.all(request => request.choice is :not_sent) {
    reopens_no_other(ledger, old ledger, result)
  }

  claim every payment: PaymentId {
    ledger.given_up.has(payment)
      == ((old ledger).given_up.has(payment) or has_applied(result, :no_retry, payment))
  }

  var listing = Listing.of(ledger, requests)
  seen = not_sent_rows(earlier, requests)
  var all = List<Decided>(), retried = Set<PaymentId>(), closed = Set<PaymentId>()
  for done, request in requests {
    invariant if requests[..done].all(each => each.choice is :not_sent) {
      closed.is_empty() and reopens_no_other(ledger, old ledger, all)
    }

    invariant every payment: PaymentId {
      ledger.retried.get(payment)
        == if has_applied(all, :not_sent, payment) {
          none
        } else {
          (old ledger).retried.get(payment)
        }
    }

    invariant every payment: PaymentId {
      retried.has(payment) == has_applied(all, :retried, payment)
        and ledger.given_up.has(payment)
          == ((old ledger).given_up.has(payment) or has_applied(all, :no_retry, payment))
    }

    Request { choice, comment, file, .. } = request
    name = apostrophes.best_reading(request.name, reading => listing.fit(reading))
    is_old = choice is :not_sent and apostrophes.is_among(request, name, seen)
    taken = if is_old { none } else { listing.take_line(name, choice) }
    is_applied = taken is not none or (choice is :no_retry and listing.payments.has(name.payment))
    if is_applied and choice is :no_retry { ledger.give_up(name.payment) }

    mark: Mark = if choice is :void { :void } else { :closed }
    match taken {
      none => {}
      some(:payment(_)) if choice is :retried => _ = retried.add(name.payment)
      some(:payment(_)) if choice is :not_sent => ledger.take_back_retry(name.payment, name.trace)
      some(:payment(_)) => _ = closed.add(name.payment)
      some(:unmatched(at, _)) => ledger.mark_return(name.trace, at, mark)
      some(:refused(at)) => ledger.mark_refusal(name.trace, at, mark)
    }

    outcome: Outcome = if is_applied { :applied } else { :ignored }
    all.push(Decided { name, choice, comment, outcome, file })
  }

  // Each of these goes through the whole ledger, so it's done once for the file.
  ledger.close_payments(closed)
  record_retries(edit ledger, retried)
  all
}

spec fn has_applied(all: [Decided], choice: Choice, payment: Str) -> Bool {
  any decided in all { is_applied_to(decided, choice, payment) }
}

spec fn is_applied_to(decided: Decided, choice: Choice, payment: Str) -> Bool {
  decided.choice == choice and decided.outcome is :applied and decided.name.payment == payment
}

spec fn is_awaited(ledger: Ledger, payment: PaymentId) -> Bool {
  (ledger.retried.get(payment) else 0) > times_presented(ledger.entries.values(), payment)
}

spec fn counts_not_sent(ledger: Ledger, earlier: Ledger, all: [Decided]) -> Bool {
  every payment: PaymentId {
    ledger.times_not_sent(payment)
      == earlier.times_not_sent(payment)
        + all.count(decided => is_applied_to(decided, :not_sent, payment))
  }
}

spec fn ignores_old_not_sent(all: [Decided], earlier: [Decided]) -> Bool {
  every decided in all {
    decided.outcome is :ignored or not decided.is_old_not_sent(earlier)
  }
}

spec fn reopens_no_other(ledger: Ledger, earlier: Ledger, all: [Decided]) -> Bool {
  every trace, was in earlier.entries {
    ledger.entries.get(trace) is some(now)
      and now.has_same_item_marks(was)
      and every payment: PaymentId {
        has_applied(all, :not_sent, payment) or now.has_closed(payment) == was.has_closed(payment)
      }
  }
}

// The name and the comment of each earlier `not_sent` that one of these rows may repeat. A retry
// that's recorded again has the same line, so only the comment tells a new row from an old one.
fn not_sent_rows(earlier: [Decided], requests: [Request]) -> Set<(Name, Text)> {
  claim every decided in earlier {
    if decided.choice is :not_sent and names_not_sent(requests, decided.name.trace) {
      result.has((decided.name, decided.comment))
    }
  }

  traces = not_sent_traces(requests)
  var rows = Set<(Name, Text)>()
  for decided in earlier {
    if decided.choice is :not_sent and traces.has(decided.name.trace) {
      _ = rows.add((decided.name, decided.comment))
    }
  }

  rows
}

spec fn names_not_sent(requests: [Request], trace: Str) -> Bool {
  any request in requests { request.choice is :not_sent and request.name.trace == trace }
}

fn not_sent_traces(requests: [Request]) -> Set<Text> {
  claim every trace: Text { result.has(trace) == names_not_sent(requests, trace) }

  var traces = Set<Text>()
  for request in requests {
    if request.choice is :not_sent { _ = traces.add(request.name.trace) }
  }

  traces
}

fn record_retries(edit ledger: Ledger, retried: Set<PaymentId>) {
  claim identical(ledger.entries, (old ledger).entries) and ledger.given_up == (old ledger).given_up
  claim ledger.not_sent == (old ledger).not_sent
  claim every payment: PaymentId {
    ledger.retried.get(payment)
      == if retried.has(payment) {
        times_accepted(ledger.entries.values(), payment) + 1
      } else {
        (old ledger).retried.get(payment)
      }
  }

  if retried.is_empty() { return }
  histories = returned_payments(ledger)
  for payment in retried {
    ledger.record_retry(payment, histories[payment].accepted + 1)
  }
}

fn Listing.of(ledger: Ledger, requests: [Request]) -> Listing {
  claim every payment in result.awaited { is_awaited(ledger, payment) }

  var listing = Listing { payments: known_payments(ledger, requests) }
  traces = Set.of(requests.map(request => copy request.name.trace))
  unsent = not_sent_traces(requests)
  doubtful = doubtful_payments(ledger)
  for payment, returned in returned_payments(ledger) {
    // Only `not_sent` may name a payment's closed line.
    trace = returned.latest.trace
    if not (unsent.has(trace) or (returned.is_open and traces.has(trace))) { continue }
    row = worklist.payment_row(ledger, payment, returned, doubtful.get(payment))
    listing.add(row, :payment(row.status), if returned.is_open { :open } else { :closed })
    if (ledger.retried.get(payment) else 0) > returned.presentations {
      _ = listing.awaited.add(payment)
    }

    if row.status is :needs_review {
      usual = row_but_for_doubt(ledger, payment, returned)
      if usual.status is :re_present { listing.replaced[name_of(usual)] = name_of(row) }
    }
  }

  for trace in traces {
    if ledger.entries.get(trace) is some(entry) { listing.add_entry(entry) }
  }

  listing
}

// A refused original is part of the doubt, which lasts until it's void. So it isn't a try here.
fn row_but_for_doubt(ledger: Ledger, payment: PaymentId, returned: Returned) -> Row {
  undoubted = Returned { ..returned, presentations: returned.accepted }
  worklist.payment_row(ledger, payment, undoubted, doubt: none)
}

fn Listing.add_entry(edit self, entry: Entry) {
  for at in 0..entry.returns.size {
    if worklist.unmatched_row(entry, at) is some(row) {
      @add(row, :unmatched(at, entry.standing(at)), entry.return_mark(at))
    }
  }

  for at, original in entry.refused {
    @add(worklist.refused_row(original), :refused(at), entry.refusal_mark(at))
  }
}

fn Listing.add(edit self, row: Row, line: Line, mark: Mark) {
  if mark is :void { return }
  edit like = @lines.get_or_insert(name_of(row), LikeLines {})
  if mark is :open { like.open.push_back(line) } else { like.closed.push_back(line) }
}

fn name_of(row: Row) -> Name {
  Name {
    status: row.status.name,
    payment: row.payment,
    trace: row.trace,
    amount: if row.amount is some(amount) { "{amount}" } else { "" },
    reason: row.reason,
    retries_left: if row.retries_left is some(left) { "{left}" } else { "" },
  }
}

// Returns none, and takes nothing, if there's no such line left or the choice doesn't suit it.
fn Listing.take_line(edit self, name: Name, choice: Choice) -> Line? {
  claim if result is some(line) { suits(choice, line) }
  claim if result is not none and choice is :not_sent { @awaited.has(name.payment) }

  // A retry that's in a batch has gone out, so offering it again would allow one try too many.
  if choice is :not_sent and not @awaited.has(name.payment) { return none }

  // The retry may have gone out before the doubt came. The payment still has only one line to take.
  if choice is :retried and @replaced.get(name) is some(shown) {
    return @lines[shown].open.pop_front().map(_ => Line.payment(:re_present))
  }

  edit like = @lines.get(name) else return none
  edit left = if like.open.is_empty() and choice is :void | :not_sent {
    like.closed
  } else {
    like.open
  }

  if suits(choice, try left.first()) { left.pop_front() } else { none }
}

fn Listing.fit(self, name: Name) -> Fit {
  if @lines.has(name) or @replaced.has(name) {
    :line
  } else if @payments.has(name.payment) {
    :payment
  } else {
    :nothing
  }
}

// Of the ids that these rows may mean, those that an original has.
fn known_payments(ledger: Ledger, requests: [Request]) -> Set<PaymentId> {
  named = apostrophes.possible_ids(requests)
  var known = Set<PaymentId>()
  for _, entry in ledger.entries {
    entry.each_original(original => {
      if named.has(original.payment) { _ = known.add(original.payment) }
    })
  }

  known
}

// Every original and every return that has been taken in, by trace number, and what the clerk has
// decided about them.
import bytes { Bytes }
import ./entries { Entry, Mark, Original, PaymentId, Return, Standing, Trace }

pub type Ledger {
  pub readonly entries: Map<Trace, Entry> = Map(),
  // The payments that have been marked `no_retry`.
  pub readonly given_up: Set<PaymentId> = Set(),
  // Which of a payment's tries its latest recorded retry is. payments.stet says how that's counted.
  pub readonly retried: Map<PaymentId, Size> = Map(),
  // How many of a payment's recorded retries have been taken back, if any have.
  pub readonly not_sent: Map<PaymentId, Int> = Map(),
}
  claim every trace, entry in @entries { entry.trace == trace }

  // Whatever comes, and in whatever order, no return or original is lost, no match is changed, and
  // no payment gets back the retries that it gave up.
  claim every method { @keeps(old self) }

pub Ledger is Bytes

pub fn Ledger.new() -> Ledger { Ledger {} }

pub spec fn Ledger.keeps(self, earlier: Ledger) -> Bool {
  every trace, entry in earlier.entries { @entries.get(trace) is some(now) and now.keeps(entry) }
    and @given_up.has_all(earlier.given_up)
}

spec fn Ledger.originals(self, trace: Trace) -> [Original] {
  if @entries.get(trace) is some(entry) { entry.originals() } else { [] }
}

spec fn Ledger.returns(self, trace: Trace) -> [Return] {
  if @entries.get(trace) is some(entry) { entry.returns } else { [] }
}

// Whether this is `earlier` with one more original, standing or refused, and nothing else.
pub spec fn Ledger.adds_original(self, earlier: Ledger, original: Original) -> Bool {
  @originals(original.trace) == earlier.originals(original.trace) + [original]
    and @returns(original.trace) == earlier.returns(original.trace)
    and @differs_only_at(earlier, original.trace)
}

// The same for a return, even one that's just like the one before.
pub spec fn Ledger.adds_return(self, earlier: Ledger, item: Return) -> Bool {
  @returns(item.trace) == earlier.returns(item.trace) + [item]
    and @originals(item.trace) == earlier.originals(item.trace)
    and @differs_only_at(earlier, item.trace)
}

// No decision has changed either, except that this trace number's closed lines may have come back.
spec fn Ledger.differs_only_at(self, earlier: Ledger, trace: Trace) -> Bool {
  every other: Trace {
    other == trace or @entries.get(other) == earlier.entries.get(other)
  }
    and @given_up == earlier.given_up
    and @retried == earlier.retried
    and @not_sent == earlier.not_sent
    and @entries.get(trace) is some(entry)
    and entry.hides_nothing_new(earlier.entries.get(trace))
}

// Whether this has just the originals, returns and matches that `earlier` had.
pub spec fn Ledger.has_same_items(self, earlier: Ledger) -> Bool {
  every trace: Trace {
    if earlier.entries.get(trace) is some(was) {
      @entries.get(trace) is some(now) and now.has_same_items(was)
    } else {
      not @entries.has(trace)
    }
  }
}

pub spec fn Ledger.differs_only_in_marks(self, earlier: Ledger) -> Bool {
  @has_same_items(earlier)
    and @given_up == earlier.given_up
    and @retried == earlier.retried
    and @not_sent == earlier.not_sent
}

pub spec fn Ledger.times_not_sent(self, payment: PaymentId) -> Int { @not_sent.get(payment) else 0 }

// `accepted` has the standing of each return that was being held for this original.
pub type Admission = accepted(List<Standing>) | trace_taken

pub fn Ledger.add_original(edit self, original: Original) -> Admission {
  claim (result is :accepted(_)) == ((old @entries).get(original.trace)?.original is none)
  claim if result is :accepted(_) { @entries.get(original.trace)?.original == original }
  claim @adds_original(old self, original)

  edit entry = @entries.get_or_insert_by(original.trace, () => Entry.new(original.trace))
  if not entry.add_original(original) { return :trace_taken }
  :accepted(List.filled_by(entry.returns.size, at => entry.standing(at)))
}

pub fn Ledger.add_return(edit self, item: Return) -> Standing {
  claim @adds_return(old self, item)

  edit entry = @entries.get_or_insert_by(item.trace, () => Entry.new(item.trace))
  entry.add_return(item)
}

pub fn Ledger.give_up(edit self, payment: PaymentId) {
  claim @given_up.has(payment)

  _ = @given_up.add(payment)
}

pub fn Ledger.record_retry(edit self, payment: PaymentId, presentation: Size) {
  @retried[payment] = presentation
}

// `trace` is the number on the payment's line, which comes back if it was closed. Any earlier
// retries still count: a retry is only offered once they've come back, so they're in batches.
pub fn Ledger.take_back_retry(edit self, payment: PaymentId, trace: Trace) {
  claim @has_same_items(old self) and @given_up == old @given_up
  claim every each: PaymentId {
    @retried.get(each) == if each == payment { none } else { (old @retried).get(each) }
      and @times_not_sent(each) == (old self).times_not_sent(each) + Int(each == payment)
  }

  claim every number, was in old @entries {
    @entries.get(number) is some(now) and now.has_same_item_marks(was) and every each: PaymentId {
      now.has_closed(each) == (was.has_closed(each) and (number != trace or each != payment))
    }
  }

  _ = @retried.swap_remove(payment)
  @not_sent.get_or_insert(payment, 0) += 1
  @entries[trace].reopen_payment(payment)
}

pub fn Ledger.mark_return(edit self, trace: Trace, at: Size, mark: Mark) {
  claim @differs_only_in_marks(old self)

  @entries[trace].mark_return(at, mark)
}

pub fn Ledger.mark_refusal(edit self, trace: Trace, at: Size, mark: Mark) {
  claim @differs_only_in_marks(old self)

  @entries[trace].mark_refusal(at, mark)
}

// A payment's line stays closed until an original or a return comes that has to do with it, or its
// retry is taken back.
pub fn Ledger.close_payments(edit self, payments: Set<PaymentId>) {
  claim @differs_only_in_marks(old self)
  claim if payments.is_empty() { identical(self, old self) }

  if payments.is_empty() { return }
  for at in 0..@entries.size { @entries.value_at(at).close_payments(payments) }
}

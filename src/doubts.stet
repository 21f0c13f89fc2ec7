// Finds the payments whose files can't settle whether they may be tried again.
import ./entries { Entry, Original, PaymentId, Trace }
import ./ledger { Ledger }
import ./payments { times_accepted, times_presented }
import ./reasons { retry_limit }

// A payment is in doubt if the trace number of any of its originals is, refused or not. What's void
// is left out, but what's only closed isn't.
pub spec fn is_in_doubt(entries: [Entry], payment: Str) -> Bool {
  any entry in entries { is_doubtful(entry) and entry.counts_for(payment) }
}

spec fn is_doubtful(entry: Entry) -> Bool {
  (any at in 0..entry.refused.size { entry.refusal_mark(at) is not :void })
    or any at, item in entry.returns {
      retry_limit(item.code) == 0
        and item.amount != entry.original?.amount
        and entry.return_mark(at) is not :void
    }
}

// Only a payment in doubt can have a refused original that counts as a try.
pub proof fn tries_are_accepted(entries: [Entry], payment: Str) {
  claim is_in_doubt(entries, payment)
    or times_presented(entries, payment) == times_accepted(entries, payment)

  if entries.size > 0 { tries_are_accepted(entries[..entries.size - 1], payment) }
}

pub table Cause | words: Str {
  reused        | "is on more than one original"
  final_code    | "has a return with a final code for another amount"
}

pub data Doubt { trace: Trace, cause: Cause }

pub fn Doubt.note(self) -> Text { "trace number {@trace} {@cause.words}" }

pub fn doubtful_payments(ledger: Ledger) -> Map<PaymentId, Doubt> {
  spec entries = ledger.entries.values()
  claim every payment: PaymentId { result.has(payment) == is_in_doubt(entries, payment) }

  var doubts = Map<PaymentId, Doubt>()
  for at in 0..ledger.entries.size {
    invariant every payment: PaymentId {
      doubts.has(payment) == is_in_doubt(entries[..at], payment)
    }

    add_doubts(edit doubts, ledger.entries.value_at(at))
  }

  doubts
}

fn add_doubts(edit doubts: Map<PaymentId, Doubt>, entry: Entry) {
  claim every payment: PaymentId {
    doubts.has(payment)
      == ((old doubts).has(payment) or (is_doubtful(entry) and entry.counts_for(payment)))
  }

  standing = entry.original else return
  cause = cause_of_doubt(entry, standing) else return
  doubt = Doubt { trace: entry.trace, cause }
  add_doubt(edit doubts, standing.payment, doubt)
  for at, other in entry.refused {
    invariant every payment: PaymentId {
      doubts.has(payment)
        == ((old doubts).has(payment) or standing.payment == payment or any each in 0..at {
          entry.refused[each].payment == payment and entry.refusal_mark(each) is not :void
        })
    }

    if entry.refusal_mark(at) is not :void { add_doubt(edit doubts, other.payment, doubt) }
  }
}

fn cause_of_doubt(entry: Entry, standing: Original) -> Cause? {
  for at in 0..entry.refused.size {
    if entry.refusal_mark(at) is not :void { return :reused }
  }

  for at, item in entry.returns {
    if entry.return_mark(at) is :void { continue }
    if item.amount != standing.amount and retry_limit(item.code) == 0 { return :final_code }
  }

  none
}

// Of several trace numbers, the first as text is kept, so the order of the files doesn't choose.
fn add_doubt(edit doubts: Map<PaymentId, Doubt>, payment: PaymentId, doubt: Doubt) {
  if doubts.get(payment) is some(known) and known.trace < doubt.trace { return }
  doubts[payment] = doubt
}

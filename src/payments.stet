// Gathers each payment's history, which the ledger has under the trace numbers that it went out
// with.
//
// A payment's tries are counted in three ways:
// - `accepted` is how many of its originals stand. A refused one never counts.
// - `presentations` adds the refused originals that the bank may have tried anyway. It's only more
//   than `accepted` while the payment is in doubt.
// - `Ledger.retried` is which try the clerk's latest recorded retry is: one more than `accepted`
//   was at the time. It's ahead of `presentations` until a batch has that retry.
//
// The worklist goes by `Returned.tries`, which is the larger of the last two. So a recorded retry
// counts at once, and not again when its batch comes. For example:
//
//     after                          accepted  presentations  retried  tries
//     a batch has 101, for 25.00     1         1              none     1
//     the clerk records a retry      1         1              2        2
//     a batch has 101, for 52.00     1         2              2        2
//     the clerk makes that one void  1         1              2        2
//     a batch has 102, for 25.00     2         2              2        2
import ./entries { Entry, Original, PaymentId, Return }
import ./ledger { Ledger }
import ./reasons { Code }

// What the rules count. Each of these is about some of the ledger's entries.

pub spec fn times_presented(entries: [Entry], payment: Str) -> Int {
  entries.sum(entry => presentations_in(entry, payment))
}

pub spec fn times_accepted(entries: [Entry], payment: Str) -> Int {
  entries.count(entry => entry.original?.payment == payment)
}

// Whether it has a recorded retry that no batch has yet.
pub spec fn is_awaited(ledger: Ledger, payment: PaymentId) -> Bool {
  (ledger.retried.get(payment) else 0) > times_presented(ledger.entries.values(), payment)
}

pub spec fn times_returned(entries: [Entry], payment: Str) -> Int {
  entries.count(entry => is_returned(entry, payment))
}

pub spec fn codes_of(entries: [Entry], payment: Str) -> [Code] {
  entries.flat_map(entry => codes_in(entry, payment))
}

pub spec fn is_match_of(entries: [Entry], payment: Str, item: Return) -> Bool {
  any entry in entries {
    is_returned(entry, payment) and entry.matched_return() == item
  }
}

// Whether the clerk has closed its line, and hasn't taken back its retry since, and nothing has
// come with its id or under the trace number of any of its originals.
pub spec fn is_closed(entries: [Entry], payment: Str) -> Bool {
  every entry in entries { not keeps_open(entry, payment) }
}

spec fn keeps_open(entry: Entry, payment: Str) -> Bool {
  not entry.has_closed(payment)
    and any original in entry.originals() { original.payment == payment }
}

spec fn presentations_in(entry: Entry, payment: Str) -> Int {
  first = entry.original else return 0
  Int(first.payment == payment)
    + range_list(0, entry.refused.size).count(at => is_refused_try(entry, at, payment))
}

spec fn is_refused_try(entry: Entry, at: Int, payment: Str) -> Bool {
  first = entry.original else return false
  other = entry.refused.get(at) else return false
  other.payment == payment
    and not (other.payment == first.payment and other.amount == first.amount)
    and entry.refusal_mark(at) is not :void
}

spec fn is_returned(entry: Entry, payment: Str) -> Bool {
  entry.matched is not none and entry.original is some(first) and first.payment == payment
}

spec fn codes_in(entry: Entry, payment: Str) -> List<Code> {
  first = entry.original else return []
  if first.payment != payment { return [] }
  entry.returns.filter(item => item.amount == first.amount).map(item => item.code)
}

// What `times_presented`, `times_returned` and `codes_of` say of each entry, in terms of its own
// fields.
pub proof fn history_is_whole(entries: [Entry], payment: Str) {
  // Each original that stands is a presentation, and so is each one that has come back.
  claim entries.count(entry => entry.original?.payment == payment)
    <= times_presented(entries, payment)
  claim times_returned(entries, payment) <= times_presented(entries, payment)

  // If all its presentations are back, it stands and is matched in each entry that it counts in.
  claim if times_returned(entries, payment) == times_presented(entries, payment) {
    every entry in entries {
      if entry.counts_for(payment) {
        entry.matched is not none and entry.original?.payment == payment
      }
    }
  }

  // Its codes include that of every return for the right amount.
  claim every entry in entries {
    every item in entry.returns {
      if entry.original?.payment == payment and entry.original?.amount == item.amount {
        codes_of(entries, payment).has(item.code)
      }
    }
  }

  if entries.size > 0 { history_is_whole(entries[..entries.size - 1], payment) }
}

// A payment that has come back at least once. `latest` is its match with the highest trace number.
pub data Returned {
  latest: Return,
  codes: List<Code> = [],
  matches: Size = 0,
  presentations: Size = 0,
  accepted: Size = 0,
  is_open: Bool = false,
}

pub fn Returned.tries(self, ledger: Ledger, payment: PaymentId) -> Size {
  max(@presentations, ledger.retried.get(payment) else 0)
}

// Whether the last of its tries is a recorded retry that no batch has yet.
pub fn Returned.awaits_retry(self, ledger: Ledger, payment: PaymentId) -> Bool {
  @tries(ledger, payment) > @presentations
}

pub fn returned_payments(ledger: Ledger) -> Map<PaymentId, Returned> {
  spec entries = ledger.entries.values()
  claim every payment: PaymentId {
    result.has(payment) == (times_returned(entries, payment) > 0)
  }

  claim every payment, returned in result {
    returned.presentations == times_presented(entries, payment)
      and returned.accepted == times_accepted(entries, payment)
      and returned.matches == times_returned(entries, payment)
      and returned.codes == codes_of(entries, payment)
      and is_match_of(entries, payment, returned.latest)
      and returned.is_open == not is_closed(entries, payment)
  }

  var payments = Map<PaymentId, Returned>()
  for at in 0..ledger.entries.size {
    invariant every payment: PaymentId {
      if payments.get(payment) is some(returned) {
        returned.presentations == 0
          and returned.accepted == 0
          and not returned.is_open
          and returned.matches == times_returned(entries[..at], payment)
          and returned.matches > 0
          and returned.codes == codes_of(entries[..at], payment)
          and is_match_of(entries, payment, returned.latest)
      } else {
        times_returned(entries[..at], payment) == 0 and codes_of(entries[..at], payment) == []
      }
    }

    add_match(edit payments, ledger.entries.value_at(at))
  }

  spec matched = payments
  for at in 0..ledger.entries.size {
    invariant every payment: PaymentId {
      has_counted(
        matched.get(payment),
        payments.get(payment),
        times_presented(entries[..at], payment),
        times_accepted(entries[..at], payment),
        not is_closed(entries[..at], payment),
      )
    }

    count_originals(edit payments, ledger.entries.value_at(at))
  }

  payments
}

fn add_match(edit payments: Map<PaymentId, Returned>, entry: Entry) {
  claim every payment: PaymentId {
    if is_returned(entry, payment) {
      payments.get(payment) is some(now)
        and now.matches == ((old payments).get(payment)?.matches else 0) + 1
        and now.presentations == ((old payments).get(payment)?.presentations else 0)
        and now.accepted == ((old payments).get(payment)?.accepted else 0)
        and now.is_open == ((old payments).get(payment)?.is_open else false)
        and now.codes == ((old payments).get(payment)?.codes else []) + codes_in(entry, payment)
        and (entry.matched_return() == now.latest
          or (old payments).get(payment)?.latest == now.latest)
    } else {
      payments.get(payment) == (old payments).get(payment) and codes_in(entry, payment) == []
    }
  }

  at = entry.matched else return
  original = entry.original else panic("a match has an original")
  edit returned = payments.get_or_insert(original.payment, Returned { latest: entry.returns[at] })
  returned.add(entry, at)
}

fn Returned.add(edit self, entry: Entry, matched: Size) {
  proved require entry.matched == matched
  claim @matches == old @matches + 1
    and @presentations == old @presentations
    and @accepted == old @accepted
    and @is_open == old @is_open
  claim entry.original is some(first) and @codes == old @codes + codes_in(entry, first.payment)
  claim @latest == old @latest or @latest == entry.returns[matched]

  @matches += 1
  if (entry.trace.size, entry.trace[..]) > (@latest.trace.size, @latest.trace[..]) {
    @latest = entry.returns[matched]
  }

  // A second return isn't matched, but its code counts. If it says that the account is closed, the
  // payment mustn't be tried again just because another return got here first.
  for at, item in entry.returns {
    if entry.standing(at) is :matched | :already_returned { @codes.push(item.code) }
  }
}

// Whether `now` is `was` with this many more presentations, of which so many were accepted, and
// with its line open if `opens`.
spec fn has_counted(was: Returned?, now: Returned?, more: Int, accepted: Int, opens: Bool) -> Bool {
  before = was else return now is none
  now is some(after)
    and after.presentations == before.presentations + more
    and after.accepted == before.accepted + accepted
    and after.is_open == (before.is_open or opens)
    and (after.latest, after.codes, after.matches) == (before.latest, before.codes, before.matches)
}

// What an original adds to its payment's counts.
table Role    | presentations: Size | accepted: Size {
  standing    | 1                   | 1
  refused_try | 1                   | 0
  not_a_try   | 0                   | 0
}

fn count_originals(edit payments: Map<PaymentId, Returned>, entry: Entry) {
  claim every payment: PaymentId {
    has_counted(
      (old payments).get(payment),
      payments.get(payment),
      presentations_in(entry, payment),
      Int(entry.original?.payment == payment),
      keeps_open(entry, payment),
    )
  }

  original = entry.original else return
  count_original(edit payments, entry, original, :standing)

  // Refusing an original doesn't stop the bank from trying it. So it counts against its payment,
  // unless it's only the same row sent again, or is void.
  for at, other in entry.refused {
    invariant every payment: PaymentId {
      has_counted(
        (old payments).get(payment),
        payments.get(payment),
        Int(original.payment == payment)
          + range_list(0, at).count(each => is_refused_try(entry, each, payment)),
        Int(original.payment == payment),
        not entry.has_closed(payment)
          and (original.payment == payment
            or entry.refused[..at].any(each => each.payment == payment)),
      )
    }

    is_repeat = other.payment == original.payment and other.amount == original.amount
    role: Role = if is_repeat or entry.refusal_mark(at) is :void {
      :not_a_try
    } else {
      :refused_try
    }

    count_original(edit payments, entry, other, role)
  }
}

// Whatever its role, an original keeps its payment's line open until that's closed in this entry.
fn count_original(
  edit payments: Map<PaymentId, Returned>,
  entry: Entry,
  original: Original,
  role: Role,
) {
  claim every payment: PaymentId {
    has_counted(
      (old payments).get(payment),
      payments.get(payment),
      if original.payment == payment { role.presentations } else { 0 },
      if original.payment == payment { role.accepted } else { 0 },
      original.payment == payment and not entry.has_closed(payment),
    )
  }

  edit returned = payments.get(original.payment) else return
  returned.presentations += role.presentations
  returned.accepted += role.accepted
  if not entry.has_closed(original.payment) { returned.is_open = true }
}

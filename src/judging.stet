// Carries out a file of decisions. Each row is judged by its decision's rule in rules.stet, against
// the worklist as it stood before the file.
import ./decisions { Choice, Decided, Outcome, Request }
import ./entries { PaymentId }
import ./ledger { Ledger }
import ./payments { is_awaited, returned_payments, times_accepted }
import ./rules { Judge }

// `earlier` has the rows of all the files before this one.
pub fn carry_out(edit ledger: Ledger, earlier: [Decided], requests: [Request]) -> List<Decided> {
  // No decision changes a match, or adds or removes an original or a return.
  claim ledger.has_same_items(old ledger) and ledger.keeps(old ledger)
  claim result.map(decided => decided.choice) == requests.map(request => request.choice)

  // A retry that's recorded is one more presentation than the batches have, so it counts once,
  // until it's taken back. A refused original is left out, so it's taken for that retry, just as
  // if it had come afterward.
  claim every payment: PaymentId {
    ledger.retried.get(payment)
      == if has_applied(result, :retried, payment) {
        times_accepted(ledger.entries.values(), payment) + 1
      } else if has_applied(result, :not_sent, payment) {
        none
      } else {
        (old ledger).retried.get(payment)
      }
  }

  // Only a recorded retry that's in no batch is taken back, and each one that is gets counted.
  claim every payment: PaymentId {
    if has_applied(result, :not_sent, payment) { is_awaited(old ledger, payment) }
  }

  claim counts_not_sent(ledger, old ledger, result)
  claim ignores_old_not_sent(result, earlier)

  // Taking back retries closes, voids and brings back no line but those payments' own.
  claim if requests.all(request => request.choice is :not_sent) {
    reopens_no_other(ledger, old ledger, result)
  }

  claim every payment: PaymentId {
    ledger.given_up.has(payment)
      == ((old ledger).given_up.has(payment) or has_applied(result, :no_retry, payment))
  }

  var judge = Judge.new(ledger, earlier, requests)
  var all = List<Decided>(), retried = Set<PaymentId>(), closed = Set<PaymentId>()
  for done, request in requests {
    invariant if requests[..done].all(each => each.choice is :not_sent) {
      closed.is_empty() and reopens_no_other(ledger, old ledger, all)
    }

    invariant counts_not_sent(ledger, old ledger, all)
    invariant every payment: PaymentId {
      ledger.retried.get(payment)
        == if has_applied(all, :not_sent, payment) {
          none
        } else {
          (old ledger).retried.get(payment)
        }
    }

    invariant every payment: PaymentId {
      retried.has(payment) == has_applied(all, :retried, payment)
        and ledger.given_up.has(payment)
          == ((old ledger).given_up.has(payment) or has_applied(all, :no_retry, payment))
    }

    Request { choice, comment, file, .. } = request
    name = judge.listing.reading(request.name)
    effect = judge.rule_on(request, name)
    match effect {
      none => {}
      some(:record_retry) => _ = retried.add(name.payment)
      some(:mark(:payment(_), _)) => _ = closed.add(name.payment)
      some(:mark(:unmatched(at, _), mark)) => ledger.mark_return(name.trace, at, mark)
      some(:mark(:refused(at), mark)) => ledger.mark_refusal(name.trace, at, mark)
      some(:give_up(closes_line)) => {
        ledger.give_up(name.payment)
        if closes_line { _ = closed.add(name.payment) }
      }
      some(:take_back_retry) => ledger.take_back_retry(name.payment, name.trace)
    }

    outcome: Outcome = if effect is none { :ignored } else { :applied }
    all.push(Decided { name, choice, comment, outcome, file })
  }

  // Each of these goes through the whole ledger, so it's done once for the file.
  ledger.close_payments(closed)
  record_retries(edit ledger, retried)
  all
}

spec fn has_applied(all: [Decided], choice: Choice, payment: Str) -> Bool {
  any decided in all { is_applied_to(decided, choice, payment) }
}

spec fn is_applied_to(decided: Decided, choice: Choice, payment: Str) -> Bool {
  decided.choice == choice and decided.outcome is :applied and decided.name.payment == payment
}

spec fn counts_not_sent(ledger: Ledger, earlier: Ledger, all: [Decided]) -> Bool {
  every payment: PaymentId {
    ledger.times_not_sent(payment)
      == earlier.times_not_sent(payment)
        + all.count(decided => is_applied_to(decided, :not_sent, payment))
  }
}

spec fn ignores_old_not_sent(all: [Decided], earlier: [Decided]) -> Bool {
  every decided in all {
    decided.outcome is :ignored or not decided.is_old_not_sent(earlier)
  }
}

spec fn reopens_no_other(ledger: Ledger, earlier: Ledger, all: [Decided]) -> Bool {
  every trace, was in earlier.entries {
    ledger.entries.get(trace) is some(now)
      and now.has_same_item_marks(was)
      and every payment: PaymentId {
        has_applied(all, :not_sent, payment) or now.has_closed(payment) == was.has_closed(payment)
      }
  }
}

fn record_retries(edit ledger: Ledger, retried: Set<PaymentId>) {
  claim identical(ledger.entries, (old ledger).entries) and ledger.given_up == (old ledger).given_up
  claim ledger.not_sent == (old ledger).not_sent
  claim every payment: PaymentId {
    ledger.retried.get(payment)
      == if retried.has(payment) {
        times_accepted(ledger.entries.values(), payment) + 1
      } else {
        (old ledger).retried.get(payment)
      }
  }

  if retried.is_empty() { return }
  histories = returned_payments(ledger)
  for payment in retried {
    ledger.record_retry(payment, histories[payment].accepted + 1)
  }
}

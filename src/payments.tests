import ./judging
import ./samples { ledger_of, requested, returned, sent }

// Rent's `accepted`, `presentations`, `retried` and `tries`.
fn counts(ledger: Ledger) -> (Size, Size, Size?, Size) {
  rent = returned_payments(ledger)["rent"]
  (rent.accepted, rent.presentations, ledger.retried.get("rent"), rent.tries(ledger, "rent"))
}

test "the counts of tries differ as the example at the top of payments.stet shows" {
  var ledger = ledger_of([sent("101", 25)], [returned("101", 25)])
  expect counts(ledger) == (1, 1, none, 1)
  _ = judging.carry_out(edit ledger, [], requested(["re_present,rent,101,25,R01,2,retried"]))
  expect counts(ledger) == (1, 1, 2, 2)
  _ = ledger.add_original(sent("101", 52))
  expect counts(ledger) == (1, 2, 2, 2)
  _ = judging.carry_out(edit ledger, [], requested(["refused,rent,101,52,,,void"]))
  expect counts(ledger) == (1, 1, 2, 2)
  _ = ledger.add_original(sent("102", 25))
  expect counts(ledger) == (2, 2, 2, 2)
}

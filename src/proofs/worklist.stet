// Lemmas that lead from the worklist's counts to the claims about harm.
part of worklist

proof fn retry_is_fair(row: Row, ledger: Ledger) {
  spec entries = ledger.entries.values()
  claim if has_right_allowance(row, ledger) and row.status is :re_present {
    row.retries_left is some(left) and is_fair_to_retry(entries, row.payment, left)
  }

  payments.history_is_whole(entries, row.payment)
}

proof fn each_return_is_counted(entries: [Entry]) {
  claim every item: Return { entries.sum(entry => times_unmatched(entry, item)) >= 0 }
  claim every entry in entries {
    every at, item in entry.returns {
      if entry.matched == at {
        entry.original is some(original) and times_returned(entries, original.payment) > 0
      } else {
        entry.return_mark(at) is not :open or entries.sum(each => times_unmatched(each, item)) > 0
      }
    }
  }

  if entries.size > 0 { each_return_is_counted(entries[..entries.size - 1]) }
}

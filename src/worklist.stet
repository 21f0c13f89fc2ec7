// The clerk's worklist, which accounts for every return in the ledger.
import csv
import ./entries { Amount, Entry, Original, PaymentId, Return }
import ./ledger { Ledger }
import ./payments { Returned, codes_of, returned_payments, times_presented, times_returned }
import ./reasons { History, retry_limit }

// The worklist has these in this order.
pub type Status = rejected_file | re_present | unmatched | refused | final_failure | presented_again

// A cell that doesn't apply is left blank.
pub data Row {
  status: Status,
  payment: Text = "",
  trace: Text = "",
  amount: Amount? = none,
  reason: Text = "",
  retries_left: Size? = none,
  note: Text,
  file: Text,
}

Row is csv.Csv

pub fn rows(ledger: Ledger) -> List<Row> {
  spec entries = ledger.entries.values()
  claim every row in result { has_right_allowance(row, entries) }

  // A payment that has come back has one line, and any other has none.
  claim every payment: PaymentId {
    result.count(row => shows_payment(row, payment)) == Int(times_returned(entries, payment) > 0)
  }

  // The customer's side, in words that don't depend on the table or on how a history is gathered.
  claim every row in result {
    if row.status is :re_present {
      row.retries_left is some(left) and is_fair_to_retry(entries, row.payment, left)
    }
  } by {
    retry_is_fair(row, entries)
  }

  all = payment_rows(ledger) + other_rows(ledger)
  all.sorted_by(row => (Int(row.status), row.trace[..]))
}

spec fn shows_payment(row: Row, payment: Str) -> Bool {
  row.payment == payment and row.retries_left is not none
}

// Only a payment's line has an allowance, which is what the payment's whole history leaves.
spec fn has_right_allowance(row: Row, entries: [Entry]) -> Bool {
  left = row.retries_left else return row.status is :unmatched | :refused
  codes = codes_of(entries, row.payment)
  presented = times_presented(entries, row.payment)
  limit = retry_limit(row.reason)
  is_out = times_returned(entries, row.payment) < presented
  codes.any(code => code == row.reason)
    and every code in codes { limit <= retry_limit(code) }
    and left == if is_out { 0 } else { max(limit - (presented - 1), 0) }
    and row.status
      == if left > 0 {
        :re_present
      } else if is_out and limit > 0 {
        :presented_again
      } else {
        :final_failure
      }
}

// Every try at the payment has come back, and only for lack of funds. With `more` tries, there will
// have been three at most.
spec fn is_fair_to_retry(entries: [Entry], payment: Str, more: Int) -> Bool {
  entries.count(entry => entry.original?.payment == payment) + more <= 3
    and every entry in entries {
      every original in entry.originals() {
        if original.payment == payment {
          entry.matched is not none
            and entry.original?.payment == payment
            and entry.original?.amount == original.amount
            and every item in entry.returns {
              item.amount != original.amount or item.code == "R01" or item.code == "R09"
            }
        }
      }
    }
}

proof fn retry_is_fair(row: Row, entries: [Entry]) {
  claim if has_right_allowance(row, entries) and row.status is :re_present {
    row.retries_left is some(left) and is_fair_to_retry(entries, row.payment, left)
  }

  payments.history_is_whole(entries, row.payment)
}

fn payment_rows(ledger: Ledger) -> List<Row> {
  spec entries = ledger.entries.values()
  claim every row in result {
    row.retries_left is not none and has_right_allowance(row, entries)
  }

  claim every payment: PaymentId {
    result.count(row => shows_payment(row, payment)) == Int(times_returned(entries, payment) > 0)
  }

  var all = List<Row>()
  for payment, returned in returned_payments(ledger) { all.push(payment_row(payment, returned)) }
  all
}

fn payment_row(payment: PaymentId, returned: Returned) -> Row {
  claim result.payment == payment
  claim result.retries_left is some(left)
    and (result.status is :re_present) == (left > 0)
    and every code in returned.codes { left <= retry_limit(code) }

  Returned { latest, codes, matches, presentations } = returned
  decision = reasons.decide(History {
    presentations,
    outstanding: presentations - matches,
    codes: codes.sorted(),
  })

  status: Status = match decision.verdict {
    :present_again => :re_present
    :final_code | :retries_used => :final_failure
    :outstanding => :presented_again
  }

  Row {
    status,
    payment,
    trace: latest.trace,
    amount: latest.amount,
    reason: decision.code,
    retries_left: decision.allowance,
    note: "{reasons.meaning(decision.code)} ({matches} of {presentations} came back)",
    file: latest.file,
  }
}

// The lines for returns that weren't matched, and for originals that were refused.
fn other_rows(ledger: Ledger) -> List<Row> {
  claim every row in result {
    row.retries_left is none and row.status is :unmatched | :refused
  }

  var all = List<Row>()
  for _, entry in ledger.entries {
    for at in 0..entry.returns.size {
      if unmatched_row(entry, at) is some(row) { all.push(row) }
    }

    for original in entry.refused { all.push(refused_row(original)) }
  }

  all
}

fn unmatched_row(entry: Entry, at: Size) -> Row? {
  require at < entry.returns.size
  claim (result is none) == (entry.matched == at)

  note = match entry.standing(at) {
    :matched => return none
    :held => "held until its original arrives"
    :already_returned => "its original has already been returned"
    :wrong_amount => "its original is for {(entry.original else panic("it isn't held")).amount}"
  }

  Return { trace, amount, code, file } = entry.returns[at]
  payment = entry.original?.payment else ""
  Row { status: :unmatched, payment, trace, amount, reason: code, note, file }
}

fn refused_row(original: Original) -> Row {
  Original { trace, amount, payment, file } = original
  note = "an earlier original has this trace number"
  Row { status: :refused, payment, trace, amount, note, file }
}

// The clerk opens this in a spreadsheet, which would round a trace number that wasn't marked as a
// code, and would misread accents without the byte-order mark.
pub fn to_csv(all: [Row]) -> Text {
  var sheet = csv.Writer.for_people(',', [:general, :words, :codes], line_ending: :lf)
  sheet.write_header<Row>()
  for row in all {
    sheet.write_record(row) catch e { panic("a row can be written: {e}") }
  }

  "\u{feff}" + sheet.take_text()
}

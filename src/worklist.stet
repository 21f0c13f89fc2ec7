// The clerk's worklist, which accounts for every return in the ledger.
import csv
import ./entries { Amount, Entry, Original, PaymentId, Return }
import ./ledger { Ledger }
import ./payments { Returned, returned_payments }
import ./reasons { History }

// The worklist has these in this order.
pub type Status = rejected_file | re_present | unmatched | refused | final_failure | presented_again

// A cell that doesn't apply is left blank.
pub data Row {
  status: Status,
  payment: Text = "",
  trace: Text = "",
  amount: Amount? = none,
  reason: Text = "",
  retries_left: Size? = none,
  note: Text,
  file: Text,
}

Row is csv.Csv

pub fn rows(ledger: Ledger) -> List<Row> {
  var all = List<Row>()
  for payment, returned in returned_payments(ledger) { all.push(payment_row(payment, returned)) }
  for _, entry in ledger.entries {
    for at in 0..entry.returns.size {
      if unmatched_row(entry, at) is some(row) { all.push(row) }
    }

    for original in entry.refused { all.push(refused_row(original)) }
  }

  all.sorted_by(row => (Int(row.status), row.trace[..]))
}

fn payment_row(payment: PaymentId, returned: Returned) -> Row {
  claim result.retries_left is some(left)
    and (result.status is :re_present) == (left > 0)
    and every code in returned.codes { left <= reasons.retry_limit(code) }

  Returned { latest, codes, matches, presentations } = returned
  decision = reasons.decide(History {
    presentations,
    outstanding: presentations - matches,
    codes: codes.sorted(),
  })

  status: Status = match decision.verdict {
    :present_again => :re_present
    :final_code | :retries_used => :final_failure
    :outstanding => :presented_again
  }

  Row {
    status,
    payment,
    trace: latest.trace,
    amount: latest.amount,
    reason: decision.code,
    retries_left: decision.allowance,
    note: "{reasons.meaning(decision.code)} ({matches} of {presentations} came back)",
    file: latest.file,
  }
}

fn unmatched_row(entry: Entry, at: Size) -> Row? {
  require at < entry.returns.size
  claim (result is none) == (entry.matched == at)

  note = match entry.standing(at) {
    :matched => return none
    :held => "held until its original arrives"
    :already_returned => "its original has already been returned"
    :wrong_amount => "its original is for {(entry.original else panic("it isn't held")).amount}"
  }

  Return { trace, amount, code, file } = entry.returns[at]
  payment = entry.original?.payment else ""
  Row { status: :unmatched, payment, trace, amount, reason: code, note, file }
}

fn refused_row(original: Original) -> Row {
  Original { trace, amount, payment, file } = original
  note = "an earlier original has this trace number"
  Row { status: :refused, payment, trace, amount, note, file }
}

// The clerk opens this in a spreadsheet, which would round a trace number that wasn't marked as a
// code, and would misread accents without the byte-order mark.
pub fn to_csv(all: [Row]) -> Text {
  var sheet = csv.Writer.for_people(',', [:general, :words, :codes], line_ending: :lf)
  sheet.write_header<Row>()
  for row in all {
    sheet.write_record(row) catch e { panic("a row can be written: {e}") }
  }

  "\u{feff}" + sheet.take_text()
}

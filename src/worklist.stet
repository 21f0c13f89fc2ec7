// The clerk's worklist, which accounts for every return that the clerk hasn't dealt with.
part proofs/worklist

import csv
import ./doubts { Doubt, doubtful_payments, is_in_doubt }
import ./entries { Amount, Entry, Original, PaymentId, Return }
import ./ledger { Ledger }
import ./payments {
  Returned, codes_of, is_closed, is_match_of, returned_payments, times_presented, times_returned,
}
import ./reasons { History, retry_limit }

// The worklist has these in this order.
pub type Status =
  | rejected_file
  | re_present
  | needs_review
  | unmatched
  | refused
  | final_failure
  | presented_again

// A cell that doesn't apply is left blank.
pub data Row {
  status: Status,
  payment: Text = "",
  trace: Text = "",
  amount: Amount? = none,
  reason: Text = "",
  retries_left: Size? = none,
  note: Text,
  file: Text,
}

Row is csv.Csv

pub fn rows(ledger: Ledger) -> List<Row> {
  spec entries = ledger.entries.values()
  claim every row in result { has_right_allowance(row, ledger) }

  // A payment that has come back has one line, unless that's closed, and any other has none.
  claim every payment: PaymentId {
    result.count(row => shows_payment(row, payment)) == Int(has_line(entries, payment))
  }

  // That line has the trace number and amount of one of the payment's own matches.
  claim every row in result { row.retries_left is none or shows_a_match(row, entries) }

  // A return has a line for each time that it came, apart from those that were matched, closed or
  // void.
  claim every item: Return {
    result.count(row => shows_unmatched(row, item))
      == entries.sum(entry => times_unmatched(entry, item))
  }

  // A refused original has a line for each time that it was refused, unless that's closed or void.
  claim every original: Original {
    result.count(row => shows_refused(row, original))
      == entries.sum(entry => times_refused(entry, original))
  }

  // The clerk's side: no return is missing that the clerk hasn't dealt with. A matched one is on
  // its payment's line.
  claim every entry in entries {
    every at, item in entry.returns {
      if entry.matched == at {
        entry.original is some(original)
          and (entry.has_closed(original.payment)
            or result.any(row => shows_payment(row, original.payment)))
      } else {
        entry.return_mark(at) is not :open or result.any(row => shows_unmatched(row, item))
      }
    }
  }

  // The customer's side, in words that don't depend on the table or on how a history is gathered.
  claim every row in result {
    if row.status is :re_present {
      row.retries_left is some(left) and is_fair_to_retry(entries, row.payment, left)
    }
  } by {
    retry_is_fair(row, ledger)
  }

  // A payment isn't offered if the clerk has given up on it, or has sent a retry that isn't back.
  claim every row in result {
    row.status is not :re_present
      or (not ledger.given_up.has(row.payment)
        and times_returned(entries, row.payment) >= (ledger.retried.get(row.payment) else 0))
  }

  proof each_return_is_counted(entries)
  all = payment_rows(ledger) + other_rows(ledger)
  all.sorted_by(row => (Int(row.status), row.trace[..]))
}

spec fn has_line(entries: [Entry], payment: Str) -> Bool {
  times_returned(entries, payment) > 0 and not is_closed(entries, payment)
}

spec fn shows_payment(row: Row, payment: Str) -> Bool {
  row.payment == payment and row.retries_left is not none
}

spec fn shows_a_match(row: Row, entries: [Entry]) -> Bool {
  any item: Return {
    is_match_of(entries, row.payment, item) and is_about(row, item)
  }
}

spec fn shows_unmatched(row: Row, item: Return) -> Bool {
  row.status is :unmatched and row.reason == item.code and is_about(row, item)
}

spec fn is_about(row: Row, item: Return) -> Bool {
  row.trace == item.trace and row.amount == item.amount and row.file == item.file
}

spec fn shows_refused(row: Row, original: Original) -> Bool {
  row.status is :refused
    and row.payment == original.payment
    and row.trace == original.trace
    and row.amount == original.amount
    and row.file == original.file
}

spec fn times_unmatched(entry: Entry, item: Return) -> Int {
  range_list(0, entry.returns.size).count(at => is_open_return(entry, at, item))
}

spec fn is_open_return(entry: Entry, at: Int, item: Return) -> Bool {
  entry.returns.get(at) == item and entry.matched != at and entry.return_mark(at) is :open
}

spec fn times_refused(entry: Entry, original: Original) -> Int {
  range_list(0, entry.refused.size).count(at => is_open_refusal(entry, at, original))
}

spec fn is_open_refusal(entry: Entry, at: Int, original: Original) -> Bool {
  entry.refused.get(at) == original and entry.refusal_mark(at) is :open
}

// Only a payment's line has an allowance, which is what the payment's whole history leaves. A
// doubt takes it away, but doesn't reopen a final failure.
spec fn has_right_allowance(row: Row, ledger: Ledger) -> Bool {
  left = row.retries_left else return row.status is :unmatched | :refused
  entries = ledger.entries.values()
  is_given_up = ledger.given_up.has(row.payment)
  codes = codes_of(entries, row.payment)
  presented = max(times_presented(entries, row.payment), ledger.retried.get(row.payment) else 0)
  limit = retry_limit(row.reason)
  is_out = times_returned(entries, row.payment) < presented
  earned = if is_out or is_given_up { 0 } else { max(limit - (presented - 1), 0) }
  is_final = is_given_up or (earned == 0 and not (is_out and limit > 0))
  codes.any(code => code == row.reason)
    and every code in codes { limit <= retry_limit(code) }
    and left == if is_in_doubt(entries, row.payment) { 0 } else { earned }
    and row.status
      == if is_final {
        :final_failure
      } else if is_in_doubt(entries, row.payment) {
        :needs_review
      } else if is_out {
        :presented_again
      } else {
        :re_present
      }
}

// Every try at the payment had a trace number to itself, and has come back. No return with that
// number, for any amount, gave a reason but lack of funds. With `more` tries, there will have been
// three at most. A void original is left out, and so is a void return, but only for another amount.
spec fn is_fair_to_retry(entries: [Entry], payment: Str, more: Int) -> Bool {
  entries.count(entry => entry.original?.payment == payment) + more <= 3
    and every entry in entries {
      if entry.counts_for(payment) {
        entry.original?.payment == payment
          and entry.matched is not none
          and (every at in 0..entry.refused.size { entry.refusal_mark(at) is :void })
          and every at, item in entry.returns {
            item.code == "R01"
              or item.code == "R09"
              or (entry.return_mark(at) is :void and item.amount != entry.original?.amount)
          }
      }
    }
}

fn payment_rows(ledger: Ledger) -> List<Row> {
  spec entries = ledger.entries.values()
  claim every row in result {
    row.retries_left is not none
      and has_right_allowance(row, ledger)
      and shows_a_match(row, entries)
  }

  claim every payment: PaymentId {
    result.count(row => shows_payment(row, payment)) == Int(has_line(entries, payment))
  }

  doubtful = doubtful_payments(ledger)
  var all = List<Row>()
  for payment, returned in returned_payments(ledger) {
    if returned.is_open {
      all.push(payment_row(ledger, payment, returned, doubtful.get(payment)))
    }
  }

  all
}

pub fn payment_row(ledger: Ledger, payment: PaymentId, returned: Returned, doubt: Doubt?) -> Row {
  claim result.payment == payment and is_about(result, returned.latest)
  claim result.retries_left is some(left)
    and (result.status is :re_present) == (left > 0)
    and every code in returned.codes { left <= retry_limit(code) }

  Returned { latest, codes, matches, .. } = returned
  tries = returned.tries(ledger, payment)
  assessment = reasons.assess(History {
    presentations: tries,
    outstanding: tries - matches,
    codes: codes.sorted(),
  })

  status: Status = match assessment.verdict {
    :present_again => :re_present
    :final_code | :retries_used => :final_failure
    :outstanding => :presented_again
  }

  not_sent = if ledger.not_sent.get(payment) is some(count) { ", {count} not sent" } else { "" }
  row = Row {
    status,
    payment,
    trace: latest.trace,
    amount: latest.amount,
    reason: assessment.code,
    retries_left: assessment.allowance,
    note: "{reasons.meaning(assessment.code)} ({matches} of {tries} came back{not_sent})",
    file: latest.file,
  }

  if ledger.given_up.has(payment) {
    Row { ..row, status: :final_failure, retries_left: 0, note: "marked no_retry: {row.note}" }
  } else if doubt is some(found) and status is :re_present | :presented_again {
    Row { ..row, status: :needs_review, retries_left: 0, note: found.note() }
  } else {
    row
  }
}

// The lines for returns that weren't matched, and for originals that were refused.
fn other_rows(ledger: Ledger) -> List<Row> {
  spec entries = ledger.entries.values()
  claim lists_the_rest(result, entries)

  var all = List<Row>()
  for at in 0..ledger.entries.size {
    invariant lists_the_rest(all, entries[..at])

    entry = ledger.entries.value_at(at)
    all.append(unmatched_rows(entry))
    all.append(refused_rows(entry))
  }

  all
}

spec fn lists_the_rest(all: [Row], entries: [Entry]) -> Bool {
  every row in all {
    row.retries_left is none and row.status is :unmatched | :refused
  }
    and every item: Return {
      all.count(row => shows_unmatched(row, item))
        == entries.sum(entry => times_unmatched(entry, item))
    }
    and every original: Original {
      all.count(row => shows_refused(row, original))
        == entries.sum(entry => times_refused(entry, original))
    }
}

fn unmatched_rows(entry: Entry) -> List<Row> {
  claim every row in result { row.retries_left is none and row.status is :unmatched }
  claim every item: Return {
    result.count(row => shows_unmatched(row, item)) == times_unmatched(entry, item)
  }

  var all = List<Row>()
  for at in 0..entry.returns.size {
    invariant every item: Return {
      all.count(row => shows_unmatched(row, item))
        == range_list(0, at).count(each => is_open_return(entry, each, item))
    }

    if unmatched_row(entry, at) is some(row) and entry.return_mark(at) is :open { all.push(row) }
  }

  all
}

pub fn unmatched_row(entry: Entry, at: Size) -> Row? {
  require at < entry.returns.size
  claim (result is none) == (entry.matched == at)
  claim if result is some(row) {
    row.retries_left is none and shows_unmatched(row, entry.returns[at])
  }

  note = match entry.standing(at) {
    :matched => return none
    :held => "held until its original arrives"
    :already_returned => "its original has already been returned"
    :wrong_amount => "its original is for {(entry.original else panic("it isn't held")).amount}"
  }

  Return { trace, amount, code, file } = entry.returns[at]
  payment = entry.original?.payment else ""
  Row { status: :unmatched, payment, trace, amount, reason: code, note, file }
}

fn refused_rows(entry: Entry) -> List<Row> {
  claim every row in result { row.retries_left is none and row.status is :refused }
  claim every original: Original {
    result.count(row => shows_refused(row, original)) == times_refused(entry, original)
  }

  var all = List<Row>()
  for at, refused in entry.refused {
    invariant every original: Original {
      all.count(row => shows_refused(row, original))
        == range_list(0, at).count(each => is_open_refusal(entry, each, original))
    }

    if entry.refusal_mark(at) is :open { all.push(refused_row(refused)) }
  }

  all
}

pub fn refused_row(original: Original) -> Row {
  Original { trace, amount, payment, file } = original
  note = "an earlier original has this trace number"
  Row { status: :refused, payment, trace, amount, note, file }
}

// The clerk opens this in a spreadsheet, which would round a trace number that had no apostrophe
// before it, and would misread accents without the byte-order mark.
pub fn to_csv(all: [Row]) -> Text {
  claim csv.Writer.write_record.calls.size == all.size
  claim every row in all {
    any csv.Writer.write_record<Row>(_, written) returned _ { written == row }
  }

  var sheet = csv.Writer.for_people(',', [:general, :words, :codes], line_ending: :lf)
  sheet.write_header<Row>()
  for row in all {
    sheet.write_record(row) catch e { panic("a row can be written: {e}") }
  }

  "\u{feff}" + sheet.take_text()
}

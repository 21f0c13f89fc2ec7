import csv
import ./entries { Amount, Return }
import ./formats
import ./reasons { Code }
import ./samples { ledger_of, requested, returned, sent }
import ./worklist

// Carries out a file with these rows, and returns their outcomes. No row counts as an old one.
fn decide(edit ledger: Ledger, rows: List<Text>) -> Text {
  carry_out(edit ledger, [], requested(rows)).map(decided => decided.outcome.name).join(" ")
}

// The six cells of each line of the worklist.
fn listed(ledger: Ledger) -> List<Text> {
  sheet = csv.rows(worklist.to_csv(worklist.rows(ledger)), ',') catch e { panic("{e}") }
  sheet[1..].map(cells => cells[..6].join(","))
}

fn first_note(ledger: Ledger) -> Text { worklist.rows(ledger)[0].note }

test "no_retry goes by the payment alone, and lasts whatever comes later" {
  var ledger = ledger_of([sent("1", 5)], [returned("1", 5)])
  expect decide(edit ledger, [",rent,,,,,no_retry", "re_present,gas,1,5,R01,2,no_retry"])
    == "applied ignored"
  expect listed(ledger) == ["final_failure,rent,1,5.00,R01,0"]
  expect worklist.rows(ledger)[0].note == "marked no_retry: insufficient funds (1 of 1 came back)"

  _ = ledger.add_original(sent(each("1", "2"), 5))
  expect listed(ledger).last() == "final_failure,rent,1,5.00,R01,0"
}

test "no_retry applies to a payment that has no line yet, or only a refused original" {
  var ledger = ledger_of([sent("1", 5), sent("2", 5, "water"), sent("2", 5, "gas")], [])
  expect decide(edit ledger, [",rent,,,,,no_retry", ",gas,,,,,no_retry"]) == "applied applied"
  _ = ledger.add_return(returned("1", 5))
  expect listed(ledger) == ["refused,gas,2,5.00,,", "final_failure,rent,1,5.00,R01,0"]
}

test "a payment is found with or without an apostrophe, even if its id begins with one" {
  (id, listed_id) = each(("007", "'007"), ("=x", "'=x"), ("'007", "''007"), ("'tis", "'tis"))
  var ledger = ledger_of([sent("1", 5, id)], [])
  expect decide(edit ledger, [",{each(id, listed_id)},,,,,no_retry"]) == "applied"
  expect ledger.given_up.keys() == [id]
}

test "a recorded retry counts at once, and not again when its batch comes" {
  var ledger = ledger_of([sent("1", 5)], [returned("1", 5)])
  for number in 1..=2 {
    expect decide(edit ledger, ["re_present,rent,{number},5,R01,{3 - number},retried"]) == "applied"
    expect listed(ledger) == ["presented_again,rent,{number},5.00,R01,0"]
    before = worklist.rows(ledger)
    expect before[0].note == "insufficient funds ({number} of {number + 1} came back)"

    _ = ledger.add_original(sent("{number + 1}", 5))
    expect worklist.rows(ledger) == before
    _ = ledger.add_return(returned("{number + 1}", 5))
  }

  expect listed(ledger) == ["final_failure,rent,3,5.00,R01,0"]
}

test "a row that's wrong in any one cell names no line" {
  var ledger = ledger_of([sent("1", 5), sent("2", 5, "gas")], [returned("1", 5), returned("2", 5)])
  var cells: List<Text> = ["re_present", "rent", "1", "5", "R01", "2", "retried"]
  wrong = ["presented_again", "gas", "01", "5.01", "R09", "1"]
  at = each(0..6)
  cells[at] = each(wrong[at], "")
  before = listed(ledger)
  expect decide(edit ledger, [cells.join(",")]) == "ignored" and listed(ledger) == before
}

test "a line is taken once, by the first row that suits it, as it stood before the file" {
  var ledger = ledger_of([sent("1", 5)], [returned("1", 5)])
  line = "re_present,rent,1,5,R01,2"
  expect decide(edit ledger, [",rent,,,,,no_retry", "{line},retried", "{line},retried"])
    == "applied applied ignored"
  expect ledger.retried["rent"] == 2
  expect decide(edit ledger, ["final_failure,rent,1,5,R01,0,retried"]) == "ignored"
}

test "of two ids that differ only by an apostrophe, a row means the one whose line it names" {
  var ledger =
    ledger_of([sent("1", 5, "007"), sent("2", 5, "'007")], [returned("1", 5), returned("2", 5)])
  (trace, id) = each(("1", "007"), ("2", "'007"))
  if each(false, true) { _ = ledger.add_original(sent(trace, 5, id)) }  // This causes a doubt.
  expect decide(edit ledger, ["re_present,'007,{trace},5,R01,2,retried"]) == "applied"
  expect ledger.retried.keys() == [id]
}

// A ledger with a line of every status.
fn varied() -> Ledger {
  ledger_of(
    [
      sent("1", 5, "short"),
      sent("2", 5, "doubtful"),
      sent("2", 5, "clash"),
      sent("3", 5, "shut"),
      sent("4", 5, "out"),
      sent("5", 5, "out"),
    ],
    [
      returned("1", 5),
      returned("2", 5),
      returned("3", 5, "R02"),
      returned("4", 5),
      returned("9", 5),
    ],
  )
}

test "closing takes away a line that needs nothing more, and changes no other" {
  var ledger = varied()
  before = listed(ledger)
  line = before[each(0..6)]
  if line.starts_with("re_present") or line.starts_with("needs_review") {
    expect decide(edit ledger, ["{line},close"]) == "ignored" and listed(ledger) == before
  } else {
    expect decide(edit ledger, ["{line},close"]) == "applied"
    expect listed(ledger) == before.filter(other => other != line)
    expect decide(edit ledger, ["{line},close"]) == "ignored"
  }
}

test "no_retry closes the payment's own line if it names it, and takes no other" {
  var ledger = varied()
  rows: List<Text> = [
    "needs_review,doubtful,2,5,R01,0,no_retry",
    "refused,clash,2,5,,,no_retry",
    "unmatched,,9,5,R01,,no_retry",
    "re_present,short,1,5,R01,2,close",
    "re_present,short,1,5,R01,2,no_retry",
  ]

  expect decide(edit ledger, rows) == "applied applied ignored ignored applied"
  expect listed(ledger).map(line => copy line.cut(',').0)
    == ["unmatched", "refused", "final_failure", "presented_again"]
  expect decide(edit ledger, [rows[1], "refused,clash,2,5,,,close"]) == "applied applied"
}

test "like lines need a row each, the earliest goes first, and a later one isn't hidden" {
  var ledger = Ledger.new()
  for file in ["a", "b", "c"] { _ = ledger.add_return(Return { ..returned("9", 5), file }) }
  row = "unmatched,,9,5,R01,,close"
  expect decide(edit ledger, [row, row]) == "applied applied"
  expect worklist.rows(ledger).map(line => line.file) == ["c"]
  expect decide(edit ledger, [row, row]) == "applied ignored"
  _ = ledger.add_return(returned("9", 5))
  expect worklist.rows(ledger).map(line => line.file) == ["bank"]
}

test "a closed held return comes back with its original, and then stays closed if it's closed again" {
  var ledger = ledger_of([], [returned("9", 5), returned("9", 6)])
  expect decide(edit ledger, listed(ledger).map(line => "{line},close")) == "applied applied"
  _ = ledger.add_original(sent("9", 5))
  expect listed(ledger) == ["re_present,rent,9,5.00,R01,2", "unmatched,rent,9,6.00,R01,"]

  expect decide(edit ledger, ["unmatched,rent,9,6,R01,,close"]) == "applied"
  _ = ledger.add_original(sent("9", 5))
  expect listed(ledger) == ["needs_review,rent,9,5.00,R01,0", "refused,rent,9,5.00,,"]
}

test "a payment's closed line comes back for its id or any of its trace numbers, and for no other" {
  var ledger = ledger_of(
    [sent("1", 5), sent("2", 5), sent("3", 5, "gas"), sent("3", 5), sent("4", 5, "gas")],
    [returned("1", 5, "R02")],
  )
  line = "final_failure,rent,1,5.00,R02,0"
  expect decide(edit ledger, ["{line},close"]) == "applied"

  number = each(1..=5)
  payment = each<PaymentId?>(none, "rent", "water")
  if payment is some(id) {
    _ = ledger.add_original(sent("{number}", 5, id))
  } else {
    _ = ledger.add_return(returned("{number}", 6))
  }

  expect listed(ledger).has(line) == (number <= 3 or payment == "rent")
}

test "a doubt stays when its cause is closed, and goes when that's void" {
  var ledger = ledger_of([sent("1", 5)], [returned("1", 5)])
  is_reused = each(true, false)
  for _ in 0..2 {  // One that comes after a void one is a new doubt.
    if is_reused {
      _ = ledger.add_original(sent("1", 6))
    } else {
      _ = ledger.add_return(returned("1", 6, "R02"))
    }

    cause = listed(ledger)[1]
    expect decide(edit ledger, ["{cause},close", "{cause},void"]) == "applied ignored"
    expect listed(ledger) == ["needs_review,rent,1,5.00,R01,0"]
    expect decide(edit ledger, ["{cause},void", "{cause},void"]) == "applied ignored"
    expect listed(ledger) == ["re_present,rent,1,5.00,R01,2"]
  }
}

test "void takes an open line before an earlier closed one" {
  var ledger = ledger_of([sent("1", 5), sent("1", 5), sent("1", 5)], [returned("1", 5)])
  line = "refused,rent,1,5,,"
  expect decide(edit ledger, ["{line},close"]) == "applied"
  if each(true, false) {
    expect decide(edit ledger, ["{line},void", "{line},void"]) == "applied applied"
    expect listed(ledger) == ["re_present,rent,1,5.00,R01,2"]
  } else {
    expect decide(edit ledger, ["{line},void"]) == "applied"
    expect listed(ledger) == ["needs_review,rent,1,5.00,R01,0"]
  }
}

test "a held return, a second one for the right amount and a payment's line can't be void" {
  var ledger =
    ledger_of([sent("1", 5)], [returned("1", 5), returned("1", 5, "R02"), returned("9", 5)])
  before = listed(ledger)
  expect decide(edit ledger, before.map(line => "{line},void")) == "ignored ignored ignored"
  expect listed(ledger) == before
}

test "a recorded retry still counts once if the presentation that stood for it is void" {
  var ledger = ledger_of([sent("1", 5), sent("2", 5, "gas")], [returned("1", 5)])
  expect decide(edit ledger, ["re_present,rent,1,5,R01,2,retried"]) == "applied"
  _ = ledger.add_original(sent("2", 5))
  expect decide(edit ledger, ["refused,rent,2,5,,,void"]) == "applied"
  expect listed(ledger) == ["presented_again,rent,1,5.00,R01,0"]

  _ = ledger.add_original(sent("3", 5))
  _ = ledger.add_return(returned("3", 5))
  expect listed(ledger) == ["re_present,rent,3,5.00,R01,1"]
}

test "a void original's trace number brings its payment's line back, but causes it no doubt" {
  var ledger =
    ledger_of([sent("1", 5), sent("2", 5), sent("3", 5, "gas"), sent("3", 5)], [returned("1", 5)])
  expect decide(edit ledger, ["refused,rent,3,5,,,void"]) == "applied"
  expect decide(edit ledger, ["presented_again,rent,1,5,R01,0,close"]) == "applied"
  expect listed(ledger) == []
  _ = ledger.add_return(returned("3", 6, "R02"))
  expect listed(ledger) == ["unmatched,gas,3,6.00,R02,", "presented_again,rent,1,5.00,R01,0"]
}

test "a retry that's taken back is offered again, and counts once when it does go out" {
  var ledger = ledger_of([sent("1", 5)], [returned("1", 5)])
  is_recorded_again = each(true, false)
  for number in 1..=2 {
    offered = "re_present,rent,{number},5.00,R01,{3 - number}"
    out = "presented_again,rent,{number},5.00,R01,0"
    expect decide(edit ledger, ["{offered},retried", "{out},not_sent"]) == "applied ignored"
    expect decide(edit ledger, ["{out},not_sent", "{out},not_sent"]) == "applied ignored"
    expect listed(ledger) == [offered]

    if is_recorded_again {
      expect decide(edit ledger, ["{offered},retried"]) == "applied"
    }

    _ = ledger.add_original(sent("{number + 1}", 5))
    expect listed(ledger) == [out]
    _ = ledger.add_return(returned("{number + 1}", 5))
  }

  expect listed(ledger) == ["final_failure,rent,3,5.00,R01,0"]
}

test "a retry that's in a batch can't be taken back, so a later row may take its line" {
  var ledger = ledger_of([sent("1", 5)], [returned("1", 5)])
  if each(true, false) {
    expect decide(edit ledger, ["re_present,rent,1,5,R01,2,retried"]) == "applied"
  }

  _ = ledger.add_original(sent("2", 5))
  line = "presented_again,rent,1,5.00,R01,0"
  expect decide(edit ledger, ["{line},not_sent"]) == "ignored" and listed(ledger) == [line]
  expect decide(edit ledger, ["{line},not_sent", "{line},close"]) == "ignored applied"
}

test "a retry can be taken back once the presentation that stood for it is void" {
  var ledger = ledger_of([sent("1", 5), sent("2", 5, "gas")], [returned("1", 5)])
  expect decide(edit ledger, ["re_present,rent,1,5,R01,2,retried"]) == "applied"
  _ = ledger.add_original(sent("2", 5))
  row = "presented_again,rent,1,5,R01,0,not_sent"
  expect decide(edit ledger, ["refused,rent,2,5,,,void", row]) == "applied ignored"
  expect decide(edit ledger, [row]) == "applied"
  expect listed(ledger) == ["re_present,rent,1,5.00,R01,2"]
}

test "not_sent suits no other kind of line, even if the payment has a recorded retry" {
  var ledger = ledger_of([sent("1", 5)], [returned("1", 5)])
  expect decide(edit ledger, ["re_present,rent,1,5,R01,2,retried"]) == "applied"
  match each(0..4) {
    0 => _ = ledger.add_original(sent("1", 5))
    1 => _ = ledger.add_return(returned("1", 5, "R02"))
    2 => _ = ledger.add_return(returned("1", 6, "R02"))
    else => expect decide(edit ledger, [",rent,,,,,no_retry"]) == "applied"
  }

  before = copy ledger
  lines = listed(ledger) + ["presented_again,rent,1,5,R01,0"]
  expect not decide(edit ledger, lines.map(line => "{line},not_sent")).contains("applied")
  expect ledger == before
}

test "a closed line comes back when its retry is taken back, and can be closed again" {
  var ledger = ledger_of([sent("1", 5), sent("2", 5)], [returned("1", 5), returned("2", 5)])
  (offered, out) = ("re_present,rent,2,5.00,R01,1", "presented_again,rent,2,5.00,R01,0")
  for _ in 0..2 {
    expect decide(edit ledger, ["{offered},retried"]) == "applied"
    expect listed(ledger) == [out]
    expect decide(edit ledger, ["{out},close", "{out},not_sent"]) == "applied ignored"
    expect listed(ledger) == []
    rows = ["close", "void", "not_sent", "not_sent"].map(word => "{out},{word}")
    expect decide(edit ledger, rows) == "ignored ignored applied ignored"
    expect listed(ledger) == [offered]
  }
}

test "a closed line stays closed if its retry is in a batch, or the payment has been given up" {
  var ledger = ledger_of([sent("1", 5)], [returned("1", 5)])
  expect decide(edit ledger, ["re_present,rent,1,5,R01,2,retried"]) == "applied"
  is_in_batch = each(true, false)
  if is_in_batch { _ = ledger.add_original(sent("2", 5)) }
  out = "presented_again,rent,1,5,R01,0"
  expect decide(edit ledger, ["{out},close"]) == "applied"
  if not is_in_batch {
    expect decide(edit ledger, [",rent,,,,,no_retry"]) == "applied"
  }

  rows: List<Text> = ["{out},not_sent", "final_failure,rent,1,5,R01,0,not_sent"]
  expect decide(edit ledger, rows) == "ignored ignored" and listed(ledger) == []
}

test "taking back a retry brings back no other line, even one with the same trace number" {
  var ledger = ledger_of(
    [sent("1", 5), sent("1", 5, "gas"), sent("2", 5, "gas")],
    [returned("1", 5), returned("1", 6), returned("2", 5, "R02")],
  )
  expect decide(edit ledger, ["refused,gas,1,5,,,void"]) == "applied"
  expect decide(edit ledger, ["re_present,rent,1,5,R01,2,retried"]) == "applied"
  expect decide(edit ledger, listed(ledger).map(line => "{line},close"))
    == "applied applied applied"
  expect decide(edit ledger, ["presented_again,rent,1,5,R01,0,not_sent"]) == "applied"
  expect listed(ledger) == ["re_present,rent,1,5.00,R01,2"]
}

test "wherever a note counts what came back, it counts the retries that were taken back" {
  var ledger = ledger_of([sent("1", 5)], [returned("1", 5)])
  for count in 1..=3 {
    expect decide(edit ledger, ["re_present,rent,1,5,R01,2,retried"]) == "applied"
    expect decide(edit ledger, ["presented_again,rent,1,5,R01,0,not_sent"]) == "applied"
    expect first_note(ledger) == "insufficient funds (1 of 1 came back, {count} not sent)"
  }

  _ = ledger.add_original(sent("2", 5))
  expect first_note(ledger) == "insufficient funds (1 of 2 came back, 3 not sent)"
  _ = ledger.add_original(sent("2", 5))
  expect first_note(ledger) == "trace number 2 is on more than one original"
  expect decide(edit ledger, ["refused,rent,2,5,,,void"]) == "applied"
  _ = ledger.add_return(returned("2", 5, "R02"))
  expect first_note(ledger) == "account closed (2 of 2 came back, 3 not sent)"
}

test "a payment that's given up in the same file stays so, and its retry is still taken back" {
  var ledger = ledger_of([sent("1", 5)], [returned("1", 5)])
  expect decide(edit ledger, ["re_present,rent,1,5,R01,2,retried"]) == "applied"
  rows: List<Text> = [",rent,,,,,no_retry", "presented_again,rent,1,5,R01,0,not_sent"]
  expect decide(edit ledger, each(rows, rows.reversed())) == "applied applied"
  expect listed(ledger) == ["final_failure,rent,1,5.00,R01,0"]
  expect first_note(ledger) == "marked no_retry: insufficient funds (1 of 1 came back, 1 not sent)"
}

const blank = ascii_set(" \t")

test "any line can be named by a copy of the worklist, whatever its cells" (
  id: PaymentId,
  reason: Code,
  amount: Amount,
) {
  // These are as a file would give them.
  payment = PaymentId.of(id.trim_chars(blank)) else return
  code = Code.of(reason.trim_chars(blank).upper_ascii()) else return
  (original, item) = (sent("007", amount, payment), returned("007", amount, code))
  var ledger = ledger_of([original, original], [item, item])

  var copied = csv.Writer.for_programs(',')
  for at, cells in csv.rows(worklist.to_csv(worklist.rows(ledger)), ',') {
    word = if at == 0 { "decision" } else if cells[5] == "" { "close" } else { "no_retry" }
    copied.write_row(cells + [word])
  }

  :decisions(requests) =
    formats.parse(:decisions, "clerk", copied.take_text()).items else panic("they're decisions")
  expect carry_out(edit ledger, [], requests).size == 3 and listed(ledger) == []
}

// The ways for rent to come into doubt. In some, the refused original counts as one of its tries.
type Upset = repeat | other_amount | other_payment | taken_number | final_code

fn upset(edit ledger: Ledger, how: Upset) {
  match how {
    :repeat => _ = ledger.add_original(sent("1", 5))
    :other_amount => _ = ledger.add_original(sent("1", 6))
    :other_payment => _ = ledger.add_original(sent("1", 5, "gas"))
    :taken_number => _ = ledger.add_original(sent("9", 5))
    :final_code => _ = ledger.add_return(returned("1", 7, "R02"))
  }
}

test "whatever doubts come first, a retry that I was offered and have sent counts once" (
  upsets: List<Upset>,
  is_last_retry: Bool,
) {
  var ledger = ledger_of([sent("1", 5), sent("9", 5, "gas")], [returned("1", 5)])
  tries = 1 + Int(is_last_retry)
  if is_last_retry {
    _ = ledger.add_original(sent("2", 5))
    _ = ledger.add_return(returned("2", 5))
  }

  row = "{listed(ledger)[0]},retried"
  var in_time = copy ledger
  expect decide(edit in_time, [row]) == "applied"
  for how in upsets {
    upset(edit ledger, how)
    upset(edit in_time, how)
  }

  expect decide(edit ledger, [row, row]) == "applied ignored"
  expect decide(edit ledger, [row]) == "ignored" and ledger == in_time

  _ = decide(edit ledger, listed(ledger).map(line => "{line},void"))
  expect listed(ledger) == ["presented_again,rent,{tries},5.00,R01,0"]
  expect first_note(ledger) == "insufficient funds ({tries} of {tries + 1} came back)"
}

test "only retried can name the line that a doubt has replaced, and it takes the payment's line" {
  var ledger = ledger_of([sent("1", 5), sent("1", 5)], [returned("1", 5)])
  (shown, replaced) = ("needs_review,rent,1,5.00,R01,0", "re_present,rent,1,5.00,R01,2")
  before = copy ledger
  expect decide(edit ledger, ["close", "void", "not_sent"].map(word => "{replaced},{word}"))
    == "ignored ignored ignored"
  expect ledger == before

  expect decide(edit ledger, ["{replaced},retried", "{shown},no_retry"]) == "applied applied"
  expect listed(ledger) == ["refused,rent,1,5.00,,", "final_failure,rent,1,5.00,R01,0"]
}

test "an ignored not_sent row is old too, even from decided.csv, and leaves its line for a new one" {
  id: PaymentId = each("rent", "'007")
  comment = each("", "=why", "'=why", "a, -b")
  out = Request { ..requested(["presented_again,{id},1,5,R01,0,not_sent"])[0], comment }
  var ledger = Ledger.new()
  earlier = carry_out(edit ledger, [], [out])

  ledger = ledger_of([sent("1", 5, id)], [returned("1", 5)])
  expect decide(edit ledger, ["{listed(ledger)[0]},retried"]) == "applied"
  :decisions(copied) = formats.parse(:decisions, "clerk", decisions.to_csv(earlier)).items
    else panic("they're decisions")
  judged = carry_out(edit ledger, earlier, [out, copied[0], Request { ..out, comment: "new" }])
  expect judged.map(decided => decided.outcome) == [:ignored, :ignored, :applied]
}

import ./entries { Trace }
import ./reasons { Code }
import ./samples { ledger_of, returned, sent }

test "the worklist has a line for each thing that the clerk should know" {
  ledger = ledger_of(
    [
      sent("01", 10, "paid"),
      sent("02", 20, "closed"),
      sent("03", 30, "short"),
      sent("04", 40, "retried"),
      sent("05", 40, "retried"),
      sent("01", 11, "=clash"),
    ],
    [
      returned("09", 90),
      returned("04", 40),
      returned("03", 30),
      returned("03", 30),
      returned("02", 20, "R02"),
      returned("01", 10.01),
    ],
  )
  sheet = to_csv(rows(ledger))
  expect sheet.starts_with("\u{feff}")
  expect csv.rows(sheet, ',').map(cells => cells.join(",")) == [
    "status,payment,trace,amount,reason,retries_left,note,file",
    "re_present,short,'03,30.00,R01,2,insufficient funds (1 of 1 came back),bank",
    "unmatched,paid,'01,10.01,R01,,its original is for 10.00,bank",
    "unmatched,short,'03,30.00,R01,,its original has already been returned,bank",
    "unmatched,,'09,90.00,R01,,held until its original arrives,bank",
    "refused,'=clash,'01,11.00,,,an earlier original has this trace number,batch",
    "final_failure,closed,'02,20.00,R02,0,account closed (1 of 1 came back),bank",
    "presented_again,retried,'04,40.00,R01,0,insufficient funds (1 of 2 came back),bank",
  ]
}

test "each retry that comes back leaves one fewer, and the highest trace number is shown" {
  traces: List<Trace> = ["9", "10", "11"]
  count = each(1..=3)
  ledger = ledger_of(
    traces[..count].map(trace => sent(trace, 5)),
    traces[..count].map(trace => returned(trace, 5)),
  )
  expect rows(ledger).map(row => (row.trace, row.retries_left)) == [(traces[count - 1], 3 - count)]
}

test "a final code in a second return stops the retries" {
  ledger = ledger_of([sent("1", 5)], [returned("1", 5), returned("1", 5, "R02")])
  expect rows(ledger).map(row => row.status) == [:unmatched, :final_failure]
}

test "of two codes that are as strict, the one that's shown doesn't depend on their order" {
  returns = [returned("1", 5, "R03"), returned("1", 5, "R02")]
  ledger = ledger_of([sent("1", 5)], each(returns[..], returns.reversed()[..]))
  expect rows(ledger).last()?.reason == "R02"
}

test "a retry counts even if it was refused for its trace number, but a repeated row doesn't" {
  tries = [sent("1", 5), sent("2", 5), sent("3", 5)]
  returns = tries.map(original => returned(original.trace, 5))
  expect rows(ledger_of(tries + [sent("1", 5)], returns)).map(row => row.status)
    == [:refused, :final_failure]

  // A fourth try is still out, so this payment hasn't failed yet.
  expect rows(ledger_of(tries + [sent("4", 5, "gas"), sent("4", 5)], returns))
      .map(row => row.status)
    == [:needs_review, :refused]
}

test "a payment in doubt keeps its other cells, and its note doesn't depend on the files' order" {
  originals = [sent("1", 5), sent("2", 6), sent("3", 7), sent("3", 7), sent("2", 6)]
  ledger = ledger_of(each(originals[..], [2, 3, 0, 1, 4].map(at => originals[at])[..]), [
    returned("1", 5, "R09"),
  ])
  expect csv.rows(to_csv(rows(ledger)), ',')[1].join(",")
    == "needs_review,rent,1,5.00,R09,0,trace number 2 is on more than one original,bank"
}

test "any text and any amount can be written" (payment: PaymentId, code: Code, amount: Amount) {
  ledger = ledger_of([sent("1", amount, payment)], [returned("1", amount, code)])
  expect csv.rows(to_csv(rows(ledger)), ',').map(cells => cells.size) == [8, 8]
}

// Steps use a few values of each thing, so that they often collide.
type Few = Int where 1 <= it <= 4
type Step = send(Few, large: Bool, rent: Bool) | bounce(Few, large: Bool, closed: Bool)

// What the spec says the worklist has, worked out from all the originals and returns at once.
fn model(originals: [Original], returns: [Return]) -> List<Text> {
  var lines = List<Text>(), standing = List<Original>(), clashes = List<Original>()
  for original in originals {
    if standing.any(other => other.trace == original.trace) {
      lines.push("refused {original.trace}")
      if not standing.has(original) { clashes.push(original) }
    } else {
      standing.push(original)
    }
  }

  for at, item in returns {
    has_original = standing.any(original => fits(original, item))
    is_repeat =
      returns[..at].any(other => other.trace == item.trace and other.amount == item.amount)
    if is_repeat or not has_original { lines.push("unmatched {item.trace}") }
  }

  for payment in ["rent", "gas"] {
    all_sent = originals.filter(original => original.payment == payment)
    tries = standing.filter(original => original.payment == payment)
    bounces = returns.filter(item => tries.any(original => fits(original, item)))
    if bounces.is_empty() { continue }
    is_out = clashes.any(original => original.payment == payment)
      or not tries.all(original => bounces.any(item => fits(original, item)))
    lines.push(
      if bounces.any(item => item.code == "R02") or (tries.size >= 3 and not is_out) {
        "final_failure {payment} 0"
      } else if all_sent.any(original => is_doubtful(original.trace, originals, returns)) {
        "needs_review {payment} 0"
      } else if is_out {
        "presented_again {payment} 0"
      } else {
        "re_present {payment} {3 - tries.size}"
      }
    )
  }

  lines.sorted()
}

fn is_doubtful(trace: Trace, originals: [Original], returns: [Return]) -> Bool {
  [only] = originals.filter(original => original.trace == trace) else return true
  returns.any(item => item.trace == trace and item.code == "R02" and item.amount != only.amount)
}

fn fits(original: Original, item: Return) -> Bool {
  original.trace == item.trace and original.amount == item.amount
}

// The lines as the clerk gets them, read back from the sheet.
fn summaries(ledger: Ledger) -> List<Text> {
  lines = csv.rows(to_csv(rows(ledger)), ',')
  lines[1..].map(cells => {
    [status, payment, trace, _, _, left, _, _] = cells else panic("a line has eight cells")
    if left == "" { "{status} {trace}" } else { "{status} {payment} {left}" }
  })
}

test "however the two streams interleave, the worklist is the model's" (steps: List<Step>) {
  var ledger = Ledger.new(), originals = List<Original>(), returns = List<Return>()
  for step in steps {
    match step {
      :send(number, large, rent) => {
        original = sent("{number}", if large { 9 } else { 5 }, if rent { "rent" } else { "gas" })
        _ = ledger.add_original(original)
        originals.push(original)
      }
      :bounce(number, large, closed) => {
        item = returned("{number}", if large { 9 } else { 5 }, if closed { "R02" } else { "R01" })
        _ = ledger.add_return(item)
        returns.push(item)
      }
    }

    expect summaries(ledger).sorted() == model(originals, returns)
  }

  expect rows(ledger) == rows(ledger_of(originals, returns))
}

// Short ways for tests to write originals, returns and decisions.
import ./decisions { Request }
import ./entries { Amount, Original, PaymentId, Return, Trace }
import ./formats
import ./ledger { Ledger }
import ./reasons { Code }

pub fn sent(trace: Trace, amount: Amount, payment: PaymentId = "rent") -> Original {
  Original { trace, amount, payment, file: "batch" }
}

pub fn returned(trace: Trace, amount: Amount, code: Code = "R01") -> Return {
  Return { trace, amount, code, file: "bank" }
}

// The rows of a decisions file, which have the six cells and then the decision.
pub fn requested(lines: [Text]) -> List<Request> {
  text = "status,payment,trace,amount,reason,retries_left,decision\n{lines.join("\n")}"
  delivery = formats.parse(:decisions, "clerk", text) catch e { panic("{e.problem}") }
  :decisions(all) = delivery.items else panic("they're decisions")
  all
}

pub fn ledger_of(originals: [Original], returns: [Return]) -> Ledger {
  var ledger = Ledger.new()
  for original in originals { _ = ledger.add_original(original) }
  for item in returns { _ = ledger.add_return(item) }
  ledger
}

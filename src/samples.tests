// Short ways for tests to write originals and returns.
import ./entries { Amount, Original, PaymentId, Return, Trace }
import ./reasons { Code }

pub fn sent(trace: Trace, amount: Amount, payment: PaymentId = "rent") -> Original {
  Original { trace, amount, payment, file: "batch" }
}

pub fn returned(trace: Trace, amount: Amount, code: Code = "R01") -> Return {
  Return { trace, amount, code, file: "bank" }
}

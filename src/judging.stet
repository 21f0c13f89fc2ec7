// Judges a file of decisions, and carries out those that apply.
import csv
import ./decisions { Decided, Name, Request }
import ./entries { PaymentId }
import ./ledger { Ledger }

pub fn carry_out(edit ledger: Ledger, requests: [Request]) -> List<Decided> {
  known = known_payments(ledger, requests)
  var all = List<Decided>()
  for request in requests {
    Request { choice, comment, file, .. } = request
    name = reading(request.name, known)
    is_applied = known.has(name.payment)
    if is_applied { ledger.give_up(name.payment) }
    outcome: decisions.Outcome = if is_applied { :applied } else { :ignored }
    all.push(Decided { name, choice, comment, outcome, file })
  }

  all
}

// A ' may be the worklist's or part of the id, so we go by which of the two there is.
fn reading(name: Name, known: Set<PaymentId>) -> Name {
  unmarked = Name {
    ..name,
    payment: csv.unescape_formula(name.payment),
    reason: csv.unescape_formula(name.reason),
  }

  if not known.has(unmarked.payment) and known.has(name.payment) { name } else { unmarked }
}

// Of the ids that these rows may mean, those that an original has.
fn known_payments(ledger: Ledger, requests: [Request]) -> Set<PaymentId> {
  var named = Set<Text>(), known = Set<PaymentId>()
  for request in requests {
    named.extend([copy request.name.payment, csv.unescape_formula(request.name.payment)])
  }

  for _, entry in ledger.entries {
    entry.each_original(original => {
      if named.has(original.payment) { _ = known.add(original.payment) }
    })
  }

  known
}

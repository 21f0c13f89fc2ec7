// The rule for each of the five decisions. Each is one function, which says when a row is applied,
// which line it takes, and what it does. It returns none if the row is ignored.
import ./apostrophes
import ./decisions { Decided, Name, Request }
import ./entries { Mark }
import ./ledger { Ledger }
import ./listing { Line, Listing }
import ./payments { is_awaited }

// What an applied row does, to the line that it took or to the payment that it names.
pub type Effect = record_retry | mark(Line, Mark) | give_up(closes_line: Bool) | take_back_retry

// What the rows of one file are judged against.
pub type Judge {
  pub readonly listing: Listing,
  // The name and the comment of each earlier `not_sent` that a row of this file may repeat.
  pub readonly earlier_not_sent: Set<(Name, Text)>,
}

// `earlier` has the rows of all the files before this one.
pub fn Judge.new(ledger: Ledger, earlier: [Decided], requests: [Request]) -> Judge {
  claim every payment in result.listing.awaited { is_awaited(ledger, payment) }
  claim every decided in earlier {
    if decided.choice is :not_sent and names_not_sent(requests, decided.name.trace) {
      result.earlier_not_sent.has((decided.name, decided.comment))
    }
  }

  // There may be millions of closed lines and earlier rows. Only `not_sent` looks at a payment's
  // closed line or at an earlier row, so we keep just those with the trace numbers that it names.
  traces = not_sent_traces(requests)
  Judge {
    listing: Listing.of(ledger, requests, closed_traces: traces),
    earlier_not_sent: not_sent_rows(earlier, traces),
  }
}

// `name` is the listing's reading of the row's name.
pub fn Judge.rule_on(edit self, request: Request, name: Name) -> Effect? {
  claim if result is some(effect) {
    match effect {
      :record_retry => request.choice is :retried
      :mark(_, mark) => (request.choice, mark) is (:close, :closed) | (:void, :void)
      :give_up(_) => request.choice is :no_retry
      :take_back_retry => request.choice is :not_sent
    }
  }

  match request.choice {
    :retried => @retried(name)
    :close => @close(name)
    :void => @void(name)
    :no_retry => @no_retry(name)
    :not_sent => @not_sent(request, name)
  }
}

// The retry may have gone out before a doubt came. So the row may also name the `re_present` line
// that the doubt replaced, and then it takes the one that's shown, since a payment has only one.
fn Judge.retried(edit self, name: Name) -> Effect? {
  _ = try if @listing.replaced.get(name) is some(shown) {
    @listing.take_open(shown, line => line is :payment(:needs_review))
  } else {
    @listing.take_open(name, line => line is :payment(:re_present))
  }

  :record_retry
}

// A payment's line can only be closed when there's nothing for the clerk to do about it.
fn Judge.close(edit self, name: Name) -> Effect? {
  taken = try @listing.take_open(name, line => {
    line is :payment(:final_failure | :presented_again) | :unmatched(_, _) | :refused(_)
  })

  :mark(taken, :closed)
}

// A return can only be void if it's for another amount than its original's. So no decision can take
// away a final code for the right amount.
fn Judge.void(edit self, name: Name) -> Effect? {
  taken = try @listing.take_open_or_closed(name, line => {
    line is :unmatched(_, :wrong_amount) | :refused(_)
  })

  :mark(taken, :void)
}

// It goes by the payment alone, so it needs no line. If it does name the payment's own, that's
// closed too.
fn Judge.no_retry(edit self, name: Name) -> Effect? {
  if not @listing.payments.has(name.payment) { return none }
  taken = @listing.take_open(name, line => line is :payment(_))
  :give_up(closes_line: taken is not none)
}

fn Judge.not_sent(edit self, request: Request, name: Name) -> Effect? {
  claim if result is not none { @listing.awaited.has(name.payment) }

  // A retry that's recorded again has the same line, so only the comment tells a new row from an
  // old one.
  if apostrophes.is_among(request, name, @earlier_not_sent) { return none }

  // A retry that's in a batch has gone out, so offering it again would allow one try too many.
  if not @listing.awaited.has(name.payment) { return none }

  _ = try @listing.take_open_or_closed(name, line => line is :payment(:presented_again))
  :take_back_retry
}

fn not_sent_traces(requests: [Request]) -> Set<Text> {
  claim every trace: Text { result.has(trace) == names_not_sent(requests, trace) }

  var traces = Set<Text>()
  for request in requests {
    if request.choice is :not_sent { _ = traces.add(request.name.trace) }
  }

  traces
}

spec fn names_not_sent(requests: [Request], trace: Str) -> Bool {
  any request in requests { request.choice is :not_sent and request.name.trace == trace }
}

fn not_sent_rows(earlier: [Decided], traces: Set<Text>) -> Set<(Name, Text)> {
  var rows = Set<(Name, Text)>()
  for decided in earlier {
    if decided.choice is :not_sent and traces.has(decided.name.trace) {
      _ = rows.add((decided.name, decided.comment))
    }
  }

  rows
}

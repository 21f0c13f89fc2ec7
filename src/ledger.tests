import ./samples { returned, sent }

test "a return matches its original, and a second one is refused" {
  var ledger = Ledger.new()
  expect ledger.add_original(sent("1", 10)) == :accepted([])
  expect ledger.add_return(returned("1", 10)) == :matched
  expect ledger.add_return(returned("1", 10)) == :already_returned
  expect ledger.entries["1"].matched == 0 and ledger.entries["1"].returns.size == 2
}

test "early returns are held, and the first with the right amount is matched" {
  var ledger = Ledger.new()
  for item in [returned("1", 9.99), returned("1", 10), returned("1", 10, "R02")] {
    expect ledger.add_return(item) == :held
  }

  expect ledger.add_original(sent("1", 10))
    == :accepted([:wrong_amount, :matched, :already_returned])
}

test "a return for another amount leaves the original free for the right one" {
  var ledger = Ledger.new()
  _ = ledger.add_original(sent("1", 10))
  expect ledger.add_return(returned("1", 10.01)) == :wrong_amount
  expect ledger.add_return(returned("1", 10)) == :matched
}

test "a leading zero makes another trace number" {
  var ledger = Ledger.new()
  _ = ledger.add_original(sent("01", 10))
  expect ledger.add_return(returned("1", 10)) == :held
}

test "a trace number can't be used again to get a second match" {
  var ledger = Ledger.new()
  _ = ledger.add_original(sent("1", 10))
  _ = ledger.add_return(returned("1", 10))
  expect ledger.add_original(sent("1", 20)) == :trace_taken
  expect ledger.add_return(returned("1", 20)) == :wrong_amount
  expect ledger.entries["1"].refused == [sent("1", 20)]
}

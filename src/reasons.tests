// Assesses a payment whose every presentation came back, with these codes.
fn after(codes: List<Code>) -> Assessment {
  assess(History { presentations: codes.size, outstanding: 0, codes })
}

test "a lack of funds allows two retries in all" {
  code: Code = each("R01", "R09")
  expect after([code]) == Assessment { verdict: :present_again, code, allowance: 2 }
  expect after([code, code]) == Assessment { verdict: :present_again, code, allowance: 1 }
  expect after([code, code, code]) == Assessment { verdict: :retries_used, code, allowance: 0 }
  expect after([code, code, code, code])
    == Assessment { verdict: :retries_used, code, allowance: 0 }
}

test "any other code is final, whether it came first or last" {
  code: Code = each("R02", "R08", "R99", "R1", "?")
  final = Assessment { verdict: :final_code, code, allowance: 0 }
  expect after([code]) == final
  expect after(["R01", code]) == final
  expect after([code, "R01"]) == final
}

test "a payment isn't presented again while a retry is out" {
  expect assess(History { presentations: 2, outstanding: 1, codes: ["R01"] })
    == Assessment { verdict: :outstanding, code: "R01", allowance: 0 }
}

test "a final code stays final, even if the payment was presented again anyway" {
  expect assess(History { presentations: 2, outstanding: 1, codes: ["R02"] }).verdict == :final_code
}

// The bank's reason codes, and how many more times a returned payment may be presented.

// A code needn't be in the table, so one that's new to us doesn't hold up the rest of its file.
pub type Code = Text where not it.is_empty(), "can't be blank"

// How many times a payment may be presented again, in all, after its first presentation.
pub table retry_limit(code: Str) -> Size {
  "R01" => 2
  "R09" => 2
  else  => 0
}

pub table meaning(code: Str) -> Str {
  "R01" => "insufficient funds"
  "R02" => "account closed"
  "R03" => "no such account"
  "R04" => "invalid account number"
  "R05" => "unauthorized debit to a consumer account"
  "R07" => "authorization revoked"
  "R08" => "payment stopped"
  "R09" => "uncollected funds"
  "R10" => "not authorized"
  "R16" => "account frozen"
  "R20" => "non-transaction account"
  "R29" => "not authorized by the company"
  else  => "a code that isn't in the table"
}

// What has happened to one payment, over all the times that it was presented. `codes` has the
// reason for each of its returns, and `outstanding` counts the presentations with no return.
pub data History { presentations: Size, outstanding: Size, codes: List<Code> }
  where presentations >= 1 and not codes.is_empty()

pub type Verdict = present_again | final_code | retries_used | outstanding

// `code` is the one that decided it, and `allowance` is how many retries the clerk has left.
pub data Assessment { verdict: Verdict, code: Code, allowance: Size }

// The strictest code decides, so the order in which the returns arrived makes no difference.
pub fn assess(history: History) -> Assessment {
  claim history.codes.has(result.code)
  claim every code in history.codes { result.allowance <= retry_limit(code) }
  claim (result.verdict is :present_again) == (result.allowance > 0)

  // No retry is withheld: the allowance is all that the strictest code leaves.
  claim every code in history.codes { retry_limit(result.code) <= retry_limit(code) }
  claim if history.outstanding == 0 {
    result.allowance == max(retry_limit(result.code) - (history.presentations - 1), 0)
  }

  // A payment is only given up on when its code is final, or all its tries have come back.
  claim (result.verdict is :final_code) == (retry_limit(result.code) == 0)
  claim (result.verdict is :outstanding)
    == (retry_limit(result.code) > 0 and history.outstanding > 0)

  // The customer's side, in words that don't depend on the table. Their account is only tried
  // again for lack of funds, never while an earlier try may still be paid, and three times at most.
  claim if result.allowance > 0 {
    history.codes.all(code => code == "R01" or code == "R09")
      and history.outstanding == 0
      and history.presentations + result.allowance <= 3
  }

  strictest = history.codes.min_by(code => retry_limit(code)) else panic("a history has a code")
  limit = retry_limit(strictest)
  retries_made = history.presentations - 1
  if limit == 0 {
    Assessment { verdict: :final_code, code: strictest, allowance: 0 }
  } else if history.outstanding > 0 {
    Assessment { verdict: :outstanding, code: strictest, allowance: 0 }
  } else if retries_made >= limit {
    Assessment { verdict: :retries_used, code: strictest, allowance: 0 }
  } else {
    Assessment { verdict: :present_again, code: strictest, allowance: limit - retries_made }
  }
}

// What the clerk has decided about the worklist's lines.

pub type Choice = no_retry

// The six cells that name a line. They're text, since a row may name one that could never be
// listed.
pub data Name {
  status: Text,
  payment: Text,
  trace: Text,
  amount: Text,
  reason: Text,
  retries_left: Text,
}

// A row of a decisions file. Its payment and its reason may still have the worklist's ' marks.
pub data Request { name: Name, choice: Choice, comment: Text, file: Text }

pub type Outcome = applied | ignored

// A decision that has been judged.
pub data Decided { name: Name, choice: Choice, comment: Text, outcome: Outcome, file: Text }

// What the clerk has decided about the worklist's lines.
import csv

pub type Choice = retried | close | void | no_retry | not_sent

// The six cells that name a line. They're text, since a row may name one that could never be
// listed.
pub data Name {
  status: Text,
  payment: Text,
  trace: Text,
  amount: Text,
  reason: Text,
  retries_left: Text,
}

// A row of a decisions file. Its payment and its reason may still have an apostrophe added.
pub data Request { name: Name, choice: Choice, comment: Text, file: Text }

pub type Outcome = applied | ignored

// A decision that has been judged.
pub data Decided { name: Name, choice: Choice, comment: Text, outcome: Outcome, file: Text }

// Whether this is a `not_sent` for the same line, and with the same comment, as one of those.
pub spec fn Decided.is_old_not_sent(self, earlier: [Decided]) -> Bool {
  @choice is :not_sent and any each in earlier {
    each.choice is :not_sent and each.name == @name and each.comment == @comment
  }
}

// The text of decided.csv, which has apostrophes for a spreadsheet as the worklist does.
pub fn to_csv(all: [Decided]) -> Text {
  var sheet = csv.Writer.for_people(
    ',',
    [:general, :words, :codes, :general, :words, :general, :general, :words, :general, :words],
    line_ending: :lf,
  )

  sheet.write_row([
    "status", "payment", "trace", "amount", "reason", "retries_left", "decision", "comment",
    "outcome", "file",
  ])
  for decided in all {
    Name { status, payment, trace, amount, reason, retries_left } = decided.name
    sheet.write_row([
      status,
      payment,
      trace,
      amount,
      reason,
      retries_left,
      decided.choice.name,
      decided.comment,
      decided.outcome.name,
      decided.file,
    ])
  }

  "\u{feff}" + sheet.take_text()
}

// Reads files of originals, returns and decisions. A file is taken whole or not at all.
import codec
import csv
import sha256
import system
import ./decisions { Choice, Name, Request }
import ./entries { Amount, Money, Original, PaymentId, Return, Trace }
import ./reasons { Code }

pub type Kind = batches | returns | decisions

// Two files have the same fingerprint if they're of one kind and have the same bytes.
pub data Delivery { file: Text, fingerprint: Text, items: Items }
pub type Items = originals(List<Original>) | returns(List<Return>) | decisions(List<Request>)

pub data Malformed { problem: Text }

// A shorter code is a sign that its file was cut short. The rule isn't Code's own, since an older
// ledger may have such codes.
type Reason = Code where it.char_count() >= 3, "must have at least three characters"

data BatchRow { trace: Trace, amount: Amount, payment: PaymentId }
data ReturnRow { trace: Trace, amount: Amount, reason: Reason }

type Word = Text
  where it.is_empty() or choice_named(it) is not none,
    "must be retried, close, void, no_retry or not_sent"

data DecisionRow {
  status: Text,
  payment: Text,
  trace: Text,
  amount: Text,
  reason: Text,
  retries_left: Text,
  decision: Word,
  comment: Text = "",
}

BatchRow is csv.Csv
ReturnRow is csv.Csv
DecisionRow is csv.Csv

pub fn parse(kind: Kind, file: Str, contents: [u8]) -> Delivery {
  text = contents.utf8() else fail Malformed { problem: "it isn't UTF-8 text" }
  items: Items = match kind {
    :batches => :originals(rows<BatchRow>(text).map(row => row.original(file)))
    :returns => :returns(rows<ReturnRow>(text).map(row => row.returned(file)))
    :decisions => :decisions(rows<DecisionRow>(text).filter_map(row => row.request(file)))
  }

  Delivery { file, fingerprint: "{kind.name} {codec.hex(sha256.sha256(contents))}", items }
}

fn rows<T: csv.Csv + Owned>(text: Str) -> List<T> {
  options = csv.Options {
    header_rules: csv.HeaderRules { duplicate_names: :first },
    max_row_bytes: system.no_limit,
  }

  records = csv.RecordOptions { trim_cells: true, allow_missing: ["comment"] }
  all = csv.decode_with<T>(text, options, records: records) catch e {
    fail Malformed { problem: "{e}" }
  }

  // Columns that are ignored may share a name, but we can't choose between two that are needed.
  headings = header(text)
  for name in csv.column_names<T>() {
    if headings.count(heading => heading.trim() == name) > 1 {
      fail Malformed { problem: "{name}: two columns have this name" }
    }
  }

  all
}

fn header(text: Str) -> List<Text> {
  var reader = csv.reader(text, ',')
  _ = reader.next() catch e { fail Malformed { problem: "{e}" } }
  reader.row
}

fn BatchRow.original(self, file: Str) -> Original {
  Original { trace: @trace, amount: @amount, payment: @payment, file }
}

fn ReturnRow.returned(self, file: Str) -> Return {
  Return { trace: @trace, amount: @amount, code: @reason.upper_ascii(), file }
}

fn choice_named(word: Str) -> Choice? { Choice.from_name(word.lower_ascii()) }

// Returns none if the decision is blank. The amount and the reason are spelled as the worklist
// would.
fn DecisionRow.request(self, file: Str) -> Request? {
  choice = try choice_named(@decision)
  name = Name {
    status: @status,
    payment: @payment,
    trace: @trace.trim_prefix("'"),
    amount: if Money.read(@amount.trim_prefix("'")) is some(number) { "{number}" } else { @amount },
    reason: @reason.upper_ascii(),
    retries_left: @retries_left,
  }

  Request { name, choice, comment: @comment, file }
}

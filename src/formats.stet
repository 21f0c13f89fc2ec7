// Reads batch files and return files. A file is taken whole or not at all.
import codec
import csv
import sha256
import system
import ./entries { Amount, Original, PaymentId, Return, Trace }
import ./reasons { Code }

pub type Kind = batches | returns

// Two files have the same fingerprint if they're of one kind and have the same bytes.
pub data Delivery { file: Text, fingerprint: Text, items: Items }
pub type Items = originals(List<Original>) | returns(List<Return>)

pub data Malformed { problem: Text }

// A shorter code is a sign that its file was cut short. The rule isn't Code's own, since an older
// ledger may have such codes.
type Reason = Code where it.char_count() >= 3, "must have at least three characters"

data BatchRow { trace: Trace, amount: Amount, payment: PaymentId }
data ReturnRow { trace: Trace, amount: Amount, reason: Reason }

BatchRow is csv.Csv
ReturnRow is csv.Csv

pub fn parse(kind: Kind, file: Str, contents: [u8]) -> Delivery {
  text = contents.utf8() else fail Malformed { problem: "it isn't UTF-8 text" }
  items: Items = match kind {
    :batches => :originals(rows<BatchRow>(text).map(row => row.original(file)))
    :returns => :returns(rows<ReturnRow>(text).map(row => row.returned(file)))
  }

  Delivery { file, fingerprint: "{kind.name} {codec.hex(sha256.sha256(contents))}", items }
}

fn rows<T: csv.Csv + Owned>(text: Str) -> List<T> {
  options = csv.Options {
    header_rules: csv.HeaderRules { duplicate_names: :first },
    max_row_bytes: system.no_limit,
  }

  all = csv.decode_with<T>(text, options, records: csv.RecordOptions { trim_cells: true }) catch e {
    fail Malformed { problem: "{e}" }
  }

  // Columns that are ignored may share a name, but we can't choose between two that are needed.
  headings = header(text)
  for name in csv.column_names<T>() {
    if headings.count(heading => heading.trim() == name) > 1 {
      fail Malformed { problem: "{name}: two columns have this name" }
    }
  }

  all
}

fn header(text: Str) -> List<Text> {
  var reader = csv.reader(text, ',')
  _ = reader.next() catch e { fail Malformed { problem: "{e}" } }
  reader.row
}

fn BatchRow.original(self, file: Str) -> Original {
  Original { trace: @trace, amount: @amount, payment: @payment, file }
}

fn ReturnRow.returned(self, file: Str) -> Return {
  Return { trace: @trace, amount: @amount, code: @reason.upper_ascii(), file }
}

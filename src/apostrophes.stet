// The sheets put an apostrophe before text that a spreadsheet would change, so the id 007 is listed
// as '007. The clerk's copy may have kept it or not, and an id may begin with one of its own. So a
// row's payment, reason and comment each have two readings: as written, and without the apostrophe.
// A trace number or an amount has only one, so formats.stet removes theirs as it reads the row.
import csv
import ./decisions { Name, Request }

// Removes the apostrophe if it's one that a sheet could have added.
fn without_apostrophe(cell: Str) -> Text { csv.unescape_formula(cell) }

fn without_apostrophes(name: Name) -> Name {
  Name {
    ..name,
    payment: without_apostrophe(name.payment),
    reason: without_apostrophe(name.reason),
  }
}

// Both readings of each row's payment.
pub fn possible_ids(requests: [Request]) -> Set<Text> {
  var ids = Set<Text>()
  for request in requests {
    ids.extend([copy request.name.payment, without_apostrophe(request.name.payment)])
  }

  ids
}

// What one reading of a row's name finds, from the worst fit to the best.
pub table Fit | rank: Int {
  nothing     | 0
  payment     | 1
  line        | 2
}

// The reading that fits better. In a tie, the apostrophe is taken for the worklist's.
pub fn best_reading(written: Name, fit: fn(Name) -> Fit) -> Name {
  claim result.trace == written.trace

  bare = without_apostrophes(written)
  if fit(written).rank > fit(bare).rank { written } else { bare }
}

// Whether a row, which has been read as `name`, has the name and the comment of one of `rows`. The
// earlier row's name may have been read without its apostrophes, and a copy of decided.csv has them
// in its comments too.
pub fn is_among(request: Request, name: Name, rows: Set<(Name, Text)>) -> Bool {
  claim if rows.has((name, request.comment)) { result }

  [name, without_apostrophes(request.name)].any(each => {
    rows.has((each, request.comment)) or rows.has((each, without_apostrophe(request.comment)))
  })
}
